#!/bin/sh
# Tests the output and exit codes of the built program, $PROGRAM. It runs in an empty folder.
set -eu

# expect_run SCRIPT EXIT_CODE LAST_LINE
expect_run() {
  code=0
  printf '%b' "$1" | "$PROGRAM" run > out 2>&1 || code=$?
  if [ "$code" != "$2" ] || [ "$(tail -n 1 out)" != "$3" ]; then
    echo "expected exit code $2 and '$3', but got $code: $(cat out)"
    exit 1
  fi
}

ring='0s job ring gold workshop invoicing\n'
expect_run "$ring 15ms restart coordinator" 0 '1 job: 1 aborted'
expect_run "$ring 35ms restart coordinator" 0 '1 job: 1 committed'
expect_run "$ring 15ms crash invoicing" 1 '1 job: 1 undecided'
expect_run "$ring $ring" 2 'holdout: line 2: another job has this name'

many=$(yes 'gold workshop' | head -n 100000 | tr '\n' ' ')
expect_run "0s job tiara invoicing $many hallmarks" 0 '1 job: 1 refused'

if [ -w /dev/full ]; then
  code=0
  printf '%b' "$ring" | "$PROGRAM" run > /dev/full || code=$?
  test "$code" = 3
fi
