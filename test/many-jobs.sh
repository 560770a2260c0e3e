#!/bin/sh
# Runs a long random script through the built program, and checks each row that it prints.
set -eu

"$PROGRAM" generate --jobs 100000 --seed 7 > script
"$PROGRAM" run script > out

committed=$(grep -cE '^job[0-9]+ +committed +commit in [a-z]+( +(committed|-)){4}$' out)
aborted=$(grep -cE '^job[0-9]+ +aborted +abort in [a-z]+( +(aborted|-)){4}$' out)
refused=$(grep -cE '^job[0-9]+ +refused +none( +-){4}$' out)
echo "$committed committed, $aborted aborted, $refused refused"

test $((committed + aborted + refused)) = 100000
test "$refused" = "$(grep -c 'invoicing hallmarks' script)"
test "$committed" -gt "$aborted"
test "$(tail -n 1 out)" = "100000 jobs: $committed committed, $aborted aborted, $refused refused"

# With attempts to spare, only a job that's declined stays aborted.
"$PROGRAM" run --attempts 100 script > out

committed=$(grep -cE '^job[0-9]+ +committed +[0-9]+ +commit in [a-z]+( +(committed|-)){4}$' out)
aborted=$(grep -cE '^job[0-9]+ +aborted +[0-9]+ +abort in [a-z]+( +(aborted|-)){4}$' out)
attempts=$(awk '/^job/ && $3 ~ /^[0-9]+$/ { sum += $3 } END { print sum }' out)
echo "$committed committed and $aborted aborted, in $attempts attempts"

test $((committed + aborted + refused)) = 100000
test "$aborted" = "$(grep -c ': declined by ' out)"
test $((attempts - committed)) = "$(grep -c ' aborted on attempt ' out)"

# Cancelling each job as it comes in, or twice while it waits, aborts all that aren't refused.
awk '{ print } $2 == "job" { print $1, "cancel", $3 }' script > at-once
{
  printf '0s crash coordinator\n30d restart coordinator\n'
  grep -E ' (job|cancel) ' at-once
  grep ' cancel ' at-once
} > waiting

for cancelled in at-once waiting; do
  "$PROGRAM" run --attempts 100 "$cancelled" > out
  aborted=$(grep -cE '^job[0-9]+ +aborted +1 +abort in [a-z]+( +(aborted|-)){4}$' out)
  test $((aborted + refused)) = 100000
  test "$aborted" = "$(grep -c ' aborted on attempt 1: cancelled$' out)"
done

# Cancelling each job a month later is too late for all that commit.
awk '{ print } $2 == "job" { print "30d cancel", $3 }' script > too-late
"$PROGRAM" run too-late > out
awk '$2 == "committed" { print $1, "was cancelled too late to stop its commit in", $5 }' out > warnings
test -s warnings
grep ' too late ' out | cmp - warnings
