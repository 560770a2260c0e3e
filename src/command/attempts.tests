// Trying jobs again, with `--attempts`.
import server/scenarios
import ../main { expect_output, holdout }

with scenarios

test "a crash leads to another attempt, and a decline or a refusal doesn't" {
  input = """
    0ms job ring gold workshop invoicing
    20ms job brooch gold workshop invoicing
    35ms crash coordinator
    200ms restart coordinator
    1000ms decline chain gold
    1000ms job chain gold workshop invoicing
    2000ms job tiara gold invoicing hallmarks
    3000ms job locket gold workshop invoicing
    3000ms delay to invoicing 90ms
    3025ms crash coordinator
    3100ms restart coordinator
    """
  stdout = """
    job     outcome    attempts  marker               gold       workshop   invoicing  hallmarks
    ring    committed  1         commit in invoicing  committed  committed  committed  -
    brooch  committed  2         commit in invoicing  committed  committed  committed  -
    chain   aborted    1         abort in invoicing   aborted    aborted    aborted    -
    tiara   refused    0         none                 -          -          -          -
    locket  committed  1         commit in invoicing  committed  committed  committed  -

    tiara is refused: neither invoicing nor hallmarks can prepare
    brooch aborted on attempt 1: the coordinator crashed
    chain aborted on attempt 1: declined by gold
    5 jobs: 3 committed, 1 aborted, 1 refused

    """
  expect_output("run --attempts 3", input, stdout)
}

test "each attempt's reason is given, until the attempts run out" {
  input = """
    0ms crash gold
    0ms crash workshop
    0ms job ring workshop gold gold invoicing
    1500ms restart gold
    1500ms restart workshop
    1500ms crash invoicing
    3000ms restart invoicing
    3000ms crash gold
    4000ms restart gold
    4000ms crash workshop
    4500ms restart coordinator
    5000ms restart workshop
    """
  stdout = """
    job   outcome  attempts  marker              gold     workshop  invoicing  hallmarks
    ring  aborted  3         abort in invoicing  aborted  aborted   aborted    -

    ring aborted on attempt 1: timed out waiting for gold and workshop
    ring aborted on attempt 2: timed out waiting for invoicing
    ring aborted on attempt 3: the coordinator crashed
    1 job: 1 aborted

    """
  expect_output("run --attempts 3", input, stdout)
}

test "only the reason that's saved first decides whether a job is tried again" {
  input = """
    0ms job ring gold workshop invoicing
    0ms decline ring invoicing
    35ms restart coordinator
    1000ms job chain gold workshop
    1000ms decline chain gold
    1015ms restart coordinator
    2000ms job band workshop hallmarks
    2015ms decline band workshop
    2015ms restart coordinator
    """
  stdout = """
    job    outcome  attempts  marker              gold     workshop  invoicing  hallmarks
    ring   aborted  1         abort in invoicing  aborted  aborted   aborted    -
    chain  aborted  2         abort in workshop   aborted  aborted   -          -
    band   aborted  2         abort in hallmarks  -        aborted   -          aborted

    ring aborted on attempt 1: declined by invoicing
    chain aborted on attempt 1: the coordinator crashed
    chain aborted on attempt 2: declined by gold
    band aborted on attempt 1: the coordinator crashed
    band aborted on attempt 2: declined by workshop
    3 jobs: 3 aborted

    """
  expect_output("run --attempts 5", input, stdout)
}

test "a promise or a request from one attempt doesn't count in the next" {
  input = """
    0ms job ring gold invoicing
    0ms repeat from gold 65ms
    15ms restart coordinator
    15ms decline ring gold
    1000ms job chain gold invoicing
    1015ms restart coordinator
    1015ms repeat to gold 45ms
    """
  stdout = """
    job    outcome    attempts  marker               gold       workshop  invoicing  hallmarks
    ring   aborted    2         abort in invoicing   aborted    -         aborted    -
    chain  committed  2         commit in invoicing  committed  -         committed  -

    ring aborted on attempt 1: the coordinator crashed
    ring aborted on attempt 2: declined by gold
    chain aborted on attempt 1: the coordinator crashed
    2 jobs: 1 committed, 1 aborted

    """
  expect_output("run --attempts 2", input, stdout)
}

test "the trace tells a late invoice from the next attempt's" {
  input = """
    0ms job ring gold invoicing
    0ms delay to invoicing 155ms
    25ms crash coordinator
    100ms restart coordinator
    """
  stdout = """
         0s  ring is submitted
       10ms  coordinator -> gold       ring: prepare
       20ms  coordinator <- gold       ring: promised
       20ms  coordinator -> invoicing  ring: commit with a marker (delayed by 155ms)
       25ms  coordinator crashes
      100ms  coordinator restarts
      110ms  coordinator -> invoicing  ring: search for a marker
      120ms  coordinator <- invoicing  ring: no marker
      130ms  coordinator -> invoicing  ring: block late attempts
      140ms  coordinator <- invoicing  ring: the marker says abort
      150ms  coordinator -> gold       ring: abort
      160ms  coordinator <- gold       ring: finished
      160ms  ring (attempt 2) is submitted
      170ms  coordinator -> gold       ring (attempt 2): prepare
      180ms  coordinator <- gold       ring (attempt 2): promised
      185ms  coordinator -> invoicing  ring: commit with a marker
      190ms  coordinator -> invoicing  ring (attempt 2): commit with a marker
      195ms  coordinator <- invoicing  ring: the marker says abort
      200ms  coordinator <- invoicing  ring (attempt 2): the marker says commit
      210ms  coordinator -> gold       ring (attempt 2): commit
      220ms  coordinator <- gold       ring (attempt 2): finished

    job   outcome    attempts  marker               gold       workshop  invoicing  hallmarks
    ring  committed  2         commit in invoicing  committed  -         committed  -

    ring aborted on attempt 1: the coordinator crashed
    1 job: 1 committed

    """
  expect_output("run --attempts 3 --trace", input, stdout)
}

test "a job that will be tried again is retrying, and unfinished" {
  input = """
    0ms crash gold
    0ms job ring gold workshop invoicing
    0ms job chain gold workshop invoicing
    0ms decline chain workshop
    0ms crash hallmarks
    0ms job band workshop hallmarks
    5000ms crash coordinator
    6000ms job pin workshop invoicing
    """
  stdout = """
    job    outcome      attempts  marker              gold       workshop  invoicing  hallmarks
    ring   retrying     1         abort in invoicing  untouched  aborted   aborted    -
    chain  aborting     1         abort in invoicing  untouched  aborted   aborted    -
    band   undecided    1         none                -          prepared  -          untouched
    pin    not started  0         none                -          -         -          -

    ring aborted on attempt 1: timed out waiting for gold
    chain aborted on attempt 1: declined by workshop
    4 jobs: 1 aborting, 1 retrying, 1 undecided, 1 not started

    """
  expect_output("run --attempts 2", input, stdout, exit_code: 1)
}

test "one attempt is shown like any other number, and is never retrying" {
  input = """
    0ms crash gold
    0ms job ring gold workshop invoicing
    0ms job order#7 workshop invoicing
    0ms delay to invoicing 2000ms
    """
  stdout = """
    job      outcome    attempts  marker               gold       workshop   invoicing  hallmarks
    ring     aborting   1         abort in invoicing   untouched  aborted    aborted    -
    order#7  committed  1         commit in invoicing  -          committed  committed  -

    ring aborted on attempt 1: timed out waiting for gold
    2 jobs: 1 committed, 1 aborting

    """
  expect_output("run --attempts 1", input, stdout, exit_code: 1)
}

test "any number of attempts but a whole one from 1 to 100 is a bad command line" {
  value = each("0", "101", "-1", "1.5", "1e1", "0x10", "three", "99999999999999999999", "")
  ran = holdout("run --attempts {value}", "0s job ring gold invoicing\n")
  expect (ran.exit_code, ran.stdout) == (2, "")
  expect ran.stderr.lines()[0].contains("--attempts")
}
