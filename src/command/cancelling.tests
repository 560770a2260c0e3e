// Cancellations that the coordinator takes at once, that wait for it, and that come too late.
import server/scenarios
import ../main { expect_output, holdout }

with scenarios

test "a cancellation aborts an unfinished job, and is too late for a finished one" {
  input = """
    0ms job ring gold workshop invoicing
    0ms job chain gold workshop invoicing
    5ms cancel ring
    200ms cancel ring
    1000ms cancel chain
    """
  stdout = """
    job    outcome    marker               gold       workshop   invoicing  hallmarks
    ring   aborted    abort in invoicing   aborted    aborted    aborted    -
    chain  committed  commit in invoicing  committed  committed  committed  -

    chain was cancelled too late to stop its commit in invoicing
    2 jobs: 1 committed, 1 aborted

    """
  expect_output("run", input, stdout)
}

test "the trace shows a cancellation, and the block that's sent at once" {
  input = """
    0ms job ring gold invoicing
    5ms cancel ring
    """
  stdout = """
         0s  ring is submitted
        5ms  coordinator is asked to cancel ring
       10ms  coordinator -> gold       ring: prepare
       15ms  coordinator -> invoicing  ring: block late attempts
       20ms  coordinator <- gold       ring: promised
       25ms  coordinator <- invoicing  ring: the marker says abort
       35ms  coordinator -> gold       ring: abort
       45ms  coordinator <- gold       ring: finished

    job   outcome  attempts  marker              gold     workshop  invoicing  hallmarks
    ring  aborted  1         abort in invoicing  aborted  -         aborted    -

    ring aborted on attempt 1: cancelled
    1 job: 1 aborted

    """
  expect_output("run --trace --attempts 3", input, stdout)
}

test "a cancellation and its reason outlast a crash" {
  input = """
    0ms crash workshop
    0ms lose to invoicing
    0ms job ring gold workshop invoicing
    450ms cancel ring
    470ms crash coordinator
    1000ms restart coordinator
    2000ms restart workshop
    """
  stdout = """
    job   outcome  attempts  marker              gold     workshop  invoicing  hallmarks
    ring  aborted  1         abort in invoicing  aborted  aborted   aborted    -

    ring aborted on attempt 1: cancelled
    1 job: 1 aborted

    """
  expect_output("run --attempts 3", input, stdout)
}

test "a retrying job that's cancelled is aborting, and keeps its reason" {
  input = """
    0ms crash workshop
    0ms job ring gold workshop invoicing
    0ms job chain gold workshop invoicing
    2000ms cancel ring
    """
  stdout = """
    job    outcome   attempts  marker              gold     workshop   invoicing  hallmarks
    ring   aborting  1         abort in invoicing  aborted  untouched  aborted    -
    chain  retrying  1         abort in invoicing  aborted  untouched  aborted    -

    ring aborted on attempt 1: timed out waiting for workshop
    chain aborted on attempt 1: timed out waiting for workshop
    2 jobs: 1 aborting, 1 retrying

    """
  expect_output("run --attempts 3", input, stdout, exit_code: 1)
}

test "a cancellation applies to the job's latest attempt" {
  input = """
    0ms job ring gold workshop invoicing
    15ms restart coordinator
    80ms cancel ring
    """
  stdout = """
    job   outcome  attempts  marker              gold     workshop  invoicing  hallmarks
    ring  aborted  2         abort in invoicing  aborted  aborted   aborted    -

    ring aborted on attempt 1: the coordinator crashed
    ring aborted on attempt 2: cancelled
    1 job: 1 aborted

    """
  expect_output("run --attempts 3", input, stdout)
}

test "a job that's cancelled while it waits is refused as usual, or has one attempt" {
  input = """
    0ms crash coordinator
    10ms job repair invoicing
    10ms job tiara invoicing hallmarks
    10ms job chain gold workshop invoicing
    20ms cancel repair
    20ms cancel tiara
    1000ms restart coordinator
    """
  stdout = """
    job     outcome    attempts  marker               gold       workshop   invoicing  hallmarks
    repair  aborted    1         abort in invoicing   -          -          aborted    -
    tiara   refused    0         none                 -          -          -          -
    chain   committed  1         commit in invoicing  committed  committed  committed  -

    tiara is refused: neither invoicing nor hallmarks can prepare
    repair aborted on attempt 1: cancelled
    3 jobs: 1 committed, 1 aborted, 1 refused

    """
  expect_output("run --attempts 2", input, stdout)
}

test "a restart takes each waiting cancellation before it sends anything" {
  input = """
    0ms job ring gold invoicing
    15ms crash coordinator
    20ms job chain gold invoicing
    30ms cancel chain
    40ms cancel ring
    50ms cancel chain
    50ms lose to invoicing
    1s restart coordinator
    """
  stdout = """
         0s  ring is submitted
       10ms  coordinator -> gold       ring: prepare
       15ms  coordinator crashes
       20ms  coordinator <- gold       ring: promised (receiver is down)
         1s  coordinator restarts
         1s  coordinator is asked to cancel chain
         1s  coordinator is asked to cancel ring
         1s  coordinator is asked to cancel chain
         1s  coordinator -> invoicing  ring: block late attempts (lost)
         1s  chain is submitted
      1.01s  coordinator -> invoicing  chain: block late attempts
      1.02s  coordinator <- invoicing  chain: the marker says abort
      1.03s  coordinator -> gold       chain: abort
      1.04s  coordinator <- gold       chain: finished
      1.11s  coordinator -> invoicing  ring: block late attempts
      1.12s  coordinator <- invoicing  ring: the marker says abort
      1.13s  coordinator -> gold       ring: abort
      1.14s  coordinator <- gold       ring: finished

    job    outcome  attempts  marker              gold     workshop  invoicing  hallmarks
    ring   aborted  1         abort in invoicing  aborted  -         aborted    -
    chain  aborted  1         abort in invoicing  aborted  -         aborted    -

    ring aborted on attempt 1: cancelled
    chain aborted on attempt 1: cancelled
    2 jobs: 2 aborted

    """
  expect_output("run --attempts 3 --trace", input, stdout)
}

test "a cancellation changes nothing while the coordinator stays down" {
  input = """
    0s crash workshop
    0s job ring gold workshop invoicing
    2s crash coordinator
    3s job chain gold invoicing

    """
  command = "run --attempts 3 --trace"
  ran = holdout(command, input + "4s cancel ring\n4s cancel chain\n")
  expect ran == holdout(command, input)
  expect ran.stdout.lines().last() == "2 jobs: 1 retrying, 1 not started"
}

test "a job that's invoiced although it was cancelled gets a warning" {
  input = """
    0ms job ring gold invoicing
    25ms cancel ring
    """
  stdout = """
    job   outcome    marker               gold       workshop  invoicing  hallmarks
    ring  committed  commit in invoicing  committed  -         committed  -

    ring was cancelled too late to stop its commit in invoicing
    1 job: 1 committed

    """
  expect_output("run", input, stdout)
}

test "warnings come once each, in the rows' order, just above the totals" {
  input = """
    0ms job ring gold workshop invoicing
    15ms restart coordinator
    1000ms job repair gold workshop
    1000ms job chain gold invoicing
    1000ms job tiara invoicing hallmarks
    1000ms job band gold hallmarks
    1005ms cancel chain
    1005ms cancel tiara
    1025ms cancel repair
    2000ms cancel repair
    3000ms cancel ring
    """
  stdout = """
    job     outcome    attempts  marker               gold       workshop   invoicing  hallmarks
    ring    committed  2         commit in invoicing  committed  committed  committed  -
    repair  committed  1         commit in workshop   committed  committed  -          -
    chain   aborted    1         abort in invoicing   aborted    -          aborted    -
    tiara   refused    0         none                 -          -          -          -
    band    committed  1         commit in hallmarks  committed  -          -          committed

    tiara is refused: neither invoicing nor hallmarks can prepare
    ring aborted on attempt 1: the coordinator crashed
    chain aborted on attempt 1: cancelled
    ring was cancelled too late to stop its commit in invoicing
    repair was cancelled too late to stop its commit in workshop
    5 jobs: 3 committed, 1 aborted, 1 refused

    """
  expect_output("run --attempts 3", input, stdout)
}

test "a committing job gets its warning even if the cancellation is still waiting" {
  input = """
    0ms crash hallmarks
    0ms job ring gold invoicing
    0ms job band gold hallmarks
    15ms cancel band
    35ms crash coordinator
    50ms cancel ring
    60ms job pin invoicing
    70ms cancel pin
    """
  stdout = """
    job   outcome      marker               gold      workshop  invoicing  hallmarks
    ring  committing   commit in invoicing  prepared  -         committed  -
    band  undecided    none                 prepared  -         -          untouched
    pin   not started  none                 -         -         -          -

    ring was cancelled too late to stop its commit in invoicing
    3 jobs: 1 committing, 1 undecided, 1 not started

    """
  expect_output("run", input, stdout, exit_code: 1)
}

test "a restart blocks the cancelled jobs, open or waiting, and starts the others as usual" {
  input = """
    30ms cancel chain
    0ms job ring gold invoicing
    15ms crash coordinator
    20ms job chain workshop hallmarks
    20ms job pin gold
    40ms cancel ring
    50ms cancel chain
    500ms restart coordinator

    """
  stdout = """
         0s  ring is submitted
       10ms  coordinator -> gold       ring: prepare
       15ms  coordinator crashes
       20ms  coordinator <- gold       ring: promised (receiver is down)
      500ms  coordinator restarts
      500ms  coordinator is asked to cancel chain
      500ms  coordinator is asked to cancel ring
      500ms  coordinator is asked to cancel chain
      500ms  chain is submitted
      500ms  pin is submitted
      510ms  coordinator -> invoicing  ring: block late attempts
      510ms  coordinator -> hallmarks  chain: block late attempts
      510ms  coordinator -> gold       pin: commit with a marker
      520ms  coordinator <- invoicing  ring: the marker says abort
      520ms  coordinator <- hallmarks  chain: the marker says abort
      520ms  coordinator <- gold       pin: the marker says commit
      530ms  coordinator -> gold       ring: abort
      530ms  coordinator -> workshop   chain: abort
      540ms  coordinator <- gold       ring: finished
      540ms  coordinator <- workshop   chain: finished

    job    outcome    attempts  marker              gold       workshop  invoicing  hallmarks
    ring   aborted    1         abort in invoicing  aborted    -         aborted    -
    chain  aborted    1         abort in hallmarks  -          aborted   -          aborted
    pin    committed  1         commit in gold      committed  -         -          -

    ring aborted on attempt 1: cancelled
    chain aborted on attempt 1: cancelled
    3 jobs: 1 committed, 2 aborted

    """
  expect_output("run --trace --attempts 3", input, stdout)
}

test "a cancellation saves a decline as the reason, unless a crash has already wiped it" {
  input = """
    0ms crash invoicing
    0ms decline ring gold
    0ms decline chain gold
    0ms job ring gold invoicing
    0ms job chain gold invoicing
    50ms cancel ring
    100ms restart coordinator
    200ms cancel chain
    1000ms restart invoicing

    """
  stdout = """
    job    outcome  attempts  marker              gold     workshop  invoicing  hallmarks
    ring   aborted  1         abort in invoicing  aborted  -         aborted    -
    chain  aborted  1         abort in invoicing  aborted  -         aborted    -

    ring aborted on attempt 1: declined by gold
    chain aborted on attempt 1: cancelled
    2 jobs: 2 aborted

    """
  expect_output("run --attempts 3", input, stdout)
}
