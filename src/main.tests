// The command line and the examples. The command's other tests are in command/, by topic, and share
// the helpers here.
import server/scenarios { CommandResult, run_command }

with scenarios

// Runs the real `main` on a new simulated machine, which has just these files.
pub fn holdout(arguments: Str, input: [u8] = [], files: [(Str, [u8])] = []) -> CommandResult {
  var ran = CommandResult {}
  scenarios.run(main, autostart: false, files: files, () => { ran = run_command(arguments, input) })
  ran
}

pub fn expect_output(arguments: Str, input: [u8], stdout: Str, exit_code: Int = 0) {
  expect holdout(arguments, input) == CommandResult { exit_code, stdout }
}

// An invalid script gets its message and prints nothing else, not even a trace.
pub fn expect_invalid(input: [u8], message: Str) {
  for arguments in ["run", "run --trace"] {
    expect holdout(arguments, input)
      == CommandResult { exit_code: 2, stderr: "holdout: {message}\n" }
  }
}

const mixed_day = """
  0s job ring gold workshop invoicing
  0s job brooch gold invoicing
  0s decline brooch gold
  0s job tiara gold invoicing hallmarks
  0s job repair gold workshop
  0s job sketch
  35ms restart coordinator
  """

test "run prints each job's outcome, for a script from a file or from standard input" {
  stdout = """
    job     outcome    marker               gold       workshop   invoicing  hallmarks
    ring    committed  commit in invoicing  committed  committed  committed  -
    brooch  aborted    abort in invoicing   aborted    -          aborted    -
    tiara   refused    none                 -          -          -          -
    repair  committed  commit in workshop   committed  committed  -          -
    sketch  refused    none                 -          -          -          -

    tiara is refused: neither invoicing nor hallmarks can prepare
    sketch is refused: it involves no system
    5 jobs: 2 committed, 1 aborted, 2 refused

    """
  expect holdout("run day", files: [("day", mixed_day)]) == CommandResult { stdout }
  expect_output("run", mixed_day, stdout)
  expect_output("run", "", "0 jobs\n")
}

test "a bad command line isn't taken for an unfinished run" {
  arguments = each("melt", "run day --seed x", "generate --jobs -1")
  ran = holdout(arguments, files: [("day", mixed_day)])
  expect (ran.exit_code, ran.stdout) == (2, "")
}

const bad_day: [u8] = embed "../examples/bad-day.txt"

test "the bad day ends as README.md shows" {
  stdout = """
    job     outcome    marker               gold       workshop   invoicing  hallmarks
    ring    committed  commit in invoicing  committed  committed  committed  -
    brooch  aborted    abort in invoicing   aborted    aborted    aborted    -
    chain   aborted    abort in invoicing   aborted    aborted    aborted    -
    tiara   refused    none                 -          -          -          -
    repair  committed  commit in workshop   committed  committed  -          -
    locket  committed  commit in invoicing  committed  committed  committed  -

    tiara is refused: neither invoicing nor hallmarks can prepare
    6 jobs: 3 committed, 2 aborted, 1 refused

    """
  expect_output("run", bad_day, stdout)
}

test "with three attempts, the bad day ends as README.md shows" {
  stdout = """
    job     outcome    attempts  marker               gold       workshop   invoicing  hallmarks
    ring    committed  1         commit in invoicing  committed  committed  committed  -
    brooch  committed  2         commit in invoicing  committed  committed  committed  -
    chain   aborted    1         abort in invoicing   aborted    aborted    aborted    -
    tiara   refused    0         none                 -          -          -          -
    repair  committed  1         commit in workshop   committed  committed  -          -
    locket  committed  1         commit in invoicing  committed  committed  committed  -

    tiara is refused: neither invoicing nor hallmarks can prepare
    brooch aborted on attempt 1: the coordinator crashed
    chain aborted on attempt 1: declined by gold
    6 jobs: 4 committed, 1 aborted, 1 refused

    """
  expect_output("run --attempts 3", bad_day, stdout)
}

const late_invoice: [u8] = embed "../examples/late-invoice.txt"

test "the trace shows a late invoice being turned away" {
  stdout = """
         0s  ring is submitted
       10ms  coordinator -> gold       ring: prepare
       10ms  coordinator -> workshop   ring: prepare
       20ms  coordinator <- gold       ring: promised
       20ms  coordinator <- workshop   ring: promised
       20ms  coordinator -> invoicing  ring: commit with a marker (delayed by 300ms)
       25ms  coordinator crashes
      100ms  coordinator restarts
      110ms  coordinator -> invoicing  ring: search for a marker
      120ms  coordinator <- invoicing  ring: no marker
      130ms  coordinator -> invoicing  ring: block late attempts
      140ms  coordinator <- invoicing  ring: the marker says abort
      150ms  coordinator -> gold       ring: abort
      150ms  coordinator -> workshop   ring: abort
      160ms  coordinator <- gold       ring: finished
      160ms  coordinator <- workshop   ring: finished
      330ms  coordinator -> invoicing  ring: commit with a marker
      340ms  coordinator <- invoicing  ring: the marker says abort

    job   outcome  marker              gold     workshop  invoicing  hallmarks
    ring  aborted  abort in invoicing  aborted  aborted   aborted    -

    1 job: 1 aborted

    """
  expect_output("run --trace", late_invoice, stdout)
}
