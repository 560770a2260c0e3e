// The table, the totals and the exit code, for jobs that commit, are refused or are unfinished.
import server/scenarios { CommandResult }
import ../main { expect_output, holdout }
import ../plans { System }

with scenarios

test "a job commits in just the systems that its line names, or is refused" (
  systems: List<System>,
) {
  input = "0s job ring" + systems.map(system => " {system.name}").join("")
  is_refused = systems.is_empty() or (systems.has(:invoicing) and systems.has(:hallmarks))
  cells = System.all.map(system => {
    if systems.has(system) and not is_refused { "committed" } else { "-" }
  })

  row = holdout("run", input).stdout.lines()[1].words().list()
  expect row[1] == if is_refused { "refused" } else { "committed" }
  expect row.last_items(4) == cells
}

test "a job that names all four systems is refused" {
  stdout = """
    job    outcome  marker  gold  workshop  invoicing  hallmarks
    tiara  refused  none    -     -         -          -

    tiara is refused: neither invoicing nor hallmarks can prepare
    1 job: 1 refused

    """
  expect_output("run", "0s job tiara gold workshop invoicing hallmarks\n", stdout)
}

test "a system counts even if it's named after many repeats of the others" {
  input = """
    0s job crown hallmarks gold gold workshop gold workshop invoicing
    0s job band gold gold gold gold gold workshop

    """
  stdout = """
    job    outcome    marker              gold       workshop   invoicing  hallmarks
    crown  refused    none                -          -          -          -
    band   committed  commit in workshop  committed  committed  -          -

    crown is refused: neither hallmarks nor invoicing can prepare
    2 jobs: 1 committed, 1 refused

    """
  expect_output("run", input, stdout)
}

test "jobs that a dead coordinator leaves unfinished are shown as they stand" {
  input = """
    0s job ring gold invoicing
    0s job chain gold invoicing
    0s decline chain gold
    20ms job brooch gold invoicing
    35ms crash coordinator
    1s job locket gold invoicing
    """
  stdout = """
    job     outcome      marker               gold      workshop  invoicing  hallmarks
    ring    committing   commit in invoicing  prepared  -         committed  -
    chain   aborting     abort in invoicing   declined  -         aborted    -
    brooch  undecided    none                 prepared  -         untouched  -
    locket  not started  none                 -         -         -          -

    4 jobs: 1 committing, 1 aborting, 1 undecided, 1 not started

    """
  expect_output("run", input, stdout, exit_code: 1)
}

test "a job isn't finished until the coordinator has heard that it is" {
  input = "0s job ring workshop hallmarks\n55ms crash coordinator"
  stdout = """
    job   outcome     marker               gold  workshop   invoicing  hallmarks
    ring  committing  commit in hallmarks  -     committed  -          committed

    1 job: 1 committing

    """
  expect_output("run", input, stdout, exit_code: 1)
}

test "one unfinished job of any kind makes the exit code 1, wherever it's listed" {
  (mishap, status) = each(
    ("1015ms crash gold", "committing"),
    ("1s crash gold", "aborting"),
    ("1s crash invoicing", "undecided"),
    ("500ms crash coordinator", "not started"),
  )
  var lines: List<Text> = ["0s job pin gold", "0s job sketch", mishap]
  lines.insert(each(0..3), "1s job ring gold invoicing")
  ran = holdout("run", lines.join("\n"))
  expect ran.stdout.lines().last() == "3 jobs: 1 committed, 1 refused, 1 {status}"
  expect ran.exit_code == 1
}

test "the totals of a long day are plain digits" {
  input = holdout("generate --jobs 2000 --seed 1").stdout
  expect holdout("run", input).stdout.lines().last()
    == "2000 jobs: 1389 committed, 417 aborted, 194 refused"
}

test "rows come in the order of the script's lines, and refusals in order of time" {
  input = """
    500ms job ring invoicing gold workshop
    400ms job sketch
    0ms job repair workshop gold
    100ms job tiara hallmarks invoicing

    """
  stdout = """
    job     outcome    marker               gold       workshop   invoicing  hallmarks
    ring    committed  commit in invoicing  committed  committed  committed  -
    sketch  refused    none                 -          -          -          -
    repair  committed  commit in gold       committed  committed  -          -
    tiara   refused    none                 -          -          -          -

    tiara is refused: neither hallmarks nor invoicing can prepare
    sketch is refused: it involves no system
    4 jobs: 2 committed, 2 refused

    """
  expect holdout("run day.txt", files: [("day.txt", input)]) == CommandResult { stdout }
}

test "a script with mishaps but no jobs prints no table" {
  input = """
    # A quiet day
    0s noise 20%
    1s crash gold

    """
  stdout = """
    0 jobs

    """
  expect_output("run --attempts 2", input, stdout)
}
