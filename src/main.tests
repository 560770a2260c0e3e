import server/scenarios { CommandResult, run_command }

const mixed_day = """
  0s job ring gold workshop invoicing
  0s job brooch gold invoicing
  0s decline brooch gold
  0s job tiara gold invoicing hallmarks
  0s job repair gold workshop
  0s job sketch
  35ms restart coordinator
  """

fn with_tool(scene: fn()) {
  scenarios.run(main, autostart: false, files: [("day", mixed_day)], scene)
}

test "prints each job's outcome, from a file or from standard input" with scenarios {
  stdout = """
    job     outcome    marker               gold       workshop   invoicing  hallmarks
    ring    committed  commit in invoicing  committed  committed  committed  -
    brooch  aborted    abort in invoicing   aborted    -          aborted    -
    tiara   refused    none                 -          -          -          -
    repair  committed  commit in workshop   committed  committed  -          -
    sketch  refused    none                 -          -          -          -

    tiara is refused: neither invoicing nor hallmarks can prepare
    sketch is refused: it involves no system
    5 jobs: 2 committed, 1 aborted, 2 refused

    """
  with_tool(() => {
    expect run_command("run day") == CommandResult { stdout }
    expect run_command("run", input: mixed_day) == CommandResult { stdout }
    expect run_command("run", input: "") == CommandResult { stdout: "0 jobs\n" }
  })
}

test "jobs that a dead coordinator leaves unfinished are shown as they stand" with scenarios {
  input = """
    0s job ring gold invoicing
    0s job chain gold invoicing
    0s decline chain gold
    20ms job brooch gold invoicing
    35ms crash coordinator
    1s job locket gold invoicing
    """
  stdout = """
    job     outcome      marker               gold      workshop  invoicing  hallmarks
    ring    committing   commit in invoicing  prepared  -         committed  -
    chain   aborting     abort in invoicing   declined  -         aborted    -
    brooch  undecided    none                 prepared  -         untouched  -
    locket  not started  none                 -         -         -          -

    4 jobs: 1 committing, 1 aborting, 1 undecided, 1 not started

    """
  with_tool(() => {
    expect run_command("run", input: input) == CommandResult { exit_code: 1, stdout }
  })
}

test "a script that can't be read runs nothing" with scenarios {
  with_tool(() => {
    expect run_command("run night")
      == CommandResult { exit_code: 2, stderr: "holdout: \"night\": no such file or folder\n" }
    expect run_command("run", input: "0s job ring gold\n1s job ring gold")
      == CommandResult { exit_code: 2, stderr: "holdout: line 2: another job has this name\n" }
  })
}
