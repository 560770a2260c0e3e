// How a script's words and comments are read, and what's said of a bad script.
import server/scenarios { CommandResult }
import ../main { expect_invalid, expect_output, holdout }

with scenarios

test "a comment begins a line, or follows a byte order mark or a space" {
  input = "\u{feff}#Monday\r\n"
    + "  #0s job ghost gold\n"
    + "0s job a#1 gold invoicing #hallmarks\n"
    + "0s job a#2 gold workshop\t# see a#1\n"
    + "0s job a##3 workshop hallmarks\u{a0}#invoicing\n"
  stdout = """
    job   outcome    marker               gold       workshop   invoicing  hallmarks
    a#1   committed  commit in invoicing  committed  -          committed  -
    a#2   committed  commit in workshop   committed  committed  -          -
    a##3  committed  commit in hallmarks  -          committed  -          committed

    3 jobs: 3 committed

    """
  expect_output("run", input, stdout)
}

test "a job with two holdouts is refused, whatever kind of space follows its name" {
  space = each(" ", "\t", "\u{a0}", "\u{202f}", "\u{3000}")
  ran = holdout("run", "0s job tiara{space}hallmarks gold invoicing")
  expect ran.stdout.cut_text("\n\n").1
    == "tiara is refused: neither hallmarks nor invoicing can prepare\n1 job: 1 refused\n"
}

test "a script that can't be read runs nothing" {
  expect holdout("run night")
    == CommandResult { exit_code: 2, stderr: "holdout: \"night\": no such file or folder\n" }
  expect_invalid("0s job ring gold\n1s job ring gold", "line 2: another job has this name")
}

test "a script whose lines end with a bare CR isn't taken for one long comment" {
  expect_invalid(
    "# Monday\r0s job ring gold invoicing\r",
    "line 1: a line has to end with LF or CR LF",
  )
}

test "a number sign spoils any other word, and can't begin a name" {
  (input, message) = each(
    (
      "0s job ring gold invoicing#old hallmarks\n",
      "line 1: the systems are gold, workshop, invoicing and hallmarks",
    ),
    (
      "0s job ring gold invoicing\n0s noise 20%#note\n",
      "line 2: expected TIME noise PERCENT, from 0% to 100%",
    ),
    ("0s job #12 gold\n", "line 1: expected TIME job NAME SYSTEM..."),
  )
  expect_invalid(input, message)
}

test "a cancellation has to name one job, which has come in by then" {
  (input, message) = each(
    ("0s job ring gold invoicing\n1s cancel rnig\n", "line 2: no job has this name"),
    ("0s job ring gold invoicing\n1s cancel\n", "line 2: expected TIME cancel NAME"),
    (
      "0s job chain gold\n1s job ring gold invoicing\n500ms cancel ring\n",
      "line 3: this would happen before the job comes in",
    ),
  )
  expect_invalid(input, message)
}

test "the first bad or repeated line is reported before a decline that matches no job" {
  input = """
    0s decline brooch gold
    0s job ring gold invoicing
    1s job ring gold
    2s job chain silver

    """
  expect_invalid(input, "line 3: another job has this name")
}
