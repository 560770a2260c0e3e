// What a job may be called, and when two names are the same.
import server/scenarios
import ../main { expect_invalid, expect_output, holdout }

with scenarios

test "a job may go by its order number" {
  stdout = """
    job       outcome    marker               gold       workshop  invoicing  hallmarks
    order#12  committed  commit in invoicing  committed  -         committed  -

    1 job: 1 committed

    """
  expect_output("run", "0s job order#12 gold invoicing\n", stdout)
}

test "names that differ only after a number sign are told apart, and printed whole" {
  input = """
    0s job order#12 gold workshop invoicing
    0s job order#13 gold workshop invoicing
    0s decline order#13 gold
    1s job order# gold invoicing hallmarks

    """
  stdout = """
    job       outcome    marker               gold       workshop   invoicing  hallmarks
    order#12  committed  commit in invoicing  committed  committed  committed  -
    order#13  aborted    abort in invoicing   aborted    aborted    aborted    -
    order#    refused    none                 -          -          -          -

    order# is refused: neither invoicing nor hallmarks can prepare
    3 jobs: 1 committed, 1 aborted, 1 refused

    """
  expect_output("run", input, stdout)

  trace = holdout("run --trace", input).stdout.lines()
  expect trace.has("     0s  order#12 is submitted")
  expect trace.has("   20ms  coordinator <- gold       order#13: declined")
  expect trace.has("     1s  order# is refused: neither invoicing nor hallmarks can prepare")
}

test "names that are only alike are told apart, and printed as they were written" {
  input = """
    0ms job Gold gold invoicing
    0ms job gold-ring gold invoicing
    0ms job coordinator gold invoicing
    0ms job ring gold invoicing
    0ms job Ring gold invoicing
    0ms job cafe gold invoicing
    0ms job cafe\u{301} gold invoicing
    5ms cancel cafe\u{301}
    """
  stdout = """
    job          outcome    marker               gold       workshop  invoicing  hallmarks
    Gold         committed  commit in invoicing  committed  -         committed  -
    gold-ring    committed  commit in invoicing  committed  -         committed  -
    coordinator  committed  commit in invoicing  committed  -         committed  -
    ring         committed  commit in invoicing  committed  -         committed  -
    Ring         committed  commit in invoicing  committed  -         committed  -
    cafe         committed  commit in invoicing  committed  -         committed  -
    cafe\u{301}         aborted    abort in invoicing   aborted    -         aborted    -

    7 jobs: 6 committed, 1 aborted

    """
  expect_output("run", input, stdout)
}

test "one name that's typed in two ways is a repeat" {
  (input, line_number) = each(
    ("0s job caf\u{e9} gold invoicing\n1s job ring gold\n2s job cafe\u{301} gold invoicing\n", 3),
    ("0s job ring\u{200b} gold invoicing\n0s job ring gold invoicing\n", 2),
  )
  expect_invalid(input, "line {line_number}: another job has this name")
}

test "a job line with no name doesn't lose its first system" {
  line = each("0s job gold workshop invoicing", "0s job invoicing hallmarks gold")
  expect_invalid(
    "0s job ring gold invoicing\n{line}\n",
    "line 2: a job needs a name, which can't be a system's",
  )
}

test "a cancellation or a decline has to spell the name byte for byte" {
  (line, message) = each(
    ("5ms cancel cafe\u{301}", "no job has this name"),
    ("5ms cancel caf\u{e9}\u{200b}", "no job has this name"),
    ("5ms decline cafe\u{301} gold", "no job has this name and this system"),
  )
  expect_invalid("0s job caf\u{e9} gold invoicing\n{line}\n", "line 2: {message}")
}
