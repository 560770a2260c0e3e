import ./drawn_scripts { DrawnLine, script_of }
import ./messages { AttemptNumber }
import ./scripts { Line }
import ./simulation

// Judges the lines below the table by the script and the printed rows alone.
fn check_warnings(script: [Line], max_attempts: AttemptNumber, shows_attempts: Bool) {
  text = outcomes(simulation.run(script, 1, (_, _) => {}, max_attempts), shows_attempts)
  (rows, some(below)) = text.cut_text("\n\n") else panic("there's no table")
  var expected = List<Text>()
  for row in rows.lines()[1..] {
    words = row.words().list()
    if words[1] is "committed" | "committing"
        and script.any(line => line.action == :cancel(words[0])) {
      keeper = words[words.size - 5]
      expected.push("{words[0]} was cancelled too late to stop its commit in {keeper}")
    }
  }

  lines = below.lines()
  expect lines[..lines.size - 1].last_items(expected.size).join("\n") == expected.join("\n")
  expect text.count("too late") == expected.size
}

test "just the cancelled jobs that are shown as committed or committing get a warning" (
  drawn: List<DrawnLine>,
  max_attempts: AttemptNumber,
  shows_attempts: Bool,
) {
  check_warnings(script_of(drawn), max_attempts, shows_attempts)
}

test "warnings match the rows, whenever the cancellation comes and whichever node stays down" {
  script = scripts.parse("""
    0s job ring gold {each("workshop", "hallmarks")}
    0s job chain gold invoicing
    {each("", "15ms restart coordinator")}
    {each(15, 35, 105)}ms crash {each("coordinator", "gold", "hallmarks")}
    {each(5, 25, 45, 80, 100, 1000)}ms cancel ring
    """)
  check_warnings(script, 2, each(false, true))
}

test "every count in the totals is plain digits, whatever its size" {
  counts = [each(1, 997, 1000), each(1, 1000), each(1, 2, 1000)]
  kinds: List<List<System>> = [[:gold], [], [:invoicing]]
  var script: List<Line> = [Line { at: 0s, action: :crash(:system(:invoicing)) }]
  for kind, count in counts {
    for _ in 0..count {
      script.push(Line { at: 0s, action: :job("{script.size}", kinds[kind]) })
    }
  }

  expect outcomes(simulation.run(script, 1, (_, _) => {}), false).lines().last()
    == "{counts.sum()} jobs: {counts[0]} committed, {counts[1]} refused, {counts[2]} undecided"
}
