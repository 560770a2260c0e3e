import sim

const every_action = """
  0s job ring gold workshop invoicing
  0s decline ring workshop
  25ms crash coordinator
  1.5s restart gold
  2s cancel ring
  2s lose to gold
  2s delay from invoicing 300ms
  2s repeat to hallmarks 1s
  3s noise 20%

  """

test "every action is read, and written back as it was" {
  script = parse(every_action)
  expect script == [
    Line { at: 0s, action: :job("ring", [:gold, :workshop, :invoicing]) },
    Line { at: 0s, action: :decline("ring", :workshop) },
    Line { at: 25ms, action: :crash(:coordinator) },
    Line { at: 1500ms, action: :restart(:system(:gold)) },
    Line { at: 2s, action: :cancel("ring") },
    Line { at: 2s, action: :fault(:to(:gold), :lose) },
    Line { at: 2s, action: :fault(:from(:invoicing), :delay(300ms)) },
    Line { at: 2s, action: :fault(:to(:hallmarks), :repeat(1s)) },
    Line { at: 3s, action: :noise(20) },
  ]
  expect format(script) == every_action
}

test "comments and blank lines are skipped, but counted" {
  expect parse("# nothing\n\n  1s noise 5%  # a little\n") == [Line { at: 1s, action: :noise(5) }]
  expect parse("# nothing\n\n1s") fails Mistake { line_number: 3, problem: :bad_action }
}

test "a line of zero-width characters is blank, but they aren't spaces" {
  invisible = each("\u{200b}", "\u{2060}", "\u{feff}")
  expect parse(" {invisible}\n {invisible} # nothing") == []
  expect parse(" {invisible}# nothing") fails Mistake { line_number: 1, problem: :bad_time }
}

test "a script has to be UTF-8" {
  expect parse(['\n', 255]) fails Mistake { line_number: 2, problem: :not_utf8 }
}

test "a script may be saved by a Windows editor" {
  expect parse("\u{feff}1s noise 5%\r\n\r\n") == [Line { at: 1s, action: :noise(5) }]
}

// Every way that Unicode has to end a line.
table LineEnd         | text: Str {
  lf                  | "\n"
  cr_lf               | "\r\n"
  cr                  | "\r"
  vertical_tab        | "\u{b}"
  form_feed           | "\u{c}"
  next_line           | "\u{85}"
  line_separator      | "\u{2028}"
  paragraph_separator | "\u{2029}"
}

data Layout { has_job: Bool, has_comment: Bool, end: LineEnd }

test "however its lines end, a script is read whole or not at all" (layouts: List<Layout>) {
  var source = "", expected = List<Line>()
  for index, layout in layouts {
    if layout.has_job {
      source.add("0s job {index} gold")
      expected.push(Line { at: 0s, action: :job("{index}", [:gold]) })
    }

    if layout.has_comment { source.add(" # a note") }
    source.add(layout.end.text)
  }

  script = parse(source) catch _ {
    expect layouts.any(layout => layout.end is not :lf | :cr_lf)
    return
  }

  expect script == expected
}

// Every space that Unicode has, apart from the line ends.
const spaces: List<Char> = (
  " \t\u{a0}\u{1680}\u{2000}\u{2001}\u{2002}\u{2003}\u{2004}\u{2005}\u{2006}\u{2007}\u{2008}"
    + "\u{2009}\u{200a}\u{202f}\u{205f}\u{3000}"
).char_list()

test "a comment can begin wherever a word can, after any kind of space" {
  space = each(spaces)
  for line in every_action.lines() {
    words = line.split(' ').list()
    for count in 0..=words.size {
      code = words[..count].map(word => "{word}{space}").join("")
      expect problem_in("{code}#{line}") == problem_in(code)
      if problem_in(code) is none { expect parse("{code}#{line}") == parse(code) }
    }
  }
}

// In a name, the mark keeps the `decline` from matching its job. Any other word is spoiled by it.
test "a stray mark is never overlooked, whichever character of a word it follows" {
  mark = each("#", "##", "#old", "\u{feff}#", "\u{200b}#", ";", "//", "\\", "\"", "\u{e9}")
  at = each(1..every_action.size)
  if not every_action[at - 1].is_space() {
    expect parse("{every_action[..at]}{mark}{every_action[at..]}") fails Mistake { .. }
  }
}

type NamePart = number_sign | other(Char)

test "a name is read whole, whatever follows its first character" (parts: List<NamePart>) {
  var name = "a"
  for part in parts {
    match part {
      :number_sign => name.push('#')
      :other(char) => if not (char.is_space() or char.is_unsafe_to_print()) { name.push_char(char) }
    }
  }

  expect parse("0s job {name} gold # {name}\n0s decline {name} gold") == [
    Line { at: 0s, action: :job(name, [:gold]) },
    Line { at: 0s, action: :decline(name, :gold) },
  ]
}

test "a job keeps every system that its line names, in order" (systems: List<System>) {
  names = systems.map(system => " {system.name}").join("")
  expect parse("0s job ring{names}") == [Line { at: 0s, action: :job("ring", systems) }]
  expect problem_in("0s job ring{names} silver") == :unknown_system
}

fn problem_in(text: Str) -> Problem? {
  _ = parse(text) catch mistake { return mistake.problem }
  none
}

test problem_in {
  "job ring gold"                              => :bad_time
  "-1s job ring gold"                          => :bad_time
  "37000y job ring gold"                       => :bad_time
  "0s delay to gold -1s"                       => :bad_time
  "0s melt ring"                               => :bad_action
  "0s job"                                     => :bad_job
  "0s decline ring"                            => :bad_decline
  "0s restart"                                 => :bad_crash
  "0s lose gold"                               => :bad_lose
  "0s repeat to gold"                          => :bad_delay
  "0s noise 101%"                              => :bad_noise
  "0s noise 5"                                 => :bad_noise
  "0s noise"                                   => :bad_noise
  "0s lose near gold"                          => :bad_direction
  "0s job ri\u{1b}ng gold"                     => :bad_name
  "0s job go\u{ad}ld workshop"                 => :missing_name
  "0s job gold silver"                         => :missing_name
  "0s job ring gold\n0s cancel gold"           => :stray_cancel
  "0s job ring gold\n0s decline gold gold"     => :stray_decline
  "0s job ring silver"                         => :unknown_system
  "0s crash silver"                            => :unknown_node
  "0s job ring gold\n1s job ring workshop"     => :repeated_job
  "0s job ring gold\n0s decline ring workshop" => :stray_decline
  "0s decline ring gold"                       => :stray_decline
  "0s decline ring gold\n0s job ring gold"     => none
  "0s job ring gold\n0s cancel"                => :bad_cancel
  "0s job ring gold\n0s cancel ring ring"      => :bad_cancel
  "0s job ring gold\n0s cancel Ring"           => :stray_cancel
  "1s job ring gold\n999ms cancel ring"        => :early_cancel
  "1s cancel ring\n1s job ring gold"           => :early_cancel
  "1s job ring gold\n1s cancel ring"           => none
  "2s cancel ring\n1s job ring gold"           => none
}

// A name's parts, each with its ways of being typed. No two rows make the same name, however alike
// they look, and no row combines with the one before it.
table Letter  | spellings: List<Text> {
  a           | ["a"]
  capital_a   | ["A"]
  cyrillic_a  | ["\u{430}"]
  wide_a      | ["\u{ff41}"]
  e           | ["e"]
  e_acute     | ["\u{e9}", "e\u{301}", "e\u{341}"]
  two_accents | ["\u{1ec7}", "\u{1eb9}\u{302}", "e\u{323}\u{302}", "e\u{302}\u{323}"]
  a_ring      | ["\u{c5}", "\u{212b}", "A\u{30a}"]
  hangul      | ["\u{d55c}", "\u{d558}\u{11ab}", "\u{1112}\u{1161}\u{11ab}"]
}

const ignorables: List<Text> = [
  "\u{ad}",
  "\u{34f}",
  "\u{200b}",
  "\u{200d}",
  "\u{2060}",
  "\u{3164}",
  "\u{fe0f}",
  "\u{feff}",
  "\u{e0041}",
]

// Types the letters in any of their ways, and may put an ignorable character after any character.
fn any_spelling(letters: [Letter]) -> Text {
  var name = ""
  for letter in letters {
    for char in sim.one_of(letter.spellings).chars {
      name.push_char(char)
      if Sim.below(3) == 0 { name.add(sim.one_of(ignorables)) }
    }
  }

  name
}

type ShortName = List<Letter> where 1 <= it.size <= 2

test "a script is refused at the first name that it repeats, however that's typed" (
  names: List<ShortName>,
) {
  jobs = names.map(letters => Line { at: 0s, action: :job(any_spelling(letters), [:gold]) })
  for index, name in names {
    if names[..index].has(name) {
      expect parse(format(jobs)) fails Mistake { line_number: index + 1, problem: :repeated_job }
      return
    }
  }

  expect parse(format(jobs)) == jobs
}

test "a line that names only systems is never read, even with invisible characters in the first" (
  first: System,
  others: List<System>,
) {
  set_time_limit(120s)
  at = each(0..=first.name.size)
  word = first.name[..at] + sim.one_of(ignorables).repeat(each(0..=2)) + first.name[at..]
  rest = others.map(system => " {system.name}").join("")
  expect parse("\n0s job {word}{rest}") fails Mistake { line_number: 2, .. }
}

test "a name that's only like a system's is read" (system: System, letter: Letter) {
  extra = any_spelling([letter])
  name = each(system.name.upper_ascii(), system.name + extra, extra + system.name)
  expect parse("0s job {name} {system.name}") == [Line { at: 0s, action: :job(name, [system]) }]
}
