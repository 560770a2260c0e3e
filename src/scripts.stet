// A script says which jobs come in and what goes wrong, with a line such as
// `25ms crash coordinator` for each.
import time
import unicode
import ./messages { JobName }
import ./network { Fault, Link, Percent }
import ./plans { System }

const byte_order_mark = "\u{feff}"

pub type Node = coordinator | system(System)

pub type Action =
  | job(JobName, List<System>)
  | decline(JobName, System)
  | cancel(JobName)
  | crash(Node)
  | restart(Node)
  | fault(Link, Fault)
  | noise(Percent)

pub data Line { at: Duration, action: Action }

pub table Problem | message: LogLine {
  not_utf8        | "the line isn't UTF-8"
  bad_line_end    | "a line has to end with LF or CR LF"
  bad_time        | "expected a length of time, such as 25ms or 2s"
  bad_action      | "expected job, decline, cancel, crash, restart, lose, delay, repeat or noise"
  bad_job         | "expected TIME job NAME SYSTEM..."
  bad_decline     | "expected TIME decline NAME SYSTEM"
  bad_cancel      | "expected TIME cancel NAME"
  bad_crash       | "expected TIME crash|restart NODE"
  bad_lose        | "expected TIME lose to|from SYSTEM"
  bad_delay       | "expected TIME delay|repeat to|from SYSTEM TIME"
  bad_noise       | "expected TIME noise PERCENT, from 0% to 100%"
  bad_direction   | "expected to or from before the system"
  bad_name        | "a job's name can't have control characters"
  missing_name    | "a job needs a name, which can't be a system's"
  unknown_system  | "the systems are gold, workshop, invoicing and hallmarks"
  unknown_node    | "the nodes are coordinator, gold, workshop, invoicing and hallmarks"
  repeated_job    | "another job has this name"
  stray_decline   | "no job has this name and this system"
  stray_cancel    | "no job has this name"
  early_cancel    | "this would happen before the job comes in"
}

pub data Mistake { line_number: Int, problem: Problem }

type JobLine { at: Duration, line_number: Int, systems: [System] }

pub fn parse(source: [u8]) -> List<Line> {
  // Each line that brings in a job is in the script, with its whole name and all of its systems.
  claim if succeeds {
    every bytes in source.split('\n').list() {
      if bytes.utf8() is some(text) and is_job(words_before_comment(text)) {
        any line in result { is_whole_job(line.action, words_before_comment(text)) }
      }
    }
  }

  // No two jobs have the same name, and none has a system's.
  claim if succeeds {
    every index, line in result {
      every earlier in result[..index] { not is_same_job(earlier.action, line.action) }
    }
  }

  claim if succeeds {
    every line in result { not has_system_name(line.action) }
  }

  var lines = Map<Int, Line>(), normal_names = Set<Text>()
  for index, bytes in source.split('\n').list() {
    invariant every done, earlier in source.split('\n').list()[..index] {
      if earlier.utf8() is some(text) and is_job(words_before_comment(text)) {
        lines.get(done + 1) is some(line) and is_whole_job(line.action, words_before_comment(text))
      }
    }

    invariant every _, line in lines {
      not has_system_name(line.action)
        and if line.action is :job(name, _) { normal_names.has(normal_name(name)) }
    }

    invariant every one, first in lines {
      every other, second in lines { one == other or not is_same_job(first.action, second.action) }
    }

    line_number = index + 1
    parsed = read_line(bytes) catch problem { fail Mistake { line_number, problem } }
    line = parsed else continue

    // A repeat is caught here, so that it's reported ahead of any mistake on a later line.
    if line.action is :job(name, _) and not normal_names.add(normal_name(name)) {
      fail Mistake { line_number, problem: :repeated_job }
    }

    lines[line_number] = line
  }

  check_references(lines)
  lines.values()
}

// Returns none if the line is blank, or has only a comment.
fn read_line(bytes: [u8]) -> Line? {
  text = bytes.utf8() else fail Problem.not_utf8
  if is_several_lines(text) { fail Problem.bad_line_end }

  words = words_before_comment(text)
  if words.all(word => word.is_blank()) { return none }  // Even if it has zero-width characters.
  parse_line(words)
}

// Two names are the same if this makes them equal. The ignorable characters have to go first, since
// one of them can keep an accent from joining its letter.
fn normal_name(name: Str) -> Text {
  if name.is_ascii() { return name }  // This is only for speed.

  var visible = ""
  for char in name.chars {
    if not unicode.is_default_ignorable(char) { visible.push_char(char) }
  }

  unicode.nfc(visible)
}

// A `cancel` or a `decline` may be written above its job, so this needs the whole script. It has to
// spell the name byte for byte, so jobs go by their names as written, and not by `normal_name`.
fn check_references(lines: Map<Int, Line>) {
  var jobs = Map<JobName, JobLine>()
  for line_number, line in lines {
    if line.action is :job(name, systems) {
      jobs[name] = JobLine { at: line.at, line_number, systems }
    }
  }

  for line_number, line in lines {
    check_reference(line, line_number, jobs) catch problem { fail Mistake { line_number, problem } }
  }
}

fn check_reference(line: Line, line_number: Int, jobs: Map<JobName, JobLine>) {
  match line.action {
    :decline(name, system) => if not (jobs.get(name) is some(job) and job.systems.has(system)) {
      fail Problem.stray_decline
    }
    :cancel(name) => {
      job = jobs.get(name) else fail Problem.stray_cancel
      if (line.at, line_number) < (job.at, job.line_number) { fail Problem.early_cancel }
    }
    else => {}
  }
}

// An editor may show a new line after any of these, which a comment would otherwise swallow.
fn is_several_lines(text: Str) -> Bool {
  unicode.trim(text).chars.any(char => {
    char is '\r' | '\u{b}' | '\u{c}' | '\u{85}' | '\u{2028}' | '\u{2029}'
  })
}

fn words_before_comment(text: Str) -> List<Str> {
  // These are the line's own words, whole and in order, up to the first that begins with `#`.
  spec all = unicode.words(text.trim_prefix(byte_order_mark))
  claim result.size <= all.size and result == all[..result.size]
  claim every word in result { word[0] != '#' }
  claim result.size == all.size or all[result.size][0] == '#'

  var words = unicode.words(text.trim_prefix(byte_order_mark))
  if words.find_where(word => word.starts_with("#")) is some(comment) { words.truncate(comment) }
  words
}

spec fn is_job(words: [Str]) -> Bool { words.size >= 2 and words[1] == "job" }

// The words are TIME job NAME SYSTEM..., and the action has that name and just those systems.
spec fn is_whole_job(action: Action, words: [Str]) -> Bool {
  action is :job(name, systems)
    and words.size == 3 + systems.size
    and name == words[2]
    and every index, system in systems { system.name == words[3 + index] }
}

spec fn is_same_job(one: Action, other: Action) -> Bool {
  one is :job(first, _) and other is :job(second, _) and normal_name(first) == normal_name(second)
}

spec fn has_system_name(action: Action) -> Bool {
  action is :job(name, _) and any system: System { normal_name(name) == system.name }
}

fn parse_line(words: [Str]) -> Line {
  claim if succeeds and is_job(words) { is_whole_job(result.action, words) }
  claim if succeeds { not has_system_name(result.action) }

  Line { at: parse_time(words[0]), action: parse_action(words[1..]) }
}

fn parse_action(words: [Str]) -> Action {
  match words {
    ["job", name, ..] => :job(parse_new_name(name), words[2..].map(parse_system))
    ["decline", name, system] => :decline(parse_name(name), parse_system(system))
    ["cancel", name] => :cancel(parse_name(name))
    ["crash", node] => :crash(parse_node(node))
    ["restart", node] => :restart(parse_node(node))
    ["lose", direction, system] => :fault(parse_link(direction, system), :lose)
    ["delay", direction, system, wait] =>
      :fault(parse_link(direction, system), :delay(parse_time(wait)))
    ["repeat", direction, system, wait] =>
      :fault(parse_link(direction, system), :repeat(parse_time(wait)))
    ["noise", percent] => :noise(parse_percent(percent) else fail Problem.bad_noise)
    ["job"] => fail Problem.bad_job
    ["decline", ..] => fail Problem.bad_decline
    ["cancel", ..] => fail Problem.bad_cancel
    ["crash" | "restart", ..] => fail Problem.bad_crash
    ["lose", ..] => fail Problem.bad_lose
    ["delay" | "repeat", ..] => fail Problem.bad_delay
    ["noise", ..] => fail Problem.bad_noise
    else => fail Problem.bad_action
  }
}

fn parse_time(word: Str) -> Duration {
  if time.parse_duration(word) is some(length) and length >= 0s {
    length
  } else {
    fail Problem.bad_time
  }
}

fn parse_name(word: Str) -> JobName {
  if word.chars.any(char => char.is_unsafe_to_print()) { fail Problem.bad_name }
  word
}

// On a line that leaves out the job's name, the first system stands where the name should be.
fn parse_new_name(word: Str) -> JobName {
  name = parse_name(word)
  if System.from_name(normal_name(name)) is not none { fail Problem.missing_name }
  name
}

fn parse_system(word: Str) -> System { System.from_name(word) else fail Problem.unknown_system }

fn parse_node(word: Str) -> Node {
  if word == "coordinator" { return :coordinator }
  :system(System.from_name(word) else fail Problem.unknown_node)
}

fn parse_link(direction: Str, system: Str) -> Link {
  match direction {
    "to" => :to(parse_system(system))
    "from" => :from(parse_system(system))
    else => fail Problem.bad_direction
  }
}

fn parse_percent(word: Str) -> Percent? {
  digits = try word.strip_suffix("%")
  Percent.of(try digits.to_int())
}

// Writes a script that `parse` reads back.
pub fn format(script: [Line]) -> Text {
  script.map(line => "{line.at} {format_action(line.action)}\n").join("")
}

fn format_action(action: Action) -> Text {
  match action {
    :job(name, systems) => "job {name}" + systems.map(system => " {system.name}").join("")
    :decline(name, system) => "decline {name} {system.name}"
    :cancel(name) => "cancel {name}"
    :crash(node) => "crash {node.label()}"
    :restart(node) => "restart {node.label()}"
    :fault(link, :lose) => "lose {format_link(link)}"
    :fault(link, :delay(wait)) => "delay {format_link(link)} {wait}"
    :fault(link, :repeat(wait)) => "repeat {format_link(link)} {wait}"
    :noise(percent) => "noise {percent}%"
  }
}

fn format_link(link: Link) -> Text {
  match link {
    :to(system) => "to {system.name}"
    :from(system) => "from {system.name}"
  }
}

pub fn Node.label(self) -> Text {
  match self {
    :coordinator => "coordinator"
    :system(system) => system.name
  }
}
