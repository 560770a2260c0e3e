// A simulated clock, and the events that are due on it. Those that are due at the same time happen
// in the order that they were added.

type Entry<T> { at: Duration, order: Int, event: T }

pub type Agenda<T> { pub readonly now: Duration = 0s, added: Int = 0, entries: Heap<Entry<T>> }

pub fn Agenda.new<T>() -> Agenda<T> { Agenda { entries: Heap() } }

pub fn Agenda.add(edit self, wait: Duration, take event: T) {
  require wait >= 0s

  @entries.push(Entry { at: @now + wait, order: @added, event }, is_earlier)
  @added += 1
}

pub spec fn Agenda.events(self) -> [T] { @entries.unordered().map(entry => entry.event) }

// Moves the clock on to the next event, and returns it.
pub fn Agenda.advance(edit self) -> T? {
  entry = try @entries.pop(is_earlier)
  @now = entry.at
  entry.event
}

fn is_earlier<T>(first: Entry<T>, second: Entry<T>) -> Bool {
  (first.at, first.order) < (second.at, second.order)
}

test "events come by time, and then in the order that they were added" (waits: List<u8>) {
  var agenda = Agenda<Int>(), expected = List<(u8, Int)>()
  for index, wait in waits {
    agenda.add(Duration.from_ms(wait), index)
    expected.push((wait, index))
  }

  for (wait, index) in expected.sorted() {
    expect agenda.advance() == index
    expect agenda.now == Duration.from_ms(wait)
  }

  expect agenda.advance() is none
}
