import ./messages { Reason }

const ring = Attempt.first("ring")
const block = Request.block(:coordinator_crashed)
const blocked = Marker.abort(:coordinator_crashed)

test "a preparer keeps its promise, even if it would now decline" {
  var gold = Participant(:gold)
  expect gold.receive(ring, :prepare, true) == :promised
  expect gold.receive(ring, :prepare, false) == :promised
  expect gold.receive(ring, :finish(:commit), false) == :finished
  expect gold.receive(ring, :prepare, false) == :promised
  expect gold.record(ring) == Record { work: :committed }
}

test "a preparer that has declined doesn't change its mind" {
  var gold = Participant(:gold)
  expect gold.receive(ring, :prepare, false) == :declined
  expect gold.receive(ring, :prepare, true) == :declined
}

test "a prepare that arrives after the abort holds nothing" {
  var gold = Participant(:gold)
  expect gold.receive(ring, :finish(:abort), true) == :finished
  expect gold.receive(ring, :prepare, true) == :declined
  expect gold.record(ring) == Record { work: :aborted }
}

test "a search doesn't stop a late invoice" {
  var invoicing = Participant(:invoicing)
  expect invoicing.receive(ring, :search, true) == :no_marker
  expect invoicing.receive(ring, :commit_now, true) == :marker(:commit)
}

test "a block stops a late invoice, for that attempt alone" {
  var invoicing = Participant(:invoicing)
  expect invoicing.receive(ring, block, true) == :marker(blocked)
  expect invoicing.receive(ring, :commit_now, true) == :marker(blocked)
  expect invoicing.record(ring) == Record { work: :aborted, marker: blocked }
  expect invoicing.receive(Attempt.first("brooch"), :commit_now, true) == :marker(:commit)
}

test "a block that loses the race reports the commit" {
  var invoicing = Participant(:invoicing)
  expect invoicing.receive(ring, :commit_now, true) == :marker(:commit)
  expect invoicing.receive(ring, block, true) == :marker(:commit)
  expect invoicing.record(ring) == Record { work: :committed, marker: :commit }
}

test "an invoice that was declined can't be saved by its second copy" {
  var invoicing = Participant(:invoicing)
  expect invoicing.receive(ring, :commit_now, false) == :marker(:abort(:declined(:invoicing)))
  expect invoicing.receive(ring, :commit_now, true) == :marker(:abort(:declined(:invoicing)))
}

test "the first marker keeps its reason, whatever comes after it" (later: Reason) {
  var invoicing = Participant(:invoicing)
  (first, marker) =
    each((block, blocked), (Request.commit_now, Marker.abort(:declined(:invoicing))))
  expect invoicing.receive(ring, first, false) == :marker(marker)
  expect invoicing.receive(ring, :block(later), false) == :marker(marker)
  expect invoicing.receive(ring, :commit_now, false) == :marker(marker)
}

test "a late message from one attempt changes nothing in the next" (
  late: Request,
  is_willing: Bool,
) {
  var gold = Participant(:gold)
  second = Attempt { job: "ring", number: 2 }
  expect gold.receive(ring, :finish(:abort), true) == :finished
  expect gold.receive(second, :prepare, true) == :promised
  _ = gold.receive(ring, late, is_willing)
  expect gold.record(second) == Record { work: :prepared }
}
