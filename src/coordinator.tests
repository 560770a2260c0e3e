import ./messages { Reason, Request }
import ./plans { SystemSet }

const ring = Attempt.first("ring")

fn ask(system: System, request: Request) -> Message {
  Message { attempt: ring, system, body: :request(request) }
}

fn preparing_ring() -> Coordinator {
  var coordinator = Coordinator()
  expect coordinator.submit("ring", [:gold, :workshop, :invoicing])
    == [ask(:gold, :prepare), ask(:workshop, :prepare)]
  coordinator
}

fn promised_ring() -> Coordinator {
  var coordinator = preparing_ring()
  expect coordinator.receive(ring, :gold, :promised).is_empty()
  expect coordinator.receive(ring, :workshop, :promised) == [ask(:invoicing, :commit_now)]
  coordinator
}

test "a commit marker commits the preparers, and then the attempt is closed" {
  var coordinator = promised_ring()
  expect coordinator.receive(ring, :invoicing, :marker(:commit))
    == [ask(:gold, :finish(:commit)), ask(:workshop, :finish(:commit))]
  expect coordinator.receive(ring, :gold, :finished).is_empty()
  expect coordinator.open_attempts() == [ring]
  expect coordinator.receive(ring, :workshop, :finished).is_empty()

  coordinator.crash()
  expect coordinator.open_attempts().is_empty()
  expect coordinator.progress(ring)?.phase == :done(:commit)
}

test "one promise that arrives twice isn't two promises" {
  var coordinator = preparing_ring()
  for _ in 0..2 {
    expect coordinator.receive(ring, :gold, :promised).is_empty()
  }

  expect coordinator.time_out(ring, 100ms) == [ask(:workshop, :prepare)]
}

test "a promise that's repeated after the invoice was sent doesn't make it give up" {
  var coordinator = promised_ring()
  expect coordinator.receive(ring, :gold, :promised).is_empty()
  expect coordinator.time_out(ring, 100ms) == [ask(:invoicing, :commit_now)]
}

test "after a crash it searches, then blocks, and only then aborts" {
  var coordinator = promised_ring()
  coordinator.crash()
  expect coordinator.time_out(ring, 0s) == [ask(:invoicing, :search)]
  expect coordinator.receive(ring, :invoicing, :no_marker)
    == [ask(:invoicing, :block(:coordinator_crashed))]
  expect coordinator.receive(ring, :invoicing, :no_marker).is_empty()
  expect coordinator.receive(ring, :invoicing, :marker(:abort(:coordinator_crashed)))
    == [ask(:gold, :finish(:abort)), ask(:workshop, :finish(:abort))]
}

test "verdicts from before a crash don't lead to an invoice, or cut the search short" {
  var coordinator = Coordinator()
  preparers: List<System> = each([System.gold], [System.gold, :workshop])
  _ = coordinator.submit("ring", preparers + [:invoicing])
  coordinator.crash()
  for system in preparers {
    expect coordinator.receive(ring, system, each(:promised, :declined)).is_empty()
  }

  expect coordinator.time_out(ring, each(0s, 1h)) == [ask(:invoicing, :search)]
}

test "a job that a preparer declines is blocked too" {
  var coordinator = preparing_ring()
  expect coordinator.receive(ring, :gold, :declined) == [ask(:invoicing, :block(:declined(:gold)))]
  expect coordinator.receive(ring, :workshop, :declined).is_empty()
  expect coordinator.time_out(ring, 1s) == [ask(:invoicing, :block(:declined(:gold)))]
}

test "a silent keeper is asked again for a second, and then asked to block" {
  var coordinator = promised_ring()
  expect coordinator.time_out(ring, 999ms) == [ask(:invoicing, :commit_now)]
  expect coordinator.time_out(ring, 1s)
    == [ask(:invoicing, :block(:timed_out(SystemSet.of([:invoicing]))))]
}

test "a timeout names just the preparers that were silent, whatever they say later" {
  var coordinator = preparing_ring()
  _ = coordinator.receive(ring, :gold, :promised)
  block = ask(:invoicing, :block(:timed_out(SystemSet.of([:workshop]))))
  expect coordinator.time_out(ring, 1s) == [block]
  expect coordinator.receive(ring, :workshop, each(:promised, :declined)).is_empty()
  expect coordinator.time_out(ring, 2s) == [block]
}

const second = Attempt { job: "ring", number: 2 }

// Gold has yet to say that it has aborted the first of two attempts.
fn aborting_ring(reason: Reason) -> Coordinator {
  var coordinator = Coordinator(max_attempts: 2)
  _ = coordinator.submit("ring", [:gold, :invoicing])
  coordinator.crash()
  expect coordinator.receive(ring, :invoicing, :marker(:abort(reason)))
    == [ask(:gold, :finish(:abort))]
  coordinator
}

test "the last answer to an abort begins the next attempt, unless it was declined or cancelled" (
  reason: Reason,
) {
  var coordinator = aborting_ring(reason)
  requests = coordinator.receive(ring, :gold, :finished)
  coordinator.crash()
  if reason is :declined(_) | :cancelled {
    expect requests.is_empty() and coordinator.open_attempts().is_empty()
  } else {
    expect requests == [Message { ..ask(:gold, :prepare), attempt: second }]
    expect coordinator.open_attempts() == [second]
  }
}

test "a late reply or timeout from one attempt leaves the next alone" (
  late: Reply,
  sender: System,
) {
  var coordinator = aborting_ring(:coordinator_crashed)
  _ = coordinator.receive(ring, :gold, :finished)
  _ = coordinator.receive(second, :gold, :promised)
  expect coordinator.receive(ring, sender, late).is_empty()
  expect coordinator.time_out(ring, 1h).is_empty()
  expect coordinator.progress(second)?.phase == :requesting_commit
}

test "a cancellation blocks an undecided job at once, and again after a crash" {
  var coordinator = each(preparing_ring(), promised_ring())
  if each(false, true) { coordinator.crash() }

  block = ask(:invoicing, :block(:cancelled))
  expect coordinator.cancel("ring") == [block]
  expect coordinator.receive(ring, :gold, each(:promised, :declined)).is_empty()
  expect coordinator.receive(ring, :invoicing, :no_marker).is_empty()
  expect coordinator.time_out(ring, 1s) == [block]

  coordinator.crash()
  expect coordinator.time_out(ring, 0s) == [block]
}

test "an attempt that was being blocked keeps its reason when it's cancelled, even in a crash" {
  var coordinator = preparing_ring()
  block = if each(false, true) {
    coordinator.receive(ring, :gold, :declined)
  } else {
    coordinator.time_out(ring, 1s)
  }

  expect coordinator.cancel("ring").is_empty()
  expect coordinator.time_out(ring, 2s) == block
  coordinator.crash()
  expect coordinator.time_out(ring, 0s) == block
}

test "a cancellation that loses to the invoice commits the preparers" {
  var coordinator = promised_ring()
  commits = [ask(:gold, :finish(:commit)), ask(:workshop, :finish(:commit))]
  if each(false, true) { _ = coordinator.cancel("ring") }
  expect coordinator.receive(ring, :invoicing, :marker(:commit)) == commits
  expect coordinator.cancel("ring").is_empty()
  expect coordinator.time_out(ring, 1h) == commits
}

test "a cancelled job gets no further attempt, whatever its marker says" (reason: Reason) {
  var coordinator = aborting_ring(reason)
  expect coordinator.cancel("ring").is_empty()
  if each(false, true) { coordinator.crash() }
  _ = coordinator.receive(ring, :invoicing, :marker(:abort(reason)))
  expect coordinator.receive(ring, :gold, :finished).is_empty()
  expect coordinator.open_attempts().is_empty()
}

test "cancelling twice changes nothing, nor does cancelling a job that isn't open" {
  var cancelled = preparing_ring()
  _ = cancelled.cancel("ring")
  var closed = aborting_ring(:declined(:gold))
  _ = closed.receive(ring, :gold, :finished)

  before = each(cancelled, closed, Coordinator())
  var coordinator = copy before
  expect coordinator.cancel("ring").is_empty()
  expect coordinator == before
}

test "a job that's cancelled while it waits is only ever blocked" {
  var coordinator = Coordinator()
  preparers: List<System> = each([System.gold, :workshop], List<System>())
  block = ask(:invoicing, :block(:cancelled))
  expect coordinator.submit_cancelled("ring", preparers + [:invoicing]) == [block]
  if each(false, true) { coordinator.crash() }
  expect coordinator.time_out(ring, 0s) == [block]
}
