// The coordinator's disk and memory. It saves no decision: an outcome is saved only for the record,
// after every system has carried it out.
import ./messages { Attempt, AttemptNumber, Marker, Message, Reason, Reply }
import ./phases { Phase }
import ./plans { Plan, System, has_two_holdouts }

// How long an attempt may go undecided before the coordinator blocks it, to free its preparers.
pub const patience = 1s

pub data Progress { plan: Plan, phase: Phase }

type ClosedAttempt { plan: Plan, marker: Marker }

pub type Coordinator {
  pub readonly max_attempts: AttemptNumber,
  open: Map<Attempt, Plan>,             // on disk
  closed: Map<Attempt, ClosedAttempt>,  // on disk
  cancelled: Map<Attempt, Reason>,      // on disk, with the reason to block it for
  phases: Map<Attempt, Phase>,          // in memory
}
  // An attempt is never closed only in memory.
  claim every attempt: Attempt { @phases.get(attempt) is not some(:done(_)) }
  // An attempt is begun only within the limit, and after all the job's others have been aborted.
  claim every attempt: Attempt {
    @progress(attempt) is none or attempt.number <= @max_attempts
  }
  claim every earlier: Attempt {
    every later: Attempt {
      if earlier.is_before(later) and @progress(later) is some(now) {
        @calls_for_retry(earlier) and @progress(earlier)?.plan == now.plan
      }
    }
  }
  // The next attempt is never late or lost.
  claim every attempt: Attempt {
    every next: Attempt {
      if attempt.is_just_before(next) and @calls_for_retry(attempt) { @progress(next) is not none }
    }
  }
  // A cancelled attempt is blocked, for the saved reason, until its marker is known.
  claim every attempt: Attempt {
    if @cancelled.get(attempt) is some(reason) {
      @progress(attempt) is some(now)
        and (now.phase == :blocking(reason) or now.phase.marker() is not none)
    }
  }
  claim every method { @max_attempts == old @max_attempts }
  // A cancellation is never lost, and nor is its reason.
  claim every method {
    every attempt: Attempt {
      if (old self).is_cancelled(attempt) { @recovery(attempt) == (old self).recovery(attempt) }
    }
  }
  // Once it has stopped trying to commit an attempt, it never goes back to it.
  claim every method {
    every attempt: Attempt {
      if (old self).progress(attempt) is not none and @may_send_invoice(attempt) {
        (old self).may_send_invoice(attempt)
      }
    }
  }

pub fn Coordinator.new(max_attempts: AttemptNumber = 1) -> Coordinator {
  Coordinator { max_attempts, open: Map(), closed: Map(), cancelled: Map(), phases: Map() }
}

// Returns none if the attempt was never begun.
pub fn Coordinator.progress(self, attempt: Attempt) -> Progress? {
  if @closed.get(attempt) is some(closed) {
    return Progress { plan: closed.plan, phase: :done(closed.marker) }
  }

  Progress { plan: try @open.get(attempt), phase: @phases.get(attempt) else @recovery(attempt) }
}

// This is the recovery rule. If a crash has wiped an attempt's phase, search for its marker. A
// cancelled attempt is blocked instead, since a search would give a late invoice more time.
pub fn Coordinator.recovery(self, attempt: Attempt) -> Phase {
  if @cancelled.get(attempt) is some(reason) { :blocking(reason) } else { :searching }
}

pub fn Coordinator.is_cancelled(self, attempt: Attempt) -> Bool { @cancelled.has(attempt) }

// For a job that was never accepted, this is the first attempt, which hasn't been begun.
pub fn Coordinator.latest_attempt(self, job: Str) -> Attempt {
  claim result.job == job and (result.number == 1 or @progress(result) is not none)
  claim every later: Attempt {
    if result.is_before(later) { @progress(later) is none }
  }

  var latest = Attempt.first(job)
  while latest.number < @max_attempts {
    next = Attempt { job, number: latest.number + 1 }
    if @progress(next) is none { break }
    latest = next
  }

  latest
}

// The attempt that follows once all of the job's systems have carried out this one's marker. The
// claims check this against `is_last`, so the two mustn't share a definition.
pub fn Coordinator.attempt_after(self, attempt: Attempt, marker: Marker) -> Attempt? {
  if @is_cancelled(attempt) { return none }
  match marker {
    :abort(:timed_out(_) | :coordinator_crashed) if attempt.number < @max_attempts => Attempt {
      job: attempt.job,
      number: attempt.number + 1,
    }
    else => none
  }
}

pub fn Coordinator.open_attempts(self) -> List<Attempt> {
  // Recovery works through this list, so no unfinished attempt may be missing from it.
  claim every attempt: Attempt {
    if @progress(attempt) is some(now) and now.phase is not :done(_) { result.has(attempt) }
  }

  @open.keys()
}

// Saves a new job's plan, and returns the requests to send.
pub fn Coordinator.submit(edit self, job: Str, systems: [System]) -> List<Message> {
  require @progress(Attempt.first(job)) is none

  spec first = Attempt.first(job)
  claim fails == (systems.is_empty() or has_two_holdouts(systems))
  claim if fails { identical(self, old self) }
  claim if succeeds {
    not @is_cancelled(first)
      and @progress(first) is some(now)
      and now.phase == Phase.first(now.plan)
  }

  claim if succeeds { @has_plan_for(first, systems) }
  claim if succeeds { @calls_for(first, result) }
  claim every other: Attempt { other == first or @has_left_alone(other, old self) }

  plan = Plan.for_systems(systems)
  attempt = Attempt.first(job)
  @phases[attempt] = Phase.first(plan)
  @open[attempt] = plan
  @unanswered(attempt)
}

// Takes a job that was cancelled while it waited to be submitted. Its plan and its cancellation are
// one save, so the only request to send is the block.
pub fn Coordinator.submit_cancelled(edit self, job: Str, systems: [System]) -> List<Message> {
  require @progress(Attempt.first(job)) is none

  spec first = Attempt.first(job)
  claim fails == (systems.is_empty() or has_two_holdouts(systems))
  claim if fails { identical(self, old self) }
  claim if succeeds {
    @is_cancelled(first) and @progress(first)?.phase == :blocking(:cancelled)
  }

  claim if succeeds { @has_plan_for(first, systems) }
  claim if succeeds { @calls_for(first, result) }
  claim every other: Attempt { other == first or @has_left_alone(other, old self) }

  attempt = Attempt.first(job)
  @open[attempt] = Plan.for_systems(systems)
  @cancelled[attempt] = :cancelled
  @phases[attempt] = :blocking(:cancelled)
  @unanswered(attempt)
}

// Returns only the requests that the reply makes new. Repeating the others is left to `time_out`.
// If the reply ends an attempt and the job is tried again, they're the next attempt's first.
pub fn Coordinator.receive(
  edit self,
  attempt: Attempt,
  sender: System,
  reply: Reply,
) -> List<Message> {
  claim (old self).progress(attempt) is some(was)
    and @progress(attempt) is some(now)
    and now.plan == was.plan
    and now.phase == was.phase.after_reply(was.plan, sender, reply)

  // It changes no other attempt, except to begin the next from the start.
  spec was_retried = (old self).calls_for_retry(attempt)
  claim if was_retried or not @calls_for_retry(attempt) { @calls_for(attempt, result) }
  claim every message in result {
    @calls_for(message.attempt, result)
      and (message.attempt == attempt or (old self).progress(message.attempt) is none)
  }

  claim every other: Attempt {
    if not was_retried and @calls_for_retry(attempt) and attempt.is_just_before(other) {
      (old self).progress(other) is none
        and @progress(other) is some(now)
        and now.phase == Phase.first(now.plan)
        and @calls_for(other, result)
        and @leaves_nobody_out(other, result)
    } else {
      other == attempt or @progress(other) == (old self).progress(other)
    }
  }

  Progress { plan, phase } =
    @progress(attempt) else panic("systems reply only about attempts that were begun")
  if phase is :done(_) { return [] }  // Closing it again would start the next attempt over.

  next_phase = phase.after_reply(plan, sender, reply)
  if next_phase is :done(marker) { return @close(attempt, plan, marker) }

  already_sent = @unanswered(attempt)
  @phases[attempt] = next_phase
  @unanswered(attempt).filter(message => not already_sent.has(message))
}

// Returns the requests to send for an attempt that has taken `waited` since it was submitted or
// recovered.
pub fn Coordinator.time_out(edit self, attempt: Attempt, waited: Duration) -> List<Message> {
  claim if waited >= 1s { not @may_send_invoice(attempt) }
  claim if waited >= 1s and (old self).progress(attempt) is some(was) {
    @progress(attempt)?.phase == was.phase.after_giving_up(was.plan)
  }

  claim @calls_for(attempt, result) and @leaves_nobody_out(attempt, result)
  claim every other: Attempt {
    other == attempt or @progress(other) == (old self).progress(other)
  }

  if waited >= patience
      and @progress(attempt) is some(Progress { plan, phase })
      and phase is not :done(_) {
    @phases[attempt] = phase.after_giving_up(plan)
  }

  @unanswered(attempt)
}

// Makes the job's open attempt its last, and returns the block to send if that's new.
pub fn Coordinator.cancel(edit self, job: Str) -> List<Message> {
  spec latest = (old self).latest_attempt(job)
  claim if (old self).progress(latest) is some(was)
      and was.phase is not :done(_)
      and not (old self).is_cancelled(latest) {
    @recovery(latest) == (if was.phase is :blocking(_) { was.phase } else { :blocking(:cancelled) })
      and @progress(latest) is some(now)
      and now.plan == was.plan
      and now.phase == (if was.phase.marker() is none { @recovery(latest) } else { was.phase })
      and (now.phase == was.phase or @leaves_nobody_out(latest, result))
  } else {
    identical(self, old self) and result.is_empty()
  }

  claim @calls_for(latest, result)
  claim every other: Attempt { other == latest or @has_left_alone(other, old self) }

  attempt = @latest_attempt(job)
  Progress { phase, .. } = @progress(attempt) else return []
  if phase is :done(_) or @is_cancelled(attempt) { return [] }

  reason: Reason = if phase is :blocking(earlier) { earlier } else { :cancelled }
  @cancelled[attempt] = reason

  // There's nothing to send if a block is already under way, or the marker is known. If there's a
  // marker that the coordinator has yet to hear of, the block finds it.
  if phase is :blocking(_) | :finishing(_, _) { return [] }
  @phases[attempt] = :blocking(reason)
  @unanswered(attempt)
}

pub fn Coordinator.crash(edit self) {
  // Recovery never sends an invoice again.
  claim every attempt: Attempt { not @may_send_invoice(attempt) }

  // A closed attempt stays closed, and a cancelled one is blocked again. For any other, it knows
  // nothing until it has searched for the marker.
  claim every attempt: Attempt {
    if (old self).progress(attempt) is some(was) {
      @progress(attempt)?.phase
        == if was.phase is :done(_) {
          was.phase
        } else if @cancelled.get(attempt) is some(reason) {
          :blocking(reason)
        } else {
          :searching
        }
    }
  }

  @phases = Map()
}

// This is one save, so no crash can come between an attempt's end and the start of the next.
fn Coordinator.close(edit self, attempt: Attempt, plan: Plan, marker: Marker) -> List<Message> {
  proved require @progress(attempt) is some(now) and now.plan == plan and now.phase is not :done(_)

  following = @attempt_after(attempt, marker)
  @closed[attempt] = ClosedAttempt { plan, marker }
  @open.swap_remove(attempt)
  @phases.swap_remove(attempt)

  next = following else return []
  @open[next] = plan
  @phases[next] = Phase.first(plan)
  @unanswered(next)
}

fn Coordinator.unanswered(self, attempt: Attempt) -> List<Message> {
  claim @calls_for(attempt, result) and @leaves_nobody_out(attempt, result)

  Progress { plan, phase } = @progress(attempt) else return []
  System.all.filter_map(system => Message {
    attempt,
    system,
    body: :request(try phase.request_for(plan, system)),
  })
}

// No attempt may follow this one, given its marker so far. A `cancelled` marker counts by itself,
// since only the cluster's claims can show that it always comes with a saved cancellation.
pub spec fn Coordinator.is_last(self, attempt: Attempt, marker: Marker?) -> Bool {
  marker is some(:commit | :abort(:declined(_) | :cancelled))
    or @is_cancelled(attempt)
    or attempt.number == @max_attempts
}

// All of the job's systems have been heard to abort this attempt, and the job may have another.
pub spec fn Coordinator.calls_for_retry(self, attempt: Attempt) -> Bool {
  @progress(attempt)?.phase is some(:done(marker)) and not @is_last(attempt, marker)
}

// The attempt has been begun, with all of these systems and no others.
pub spec fn Coordinator.has_plan_for(self, attempt: Attempt, systems: [System]) -> Bool {
  @progress(attempt) is some(now)
    and every system: System { now.plan.involves(system) == systems.has(system) }
}

pub spec fn Coordinator.has_left_alone(self, attempt: Attempt, before: Coordinator) -> Bool {
  @progress(attempt) == before.progress(attempt) and @recovery(attempt) == before.recovery(attempt)
}

// Each of these messages is a request that the attempt's phase calls for.
pub spec fn Coordinator.calls_for(self, attempt: Attempt, requests: [Message]) -> Bool {
  every message in requests {
    message.attempt == attempt
      and @progress(attempt) is some(now)
      and message.body is :request(request)
      and now.phase.request_for(now.plan, message.system) == request
      and (request is not :commit_now or @may_send_invoice(attempt))
  }
}

// Each system that the attempt's phase has a request for gets one of these messages.
pub spec fn Coordinator.leaves_nobody_out(self, attempt: Attempt, requests: [Message]) -> Bool {
  Progress { plan, phase } = @progress(attempt) else return true
  every system: System {
    phase.request_for(plan, system) is none or any message in requests { message.system == system }
  }
}

pub spec fn Coordinator.may_send_invoice(self, attempt: Attempt) -> Bool {
  @progress(attempt) is some(now) and now.phase.may_send_invoice()
}
