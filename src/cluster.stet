// All of the nodes, and every step that a network or a crash can make them take. There's no clock
// here: a message that has been sent may be delivered at any later step, any number of times, or
// never. Each step returns the messages that it sends.
part guarantees, liveness, safety

import ./coordinator { Coordinator, Progress }
import ./messages { Attempt, AttemptNumber, Body, Marker, Message, Outcome, Reply, Request }
import ./participant { Participant, Record, finished_work }
import ./phases { Phase }
import ./plans { Plan, System, has_two_holdouts }

pub type Cluster {
  pub readonly coordinator: Coordinator,
  participants: List<Participant>,
  sent: Set<Message>,
} where participants.size == System.all.size
  claim every system: System { @participants[Int(system)].system == system }
  // The nodes agree about each attempt.
  claim every attempt: Attempt {
    is_sound(@coordinator.progress(attempt), records_of(@participants, attempt))
  }
  // What the coordinator would believe after a crash is true too.
  claim every attempt: Attempt {
    if @coordinator.progress(attempt) is some(progress) {
      is_founded(@coordinator.recovery(attempt), progress.plan, records_of(@participants, attempt))
    }
  }
  // Every message that was ever sent is still safe to deliver.
  claim every message in @sent {
    @coordinator.progress(message.attempt) is some(progress)
      and is_justified(
        message.body,
        message.system,
        progress.plan,
        records_of(@participants, message.attempt),
      )
  }
  // Nothing is put down to a cancellation unless there was one.
  claim every attempt: Attempt {
    if @marker(attempt) == :abort(:cancelled)
        or @coordinator.progress(attempt)?.phase == :blocking(:cancelled) {
      @coordinator.is_cancelled(attempt)
    }
  }
  claim every message in @sent {
    if message.body is :request(:block(:cancelled)) { @coordinator.is_cancelled(message.attempt) }
  }
  claim every method { @coordinator.max_attempts == old @coordinator.max_attempts }
  // A cancelled attempt stays cancelled, and from then on nobody is asked to prepare or invoice it.
  claim every method {
    every attempt: Attempt {
      if (old self).coordinator.is_cancelled(attempt) { @coordinator.is_cancelled(attempt) }
    }
  }
  claim every method {
    every message in @sent {
      if @coordinator.is_cancelled(message.attempt)
          and message.body is :request(:prepare | :commit_now) {
        (old self).sent.has(message)
      }
    }
  }
  // A marker, a commit and an abort are never undone, a system never takes back its verdict, and an
  // attempt keeps its plan.
  claim every method {
    every attempt: Attempt {
      ((old self).plan(attempt) is none or @plan(attempt) == (old self).plan(attempt))
        and every system: System {
          keeps_decisions((old self).record(attempt, system), @record(attempt, system))
        }
    }
  }

pub fn Cluster.new(max_attempts: AttemptNumber = 1) -> Cluster {
  Cluster {
    coordinator: Coordinator(max_attempts),
    participants: System.all.map(system => Participant(system)),
    sent: Set(),
  }
}

pub fn Cluster.record(self, attempt: Attempt, system: System) -> Record {
  @participants[Int(system)].record(attempt)
}

pub fn Cluster.plan(self, attempt: Attempt) -> Plan? { @coordinator.progress(attempt)?.plan }

pub fn Cluster.involves(self, attempt: Attempt, system: System) -> Bool {
  @plan(attempt) is some(plan) and plan.involves(system)
}

pub fn Cluster.marker(self, attempt: Attempt) -> Marker? {
  @record(attempt, (try @plan(attempt)).keeper).marker
}

// Returns none until the coordinator has heard that every system has finished the attempt.
pub fn Cluster.outcome(self, attempt: Attempt) -> Outcome? {
  if @coordinator.progress(attempt)?.phase is some(:done(marker)) { marker.outcome() } else { none }
}

pub fn Cluster.submit(edit self, job: Str, systems: [System]) -> List<Message> {
  // A job with two systems that can't prepare is refused, and then nothing is saved or sent.
  claim fails == (systems.is_empty() or has_two_holdouts(systems))
  claim if fails { identical(self, old self) }
  claim if succeeds {
    every system: System { @involves(Attempt.first(job), system) == systems.has(system) }
  }

  // An accepted job sets out to commit, and spoils no other.
  claim if succeeds { @is_on_course(Attempt.first(job)) }
  claim if succeeds { not @coordinator.is_cancelled(Attempt.first(job)) }
  claim every other: Attempt {
    if (old self).is_on_course(other) { @is_on_course(other) }
  }

  requests = @coordinator.submit(job, systems)
  @sent.extend(requests)
  requests
}

// Takes a job that was cancelled while it waited to be submitted.
pub fn Cluster.submit_cancelled(edit self, job: Str, systems: [System]) -> List<Message> {
  // It's accepted or refused like any other.
  claim fails == (systems.is_empty() or has_two_holdouts(systems))
  claim if fails { identical(self, old self) }
  claim if succeeds {
    every system: System { @involves(Attempt.first(job), system) == systems.has(system) }
  }

  // It asks only for a block, and spoils no other job.
  claim if succeeds { @coordinator.is_cancelled(Attempt.first(job)) }
  claim if succeeds {
    every request in result { request.body is :request(:block(:cancelled)) }
  }

  claim every other: Attempt {
    if (old self).is_on_course(other) { @is_on_course(other) }
  }

  requests = @coordinator.submit_cancelled(job, systems)
  @sent.extend(requests)
  requests
}

// `is_willing` is the verdict of the system that gets the message, if it has to give one.
pub fn Cluster.deliver(edit self, message: Message, is_willing: Bool) -> List<Message> {
  require @sent.has(message)  // The network doesn't forge or damage messages.

  claim every answer in result { @sent.has(answer) }

  // No system is made to promise or commit a job that it's unwilling to take on.
  claim if not is_willing
      and (old self).record(message.attempt, message.system).work is :untouched {
    @record(message.attempt, message.system).work is not :prepared | :committed
  }

  // A job loses its other attempts only to a system that really was unwilling.
  claim every system: System {
    if @record(message.attempt, system).work is :declined {
      (old self).record(message.attempt, system).work is :declined
        or (system == message.system and not is_willing)
    }
  }

  claim if (old self).marker(message.attempt) is none
      and @marker(message.attempt) is some(:abort(:declined(decliner))) {
    (old self).record(message.attempt, decliner).work is :declined
      or (decliner == message.system and not is_willing)
  }

  // Only its invoice commits an attempt, so one that's cancelled before that's sent never commits.
  claim if (old self).marker(message.attempt) is none and @marker(message.attempt) == :commit {
    message.body is :request(:commit_now)
  }

  // Every request is answered, and no message sets an attempt back, however late it is.
  claim if message.body is :request(request) {
    result is [answer]
      and answer.attempt == message.attempt
      and answer.system == message.system
      and answer.body is :reply(reply)
      and is_answer(reply, request)
  }

  claim every other: Attempt {
    (old self).plan(other) is none or @answers_needed(other) <= (old self).answers_needed(other)
  }

  claim if (old self).awaits(message) {
    @answers_needed(message.attempt) < (old self).answers_needed(message.attempt)
  }

  // No message leads to an abort unless a system is unwilling, however late or often it comes.
  claim every other: Attempt {
    if (old self).is_on_course(other) and (is_willing or other != message.attempt) {
      @is_on_course(other)
    }
  }

  // A message changes nothing in another attempt, except to begin one that's then on course.
  claim every other: Attempt {
    if other != message.attempt {
      (every system: System { @record(other, system) == (old self).record(other, system) })
        and (@coordinator.progress(other) == (old self).coordinator.progress(other)
          or ((old self).plan(other) is none and @is_on_course(other)))
    }
  }

  Message { attempt, system, body } = message
  match body {
    :request(request) => [@deliver_request(attempt, system, request, is_willing)]
    :reply(reply) => @deliver_reply(attempt, system, reply)
  }
}

pub fn Cluster.time_out(edit self, attempt: Attempt, waited: Duration) -> List<Message> {
  claim every request in result { @sent.has(request) }

  // There's something to ask for as long as the attempt is open, and asking sets none back.
  claim result.is_empty() == (@plan(attempt) is none or @outcome(attempt) is not none)
  claim every other: Attempt { @answers_needed(other) <= (old self).answers_needed(other) }

  // The coordinator gives up on no attempt until it has waited a second for that one.
  claim every other: Attempt {
    if (old self).is_on_course(other) and (waited < 1s or other != attempt) { @is_on_course(other) }
  }

  requests = @coordinator.time_out(attempt, waited)
  @sent.extend(requests)
  requests
}

pub fn Cluster.cancel(edit self, job: Str) -> List<Message> {
  // The job's latest attempt is its last. If that's closed, or there's none, nothing changes.
  spec latest = (old self).coordinator.latest_attempt(job)
  claim if (old self).plan(latest) is not none { @is_last(latest) }
  claim if (old self).plan(latest) is none
      or (old self).outcome(latest) is not none
      or (old self).coordinator.is_cancelled(latest) {
    self == old self and result.is_empty()
  } else {
    @coordinator.is_cancelled(latest)
  }

  // It sends no invoice, sets no attempt back and spoils no other.
  claim every request in result { request.body is :request(:block(_) | :finish(_)) }
  claim every other: Attempt { @answers_needed(other) <= (old self).answers_needed(other) }
  claim every other: Attempt {
    if (old self).is_on_course(other) and other != latest { @is_on_course(other) }
  }

  proof a_job_ends_only_on_its_last_attempt(self, job)
  requests = @coordinator.cancel(job)
  @sent.extend(requests)
  requests
}

pub fn Cluster.crash_coordinator(edit self) { @coordinator.crash() }

fn Cluster.deliver_request(
  edit self,
  attempt: Attempt,
  system: System,
  request: Request,
  is_willing: Bool,
) -> Message {
  proved require @sent.has(Message { attempt, system, body: :request(request) })

  spec before = records_of(@participants, attempt)
  reply = @participants[Int(system)].receive(attempt, request, is_willing)
  spec after = records_of(@participants, attempt)
  prove every other: Attempt {
    other == attempt or records_of(@participants, other) == records_of(old @participants, other)
  }

  proof if @coordinator.progress(attempt) is some(progress) {
    request_keeps_sound(progress, before, after, system, request, is_willing)
  }

  answer = Message { attempt, system, body: :reply(reply) }
  @sent.add(answer)
  answer
}

fn Cluster.deliver_reply(
  edit self,
  attempt: Attempt,
  system: System,
  reply: Reply,
) -> List<Message> {
  proved require @sent.has(Message { attempt, system, body: :reply(reply) })

  proof if @coordinator.progress(attempt) is some(progress) {
    reply_keeps_sound(progress, records_of(@participants, attempt), system, reply)
  }

  requests = @coordinator.receive(attempt, system, reply)
  @sent.extend(requests)
  requests
}
