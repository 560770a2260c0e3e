// All of the nodes, and every step that a network or a crash can make them take. There's no clock
// here: a message that has been sent may be delivered at any later step, any number of times, or
// never. Each step returns the messages that it sends.
part guarantees, liveness, safety

import ./coordinator { Coordinator, Progress }
import ./messages { Body, JobName, Marker, Message, Outcome, Reply, Request }
import ./participant { Participant, Record, finished_work }
import ./phases { Phase }
import ./plans { Plan, System, has_two_holdouts }

pub type Cluster {
  pub readonly coordinator: Coordinator,
  participants: List<Participant>,
  sent: Set<Message>,
} where participants.size == System.all.size
  claim every system: System { @participants[Int(system)].system == system }
  // The nodes agree about each job.
  claim every job: JobName {
    is_sound(@coordinator.progress(job), records_of(@participants, job))
  }
  // Every message that was ever sent is still safe to deliver.
  claim every message in @sent {
    @coordinator.progress(message.job) is some(progress)
      and is_justified(
        message.body,
        message.system,
        progress.plan,
        records_of(@participants, message.job),
      )
  }
  // A marker, a commit and an abort are never undone, a system never takes back its verdict, and an
  // accepted job keeps its plan.
  claim every method {
    every job: JobName {
      ((old self).plan(job) is none or @plan(job) == (old self).plan(job))
        and every system: System {
          keeps_decisions((old self).record(job, system), @record(job, system))
        }
    }
  }

pub fn Cluster.new() -> Cluster {
  Cluster {
    coordinator: Coordinator(),
    participants: System.all.map(system => Participant(system)),
    sent: Set(),
  }
}

pub fn Cluster.record(self, job: Str, system: System) -> Record {
  @participants[Int(system)].record(job)
}

pub fn Cluster.plan(self, job: Str) -> Plan? { @coordinator.progress(job)?.plan }

pub fn Cluster.involves(self, job: Str, system: System) -> Bool {
  @plan(job) is some(plan) and plan.involves(system)
}

pub fn Cluster.marker(self, job: Str) -> Marker? { @record(job, (try @plan(job)).keeper).marker }

// Returns none until the coordinator has heard that every system has finished the job.
pub fn Cluster.outcome(self, job: Str) -> Outcome? {
  if @coordinator.progress(job)?.phase is some(:done(marker)) { marker.outcome() } else { none }
}

pub fn Cluster.submit(edit self, job: Str, systems: [System]) -> List<Message> {
  // A job with two systems that can't prepare is refused, and then nothing is saved or sent.
  claim fails == (systems.is_empty() or has_two_holdouts(systems))
  claim if fails { identical(self, old self) }
  claim if succeeds {
    every system: System { @involves(job, system) == systems.has(system) }
  }

  // An accepted job sets out to commit, and spoils no other.
  claim if succeeds { @is_on_course(job) }
  claim every name: JobName {
    if (old self).is_on_course(name) { @is_on_course(name) }
  }

  requests = @coordinator.submit(job, systems)
  @sent.extend(requests)
  requests
}

// `is_willing` is the verdict of the system that gets the message, if it has to give one.
pub fn Cluster.deliver(edit self, message: Message, is_willing: Bool) -> List<Message> {
  require @sent.has(message)  // The network doesn't forge or damage messages.

  // No system is made to promise or commit a job that it's unwilling to take on.
  claim if not is_willing and (old self).record(message.job, message.system).work is :untouched {
    @record(message.job, message.system).work is not :prepared | :committed
  }

  // Every request is answered, and no message sets a job back, however late it is.
  claim if message.body is :request(request) {
    result is [answer]
      and answer.job == message.job
      and answer.system == message.system
      and answer.body is :reply(reply)
      and is_answer(reply, request)
  }

  claim every name: JobName { @answers_needed(name) <= (old self).answers_needed(name) }
  claim if (old self).awaits(message) {
    @answers_needed(message.job) < (old self).answers_needed(message.job)
  }

  // No message leads to an abort unless a system is unwilling, however late or often it comes.
  claim every name: JobName {
    if (old self).is_on_course(name) and (is_willing or name != message.job) { @is_on_course(name) }
  }

  Message { job, system, body } = message
  match body {
    :request(request) => [@deliver_request(job, system, request, is_willing)]
    :reply(reply) => @deliver_reply(job, system, reply)
  }
}

pub fn Cluster.time_out(edit self, job: Str, waited: Duration) -> List<Message> {
  // There's something to ask for as long as the job is open, and asking sets no job back.
  claim result.is_empty() == (@plan(job) is none or @outcome(job) is not none)
  claim every name: JobName { @answers_needed(name) <= (old self).answers_needed(name) }

  // The coordinator gives up on no job until it has waited a second for that one.
  claim every name: JobName {
    if (old self).is_on_course(name) and (waited < 1s or name != job) { @is_on_course(name) }
  }

  requests = @coordinator.time_out(job, waited)
  @sent.extend(requests)
  requests
}

pub fn Cluster.crash_coordinator(edit self) { @coordinator.crash() }

fn Cluster.deliver_request(
  edit self,
  job: Str,
  system: System,
  request: Request,
  is_willing: Bool,
) -> Message {
  proved require @sent.has(Message { job, system, body: :request(request) })

  spec before = records_of(@participants, job)
  reply = @participants[Int(system)].receive(job, request, is_willing)
  spec after = records_of(@participants, job)
  prove every other: JobName {
    other == job or records_of(@participants, other) == records_of(old @participants, other)
  }

  proof if @coordinator.progress(job) is some(progress) {
    request_keeps_sound(progress, before, after, system, request, is_willing)
  }

  answer = Message { job, system, body: :reply(reply) }
  @sent.add(answer)
  answer
}

fn Cluster.deliver_reply(edit self, job: Str, system: System, reply: Reply) -> List<Message> {
  proved require @sent.has(Message { job, system, body: :reply(reply) })

  proof if @coordinator.progress(job) is some(progress) {
    reply_keeps_sound(progress, records_of(@participants, job), system, reply)
  }

  requests = @coordinator.receive(job, system, reply)
  @sent.extend(requests)
  requests
}
