// The coordinator's disk and memory. It saves no decision: an outcome is saved only for the record,
// after every system has carried it out.
import ./messages { JobName, Marker, Message, Reply }
import ./phases { Phase }
import ./plans { Plan, System, has_two_holdouts }

// How long a job may go undecided before the coordinator blocks it, to free its preparers.
pub const patience = 1s

pub data Progress { plan: Plan, phase: Phase }

type ClosedJob { plan: Plan, marker: Marker }

pub type Coordinator {
  open: Map<JobName, Plan>,         // on disk
  closed: Map<JobName, ClosedJob>,  // on disk
  phases: Map<JobName, Phase>,      // in memory
}
  // A job is never closed only in memory.
  claim every job: JobName { @phases.get(job) is not some(:done(_)) }
  // Once it has stopped trying to commit a job, it never tries again.
  claim every method {
    every job: JobName {
      if (old self).progress(job) is not none and @may_send_invoice(job) {
        (old self).may_send_invoice(job)
      }
    }
  }

pub fn Coordinator.new() -> Coordinator {
  Coordinator { open: Map(), closed: Map(), phases: Map() }
}

// Returns none if the job was never accepted.
pub fn Coordinator.progress(self, job: Str) -> Progress? {
  if @closed.get(job) is some(closed) {
    return Progress { plan: closed.plan, phase: :done(closed.marker) }
  }

  // This is the recovery rule. If a crash has wiped a job's phase, search for its marker.
  Progress { plan: try @open.get(job), phase: @phases.get(job) else :searching }
}

pub fn Coordinator.open_jobs(self) -> List<JobName> {
  // Recovery works through this list, so no unfinished job may be missing from it.
  claim every job: JobName {
    if @progress(job) is some(now) and now.phase is not :done(_) { result.has(job) }
  }

  @open.keys()
}

// Saves a new job's plan, and returns the requests to send.
pub fn Coordinator.submit(edit self, job: Str, systems: [System]) -> List<Message> {
  require @progress(job) is none

  claim fails == (systems.is_empty() or has_two_holdouts(systems))
  claim if fails { identical(self, old self) }
  claim if succeeds {
    @progress(job) is some(now) and now.phase == Phase.first(now.plan)
  }

  claim if succeeds and @progress(job) is some(now) {
    every system: System { now.plan.involves(system) == systems.has(system) }
  }

  claim if succeeds { @calls_for(job, result) }
  claim every other: JobName {
    other == job or @progress(other) == (old self).progress(other)
  }

  plan = Plan.for_systems(systems)
  @phases[job] = Phase.first(plan)
  @open[job] = plan
  @unanswered(job)
}

// Returns only the requests that the reply makes new. Repeating the others is left to `time_out`.
pub fn Coordinator.receive(edit self, job: Str, sender: System, reply: Reply) -> List<Message> {
  claim (old self).progress(job) is some(was)
    and @progress(job) is some(now)
    and now.plan == was.plan
    and now.phase == was.phase.after_reply(was.plan, sender, reply)
  claim @calls_for(job, result)
  claim every other: JobName {
    other == job or @progress(other) == (old self).progress(other)
  }

  Progress { plan, phase } = @progress(job) else panic("systems reply only about accepted jobs")
  already_sent = @unanswered(job)
  @enter(job, plan, phase.after_reply(plan, sender, reply))
  @unanswered(job).filter(message => not already_sent.has(message))
}

// Returns the requests to send for a job that has taken `waited` since it was submitted or
// recovered.
pub fn Coordinator.time_out(edit self, job: Str, waited: Duration) -> List<Message> {
  claim if waited >= 1s { not @may_send_invoice(job) }
  claim @calls_for(job, result) and @leaves_nobody_out(job, result)
  claim every other: JobName {
    other == job or @progress(other) == (old self).progress(other)
  }

  if waited >= patience and @progress(job) is some(Progress { plan, phase }) {
    @enter(job, plan, phase.after_giving_up(plan))
  }

  @unanswered(job)
}

pub fn Coordinator.crash(edit self) {
  // Recovery never sends an invoice again.
  claim every job: JobName { not @may_send_invoice(job) }

  // A closed job stays closed. For any other, it knows nothing until it has searched for the
  // marker.
  claim every job: JobName {
    if (old self).progress(job) is some(was) {
      @progress(job)?.phase == if was.phase is :done(_) { was.phase } else { :searching }
    }
  }

  @phases = Map()
}

fn Coordinator.enter(edit self, job: Str, plan: Plan, take phase: Phase) {
  proved require if phase.may_send_invoice() { @may_send_invoice(job) }

  if phase is :done(marker) {
    @closed[job] = ClosedJob { plan, marker }
    @open.swap_remove(job)
    @phases.swap_remove(job)
  } else {
    @phases[job] = phase
  }
}

fn Coordinator.unanswered(self, job: Str) -> List<Message> {
  claim @calls_for(job, result) and @leaves_nobody_out(job, result)

  Progress { plan, phase } = @progress(job) else return []
  System.all.filter_map(system => Message {
    job,
    system,
    body: :request(try phase.request_for(plan, system)),
  })
}

// Each of these messages is a request that the job's phase calls for.
pub spec fn Coordinator.calls_for(self, job: Str, requests: [Message]) -> Bool {
  every message in requests {
    message.job == job
      and @progress(job) is some(now)
      and message.body is :request(request)
      and now.phase.request_for(now.plan, message.system) == request
      and (request is not :commit_now or @may_send_invoice(job))
  }
}

// Each system that the job's phase has a request for gets one of these messages.
pub spec fn Coordinator.leaves_nobody_out(self, job: Str, requests: [Message]) -> Bool {
  Progress { plan, phase } = @progress(job) else return true
  every system: System {
    phase.request_for(plan, system) is none or any message in requests { message.system == system }
  }
}

pub spec fn Coordinator.may_send_invoice(self, job: Str) -> Bool {
  @progress(job) is some(now) and now.phase.may_send_invoice()
}
