// The coordinator's rules for one attempt: what it asks in each phase, and what each reply leads
// to.
import ./messages { Marker, Reason, Reply, Request }
import ./plans { Plan, System, SystemSet }

// A list holds the preparers that have yet to answer.
pub type Phase =
  | preparing(List<System>)
  | requesting_commit  // Every preparer has promised, but no marker is known yet.
  | searching
  | blocking(Reason)
  | finishing(Marker, List<System>)
  | done(Marker)

pub fn Phase.first(plan: Plan) -> Phase { await_promises(plan.preparers) }

// What the coordinator asks of `system`, over and over, for as long as the attempt is in this
// phase.
pub fn Phase.request_for(self, plan: Plan, system: System) -> Request? {
  match self {
    :preparing(waiting) if waiting.has(system) => :prepare
    :requesting_commit if system == plan.keeper => :commit_now
    :searching if system == plan.keeper => :search
    :blocking(reason) if system == plan.keeper => :block(reason)
    :finishing(marker, waiting) if waiting.has(system) => :finish(marker.outcome())
    else => none
  }
}

pub fn Phase.after_reply(self, plan: Plan, sender: System, reply: Reply) -> Phase {
  // The coordinator learns an outcome only from a marker, and never from the lack of one.
  claim result.marker() == @marker() or (reply is :marker(marker) and result.marker() == marker)

  match (self, reply) {
    (:preparing(waiting), :promised) => await_promises(waiting.filter(system => system != sender))
    (:preparing(_), :declined) => :blocking(:declined(sender))
    // An invoice that was sent before the crash may still be on its way, so this is no abort yet.
    (:searching, :no_marker) => :blocking(:coordinator_crashed)
    (:requesting_commit | :searching | :blocking(_), :marker(marker)) =>
      await_finish(marker, plan.preparers)
    (:finishing(marker, waiting), :finished) =>
      await_finish(marker, waiting.filter(system => system != sender))
    else => self  // The reply is a second copy, or belongs to an earlier phase.
  }
}

// Giving up is safe at any time. If the invoice was saved after all, the block finds its marker.
pub fn Phase.after_giving_up(self, plan: Plan) -> Phase {
  // A reason that has been chosen stands. A new one names just the systems that were being asked.
  claim if @may_send_invoice() {
    result is :blocking(:timed_out(silent)) and every system: System {
      silent.has(system) == (@request_for(plan, system) is not none)
    }
  } else {
    result == self
  }

  match self {
    :preparing(waiting) => :blocking(:timed_out(SystemSet.of(waiting)))
    :requesting_commit => :blocking(:timed_out(SystemSet.of([plan.keeper])))
    else => self
  }
}

pub spec fn Phase.marker(self) -> Marker? {
  if self is :finishing(marker, _) | :done(marker) { marker } else { none }
}

pub spec fn Phase.may_send_invoice(self) -> Bool { self is :preparing(_) | :requesting_commit }

fn await_promises(take waiting: List<System>) -> Phase {
  if waiting.is_empty() { :requesting_commit } else { :preparing(waiting) }
}

fn await_finish(marker: Marker, take waiting: List<System>) -> Phase {
  if waiting.is_empty() { :done(marker) } else { :finishing(marker, waiting) }
}
