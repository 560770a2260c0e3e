// The coordinator's rules for one job: what it asks in each phase, and what each reply leads to.
import ./messages { Outcome, Reply, Request }
import ./plans { Plan, System }

// A list holds the preparers that have yet to answer.
pub type Phase =
  | preparing(List<System>)
  | committing
  | searching
  | blocking
  | finishing(Outcome, List<System>)
  | done(Outcome)

pub fn Phase.first(plan: Plan) -> Phase { await_promises(plan.preparers) }

// What the coordinator asks of `system`, over and over, for as long as the job is in this phase.
pub fn Phase.request_for(self, plan: Plan, system: System) -> Request? {
  match self {
    :preparing(waiting) if waiting.has(system) => :prepare
    :committing if system == plan.keeper => :commit_now
    :searching if system == plan.keeper => :search
    :blocking if system == plan.keeper => :block
    :finishing(outcome, waiting) if waiting.has(system) => :finish(outcome)
    else => none
  }
}

pub fn Phase.after_reply(self, plan: Plan, sender: System, reply: Reply) -> Phase {
  // The coordinator learns an outcome only from a marker, and never from the lack of one.
  claim result.outcome() == @outcome()
    or (reply is :marker(outcome) and result.outcome() == outcome)

  match (self, reply) {
    (:preparing(waiting), :promised) => await_promises(waiting.filter(system => system != sender))
    (:preparing(_), :declined) => :blocking
    // An invoice that was sent before the crash may still be on its way, so this is no abort yet.
    (:searching, :no_marker) => :blocking
    (:committing | :searching | :blocking, :marker(outcome)) =>
      await_finish(outcome, plan.preparers)
    (:finishing(outcome, waiting), :finished) =>
      await_finish(outcome, waiting.filter(system => system != sender))
    else => self  // The reply is a second copy, or belongs to an earlier phase.
  }
}

// Giving up is safe at any time. If the invoice was saved after all, the block finds its marker.
pub fn Phase.after_giving_up(self) -> Phase {
  if self is :preparing(_) | :committing { :blocking } else { self }
}

pub spec fn Phase.outcome(self) -> Outcome? {
  if self is :finishing(outcome, _) | :done(outcome) { outcome } else { none }
}

pub spec fn Phase.may_send_invoice(self) -> Bool { self is :preparing(_) | :committing }

fn await_promises(take waiting: List<System>) -> Phase {
  if waiting.is_empty() { :committing } else { :preparing(waiting) }
}

fn await_finish(outcome: Outcome, take waiting: List<System>) -> Phase {
  if waiting.is_empty() { :done(outcome) } else { :finishing(outcome, waiting) }
}
