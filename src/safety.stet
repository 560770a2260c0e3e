// Why the protocol is safe: what's true of each attempt, and of each message, between any two
// steps.
part of cluster

// What each system has saved about an attempt, in the order of System.all.
spec fn records_of(participants: [Participant], attempt: Attempt) -> [Record] {
  participants.map(participant => participant.record(attempt))
}

spec fn record_at(records: [Record], system: System) -> Record {
  records.get(Int(system)) else Record {}
}

spec fn is_sound(progress: Progress?, records: [Record]) -> Bool {
  Progress { plan, phase } = progress
    else return every system: System { record_at(records, system) == Record {} }
  is_founded(phase, plan, records)
    and every system: System { follows_marker(system, plan, records) }
}

spec fn follows_marker(system: System, plan: Plan, records: [Record]) -> Bool {
  record = record_at(records, system)
  if system == plan.keeper {
    return record.work
      == if record.marker is some(marker) { finished_work(marker.outcome()) } else { :untouched }
  }

  if not plan.preparers.has(system) { return record == Record {} }

  record.marker is none and match marker_of(plan, records) {
    none => record.work is :untouched | :prepared | :declined
    some(:commit) => record.work is :prepared | :committed
    some(:abort(_)) => record.work is not :committed
  }
}

// All that the coordinator believes in this phase is true.
spec fn is_founded(phase: Phase, plan: Plan, records: [Record]) -> Bool {
  match phase {
    :preparing(waiting) => not waiting.is_empty()
      and (every system in waiting { plan.preparers.has(system) })
      and every system in plan.preparers {
        waiting.has(system) or has_promised(system, plan, records)
      }
    :requesting_commit => every system in plan.preparers { has_promised(system, plan, records) }
    :blocking(:declined(system)) => has_declined(system, plan, records)
    :searching | :blocking(_) => true
    :finishing(marker, waiting) => marker_of(plan, records) == marker
      and not waiting.is_empty()
      and (every system in waiting { plan.preparers.has(system) })
      and every system in plan.preparers { waiting.has(system) or has_finished(system, records) }
    :done(marker) => marker_of(plan, records) == marker
      and every system in plan.preparers { has_finished(system, records) }
  }
}

// What a message stands for. It stays true ever after, which is why a late copy does no harm.
spec fn is_justified(body: Body, system: System, plan: Plan, records: [Record]) -> Bool {
  match body {
    :request(:prepare) => plan.preparers.has(system)
    :request(:finish(outcome)) =>
      plan.preparers.has(system) and marker_of(plan, records)?.outcome() == outcome
    :request(:commit_now) => system == plan.keeper
      and every preparer in plan.preparers { has_promised(preparer, plan, records) }
    :request(:block(:declined(decliner))) =>
      system == plan.keeper and has_declined(decliner, plan, records)
    :request(:search | :block(_)) => system == plan.keeper
    :reply(:promised) => has_promised(system, plan, records)
    :reply(:finished) => has_finished(system, records)
    :reply(:marker(marker)) => marker_of(plan, records) == marker
    :reply(:declined) => has_declined(system, plan, records)
    :reply(:no_marker) => true  // This leads only to a block, which is always safe.
  }
}

spec fn marker_of(plan: Plan, records: [Record]) -> Marker? {
  record_at(records, plan.keeper).marker
}

// Only an abort marker releases a preparer from its promise.
spec fn has_promised(system: System, plan: Plan, records: [Record]) -> Bool {
  record_at(records, system).work is :prepared | :committed
    or marker_of(plan, records) is some(:abort(_))
}

// Once there's a marker, a decline can no longer become its reason.
spec fn has_declined(system: System, plan: Plan, records: [Record]) -> Bool {
  record_at(records, system).work is :declined or marker_of(plan, records) is not none
}

spec fn has_finished(system: System, records: [Record]) -> Bool {
  record_at(records, system).work is :committed | :aborted
}

proof fn request_keeps_sound(
  progress: Progress,
  records: [Record],
  next: [Record],
  system: System,
  request: Request,
  is_willing: Bool,
) {
  require is_sound(progress, records),
    is_justified(:request(request), system, progress.plan, records)
  require record_at(next, system) == record_at(records, system).after(system, request, is_willing)
  require every other: System {
    other == system or record_at(next, other) == record_at(records, other)
  }

  claim is_sound(progress, next)
  claim is_justified(:reply(record_at(next, system).reply_to(request)), system, progress.plan, next)
}

proof fn reply_keeps_sound(progress: Progress, records: [Record], system: System, reply: Reply) {
  require is_founded(progress.phase, progress.plan, records),
    is_justified(:reply(reply), system, progress.plan, records)

  claim is_founded(progress.phase.after_reply(progress.plan, system, reply), progress.plan, records)
}
