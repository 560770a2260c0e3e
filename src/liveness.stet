// Why no job can get stuck: an open attempt always has a request to send, and each answer brings it
// closer to its end.
part of cluster

// Two promises, the marker, and two preparers to finish.
const most_answers_needed = 5

// This is a theorem, written as a function because a claim can't take a cluster's steps. It answers
// the job's requests until there are none left, and returns the attempt that it ended on.
pub fn finish_job(edit cluster: Cluster, job: Str, waited: Duration, is_willing: Bool) -> Attempt {
  require cluster.plan(Attempt.first(job)) is not none

  // Whatever has happened so far, an accepted job reaches its last attempt, and that one is closed.
  claim result.job == job and cluster.is_last(result) and cluster.outcome(result) is not none
  claim cluster.has_same_limits(old cluster)
  claim never panics

  for number in 1..cluster.coordinator.max_attempts {
    invariant cluster.plan(Attempt { job, number }) is not none

    attempt = Attempt { job, number }
    finish(edit cluster, attempt, waited, is_willing)
    if cluster.plan(Attempt { job, number: number + 1 }) is none { return attempt }
  }

  last = Attempt { job, number: cluster.coordinator.max_attempts }
  finish(edit cluster, last, waited, is_willing)
  last
}

// An attempt is closed once five of its requests have been answered.
fn finish(edit cluster: Cluster, attempt: Attempt, waited: Duration, is_willing: Bool) {
  proved require cluster.plan(attempt) is not none

  claim cluster.outcome(attempt) is not none
  claim cluster.has_same_limits(old cluster)
  claim never panics

  for answered in 0..most_answers_needed {
    invariant cluster.has_same_limits(old cluster)
    invariant cluster.plan(attempt) is not none
    invariant cluster.answers_needed(attempt) <= most_answers_needed - answered

    requests = cluster.time_out(attempt, waited)
    request = requests.first() else break
    replies = cluster.deliver(request, is_willing)

    // The reply is one that the coordinator is waiting for, so it leaves one answer fewer to get.
    prove cluster.awaits(replies[0])
    _ = cluster.deliver(replies[0], is_willing)
  }
}

// No job has been cut short since `before`, by a lower limit or by a new cancellation.
pub spec fn Cluster.has_same_limits(self, before: Cluster) -> Bool {
  @coordinator.max_attempts == before.coordinator.max_attempts and every attempt: Attempt {
    @coordinator.is_cancelled(attempt) == before.coordinator.is_cancelled(attempt)
  }
}

// The most answers that the attempt can still need, unless the coordinator crashes.
pub spec fn Cluster.answers_needed(self, attempt: Attempt) -> Int {
  Progress { plan, phase } = @coordinator.progress(attempt) else return 0
  answers_from(phase, plan)
}

spec fn answers_from(phase: Phase, plan: Plan) -> Int {
  match phase {
    :preparing(waiting) => preparer_count(waiting) + 1 + preparer_count(plan.preparers)
    :searching => 2 + preparer_count(plan.preparers)
    :requesting_commit | :blocking(_) => 1 + preparer_count(plan.preparers)
    :finishing(_, waiting) => preparer_count(waiting)
    :done(_) => 0
  }
}

// A system that's listed twice counts once.
spec fn preparer_count(systems: [System]) -> Int {
  (if systems.has(:gold) { 1 } else { 0 }) + (if systems.has(:workshop) { 1 } else { 0 })
}

// This message answers a request that the coordinator is still making.
spec fn Cluster.awaits(self, message: Message) -> Bool {
  @coordinator.progress(message.attempt) is some(now)
    and now.phase.request_for(now.plan, message.system) is some(request)
    and message.body is :reply(reply)
    and is_answer(reply, request)
}

spec fn is_answer(reply: Reply, request: Request) -> Bool {
  match request {
    :prepare => reply is :promised | :declined
    :finish(_) => reply is :finished
    :commit_now | :block(_) => reply is :marker(_)
    :search => reply is :marker(_) | :no_marker
  }
}
