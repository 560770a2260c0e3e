// What a user can rely on, in every state that a cluster can reach. These speak of what the systems
// have saved, and not of how the protocol got there.
part of cluster

pub proof fn no_attempt_is_split(
  cluster: Cluster,
  attempt: Attempt,
  first: System,
  second: System,
) {
  // No attempt is committed in one system and aborted or declined in another.
  claim if cluster.record(attempt, first).work is :committed {
    cluster.record(attempt, second).work is not :aborted | :declined
  }
}

pub proof fn commit_needs_its_marker(cluster: Cluster, attempt: Attempt, system: System) {
  require cluster.record(attempt, system).work is :committed

  // Nothing is committed, not even the invoice, unless the attempt's commit marker exists.
  claim cluster.marker(attempt) == :commit
}

pub proof fn commit_marker_binds_everyone(cluster: Cluster, attempt: Attempt, system: System) {
  require cluster.marker(attempt) == :commit, cluster.involves(attempt, system)

  // Given a commit marker, the holdout has committed, and the others have too or have promised to.
  spec work = cluster.record(attempt, system).work
  claim work is :committed or (work is :prepared and system.can_prepare)
}

pub proof fn invoice_goes_with_its_marker(cluster: Cluster, attempt: Attempt, holdout: System) {
  require holdout is :invoicing | :hallmarks

  // An old system never prepares. It has committed exactly when it holds the commit marker itself.
  spec record = cluster.record(attempt, holdout)
  claim record.work is not :prepared
  claim (record.work is :committed) == (record.marker == :commit)

  // If it's part of a job, then its own marker is the one that everybody follows.
  claim if cluster.involves(attempt, holdout) { record.marker == cluster.marker(attempt) }
}

pub proof fn marker_is_unique(cluster: Cluster, attempt: Attempt, holder: System, other: System) {
  require cluster.record(attempt, holder).marker is not none

  // Any marker, in any system, is the attempt's only one.
  claim cluster.marker(attempt) == cluster.record(attempt, holder).marker
  claim other == holder or cluster.record(attempt, other).marker is none
}

pub proof fn abort_needs_a_block(cluster: Cluster, attempt: Attempt, system: System) {
  require cluster.record(attempt, system).work is :aborted

  // Nothing is aborted until an abort marker has taken the commit marker's place.
  claim cluster.marker(attempt) is some(:abort(_))
}

pub proof fn outcome_is_true(cluster: Cluster, attempt: Attempt, system: System) {
  // The coordinator reports only what the marker says, and what each of the job's systems has done.
  spec work = cluster.record(attempt, system).work
  claim if cluster.outcome(attempt) is some(outcome) {
    cluster.marker(attempt)?.outcome() == outcome
  }

  claim if cluster.involves(attempt, system) and cluster.outcome(attempt) == :commit {
    work is :committed
  }

  claim if cluster.involves(attempt, system) and cluster.outcome(attempt) == :abort {
    work is :aborted
  }
}

pub proof fn outsiders_are_left_alone(cluster: Cluster, attempt: Attempt, system: System) {
  // A system that isn't part of a job saves no work and no marker for it.
  claim cluster.involves(attempt, system) or cluster.record(attempt, system) == Record {}
}

pub proof fn no_job_is_done_twice(
  cluster: Cluster,
  one: Attempt,
  other: Attempt,
  first: System,
  second: System,
) {
  require one.job == other.job, one != other

  // Once one of a job's attempts has committed anywhere, no other has, in any system.
  claim if cluster.record(one, first).work is :committed {
    cluster.record(other, second).work is not :committed
  }

  // Nor are two of its attempts ever promised at once, even by different systems.
  claim if cluster.record(one, first).work is :prepared {
    cluster.record(other, second).work is not :prepared
  }
}

pub proof fn a_last_attempt_stays_last(cluster: Cluster, last: Attempt, later: Attempt) {
  require last.is_before(later)

  // A marker, a cancellation and the limit never change, so neither does this.
  claim if cluster.is_last(last) { cluster.plan(later) is none }
}

pub proof fn a_job_ends_only_on_its_last_attempt(cluster: Cluster, job: Str) {
  spec latest = cluster.coordinator.latest_attempt(job)
  claim if cluster.outcome(latest) is not none { cluster.is_last(latest) }

  if latest.number < cluster.coordinator.max_attempts {
    prove cluster.plan(Attempt { job, number: latest.number + 1 }) is none
  }
}

pub proof fn a_cancelled_job_is_released(
  cluster: Cluster,
  last: Attempt,
  other: Attempt,
  system: System,
) {
  require cluster.coordinator.is_cancelled(last), other.job == last.job

  // Once the cancelled attempt is closed, no system holds a promise for any of the job's attempts.
  claim if cluster.outcome(last) is not none { cluster.record(other, system).work is not :prepared }
}

pub spec fn Cluster.is_last(self, attempt: Attempt) -> Bool {
  @coordinator.is_last(attempt, @marker(attempt))
}

// Nothing has been saved, sent or decided that leads to this attempt's abort.
pub spec fn Cluster.is_on_course(self, attempt: Attempt) -> Bool {
  @coordinator.progress(attempt) is some(now)
    and now.phase is :preparing(_) | :requesting_commit | :finishing(:commit, _) | :done(:commit)
    and (every system: System { @record(attempt, system).work is not :declined | :aborted })
    and every message in @sent {
      message.attempt != attempt or message.body is not :request(:block(_)) | :reply(:declined)
    }
}

spec fn keeps_decisions(before: Record, after: Record) -> Bool {
  (before.marker is none or after.marker == before.marker) and match before.work {
    :untouched => true
    :prepared => after.work is :prepared | :committed | :aborted
    :declined => after.work is :declined | :aborted
    :committed | :aborted => after.work == before.work
  }
}
