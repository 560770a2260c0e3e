// What a user can rely on, in every state that a cluster can reach. These speak of what the systems
// have saved, and not of how the protocol got there.
part of cluster

pub proof fn no_job_is_split(cluster: Cluster, job: JobName, first: System, second: System) {
  // No job is committed in one system and aborted or declined in another.
  claim if cluster.record(job, first).work is :committed {
    cluster.record(job, second).work is not :aborted | :declined
  }
}

pub proof fn commit_needs_its_marker(cluster: Cluster, job: JobName, system: System) {
  require cluster.record(job, system).work is :committed

  // Nothing is committed, not even the invoice, unless the job's commit marker exists.
  claim cluster.marker(job) == :commit
}

pub proof fn commit_marker_binds_everyone(cluster: Cluster, job: JobName, system: System) {
  require cluster.marker(job) == :commit, cluster.involves(job, system)

  // Given a commit marker, the holdout has committed, and the others have too or have promised to.
  spec work = cluster.record(job, system).work
  claim work is :committed or (work is :prepared and system.can_prepare)
}

pub proof fn invoice_goes_with_its_marker(cluster: Cluster, job: JobName, holdout: System) {
  require holdout is :invoicing | :hallmarks

  // An old system never prepares. It has committed exactly when it holds the commit marker itself.
  spec record = cluster.record(job, holdout)
  claim record.work is not :prepared
  claim (record.work is :committed) == (record.marker == :commit)

  // If it's part of a job, then its own marker is the one that everybody follows.
  claim if cluster.involves(job, holdout) { record.marker == cluster.marker(job) }
}

pub proof fn marker_is_unique(cluster: Cluster, job: JobName, holder: System, other: System) {
  require cluster.record(job, holder).marker is not none

  // Any marker, in any system, is the job's only one.
  claim cluster.marker(job) == cluster.record(job, holder).marker
  claim other == holder or cluster.record(job, other).marker is none
}

pub proof fn abort_needs_a_block(cluster: Cluster, job: JobName, system: System) {
  require cluster.record(job, system).work is :aborted

  // Nothing is aborted until an abort marker has taken the commit marker's place.
  claim cluster.marker(job) is some(:abort(_))
}

pub proof fn outcome_is_true(cluster: Cluster, job: JobName, system: System) {
  // The coordinator reports only what the marker says, and what each of the job's systems has done.
  spec work = cluster.record(job, system).work
  claim if cluster.outcome(job) is some(outcome) { cluster.marker(job)?.outcome() == outcome }
  claim if cluster.involves(job, system) and cluster.outcome(job) == :commit { work is :committed }
  claim if cluster.involves(job, system) and cluster.outcome(job) == :abort { work is :aborted }
}

pub proof fn outsiders_are_left_alone(cluster: Cluster, job: JobName, system: System) {
  // A system that isn't part of a job saves no work and no marker for it.
  claim cluster.involves(job, system) or cluster.record(job, system) == Record {}
}

// Nothing has been saved, sent or decided that leads to this job's abort.
pub spec fn Cluster.is_on_course(self, job: Str) -> Bool {
  @coordinator.progress(job) is some(now)
    and now.phase is :preparing(_) | :committing | :finishing(:commit, _) | :done(:commit)
    and (every system: System { @record(job, system).work is not :declined | :aborted })
    and every message in @sent {
      message.job != job or message.body is not :request(:block(_)) | :reply(:declined)
    }
}

spec fn keeps_decisions(before: Record, after: Record) -> Bool {
  (before.marker is none or after.marker == before.marker) and match before.work {
    :untouched => true
    :prepared => after.work is :prepared | :committed | :aborted
    :declined => after.work is :declined | :aborted
    :committed | :aborted => after.work == before.work
  }
}
