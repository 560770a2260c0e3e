// What the table's words promise about the systems' own records. The words are spelled out here,
// and not taken from Status, so that a slip in that table can't change their meaning too.
part of report

spec fn is_true_status(label: Str, cluster: Cluster, attempt: Attempt) -> Bool {
  marker = cluster.marker(attempt)

  // This is `Cluster.is_last` for an aborted attempt, in README.md's words. It's spelled out so
  // that a change to the coordinator's rule can't quietly change what the table promises.
  is_last = marker is some(:abort(:declined(_)))
    or cluster.coordinator.is_cancelled(attempt)
    or attempt.number == cluster.coordinator.max_attempts
  every system: System {
    record = cluster.record(attempt, system)
    is_outsider = not cluster.involves(attempt, system)
    match label {
      "committed" => marker == :commit and (is_outsider or record.work is :committed)
      "aborted" => marker is some(:abort(_))
        and is_last
        and (is_outsider or record.work is :aborted)
        and is_committed_in_no_attempt(cluster, attempt.job, system)
      "committing" => marker == :commit and (is_outsider or record.work is :prepared | :committed)
      "aborting" => marker is some(:abort(_)) and is_last and record.work is not :committed
      "retrying" => marker is some(:abort(_)) and not is_last and record.work is not :committed
      "undecided" => record.marker is none and record.work is not :committed | :aborted
      "refused" | "not started" => is_outsider and record == Record {}
      else => false
    }
  }
}

spec fn is_committed_in_no_attempt(cluster: Cluster, job: Str, system: System) -> Bool {
  every attempt: Attempt {
    attempt.job != job or cluster.record(attempt, system).work is not :committed
  }
}

spec fn is_true_marker(cell: Str, cluster: Cluster, attempt: Attempt) -> Bool {
  (cluster.marker(attempt) is not none or cell == "none") and every system: System {
    if cluster.record(attempt, system).marker is some(marker) {
      cell == "{marker.outcome().name} in {system.name}"
    }
  }
}

spec fn is_true_work(cell: Str, cluster: Cluster, attempt: Attempt, system: System) -> Bool {
  record = cluster.record(attempt, system)
  if cluster.involves(attempt, system) {
    cell == record.work.name
  } else {
    cell == "-" and record == Record {}
  }
}

spec fn is_true_count(cell: Str, cluster: Cluster, latest: Attempt) -> Bool {
  cell == "{if cluster.plan(latest) is none { 0 } else { latest.number }}"
}

spec fn is_true_row(row: [Text], cluster: Cluster, job: Str, shows_attempts: Bool) -> Bool {
  if row.size != (if shows_attempts { 8 } else { 7 }) { return false }

  [marker, gold, workshop, invoicing, hallmarks] = row[row.size - 5..] else return false
  attempt = cluster.coordinator.latest_attempt(job)
  row[0] == job
    and is_true_status(row[1], cluster, attempt)
    and (not shows_attempts or is_true_count(row[2], cluster, attempt))
    and is_true_marker(marker, cluster, attempt)
    and is_true_work(gold, cluster, attempt, :gold)
    and is_true_work(workshop, cluster, attempt, :workshop)
    and is_true_work(invoicing, cluster, attempt, :invoicing)
    and is_true_work(hallmarks, cluster, attempt, :hallmarks)
}
