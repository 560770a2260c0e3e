// The table of outcomes that's printed after a run.
import unicode
import ./plans { Refusal, System }
import ./simulation { Ending }

table Status  | label: Str    | is_final: Bool {
  committed   | "committed"   | true
  aborted     | "aborted"     | true
  refused     | "refused"     | true
  committing  | "committing"  | false
  aborting    | "aborting"    | false
  undecided   | "undecided"   | false
  not_started | "not started" | false
}

pub fn is_settled(ending: Ending) -> Bool {
  ending.jobs.all(job => status_of(ending, job).is_final)
}

pub fn outcomes(ending: Ending) -> Text {
  if ending.jobs.is_empty() { return "0 jobs\n" }

  header: List<Text> = ["job", "outcome", "marker"]
  var rows: List<List<Text>> = [header + System.all.map(system => "{system.name}")]
  for job in ending.jobs { rows.push(row_for(ending, job)) }

  var text = unicode.format_table(rows, []) + "\n"
  for job, refusal in ending.refusals { text.add("{describe_refusal(job, refusal)}\n") }
  text + "{totals(ending)}\n"
}

pub fn describe_refusal(job: Str, refusal: Refusal) -> Text {
  match refusal {
    :no_systems => "{job} is refused: it involves no system"
    :two_holdouts(first, second) =>
      "{job} is refused: neither {first.name} nor {second.name} can prepare"
  }
}

fn status_of(ending: Ending, job: Str) -> Status {
  if ending.refusals.has(job) { return :refused }
  if ending.cluster.plan(job) is none { return :not_started }

  match (ending.cluster.outcome(job), ending.cluster.marker(job)) {
    (some(:commit), _) => :committed
    (some(:abort), _) => :aborted
    (none, some(:commit)) => :committing
    (none, some(:abort)) => :aborting
    (none, none) => :undecided
  }
}

// The marker and the work are read from each system's own records, and not from the coordinator.
fn row_for(ending: Ending, job: Str) -> List<Text> {
  cluster = ending.cluster
  marker = if cluster.plan(job) is some(plan) and cluster.marker(job) is some(outcome) {
    "{outcome.name} in {plan.keeper.name}"
  } else {
    "none"
  }

  var row: List<Text> = [job, status_of(ending, job).label, marker]
  for system in System.all {
    row.push(
      if cluster.involves(job, system) { cluster.record(job, system).work.name } else { "-" }
    )
  }

  row
}

fn totals(ending: Ending) -> Text {
  statuses = ending.jobs.map(job => status_of(ending, job))
  counts = Status.all
    .filter(status => statuses.has(status))
    .map(status => "{statuses.count(other => other == status)} {status.label}")
  "{statuses.size.with_noun("job", "jobs")}: {counts.join(", ")}"
}
