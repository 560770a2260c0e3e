// The table of outcomes that's printed after a run.
part meanings

import unicode
import ./cluster { Cluster, a_job_ends_only_on_its_last_attempt }
import ./messages { Attempt, Reason }
import ./participant { Record }
import ./plans { Refusal, System }
import ./simulation { Ending }

table Status  | label: Str    | is_final: Bool {
  committed   | "committed"   | true
  aborted     | "aborted"     | true
  refused     | "refused"     | true
  committing  | "committing"  | false
  aborting    | "aborting"    | false
  retrying    | "retrying"    | false
  undecided   | "undecided"   | false
  not_started | "not started" | false
}

pub fn is_settled(ending: Ending) -> Bool {
  claim result == every job in ending.jobs {
    ending.cluster.outcome(ending.cluster.coordinator.latest_attempt(job)) is not none
      or (ending.refusals.has(job) and ending.cluster.plan(Attempt.first(job)) is none)
  }

  // In a run that's called settled, no system is left holding a promise or waiting for its work.
  claim if result {
    every attempt: Attempt {
      every system: System {
        if ending.jobs.has(attempt.job) and ending.cluster.involves(attempt, system) {
          ending.cluster.record(attempt, system).work is :committed | :aborted
        }
      }
    }
  }

  ending.jobs.all(job => status_of(ending, job).is_final)
}

pub fn outcomes(ending: Ending, shows_attempts: Bool) -> Text {
  // Below its header, the table has one true row for each job.
  claim before unicode.format_table(cells, _) {
    cells.size == 1 + ending.jobs.size and every index, job in ending.jobs {
      is_true_row(cells[1 + index], ending.cluster, job, shows_attempts)
    }
  }

  // Each job's warning, if it has one, is just above the totals, in the order of the rows.
  claim ending.jobs.is_empty()
    or result.ends_with(
      join_lines(ending.jobs.filter_map(job => warning_for(ending, job))) + "{totals(ending)}\n"
    )

  if ending.jobs.is_empty() { return "0 jobs\n" }

  var text = outcome_table(ending, shows_attempts) + "\n"
  text += join_lines(refusal_lines(ending))
  if shows_attempts { text += join_lines(abort_lines(ending)) }
  text + join_lines(warning_lines(ending)) + "{totals(ending)}\n"
}

// The functions that make the lines below the table all leave the newlines off.
fn join_lines(lines: [Text]) -> Text {
  claim result == lines.map(line => "{line}\n").join("")

  var text = ""
  for line in lines { text.add("{line}\n") }
  text
}

fn outcome_table(ending: Ending, shows_attempts: Bool) -> Text {
  var rows: List<List<Text>> = [header(shows_attempts)]
  for job in ending.jobs { rows.push(row_for(ending, job, shows_attempts)) }
  unicode.format_table(rows, [])
}

fn header(shows_attempts: Bool) -> List<Text> {
  var row: List<Text> = ["job", "outcome"]
  if shows_attempts { row.push("attempts") }
  row.push("marker")
  for system in System.all { row.push(system.name) }
  row
}

// The marker and the work are read from each system's own records, and not from the coordinator.
fn row_for(ending: Ending, job: Str, shows_attempts: Bool) -> List<Text> {
  claim is_true_row(result, ending.cluster, job, shows_attempts)

  cluster = ending.cluster
  attempt = cluster.coordinator.latest_attempt(job)
  marker = if cluster.plan(attempt) is some(plan) and cluster.marker(attempt) is some(saved) {
    "{saved.outcome().name} in {plan.keeper.name}"
  } else {
    "none"
  }

  var row: List<Text> = [job, status_of(ending, job).label]
  if shows_attempts {
    row.push("{if cluster.plan(attempt) is none { 0 } else { attempt.number }}")
  }

  row.push(marker)
  for system in System.all {
    row.push(
      if cluster.involves(attempt, system) {
        cluster.record(attempt, system).work.name
      } else {
        "-"
      }
    )
  }

  row
}

fn refusal_lines(ending: Ending) -> List<Text> {
  ending.refusals.map((job, refusal) => describe_refusal(job, refusal))
}

pub fn describe_refusal(job: Str, refusal: Refusal) -> Text {
  match refusal {
    :no_systems => "{job} is refused: it involves no system"
    :two_holdouts(first, second) =>
      "{job} is refused: neither {first.name} nor {second.name} can prepare"
  }
}

fn abort_lines(ending: Ending) -> List<Text> {
  var lines = List<Text>()
  for job in ending.jobs {
    for number in 1..=ending.cluster.coordinator.latest_attempt(job).number {
      if ending.cluster.marker(Attempt { job, number }) is some(:abort(reason)) {
        lines.push("{job} aborted on attempt {number}: {describe_reason(reason)}")
      }
    }
  }

  lines
}

fn describe_reason(reason: Reason) -> Text {
  match reason {
    :declined(system) => "declined by {system.name}"
    :timed_out(silent) => {
      names = System.all.filter(system => silent.has(system)).map(system => system.name)
      "timed out waiting for {names.join(" and ")}"
    }
    :coordinator_crashed => "the coordinator crashed"
    :cancelled => "cancelled"
  }
}

fn warning_lines(ending: Ending) -> List<Text> {
  ending.jobs.filter_map(job => warning_for(ending, job))
}

fn warning_for(ending: Ending, job: Str) -> Text? {
  // A job gets a warning exactly when it was called off and its row is committed or committing.
  claim (result is not none)
    == (ending.called_off.has(job) and status_of(ending, job).label is "committed" | "committing")

  // No system has done the work of a job that was called off, in any attempt, without a warning.
  claim if ending.called_off.has(job) and result is none {
    every system: System { is_committed_in_no_attempt(ending.cluster, job, system) }
  }

  // The warning names the system that has the commit marker.
  claim if result is some(warning) {
    any system: System {
      ending.cluster.record(ending.cluster.coordinator.latest_attempt(job), system).marker
          == :commit
        and warning == "{job} was cancelled too late to stop its commit in {system.name}"
    }
  }

  if not ending.called_off.has(job) or status_of(ending, job) is not :committed | :committing {
    return none
  }

  plan = ending.cluster.plan(ending.cluster.coordinator.latest_attempt(job))
    else panic("a job that commits has a plan")
  "{job} was cancelled too late to stop its commit in {plan.keeper.name}"
}

fn status_of(ending: Ending, job: Str) -> Status {
  claim is_true_status(result.label, ending.cluster, ending.cluster.coordinator.latest_attempt(job))

  proof a_job_ends_only_on_its_last_attempt(ending.cluster, job)
  coordinator = ending.cluster.coordinator
  attempt = coordinator.latest_attempt(job)
  if ending.cluster.plan(attempt) is none {
    return if ending.refusals.has(job) { :refused } else { :not_started }
  }

  match (ending.cluster.outcome(attempt), ending.cluster.marker(attempt)) {
    (some(:commit), _) => :committed
    (some(:abort), _) => :aborted
    (none, some(:commit)) => :committing
    (none, some(marker)) if coordinator.attempt_after(attempt, marker) is not none => :retrying
    (none, some(:abort(_))) => :aborting
    (none, none) => :undecided
  }
}

fn totals(ending: Ending) -> Text {
  statuses = ending.jobs.map(job => status_of(ending, job))
  counts = Status.all
    .filter(status => statuses.has(status))
    .map(status => "{statuses.count(other => other == status)} {status.label}")
  noun = if statuses.size == 1 { "job" } else { "jobs" }
  "{statuses.size} {noun}: {counts.join(", ")}"
}
