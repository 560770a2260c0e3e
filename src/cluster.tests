// Visits every state that one job can reach, by any order of deliveries, timeouts, crashes and
// cancellations.
import ./messages { Outcome }
import ./phases { Phase }

const ring = Attempt.first("ring")

type Step = deliver(Message, is_willing: Bool) | time_out(Attempt, Duration) | crash | cancel

// A Cluster's state, as a key. `sent` has a bit for each message.
data Snapshot { phases: List<Phase?>, recoveries: List<Phase>, records: List<Record>, sent: u64 }

fn Cluster.begun(self) -> List<Attempt> {
  List
    .filled_by(@coordinator.max_attempts + 1, index => Attempt { ..ring, number: index + 1 })
    .filter(attempt => @plan(attempt) is not none)
}

fn Cluster.possible_steps(self, may_cancel: Bool) -> List<Step> {
  var steps: List<Step> = if may_cancel { [:crash, :cancel] } else { [:crash] }
  for attempt in @begun() {
    steps.extend([:time_out(attempt, 0s), :time_out(attempt, 1h)])
  }

  for message in @sent {
    steps.extend([:deliver(message, true), :deliver(message, false)])
  }

  steps
}

fn Cluster.after(take self, step: Step) -> Cluster {
  match step {
    :deliver(message, is_willing) => _ = @deliver(message, is_willing)
    :time_out(attempt, waited) => _ = @time_out(attempt, waited)
    :crash => @crash_coordinator()
    :cancel => _ = @cancel("ring")
  }

  self
}

fn Cluster.snapshot(self, edit bits: Map<Message, Int>) -> Snapshot {
  var sent: u64 = 0
  for message in @sent {
    next_bit = bits.size
    sent |= 1 << bits.get_or_insert(message, next_bit)
  }

  Snapshot {
    phases: @begun().map(attempt => @coordinator.progress(attempt)?.phase),
    recoveries: @begun().map(attempt => @coordinator.recovery(attempt)),
    records: @begun().flat_map(attempt => System.all.map(system => @record(attempt, system))),
    sent,
  }
}

// Lets the job finish with no more faults, after resending its requests once.
fn Cluster.healed(take self) -> Cluster {
  var in_flight = @time_out(@coordinator.latest_attempt("ring"), 0s)
  while in_flight.pop() is some(message) { in_flight.append(@deliver(message, true)) }
  self
}

fn check_state(cluster: Cluster, systems: [System]) -> Outcome {
  var finished = copy cluster
  ended_on = finish_job(edit finished, "ring", 0s, true)
  check_is_over(cluster, finished, ended_on)
  for system in System.all {
    expect cluster.begun().count(attempt => cluster.record(attempt, system).work is :prepared) <= 1
  }

  healed = cluster.healed()
  attempts = healed.begun()
  outcomes = attempts.map(attempt => check_attempt(cluster, healed, attempt, systems))
  last = attempts.size - 1
  expect not outcomes[..last].has(:commit)
  check_is_over(cluster, healed, attempts[last])
  outcomes[last]
}

// The job ended on this attempt, and wasn't given up too soon.
fn check_is_over(cluster: Cluster, finished: Cluster, attempt: Attempt) {
  expect finished.outcome(attempt) is not none
  expect finished.marker(attempt) is some(:commit | :abort(:declined(_)))
    or attempt.number == cluster.coordinator.max_attempts
    or cluster.coordinator.is_cancelled(attempt)
}

// Cancels the job in this state, and lets it finish, with or without a crash first.
fn check_cancelling(cluster: Cluster, systems: [System]) {
  attempts = cluster.begun()
  latest = attempts[attempts.size - 1]
  cancelled = cluster.after(:cancel)
  for healed in [cancelled.healed(), cancelled.after(:crash).healed()] {
    expect healed.begun() == attempts
    outcome = check_attempt(cluster, healed, latest, systems)
    expect (outcome is :commit) == (cluster.marker(latest) == :commit)
  }
}

fn check_attempt(
  cluster: Cluster,
  healed: Cluster,
  attempt: Attempt,
  systems: [System],
) -> Outcome {
  outcome = healed.outcome(attempt) else panic("the job is stuck")
  expect System.all.filter_map(system => healed.record(attempt, system).marker?.outcome())
    == [outcome]

  for system in System.all {
    work = cluster.record(attempt, system).work
    final_work = healed.record(attempt, system).work
    if work is :committed | :aborted { expect final_work == work }
    if systems.has(system) {
      expect final_work == if outcome is :commit { :committed } else { :aborted }
    } else {
      expect final_work == :untouched
    }
  }

  outcome
}

fn explore(systems: [System], max_attempts: AttemptNumber = 1, may_cancel: Bool = false) {
  var start = Cluster(max_attempts)
  _ = start.submit("ring", systems)

  var pending: List<Cluster> = [start]
  var seen = Set<Snapshot>(), bits = Map<Message, Int>(), outcomes = Set<Outcome>()
  while pending.pop() is some(cluster) {
    outcomes.add(check_state(cluster, systems))
    if may_cancel { check_cancelling(cluster, systems) }
    for step in cluster.possible_steps(may_cancel) {
      next = cluster.after(step)
      if seen.add(next.snapshot(edit bits)) { pending.push(next) }
    }
  }

  expect outcomes.size == 2
}

test "from every state, the spec's job can finish, and ends everywhere as its marker says" {
  explore([:gold, :workshop, :invoicing])
}

test "from every state, a job with no holdout or no preparer can finish as its marker says" {
  explore([:gold, :workshop])
  explore([:hallmarks])
}

test "a job that's tried again is never done twice, and never given up too soon" {
  explore([:gold, :invoicing], max_attempts: 2)
  explore([:hallmarks], max_attempts: 2)
}

test "from every state, a cancelled job is aborted everywhere, unless its invoice came first" {
  explore([:gold, :workshop, :invoicing], may_cancel: true)
}

test "from every state, a cancelled job is never tried again" {
  set_time_limit(120s)
  explore([:gold, :invoicing], max_attempts: 2, may_cancel: true)
}

test "a refused job leaves no trace, even if it's cancelled" {
  var cluster = Cluster()
  systems: List<System> = [:gold, :invoicing, :hallmarks]
  expect cluster.submit("ring", systems) fails :two_holdouts(_, _)
  expect cluster.submit_cancelled("ring", systems) fails :two_holdouts(_, _)
  expect cluster.cancel("ring").is_empty()
  expect cluster == Cluster()
}
