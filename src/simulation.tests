import ./drawn_scripts { DrawnLine, is_left_down, script_of }
import ./generator
import ./messages { Outcome, Reason, Reply, Request }
import ./network { Percent }
import ./participant { Work }
import ./plain_simulation { Trace }
import ./plans { Plan, SystemSet }
import ./scripts

const ring = Attempt.first("ring")

fn run_traced(script: [Line], seed: Int = 1, max_attempts: AttemptNumber = 1) -> (Ending, Trace) {
  var trace: Trace = []
  ending = run(script, seed, (at, observation) => trace.push((at, observation)), max_attempts)
  (ending, trace)
}

// This is the spec's job. With no faults, it's prepared at 10ms, invoiced at 30ms and committed at
// 50ms, and the coordinator hears of each 10ms later.
fn ring_script(faults: Str) -> List<Line> {
  scripts.parse("{faults}\n0s job ring gold workshop invoicing")
}

fn run_ring(faults: Str) -> Cluster {
  run(ring_script(faults), 1, (_, _) => {}).cluster
}

fn ring_work(cluster: Cluster) -> List<Work> {
  [System.gold, :workshop, :invoicing].map(system => cluster.record(ring, system).work)
}

fn expect_outcome(faults: Str, outcome: Outcome) {
  cluster = run_ring(faults)
  expect cluster.outcome(ring) == outcome
  expect cluster.record(ring, :invoicing).marker?.outcome() == outcome
  expect ring_work(cluster)
    == List.filled(3, if outcome is :commit { Work.committed } else { :aborted })
}

test "a job survives the coordinator's crash exactly when its invoice had been sent" {
  crash_ms = each(1..70)
  expect_outcome(
    "{crash_ms}ms crash coordinator\n500ms restart coordinator",
    if crash_ms > 20 { :commit } else { :abort },
  )
}

test "a late invoice commits exactly when it beats the block, even if the search missed it" {
  // The search arrives at 110ms, and the block at 130ms.
  arrival_ms = each(100..140)
  expect_outcome(
    "0s delay to invoicing {arrival_ms - 30}ms\n100ms restart coordinator",
    if arrival_ms <= 130 { :commit } else { :abort },
  )
}

test "beyond the clock's end, an invoice beats a block that was due before it" {
  (start, outcome) = each(("1y", Outcome.abort), ("30000y", Outcome.commit))
  script = """
    {start} delay to invoicing 20000y
    {start} job ring invoicing
    {start}1ms restart coordinator
    {start}5ms delay to invoicing 10000y
    {start}30ms crash coordinator
    """
  expect run(scripts.parse(script), 1, (_, _) => {}).cluster.marker(ring)?.outcome() == outcome
}

test "a second crash during recovery changes nothing" {
  second_crash = "{each(100..170)}ms restart coordinator"
  expect_outcome("0s delay to invoicing 1s\n100ms restart coordinator\n{second_crash}", :abort)
  expect_outcome("0s lose from invoicing\n100ms restart coordinator\n{second_crash}", :commit)
}

test "one lost message or a short outage doesn't abort a job" {
  system = each("gold", "workshop", "invoicing")
  expect_outcome("{each(0ms, 35ms)} lose {each("to", "from")} {system}", :commit)
  expect_outcome("{each(0ms, 15ms, 35ms)} crash {system}\n500ms restart {system}", :commit)
}

test "any system can abort a job, by declining it or by being down for long" {
  system = each("gold", "workshop", "invoicing")
  expect_outcome("0s decline ring {system}", :abort)
  expect_outcome("0s crash {system}\n30d restart {system}", :abort)
}

test "a promise outlasts a long outage and a change of heart" {
  expect_outcome("15ms crash gold\n1s decline ring gold\n30d restart gold", :commit)
}

test "a job waits for the coordinator to be up" {
  expect_outcome("0s crash coordinator\n1h restart coordinator", :commit)
}

test "while the holdout stays down, the others keep their promises and nobody guesses" {
  cluster = run_ring("0s lose from invoicing\n35ms crash invoicing\n1s restart coordinator")
  expect cluster.outcome(ring) is none
  expect ring_work(cluster) == [:prepared, :prepared, :committed]
}

test "a preparer that stays down doesn't hold up the other" {
  expect ring_work(run_ring("0s crash gold")) == [:untouched, :aborted, :aborted]
}

test "a run goes on while any system that's up has yet to hear the outcome" {
  losses = "1s lose to workshop\n".repeat(each(0..5))
  expect ring_work(run_ring("0s crash gold\n{losses}")) == [:untouched, :aborted, :aborted]

  long_silence = "35ms lose to gold\n".repeat(20)
  expect ring_work(run_ring("15ms crash workshop\n{long_silence}"))
    == [:committed, :prepared, :committed]
}

test "a dead holdout's last reply still finishes the job, if the next request is lost" {
  expect_outcome("0s delay from invoicing 1h\n35ms crash invoicing\n40ms lose to gold", :commit)
}

test "a cancellation aborts a job exactly when its invoice hasn't been sent" {
  cancel_ms = each(1..70)
  crash = each("", "{cancel_ms + 1}ms restart coordinator")
  expect_outcome(
    "{cancel_ms}ms cancel ring\n{crash}",
    if cancel_ms > 20 { :commit } else { :abort },
  )
}

test "a late invoice commits a cancelled job exactly when it beats the block" {
  // In each of these, the first block to get through arrives at 110ms.
  cancel = each(
    "100ms cancel ring",
    "25ms crash coordinator\n50ms cancel ring\n100ms restart coordinator",
    "50ms lose to invoicing\n50ms cancel ring\n100ms restart coordinator",
    "95ms restart coordinator\n100ms cancel ring",
  )
  arrival_ms = each(100..140)
  expect_outcome(
    "0s delay to invoicing {arrival_ms - 30}ms\n{cancel}",
    if arrival_ms <= 110 { :commit } else { :abort },
  )
}

test "a noise line replaces the one before it" {
  script = scripts.parse("0s noise 100%\n1s noise 0%\n1s job ring gold workshop invoicing")
  _ = run(script, 1, (_, observation) => { expect observation is not :faulted(_, _) })
}

const overdue_block = Request.block(:timed_out(SystemSet.of([:invoicing])))

// The times in milliseconds at which the ring's request was sent, to a system that was down.
fn unheard_at(faults: Str, request: Request) -> List<Int> {
  (_, trace) = run_traced(ring_script(faults))
  trace
    .filter(((_, seen)) => seen is :missed(message) and message.body == :request(request))
    .map(((at, _)) => (at - 10ms).ms())
}

test "a request is repeated every 100ms, and then after a tenth of the time so far" {
  outage = "0s crash invoicing\n2s restart invoicing"
  expect unheard_at(outage, :commit_now) == [20, 100, 200, 300, 400, 500, 600, 700, 800, 900]
  expect unheard_at(outage, overdue_block) == [1000, 1100, 1210, 1331, 1464, 1610, 1771, 1948]
}

test "the waits go on growing through a long outage" {
  times = unheard_at("0s crash invoicing\n30d restart invoicing", overdue_block)
  expect times.size == 155
  for index in 1..times.size {
    expect times[index] - times[index - 1] == times[index - 1] / 10
  }
}

test "the waits start again when the coordinator restarts, and its old timer is void" {
  outage = "0s crash invoicing\n10s restart coordinator\n11.4s restart invoicing"
  expect unheard_at(outage, :search).map(ms => ms - 10_000)
    == [0, 100, 200, 300, 400, 500, 600, 700, 800, 900, 1000, 1100, 1210, 1331]
}

test "a job commits if its invoice is sent within a second, and is blocked if not" {
  // The last `prepare` before the block reaches gold at 910ms.
  expect_outcome("0s crash gold\n910ms restart gold", :commit)
  expect_outcome("0s crash gold\n911ms restart gold", :abort)
}

type JobOrDecline = DrawnLine where it.action is :job(_) | :long_job(_) | :decline_latest_job(_)
type Outage = DrawnLine where it.action is :outage(_, _)

fn check_jobs_follow_markers(drawn: [DrawnLine], noise: Percent, seed: Int) {
  // Short ticks make the jobs overlap. The declines come first, so that none of them is too late.
  var script = [Line { at: 0s, action: :noise(noise) }] + script_of(drawn, tick: 1ms)
  for edit line in script {
    if line.action is :decline(_, _) { line.at = 0s }
  }

  has_faults = noise > 0 or script.any(line => line.action is :crash(_))
  ending = run(script, seed, (_, _) => {})
  for line in script {
    :job(job, systems) = line.action else continue
    attempt = Attempt.first(job)
    is_refused = systems.is_empty() or (systems.has(:invoicing) and systems.has(:hallmarks))
    is_declined = script.any(other => {
      other.action is :decline(declined, system) and declined == job and systems.has(system)
    })

    has_commit_marker =
      System.all.any(system => ending.cluster.record(attempt, system).marker == :commit)

    expect ending.refusals.has(job) == is_refused
    if is_refused or is_declined {
      expect not has_commit_marker
    } else if not has_faults {
      expect has_commit_marker
    }

    for system in System.all {
      expected: Work = if is_refused or not systems.has(system) {
        :untouched
      } else if has_commit_marker {
        :committed
      } else {
        :aborted
      }

      expect ending.cluster.record(attempt, system).work == expected
    }
  }
}

test "jobs that overlap each end everywhere as their own marker says" (
  jobs: List<JobOrDecline>,
  outages: List<Outage>,
  noise: Percent,
  seed: Int,
) {
  var drawn = List<DrawnLine>()
  drawn.extend(jobs)
  drawn.extend(outages)
  check_jobs_follow_markers(drawn, noise, seed)
}

test "with no faults, a job commits unless it's refused or declined" (jobs: List<JobOrDecline>) {
  check_jobs_follow_markers(jobs, 0, 1)
}

fn check_nothing_left_to_do(script: [Line], seed: Int, max_attempts: AttemptNumber = 1) {
  ending = run(script, seed, (_, _) => {}, max_attempts)
  if is_left_down(script, :coordinator) { return }

  running = System.all.filter(system => not is_left_down(script, :system(system)))
  var cluster = copy ending.cluster
  for line in script {
    :job(job, systems) = line.action else continue
    if ending.refusals.has(job) { continue }

    attempt = cluster.coordinator.latest_attempt(job)
    plan = cluster.plan(attempt) else panic("the job was never started")
    if systems.all(system => running.has(system)) { expect cluster.outcome(attempt) is not none }

    // Only a keeper that's down may keep a running system waiting.
    for system in systems {
      if running.has(system) and running.has(plan.keeper) {
        expect cluster.record(attempt, system).work is :committed | :aborted
      }
    }

    // However much longer it waited, the coordinator would ask nothing of a running system.
    expect cluster.time_out(attempt, 1h).filter(request => running.has(request.system)) == []
  }
}

test "a run doesn't end while anything could still be done, whichever nodes stay down" (
  drawn: List<DrawnLine>,
  noise: Percent,
  seed: Int,
  drawn_limit: AttemptNumber,
) {
  script = [Line { at: 0s, action: :noise(noise) }] + script_of(drawn)
  for max_attempts in [1, drawn_limit] { check_nothing_left_to_do(script, seed, max_attempts) }
}

test "a run doesn't end too soon if a system dies at any step of a job, on a bad network" {
  crash = "{each(0, 15, 35, 55, 1005, 1025)}ms crash {each("gold", "workshop", "invoicing")}"
  script = scripts.parse("{crash}\n{each(0, 35)}ms noise 100%\n0s job ring gold workshop invoicing")
  for seed in 0..50 { check_nothing_left_to_do(script, seed) }
}

// Leaves out what's sent, after the script's last line, to systems that will never be up again.
fn without_hopeless_requests(trace: Trace, script: [Line]) -> Trace {
  trace.filter(((at, observation)) => {
    :missed(message) | :faulted(message, _) = observation else return true
    message.body is :reply(_)
      or script.any(line => line.at > at)
      or not is_left_down(script, :system(message.system))
  })
}

fn compare_with_plain(script: [Line], max_attempts: AttemptNumber = 1) {
  (_, trace) = run_traced(script, max_attempts: max_attempts)
  expect without_hopeless_requests(trace, script)
    == without_hopeless_requests(plain_simulation.trace_of(script, max_attempts), script)
}

test "a run matches, event for event, a plain simulator that keeps asking for years" (
  drawn: List<DrawnLine>,
  drawn_limit: AttemptNumber,
) {
  for max_attempts in [1, drawn_limit] { compare_with_plain(script_of(drawn), max_attempts) }
}

test "a restart at any moment around the next attempt's start matches the plain simulator" {
  script = """
    0s job ring gold workshop invoicing
    15ms restart coordinator
    {each(60..100)}ms restart coordinator
    80ms crash invoicing
    3s restart invoicing
    """
  compare_with_plain(scripts.parse(script), 3)
}

test "a restart with open and new jobs, around tied times, matches the plain simulator" {
  script = """
    {each(20, 30, 100)}ms restart coordinator
    0s job ring gold workshop invoicing
    10ms job brooch gold hallmarks
    {each(10, 20)}ms crash coordinator
    20ms job chain workshop gold
    20ms job tiara invoicing hallmarks
    20ms job pin gold gold invoicing
    20ms restart gold
    """
  compare_with_plain(scripts.parse(script))
}

test "losing messages for weeks, or until the clock's end, matches the plain simulator" {
  losses = "0s lose from invoicing\n".repeat(each(169, 400))
  compare_with_plain(scripts.parse("{losses}0s job ring gold workshop invoicing"))
  expect_outcome(losses, :commit)
}

test "each attempt has its own second of patience, and the last is the one that's allowed" {
  max_attempts: AttemptNumber = each(1, 2, 100)

  // Ten invoices are lost in each attempt, and then its block is answered in 20ms.
  losses = List.filled_by(101, index => "{index * 1020}ms lose to invoicing\n".repeat(10))
  script = scripts.parse(losses.join("") + "0s job ring invoicing")
  (_, trace) = run_traced(script, max_attempts: max_attempts)
  starts = trace.filter_map(((at, seen)) => {
    if seen is :submitted(attempt) { (Int(attempt.number), at) } else { none }
  })

  expect starts == List.filled_by(max_attempts, index => (index + 1, 1020ms * index))
}

// The systems that the coordinator heard this reply from, in order.
fn senders(trace: Trace, attempt: Attempt, reply: Reply) -> List<System> {
  trace.filter_map(((_, observation)) => {
    :delivered(message) = observation else return none
    if message.attempt == attempt and message.body == :reply(reply) { message.system } else { none }
  })
}

// Judges a marker's reason by the script and the trace alone.
fn check_reason(reason: Reason, attempt: Attempt, plan: Plan, script: [Line], trace: Trace) {
  start = trace.find_where(((_, observation)) => observation == :submitted(attempt))
    else panic("the attempt was never submitted")
  since = copy trace[start..]
  match reason {
    :declined(system) => {
      expect script.any(line => line.action == :decline(attempt.job, system))
      expect system == plan.keeper or senders(since, attempt, :declined).first() == system
    }
    :timed_out(silent) => {
      // A promise that comes at the deadline itself may be on either side of the timer.
      deadline = trace[start].0 + 1s
      early = senders(since.filter(((at, _)) => at < deadline), attempt, :promised)
      in_time = senders(since.filter(((at, _)) => at <= deadline), attempt, :promised)
      named = System.all.filter(system => silent.has(system))
      if named == [plan.keeper] {
        expect plan.preparers.all(system => in_time.has(system))
      } else {
        expect not named.is_empty()
        expect named.all(system => plan.preparers.has(system) and not early.has(system))
        expect plan.preparers.all(system => named.has(system) or in_time.has(system))
      }
    }
    :coordinator_crashed => {
      expect since.any(((_, observation)) => observation == :crashed(:coordinator))
      expect senders(since, attempt, :no_marker).has(plan.keeper)
    }
    :cancelled => {
      expect trace.any(((_, observation)) => observation == :asked_to_cancel(attempt.job))
    }
  }
}

test "on a bad day, each job commits once, is declined or has all its attempts, for true reasons" (
  seed: Int,
  noise: Percent,
) {
  max_attempts: AttemptNumber = each(1, 3)
  script = generator.generate(seed, 10) + [Line { at: 0s, action: :noise(noise) }]
  (ending, trace) = run_traced(script, seed, max_attempts)
  for job in ending.jobs.filter(name => not ending.refusals.has(name)) {
    var is_over = false
    for number in 1..=max_attempts + 1 {
      attempt = Attempt { job, number }
      expect trace.count(((_, seen)) => seen == :submitted(attempt)) == if is_over { 0 } else { 1 }
      if is_over {
        expect System.all.all(system => ending.cluster.record(attempt, system).work is :untouched)
        continue
      }

      plan = ending.cluster.plan(attempt) else panic("the attempt was lost")
      marker = ending.cluster.marker(attempt) else panic("the attempt is undecided")
      expect ending.cluster.outcome(attempt) == marker.outcome()
      if marker is :abort(reason) { check_reason(reason, attempt, plan, script, trace) }
      is_over = marker is :commit | :abort(:declined(_)) or number == max_attempts
    }
  }
}

// Judges a job that was cancelled, on a day when every node comes back, by the trace and the
// records.
fn check_cancelled(job: Str, cluster: Cluster, script: [Line], trace: Trace) {
  taken = trace.find_where(((_, seen)) => seen == :asked_to_cancel(job))
    else panic("the cancellation was lost")
  begun = trace[..taken].count(((_, seen)) => seen is :submitted(attempt) and attempt.job == job)
  last = Attempt { job, number: if begun == 0 { 1 } else { begun } }
  expect cluster.coordinator.latest_attempt(job) == last
  expect cluster.outcome(last) is not none

  for number in 1..=last.number {
    expect System.all.all(
      system => cluster.record(Attempt { job, number }, system).work is not :prepared
    )
  }

  plan = cluster.plan(last) else panic("the job was never started")
  if cluster.marker(last) is some(:abort(reason)) {
    check_reason(reason, last, plan, script, trace)
  }

  if begun == 0 {
    expect cluster.marker(last) == :abort(:cancelled)
    expect not trace.any(((_, seen)) => {
      :delivered(message) | :missed(message) | :faulted(message, _) = seen else return false
      message.attempt == last and message.body is :request(:prepare | :commit_now)
    })
  }
}

test "on a bad day, a cancelled job finishes, holds no promise and is never tried again" (
  seed: Int,
  noise: Percent,
  waits: [u8; 10],
) {
  day = generator.generate(seed, 10) + [Line { at: 0s, action: :noise(noise) }]
  wait_unit = each(1ms, 20ms)
  var script = copy day
  for index, line in day.filter(line => line.action is :job(_, _)) {
    script.push(Line {
      at: line.at + wait_unit * Int(waits[index]),
      action: :cancel("job{index + 1}"),
    })
  }

  (ending, trace) = run_traced(script, seed, max_attempts: 3)
  expect trace.count(((_, seen)) => seen is :asked_to_cancel(_)) == 10
  for job in ending.jobs.filter(name => not ending.refusals.has(name)) {
    check_cancelled(job, ending.cluster, script, trace)
  }
}

test "a cancellation at any moment around the next attempt's start makes the open one the last" {
  // The first attempt is closed at 75ms, unless there's a second crash.
  cancel_ms = each(10..95)
  crash = each("", "{cancel_ms - 1}ms crash coordinator", "{cancel_ms + 1}ms crash coordinator")
  script = scripts.parse("""
    0s job ring gold workshop invoicing
    {cancel_ms}ms cancel ring
    15ms restart coordinator
    {crash}
    1s restart coordinator
    """)
  compare_with_plain(script, 3)

  (ending, trace) = run_traced(script, max_attempts: 3)
  cluster = ending.cluster
  check_cancelled("ring", cluster, script, trace)
  expect cluster.outcome(cluster.coordinator.latest_attempt("ring")) == :abort
}
