// Plays a script on a cluster, in simulated time. It only chooses which of the cluster's steps
// comes next, so what's proved of the cluster holds of a whole run, as long as it's never replaced.
import ./agenda { Agenda }
import ./cluster { Cluster }
import ./coordinator { patience }
import ./messages { Attempt, AttemptNumber, JobName, Message }
import ./network { Fault, Network, travel_times }
import ./plans { Refusal, System, has_two_holdouts }
import ./scripts { Action, Line, Node }

const shortest_resend_wait = 100ms

pub type Observation =
  | submitted(Attempt)
  | refused(JobName, Refusal)
  | asked_to_cancel(JobName)
  | crashed(Node)
  | restarted(Node)
  | faulted(Message, Fault)
  | delivered(Message)
  | missed(Message)  // Its receiver was down.

// How things stand when nothing more can happen.
pub data Ending {
  jobs: List<JobName>,
  called_off: Set<JobName>,  // by the script, whether or not the coordinator took the cancellation
  refusals: Map<JobName, Refusal>,
  cluster: Cluster,
}

type Event = scripted(Action) | arrival(Message) | timer(Timer)

// Tells the coordinator to resend an attempt's unanswered requests. It's void if the coordinator
// has crashed since it was set.
type Timer { attempt: Attempt, waited: Duration, incarnation: Int }

// A job that has come in, and that the coordinator has yet to see.
type NewJob { systems: List<System>, is_cancelled: Bool = false }

type Simulation {
  script: ProofOnly<List<Line>>,
  agenda: Agenda<Event> = Agenda(),
  network: Network,
  cluster: Cluster,
  down: Set<Node> = Set(),
  incarnation: Int = 0,  // how many times the coordinator has crashed
  unwilling: Set<(JobName, System)> = Set(),
  waiting_jobs: Map<JobName, NewJob> = Map(),  // for the coordinator to restart, in order
  waiting_cancellations: List<JobName> = [],   // likewise
  refusals: Map<JobName, Refusal> = Map(),
  news_due: Int = 0,  // how many of the agenda's events are news
  observations: Deque<Observation> = Deque(),
}
  // A job keeps all of its systems on its way from the script to the coordinator.
  claim every event in @agenda.events() { is_from(event, @script) }
  claim every name, job in @waiting_jobs { has_job(@script, name, job.systems) }
  claim has_scripted_plans(@cluster, @script) and has_scripted_refusals(@refusals, @script)
  claim every method { @script == old @script }
  claim every method {
    @cluster.coordinator.max_attempts == old @cluster.coordinator.max_attempts
  }

// No two of the script's jobs may have the same name.
pub fn run<E>(
  script: [Line],
  seed: Int,
  observe: fn(Duration, Observation) fails E,
  max_attempts: AttemptNumber = 1,
) -> Ending {
  claim if succeeds { result.cluster.coordinator.max_attempts == max_attempts }

  // Each job was accepted or refused on the whole of its line.
  claim if succeeds { has_scripted_plans(result.cluster, script) }
  claim if succeeds { has_scripted_refusals(result.refusals, script) }

  // A job is called off exactly when the script cancels it.
  claim if succeeds {
    every job: JobName {
      result.called_off.has(job) == any line in script { line.action == :cancel(job) }
    }
  }

  var simulation = Simulation {
    script: proof_only(script),
    network: Network(seed),
    cluster: Cluster(max_attempts),
  }

  var jobs = List<JobName>(), called_off = Set<JobName>()
  for line in script {
    invariant simulation.script == script
    invariant simulation.cluster.coordinator.max_attempts == max_attempts

    simulation.schedule(line.at, :scripted(line.action))
    if line.action is :job(name, _) { jobs.push(name) }
    if line.action is :cancel(name) { called_off.add(name) }
  }

  while simulation.agenda.advance() is some(event) {
    invariant simulation.script == script
    invariant simulation.cluster.coordinator.max_attempts == max_attempts

    simulation.handle(event)
    while simulation.observations.pop_front() is some(observation) {
      observe(simulation.agenda.now, observation)
    }
  }

  Ending { jobs, called_off, refusals: simulation.refusals, cluster: simulation.cluster }
}

spec fn has_job(script: [Line], job: Str, systems: [System]) -> Bool {
  any line in script {
    line.action is :job(name, named) and name == job and named == systems
  }
}

spec fn is_from(event: Event, script: [Line]) -> Bool {
  if event is :scripted(:job(job, systems)) { has_job(script, job, systems) } else { true }
}

// Each attempt involves just the systems that its job's line names, and they aren't both holdouts.
spec fn has_scripted_plans(cluster: Cluster, script: [Line]) -> Bool {
  every attempt: Attempt {
    cluster.plan(attempt) is none or any line in script {
      line.action is :job(name, systems)
        and name == attempt.job
        and not has_two_holdouts(systems)
        and every system: System { cluster.involves(attempt, system) == systems.has(system) }
    }
  }
}

// Each refused job's line names both holdouts, or no system.
spec fn has_scripted_refusals(refusals: Map<JobName, Refusal>, script: [Line]) -> Bool {
  every job, _ in refusals {
    any line in script {
      line.action is :job(name, systems)
        and name == job
        and (systems.is_empty() or has_two_holdouts(systems))
    }
  }
}

// News is what could get a stalled job moving again.
fn Event.is_news(self) -> Bool {
  self is :scripted(_) | :arrival(Message { body: :reply(_), .. })
}

fn Simulation.schedule(edit self, wait: Duration, take event: Event) {
  proved require is_from(event, @script)

  if event.is_news() { @news_due += 1 }
  @agenda.add(wait, event)
}

fn Simulation.handle(edit self, event: Event) {
  proved require is_from(event, @script)

  if event.is_news() { @news_due -= 1 }
  match event {
    :scripted(action) => @perform(action)
    :arrival(message) => @deliver(message)
    :timer(timer) => if timer.incarnation == @incarnation { @resend(timer.attempt, timer.waited) }
  }
}

fn Simulation.perform(edit self, action: Action) {
  proved require is_from(:scripted(action), @script)

  match action {
    :job(name, systems) => if @down.has(:coordinator) {
      @waiting_jobs[name] = NewJob { systems }
    } else {
      @submit(name, NewJob { systems })
    }
    :cancel(name) => if @down.has(:coordinator) {
      @waiting_cancellations.push(name)
    } else {
      @send(@cancel(name))
    }
    :decline(job, system) => @unwilling.add((job, system))
    :crash(node) => @crash(node)
    :restart(node) => @restart(node)
    :fault(link, fault) => @network.plan_fault(link, fault)
    :noise(percent) => @network.noise = percent
  }
}

fn Simulation.submit(edit self, name: Str, job: NewJob) {
  proved require has_job(@script, name, job.systems)

  requests = (if job.is_cancelled {
    @cluster.submit_cancelled(name, job.systems)
  } else {
    @cluster.submit(name, job.systems)
  }) catch refusal {
    @refusals[name] = refusal
    @observations.push_back(:refused(name, refusal))
    return
  }

  @launch(Attempt.first(name), requests)
}

fn Simulation.launch(edit self, attempt: Attempt, requests: [Message]) {
  @observations.push_back(:submitted(attempt))
  @send(requests)
  @set_timer(attempt, 0s)
}

// Returns the requests to send. The coordinator has no record of a job that's still waiting, so
// that job carries its own cancellation until it's submitted.
fn Simulation.cancel(edit self, name: Str) -> List<Message> {
  @observations.push_back(:asked_to_cancel(name))
  if edit @waiting_jobs.get(name) is some(job) {
    job.is_cancelled = true
    return []
  }

  @cluster.cancel(name)
}

fn Simulation.crash(edit self, node: Node) {
  if @down.has(node) { return }
  @down.add(node)
  @observations.push_back(:crashed(node))
  if node is :coordinator {
    @cluster.crash_coordinator()
    @incarnation += 1
  }
}

fn Simulation.restart(edit self, node: Node) {
  @crash(node)  // A node that's still running has to go down first.
  @down.swap_remove(node)
  @observations.push_back(:restarted(node))
  if node is :coordinator { @resume_coordinator() }
}

fn Simulation.resume_coordinator(edit self) {
  // Cancellations come first, so that recovery blocks those attempts and doesn't search for their
  // markers. It sends every open attempt's requests, so sending them here would double them.
  for name in replace(edit @waiting_cancellations, []) { _ = @cancel(name) }
  for attempt in @cluster.coordinator.open_attempts() { @resend(attempt, 0s) }
  for name, job in replace(edit @waiting_jobs, Map()) { @submit(name, job) }
}

fn Simulation.send(edit self, messages: [Message]) {
  for message in messages {
    fault = @network.fault_for(message)
    if fault is some(struck) { @observations.push_back(:faulted(message, struck)) }
    for wait in travel_times(fault) { @schedule(wait, :arrival(message)) }
  }
}

fn Simulation.deliver(edit self, message: Message) {
  if @is_receiver_down(message) {
    @observations.push_back(:missed(message))
  } else {
    @observations.push_back(:delivered(message))
    answers = @cluster.deliver(message, not @unwilling.has((message.attempt.job, message.system)))
    if attempt_begun_by(message, answers) is some(next) {
      @launch(next, answers)
    } else {
      @send(answers)
    }
  }
}

// If a reply closes an attempt and the job is tried again, the coordinator answers with the next
// attempt's first requests. There's always at least one, and any other answer is about the
// message's own attempt, so the first answer is enough to tell.
fn attempt_begun_by(message: Message, answers: [Message]) -> Attempt? {
  first = try answers.first()
  if first.attempt == message.attempt { none } else { first.attempt }
}

fn Simulation.is_receiver_down(self, message: Message) -> Bool {
  @down.has(if message.body is :request(_) { :system(message.system) } else { :coordinator })
}

fn Simulation.resend(edit self, attempt: Attempt, waited: Duration) {
  // The attempt's timer is never dropped while the coordinator has a request for a running system.
  claim if not @has_timer(attempt) and @cluster.coordinator.progress(attempt) is some(now) {
    every system: System {
      now.phase.request_for(now.plan, system) is none or @down.has(:system(system))
    }
  }

  if @cluster.outcome(attempt) is not none { return }
  requests = @cluster.time_out(attempt, waited)
  @send(requests)

  // A real coordinator would go on asking a system that never comes back, but a run has to end.
  is_hopeless =
    @news_due == 0 and waited >= patience and requests.all(request => @is_receiver_down(request))
  if not is_hopeless { @set_timer(attempt, waited) }
}

fn Simulation.set_timer(edit self, attempt: Attempt, waited: Duration) {
  wait = resend_wait(waited)
  @schedule(wait, :timer(Timer { attempt, waited: waited + wait, incarnation: @incarnation }))
}

spec fn Simulation.has_timer(self, attempt: Attempt) -> Bool {
  any event in @agenda.events() {
    event is :timer(timer) and timer.attempt == attempt and timer.incarnation == @incarnation
  }
}

// The waits grow with the attempt's age, so that a long outage costs few messages.
fn resend_wait(waited: Duration) -> Duration {
  claim if waited <= 1s { result == 100ms } else { waited / 10 - 1ms < result <= waited / 10 }

  max(shortest_resend_wait, Duration.from_ms(waited.ms() / 10))
}
