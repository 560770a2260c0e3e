// A slow, plain simulator, written from README.md and NOTES.md. It drives the real Cluster, but has
// its own clock, network and timers. It has no noise, and never judges that a job is hopeless.
import ./cluster { Cluster }
import ./messages { Attempt, AttemptNumber, JobName, Message }
import ./network { Fault, Link }
import ./plans { System }
import ./scripts { Action, Line, Node }
import ./simulation { Observation }

pub type Trace = List<(Duration, Observation)>

type Pending = arrival(Message) | round(Attempt, since: Duration, number: Int)

type Office {
  round_limit: Int,
  max_attempts: AttemptNumber,
  now: Duration = 0s,
  cluster: Cluster,
  down: List<Node> = [],
  declines: List<(JobName, System)> = [],
  faults: List<(Link, Fault)> = [],
  new_jobs: List<(JobName, List<System>)> = [],
  cancels_waiting: List<JobName> = [],
  cancels_taken: List<JobName> = [],
  pending: List<(Duration, Pending)> = [],
  trace: Trace = [],
}

pub fn trace_of(script: [Line], max_attempts: AttemptNumber) -> Trace {
  // 200 rounds take two years, and each of the script's lines could spoil one more.
  var office = Office {
    round_limit: 200 + script.size,
    max_attempts,
    cluster: Cluster(max_attempts),
  }

  for line in script.sorted_by(line => line.at) {
    while office.pending.any(((at, _)) => at < line.at) { office.step() }
    office.now = line.at
    office.perform(line.action)
    office.submit_new_jobs()
  }

  while not office.pending.is_empty() { office.step() }
  office.trace
}

fn Office.step(edit self) {
  earliest = @pending.find_min_by(((at, _)) => at) else panic("nothing is pending")
  (at, next) = @pending.remove(earliest)
  @now = at
  match next {
    :arrival(message) => @arrive(message)
    :round(attempt, since, number) => @ask_again(attempt, since, number)
  }
}

fn Office.perform(edit self, action: Action) {
  match action {
    :job(job, systems) => @new_jobs.push((job, systems))
    :decline(job, system) => @declines.push((job, system))
    :cancel(job) => {
      @cancels_waiting.push(job)
      for request in @take_cancels() { @send(request) }
    }
    :fault(link, fault) => @faults.push((link, fault))
    :noise(_) => panic("the plain simulator has no noise")
    :crash(node) => @stop(node)
    :restart(node) => {
      @stop(node)
      @down.retain(other => other != node)
      @note(:restarted(node))
      if node is :coordinator {
        _ = @take_cancels()
        for attempt in @cluster.coordinator.open_attempts() { @ask_again(attempt, @now, 0) }
      }
    }
  }
}

fn Office.stop(edit self, node: Node) {
  if not @down.has(node) { @note(:crashed(node)) }
  @down.push(node)
  if node is :coordinator {
    @cluster.crash_coordinator()
    @pending.retain(((_, next)) => next is :arrival(_))
  }
}

fn Office.take_cancels(edit self) -> List<Message> {
  var requests = List<Message>()
  while not @down.has(:coordinator) and not @cancels_waiting.is_empty() {
    job = @cancels_waiting.remove(0)
    @note(:asked_to_cancel(job))
    @cancels_taken.push(job)
    requests.append(@cluster.cancel(job))
  }

  requests
}

fn Office.submit_new_jobs(edit self) {
  while not @down.has(:coordinator) and not @new_jobs.is_empty() {
    (job, systems) = @new_jobs.remove(0)
    requests = (if @cancels_taken.has(job) {
      @cluster.submit_cancelled(job, systems)
    } else {
      @cluster.submit(job, systems)
    }) catch refusal {
      @note(:refused(job, refusal))
      continue
    }

    @begin(Attempt.first(job), requests)
  }
}

fn Office.begin(edit self, attempt: Attempt, requests: [Message]) {
  @note(:submitted(attempt))
  for request in requests { @send(request) }
  @pending.push((@now + 100ms, :round(attempt, @now, 1)))
}

fn Office.ask_again(edit self, attempt: Attempt, since: Duration, round: Int) {
  if @cluster.outcome(attempt) is not none or round > @round_limit { return }
  waited = @now - since
  for request in @cluster.time_out(attempt, waited) { @send(request) }
  wait = if waited < 1s { 100ms } else { (waited / 10).round_down(1ms) }
  @pending.push((@now + wait, :round(attempt, since, round + 1)))
}

fn Office.send(edit self, message: Message) {
  link: Link = if message.body is :request(_) { :to(message.system) } else { :from(message.system) }
  var due = @now + 10ms
  if @faults.find_where(((faulty, _)) => faulty == link) is some(index) {
    (_, fault) = @faults.remove(index)
    @note(:faulted(message, fault))
    if fault is :lose { return }
    if fault is :repeat(_) { @pending.push((due, :arrival(message))) }
    if fault is :delay(wait) | :repeat(wait) { due += wait }
  }

  @pending.push((due, :arrival(message)))
}

fn Office.arrive(edit self, message: Message) {
  receiver: Node = if message.body is :reply(_) { :coordinator } else { :system(message.system) }
  if @down.has(receiver) {
    @note(:missed(message))
    return
  }

  @note(:delivered(message))
  is_willing = not @declines.has((message.attempt.job, message.system))
  attempt = message.attempt
  was_open = @cluster.outcome(attempt) is none
  answers = @cluster.deliver(message, is_willing)
  is_tried_again = was_open
    and @cluster.outcome(attempt) == :abort
    and @cluster.marker(attempt) is not some(:abort(:declined(_)))
    and not @cancels_taken.has(attempt.job)
    and attempt.number != @max_attempts
  if is_tried_again {
    @begin(Attempt { ..attempt, number: attempt.number + 1 }, answers)
  } else {
    for answer in answers { @send(answer) }
  }
}

fn Office.note(edit self, take observation: Observation) { @trace.push((@now, observation)) }
