// The lines that `--trace` prints.
import ./messages { Attempt, Body, Message }
import ./network { Fault, Link }
import ./report { describe_refusal }
import ./simulation { Observation }

pub fn line(at: Duration, observation: Observation) -> Text {
  description: Text = match observation {
    :submitted(attempt) => "{describe_attempt(attempt)} is submitted"
    :refused(job, refusal) => describe_refusal(job, refusal)
    :asked_to_cancel(job) => "coordinator is asked to cancel {job}"
    :crashed(node) => "{node.label()} crashes"
    :restarted(node) => "{node.label()} restarts"
    :faulted(message, fault) => "{describe_message(message)} ({describe_fault(fault)})"
    :delivered(message) => describe_message(message)
    :missed(message) => "{describe_message(message)} (receiver is down)"
  }

  "{"{at}".pad_start(7)}  {description}"
}

fn describe_attempt(attempt: Attempt) -> Text {
  if attempt.number == 1 { attempt.job } else { "{attempt.job} (attempt {attempt.number})" }
}

fn describe_message(message: Message) -> Text {
  route = match Link.of(message) {
    :to(system) => "coordinator -> {system.name}"
    :from(system) => "coordinator <- {system.name}"
  }

  "{route.pad_end(24)}  {describe_attempt(message.attempt)}: {describe_body(message.body)}"
}

table describe_body(body: Body) -> Str {
  :request(:prepare)         => "prepare"
  :request(:finish(:commit)) => "commit"
  :request(:finish(:abort))  => "abort"
  :request(:commit_now)      => "commit with a marker"
  :request(:search)          => "search for a marker"
  :request(:block(_))        => "block late attempts"
  :reply(:promised)          => "promised"
  :reply(:declined)          => "declined"
  :reply(:finished)          => "finished"
  :reply(:marker(:commit))   => "the marker says commit"
  :reply(:marker(:abort(_))) => "the marker says abort"
  :reply(:no_marker)         => "no marker"
}

fn describe_fault(fault: Fault) -> Text {
  match fault {
    :lose => "lost"
    :delay(wait) => "delayed by {wait}"
    :repeat(wait) => "will come twice, {wait} apart"
  }
}
