// Decides what happens to each message on its way between the coordinator and a system.
import random
import ./messages { Message }
import ./plans { System }

const latency = 10ms

// This is longer than the coordinator's patience, so that noise can make an invoice late.
const longest_random_delay = 2s

// The coordinator is at the other end of every link.
pub type Link = to(System) | from(System)

pub type Fault = lose | delay(Duration) | repeat(Duration)

pub type Percent = Int where 0 <= it <= 100

pub type Network {
  pub noise: Percent = 0,  // the share of messages that meet a random fault
  planned: Map<Link, Deque<Fault>>,
  rng: random.Rng,
}

pub fn Network.new(seed: Int) -> Network { Network { planned: Map(), rng: random.new(seed) } }

// Each planned fault strikes one message, in the order that they were planned.
pub fn Network.plan_fault(edit self, link: Link, fault: Fault) {
  @planned.get_or_insert(link, Deque()).push_back(fault)
}

pub fn Network.fault_for(edit self, message: Message) -> Fault? {
  if edit @planned.get(Link.of(message)) is some(faults) and faults.pop_front() is some(fault) {
    return fault
  }

  if @rng.below(100) >= @noise { return none }

  wait = Duration.from_ms(@rng.between(1, longest_random_delay.ms()))
  @rng.choice([Fault.lose, :delay(wait), :repeat(wait)])
}

pub fn Link.of(message: Message) -> Link {
  match message.body {
    :request(_) => :to(message.system)
    :reply(_) => :from(message.system)
  }
}

// How long each copy of a message takes to arrive.
pub fn travel_times(fault: Fault?) -> List<Duration> {
  match fault {
    none => [latency]
    some(:lose) => []
    some(:delay(wait)) => [latency + wait]
    some(:repeat(wait)) => [latency, latency + wait]
  }
}
