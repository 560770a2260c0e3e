// All of the nodes, and every step that a network or a crash can make them take. There's no clock
// here: a message that has been sent may be delivered at any later step, any number of times, or
// never. Each step returns the messages that it sends.
import ./coordinator { Coordinator }
import ./messages { Message }
import ./participant { Participant, Record }
import ./plans { System }

pub type Cluster {
  pub readonly coordinator: Coordinator,
  participants: List<Participant>,
  sent: Set<Message>,
} where participants.size == System.all.size

pub fn Cluster.new() -> Cluster {
  Cluster {
    coordinator: Coordinator(),
    participants: List.filled(System.all.size, Participant()),
    sent: Set(),
  }
}

pub fn Cluster.record(self, job: Str, system: System) -> Record {
  @participants[Int(system)].record(job)
}

pub fn Cluster.submit(edit self, job: Str, systems: [System]) -> List<Message> {
  requests = @coordinator.submit(job, systems)
  @sent.extend(requests)
  requests
}

// `is_willing` is the verdict of the system that gets the message, if it has to give one.
pub fn Cluster.deliver(edit self, message: Message, is_willing: Bool) -> List<Message> {
  require @sent.has(message)  // The network doesn't forge or damage messages.

  Message { job, system, body } = message
  answers: List<Message> = match body {
    :request(request) => {
      reply = @participants[Int(system)].receive(job, request, is_willing)
      [Message { job, system, body: :reply(reply) }]
    }
    :reply(reply) => @coordinator.receive(job, system, reply)
  }

  @sent.extend(answers)
  answers
}

pub fn Cluster.time_out(edit self, job: Str, waited: Duration) -> List<Message> {
  requests = @coordinator.time_out(job, waited)
  @sent.extend(requests)
  requests
}

pub fn Cluster.crash_coordinator(edit self) { @coordinator.crash() }
