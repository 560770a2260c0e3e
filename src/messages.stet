// What the coordinator and the systems say to each other. The systems never talk among themselves.
import ./plans { System, SystemSet }

pub type JobName = Text

pub type AttemptNumber = Int where 1 <= it <= 100

// The key of all that's saved or sent, so that one attempt can't be taken for another.
pub data Attempt { job: JobName, number: AttemptNumber }

pub fn Attempt.first(job: Str) -> Attempt { Attempt { job, number: 1 } }

pub spec fn Attempt.is_before(self, other: Attempt) -> Bool {
  @job == other.job and @number < other.number
}

pub spec fn Attempt.is_just_before(self, other: Attempt) -> Bool {
  @job == other.job and @number + 1 == other.number
}

pub type Outcome = commit | abort

pub type Reason = declined(System) | timed_out(SystemSet) | coordinator_crashed | cancelled

pub type Marker = commit | abort(Reason)

pub fn Marker.outcome(self) -> Outcome {
  if self is :commit { :commit } else { :abort }
}

pub type Request =
  | prepare          // Asks a preparer to promise that it can commit.
  | finish(Outcome)  // Tells a preparer what the marker says.
  | commit_now       // Asks the keeper to save its work, such as an invoice, and a commit marker.
  | search           // Asks the keeper for its marker.
  | block(Reason)    // Asks the keeper to save an abort marker, unless it has a marker already.

pub type Reply = promised | declined | finished | marker(Marker) | no_marker

pub type Body = request(Request) | reply(Reply)

// A request goes from the coordinator to `system`, and a reply goes the other way.
pub data Message { attempt: Attempt, system: System, body: Body }
