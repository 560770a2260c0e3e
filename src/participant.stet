// The rules that each of the office's systems follows, as a job's preparer or as its keeper.
import ./messages { Attempt, Marker, Outcome, Reply, Request }
import ./plans { System }

// What has become of a system's share of one attempt. In the invoicing package, that's the invoice.
pub type Work = untouched | prepared | declined | committed | aborted

// All that a system has saved about an attempt. It's written in one local transaction.
pub data Record { work: Work = :untouched, marker: Marker? = none }

// A system saves before it replies, and keeps nothing in memory, so a crash loses only messages.
pub type Participant { pub readonly system: System, records: Map<Attempt, Record> }

pub fn Participant.new(system: System) -> Participant { Participant { system, records: Map() } }

pub fn Participant.record(self, attempt: Attempt) -> Record { @records.get(attempt) else Record {} }

// `is_willing` is the system's own verdict on the attempt, such as whether there's enough gold. It
// may differ each time that a request is repeated, and only the first verdict counts.
pub fn Participant.receive(
  edit self,
  attempt: Attempt,
  request: Request,
  is_willing: Bool,
) -> Reply {
  claim @record(attempt) == (old self).record(attempt).after(@system, request, is_willing)
  claim result == @record(attempt).reply_to(request)
  claim every other: Attempt {
    other == attempt or @record(other) == (old self).record(other)
  }

  record = @record(attempt).after(@system, request, is_willing)
  @records[attempt] = record
  record.reply_to(request)
}

pub fn Record.after(self, system: System, request: Request, is_willing: Bool) -> Record {
  // A marker is never replaced, and an invoice that arrives after it changes nothing.
  claim if @marker is not none { result.marker == @marker }
  claim if @marker is not none and request is :commit_now { result == self }

  match request {
    :prepare if @work is :untouched => Record {
      ..self,
      work: if is_willing { :prepared } else { :declined },
    }
    // An abort is saved even for untouched work, so that a late `prepare` can't leave it in doubt.
    :finish(outcome) => Record { ..self, work: finished_work(outcome) }
    // A keeper that declines saves an abort marker, or a second copy of the request could commit.
    :commit_now if @marker is none =>
      decided(if is_willing { :commit } else { :abort(:declined(system)) })
    :block(reason) if @marker is none => decided(:abort(reason))
    :prepare | :commit_now | :block(_) | :search => self
  }
}

pub fn Record.reply_to(self, request: Request) -> Reply {
  match request {
    :prepare => if @work is :prepared | :committed { :promised } else { :declined }
    :finish(_) => :finished
    :commit_now | :search | :block(_) => if @marker is some(marker) {
      :marker(marker)
    } else {
      :no_marker
    }
  }
}

pub table finished_work(outcome: Outcome) -> Work {
  :commit => :committed
  :abort  => :aborted
}

fn decided(marker: Marker) -> Record { Record { work: finished_work(marker.outcome()), marker } }
