# holdout

A commit coordinator for a jeweler's back office, on a simulated network. The `gold` and `workshop`
systems can prepare, which is to promise to commit later. The old `invoicing` and `hallmarks` systems
are *holdouts*, which can only commit at once. A job may involve one holdout, and is refused if it
involves two.

1. The coordinator has the job's other systems prepare.
2. The holdout saves the invoice together with a commit marker. That's the decision.
3. The coordinator tells the others what the marker says.

After a crash, the coordinator searches for each open job's marker. A missing marker isn't enough to
abort, since the invoice may still be on its way. So it *blocks* the job, by having the holdout save
an abort marker. The first marker to be saved wins, and everyone follows it. In a job with no
holdout, the last system that it names keeps the marker.

## Running it

Build it with `stet build`, which writes tmp/main.

    $ tmp/main run examples/bad-day.txt
    job     outcome    marker               gold       workshop   invoicing  hallmarks
    ring    committed  commit in invoicing  committed  committed  committed  -
    brooch  aborted    abort in invoicing   aborted    aborted    aborted    -
    chain   aborted    abort in invoicing   aborted    aborted    aborted    -
    tiara   refused    none                 -          -          -          -
    repair  committed  commit in workshop   committed  committed  -          -
    locket  committed  commit in invoicing  committed  committed  committed  -

    tiara is refused: neither invoicing nor hallmarks can prepare
    6 jobs: 3 committed, 2 aborted, 1 refused

To watch a late invoice being turned away, message by message, or to try a random day:

    tmp/main run --trace examples/late-invoice.txt
    tmp/main generate --jobs 50 --seed 7 | tmp/main run --seed 7

A script has a line for each thing that happens. A message takes 10ms.

| Line | What happens at that time |
|-|-|
| `0s job ring gold workshop invoicing` | A job named ring comes in, for these systems. |
| `0s decline ring gold` | From now on gold turns the job down, unless it has already agreed. |
| `2s cancel ring` | The customer calls the job off. See [Cancelling a job](#cancelling-a-job). |
| `25ms crash coordinator` | The coordinator or a system goes down. It keeps only what it has saved. |
| `1s restart coordinator` | It comes back. If it was running, it crashes first. |
| `0s lose to gold` | The next message `to` or `from` this system is lost. |
| `0s delay to invoicing 300ms` | The next one arrives this much later. |
| `0s repeat from workshop 2s` | The next one arrives twice, this far apart. |
| `0s noise 20%` | From now on this share of messages is lost, delayed or repeated, as `--seed` chooses. |

`#` begins a comment only where a word would begin: at the start of a line, also after a byte order
mark, or after any kind of space. Anywhere else it's part of its word. So a job may be named
`order#12`, but a name can't begin with `#`, and `invoicing#old` is an unknown system.

A script is invalid if a job has the same name as another job, or as one of the four systems, which is
what happens when its line leaves the name out. Names are the same if they're equal once Unicode's
default ignorable characters, such as U+200B, are dropped and the rest is put in normal form NFC.
Nothing else makes them the same: `Gold` is a good name, `Ring` and `ring` are two jobs, and so are
names that look alike but have letters from different alphabets. A name is printed as it was written,
and a `cancel` or a `decline` has to spell it byte for byte.

The simulated clock stops at about 36,000 years. A longer time in a script is invalid, but a run that
outlasts the clock isn't refused. Whatever is due later happens at that last moment, in the order that
it was scheduled. The systems still agree, but an invoice can then beat a block that was due before it.

A job ends as `committed`, `aborted` or `refused`. If a node that it needs is never restarted, it's
left `committing` or `aborting` (it has a marker), `undecided` (it has none) or `not started`, and
the exit code is 1. The code is 2 for a bad script or command line, and 3 if output was lost, or
141 if that's because a pipe was closed.

**Promises can be held well after an outage ends.** The wait before the coordinator repeats a request
grows with no limit, so after a long outage they may be held up to a tenth as long again: almost three
more days after four weeks. Restarting the coordinator makes it ask at once.

## Trying again

`run --attempts N` gives each job up to N attempts, from 1 to 100, and says why any of them aborted.

    $ tmp/main run --attempts 3 examples/bad-day.txt
    job     outcome    attempts  marker               gold       workshop   invoicing  hallmarks
    ring    committed  1         commit in invoicing  committed  committed  committed  -
    brooch  committed  2         commit in invoicing  committed  committed  committed  -
    chain   aborted    1         abort in invoicing   aborted    aborted    aborted    -
    tiara   refused    0         none                 -          -          -          -
    repair  committed  1         commit in workshop   committed  committed  -          -
    locket  committed  1         commit in invoicing  committed  committed  committed  -

    tiara is refused: neither invoicing nor hallmarks can prepare
    brooch aborted on attempt 1: the coordinator crashed
    chain aborted on attempt 1: declined by gold
    6 jobs: 4 committed, 1 aborted, 1 refused

Each attempt follows the steps above from the start, with its own promises, marker, timer and second
of patience. A `decline` applies to every attempt, so a system that agreed to one may decline the next.
An abort marker is saved with one of these reasons:

| Reason | What happened | Tried again? |
|-|-|-|
| `declined by gold` | The system that keeps the marker declined, or this was the first decline that the coordinator heard while preparing. | No |
| `timed out waiting for gold and workshop` | The coordinator gave up while it was waiting for these systems. | Yes |
| `the coordinator crashed` | The search after a restart found no marker. | Yes |
| `cancelled` | The customer called the job off. | No |

The next attempt begins once the coordinator has heard from all of the job's systems that the last one
is aborted, unless the job has had N or is cancelled. Until then the job is `retrying` and not
`aborting`, so don't enter it again by hand. That's unfinished, so the exit code is 1.

A job's row shows its latest attempt, and `attempts` is how many were begun, so 0 if it's refused or not
started. In the trace, an attempt after the first goes by a name such as `brooch (attempt 2)`.

## Cancelling a job

On a line such as `2s cancel ring`, the coordinator saves the cancellation and blocks the job at once.
The job ends as `aborted`, its promises are released, and it gets no further attempt, so one that was
`retrying` becomes `aborting`. The reason is `cancelled`, even after a crash, unless the attempt was
already being aborted for another. The trace shows `coordinator is asked to cancel ring`.

**A cancellation can come too late.** If the invoice is saved before the block reaches its system, the
job commits everywhere, even though it hadn't finished. There's no credit note, and the exit code is
as usual, but a line directly above the totals warns of it, and names the system that keeps the marker:

    ring was cancelled too late to stop its commit in invoicing

A job gets one such line exactly when the script has a `cancel` for it and its row is `committed` or
`committing`, even if it had already finished or the `cancel` is still waiting for the coordinator.
The lines are in the order of the rows.

- Cancelling a job that has finished or is refused, or cancelling twice, changes nothing in any node.
- While the coordinator is down, a cancellation waits. It takes effect at the restart, before anything
  is sent for that job. A job that was itself waiting is then refused as usual, or has one attempt, for
  which no system is asked to prepare or commit.
- A `cancel` makes the script invalid unless it names exactly one job, and happens after that job's line.

## What's proved

### Of the nodes

These hold of the nodes' own code, for any number of jobs and any limit on attempts, however messages
are lost, delayed, reordered or repeated, and whenever the coordinator crashes, times out or takes a
cancellation. To *close* an attempt is to record that all of its systems have finished it.

Here a job is *cancelled* if the coordinator has saved it as cancelled. It's proved that taking a
cancellation does that to an open job. That nothing else does, such as a crash, is only tested.

Of each job:

- No job is done twice. At most one of its attempts ever commits, in any system, and no two of them
  hold promises at once.
- The next attempt begins, with the same systems, exactly when the coordinator closes an aborted one
  that wasn't cancelled and whose marker doesn't say `declined`, and the limit allows it. No crash loses
  it or resets the count.
- No job can get stuck. Whatever has happened, once its requests are answered and the coordinator stays
  up, an accepted job commits, or is declined or cancelled, or has had exactly as many attempts as are
  allowed.
- Once the coordinator has taken a cancellation, the job is never tried again, whatever crashes. The
  coordinator asks nobody to prepare or invoice it, so it can commit only by an invoice already sent.
- A cancelled job can't get stuck either. Once it's closed, whether it aborted or committed, no system
  holds a promise for it.
- Cancelling changes nothing if the job is closed, already cancelled or was never accepted.
- A message changes nothing in another attempt, except that it may begin the next.
- A job is refused exactly when it has both holdouts or no system, and then no node changes and
  nothing is sent.

Of each attempt:

- No attempt is committed in one system and aborted or declined in another.
- Nothing is committed unless the attempt's commit marker exists. Once it does, the holdout has
  committed, and each of the job's other systems has committed or is still holding its promise to.
- An attempt has at most one marker. A holdout never prepares, and has committed exactly when it holds
  the commit marker itself.
- Nothing is aborted until an abort marker exists, and from then on its invoice can't be saved.
- A marker, its reason, a commit and an abort are never undone.
- A marker says `declined by` only a system that was unwilling, and `cancelled` only if the attempt was.
  When the coordinator times out, it names just the systems that it was still asking.
- The coordinator blocks a cancelled attempt with the reason `cancelled`, unless it was blocking it for
  another reason when it took the cancellation. No later crash changes the reason. The rest of choosing
  and passing on a reason is only tested.
- A system that's asked while it's unwilling doesn't take the attempt on, and none takes back a promise
  or a decline.
- No attempt is aborted unless it was cancelled, or a system was unwilling to take it on, or the
  coordinator crashed or had waited a second for it. That the simulator passes on the right
  cancellations, verdicts and times is only tested.
- When the coordinator closes an attempt, each of its systems has done what the marker says, and no
  other system has any work or marker for it.
- After a crash, a closed attempt stays closed. Every other that was begun is on the coordinator's list
  to recover, and goes back to searching for its marker, or to blocking if it's cancelled.
- The coordinator sends no invoice for an attempt that it has given up on, or began before a crash.
- The coordinator has a request to send for each open attempt, and closes it after at most five answers
  that it's waiting for, if it doesn't crash again meanwhile. No timeout or late message sets it back.

The model takes for granted that each save is atomic and survives a crash, and that a system saves
before it replies, so that its crash only loses messages. That a delivered message was really sent,
and that a job's name is new, are checked at run time.

### Of the command

| Proved | Where the proof stops, and tests take over |
|-|-|
| If a script is read, each of its `job` lines gives a job with the line's whole name and exactly its systems, however many and in whatever order. A line's words are kept whole, up to the first that begins with `#`. | Splitting a line at its spaces, which a library does. Reading times and the other kinds of line, and that a valid script is read at all. |
| No script that's read has two jobs with the same name, or a job with a system's name. `run` plays no script but the one that it read. | The function that drops a name's ignorable characters and puts it in NFC, which the claims share with the code. Which message and line number a bad script gets. |
| Each job that a run accepts involves exactly the systems that its line names, and never both holdouts. Each that it refuses names both holdouts, or no system. | That every job does reach the coordinator once that's up. |
| Each row's outcome, count, marker and cells are true of the systems' own records of the job's latest attempt. So `committed` means committed in all of the job's systems, `aborted` that it's committed nowhere in any attempt and will never be tried again, and `refused` that no system has saved anything. src/meanings.stet defines each word. | Passing the script's jobs to the table, and telling `refused` from `not started`. The header, the layout, the refusals, reasons and totals below the table, and printing it. |
| A job gets a warning exactly when the script cancels it and its row is `committed` or `committing`. So no system has committed a cancelled job, in any attempt, without one. It names the system that has the commit marker, and the warnings come just above the totals, in the order of the rows. | Passing the script's jobs and the run's result to the report, and printing it. That no other part of the report prints a warning. |
| `run` hands the simulator the whole script that it read, and the limit on attempts. It gives 0 exactly when that was played and every job was closed or refused, unless output is lost. Then no system is left holding a promise for those jobs. | Reading the options. The list of jobs and refusals, which the simulator keeps. Passing that code on as the exit code, and the other codes. |
| When an attempt's timer goes off, it's set again if the coordinator has any request for a system that's up. | Setting the first timer, ignoring those from before a crash, sending the requests, and waiting for restarts and late replies. So it's only tested that a whole run never ends too soon, and that it ends at all. |
| The wait before a request is repeated is worked out as 100ms, or a tenth of the time waited so far if that's longer, to within a millisecond. | That the timers keep to it. |

## What's only tested

- A run ends only when nothing more can be done. Unless the coordinator is left down, a job whose
  systems are all up has finished, and only a keeper that's down leaves a running system waiting. The
  tests generate overlapping jobs, crashes with and without restarts, faults and noise.
- Each abort marker's reason fits what the script and the trace show.
- With no faults, an accepted job commits unless it's declined or cancelled.
- Each `cancel` reaches the coordinator, at once or first thing at its restart.
- The simulated clock, network and timers. Runs with no noise are compared, event for event, with the
  plain simulator in src/plain_simulation.tests.
- The rest of reading scripts, generating them, and printing the trace.
- A script in test/ runs 100,000 jobs. A million took 13 seconds and 1.5 GB, or 19 seconds and 1.7 GB
  with `--attempts 100`. Cancelling every job costs about the same as a plain run. A run is far slower
  if any system stays down while the coordinator keeps restarting, since each restart asks about every
  open job again. With invoicing down, 2,000 jobs and 600 restarts make about 5 million events.

## Where things are

| In src/ | What it has |
|-|-|
| plans, messages | The systems, their parts in a job, and what they say |
| participant | A system's rules |
| phases, coordinator | The coordinator's rules, and its disk and memory |
| cluster, guarantees, safety, liveness | All the nodes together, what's proved of them, and why it holds |
| simulation, agenda, network | Time, crashes and faults |
| main, scripts, generator, report, meanings, narration | The command, its input and its output |
