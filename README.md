# holdout

A jeweler's back office records its work in several systems, and they have to agree. A *job* is one
piece of that work, such as making a ring, which may need gold from the stock, time in the workshop and
an invoice. Either all of the job's systems *commit* it, which is to save it for good, or they all
*abort* it. Otherwise a customer could be billed for a ring that nobody makes.

This program has a *coordinator* that keeps the systems in agreement, and it plays them all on a
simulated network. You give it a script of jobs, crashes and lost messages, and it prints what became
of each job.

## How a job is decided

The `gold` and `workshop` systems can *prepare*, which is to promise to commit later. The old
`invoicing` package and the old `hallmarks` register are *holdouts*, which can only commit at once.
A job may involve one holdout, and is refused if it involves both.

One of a job's systems is its *keeper*, which saves the decision in a record called a *marker*. The
keeper is the job's holdout or, if it has none, the last system that it names. This page calls the
keeper's share of the job the *invoice*, whichever system that is.

1. The coordinator has the job's other systems prepare.
2. The keeper saves the invoice together with a commit marker. That's the decision.
3. The coordinator tells the others what the marker says.

After a crash, the coordinator searches for each unfinished job's marker. A missing marker isn't enough
to abort, since the invoice may still be on its way. So it *blocks* the job, by having the keeper save
an abort marker. Both markers have the same unique key, so only the first can be saved, and everyone
follows it. The coordinator also blocks a job that a system declines to prepare, or that's still
undecided after a second.

## Running it

Build it with `stet build`, which writes tmp/main. Then give `run` a script, in a file or on standard
input:

    $ cat examples/bad-day.txt
    # The coordinator crashes just after the ring's invoice is saved, and before the brooch's is sent.
    0s     job ring gold workshop invoicing
    20ms   job brooch gold workshop invoicing
    35ms   crash coordinator
    200ms  restart coordinator

    # There isn't enough gold for the chain.
    1s     decline chain gold
    1s     job chain gold workshop invoicing

    # The tiara needs both of the old systems, and the repair needs neither.
    2s     job tiara gold invoicing hallmarks
    2s     job repair gold workshop

    # The locket's invoice is saved, but the reply is lost and the package is down for a minute.
    3s     job locket gold workshop invoicing
    3s     lose from invoicing
    3.05s  crash invoicing
    63s    restart invoicing

    $ tmp/main run examples/bad-day.txt
    job     outcome    marker               gold       workshop   invoicing  hallmarks
    ring    committed  commit in invoicing  committed  committed  committed  -
    brooch  aborted    abort in invoicing   aborted    aborted    aborted    -
    chain   aborted    abort in invoicing   aborted    aborted    aborted    -
    tiara   refused    none                 -          -          -          -
    repair  committed  commit in workshop   committed  committed  -          -
    locket  committed  commit in invoicing  committed  committed  committed  -

    tiara is refused: neither invoicing nor hallmarks can prepare
    6 jobs: 3 committed, 2 aborted, 1 refused

Each row shows a job's outcome, its marker and which system has it, and what each system has saved.
A `-` means that the system has no part in the job, or that the job was never begun.

To watch a late invoice being turned away, message by message, or to try a random day, run these:

    tmp/main run --trace examples/late-invoice.txt
    tmp/main generate --jobs 50 --seed 7 | tmp/main run --seed 7

### Outcomes

| Outcome | Is it finished? | What it means |
|-|-|-|
| `committed` | Yes | All of the job's systems have committed it. |
| `aborted` | Yes | No system has committed it, and it will never be tried again. |
| `refused` | Yes | It names both holdouts, or no system, so nothing was changed. |
| `committing` | No | It has a commit marker, so it can only commit. |
| `aborting` | No | It has an abort marker, and won't be tried again. |
| `retrying` | No | It has an abort marker, and is due to be [tried again](#trying-again). |
| `undecided` | No | It was begun, but has no marker. |
| `not started` | No | It's still waiting for the coordinator to restart. |

A job is left unfinished if a *node* that it needs, which is the coordinator or a system, is never
restarted. It stays `committing`, `aborting` or `retrying` until the coordinator has heard from all of
its systems, even if they have all finished it.

The exit code is 0 if every job is finished, and 1 if not. It's 2 for a bad script or command line,
and 3 if output was lost, or 141 if that's because a pipe was closed.

## Writing a script

A script has a line for each thing that happens. A message takes 10ms.

| Line | What happens at that time |
|-|-|
| `0s job ring gold workshop invoicing` | A job named ring comes in, for these systems. |
| `0s decline ring gold` | From now on gold turns the job down, unless it has already agreed. |
| `2s cancel ring` | The customer calls the job off. See [Cancelling a job](#cancelling-a-job). |
| `25ms crash coordinator` | The coordinator or a system goes down. It keeps only what it has saved. |
| `1s restart coordinator` | It comes back. If it was running, it crashes first. |
| `0s lose to gold` | The next message `to` or `from` this system is lost. |
| `0s delay to invoicing 300ms` | The next one arrives this much later. |
| `0s repeat from workshop 2s` | The next one arrives twice, this far apart. |
| `0s noise 20%` | From now on this share of messages is lost, delayed or repeated, as `--seed` chooses. |

`#` begins a comment only where a word would begin: at the start of a line, also after a byte order
mark, or after any kind of space. Anywhere else it's part of its word. So a job may be named
`order#12`, but a name can't begin with `#`, and `invoicing#old` is an unknown system.

A script is invalid if a job has the same name as another job, or as one of the four systems, which is
what happens when its line leaves the name out. Names are the same if they're equal once Unicode's
default ignorable characters, such as U+200B, are dropped and the rest is put in normal form NFC.
Nothing else makes them the same: `Gold` is a good name, `Ring` and `ring` are two jobs, and so are
names that look alike but have letters from different alphabets. A name is printed as it was written,
and a `cancel` or a `decline` has to spell it byte for byte.

## Trying again

`run --attempts N` gives each job up to N attempts, from 1 to 100, and says why any of them aborted.

    $ tmp/main run --attempts 3 examples/bad-day.txt
    job     outcome    attempts  marker               gold       workshop   invoicing  hallmarks
    ring    committed  1         commit in invoicing  committed  committed  committed  -
    brooch  committed  2         commit in invoicing  committed  committed  committed  -
    chain   aborted    1         abort in invoicing   aborted    aborted    aborted    -
    tiara   refused    0         none                 -          -          -          -
    repair  committed  1         commit in workshop   committed  committed  -          -
    locket  committed  1         commit in invoicing  committed  committed  committed  -

    tiara is refused: neither invoicing nor hallmarks can prepare
    brooch aborted on attempt 1: the coordinator crashed
    chain aborted on attempt 1: declined by gold
    6 jobs: 4 committed, 1 aborted, 1 refused

Each attempt follows the steps above from the start, with its own promises, marker, timer and second
of patience. A `decline` applies to every attempt, so a system that agreed to one may decline the next.
An abort marker is saved with one of these reasons:

| Reason | What happened | Tried again? |
|-|-|-|
| `declined by gold` | The keeper declined, or this was the first decline that the coordinator heard while preparing. | No |
| `timed out waiting for gold and workshop` | The coordinator gave up while it was waiting for these systems. | Yes |
| `the coordinator crashed` | The search after a restart found no marker. | Yes |
| `cancelled` | The customer called the job off. | No |

The next attempt begins once the coordinator has heard from all of the job's systems that the last one
is aborted, unless the job has had N or is cancelled. Until then the job is `retrying` and not
`aborting`, so don't enter it again by hand. That's unfinished, so the exit code is 1.

A job's row shows its latest attempt, and `attempts` is how many were begun, so 0 if it's refused or not
started. In the trace, an attempt after the first goes by a name such as `brooch (attempt 2)`.

## Cancelling a job

On a line such as `2s cancel ring`, the coordinator saves the cancellation and blocks the job at once.
The job ends as `aborted`, its promises are released, and it gets no further attempt, so one that was
`retrying` becomes `aborting`. The reason is `cancelled`, even after a crash, unless the attempt was
already being aborted for another. The trace shows `coordinator is asked to cancel ring`.

**A cancellation can come too late.** If the invoice is saved before the block reaches the keeper, the
job commits everywhere, even though it hadn't finished. There's no credit note, and the exit code is
as usual, but a line directly above the totals warns of it, and names the keeper:

    ring was cancelled too late to stop its commit in invoicing

A job gets one such line exactly when the script has a `cancel` for it and its row is `committed` or
`committing`, even if it had already finished or the `cancel` is still waiting for the coordinator.
The lines are in the order of the rows.

- Cancelling a job that has finished or is refused, or cancelling twice, changes nothing in any node.
- While the coordinator is down, a cancellation waits. It takes effect at the restart, before anything
  is sent for that job. A job that was itself waiting is then refused as usual, or has one attempt, for
  which no system is asked to prepare or commit.
- A `cancel` makes the script invalid unless it names exactly one job, and happens after that job's line.

## Long outages and large runs

**Promises can be held well after an outage ends.** The coordinator resends an unanswered request after
100ms, or after a tenth of the time that it has waited for the attempt, if that's longer. The wait
grows with no limit, so after a long outage promises may be held up to a tenth as long again: almost
three more days after four weeks. Restarting the coordinator makes it ask at once, and begins the wait
again.

A million jobs take about 13 seconds and 1.6 GB with `--attempts 100`. Cancelling every job costs about
the same as a plain run. A run is far slower if any system stays down while the coordinator keeps
restarting, since each restart asks about every unfinished job again. With invoicing down, 2,000 jobs
and 600 restarts make about 5 million events.

The simulated clock stops at about 36,000 years. A longer time in a script is invalid, but a run that
outlasts the clock isn't refused. Whatever is due later happens at that last moment, in the order that
it was scheduled. The systems still agree, but an invoice can then beat a block that was due before it.

## What's proved and what's only tested

Here is the short answer for each rule that must always hold. The numbers are those in NOTES.md.
The proofs rest on [a few assumptions](#what-the-proofs-take-for-granted).

1. **A job commits everywhere exactly when its commit marker exists.** This is proved. Until a system
   hears of the marker, it holds its promise to commit.
2. **Nothing aborts until a late invoice is impossible.** This is proved.
3. **A job with two holdouts is refused before anything changes.** This is proved.
4. **What's decided stays decided.** This is proved.
5. **No job is done twice.** This is proved.
6. **Every accepted job finishes once messages get through, and a cancelled one is never tried again.**
   This is proved of the nodes. It's only tested that the simulator passes on every job and
   cancellation, and keeps going for long enough.
7. **The printed outcome is what happened.** This is proved of each row's cells. Laying them out,
   printing them, and telling `refused` from `not started` are only tested.
8. **Just the jobs that were cancelled too late get a warning.** It's proved which jobs get one.
   Printing it, and that no other line warns, are only tested.
9. **Every word of a script is read whole.** This is proved of `job` lines, once they're split at their
   spaces. The splitting, the times and the other kinds of line are only tested.
10. **No job has another job's name, or a system's.** This is proved, but the function that decides
    when two spellings are one name is only tested.

`stet prove --thorough` checks the proofs, and `stet test --thorough --scripts` runs the tests.

### What's proved of the nodes

These hold of the nodes' own code, for any number of jobs and any limit on attempts, however messages
are lost, delayed, reordered or repeated, and whenever the coordinator crashes, times out or takes a
cancellation. To *close* an attempt is to record that all of its systems have finished it.
A job counts as *cancelled* here if the coordinator has saved it as cancelled, and it's proved that
taking a cancellation does that to an open job.

**The systems agree.** No attempt is committed in one system and aborted or declined in another.
An attempt has at most one marker, and nothing is committed unless its commit marker exists. Once it
does, the holdout has committed, and each of the job's other systems has committed or is still holding
its promise to. A holdout never prepares, and has committed exactly when it holds the commit marker
itself. When the coordinator closes an attempt, each of its systems has done what the marker says, and
no other system has any work or marker for it.

**Decisions last.** A marker, its reason, a commit and an abort are never undone. Nothing is aborted
until an abort marker exists, and from then on its invoice can't be saved. A system that's asked while
it's unwilling doesn't take the attempt on, and none takes back a promise or a decline.

**A job is turned down only for a cause.** It's refused exactly when it has both holdouts or no system,
and then no node changes and nothing is sent. No attempt is aborted unless it was cancelled, or a
system was unwilling to take it on, or the coordinator crashed or had waited a second for it. A marker
says `declined by` only a system that was unwilling, and `cancelled` only if the attempt was. When the
coordinator times out, it names just the systems that it was still asking.

**A crash loses no attempt.** A closed attempt stays closed. Every other that was begun is on the
coordinator's list to recover, and goes back to searching for its marker, or to blocking if it's
cancelled. The coordinator sends no invoice for an attempt that it has given up on, or began before a
crash.

**No job is done twice.** At most one of its attempts ever commits, in any system, and no two of them
hold promises at once. The next attempt begins, with the same systems, exactly when the coordinator
closes an aborted one that wasn't cancelled and whose marker doesn't say `declined`, and the limit
allows it. No crash loses it or resets the count. A message changes nothing in another attempt, except
that it may begin the next.

**A cancellation holds.** Once the coordinator has taken one, the job is never tried again, whatever
crashes. The coordinator asks nobody to prepare or invoice it, so it can commit only by an invoice
already sent. It blocks the attempt with the reason `cancelled`, unless it was blocking it for another
reason when it took the cancellation, and no later crash changes that reason. Once the attempt is
closed, whether it aborted or committed, no system holds a promise for the job. Cancelling changes
nothing if the job is closed, already cancelled or was never accepted.

**No job can get stuck, even a cancelled one.** The coordinator has a request to send for each open
attempt, and closes it after at most five answers that it's waiting for, if it doesn't crash again
meanwhile. No timeout or late message sets it back. So whatever has happened, once its requests are
answered and the coordinator stays up, an accepted job commits, or is declined or cancelled, or has had
exactly as many attempts as are allowed.

### What's proved of the command

**The script is read faithfully.** A line's words are kept whole, up to the first that begins with `#`.
If a script is read, each of its `job` lines gives a job with the line's whole name and exactly its
systems, however many and in whatever order. No two of those jobs have the same name, and none has a
system's.

**That script is the one that's played.** `run` hands the simulator the whole script that it read, and
no other, with the limit on attempts. Each job that a run accepts involves exactly the systems that its
line names, and never both holdouts. Each that it refuses names both holdouts, or no system.

**A timer isn't dropped.** When an attempt's timer goes off, it's set again if the coordinator has any
request for a system that's up. The wait is worked out as 100ms, or a tenth of the time waited so far
if that's longer, to within a millisecond.

**The rows are true.** Each row's outcome, count, marker and cells are true of the systems' own records
of the job's latest attempt. So `committed` means committed in all of the job's systems, `aborted` that
it's committed nowhere in any attempt and will never be tried again, and `refused` that no system has
saved anything. src/meanings.stet defines each word.

**The warnings are true.** A job gets a warning exactly when the script cancels it and its row is
`committed` or `committing`. So no system has committed a cancelled job, in any attempt, without one.
It names the system that has the commit marker, and the warnings come just above the totals, in the
order of the rows.

**Success means that every job is finished.** Unless output is lost, `run` gives 0 exactly when the
script was played and every job was closed or refused. Then no system is left holding a promise for
those jobs.

### What the proofs take for granted

The model takes for granted that each save is atomic and survives a crash, and that a system saves
before it replies, so that its crash only loses messages. That a delivered message was really sent,
and that a job's name is new, are checked at run time.

### What's only tested

**In the nodes,** it's only tested that nothing but a cancellation, such as a crash, makes a job
cancelled. So is the rest of choosing and passing on an abort's reason. The tests check that each
reason fits what the script and the trace show.

**In reading a script,** a library splits each line at its spaces, and that's only tested. So are
reading times and the lines other than `job`, that a valid script is read at all, and which message and
line number a bad script gets. The claims share with the code the function that drops a name's
ignorable characters and puts it in NFC, so that function is only tested too.

**In the simulator,** it's only tested that every job reaches the coordinator once that's up, that each
`cancel` reaches it at once or first thing at its restart, and that the right cancellations, verdicts
and times are passed on. So are the list of jobs and refusals that the simulator keeps, and that with
no faults an accepted job commits unless it's declined or cancelled.

**The simulated clock, network and timers** are only tested. That includes setting the first timer,
keeping to the wait, ignoring timers from before a crash, sending the requests, and waiting for
restarts and late replies. Runs with no noise are compared, event for event, with the plain simulator
in src/plain_simulation.tests.

**That a run ends, and never too soon,** is therefore only tested. Unless the coordinator is left down,
a job whose systems are all up has to have finished, and only a keeper that's down may leave a running
system waiting. The tests generate overlapping jobs, crashes with and without restarts, faults and
noise. A script in test/ runs 100,000 jobs.

**In the report,** it's only tested that it's given the script's jobs and the run's result, that it
tells `refused` from `not started`, and that no other part of it prints a warning. So are the header,
the layout, the refusals, reasons and totals below the table, and printing it all.

**The rest of the command** is only tested. That's reading the options, generating scripts, printing
the trace, passing on `run`'s 0 as the exit code, and the other exit codes.

## Where things are

| In src/ | What it has |
|-|-|
| plans, messages | The systems, their parts in a job, and what they say |
| participant | A system's rules |
| phases, coordinator | The coordinator's rules, and its disk and memory |
| cluster, guarantees, safety, liveness | All the nodes together, what's proved of them, and why it holds |
| simulation, agenda, network | Time, crashes and faults |
| main, scripts, generator, report, meanings, narration | The command, its input and its output |
| The .tests file beside a module | That module's tests |
| main.tests, command/ | Tests of the whole command, by topic |
| drawn_scripts.tests, plain_simulation.tests | Random scripts for tests, and the slow model |
