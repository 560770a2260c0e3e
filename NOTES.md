# Notes

## Rules that must always hold
1. No attempt at a job is committed in one system and aborted in another.
2. An attempt commits everywhere exactly when its commit marker exists. An invoice is never saved without
   that marker, nor the marker without the invoice.
3. A missing marker permits an abort only after a late invoice has been made impossible.
4. A job that involves two systems that cannot prepare is refused before anything changes. So is any
   that names both invoicing and hallmarks, whatever else its line names.
5. What's decided stays decided, whatever crashes and whatever arrives late or twice. The first marker
   to be saved keeps its reason, and a message from one attempt changes nothing in another.
6. The outcome that's printed for a job is what happened to its latest attempt in every one of its
   systems. One that's printed as `aborted` is committed nowhere, in any attempt, and will never be
   tried again.
7. Once the nodes are up and messages get through, every accepted job finishes: it commits, or is
   declined or cancelled, or has had exactly as many attempts as `--attempts` allows, which is one
   without the option.
8. Outside a comment, every word of a script is read whole, or the script is invalid.
9. No job is done twice. At most one of its attempts ever commits, in any system, so it never has two
   invoices, and no system holds promises for two of its attempts at once.
10. Once the coordinator has taken a cancellation, that job is never tried again, whatever crashes.
11. Once the nodes are up and messages get through, a cancelled job finishes, and no system is left
    holding a promise for it.
12. No job that the script cancels is shown as `committed` or `committing` without its warning, and no
    other job gets one.
13. No script that's played has two jobs with the same name, or a job with a system's name. README.md
    says when two names are the same.

## Other rules
- In a job with no holdout, the last system that it names commits at once and keeps the marker. So the
  coordinator never decides a job itself.
- `hallmarks`, an old hallmark register, is the second system that cannot prepare.
- A block is an abort marker, saved under the attempt's unique key. An invoice is saved in one transaction
  with a commit marker under that same key, so only the first of the two can succeed.
- The coordinator repeats an attempt's unanswered requests every 100ms, or after a tenth of the time
  that it has waited for the attempt, in whole milliseconds, if that's longer. An attempt has one timer,
  so a request that goes out between two rounds is repeated in the next. A restart begins the wait again.
- The coordinator blocks an attempt that's still undecided after a second. After a restart, it blocks
  only once the search has found no marker, however long that takes, so a late invoice may still commit.
- A cancelled attempt is blocked at once, even during a search, and again after each restart, with no
  search first. Its timer carries on as it was.
- A cancellation is saved with the reason to block for. That's `cancelled`, unless the coordinator was
  already blocking for another, which then outlasts a crash too. One that it had forgotten in an earlier
  crash counts only if its block reaches the keeper first.
- An attempt that a preparer declines is blocked like any other, so every aborted attempt has an abort
  marker. A holdout that declines saves one itself.
- Unless a job is cancelled, only the marker's reason decides whether it's tried again. So a decline
  that the coordinator forgets in a crash, or hears after it has given up, doesn't stop the next attempt.
  A keeper that would have declined, but gets a block first, saves the block's reason.
- The save that closes an aborted attempt also opens the next, so no crash loses it or resets the count.
- Recovery never sends an attempt's invoice again, even if every preparer had promised.
- Recovery keeps one search for each job, so a long outage with many restarts may be slow.
- While a job's holdout is down and its marker is unknown, the preparers keep their promises, however
  long that takes. A run ends when all that's left is to ask nodes that will never restart.
- A job is `committing`, `aborting` or `retrying` until the coordinator has heard from all of its
  systems, even if they have all finished it. So a system that stays down holds up the next attempt.
- A job that comes in while the coordinator is down waits for it to restart. So does a cancellation.
  A restart takes the cancellations first, in order, then recovers, and then takes the new jobs.
- Messages that a node sent before it crashed still arrive. Those that reach it while it's down are lost.
- A script's lines happen in order of time. Ties go in the order written, and before any message
  that's due then. Several faults on one link strike one message each, in turn.
- A script's times are rounded down to the microsecond.
- The clock stops at about 36,000 years, and a run that outlasts it isn't refused.
- Any kind of space separates a script's words, even a no-break space. Its lines end with LF or CR LF,
  and any other line break between two words makes it invalid, even in a comment.
- A zero-width character, such as U+200B, isn't a space, so a `#` right after one is part of a word.
  A line with nothing else before its comment is still blank. One byte order mark may begin any line.
- A system that a job names twice counts once. A `decline` that matches no job makes the script invalid.
- A name may have nothing but ignorable characters, and so be invisible. Any two such names are the same.
- A `cancel` may be written above its job's line if its time is later, but not if the times are equal.
- A closed pipe gives exit code 141, and other lost output gives 3.
- Each of the table's columns is as wide as its longest cell.
- Every count is printed as plain digits, with no commas.
