# Notes

## Rules that must always hold
1. An attempt at a job commits everywhere exactly when its commit marker exists, so none is committed in
   one system and aborted in another. An invoice is never saved without that marker, nor the marker
   without the invoice.
2. A missing marker permits an abort only after a late invoice has been made impossible.
3. A job that involves two systems that cannot prepare is refused before anything changes. That's any
   job that names both invoicing and hallmarks, whatever else its line names.
4. What's decided stays decided, whatever crashes and whatever arrives late or twice. The first marker
   to be saved keeps its reason, and a message from one attempt changes nothing in another.
5. No job is done twice. At most one of its attempts ever commits, in any system, so it never has two
   invoices, and no system holds promises for two of its attempts at once.
6. Once the nodes are up and messages get through, every accepted job finishes, and no system is left
   holding a promise for it. It commits, or is declined or cancelled, or has had exactly as many attempts
   as `--attempts` allows, which is one without the option. Once the coordinator has taken a
   cancellation, the job is never tried again, whatever crashes.
7. The outcome that's printed for a job is what happened to its latest attempt in every one of its
   systems. One that's printed as `aborted` is committed nowhere, in any attempt, and will never be
   tried again.
8. No job that the script cancels is shown as `committed` or `committing` without its warning, and no
   other job gets one.
9. Outside a comment, every word of a script is read whole, or the script is invalid.
10. No script that's played has two jobs with the same name, or a job with a system's name. README.md
    says when two names are the same.

## Other rules

### Waiting and giving up
- An attempt has one timer, which resends all of its unanswered requests, so a request that goes out
  between two rounds is repeated in the next. The wait is rounded down to whole milliseconds.
- After a restart, the coordinator blocks an attempt only once the search has found no marker, however
  long that takes, so a late invoice may still commit.
- While an attempt's keeper is down and its marker is unknown, the preparers keep their promises,
  however long that takes.

### Declines and cancellations
- Every aborted attempt has an abort marker. A keeper that declines saves one itself.
- Unless a job is cancelled, only the marker's reason decides whether it's tried again. So a decline
  that the coordinator forgets in a crash, or hears after it has given up, doesn't stop the next attempt.
  A keeper that would have declined, but gets a block first, saves the block's reason.
- A cancellation cuts a search short, and doesn't reset the attempt's timer.
- If a crash made the coordinator forget why it was blocking an attempt, and the job is then cancelled,
  the forgotten reason counts only if its block reaches the keeper first.

### The simulation
- A script's lines happen in order of time. Ties go in the order written, and before any message that's
  due then. So a `cancel` may be written above its job's line only if its time is later.
- Several faults on one link strike one message each, in turn.
- Messages that a node sent before it crashed still arrive. Those that reach it while it's down are lost.
- A job that comes in while the coordinator is down waits for it. A restart takes the waiting
  cancellations first, in order, then recovers, and then takes the waiting jobs.
- A run ends when all that's left is to ask nodes that will never restart.

### Scripts and output
- A script's times are rounded down to the microsecond.
- Any kind of space separates a script's words, even a no-break space. Its lines end with LF or CR LF,
  and any other line break between two words makes it invalid, even in a comment.
- A zero-width character, such as U+200B, isn't a space, so a `#` right after one is part of a word.
  A line with nothing else before its comment is still blank. One byte order mark may begin any line.
- A system that a job names twice counts once. A `decline` that matches no job makes the script invalid.
- A name may have nothing but ignorable characters, and so be invisible. Any two such names are the same.
- Each of the table's columns is as wide as its longest cell.
- Every count is printed as plain digits, with no commas.
