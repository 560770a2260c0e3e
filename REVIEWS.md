# Reviews

## 2027-01-08, of 3bf3044: no bug found

### What I tried
- 30,000 random scripts, with cancellations, declines, tied times, crashes with and without restarts,
  faults, up to 100% noise and 1 to 100 attempts. A separate checker compared each table, list of
  reasons and exit code with the script and the trace, by the rules in NOTES.md. All agreed.
- Odd text: names in other scripts, names that look like keywords or numbers, zero-width characters,
  CR and CR LF, a byte order mark, bad UTF-8, some 50 ways to write a time or a percentage, bad `cancel`
  lines, and the program's own table as a script.
- Bad options, a folder or a missing file as the script, a full disk, and closed input and output.
- Times at the end of the clock. Nothing hung or panicked, and the systems agreed.
- 100,000 jobs: 1.3 s as generated, 12 s with invoicing down for good, and 21 s if it's back in 30 days.

### For the owner to decide
README.md or NOTES.md names each of these gaps. I saw each one, and each could hurt a user. Worst first:

1. **A cancelled job can still be invoiced, with no warning.** This is the open question in NOTES.md.

       0s job ring gold invoicing
       25ms cancel ring

   The ticket has `ring` end as `aborted`, but its invoice is already on its way. The program prints
   `committed` and exits with 0, and only `--trace` shows that there was a `cancel`. SPEC.md does rule out an
   abort here. Should a line below the table say that the cancellation came too late?

2. **Restarts during a holdout's outage take minutes.** The time grows with the square of the script's length.

       (echo 0s crash invoicing; tmp/main generate --jobs 16000 --seed 7 | grep -v 'restart invoicing') | tmp/main run

   This took 3.5 minutes, against 0.1 s with invoicing up. 2,000 jobs took 2.6 s, and 8,000 took 53 s.
   Do scripts like this one need to be fast?

3. **A cancelled job keeps its gold while its holdout is down, and for up to a tenth as long again.**

       0s crash invoicing
       0s job ring gold invoicing
       5ms cancel ring
       28d restart invoicing

   No invoice was ever sent, yet gold is released only two days after invoicing is back, at the next
   repeat. Without the last line, `ring` is left `undecided` and gold `prepared`. Should the wait between
   repeats have a limit?

4. **A crash can hide why a job was being aborted.** Run this with `--attempts 3`:

       0s crash invoicing
       0s decline ring gold
       0s job ring gold invoicing
       100ms restart coordinator
       200ms cancel ring
       1s restart invoicing

   The ticket says that an attempt that was already being aborted keeps its reason, here `declined by gold`.
   The program prints `cancelled`, and gold's decline is shown nowhere but in the trace. Without the
   `cancel`, the declined job is tried a second time. Should a decline outlast a crash?

## 2027-01-08, of 5326982: no bug found

This review looked where the one above didn't. It didn't go through what README.md calls proved.

### What I tried
- 10,000 random scripts, with times at and 1 microsecond either side of a message or a timeout. Each was
  compared with versions of itself that must give the same answer: a day later, sorted by time, with
  an idle line months later, with each `cancel`, `decline` and `crash` doubled, with and without `--trace`,
  and, if it had no faults, with one job by itself. Restarting every node at the end finished every job,
  and changed none that had finished.
- The same scripts without their cancellations, on the builds from before `cancel` (9001821) and before
  `--attempts` (c0124eb). Traces, tables and exit codes were the same, as those tickets require. So was
  the output of `generate`, against the first of them.
- 100,000 fractional times against exact arithmetic, the extreme seeds, and the share of messages that
  noise strikes.
- A script reached through a link, a loop of links, a pipe or a name that isn't UTF-8. A script that was
  doubled or cut short, or had its own output added. Slow non-blocking pipes, signals, and a file size limit.
- 100,000 jobs with `--attempts 100`: all at one time, in reverse order, with 100% noise, with gold down
  for good, as a half-cancelled backlog, and with 100,000 losses or restarts or a million delays.
  The slowest took 20 s, and the largest took 372 MB.

### For the owner to decide
These are in addition to the four above. Each follows the rules as they're written, but could hurt a user.
Worst first:

1. **A job line with no name loses its first system, with no warning.**

       0s job gold workshop invoicing

   A job named `gold` is invoiced, gold is never asked, and the exit code is 0. Likewise,
   `0s job invoicing hallmarks` commits in hallmarks and isn't refused. Should a job that has a system's
   name make the script invalid?

2. **One name in two encodings makes two jobs.** NOTES.md says that names are compared byte for byte.

       printf '0s job caf\303\251 gold invoicing\n0s job cafe\314\201 gold invoicing\n' | tmp/main run

   Both rows read `café`, and both are invoiced, where a plain repeat makes the script invalid. A `cancel`
   stops only one of them. The same goes for `ring` with and without a zero-width space after it.
   Should names that look the same count as a repeat?

3. **Restarts take minutes during a preparer's outage too.** README.md warns only of a holdout's.

       (echo 0s crash gold; tmp/main generate --jobs 8000 --seed 7 | grep -v 'restart gold') | tmp/main run

   This took 101 s, against 0.1 s with gold up. 2,000 jobs took 4 s, and 4,000 took 24 s. The ticket in
   5141f54 accepts that a long outage with many restarts may be slow, "as README.md says", which answers
   gap 2 above. Does that go for gold and workshop as well?
