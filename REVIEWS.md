# Reviews

## 2027-01-08, of 3bf3044: no bug found

### What I tried
- 30,000 random scripts, with cancellations, declines, tied times, crashes with and without restarts,
  faults, up to 100% noise and 1 to 100 attempts. A separate checker compared each table, list of
  reasons and exit code with the script and the trace, by the rules in NOTES.md. All agreed.
- Odd text: names in other scripts, names that look like keywords or numbers, zero-width characters,
  CR and CR LF, a byte order mark, bad UTF-8, some 50 ways to write a time or a percentage, bad `cancel`
  lines, and the program's own table as a script.
- Bad options, a folder or a missing file as the script, a full disk, and closed input and output.
- Times at the end of the clock. Nothing hung or panicked, and the systems agreed.
- 100,000 jobs: 1.3 s as generated, 12 s with invoicing down for good, and 21 s if it's back in 30 days.

### For the owner to decide
README.md or NOTES.md names each of these gaps. I saw each one, and each could hurt a user. Worst first:

1. **A cancelled job can still be invoiced, with no warning.** This is the open question in NOTES.md.

       0s job ring gold invoicing
       25ms cancel ring

   The ticket has `ring` end as `aborted`, but its invoice is already on its way. The program prints
   `committed` and exits with 0, and only `--trace` shows that there was a `cancel`. SPEC.md does rule out an
   abort here. Should a line below the table say that the cancellation came too late?

2. **Restarts during a holdout's outage take minutes.** The time grows with the square of the script's length.

       (echo 0s crash invoicing; tmp/main generate --jobs 16000 --seed 7 | grep -v 'restart invoicing') | tmp/main run

   This took 3.5 minutes, against 0.1 s with invoicing up. 2,000 jobs took 2.6 s, and 8,000 took 53 s.
   Do scripts like this one need to be fast?

3. **A cancelled job keeps its gold while its holdout is down, and for up to a tenth as long again.**

       0s crash invoicing
       0s job ring gold invoicing
       5ms cancel ring
       28d restart invoicing

   No invoice was ever sent, yet gold is released only two days after invoicing is back, at the next
   repeat. Without the last line, `ring` is left `undecided` and gold `prepared`. Should the wait between
   repeats have a limit?

4. **A crash can hide why a job was being aborted.** Run this with `--attempts 3`:

       0s crash invoicing
       0s decline ring gold
       0s job ring gold invoicing
       100ms restart coordinator
       200ms cancel ring
       1s restart invoicing

   The ticket says that an attempt that was already being aborted keeps its reason, here `declined by gold`.
   The program prints `cancelled`, and gold's decline is shown nowhere but in the trace. Without the
   `cancel`, the declined job is tried a second time. Should a decline outlast a crash?
