// What `--trace` prints for each kind of message and fault.
import server/scenarios
import ../main { expect_output, holdout }

with scenarios

test "the trace tells a commit from a job that's declined" {
  input = "0s job ring gold invoicing\n1s job chain workshop hallmarks\n1s decline chain workshop"
  lines = """
         0s  ring is submitted
       10ms  coordinator -> gold       ring: prepare
       20ms  coordinator <- gold       ring: promised
       30ms  coordinator -> invoicing  ring: commit with a marker
       40ms  coordinator <- invoicing  ring: the marker says commit
       50ms  coordinator -> gold       ring: commit
       60ms  coordinator <- gold       ring: finished
         1s  chain is submitted
      1.01s  coordinator -> workshop   chain: prepare
      1.02s  coordinator <- workshop   chain: declined
      1.03s  coordinator -> hallmarks  chain: block late attempts
      1.04s  coordinator <- hallmarks  chain: the marker says abort
      1.05s  coordinator -> workshop   chain: abort
      1.06s  coordinator <- workshop   chain: finished
    """
  expect holdout("run --trace", input).stdout.cut_text("\n\n").0 == lines
}

test "the trace shows lost, missed and repeated messages" {
  input = """
    0s lose to gold
    0s repeat from gold 1s
    0s job pin gold
    0s job sketch
    105ms crash gold
    150ms restart gold
    """
  lines = """
         0s  pin is submitted
         0s  coordinator -> gold       pin: commit with a marker (lost)
         0s  sketch is refused: it involves no system
      105ms  gold crashes
      110ms  coordinator -> gold       pin: commit with a marker (receiver is down)
      150ms  gold restarts
      210ms  coordinator -> gold       pin: commit with a marker
      210ms  coordinator <- gold       pin: the marker says commit (will come twice, 1s apart)
      220ms  coordinator <- gold       pin: the marker says commit
      1.22s  coordinator <- gold       pin: the marker says commit
    """
  expect holdout("run --trace", input).stdout.cut_text("\n\n").0 == lines
}

test "the trace shows a preparer being asked again after a loss and after an outage" {
  input = """
    0ms lose to gold
    0ms repeat from invoicing 300ms
    0ms job ring gold invoicing
    145ms crash gold
    180ms restart gold

    """
  stdout = """
         0s  ring is submitted
         0s  coordinator -> gold       ring: prepare (lost)
      110ms  coordinator -> gold       ring: prepare
      120ms  coordinator <- gold       ring: promised
      130ms  coordinator -> invoicing  ring: commit with a marker
      130ms  coordinator <- invoicing  ring: the marker says commit (will come twice, 300ms apart)
      140ms  coordinator <- invoicing  ring: the marker says commit
      145ms  gold crashes
      150ms  coordinator -> gold       ring: commit (receiver is down)
      180ms  gold restarts
      210ms  coordinator -> gold       ring: commit
      220ms  coordinator <- gold       ring: finished
      440ms  coordinator <- invoicing  ring: the marker says commit

    job   outcome    marker               gold       workshop  invoicing  hallmarks
    ring  committed  commit in invoicing  committed  -         committed  -

    1 job: 1 committed

    """
  expect_output("run --trace", input, stdout)
}
