// What `--seed` chooses, for `generate` and for noise.
import server/scenarios { CommandResult }
import ../main { expect_output, holdout }

with scenarios

test "the same seeds give the same run, and others give another" {
  input = holdout("generate --jobs 8 --seed 2").stdout
  expect holdout("generate --jobs 8 --seed 2") == CommandResult { stdout: input }
  expect holdout("generate --jobs 8 --seed 3").stdout != input

  stdout = holdout("run --trace --seed 2", input).stdout
  expect_output("run --trace --seed 2", input, stdout)
  expect holdout("run --trace --seed 3", input).stdout != stdout
}

test "a seed always generates the same script" {
  stdout = """
    0s noise 10%
    0s job job1 gold workshop invoicing
    873ms job job2 gold invoicing hallmarks
    1.605s job job3 gold workshop invoicing
    1.615s crash coordinator
    1.682s restart coordinator
    1.777s job job4 gold workshop invoicing
    1.813s crash coordinator
    1.901s restart coordinator
    2.257s job job5 gold invoicing hallmarks

    """
  expect_output("generate --jobs 5 --seed 7", "", stdout)
}

test "a seed always gives the same noise" {
  input = """
    0s noise 40%
    0s job ring gold invoicing

    """
  stdout = """
         0s  ring is submitted
       10ms  coordinator -> gold       ring: prepare
       10ms  coordinator <- gold       ring: promised (will come twice, 1.68s apart)
       20ms  coordinator <- gold       ring: promised
       30ms  coordinator -> invoicing  ring: commit with a marker
       40ms  coordinator <- invoicing  ring: the marker says commit
       40ms  coordinator -> gold       ring: commit (delayed by 209ms)
      100ms  coordinator -> gold       ring: commit (will come twice, 1.083s apart)
      110ms  coordinator -> gold       ring: commit
      120ms  coordinator <- gold       ring: finished
      259ms  coordinator -> gold       ring: commit
      269ms  coordinator <- gold       ring: finished
     1.193s  coordinator -> gold       ring: commit
     1.203s  coordinator <- gold       ring: finished
       1.7s  coordinator <- gold       ring: promised

    job   outcome    marker               gold       workshop  invoicing  hallmarks
    ring  committed  commit in invoicing  committed  -         committed  -

    1 job: 1 committed

    """
  expect_output("run --trace --seed 7", input, stdout)
}
