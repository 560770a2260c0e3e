// What `--seed` chooses, for `generate` and for noise.
import server/scenarios { CommandResult }
import ../main { expect_output, holdout }

with scenarios

test "the same seeds give the same run, and others give another" {
  input = holdout("generate --jobs 8 --seed 2").stdout
  expect holdout("generate --jobs 8 --seed 2") == CommandResult { stdout: input }
  expect holdout("generate --jobs 8 --seed 3").stdout != input

  stdout = holdout("run --trace --seed 2", input).stdout
  expect_output("run --trace --seed 2", input, stdout)
  expect holdout("run --trace --seed 3", input).stdout != stdout
}
