import ./report
import ./scripts
import ./simulation

test "a generated script reads back, and all of its jobs finish" (seed: Int, job_count: u8) {
  script = generate(seed, job_count)
  expect scripts.parse(scripts.format(script)) == script

  ending = simulation.run(script, seed, (_, _) => {})
  expect ending.jobs.size == job_count
  expect report.is_settled(ending)
}
