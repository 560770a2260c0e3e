import ./report
import ./scripts
import ./simulation

test "a generated script reads back, and all of its jobs finish" (seed: Int, job_count: u8) {
  script = generate(seed, job_count)
  expect scripts.parse(scripts.format(script)) == script

  ending = simulation.run(script, seed, (_, _) => {})
  expect ending.jobs.size == job_count
  expect report.is_settled(ending)
}

// Without this, the tests that play generated scripts could go on passing with nothing to survive.
test "a long generated script has every kind of mishap" {
  actions = generate(1, 500).map(line => line.action)
  expect actions.any(action => action is :noise(percent) and percent > 0)
  expect actions.any(action => action is :decline(_, _))
  expect actions.has(:crash(:coordinator))
  expect System.all.all(system => actions.has(:crash(:system(system))))
  expect actions.any(action => {
    action is :job(_, systems) and systems.has(:invoicing) and systems.has(:hallmarks)
  })
}
