// Makes up a script of jobs and mishaps. Every node that crashes in it is restarted.
import random
import ./plans { System }
import ./scripts { Line, Node }

pub fn generate(seed: Int, job_count: Size) -> List<Line> {
  var rng = random.new(seed), at = 0s
  var script: List<Line> = [Line { at, action: :noise(10) }]
  for number in 1..=job_count {
    name = "job{number}"
    systems = pick_systems(edit rng)
    script.push(Line { at, action: :job(name, systems) })
    for system in systems {
      if rng.chance(0.03) { script.push(Line { at, action: :decline(name, system) }) }
    }

    if rng.chance(0.5) { script.append(outage(edit rng, at)) }
    at += time_within(edit rng, 1s)
  }

  script.sorted_by(line => line.at)
}

fn pick_systems(edit rng: random.Rng) -> List<System> {
  match rng.below(10) {
    0 => [:gold, :invoicing, :hallmarks]
    1 => [:gold, :workshop]
    2 => [:workshop, :hallmarks]
    else => [:gold, :workshop, :invoicing]
  }
}

// A job takes 60ms if all goes well, so the crash lands in the middle of one.
fn outage(edit rng: random.Rng, job_start: Duration) -> List<Line> {
  node: Node = if rng.chance(0.6) {
    :coordinator
  } else {
    :system(System.all[rng.below(System.all.size)])
  }

  crash_at = job_start + time_within(edit rng, 60ms)
  restart_at = crash_at + time_within(edit rng, 500ms)
  [Line { at: crash_at, action: :crash(node) }, Line { at: restart_at, action: :restart(node) }]
}

fn time_within(edit rng: random.Rng, longest: Duration) -> Duration {
  Duration.from_ms(rng.between(1, longest.ms()))
}
