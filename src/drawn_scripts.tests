// Scripts for generated tests, in which anything may happen in any order. Nothing makes a restart
// follow a crash, so nodes are often left down for good.
import ./network { Link }
import ./plans { System }
import ./scripts { Action, Line, Node }

// Short enough to fall between two messages, and long enough for a u8 to count past a second.
const tick = 5ms

pub type FewSystems = List<System> where it.size <= 3

pub type DrawnAction =
  | job(FewSystems)
  | decline_latest_job(System)
  | cancel_latest_job
  | crash(Node)
  | restart(Node)
  | lose(Link)
  | delay(Link, ticks: u16)
  | repeat(Link, ticks: u16)

pub data DrawnLine { ticks: u8, action: DrawnAction }

pub fn script_of(drawn: [DrawnLine]) -> List<Line> {
  var script: List<Line> = [Line { at: 0s, action: :job("job1", [:gold, :workshop, :invoicing]) }]
  var latest_job_at = 0s
  for line in drawn {
    job_count = script.count(earlier => earlier.action is :job(_, _))
    action: Action = match line.action {
      :job(systems) => :job("job{job_count + 1}", systems)
      :decline_latest_job(system) => :decline("job{job_count}", system)
      :cancel_latest_job => :cancel("job{job_count}")
      :crash(node) => :crash(node)
      :restart(node) => :restart(node)
      :lose(link) => :fault(link, :lose)
      :delay(link, ticks) => :fault(link, :delay(tick * Int(ticks)))
      :repeat(link, ticks) => :fault(link, :repeat(tick * Int(ticks)))
    }

    // A script that cancels a job before it comes in is invalid.
    at = tick * Int(line.ticks) + if action is :cancel(_) { latest_job_at } else { 0s }
    if action is :job(_, _) { latest_job_at = at }
    script.push(Line { at, action })
  }

  script
}

pub fn is_left_down(script: [Line], node: Node) -> Bool {
  in_order = script.sorted_by(line => line.at)
  last = in_order.last_where(line => line.action == :crash(node) or line.action == :restart(node))
  last?.action == :crash(node)
}
