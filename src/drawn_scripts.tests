// Scripts for generated tests, in which anything may happen in any order. Only an outage is sure to
// end in a restart, so nodes are often left down for good.
import ./network { Link }
import ./plans { System }
import ./scripts { Action, Line, Node }

pub type FewSystems = List<System> where it.size <= 3

pub type DrawnAction =
  | job(FewSystems)
  | long_job(List<System>)  // This usually names both holdouts, and so is refused.
  | decline_latest_job(System)
  | cancel_latest_job
  | crash(Node)
  | restart(Node)
  | outage(Node, ticks: u16)
  | lose(Link)
  | delay(Link, ticks: u16)
  | repeat(Link, ticks: u16)

pub data DrawnLine { ticks: u8, action: DrawnAction }

// A tick of 5ms can fall between two messages, and still lets a u8 count past a second.
pub fn script_of(drawn: [DrawnLine], tick: Duration = 5ms) -> List<Line> {
  var script: List<Line> = [Line { at: 0s, action: :job("job1", [:gold, :workshop, :invoicing]) }]
  var latest_job_at = 0s
  for line in drawn {
    job_count = script.count(earlier => earlier.action is :job(_, _))
    action: Action = match line.action {
      :job(systems) => :job("job{job_count + 1}", systems)
      :long_job(systems) => :job("job{job_count + 1}", systems)
      :decline_latest_job(system) => :decline("job{job_count}", system)
      :cancel_latest_job => :cancel("job{job_count}")
      :crash(node) | :outage(node, _) => :crash(node)
      :restart(node) => :restart(node)
      :lose(link) => :fault(link, :lose)
      :delay(link, ticks) => :fault(link, :delay(tick * Int(ticks)))
      :repeat(link, ticks) => :fault(link, :repeat(tick * Int(ticks)))
    }

    // A script that cancels a job before it comes in is invalid.
    at = tick * Int(line.ticks) + if action is :cancel(_) { latest_job_at } else { 0s }
    if action is :job(_, _) { latest_job_at = at }
    script.push(Line { at, action })
    if line.action is :outage(node, ticks) {
      script.push(Line { at: at + tick * Int(ticks), action: :restart(node) })
    }
  }

  script
}

pub fn is_left_down(script: [Line], node: Node) -> Bool {
  in_order = script.sorted_by(line => line.at)
  last = in_order.last_where(line => line.action == :crash(node) or line.action == :restart(node))
  last?.action == :crash(node)
}
