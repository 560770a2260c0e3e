import ./messages { Attempt }

const to_gold = Message { attempt: Attempt.first("ring"), system: :gold, body: :request(:prepare) }
const from_gold = Message { attempt: Attempt.first("ring"), system: :gold, body: :reply(:promised) }

test "planned faults strike one message each, in order, and in one direction" {
  var network = Network(1)
  network.plan_fault(:to(:gold), :lose)
  network.plan_fault(:to(:gold), :delay(1s))
  expect network.fault_for(from_gold) is none
  expect network.fault_for(to_gold) == :lose
  expect network.fault_for(to_gold) == :delay(1s)
  expect network.fault_for(to_gold) is none
}

test "noise strikes about its share of messages, with every kind of fault" {
  var network = Network(1), faults = List<Fault>()
  network.noise = 30
  for _ in 0..1000 {
    if network.fault_for(to_gold) is some(fault) { faults.push(fault) }
  }

  expect 250 < faults.size < 350
  expect faults.has(:lose)
  expect faults.any(fault => fault is :delay(_))
  expect faults.any(fault => fault is :repeat(_))
}

test "0% noise strikes nothing, and 100% strikes everything, some of it for over a second" {
  var network = Network(1)
  for _ in 0..1000 { expect network.fault_for(to_gold) is none }

  network.noise = 100
  faults = List.filled_by(1000, _ => network.fault_for(to_gold))
  expect not faults.has(none)
  expect faults.any(fault => fault is some(:delay(wait)) and wait > 1s)
}

test travel_times {
  none        => [10ms]
  :lose       => []
  :delay(1s)  => [1010ms]
  :repeat(1s) => [10ms, 1010ms]
}
