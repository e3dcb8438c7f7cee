// The README's greenhouse, with twins and a door that opens.
import remainders { Assignment, Options }
import ./support/greenhouse { Greenhouse, blocks, four_requests }

test "a sensor that drops with its twin isn't asked for more" {
  var house = Greenhouse.new(twins: [(5, 6)])
  house.make_drop(blocks([5, 6], [2]))
  for round in 0..=1 {
    house.stay_on_time(round)
    expect house.assignments[5] == Assignment { sensor: 5, neighbors: [6], layers: 1 }
  }

  expect house.bytes() == 840
  house.stay_on_time(2)
  expect house.requests_to(5).is_empty()

  house = Greenhouse.new()
  house.make_drop(blocks([5, 6], [2]))
  house.stay_on_time(2)
  expect house.requests_to(5) == four_requests(5, 2)
}

test "a sensor whose twin drops alone is asked four times, and is on time" {
  var house = Greenhouse.new(twins: [(5, 6)])
  house.make_drop([(6, 2)])
  house.stay_on_time(2)
  expect house.requests_to(5) == four_requests(5, 2)
}

test "a twin's wild reading costs four requests, and layers until it's forgotten" {
  var house = Greenhouse.new(twins: [(5, 6)])
  house.make_wild(6, 2)
  house.stay_on_time(2)
  expect house.requests_to(5) == four_requests(5, 2)
  for round in 3..=10 {
    expect house.assignments[5] == Assignment { sensor: 5, neighbors: [6], layers: 8 }
    house.stay_on_time(round)
    expect house.requests_to(5).is_empty()
  }

  expect house.assignments[5].layers == 1
}

test "a twin that has shown only noise still predicts the first drop" {
  var house = Greenhouse.new(twins: [(5, 6)], air: :night)
  house.make_drop(blocks([5, 6], [2]))
  house.stay_on_time(2)
  expect house.requests_to(5).is_empty()
}

test "after ten rounds of noise, a drop with the twin costs what any block does" {
  var house = Greenhouse.new(twins: [(5, 6)], air: :noisy(each(1, 11)))
  house.make_drop(blocks([5, 6], [10]))
  house.stay_on_time(9)
  expect house.assignments[5] == Assignment { sensor: 5, neighbors: [6], layers: 3 }
  house.send()
  house.exchange()
  expect house.requests_to(5).is_empty() and house.bytes_by_sensor[5] == 46
  house.finish()
}

test "after ten rounds of noise, a missing block that dropped with the twin takes one request" {
  var house = Greenhouse.new(Options { backlog: 8 }, twins: [(5, 6)], air: :noisy(each(1, 11)))
  house.make_drop(blocks([5, 6], [10]))
  house.miss_round(5, 10)
  house.stay_on_time(11)
  expect house.late == [(5, 10)] and house.late_requests() == [(5, 10, 0, 2)]
}

test "a sensor that swings twice as far as its twin is still predicted" {
  var house = Greenhouse.new(twins: [(5, 6)], air: :doubled)
  house.stay_on_time(0)
  for round in 1..=5 {
    expect house.assignments[5].layers == 1
    house.stay_on_time(round)
    expect house.requests_to(5).is_empty()
  }
}

test "sensors can share a twin, and a twin can have its own" {
  var house = Greenhouse.new(twins: [(3, 6), (5, 6), (4, 5)])
  house.make_drop(blocks([3, 4, 5, 6], [2]))
  house.stay_on_time(2)
  for sensor in [3, 4, 5] { expect house.requests_to(sensor).is_empty() }
}

test "a whole sender that's given a twin hands its job to another" {
  (sensor, twin) = each((u32(19), u32(0)), (0, 19), (0, 6))
  var house = Greenhouse.new(twins: [(sensor, twin)])
  house.stay_on_time(0)
  expect house.assignments[sensor] == Assignment { sensor, neighbors: [twin], layers: 1 }
  expect house.assignments.count(planned => planned.layers == 16) == 2
  house.stay_on_time(1)
  expect house.bytes() == 840
}

test "a twin that's taken away still counts until the round ends" {
  var house = Greenhouse.new(twins: [(5, 6)])
  house.make_drop(blocks([5, 6], [2]))
  house.stay_on_time(1)
  house.receiver.set_twin(5, none)
  house.stay_on_time(2)
  expect house.requests_to(5).is_empty()
  expect house.assignments[5].neighbors == [6, 0, 19, 18, 17, 16, 15, 14]
}

test "a twin whose block wasn't released doesn't count until one is" {
  var house = Greenhouse.new()
  house.stay_on_time(1)
  house.out_of_range = [6]
  house.send()
  house.receiver.set_twin(5, 6)
  house.exchange()
  house.finish()
  expect house.assignments[5].neighbors == [0, 19, 18, 17, 16, 15, 14, 13]
  house.out_of_range = []
  house.stay_on_time(3)
  expect house.assignments[5].neighbors == [6]
}

test "a missing block is guessed from the twin" {
  var house = Greenhouse.new(Options { backlog: 8 }, twins: [(5, 6)])
  house.make_drop(blocks([5, 6], [2]))
  house.miss_round(5, 2)
  expect house.assignments[5] == Assignment { sensor: 5, neighbors: [], layers: 16 }
  house.stay_on_time(3)
  expect house.late == [(5, 2)] and house.late_requests() == [(5, 2, 0, 0)]
  expect house.assignments[5].neighbors == [6]

  house = Greenhouse.new(Options { backlog: 8 })
  house.make_drop(blocks([5, 6], [2]))
  house.miss_round(5, 2)
  house.stay_on_time(3)
  expect house.late_requests() == [(5, 2, 0, 0)] + four_requests(5, 2)
}

test "a later twin replaces an earlier one, and a refused one doesn't" {
  var house = Greenhouse.new(twins: [(5, 7), (5, 6)])
  expect house.receiver.set_twin(5, 20) fails :unknown_twin
  expect house.receiver.set_twin(20, 6) fails :unknown_sensor
  expect house.receiver.set_twin(20, none) fails :unknown_sensor
  expect house.receiver.set_twin(5, 5) fails :own_twin
  expect house.receiver.set_twin(6, 5) fails :forms_loop
  house.stay_on_time(0)
  expect house.assignments[5].neighbors == [6] and house.assignments[6].neighbors.size == 8
}

test "a loop is refused even while the twin that it goes through isn't in use" {
  var house = Greenhouse.new(twins: [(5, 6), (6, 7)])
  house.miss_round(6, 2)
  expect house.receiver.set_twin(7, 5) fails :forms_loop
  house.stay_on_time(3)
  expect house.assignments[5].neighbors == [6] and house.assignments[6].neighbors == [7]
}
