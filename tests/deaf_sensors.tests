// The README's greenhouse, with sensors that are heard but can't hear.
import remainders { Assignment, BacklogLength, Options, Receiver, SensorId }
import ./support/greenhouse { Block, Greenhouse, block_size, blocks, everyone, range, sensors }

// Runs through round 10, in which sensor 5's frame is lost. From then on, nothing reaches it.
fn Greenhouse.begin_a_deaf_run(edit self) {
  @miss([], rounds: 10 - @round)
  (@deaf, @out_of_range) = ([5], [5])
  @run_round()
  @out_of_range = []
}

const usual_neighbors: List<SensorId> = [0, 19, 18, 17, 16, 15, 14, 13]

test "a sensor that can't hear misses only the block whose frame is lost" {
  backlog: BacklogLength = each(0, 8)
  var house = Greenhouse.settled(Options { backlog })
  house.miss([], rounds: 8)
  house.deaf = [5]
  for round in 10..=109 {
    house.out_of_range = if round == 10 { [5] } else { [] }
    house.run_round()
    expect house.missed == house.out_of_range and house.late.is_empty()
    expect house.lost == if round == 10 + backlog { blocks([5], [10]) } else { [] }
    if round == 11 {
      expect house.requests_to(5) == List.filled(5, (5, 11, 1, 15))
    }
  }
}

test "a sensor that can't hear misses only the block whose layers are too few" {
  var house = Greenhouse.settled()
  house.miss([], rounds: 8)
  house.deaf = [5]
  house.make_drop([(5, 12)])
  for round in 10..=19 {
    house.run_round()
    expect house.lost == if round == 12 { blocks([5], [12]) } else { [] }
  }
}

test "a round of still air doesn't cost a sensor that can't hear its neighbors" {
  var house = Greenhouse.settled(Options { backlog: each(0, 8) }, air: :divided)
  house.make_still([11])
  house.begin_a_deaf_run()
  house.stay_on_time(29)
}

// Sensor 5's run goes through a still spell, from round 11 through this one.
fn Greenhouse.with_still_spell(last_round: Int, backlog: BacklogLength = 0) -> Greenhouse {
  var house = Greenhouse.settled(Options { backlog }, air: :divided)
  house.make_still(range(11, last_round + 1))
  house.begin_a_deaf_run()
  house.stay_on_time(last_round)
  house
}

test "a run remembers its neighbors through seven still rounds, but not through eight" {
  var house = Greenhouse.with_still_spell(17)
  house.stay_on_time(29)

  house = Greenhouse.with_still_spell(18)
  for round in 19..=29 {
    house.run_round()
    expect house.lost == [(5, round)]
  }
}

test "one late block teaches a run enough for those that it missed after a still spell" {
  var house = Greenhouse.with_still_spell(18, backlog: 8)
  house.miss([], rounds: 6)
  house.deaf = []
  house.stay_on_time(25)
  expect house.late == blocks([5], range(19, 25)) and house.lost.is_empty()
  expect Set.of(house.requests().map(request => (request.0, request.1)))
    == Set.of(blocks([5], [25, 19]))
}

test "a sensor that can't hear is followed as it drifts, even if a neighbor dies" {
  var house = Greenhouse.settled(Options { backlog: each(0, 8) }, air: :drifting)
  house.begin_a_deaf_run()
  expect house.senders[5].layers == 3
  house.stay_on_time(14)
  if each(false, true) { house.out_of_range = [3] }
  house.stay_on_time(49)
}

test "neighbors that come back don't cost a sensor that has drifted meanwhile" {
  var house = Greenhouse.settled(Options { backlog: each(0, 8) }, air: :drifting)
  house.miss([], rounds: 8)
  neighbors = house.assignments[5].neighbors.map(neighbor => Int(neighbor))
  house.begin_a_deaf_run()
  house.stay_on_time(14)
  house.out_of_range = neighbors.first_items(each(1, 2, 4))
  house.stay_on_time(34)
  house.out_of_range = []
  house.stay_on_time(49)

  // They're learned again, and can stand in for the others.
  house.out_of_range = neighbors.last_items(4)
  house.stay_on_time(54)
}

test "a long drift doesn't mislead the guesses that follow a neighbor's miss" {
  var house = Greenhouse.settled(air: :drifting)
  house.begin_a_deaf_run()
  house.stay_on_time(240)
  house.out_of_range = [3]
  house.stay_on_time(241)
  house.out_of_range = []
  house.stay_on_time(255)
}

test "a sensor is treated as after a miss until it hears again" {
  var house = Greenhouse.settled()
  house.begin_a_deaf_run()
  for round in 11..=14 {
    house.stay_on_time(round)
    expect house.requests_to(5) == List.filled(5, (5, round, 1, 15)) and house.bytes() == 947
    expect house.assignments[5] == Assignment { sensor: 5, neighbors: [], layers: 16 }
  }

  house.deaf = []
  house.miss([])
  expect house.requests_to(5) == [(5, 15, 1, 15)] and house.bytes() == 996
  expect house.assignments[5] == Assignment { sensor: 5, neighbors: usual_neighbors, layers: 1 }
  house.miss([])
  expect house.bytes() == 840
}

test "a sensor that hears again catches up on its run's missing blocks" {
  var house = Greenhouse.settled(Options { backlog: 8 })
  house.make_drop([(5, 13)])
  house.begin_a_deaf_run()
  for round in 11..=14 {
    house.miss([])
    expect house.missed == if round == 13 { range(5, 6) } else { [] }
  }

  house.deaf = []
  house.stay_on_time(15)
  expect house.requests_to(5)
    == [(5, 15, 1, 15), (5, 10, 0, 0), (5, 13, 1, 1), (5, 13, 2, 3), (5, 13, 4, 7), (5, 13, 8, 15)]
  expect house.late == [(5, 10), (5, 13)] and house.lost.is_empty()
}

test "a missing block is guessed by what its run has taught, even beyond the backlog" {
  var house = Greenhouse.settled(Options { backlog: each(1, 8) }, air: :drifting)
  house.begin_a_deaf_run()
  house.stay_on_time(39)
  house.miss([5])
  house.deaf = []
  house.stay_on_time(41)
  expect house.late == [(5, 40)] and house.late_requests() == [(5, 40, 0, 2)]
}

test "a sensor that can't hear is guessed from its twin, and isn't used as another's" {
  var house = Greenhouse.settled(twins: [(5, 6), (4, 5)])
  house.make_drop([(5, 13), (6, 13)])
  house.begin_a_deaf_run()
  for round in 11..=15 {
    expect house.assignments[5].neighbors.is_empty()
    expect house.assignments[4].neighbors == usual_neighbors
    if round == 15 { house.deaf = [] }
    house.stay_on_time(round)
  }

  expect house.assignments[5].neighbors == [6] and house.assignments[4].neighbors == [5]
}

test "a sensor that can't hear is guessed from a twin whose own block is saved" {
  var house = Greenhouse.settled(twins: [(4, 5), (5, 6)])
  house.make_drop(blocks([4, 5, 6], [14]))
  house.miss_round(4, 10)
  house.deaf = [4]
  house.stay_on_time(11)
  house.out_of_range = [5]
  house.run_round()
  expect house.missed == [4, 5]
  (house.out_of_range, house.deaf) = ([], [4, 5])
  house.stay_on_time(19)
}

test "a new receiver saves nothing, and catches up once the sensor hears again" {
  backlog: BacklogLength = each(0, 8)
  var house = Greenhouse.settled(Options { backlog })
  house.stay_on_time(9)
  options = Options { whole_senders: 2, backlog, first_round: 10 }
  (house.receiver, house.deaf) = (Receiver.new(sensors, block_size, options), [5])
  for round in 10..=14 {
    house.run_round()
    expect house.missed == [5] and house.late.is_empty()
    expect house.lost == if backlog == 0 { blocks([5], [round]) } else { [] }
  }

  house.deaf = []
  for (round, missing) in [(15, range(10, 14)), (16, range(14, 15))] {
    house.stay_on_time(round)
    expect house.late == if backlog == 0 { List<Block>() } else { blocks([5], missing) }
    expect house.late_requests() == house.late.map(block => (5, block.1, 1, 15))
    expect house.lost.is_empty()
  }
}

fn Greenhouse.whole_senders(self) -> List<Int> {
  everyone.filter(sensor => @assignments[sensor].layers == 16)
}

test "a whole sender that can't hear is stood in for only until it's heard" {
  var house = Greenhouse.settled()
  house.miss_round(0, 10)
  expect house.whole_senders() == [0, 18, 19]
  house.deaf = [0]
  for round in 11..=14 {
    house.stay_on_time(round)
    expect house.whole_senders() == [0, 19] and house.batches.is_empty()
    expect house.bytes() == if round == 11 { 977 } else { 840 }
  }
}

test "a block of zeros passes from no neighbors, and ends its run" {
  var house = Greenhouse.settled()
  for sensor in everyone { house.script(sensor, 12).fill(0) }
  house.begin_a_deaf_run()
  house.stay_on_time(11)
  expect house.requests_to(5) == List.filled(5, (5, 11, 1, 15))
    and house.assignments[5].layers == 16
  house.stay_on_time(12)
  expect house.requests_to(5).is_empty()
  expect house.assignments[5].layers == 1 and house.assignments[5].neighbors.size == 8
  house.stay_on_time(15)
}
