// The rules that the end of every drawn round is checked against.
import remainders { Assignment, Outcome, Receiver, Round, Sender }
import ./logbook { Logbook }

// Returns what the round would give if every block that `decode` has left were missed. A stranger's
// frame takes the place of its checksum, and doesn't disturb a block that has passed.
pub fn outcome_if_none_is_saved(take receiver: Receiver, heard: Set<u32>) -> Outcome {
  var stranger = Sender.new(9999)
  _ = stranger.receive([1])
  frame = stranger.send(receiver.round, List.filled(receiver.block_size(), i16(0)))
  for sensor in heard { receiver.receive(sensor, frame) }
  receiver.finish_round()
}

pub fn expect_saving_changes_no_plan(outcome: Outcome, unsaved: Outcome) {
  expect outcome.assignments == unsaved.assignments and outcome.notices == unsaved.notices
}

pub fn expect_each_sensor_after_its_neighbors(assignments: [Assignment], sensors: [u32]) {
  var earlier = List<u32>()
  for planned in assignments {
    expect planned.neighbors.all(neighbor => earlier.has(neighbor))
    earlier.push(planned.sensor)
  }

  expect earlier.sorted() == sensors
}

pub fn expect_up_to_eight_neighbors_unless_whole(assignments: [Assignment]) {
  for planned in assignments {
    expect planned.neighbors.is_empty() == (planned.layers == 16)
    expect planned.neighbors.size <= 8
  }
}

pub fn expect_sensors_in_runs_stand_alone(assignments: [Assignment], is_in_run: [Bool]) {
  for planned in assignments {
    expect planned.neighbors.all(neighbor => not is_in_run[neighbor])
    expect planned.layers == 16 or not is_in_run[planned.sensor]
  }
}

pub fn expect_twins_are_listed(assignments: [Assignment], twins: Map<u32, u32>, is_in_run: [Bool]) {
  for planned in assignments {
    if twins.get(planned.sensor) is some(twin) and not is_in_run[twin] {
      expect planned.neighbors == [twin] or planned.layers == 16
    }
  }
}

// A sensor is asked for missing blocks only if it's on time, for the oldest first, and for no more
// than its limit, apart from those that are gone.
pub fn expect_orderly_catching_up(outcome: Outcome, logbook: Logbook, round: Round, limit: Int) {
  for sensor, block in outcome.readings {
    ages = logbook.ages_asked_of(u32(sensor), round)
    counted = ages.filter(age => not logbook.gone.has((u32(sensor), age)))
    expect ages.reversed().is_sorted() and Set.of(counted).size <= limit
    expect ages.is_empty() or block is not none
  }
}
