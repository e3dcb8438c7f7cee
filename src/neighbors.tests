import ./samples { history_of, wander, with_noise }

fn without_twins(histories: [History]) -> List<Assignment> {
  choose(histories, Twins.new(histories.size))
}

test "sensors find the others in their own house" {
  airs = [wander(1), wander(2), wander(3)]
  turns = without_twins(List.filled_by(18, i => history_of(with_noise(airs[i % 3], i, 3))))

  // Only the first sensor of each house has to look elsewhere.
  expect turns.count(turn => turn.neighbors.first() is some(best) and best % 3 == turn.sensor % 3)
    == 15
}

test "each turn has the likest of the sensors before it" (blocks: List<List<i16>>) {
  histories = blocks.map(block => history_of(block))
  var earlier = List<SensorId>()
  for turn in without_twins(histories) {
    own = histories[turn.sensor]
    usable = earlier.filter(other => not own.is_empty() and not histories[other].is_empty())
    ranked = usable.map(other => own.likeness(histories[other])).sorted().reversed()
    expect turn.neighbors.map(other => own.likeness(histories[other]))
      == ranked.first_items(max_neighbors)
    expect turn.neighbors.all(other => usable.has(other))
    expect Set.of(turn.neighbors).size == turn.neighbors.size
    earlier.push(turn.sensor)
  }

  expect earlier.sorted() == List.filled_by(blocks.size, i => u32(i))
}

test "identical sensors don't choose each other" {
  expect without_twins(List.filled(2, history_of(wander(1))))
    == [Assignment { sensor: 0, neighbors: [] }, Assignment { sensor: 1, neighbors: [0] }]
}

test "the next turn goes to the sensor that's most like one before it" {
  air = wander(1)
  turns = without_twins([0, 20, 5, 60, 10].map(noise => history_of(with_noise(air, noise, noise))))
  expect turns.map(turn => turn.sensor) == [0, 2, 4, 1, 3]
}

test "a sensor lets its twin go ahead, and is still a neighbor to those after it" {
  var twins = Twins.new(4)
  twins.set(0, 1)
  twins.set(1, 2)
  air = wander(1)
  turns = choose([0, 5, 10, 60].map(noise => history_of(with_noise(air, noise, noise))), twins)
  expect turns.map(turn => turn.sensor) == [2, 1, 0, 3]
  expect turns.map(turn => turn.neighbors.sorted()) == [[], [2], [1], [0, 1, 2]]
}
