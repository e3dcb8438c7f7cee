import random
import ./inbox { Inbox }
import ./samples { history_of, wander, with_noise }

const usual = Terms { block_size: 64, whole_senders: 1, packet_overhead: 16 }

// Returns the assignments by sensor, for sensors that have been sending whole readings.
fn planned_for(
  blocks: [List<i16>],
  terms: Terms = usual,
  pairs: [(SensorId, SensorId)] = [],
) -> List<Assignment> {
  var twins = Twins.new(blocks.size)
  for (sensor, twin) in pairs { twins.set(sensor, twin) }
  histories = blocks.map(block => history_of(block))
  plan = Plan.new(histories, List.filled(blocks.size, LayerCount(16)), terms, twins)
  plan.assignments.sorted_by(planned => planned.sensor)
}

fn whole_senders_in(assignments: [Assignment]) -> List<u32> {
  assignments.filter(planned => planned.layers == 16).map(planned => planned.sensor)
}

test "with nothing to go on, everyone sends whole readings" {
  expect whole_senders_in(planned_for([[], [], []])) == [0, 1, 2]
}

test "a sensor's layers follow its noise" {
  air = wander(1)
  assignments = planned_for([air, air, with_noise(air, 2, 10), with_noise(air, 3, 80)])
  expect assignments.map(planned => planned.layers) == [16, 1, 5, 8]
}

test "the few that send whole readings are the hardest to predict, and a dead one doesn't count" {
  air = wander(1)
  blocks = [air, air, with_noise(air, 2, 80), air, []]
  assignments = planned_for(blocks, Terms { ..usual, whole_senders: 2 })
  expect whole_senders_in(assignments) == [0, 2, 4]
  expect assignments.all(planned => planned.neighbors.is_empty() == (planned.layers == 16))
  expect whole_senders_in(planned_for(blocks, Terms { ..usual, whole_senders: 9 })).size == 5
}

test "a sensor that can't be predicted sends whole readings" {
  var rng = random.new(1)
  noise = List.filled_by(256, _ => i16.wrap(rng.next()))
  expect whole_senders_in(planned_for([wander(1), wander(1), noise])) == [0, 2]
}

test "a rare miss gets a layer of its own only if asking is dear" {
  var misses = List.filled(256, i16(3))
  misses[100] = 4
  expect cheapest_layers(misses, 16, Terms { ..usual, packet_overhead: 0 }) == 3
  expect cheapest_layers(misses, 16, Terms { ..usual, packet_overhead: 30 }) == 4
}

// Returns what a block of 64 costs after its first frame's header, by asking as the receiver does.
fn cost_of_block(needed: LayerCount, assigned: LayerCount, packet_overhead: Int) -> Int {
  var inbox = Inbox.new(0, 0, 64), requests = -1
  while inbox.held < needed {
    frame = wire.write_frame(0, 0, List.filled(64, i16(0)), inbox.wanted(assigned))
    inbox.store(wire.read_frame(frame, 0, 64))
    requests += 1
  }

  8 * inbox.held + requests * 2 * (2 + packet_overhead)
}

test "no other assignment would have cost less, with the requests that the receiver makes" (
  needs: [LayerCount; 3],
  sending: LayerCount,
  packet_overhead: u8,
) {
  misses = needs.flat_map(needed => List.filled(64, i16(-(1 << (needed - 1)))))
  costs = List.filled_by(16, i => {
    notice = if i + 1 == sending { 0 } else { 1 + Int(packet_overhead) }
    notice + needs.sum(needed => cost_of_block(needed, i + 1, packet_overhead))
  })

  chosen = cheapest_layers(misses, sending, Terms { ..usual, packet_overhead })
  expect costs.min() == costs[chosen - 1]
}

test "an assignment isn't changed to save less than its notice costs" {
  misses = List.filled(256, i16(3))
  expect cheapest_layers(misses, 4, Terms { ..usual, packet_overhead: 40 }) == 4
  expect cheapest_layers(misses, 5, Terms { ..usual, packet_overhead: 40 }) == 3
}

test "the job of sending whole readings doesn't change hands over a single layer" {
  air = wander(1)
  histories = [air, with_noise(air, 2, 10), with_noise(air, 3, 20)].map(block => history_of(block))
  terms = Terms { ..usual, whole_senders: 2 }
  expect planned_for(histories.map(history => history.readings)).map(planned => planned.layers)
    == [16, 5, 6]
  expect whole_senders_in(Plan.new(histories, [16, 5, 6], terms, Twins.new(3)).assignments).sorted()
    == [0, 2]
  expect whole_senders_in(Plan.new(histories, [16, 16, 6], terms, Twins.new(3)).assignments)
      .sorted()
    == [0, 1]
}

test "a sensor's layers follow its twin, even if another would predict it better" {
  air = wander(1)
  blocks = [air, air, with_noise(air, 2, 10)]
  expect planned_for(blocks)[1].layers == 1
  expect planned_for(blocks, usual, [(1, 2)])[1]
    == Assignment { sensor: 1, neighbors: [2], layers: 5 }
}

test "a sensor that its twin can't predict sends whole readings, and isn't one of the few" {
  var rng = random.new(1)
  noise = List.filled_by(256, _ => i16.wrap(rng.next()))
  air = wander(1)
  blocks = [air, air, with_noise(air, 2, 10), noise]
  assignments = planned_for(blocks, Terms { ..usual, whole_senders: 2 }, [(3, 1)])
  expect assignments[3] == Assignment { sensor: 3, neighbors: [], layers: 16 }
  expect whole_senders_in(assignments) == [0, 2, 3]
}

test "the few are picked from those with no twin in use, as far as they go round" {
  air = wander(1)
  terms = Terms { ..usual, whole_senders: 3 }
  pairs: List<(SensorId, SensorId)> = [(0, 1), (1, 2), (3, 4)]
  expect whole_senders_in(planned_for([air, air, air, air, air], terms, pairs)) == [2, 4]
  expect whole_senders_in(planned_for([air, air, air, air, []], terms, pairs)) == [2, 3, 4]
}

type Noise = Int where 0 <= it <= 100
type OneOfSix = Int where 0 <= it < 6

// A sensor with no noise level wasn't released in the latest round.
test "a twin that isn't in use changes nothing in the plan" (
  noises: [Noise?; 6],
  changes: [(OneOfSix, OneOfSix); 6],
  whole_senders: OneOfSix,
) {
  air = wander(1, 32)
  histories = List.filled_by(6, i => {
    if noises[i] is some(noise) { history_of(with_noise(air, i, noise)) } else { History.new() }
  })

  var named = Twins.new(6), in_use = Twins.new(6)
  for (sensor, twin) in changes {
    named.set(u32(sensor), u32(twin)) catch _ {}
  }

  for sensor, chosen in named.by_sensor {
    if chosen is some(twin) and noises[sensor] is not none and noises[twin] is not none {
      in_use.set(u32(sensor), twin)
    }
  }

  (sending, terms) = (List.filled(6, LayerCount(16)), Terms { ..usual, whole_senders })
  expect Plan.new(histories, sending, terms, named).assignments
    == Plan.new(histories, sending, terms, in_use).assignments
}
