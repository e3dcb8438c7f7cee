// Plans a round: who sends whole readings, and how many layers the others send.

import ./assignment { Assignment, is_in_dependency_order }
import ./guesses { Sources }
import ./history { History }
import ./layers { LayerCount, all_layers }
import ./neighbors
import ./predictor { Predictor }
import ./twins { Twins }
import ./wire { SensorId }

pub type BlockSize = Size where it >= 1

// What a plan has to weigh. The receiver's Options describes the last two.
pub data Terms { block_size: BlockSize, whole_senders: Size, packet_overhead: u16 }

pub type Plan {
  // These are in the order of decoding, and each has its sources and predictor at the same
  // position. A whole sender lists no neighbors but may have sources, in case it sends fewer
  // layers.
  pub readonly assignments: List<Assignment>,
  pub readonly sources: List<Sources>,
  pub readonly predictors: List<Predictor>,
}
  claim is_in_dependency_order(@assignments)
  claim @sources.size == @assignments.size and @predictors.size == @assignments.size
  claim every planned in @assignments {
    planned.sensor < @assignments.size and are_below(planned.neighbors, @assignments.size)
  }

  claim every sensor in 0..@assignments.size {
    any planned in @assignments { planned.sensor == sensor }
  }
  claim every chosen in @sources { are_below(chosen.neighbors, @assignments.size) }

pub spec fn are_below(sensors: [SensorId], count: Int) -> Bool {
  every sensor in sensors { sensor < count }
}

// `sending` has the number of layers that each sensor sends now.
pub fn Plan.new(histories: [History], sending: [LayerCount], terms: Terms, twins: Twins) -> Plan {
  require sending.size == histories.size <= 1 << 32, twins.by_sensor.size == histories.size

  claim never panics
  claim result.assignments.size == histories.size
  claim every planned in result.assignments {
    neighbors.has_only_known_neighbors(planned, histories)
      and planned.neighbors.is_empty() == (planned.layers == all_layers)
  }

  // A sensor with a twin has the layers that are cheapest with it, so it's never one of the few.
  claim every planned in result.assignments {
    if twins.in_use(planned.sensor, histories) is some(twin) {
      planned.layers == layers_with(twin, planned.sensor, histories, sending, terms)
        and (planned.layers == all_layers or planned.neighbors == [twin])
    }
  }

  var assignments = neighbors.choose(histories, twins)
  var sources = List<Sources>(), predictors = List<Predictor>()
  spec chosen = assignments
  for edit planned in assignments {
    fit = predictor.fit(planned.sensor, planned.neighbors, histories)
    if not planned.neighbors.is_empty() {
      planned.layers = cheapest_layers(fit.misses, sending[planned.sensor], terms)
    }

    sources.push(sources_for(planned, histories, twins))
    predictors.push(fit.predictor)
  }

  candidates = hardest_to_predict(assignments, histories, sending, twins)
  for at in candidates.first_items(terms.whole_senders) {
    invariant differ_only_in_layers(chosen, assignments)

    assignments[at].layers = all_layers
  }

  for edit planned in assignments {
    if planned.layers == all_layers { planned.neighbors.clear() }
  }

  proof pigeonhole_in_range(assignments, planned => Int(planned.sensor), 0, assignments.size)
  Plan { assignments, sources, predictors }
}

fn sources_for(chosen: Assignment, histories: [History], twins: Twins) -> Sources {
  proved require chosen.sensor < histories.size == twins.by_sensor.size

  twin = twins.in_use(chosen.sensor, histories) else return Sources.learned(chosen.neighbors)
  Sources.twin(twin)
}

// Returns the number of layers that would have cost the fewest bytes over the latest blocks. Too
// few cost requests and their answers, and a change of assignment costs a notice.
fn cheapest_layers(misses: [i16], sending: LayerCount, terms: Terms) -> LayerCount {
  require misses.size <= history.memory
  claim never panics

  layer_cost = layers.layer_size(terms.block_size)
  request_cost = 2 * (wire.request_size + Int(terms.packet_overhead))
  notice_cost = wire.notice_size + Int(terms.packet_overhead)

  // The oldest block may be partly forgotten, and what's left of it would look too easy.
  partial = if misses.size > terms.block_size { misses.size % terms.block_size } else { 0 }
  needs = misses[partial..].chunks(terms.block_size).map(block => layers.layers_needed(block))

  // How many blocks need more than each number of layers.
  needing_more = List.filled_by(all_layers, held => needs.count(needed => needed > held))

  var best = sending, lowest_cost = i128.max_value()
  for count in 1..=all_layers {
    var cost = i128(count * needs.size) * layer_cost

    // These are the sizes of the requests that Inbox.wanted makes.
    for size in [1, 2, 4, 8] {
      held = count + size - 1
      if held >= all_layers { break }
      answer_cost = i128(min(size, all_layers - held)) * layer_cost
      cost += needing_more[held] * (request_cost + answer_cost)
    }

    if count != sending { cost += notice_cost }
    if cost < lowest_cost { (best, lowest_cost) = (count, cost) }
  }

  best
}

// Returns the positions of the sensors that are working and have no twin in use, starting with
// those that lose least by sending whole readings. One that does so already has a head start, so
// that the job doesn't change hands over a single layer.
fn hardest_to_predict(
  assignments: [Assignment],
  histories: [History],
  sending: [LayerCount],
  twins: Twins,
) -> List<Int> {
  proved require sending.size == histories.size == twins.by_sensor.size,
    every planned in assignments { planned.sensor < histories.size }
  claim never panics
  claim every at in result {
    0 <= at < assignments.size and twins.in_use(assignments[at].sensor, histories) is none
  }

  var positions = List<Int>()
  for at, planned in assignments {
    sensor = planned.sensor
    if not histories[sensor].is_empty() and twins.in_use(sensor, histories) is none {
      positions.push(at)
    }
  }

  positions.sort_by_int(at => {
    saved = all_layers - assignments[at].layers
    if sending[assignments[at].sensor] == all_layers or saved == 0 { saved } else { saved + 2 }
  })

  positions
}

// Only a sensor that has neighbors may get fewer layers.
spec fn differ_only_in_layers(before: [Assignment], after: [Assignment]) -> Bool {
  after.size == before.size and every i, planned in after {
    planned.sensor == before[i].sensor
      and identical(planned.neighbors, before[i].neighbors)
      and (planned.layers == all_layers or not planned.neighbors.is_empty())
  }
}

// The number of layers that's cheapest for a sensor whose only neighbor is this one.
spec fn layers_with(
  twin: SensorId,
  sensor: SensorId,
  histories: [History],
  sending: [LayerCount],
  terms: Terms,
) -> Int {
  require sensor < sending.size == histories.size, twin < histories.size

  cheapest_layers(predictor.fit(sensor, [twin], histories).misses, sending[sensor], terms)
}
