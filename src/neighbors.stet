// Chooses the order in which sensors are decoded, and the neighbors that each is predicted from.
//
// It grows like Prim's spanning tree: the next sensor is always the one that's most like any that
// has already had its turn. A sensor's neighbors are the likest of those that came before it. Each
// pair is compared once, and no table of pairs is kept.
//
// A sensor with a twin has only that neighbor. If its turn comes first, it lets the twin go ahead.

import ./assignment { Assignment, is_in_dependency_order }
import ./history { History }
import ./layers { all_layers }
import ./predictor { max_neighbors }
import ./twins { Twins }
import ./wire { SensorId }

data Candidate { sensor: SensorId, likeness: Int }
type Shortlist = List<Candidate> where it.size <= max_neighbors

// A sensor that hasn't had its turn, and its best neighbors so far, with the best first.
data Waiting { sensor: SensorId, shortlist: Shortlist = [] }

// Returns an assignment for each sensor, with its layers still to be chosen. A sensor with no
// history has no neighbors, and is nobody's neighbor.
pub fn choose(histories: [History], twins: Twins) -> List<Assignment> {
  require twins.by_sensor.size == histories.size <= 1 << 32

  claim never panics
  claim result.size == histories.size
  claim every planned in result { planned.sensor < histories.size }
  claim is_in_dependency_order(result)
  claim every planned in result { has_only_known_neighbors(planned, histories) }
  claim every planned in result {
    planned.layers == all_layers and planned.neighbors.size <= max_neighbors
  }

  claim every planned in result {
    if twins.in_use(planned.sensor, histories) is some(twin) { planned.neighbors == [twin] }
  }

  var order = List<Assignment>()
  var waiting = List.filled_by(histories.size, i => Waiting { sensor: u32(i) })
  var is_placed = List.filled(histories.size, false)
  var next = 0
  while not waiting.is_empty() {
    // The order stays sound, since a sensor waits only once and lists only those that are placed.
    invariant is_in_dependency_order(order)
    invariant every i, later in waiting {
      later.sensor < histories.size
        and not has_sensor(order, later.sensor)
        and every j in 0..i { waiting[j].sensor != later.sensor }
    }

    invariant every later in waiting {
      every listed in later.shortlist { has_sensor(order, listed.sensor) }
    }

    invariant every later in waiting {
      every listed in later.shortlist { are_known(later.sensor, listed.sensor, histories) }
    }

    // A twin is either placed or waiting.
    invariant is_placed.size == histories.size and every other: SensorId {
      if other < histories.size {
        is_placed[other] == has_sensor(order, other)
          and (is_placed[other] or any later in waiting { later.sensor == other })
      }
    }

    sensor = first_in_line(waiting[next].sensor, is_placed, twins, histories)
    if sensor != waiting[next].sensor {
      next = waiting.find_where(later => later.sensor == sensor) else panic("it isn't placed")
    }

    shortlist = waiting.swap_remove(next).shortlist
    neighbors: List<SensorId> = if twins.in_use(sensor, histories) is some(twin) {
      [twin]
    } else {
      shortlist.map(candidate => candidate.sensor)
    }

    order.push(Assignment { sensor, neighbors })
    is_placed[sensor] = true
    next = if histories[sensor].is_empty() { 0 } else { offer(sensor, edit waiting, histories) }
  }

  order
}

// Goes from twin to twin, and returns the first sensor that has none to wait for.
fn first_in_line(
  start: SensorId,
  is_placed: [Bool],
  twins: Twins,
  histories: [History],
) -> SensorId {
  proved require start < is_placed.size == histories.size, twins.by_sensor.size == histories.size
  proved require not is_placed[start]
  claim never panics
  claim terminates
  claim result < is_placed.size and not is_placed[result]
  claim if twins.in_use(result, histories) is some(twin) { is_placed[twin] }

  var sensor = start
  while twins.in_use(sensor, histories) is some(twin) and not is_placed[twin] {
    decreases twins.rank(sensor)

    sensor = twin
  }

  sensor
}

// Offers a sensor as a neighbor to all that are waiting, and returns the position of the one that
// now has the best neighbor.
simd fn offer(sensor: SensorId, edit waiting: [Waiting], histories: [History]) -> Int {
  proved require sensor < histories.size, every later in waiting { later.sensor < histories.size }
  claim never panics
  claim result == 0 or 0 <= result < waiting.size
  claim every i, after in waiting { gained_only(sensor, (old waiting)[i], after) }
  claim every i, before in old waiting {
    has_history(before.sensor, histories) or waiting[i].shortlist == before.shortlist
  }

  var next = 0, best = -1
  for at in 0..waiting.size {
    other = histories[waiting[at].sensor]
    if other.is_empty() { continue }
    consider(
      Candidate { sensor, likeness: histories[sensor].likeness(other) },
      edit waiting[at].shortlist,
    )
    likeness = waiting[at].shortlist[0].likeness
    if likeness > best { (next, best) = (at, likeness) }
  }

  next
}

inline fn consider(candidate: Candidate, edit shortlist: Shortlist) {
  claim every listed in shortlist { listed == candidate or (old shortlist).has(listed) }

  if shortlist.size == max_neighbors {
    if candidate.likeness <= shortlist[max_neighbors - 1].likeness { return }
    _ = shortlist.pop()
  }

  place = shortlist.find_where(listed => listed.likeness < candidate.likeness) else shortlist.size
  shortlist.insert(place, candidate)
}

// A sensor and each of its neighbors all have a history.
pub spec fn has_only_known_neighbors(planned: Assignment, histories: [History]) -> Bool {
  every neighbor in planned.neighbors { are_known(planned.sensor, neighbor, histories) }
}

spec fn are_known(a: SensorId, b: SensorId, histories: [History]) -> Bool {
  has_history(a, histories) and has_history(b, histories)
}

spec fn has_history(sensor: SensorId, histories: [History]) -> Bool {
  sensor < histories.size and not histories[sensor].is_empty()
}

spec fn has_sensor(order: [Assignment], sensor: SensorId) -> Bool {
  any planned in order { planned.sensor == sensor }
}

spec fn gained_only(sensor: SensorId, before: Waiting, after: Waiting) -> Bool {
  after.sensor == before.sensor
    and every listed in after.shortlist { listed.sensor == sensor or before.shortlist.has(listed) }
}
