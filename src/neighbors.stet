// Chooses the order in which sensors are decoded, and the neighbors that each is predicted from.
//
// It grows like Prim's spanning tree: the next sensor is always the one that's most like any that
// has already had its turn. A sensor's neighbors are the likest of those that came before it. Each
// pair is compared once, and no table of pairs is kept.

import ./assignment { Assignment, is_in_dependency_order }
import ./history { History }
import ./predictor { max_neighbors }
import ./wire { SensorId }

data Candidate { sensor: SensorId, likeness: Int }

// A sensor that hasn't had its turn, and its best neighbors so far, with the best first.
data Waiting { sensor: SensorId, shortlist: List<Candidate> = [] }

// Returns an assignment for each sensor, with its layers still to be chosen. A sensor with no
// history has no neighbors, and is nobody's neighbor.
pub fn choose(histories: [History]) -> List<Assignment> {
  tested claim result.size == histories.size
  tested claim is_in_dependency_order(result)

  var order = List<Assignment>()
  var waiting = List.filled_by(histories.size, i => Waiting { sensor: u32(i) })
  var next = 0
  while not waiting.is_empty() {
    Waiting { sensor, shortlist } = waiting.swap_remove(next)
    order.push(Assignment { sensor, neighbors: shortlist.map(candidate => candidate.sensor) })
    next = if histories[sensor].is_empty() { 0 } else { offer(sensor, edit waiting, histories) }
  }

  order
}

// Offers a sensor as a neighbor to all that are waiting, and returns the position of the one that
// now has the best neighbor.
simd fn offer(sensor: SensorId, edit waiting: [Waiting], histories: [History]) -> Int {
  var next = 0, best = -1
  for at in 0..waiting.size {
    other = histories[waiting[at].sensor]
    if other.is_empty() { continue }
    consider(
      Candidate { sensor, likeness: histories[sensor].likeness(other) },
      edit waiting[at].shortlist,
    )
    likeness = waiting[at].shortlist[0].likeness
    if likeness > best { (next, best) = (at, likeness) }
  }

  next
}

inline fn consider(candidate: Candidate, edit shortlist: List<Candidate>) {
  if shortlist.size == max_neighbors {
    if candidate.likeness <= shortlist[max_neighbors - 1].likeness { return }
    _ = shortlist.pop()
  }

  place = shortlist.find_where(listed => listed.likeness < candidate.likeness) else shortlist.size
  shortlist.insert(place, candidate)
}
