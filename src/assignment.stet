// What each sensor does in a round, and the rule that keeps a round's assignments free of loops.

import ./layers { LayerCount, all_layers }
import ./wire { SensorId }

pub data Assignment {
  sensor: SensorId,

  // The sensors that it's predicted from, with the likest first.
  neighbors: List<SensorId>,

  // How many layers it sends unasked. With all 16, it sends whole readings.
  layers: LayerCount = all_layers,
}

// No sensor has two assignments, and each one's neighbors come before it.
pub spec fn is_in_dependency_order(assignments: [Assignment]) -> Bool {
  every i, later in assignments {
    (every j in 0..i { assignments[j].sensor != later.sensor })
      and every neighbor in later.neighbors {
        any j in 0..i { assignments[j].sensor == neighbor }
      }
  }
}

// Going from a sensor to one of its neighbors, and on from there, never leads back to it. The path
// is a list of positions.
pub proof fn there_is_no_loop(assignments: [Assignment], path: [Size]) {
  require is_in_dependency_order(assignments)
  require path.size >= 2, every at in path { at < assignments.size }
  require every step in 1..path.size {
    assignments[path[step - 1]].neighbors.has(assignments[path[step]].sensor)
  }

  claim path[path.size - 1] < path[0]
  claim assignments[path[path.size - 1]].sensor != assignments[path[0]].sensor

  if path.size > 2 { there_is_no_loop(assignments, path[..path.size - 1]) }
}
