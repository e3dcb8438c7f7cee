// What each sensor does in a round, and the rule that keeps a round's assignments free of loops.

import ./layers { LayerCount, all_layers }
import ./wire { SensorId }

pub data Assignment {
  sensor: SensorId,

  // The sensors that it's predicted from, with the likest first.
  neighbors: List<SensorId>,

  // How many layers it sends unasked. With all 16, it sends whole readings.
  layers: LayerCount = all_layers,
}

// No sensor has two assignments, and each one's neighbors come before it.
pub spec fn is_in_dependency_order(assignments: [Assignment]) -> Bool {
  every i, later in assignments {
    (every j in 0..i { assignments[j].sensor != later.sensor })
      and every neighbor in later.neighbors {
        any j in 0..i { assignments[j].sensor == neighbor }
      }
  }
}
