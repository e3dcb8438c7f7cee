// A gap is an unbroken run of rounds that a sensor missed. The receiver forgets such a sensor's
// history, so a gap keeps what was known when it began.

import ./history { History }
import ./inbox { Inbox }
import ./layers { LayerCount }
import ./plan { Plan }
import ./predictor { is_decoded, max_neighbors }
import ./wire { Round, SensorId }

// A sensor's latest readings from before a gap.
pub data Remembered { sensor: SensorId, readings: List<i16> }

pub data Gap {
  first_round: Round,

  // These are from the plan for its first round.
  layers: LayerCount,
  own: Remembered,
  neighbors: List<Remembered>,
} where neighbors.size <= max_neighbors

// The gaps of the sensors that missed the latest round.
pub type Gaps {
  pub readonly by_sensor: List<Frozen<Gap>?>,

  // The sensors that have one, each after those of its neighbors that do. A gap's neighbors were
  // all on time just before it, so none of them has an older gap.
  pub readonly order: List<SensorId> = [],
}

pub fn Gaps.new(sensors: Size) -> Gaps { Gaps { by_sensor: List.filled(sensors, none) } }

// Ends the gaps of the sensors that were on time in a round, and begins one for each other that
// has none. The plan and the histories are those that the round was decoded by.
pub fn Gaps.record(edit self, round: Round, inboxes: [Inbox], plan: Plan, histories: [History]) {
  @order.retain(sensor => not is_decoded(inboxes, sensor))
  for at, planned in plan.assignments {
    sensor = planned.sensor
    if is_decoded(inboxes, sensor) {
      @by_sensor[sensor] = none
    } else if @by_sensor[sensor] is none {
      @by_sensor[sensor] = Frozen.of(Gap {
        first_round: round,
        layers: planned.layers,
        own: remember(sensor, histories),
        neighbors: plan.predictors[at].neighbors.map(neighbor => remember(neighbor, histories)),
      })

      @order.push(sensor)
    }
  }
}

fn remember(sensor: SensorId, histories: [History]) -> Remembered {
  Remembered { sensor, readings: histories[sensor].readings }
}
