// A sensor's run of misses begins when a round ends without its block. It lasts until a block
// passes without the guess at the round's end, so it also covers the blocks that this guess saves.
// The receiver forgets such a sensor's history, so a run keeps what was known when it began, and
// what those blocks have shown since.

import ./assignment { Assignment }
import ./guesses { Sources }
import ./history { History }
import ./inbox { Inbox, is_decoded }
import ./layers { LayerCount }
import ./plan { Plan }
import ./wire { Round, SensorId }

// A sensor's latest readings from before a run, or from one of its rounds.
pub data Remembered { sensor: SensorId, readings: List<i16> }

// A round in which a run's block was saved, with that block and those of its decoded neighbors.
pub data Lesson { round: Round, blocks: List<Remembered> }

pub fn Lesson.block_of(self, sensor: SensorId) -> read Remembered? {
  @blocks.first_where(block => block.sensor == sensor)
}

pub fn Lesson.has(self, sensor: SensorId) -> Bool { @block_of(sensor) is not none }

pub fn Lesson.has_all(self, members: [Remembered]) -> Bool {
  members.all(member => @has(member.sensor))
}

pub data Run {
  first_round: Round,

  // These are from the plan for its first round.
  layers: LayerCount,
  sources: Frozen<Sources>,
  own: Remembered,
  neighbors: Frozen<List<Remembered>>,

  // The latest, with the oldest first, and no more than fill a history. Each missing block keeps
  // the run as it was in its own round, so the large parts are shared.
  lessons: List<Frozen<Lesson>> = [],
} where neighbors.size == sources.neighbors.size

// Returns the latest lesson that has any of these neighbors.
pub fn Run.latest_lesson_with(self, neighbors: [Remembered]) -> read Frozen<Lesson>? {
  @lessons.last_where(lesson => neighbors.any(neighbor => lesson.has(neighbor.sensor)))
}

// The runs that aren't over.
pub type Runs {
  pub readonly by_sensor: List<Frozen<Run>?>,

  // The sensors that have one, each after those of its neighbors that do. A run's neighbors had
  // none just before it, so none of them has an older run, and the newest runs go first.
  pub readonly order: List<SensorId> = [],
}
  claim every sensor in @order { sensor < @by_sensor.size }
  claim every sensor: SensorId {
    if @by_sensor.get(sensor) is some(some(_)) { @order.has(sensor) }
  }
  claim every sensor, open in @by_sensor {
    if open is some(run) { run.is_for(sensor, @by_sensor.size) }
  }

pub fn Runs.new(sensors: Size) -> Runs { Runs { by_sensor: List.filled(sensors, none) } }

// Ends the runs of the sensors that are decoded, and begins one for each other that has none, so it
// has to come before any block is saved. The plan and the histories are those that the round was
// decoded by.
pub fn Runs.record(edit self, round: Round, inboxes: [Inbox], plan: Plan, histories: [History]) {
  proved require @by_sensor.size == inboxes.size == plan.assignments.size == histories.size
  claim never panics
  claim @are_those_of(inboxes)

  // A run keeps the layers that were assigned in its first round.
  claim every planned in plan.assignments { @follows(planned, old self, inboxes) }

  @order.retain(sensor => not is_decoded(inboxes, sensor))
  var begun = 0
  for at, planned in plan.assignments {
    invariant @by_sensor.size == inboxes.size
    invariant every sensor in @order { sensor < @by_sensor.size }
    invariant every sensor: SensorId {
      if @by_sensor.get(sensor) is some(some(_)) and not is_decoded(inboxes, sensor) {
        @order.has(sensor)
      }
    }

    invariant every sensor, open in @by_sensor {
      if open is some(run) { run.is_for(sensor, @by_sensor.size) }
    }

    invariant every j in 0..at { @follows(plan.assignments[j], old self, inboxes) }
    invariant every j in at..plan.assignments.size {
      identical(
        @by_sensor[plan.assignments[j].sensor],
        (old @by_sensor)[plan.assignments[j].sensor],
      )
    }

    sensor = planned.sensor
    if is_decoded(inboxes, sensor) {
      @by_sensor[sensor] = none
    } else if @by_sensor[sensor] is none {
      neighbors = plan.sources[at].neighbors
      @by_sensor[sensor] = Frozen.of(Run {
        first_round: round,
        layers: planned.layers,
        sources: Frozen.of(plan.sources[at]),
        own: remember(sensor, histories),
        neighbors: Frozen.of(neighbors.map(neighbor => remember(neighbor, histories))),
      })

      @order.insert(begun, sensor)
      begun += 1
    }
  }

  prove every sensor, own in inboxes { (@by_sensor[sensor] is none) == (own.released is not none) }
}

fn remember(sensor: SensorId, histories: [History]) -> Remembered {
  Remembered { sensor, readings: histories[sensor].readings }
}

// Learns from the blocks that have been saved in a round.
pub fn Runs.learn(edit self, inboxes: [Inbox]) {
  proved require @by_sensor.size == inboxes.size
  proved require every own in inboxes { own.remainders.size >= 1 }
  claim never panics
  claim @by_sensor.size == inboxes.size
    and every sensor, open in @by_sensor { open?.layers == (old @by_sensor)[sensor]?.layers }

  for sensor, own in inboxes {
    if own.released is not none and @by_sensor[sensor] is some(run) {
      @by_sensor[sensor] = Frozen.of(run.with_lesson(inboxes))
    }
  }
}

fn Run.with_lesson(self, inboxes: [Inbox]) -> Run {
  own = inboxes[@own.sensor]
  members = [@own.sensor] + @neighbors.map(neighbor => neighbor.sensor)
  blocks = members.filter_map(sensor => {
    block = try inboxes[sensor].released
    some(Remembered { sensor, readings: block.last_items(history.memory) })
  })

  kept = @lessons.last_items(history.memory.ceil_div(own.remainders.size) - 1)
  Run { ..self, lessons: kept + [Frozen.of(Lesson { round: own.round, blocks })] }
}

// Whether each sensor that isn't decoded has a run.
pub spec fn Runs.cover(self, inboxes: [Inbox]) -> Bool {
  @by_sensor.size == inboxes.size
    and every sensor, own in inboxes { own.released is not none or @by_sensor[sensor] is not none }
}

// Whether just the sensors that aren't decoded have a run.
pub spec fn Runs.are_those_of(self, inboxes: [Inbox]) -> Bool {
  @by_sensor.size == inboxes.size
    and every sensor, own in inboxes { (@by_sensor[sensor] is none) == (own.released is not none) }
}

// Whether a run is this sensor's, in a greenhouse that has all of its neighbors.
pub spec fn Run.is_for(self, sensor: Int, sensors: Int) -> Bool {
  @own.sensor == sensor and every neighbor in @neighbors { neighbor.sensor < sensors }
}

// Whether a sensor has no run if it's decoded, and otherwise the one that it had, or else a new
// one with its assignment's layers.
pub spec fn Runs.follows(self, planned: Assignment, before: Runs, inboxes: [Inbox]) -> Bool {
  sensor = planned.sensor
  if sensor >= min(min(@by_sensor.size, before.by_sensor.size), inboxes.size) { return false }
  run = @by_sensor[sensor] else return inboxes[sensor].released is not none
  inboxes[sensor].released is none
    and run.layers
      == if before.by_sensor[sensor] is some(open) { open.layers } else { planned.layers }
}
