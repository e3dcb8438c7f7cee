// A sensor's run of misses begins when a round ends without its block. It lasts until a block
// passes without the guess at the round's end, so it also covers the blocks that this guess saves.
// The receiver forgets such a sensor's history, so a run keeps what was known when it began, and
// what those blocks have shown since.

import ./assignment { Assignment }
import ./guesses { Sources }
import ./history { History }
import ./inbox { Inbox }
import ./layers { LayerCount }
import ./wire { Round, SensorId }

data Remembered { sensor: SensorId, readings: List<i16> }

// The latest readings of a run's sensor and some of its neighbors, as of one round.
data Snapshot { round: Round, members: List<Remembered> }

fn Snapshot.has(self, sensor: SensorId) -> Bool { @members.any(member => member.sensor == sensor) }

fn Snapshot.has_all(self, sensors: [SensorId]) -> Bool { sensors.all(sensor => @has(sensor)) }

// Each missing block keeps its run as it was in its own round, so the large parts are shared.
pub type Run {
  pub readonly sensor: SensorId,

  // These are from the plan for its first round.
  pub readonly layers: LayerCount,
  pub readonly sources: Frozen<Sources>,

  // The histories that its first round was decoded by.
  start: Frozen<Snapshot>,

  // Each has a block that was saved, and those of its decoded neighbors. They're the latest, with
  // the oldest first, and no more than fill a history.
  lessons: List<Frozen<Snapshot>> = [],
}

pub fn Run.new(round: Round, planned: Assignment, sources: Sources, histories: [History]) -> Run {
  members = ([planned.sensor] + sources.neighbors).map(sensor => {
    Remembered { sensor, readings: histories[sensor].readings }
  })

  Run {
    sensor: planned.sensor,
    layers: planned.layers,
    sources: Frozen.of(sources),
    start: Frozen.of(Snapshot { round, members }),
  }
}

pub fn Run.first_round(self) -> Round { @start.round }

// Returns the run once it has learned from a round in which its block was saved.
pub fn Run.with_lesson(self, inboxes: [Inbox]) -> Run {
  proved require @sensor < inboxes.size,
    @is_for(@sensor, inboxes.size),
    inboxes[@sensor].remainders.size >= 1
  claim never panics

  own = inboxes[@sensor]
  members = ([@sensor] + @sources.neighbors).filter_map(sensor => {
    block = try inboxes[sensor].released
    some(Remembered { sensor, readings: block.last_items(history.memory) })
  })

  kept = @lessons.last_items(history.blocks_to_fill(own.remainders.size) - 1)
  Run { ..self, lessons: kept + [Frozen.of(Snapshot { round: own.round, members })] }
}

// If some of these neighbors are back from an absence, this returns the rest.
pub fn Run.steady_among(self, neighbors: [SensorId]) -> List<SensorId>? {
  claim if result is some(steady) {
    steady.size <= neighbors.size and every neighbor in steady { neighbors.has(neighbor) }
  }

  latest = try @lessons.last_where(lesson => neighbors.any(neighbor => lesson.has(neighbor)))
  if latest.has_all(neighbors) { none } else { neighbors.filter(neighbor => latest.has(neighbor)) }
}

// Returns what each of these sensors read before the run, and then in its lessons that are more
// than `age` rounds old. Their readings only line up if a lesson is used for all of them or none.
pub fn Run.recall(self, sensors: [SensorId], round: Round, age: Size) -> List<List<i16>> {
  claim never panics
  claim result.size == sensors.size

  shared = @lessons.filter(lesson => round -% lesson.round > age and lesson.has_all(sensors))
  sensors.map(sensor => joined(readings_of(sensor, [@start]), readings_of(sensor, shared)))
}

fn readings_of(sensor: SensorId, snapshots: [Frozen<Snapshot>]) -> List<i16> {
  var readings = List<i16>()
  for snapshot in snapshots {
    if snapshot.members.first_where(member => member.sensor == sensor) is some(member) {
      readings.extend(member.readings)
    }
  }

  readings
}

// A run may have begun long before its lessons, and all the drift in between would look like one
// huge swing. So the older readings are moved to meet the newer ones.
fn joined(take older: List<i16>, newer: [i16]) -> List<i16> {
  if older.last() is some(end) and newer.first() is some(start) {
    step = start -% end
    for edit reading in older { reading = reading +% step }
  }

  older + newer
}

// Whether a run is this sensor's, in a greenhouse that has all of its neighbors.
pub spec fn Run.is_for(self, sensor: Int, sensors: Int) -> Bool {
  @sensor == sensor and every neighbor in @sources.neighbors { neighbor < sensors }
}
