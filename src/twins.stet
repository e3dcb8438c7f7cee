// The twins that the installer has named. A sensor is decoded after its twin, so they never form a
// loop.

import ./history { History }
import ./wire { SensorId }

// Why a sensor's twin wasn't changed.
pub type TwinRefusal = unknown_sensor | unknown_twin | own_twin | forms_loop

TwinRefusal is Shown {
  fn text(self) -> Text {
    match self {
      :unknown_sensor => "there's no sensor with that number"
      :unknown_twin => "there's no sensor with the twin's number"
      :own_twin => "a sensor can't be its own twin"
      :forms_loop => "the twins would form a loop, so none of them could be decoded first"
    }
  }
}

// Each sensor ranks above its twin, which shows that there's no loop.
spec data Ranks { by_sensor: [Int] }

pub type Twins { pub readonly by_sensor: List<SensorId?>, ranks: ProofOnly<Ranks> }
  claim @ranks.by_sensor.size == @by_sensor.size and every rank in @ranks.by_sensor { rank >= 0 }
  claim every sensor, named in @by_sensor {
    if named is some(twin) {
      twin < @by_sensor.size and @ranks.by_sensor[twin] < @ranks.by_sensor[sensor]
    }
  }

pub fn Twins.new(sensors: Size) -> Twins {
  claim result.by_sensor.size == sensors and every named in result.by_sensor { named is none }

  by_sensor: List<SensorId?> = List.filled(sensors, none)
  Twins { by_sensor, ranks: proof_only(Ranks { by_sensor: by_sensor.map(_ => 0) }) }
}

pub fn Twins.set(edit self, sensor: SensorId, twin: SensorId?) fails TwinRefusal {
  claim never panics
  claim terminates
  claim succeeds == (old self).allows(sensor, twin)
  claim if fails { identical(self, old self) }
  claim @by_sensor.size == old @by_sensor.size and every other, named in @by_sensor {
    named == if succeeds and other == sensor { twin } else { (old @by_sensor)[other] }
  }

  if sensor >= @by_sensor.size { fail :unknown_sensor }
  if twin is some(named) {
    if named >= @by_sensor.size { fail :unknown_twin }
    if named == sensor { fail :own_twin }
    if @leads_to(named, sensor) { fail :forms_loop }
  }

  @ranks = proof_only(@ranks_after(sensor, twin))
  @by_sensor[sensor] = twin
}

// Whether going from twin to twin gets from one sensor to another.
fn Twins.leads_to(self, start: SensorId, goal: SensorId) -> Bool {
  proved require start < @by_sensor.size
  claim result == @depends_on(start, goal)

  var sensor = start
  while sensor != goal {
    decreases @rank(sensor)

    sensor = @by_sensor[sensor] else return false
  }

  true
}

// Returns the twin that a sensor is to be predicted from. A sensor in a run of misses has no
// history, and its twin counts only if both have one.
pub fn Twins.in_use(self, sensor: SensorId, histories: [History]) -> SensorId? {
  proved require sensor < @by_sensor.size == histories.size

  twin = try @by_sensor[sensor]
  if histories[sensor].is_empty() or histories[twin].is_empty() { none } else { twin }
}

pub spec fn Twins.rank(self, sensor: Int) -> Int {
  claim result >= 0

  @ranks.by_sensor.get(sensor) else 0
}

// Whether a sensor is the other, or its twin depends on the other.
pub spec fn Twins.depends_on(self, sensor: Int, other: Int) -> Bool {
  decreases @rank(sensor)

  sensor == other or (@by_sensor.get(sensor) is some(some(twin)) and @depends_on(twin, other))
}

// Whether the sensors exist, and the change wouldn't make one depend on itself.
pub spec fn Twins.allows(self, sensor: SensorId, twin: SensorId?) -> Bool {
  sensor < @by_sensor.size
    and if twin is some(named) { named < @by_sensor.size and not @depends_on(named, sensor) }
}

// A sensor and all that depend on it are lifted above its new twin.
spec fn Twins.ranks_after(self, sensor: SensorId, twin: SensorId?) -> Ranks {
  lift = if twin is some(named) { @rank(named) + 1 } else { 0 }
  Ranks {
    by_sensor: range_list(0, @by_sensor.size).map(other => {
      @rank(other) + if @depends_on(other, sensor) { lift } else { 0 }
    }),
  }
}
