// The twins that the installer has named. A sensor is decoded after its twin, so they never form a
// loop.

import ./history { History }
import ./wire { SensorId }

// Why a sensor's twin wasn't changed.
pub type TwinRefusal = unknown_sensor | unknown_twin | own_twin | forms_loop

TwinRefusal is Shown {
  fn text(self) -> Text {
    match self {
      :unknown_sensor => "there's no sensor with that number"
      :unknown_twin => "there's no sensor with the twin's number"
      :own_twin => "a sensor can't be its own twin"
      :forms_loop => "the twins would form a loop, so none of them could be decoded first"
    }
  }
}

pub type Twins { pub readonly by_sensor: List<SensorId?> }
  claim every named in @by_sensor {
    if named is some(twin) { twin < @by_sensor.size }
  }

pub fn Twins.new(sensors: Size) -> Twins { Twins { by_sensor: List.filled(sensors, none) } }

pub fn Twins.set(edit self, sensor: SensorId, twin: SensorId?) fails TwinRefusal {
  if sensor >= @by_sensor.size { fail :unknown_sensor }
  if twin is some(named) {
    if named >= @by_sensor.size { fail :unknown_twin }
    if named == sensor { fail :own_twin }
    if @leads_to(named, sensor) { fail :forms_loop }
  }

  @by_sensor[sensor] = twin
}

// Whether going from twin to twin gets from one sensor to another.
fn Twins.leads_to(self, start: SensorId, goal: SensorId) -> Bool {
  var sensor = start
  while sensor != goal { sensor = @by_sensor[sensor] else return false }
  true
}

// Returns the twin that a sensor is to be predicted from. A sensor whose latest block wasn't
// released on time has no history, and its twin counts only if both have one.
pub fn Twins.in_use(self, sensor: SensorId, histories: [History]) -> SensorId? {
  twin = try @by_sensor[sensor]
  if histories[sensor].is_empty() or histories[twin].is_empty() { none } else { twin }
}
