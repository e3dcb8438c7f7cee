// Sensor 0's twin is 1, whose twin is 2, whose twin is 3.
fn chain() -> Twins {
  var twins = Twins.new(5)
  for sensor in 0..3 { twins.set(u32(sensor), u32(sensor + 1)) }
  twins
}

test "a twin can be shared, named again, replaced and taken away" {
  var twins = chain()
  twins.set(4, 1)
  twins.set(4, 1)
  twins.set(0, 3)
  twins.set(2, none)
  twins.set(2, none)
  expect twins.by_sensor == [some(3), some(2), none, none, some(1)]
}

test "each refusal has its reason, and keeps the twin that the sensor had" {
  var twins = chain()
  expect twins.set(5, 1) fails :unknown_sensor
  expect twins.set(5, none) fails :unknown_sensor
  expect twins.set(1, 5) fails :unknown_twin
  expect twins.set(1, 1) fails :own_twin
  expect twins.set(1, 0) fails :forms_loop
  expect twins.set(3, 0) fails :forms_loop
  expect twins.by_sensor == chain().by_sensor
}

test "once a chain is broken, its ends can be joined" {
  var twins = chain()
  twins.set(1, each(none, some(4)))
  twins.set(3, 0)
  expect twins.by_sensor[3] == 0
}

const sensors = 5

// The last of these doesn't exist.
type Number = u32 where it <= sensors

// With no loop, every walk from twin to twin is over within a step for each sensor.
fn has_loop(named: [SensorId?]) -> Bool {
  var walks = copy named
  for _ in named { walks = walks.map(at => named[try at]) }
  walks.any(at => at is not none)
}

test "a change is refused just when it names no sensor or would leave a loop" (
  changes: [(Number, Number?); 20],
) {
  var twins = Twins.new(sensors)
  var model: List<SensorId?> = List.filled(sensors, none)
  for (sensor, number) in changes {
    twin = number.map(named => u32(named))
    wanted = List.filled_by(sensors, other => if other == sensor { twin } else { model[other] })
    if sensor == sensors or twin == sensors or has_loop(wanted) {
      expect twins.set(sensor, twin) fails _
    } else {
      twins.set(sensor, twin)
      model = wanted
    }

    expect twins.by_sensor == model
  }
}
