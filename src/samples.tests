// Readings for the tests of the modules that learn.
import random
import ./history { History }

// A temperature that wanders by up to 40 at each step.
pub fn wander(seed: Int, size: Size = 256) -> List<i16> {
  var rng = random.new(seed), level = 2000
  List.filled_by(size, _ => {
    level += rng.between(-40, 40)
    i16(level)
  })
}

pub fn with_noise(readings: [i16], seed: Int, largest: Size) -> List<i16> {
  var rng = random.stream(seed, 1)
  readings.map(reading => reading + i16(rng.between(-largest, largest)))
}

pub fn history_of(readings: [i16]) -> History {
  var history = History.new()
  history.record(readings)
  history
}
