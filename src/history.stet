// What the receiver remembers of one sensor, in a form that's quick to compare with another's.
//
// Sensors are compared by their swings. A swing is how far a reading is from a running average of
// those before it. That leaves out calibration and slow drift, which a predictor follows by itself.

import math

// How many of a sensor's latest readings are remembered.
pub const memory = 512

// At each reading, a running average moves 1 / 2^tracking_shift of the way toward it.
pub const tracking_shift = 2

// The length of a shape, as a vector.
const unit = 32_767.0

pub type History {
  // These are consecutive, and the oldest is first.
  pub readonly readings: List<i16> = [],

  // The swings are shape * scale. The latest is last, and a short history has zeros in front.
  shape: [i16; memory] = [0; memory],
  scale: F64 = 0.0,
} where readings.size <= memory

// Returns how many blocks it takes to fill a history.
pub fn blocks_to_fill(block_size: Size) -> Size {
  require block_size >= 1

  memory.ceil_div(block_size)
}

pub fn History.new() -> History { History {} }

pub fn History.is_empty(self) -> Bool { @readings.is_empty() }

// Adds the readings that came right after the latest ones.
pub fn History.record(edit self, block: [i16]) {
  latest = block.last_items(memory)
  @readings = @readings.last_items(memory - latest.size) + latest
  @scale = normalize(swings_of(@readings), edit @shape)
}

// Says how well one sensor's swings predict another's, from 0 to 2^30. Opposite swings predict as
// well as equal ones do.
pub inline fn History.likeness(self, other: History) -> Int { Int(dot(@shape, other.shape)).abs() }

// Returns the sum of the products of two sensors' swings, over their latest `count` readings.
pub fn History.product(self, other: History, count: Size) -> F64 {
  if @readings.size == count and other.readings.size == count { return @whole_product(other) }

  // Swings only compare if their running averages started at the same time.
  @latest(count).whole_product(other.latest(count))
}

simd fn History.whole_product(self, other: History) -> F64 {
  F64(dot(@shape, other.shape)) * @scale * other.scale
}

fn History.latest(self, count: Size) -> History {
  var shorter = History.new()
  shorter.record(@readings.last_items(count))
  shorter
}

fn swings_of(readings: [i16]) -> [F32; memory] {
  require readings.size <= memory

  var swings = [F32(0); memory]
  first = readings.first() else return swings

  // The average is in 256ths.
  var average = Int(first) * 256
  for i, reading in readings {
    swing = Int(reading) * 256 - average
    swings[memory - readings.size + i] = F32(swing) / 256.0
    average += swing >> tracking_shift
  }

  swings
}

// Writes the swings' shape, and returns its scale.
simd fn normalize(swings: [F32; memory], edit shape: [i16; memory]) -> F64 {
  // Adding 1 gives a sensor that never moves a shape of zeros, and not a division by zero.
  scale = (F64(math.dot(swings, swings)) + 1.0).sqrt() / unit
  factor = F32(1.0 / scale)

  // No item is longer than its vector, so the clamp only catches rounding.
  for i in 0..memory {
    shape[i] = i16((swings[i] * factor).to_int_clamped(-32_767, 32_767))
  }

  scale
}

// Shapes are no longer than 2^15, so the sum never passes 2^30. The wrapping operator only spares
// the vector loop a guard.
inline fn dot(a: [i16], b: [i16]) -> i32 {
  require a.size == b.size

  var sum = i32(0)
  for i in 0..a.size { sum = sum +% i32(a[i]) * i32(b[i]) }
  sum
}
