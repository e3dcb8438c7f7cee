// Predicts a sensor's readings as a weighted sum of its neighbors', plus an offset. The offset is a
// running average of what the sum has missed by, so it follows a sensor that drifts within a block.
//
// Weights, sums and offsets are fixed-point numbers with 16 bits of fraction. A prediction only
// matters modulo 2^16, so they're meant to wrap around in their 32 bits.

import ./history { History, tracking_shift }
import ./inbox { Inbox }
import ./layers { LayerCount }
import ./wire { SensorId }

pub const max_neighbors = 8

const fraction_bits = 16

// How strongly the weights are drawn toward a plain average, in squared units of a reading. It
// settles them when the history can't, as on a still night or when two neighbors are identical.
const ridge = 16.0

type Fixed = i32
type Row = [F64; max_neighbors]
type Weights = [Fixed; max_neighbors]

pub type Predictor { pub readonly neighbors: List<SensorId>, weights: Weights, offset: Fixed }
  where neighbors.size <= max_neighbors

// The misses are what the predictor would have been wrong by, over the history that it was fit to.
pub data Fit { predictor: Predictor, misses: List<i16> }

// Fits a predictor to as much history as the sensor and its neighbors all have.
pub fn fit(sensor: SensorId, neighbors: [SensorId], histories: [History]) -> Fit {
  require neighbors.size <= max_neighbors
  proved require sensor < histories.size, every neighbor in neighbors { neighbor < histories.size }
  claim never panics
  claim result.predictor.neighbors == neighbors
  claim result.misses.size <= history.memory

  count = shared_count(sensor, neighbors, histories)
  weights = least_squares(histories[sensor], neighbors, histories, count)
  fit_offset(sensor, neighbors, weights, histories)
}

// Returns a predictor that moves just as one neighbor does, at the difference that they've lately
// kept.
pub fn one_for_one(sensor: SensorId, neighbor: SensorId, histories: [History]) -> Predictor {
  proved require sensor < histories.size, neighbor < histories.size
  claim never panics
  claim result.neighbors == [neighbor]

  fit_offset(sensor, [neighbor], [to_fixed(1); max_neighbors], histories).predictor
}

// Returns how many of their latest readings a sensor and its neighbors all have.
fn shared_count(sensor: SensorId, neighbors: [SensorId], histories: [History]) -> Size {
  var count = histories[sensor].readings.size
  for i, neighbor in neighbors {
    invariant every j in 0..i { count <= histories[neighbors[j]].readings.size }

    count = min(count, histories[neighbor].readings.size)
  }

  count
}

fn fit_offset(
  sensor: SensorId,
  neighbors: [SensorId],
  weights: Weights,
  histories: [History],
) -> Fit {
  count = shared_count(sensor, neighbors, histories)
  var sums = List.filled(count, Fixed(0))
  for i, neighbor in neighbors {
    add_weighted(edit sums, histories[neighbor].readings.last_items(count), weights[i])
  }

  readings = histories[sensor].readings.last_items(count)
  var offset = if count == 0 { Fixed(0) } else { to_fixed(readings[0]) -% sums[0] }
  misses = List.filled_by(count, i => {
    prediction = sums[i] +% offset
    offset = offset +% correction(prediction, readings[i])
    readings[i] -% rounded(prediction)
  })

  Fit { predictor: Predictor { neighbors, weights, offset }, misses }
}

// Returns the best guess at the block that has these remainders.
pub fn Predictor.rebuild(self, remainders: [u16], held: LayerCount, inboxes: [Inbox]) -> List<i16> {
  // A sensor is never predicted from one that hasn't been decoded yet.
  proved require every neighbor in @neighbors {
    neighbor < inboxes.size and inboxes[neighbor].released is not none
  }

  proved require every own in inboxes { own.remainders.size == remainders.size }
  claim never panics
  claim result.size == remainders.size

  var sums = List.filled(remainders.size, Fixed(0))
  for i, neighbor in @neighbors {
    readings = inboxes[neighbor].released else panic("every caller proves that it's decoded")
    add_weighted(edit sums, readings, @weights[i])
  }

  var offset = @offset
  List.filled_by(remainders.size, i => {
    prediction = sums[i] +% offset
    reading = layers.nearest(rounded(prediction), remainders[i], held)
    offset = offset +% correction(prediction, reading)
    reading
  })
}

fn to_fixed(reading: i16) -> Fixed { i32(reading) <<% fraction_bits }

fn rounded(value: Fixed) -> i16 { i16((value +% (1 << (fraction_bits - 1))) >> fraction_bits) }

// Returns how far the offset moves, once a reading is known.
fn correction(prediction: Fixed, reading: i16) -> Fixed {
  (to_fixed(reading) -% prediction) >> tracking_shift
}

simd fn add_weighted(edit sums: [Fixed], readings: [i16], weight: Fixed) {
  require sums.size == readings.size

  for i in 0..sums.size { sums[i] = sums[i] +% (weight *% i32(readings[i])) }
}

// Returns the weights that best explain the target's latest swings by its neighbors'.
fn least_squares(
  target: History,
  neighbors: [SensorId],
  histories: [History],
  count: Size,
) -> Weights {
  require neighbors.size <= max_neighbors

  var matrix = [[0.0; max_neighbors]; max_neighbors], right = [0.0; max_neighbors]
  for i, neighbor in neighbors {
    right[i] = histories[neighbor].product(target, count) + ridge / F64(neighbors.size)
    for j in 0..=i {
      matrix[i][j] = histories[neighbor].product(histories[neighbors[j]], count)
      matrix[j][i] = matrix[i][j]
    }
  }

  for i in 0..max_neighbors { matrix[i][i] += ridge }

  var weights = [Fixed(0); max_neighbors]
  for i, weight in solve(matrix, right) {
    // A weight should be finite, but floats are no reason to crash: a bad one only spoils a guess,
    // which the checksum then refuses.
    weights[i] = i32.wrap((weight * F64(1 << fraction_bits)).round().to_int_clamped())
  }

  weights
}

// Solves linear equations by elimination. The matrix is positive definite, so no pivot is zero.
fn solve(take matrix: [Row; max_neighbors], take right: Row) -> Row {
  for pivot in 0..max_neighbors {
    for row in pivot + 1..max_neighbors {
      factor = matrix[row][pivot] / matrix[pivot][pivot]
      for column in 0..max_neighbors { matrix[row][column] -= factor * matrix[pivot][column] }
      right[row] -= factor * right[pivot]
    }
  }

  for row in reverse 0..max_neighbors {
    for column in row + 1..max_neighbors { right[row] -= matrix[row][column] * right[column] }
    right[row] /= matrix[row][row]
  }

  right
}
