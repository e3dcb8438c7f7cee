import math
import ./samples { history_of, wander, with_noise }
import ./wire { Span }

fn decoded_inbox(readings: [i16]) -> Inbox {
  var decoded = Inbox.new(0, 0, readings.size)
  whole = wire.write_frame(0, 0, readings, Span { start: 0, end: 16 })
  decoded.store(wire.read_frame(whole, 0, readings.size))
  decoded
}

// Learns from the first readings, and rebuilds the rest of the target's from their lowest bits.
fn rebuilt(
  target: List<i16>,
  others: List<List<i16>>,
  learned: Size,
  held: LayerCount,
) -> List<i16> {
  histories = (others + [target]).map(readings => history_of(readings[..learned]))
  fitted = fit(u32(others.size), List.filled_by(others.size, i => u32(i)), histories)
  remainders = target[learned..].map(reading => u16(Int(reading).floor_mod(2.pow(held))))
  inboxes = others.map(readings => decoded_inbox(readings[learned..]))
  fitted.predictor.rebuild(remainders, held, inboxes)
}

test "one layer is enough for a sensor that follows its neighbors exactly" {
  (east, west) = (wander(1, 320), wander(2, 320))
  target = List.filled_by(320, i => 2 * east[i] - west[i] + 300)
  expect rebuilt(target, [east, west, wander(3, 320)], 256, 1) == target[256..]
}

test "a noisy sensor needs as many layers as its noise does" {
  air = wander(1, 320)
  target = with_noise(air, 2, 10)
  expect rebuilt(target, [air], 256, 5) == target[256..]
  expect rebuilt(target, [air], 256, 4) != target[256..]
}

test "a sensor may drift further in a block than its layers reach" {
  air = wander(1, 320)
  target = List.filled_by(320, i => air[i] + i16(max(i - 256, 0)))
  expect rebuilt(target, [air], 256, 4) == target[256..]
}

test "after a still night, a sensor is expected to move with its neighbors" {
  air = List.filled(256, i16(2000)) + wander(1, 64)
  expect rebuilt(air, [air, air], 256, 1) == air[256..]
}

test "a neighbor with a short history is compared over just that time" {
  air = wander(1)
  misses = fit(0, [1], [history_of(air), history_of(air[200..])]).misses
  expect misses == List.filled(56, i16(0))
}

test "identical neighbors with the wildest swings still get sound weights" {
  wild = List.filled_by(320, i => if i % 2 == 0 { i16(32_767) } else { i16(-32_768) })
  expect rebuilt(wild, [wild, wild, wild, wild], 256, 3) == wild[256..]
}

test "a guess has the bits that were sent" (rows: List<[i16; 3]>, split: u8, held: LayerCount) {
  learned = min(Int(split), rows.size / 2)
  target = rows.map(row => row[0])
  guess = rebuilt(target, [rows.map(row => row[1]), rows.map(row => row[2])], learned, held)
  expect guess.size == rows.size - learned
  for i, reading in guess {
    expect (Int(reading) - target[learned + i]) % 2.pow(held) == 0
  }
}

test "a full set of identical neighbors, with a full history of the wildest swings, can be solved" {
  size = history.memory + 64
  wild = List.filled_by(size, i => if i % 2 == 0 { i16(32_767) } else { i16(-32_768) })
  expect rebuilt(wild, List.filled(max_neighbors, wild), history.memory, 3)
    == wild[history.memory..]
}

// A weight that isn't finite wouldn't panic, so this is where it would be noticed.
test "the weights solve their equations, for any swings" (rows: List<[i16; 9]>) {
  var matrix = [[0.0; 8]; 8], right = [0.0; 8]
  for i in 0..8 {
    right[i] = F64(rows.sum(row => Int(row[i]) * row[8]))
    for j in 0..8 { matrix[i][j] = F64(rows.sum(row => Int(row[i]) * row[j])) }
    matrix[i][i] += ridge
  }

  weights = solve(matrix, right)
  for i in 0..8 { expect (math.dot(matrix[i], weights) - right[i]).abs() < 1.0 }
}
