import ./samples { history_of, wander, with_noise }

fn correlation(a: [i16], b: [i16]) -> F64 {
  F64(history_of(a).likeness(history_of(b))) / F64(1 << 30)
}

fn plain_swings(readings: [i16]) -> List<F64> {
  var average = F64(readings.first() else return [])
  readings.map(reading => {
    swing = F64(reading) - average
    average += swing / F64(1 << tracking_shift)
    swing
  })
}

fn plain_product(a: [i16], b: [i16]) -> F64 { math.dot(plain_swings(a), plain_swings(b)) }

test "likeness ignores calibration, gain and direction" {
  air = wander(1)
  expect correlation(air, air.map(x => x + 500)) > 0.99
  expect correlation(air, air.map(x => 9000 - 2 * x)) > 0.99
}

test "likeness falls with noise, and is lowest for a stranger or a stuck sensor" {
  air = wander(1)
  expect correlation(air, with_noise(air, 2, 5)) > correlation(air, with_noise(air, 2, 30)) > 0.7
  expect correlation(air, wander(2)) < 0.3
  expect correlation(air, List.filled(256, i16(2000))) == 0.0
}

test "only the latest readings are kept, however they arrive" {
  air = wander(1, 700)
  var history = History.new()
  for block in air.chunks(each(1, 64, 600)) { history.record(block) }
  expect history == history_of(air[700 - memory..])
  expect history.readings == air[700 - memory..]
}

test "a product is within 0.1% of the plain one, for any readings" (pairs: List<(i16, i16)>) {
  latest = pairs.last_items(memory)
  (a, b) = (latest.map(pair => pair.0), latest.map(pair => pair.1))
  largest = ((plain_product(a, a) + 1e4) * (plain_product(b, b) + 1e4)).sqrt()
  product = history_of(a).product(history_of(b), latest.size)
  expect (product - plain_product(a, b)).abs() <= largest / 1000.0
}

test "the wildest swings don't overflow" {
  wild = List.filled_by(memory, i => if i % 2 == 0 { i16(32_767) } else { i16(-32_768) })
  expect 0.99 < correlation(wild, wild) <= 1.0
}
