import ./climate { Climate }

test "a greenhouse's readings arrive exactly, in under half of their raw bytes" {
  var climate = Climate.new(60, seed: 1), radio = Network.new(60, 64, loss: each(0.0, 0.05))
  var spent = 0
  for round in 0..8 {
    blocks = climate.next_blocks(64)
    expect radio.run_round(blocks).readings == blocks.map(block => some(block))
    if round >= 4 { spent += radio.traffic.bytes_up + radio.traffic.bytes_down }
  }

  expect spent < 4 * 60 * (2 * 64 + 16) / 2
}

// Returns the radio bytes of four rounds, once the receiver has learned.
fn bytes_for(block_size: Size) -> Int {
  var climate = Climate.new(30, seed: 1), radio = Network.new(30, block_size, loss: 0.0)
  var spent = 0
  for round in 0..7 {
    _ = radio.run_round(climate.next_blocks(block_size))
    if round >= 3 { spent += radio.traffic.bytes_up + radio.traffic.bytes_down }
  }

  spent
}

test "blocks of 504 readings cost no more than blocks of 512" {
  expect bytes_for(504) <= bytes_for(512)
}
