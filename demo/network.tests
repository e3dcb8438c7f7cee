import ./greenhouse { Greenhouse }

test "a greenhouse's readings arrive exactly, in under half of their raw bytes" {
  var house = Greenhouse.new(60, seed: 1), radio = Network.new(60, 64, loss: each(0.0, 0.05))
  var spent = 0
  for round in 0..8 {
    blocks = house.next_blocks(64)
    expect radio.run_round(blocks).readings == blocks.map(block => some(block))
    if round >= 4 { spent += radio.traffic.bytes_up + radio.traffic.bytes_down }
  }

  expect spent < 4 * 60 * (2 * 64 + 16) / 2
}
