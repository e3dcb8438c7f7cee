import remainders { Options }

test "after eight rounds with nobody heard, a late block costs at most 85 bytes" {
  set_time_limit(120s)
  var climate = Climate.new(500, seed: 1)
  var radio = Network.new(500, 64, loss: 0.0, Options { backlog: 8 })
  for _ in 0..each(2, 8, 20) { _ = radio.run_round(climate.next_blocks(64)) }
  recovery = recover_from_outage(edit climate, edit radio, 64, rounds: 8)
  expect recovery.rounds == 2 and recovery.blocks == 8 * 500
  expect recovery.bytes <= 85 * recovery.blocks
}
