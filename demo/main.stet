// Runs a greenhouse over a radio that loses 2% of its messages, and prints what each round cost.

import remainders { Options }
import ./climate { Climate }
import ./network { Network }

const sensors = 300
const block_size = 64
const rounds = 12

fn print_row(cells: [Text]) {
  Console.print(cells.map(cell => cell.pad_start(11)).join(""))
}

fn main() {
  var climate = Climate.new(sensors, seed: 1), radio = Network.new(sensors, block_size, loss: 0.02)
  raw_bytes = sensors * (2 * block_size + Int(Options {}.packet_overhead))
  Console.print(
    "{sensors} sensors send {block_size} readings a round, which is {raw_bytes} bytes raw."
  )
  print_row(["round", "exact", "requests", "bytes up", "bytes down", "of raw"])
  for round in 0..rounds {
    blocks = climate.next_blocks(block_size)
    outcome = radio.run_round(blocks)
    var exact = 0
    for sensor, block in blocks { exact += Int(outcome.readings[sensor] == block) }

    traffic = radio.traffic
    percent = 100 * (traffic.bytes_up + traffic.bytes_down) / raw_bytes
    counts = [round, exact, traffic.requests, traffic.bytes_up, traffic.bytes_down]
    print_row(counts.map(count => "{count}") + ["{percent}%"])
  }
}
