// Times both ends of the codec on the demo's greenhouse, and counts its radio bytes.

import random
import remainders { BlockSize, Options }
import ../demo/climate { Climate }
import ../demo/network { Network }

// What a cheap probe reports now and then, which is 85 degrees.
const wild_reading = 8500

// What a sensor could do alone: its first reading, a width, and each change in that many bits.
fn delta_coded_size(block: [i16]) -> Int {
  var width = 0
  for i in 1..block.size {
    change = Int(block[i]) - block[i - 1]
    width = max(width, u64(if change < 0 { -2 * change - 1 } else { 2 * change }).bit_width())
  }

  3 + ((block.size - 1) * width).ceil_div(8)
}

fn measure(sensors: u32, block_size: BlockSize, rounds: Int, wild_percent: Int) {
  var climate = Climate.new(sensors, seed: 1), radio = Network.new(sensors, block_size, loss: 0.0)
  var rng = random.new(2)
  var elapsed = 0s, bytes = 0, delta_bytes = 0, exchanges = 0
  for _ in 0..rounds {
    var blocks = climate.next_blocks(block_size)
    for edit block in blocks {
      if rng.below(100) < wild_percent { block[rng.below(block_size)] = wild_reading }
    }

    start = Clock.monotonic()
    outcome = radio.run_round(blocks)
    elapsed += Clock.monotonic() - start

    if outcome.readings != blocks.map(block => some(block)) { panic("a block came out wrong") }
    bytes += radio.traffic.bytes_up + radio.traffic.bytes_down
    delta_bytes += blocks.sum(block => delta_coded_size(block))
    exchanges += radio.traffic.exchanges
  }

  block_count = F64(rounds * sensors)
  overhead = Int(Options {}.packet_overhead)
  Console.print("a round takes {elapsed / rounds}, and {exchanges / rounds} exchanges")
  Console.print("radio bytes for a block, with {overhead} added to each message:")
  Console.print("  raw          {2 * block_size + overhead}")
  Console.print("  delta-coded  {(F64(delta_bytes) / block_count + F64(overhead)).to_fixed(1)}")
  Console.print("  remainders   {(F64(bytes) / block_count).to_fixed(1)}")
}

fn main() -> u8 {
  var numbers = Env.args().map(arg => u32.of(try arg.to_int()))
  if numbers.size == 3 { numbers.push(some(0)) }
  if numbers is [some(sensors), some(block_size), some(rounds), some(wild_percent)]
      and not numbers[..3].has(some(0))
      and wild_percent <= 100 {
    measure(sensors, block_size, rounds, wild_percent)
    return 0
  }

  Log.line("usage: bench SENSORS BLOCK_SIZE ROUNDS [WILD_PERCENT]")
  Log.line(
    "The first three are at least 1. The last is how many blocks in 100 have a wild reading."
  )
  2
}
