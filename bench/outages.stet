// Counts the radio bytes that it takes to catch up on the demo's greenhouse, after outages in which
// nobody is heard.

import remainders { BacklogLength, BlockSize, Options }
import ../demo/climate { Climate }
import ../demo/network { Network }
import ../demo/outage { Recovery, recover_from_outage }

const outages = 10
const rounds_between = 20

fn measure(sensors: u32, block_size: BlockSize, length: BacklogLength) {
  var climate = Climate.new(sensors, seed: 1)
  var radio = Network.new(sensors, block_size, loss: 0.0, Options { backlog: length })
  var recoveries = List<Recovery>()
  for _ in 0..outages {
    for _ in 0..rounds_between { _ = radio.run_round(climate.next_blocks(block_size)) }
    recoveries.push(recover_from_outage(edit climate, edit radio, block_size, length))
  }

  rounds = recoveries.sum(recovery => recovery.rounds)
  exchanges = recoveries.sum(recovery => recovery.exchanges)
  costs = recoveries.map(recovery => F64(recovery.bytes) / F64(recovery.blocks))
  Console.print("catching up takes {rounds / outages} rounds, of {exchanges / rounds} exchanges")
  Console.print(
    "radio bytes for a late block, with {Options {}.packet_overhead} added to each message:"
  )
  Console.print("  average       {(costs.sum() / F64(outages)).to_fixed(1)}")
  Console.print("  each outage   {costs.map(cost => cost.to_fixed(1)).join(" ")}")
}

fn main() -> u8 {
  numbers = Env.args().map(arg => u32.of(try arg.to_int()))
  if numbers is [some(sensors), some(block_size), some(rounds)]
      and not numbers.has(some(0))
      and BacklogLength.of(rounds) is some(length) {
    measure(sensors, block_size, length)
    return 0
  }

  Log.line("usage: outages SENSORS BLOCK_SIZE ROUNDS")
  Log.line("Each is at least 1. The last is how long an outage and the backlog are, up to 127.")
  2
}
