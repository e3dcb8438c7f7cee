// Counts the blocks that are on time in the demo's greenhouse, from sensors that lose a frame and
// then hear nothing. It fails if a backlog changes which those are.

import remainders { BacklogLength, BlockSize, Options }
import ../demo/climate { Climate }
import ../demo/network { Network }

const rounds_before = 20
const rounds_after = 99

// Returns whether each deaf sensor's block was on time, in each round after its frame was lost.
fn on_time(sensors: u32, block_size: BlockSize, backlog: BacklogLength) -> List<Bool> {
  var climate = Climate.new(sensors, seed: 1)
  var radio = Network.new(sensors, block_size, loss: 0.0, Options { backlog })
  for _ in 0..rounds_before { _ = radio.run_round(climate.next_blocks(block_size)) }

  for sensor in 5..Int(sensors) by 25 { radio.deaf.push(u32(sensor)) }
  radio.unheard = radio.deaf
  _ = radio.run_round(climate.next_blocks(block_size))
  radio.unheard = []

  var were_on_time = List<Bool>()
  for _ in 0..rounds_after {
    blocks = climate.next_blocks(block_size)
    readings = radio.run_round(blocks).readings
    for sensor, block in readings {
      if block is not none and block != blocks[sensor] { panic("a block came out wrong") }
    }

    for sensor in radio.deaf { were_on_time.push(readings[sensor] is not none) }
  }

  were_on_time
}

fn main() -> u8 {
  numbers = Env.args().map(arg => u32.of(try arg.to_int()))
  if numbers is [some(sensors), some(block_size)] and not numbers.has(some(0)) {
    blocks = on_time(sensors, block_size, backlog: 0)
    if on_time(sensors, block_size, backlog: 8) != blocks {
      panic("a backlog changed what's on time")
    }

    Console.print("{blocks.count(was => was)} of {blocks.size} blocks were on time")
    return 0
  }

  Log.line("usage: deaf SENSORS BLOCK_SIZE")
  Log.line("Each is at least 1. Sensors 5, 30, 55 and so on can't hear.")
  2
}
