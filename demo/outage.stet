// An outage in which nobody is heard, and the catching up that follows it.

import ./climate { Climate }
import ./network { Network }

// What it took to recover an outage's blocks.
pub data Recovery { rounds: Int = 0, exchanges: Int = 0, bytes: Int = 0, blocks: Int = 0 }

// The radio has to have a backlog of at least `rounds`, and lose nothing otherwise.
pub fn recover_from_outage(
  edit climate: Climate,
  edit radio: Network,
  block_size: Size,
  rounds: Size,
) -> Recovery {
  first = radio.round()
  missed = List.filled_by(rounds, _ => climate.next_blocks(block_size))
  radio.loss = 1.0
  for blocks in missed { _ = radio.run_round(blocks) }

  radio.loss = 0.0
  var recovery = Recovery {}
  while recovery.blocks < missed.sum(blocks => blocks.size) {
    outcome = radio.run_round(climate.next_blocks(block_size))
    if outcome.late.is_empty() or not outcome.lost.is_empty() { panic("a block wasn't recovered") }
    for block in outcome.late {
      if block.readings != missed[block.round -% first][block.sensor] {
        panic("a block came out wrong")
      }
    }

    recovery.rounds += 1
    recovery.exchanges += radio.traffic.exchanges
    recovery.bytes += radio.traffic.catch_up_bytes
    recovery.blocks += outcome.late.size
  }

  recovery
}
