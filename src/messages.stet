// What the receiver transmits, and what its requests have to be like.

import ./inbox { Inbox }
import ./layers { all_layers }
import ./wire { Round, SensorId }

// Bytes to transmit to one sensor.
pub data Message { sensor: SensorId, bytes: List<u8> }

// The most sets of tries that the requests for one block can take: one for each layer, and one for
// the whole block if those turn out damaged. Only claims use it, so the code can't move its own
// limit.
pub const sets_of_tries = all_layers + 1

pub spec fn count_for(sensor: Int, messages: [Message]) -> Int {
  messages.count(message => message.sensor == sensor)
}

// Whether a request is for a block that isn't decoded, and starts at the first layer that's
// missing. After damage, it has to be for the whole block.
pub spec fn asks_for_next_layers(request: Message, own: Inbox) -> Bool {
  own.released is none
    and request.bytes is [tag, halves]
    and tag == u8.wrap(own.round)
    and if own.was_damaged {
      halves == 0x0f
    } else {
      Int(halves) / 16 == own.held <= Int(halves) % 16
    }
}

// Unless the block was damaged, a request is for the rest of the assignment, or else for one more
// layer than are held beyond it, but never past the last.
pub spec fn has_right_size(request: Message, own: Inbox, assigned: Int) -> Bool {
  beyond = own.held - assigned
  last = if beyond < 0 { assigned - 1 } else { min(own.held + beyond, 15) }
  own.was_damaged or (request.bytes is [_, halves] and Int(halves) % 16 == last)
}

// Whether a message names a round other than this one.
pub spec fn is_for_another_round(bytes: [u8], round: Round) -> Bool {
  bytes.size > 0 and bytes[0] != u8.wrap(round)
}
