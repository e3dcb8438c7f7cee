// The sensor's side. It knows nothing of its neighbors.

import ./layers { LayerCount, all_layers }
import ./wire { Refusal, Round, SensorId, Span }

type Block { round: Round, readings: List<i16> }

pub type Sender {
  pub readonly sensor: SensorId,

  // How many layers it sends unasked.
  pub readonly layers: LayerCount,
  latest: Block?,
}

// A new sender sends whole readings, until the receiver gives it an assignment.
pub fn Sender.new(sensor: SensorId) -> Sender {
  Sender { sensor, layers: all_layers, latest: none }
}

// Returns the frame to transmit for a round's readings, of which there have to be as many as the
// receiver's block size. The sender keeps them until the next call, to answer requests.
pub fn Sender.send(edit self, round: Round, take readings: List<i16>) -> List<u8> {
  claim never panics
  claim @holds(round, old readings) and @layers == old @layers

  frame = wire.write_frame(@sensor, round, readings, Span { start: 0, end: @layers })
  @latest = Block { round, readings }
  frame
}

// Handles a message from the receiver. For a request, it returns the frame to transmit. For a
// notice of a new assignment, it returns none.
pub fn Sender.receive(edit self, message: [u8]) -> List<u8>? fails Refusal {
  claim never panics
  claim terminates
  claim if fails { identical(self, old self) }

  // No message can cost it the block that it may still be asked for.
  claim identical(@latest, old @latest)

  // Only a notice changes its assignment.
  claim @layers == if message is [count] and 1 <= count <= 16 { Int(count) } else { old @layers }

  if wire.read_notice(message) is some(assigned) {
    @layers = assigned
    return none
  }

  block = @latest else fail :wrong_round
  span = wire.read_request(message, block.round)
  wire.write_frame(@sensor, block.round, block.readings, span)
}

pub spec fn Sender.holds(self, round: Round, readings: [i16]) -> Bool {
  @latest is some(block) and block.round == round and block.readings == readings
}
