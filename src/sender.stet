// The sensor's side. It knows nothing of its neighbors.

import ./layers { LayerCount, all_layers }
import ./wire { BacklogLength, Refusal, Round, SensorId, Span }

type Block { round: Round, readings: List<i16> }

pub type Sender {
  pub readonly sensor: SensorId,

  // How many layers it sends unasked.
  pub readonly layers: LayerCount,
  backlog: BacklogLength,
  latest: Block?,

  // The blocks that it has of the `backlog` rounds before the latest.
  earlier: List<Block>,
}
  claim every block in @earlier {
    @latest is some(latest) and 1 <= latest.round -% block.round <= @backlog
  }
  claim every i, block in @earlier {
    every j in 0..i { @earlier[j].round != block.round }
  }

// A new sender sends whole readings, until the receiver gives it an assignment. It keeps its
// blocks for `backlog` rounds before its latest, so that the receiver can catch up on them.
pub fn Sender.new(sensor: SensorId, backlog: BacklogLength = 0) -> Sender {
  Sender { sensor, layers: all_layers, backlog, latest: none, earlier: [] }
}

// Returns the frame to transmit for a round's readings, of which there have to be as many as the
// receiver's block size. The sender keeps them until their backlog ends, to answer requests.
pub fn Sender.send(edit self, round: Round, take readings: List<i16>) -> List<u8> {
  claim never panics
  claim @holds(round, old readings) and @layers == old @layers

  // It keeps an earlier block for just as long as its backlog.
  claim every other: Round, block: [i16] {
    @keeps(other, block)
      == (1 <= round -% other <= @backlog
        and ((old self).holds(other, block) or (old self).keeps(other, block)))
  }

  frame = wire.write_frame(@sensor, round, readings, Span { start: 0, end: @layers })
  if @latest.take() is some(previous) { @earlier.push(previous) }
  @earlier.retain(block => 1 <= round -% block.round <= @backlog)
  @latest = Block { round, readings }
  frame
}

// Handles a message from the receiver. For a request, it returns the answer to transmit. For a
// notice of a new assignment, it returns none.
pub fn Sender.receive(edit self, message: [u8]) -> List<u8>? fails Refusal {
  claim never panics
  claim terminates
  claim if fails { identical(self, old self) }

  // No message can cost it a block that it may still be asked for.
  claim identical(@latest, old @latest) and identical(@earlier, old @earlier)

  // Only a notice changes its assignment.
  claim @layers == if message is [count] and 1 <= count <= 16 { Int(count) } else { old @layers }

  if wire.read_notice(message) is some(assigned) {
    @layers = assigned
    return none
  }

  latest = @latest else fail :wrong_round
  age = wire.age_of(message, latest.round)
  is_earlier = @backlog > 0 and 1 <= age <= wire.max_backlog
  round = if is_earlier { latest.round -% u32(age) } else { latest.round }
  span = wire.read_request(message, round)
  block = @block_of(round) else return wire.write_gone(@sensor, round)
  wire.write_frame(@sensor, round, block.readings, span)
}

fn Sender.block_of(self, round: Round) -> read Block? {
  if @latest is some(latest) and latest.round == round { return latest }
  @earlier.first_where(block => block.round == round)
}

pub spec fn Sender.holds(self, round: Round, readings: [i16]) -> Bool {
  @latest is some(block) and block.round == round and block.readings == readings
}

// Whether it has this block from a round before its latest.
pub spec fn Sender.keeps(self, round: Round, readings: [i16]) -> Bool {
  any block in @earlier { block.round == round and block.readings == readings }
}
