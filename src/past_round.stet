// One finished round, whose missing blocks can still be recovered.

import ./gaps { Gap, Gaps }
import ./inbox { Inbox }
import ./neighborhood { Neighborhood }
import ./predictor { is_decoded }
import ./wire { Refusal, Round, SensorId }

// A block that passed its checksum after its own round.
pub data LateBlock { sensor: SensorId, round: Round, readings: List<i16> }

// A block that will never be returned.
pub data LostBlock { sensor: SensorId, round: Round }

// The missing blocks that a round has accounted for.
pub data Report { late: List<LateBlock> = [], lost: List<LostBlock> = [] }

data Missing {
  gap: Frozen<Gap>,

  // How many of its neighbors were decoded when it was last checked, unless a frame has come since.
  checked_with: Int? = none,
}

pub type PastRound {
  pub readonly round: Round,

  // These have an item for each sensor. A block is missing until it's reported, even once it has
  // passed.
  pub readonly inboxes: List<Inbox>,
  missing: List<Missing?>,

  // The sensors that missed this round, in the order of decoding.
  order: List<SensorId>,
}

// The gaps have to include this round.
pub fn PastRound.new(round: Round, take inboxes: List<Inbox>, gaps: Gaps) -> PastRound {
  missing = gaps.by_sensor.map(open => open.map(gap => Missing { gap }))
  PastRound { round, inboxes, missing, order: gaps.order }
}

pub fn PastRound.is_missing(self, sensor: SensorId) -> Bool { @missing[sensor] is not none }

// Stores a frame for a missing block.
pub fn PastRound.receive(edit self, sensor: SensorId, message: [u8]) fails Refusal {
  edit block = @missing[sensor] else fail :wrong_round
  frame = wire.read_frame(message, @round, @inboxes[sensor].remainders.size)
  @inboxes[sensor].store(frame)
  block.checked_with = none
}

// Guesses each missing block that has a new frame or a newly decoded neighbor.
pub fn PastRound.decode(edit self, earlier: [PastRound]) {
  for sensor in @order {
    edit block = @missing[sensor] else continue
    if is_decoded(@inboxes, sensor) or @inboxes[sensor].held == 0 { continue }
    decoded = block.gap.neighbors.count(neighbor => is_decoded(@inboxes, neighbor.sensor))
    if block.checked_with == decoded { continue }
    block.checked_with = decoded
    if Neighborhood.new(block.gap, @inboxes, earlier).guess() is some(passed) {
      @inboxes[sensor].offer(passed)
    }
  }
}

// Reports the missing blocks that have passed, and the rest too if their backlog is ending.
pub fn PastRound.settle(edit self, is_ending: Bool, edit report: Report) {
  for sensor, own in @inboxes {
    if @missing[sensor] is none { continue }
    if own.released is some(readings) {
      report.late.push(LateBlock { sensor: own.sensor, round: @round, readings })
    } else if is_ending {
      report.lost.push(LostBlock { sensor: own.sensor, round: @round })
    } else {
      continue
    }

    @missing[sensor] = none
  }
}
