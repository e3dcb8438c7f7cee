// One finished round, whose missing blocks can still be recovered.

import ./inbox { Inbox }
import ./wire { Refusal, Round, SensorId }

// A block that passed its checksum after its own round.
pub data LateBlock { sensor: SensorId, round: Round, readings: List<i16> }

// A block that will never be returned.
pub data LostBlock { sensor: SensorId, round: Round }

// The missing blocks that a round has accounted for.
pub data Report { late: List<LateBlock> = [], lost: List<LostBlock> = [] }

pub type PastRound {
  pub readonly round: Round,

  // These have an item for each sensor. A block is missing until it's reported, even once it has
  // passed.
  pub readonly inboxes: List<Inbox>,
  missing: List<Bool>,
}

pub fn PastRound.new(round: Round, take inboxes: List<Inbox>) -> PastRound {
  missing = inboxes.map(own => own.released is none)
  PastRound { round, inboxes, missing }
}

pub fn PastRound.is_missing(self, sensor: SensorId) -> Bool { @missing[sensor] }

// Stores a frame for a missing block.
pub fn PastRound.receive(edit self, sensor: SensorId, message: [u8]) fails Refusal {
  frame = wire.read_frame(message, @round, @inboxes[sensor].remainders.size)
  @inboxes[sensor].store(frame)
}

// Reports the missing blocks that have passed, and the rest too if their backlog is ending.
pub fn PastRound.settle(edit self, is_ending: Bool, edit report: Report) {
  for sensor, own in @inboxes {
    if not @missing[sensor] { continue }
    if own.released is some(readings) {
      report.late.push(LateBlock { sensor: own.sensor, round: @round, readings })
    } else if is_ending {
      report.lost.push(LostBlock { sensor: own.sensor, round: @round })
    } else {
      continue
    }

    @missing[sensor] = false
  }
}
