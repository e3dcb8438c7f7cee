// Catches up on the blocks that weren't released in their own rounds. It only ever reads the
// receiver's current round, so it can't change what that returns.

import ./gaps { Gaps }
import ./history { History }
import ./inbox { Inbox }
import ./past_round { LostBlock, PastRound, Report }
import ./plan { Plan }
import ./wire { BacklogLength, Refusal, Round, SensorId }

pub type Backlog {
  length: BacklogLength,

  // The current round, and up to `length` of those just before it, with the oldest first.
  round: Round,
  past: List<PastRound> = [],
  gaps: Gaps,
}

pub fn Backlog.new(length: BacklogLength, sensors: Size, round: Round) -> Backlog {
  Backlog { length, round, gaps: Gaps.new(sensors) }
}

// Whether a message is about one of a sensor's missing blocks.
pub fn Backlog.expects(self, sensor: SensorId, message: [u8]) -> Bool {
  @past.get(@position_of(message)) is some(past) and past.is_missing(sensor)
}

fn Backlog.position_of(self, message: [u8]) -> Int { @past.size - wire.age_of(message, @round) }

// Stores a message that it expects.
pub fn Backlog.receive(edit self, sensor: SensorId, message: [u8]) fails Refusal {
  at = @position_of(message)
  @past[at].receive(sensor, message)
}

// Decodes the missing blocks that it can.
pub fn Backlog.decode(edit self) {
  for at in 0..@past.size { @past[at].decode(@past[..at]) }
}

// Adds the current round, and reports each missing block that has passed or never will. The plan
// and the histories are those that the round was decoded by.
pub fn Backlog.finish_round(
  edit self,
  inboxes: [Inbox],
  plan: Plan,
  histories: [History],
) -> Report {
  @decode()
  round = @round
  @round = round +% 1
  if @length == 0 { return Report { lost: unreleased(inboxes) } }

  var report = Report {}
  is_full = @past.size == @length
  for at in 0..@past.size {
    @past[at].settle(is_ending: is_full and at == 0, edit report)
  }

  if is_full { _ = @past.remove(0) }
  @gaps.record(round, inboxes, plan, histories)
  @past.push(PastRound.new(round, inboxes, @gaps))
  report
}

fn unreleased(inboxes: [Inbox]) -> List<LostBlock> {
  var lost = List<LostBlock>()
  for own in inboxes {
    if own.released is none {
      lost.push(LostBlock { sensor: own.sensor, round: own.round })
    }
  }

  lost
}
