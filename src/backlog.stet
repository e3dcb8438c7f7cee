// Catches up on the blocks that weren't released in their own rounds. It only ever reads the
// receiver's current round, so it can't change what that returns.

import ./gaps { Gaps }
import ./history { History }
import ./inbox { Inbox }
import ./messages { Message }
import ./past_round { LostBlock, Pass, PastRound, Report }
import ./plan { Plan }
import ./quota { Quota }
import ./wire { BacklogLength, Refusal, Round, SensorId }

// The receiver's Options describes these.
pub data Limits { length: BacklogLength, blocks: Size, tries: Size, patience: Size }

pub type Backlog {
  limits: Limits,

  // The current round, and up to a backlog's length of those just before it, with the oldest first.
  round: Round,
  past: List<PastRound> = [],
  gaps: Gaps,

  // What's left of each sensor's requests in this round.
  quotas: List<Quota>,

  // The passes in this round that could ask for something, up to its patience.
  passes: Size = 0,
}

pub fn Backlog.new(sensors: Size, round: Round, limits: Limits) -> Backlog {
  quotas = List.filled(sensors, Quota.new(limits.tries, limits.blocks))
  Backlog { limits, round, gaps: Gaps.new(sensors), quotas }
}

// Whether a message is about one of a sensor's missing blocks.
pub fn Backlog.expects(self, sensor: SensorId, message: [u8]) -> Bool {
  @past.get(@position_of(message)) is some(past) and past.is_missing(sensor)
}

fn Backlog.position_of(self, message: [u8]) -> Int { @past.size - wire.age_of(message, @round) }

// Stores a message that it expects.
pub fn Backlog.receive(edit self, sensor: SensorId, message: [u8]) fails Refusal {
  at = @position_of(message)
  @past[at].receive(sensor, message)
  @quotas[sensor].hear(@past[at].round, @past[at].progress(sensor))
}

// Decodes the missing blocks that it can. If it may ask, it returns requests for the sensors whose
// blocks in the current round's inboxes are released.
pub fn Backlog.decode(edit self, inboxes: [Inbox], may_ask: Bool) -> List<Message> {
  may_wait = may_ask and @passes < @limits.patience
  if may_wait { @passes += 1 }
  var pass = Pass {
    may_wait,
    is_free: inboxes.map(own => may_ask and own.released is not none),
    is_expected: List.filled(inboxes.size, false),
  }

  for at in 0..@past.size { @past[at].decode(@past[..at], edit @quotas, edit pass) }
  pass.requests
}

// Adds the current round, and reports each missing block that has passed or never will. The plan
// and the histories are those that the round was decoded by.
pub fn Backlog.finish_round(
  edit self,
  inboxes: [Inbox],
  plan: Plan,
  histories: [History],
) -> Report {
  _ = @decode(inboxes, may_ask: false)
  @quotas.fill(Quota.new(@limits.tries, @limits.blocks))
  @passes = 0
  round = @round
  @round = round +% 1
  if @limits.length == 0 { return Report { lost: unreleased(inboxes) } }

  var report = Report {}
  is_full = @past.size == @limits.length
  for at in 0..@past.size {
    @past[at].settle(is_ending: is_full and at == 0, edit report)
  }

  if is_full { _ = @past.remove(0) }
  @gaps.record(round, inboxes, plan, histories)
  @past.push(PastRound.new(round, inboxes, @gaps))
  report
}

fn unreleased(inboxes: [Inbox]) -> List<LostBlock> {
  var lost = List<LostBlock>()
  for own in inboxes {
    if own.released is none {
      lost.push(LostBlock { sensor: own.sensor, round: own.round })
    }
  }

  lost
}
