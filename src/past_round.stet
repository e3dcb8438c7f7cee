// One finished round, whose missing blocks can still be recovered.

import ./gaps { Gap, Gaps }
import ./inbox { Inbox }
import ./layers { all_layers }
import ./messages { Message }
import ./neighborhood { Neighborhood }
import ./predictor { is_decoded }
import ./quota { Progress, Quota }
import ./wire { Refusal, Round, SensorId }

// A block that passed its checksum after its own round.
pub data LateBlock { sensor: SensorId, round: Round, readings: List<i16> }

// A block that will never be returned.
pub data LostBlock { sensor: SensorId, round: Round }

// The missing blocks that a round has accounted for.
pub data Report { late: List<LateBlock> = [], lost: List<LostBlock> = [] }

// One pass over the past rounds, from the oldest on.
pub data Pass {
  may_wait: Bool,

  // Whether each sensor may be asked, and has no older block that's still wanted.
  is_free: List<Bool>,

  // The sensors that are catching up, and are worth waiting for.
  is_expected: List<Bool>,
  requests: List<Message> = [],
}

data Missing {
  gap: Frozen<Gap>,

  // Whether its sensor has answered that it no longer has it.
  is_gone: Bool = false,

  // How many of its neighbors were decoded when it was last checked, unless a frame has come since.
  checked_with: Int? = none,
}

pub type PastRound {
  pub readonly round: Round,

  // These have an item for each sensor. A block is missing until it's reported, even once it has
  // passed.
  pub readonly inboxes: List<Inbox>,
  missing: List<Missing?>,

  // The sensors that missed this round, in the order of decoding.
  order: List<SensorId>,
}

// The gaps have to include this round.
pub fn PastRound.new(round: Round, take inboxes: List<Inbox>, gaps: Gaps) -> PastRound {
  missing = gaps.by_sensor.map(open => open.map(gap => Missing { gap }))
  PastRound { round, inboxes, missing, order: gaps.order }
}

pub fn PastRound.is_missing(self, sensor: SensorId) -> Bool { @missing[sensor] is not none }

// Stores a frame for a missing block, or the answer that it's gone.
pub fn PastRound.receive(edit self, sensor: SensorId, message: [u8]) fails Refusal {
  edit block = @missing[sensor] else fail :wrong_round
  if message == wire.write_gone(sensor, @round) {
    block.is_gone = true
    return
  }

  frame = wire.read_frame(message, @round, @inboxes[sensor].remainders.size)
  @inboxes[sensor].store(frame)
  block.checked_with = none
}

fn PastRound.is_gone(self, sensor: SensorId) -> Bool {
  @missing[sensor] is some(block) and block.is_gone
}

pub fn PastRound.progress(self, sensor: SensorId) -> Progress {
  own = @inboxes[sensor]
  if own.held == all_layers or @is_gone(sensor) {
    quota.settled
  } else if own.was_damaged {
    quota.damaged
  } else {
    own.held
  }
}

// Whether more of a block is worth asking for.
fn PastRound.is_wanted(self, sensor: SensorId) -> Bool {
  @is_missing(sensor) and not @is_gone(sensor) and not is_decoded(@inboxes, sensor)
}

// Decodes the missing blocks that it can, and asks for those whose turn it is.
pub fn PastRound.decode(edit self, earlier: [PastRound], edit quotas: [Quota], edit pass: Pass) {
  for sensor in copy @order {
    @decode_block(sensor, earlier, edit quotas[sensor], edit pass)
  }
}

fn PastRound.decode_block(
  edit self,
  sensor: SensorId,
  earlier: [PastRound],
  edit allowed: Quota,
  edit pass: Pass,
) {
  block = @missing[sensor] else return
  if is_decoded(@inboxes, sensor) { return }
  is_next = not block.is_gone and pass.is_free[sensor] and allowed.allows(@round)
  has_layers = @inboxes[sensor].held > 0
  waits = has_layers and pass.may_wait and @expects_a_neighbor(block.gap, pass)

  // Waiting only holds back a request. A guess from fewer neighbors often passes, and then those
  // that depend on this sensor needn't wait either.
  if has_layers { @check(sensor, earlier, is_next and not waits) }
  if not @is_wanted(sensor) { return }

  pass.is_free[sensor] = false
  if not is_next { return }
  pass.is_expected[sensor] = allowed.is_answered()
  if waits { return }

  allowed.ask(@round, @progress(sensor))
  span = @inboxes[sensor].wanted(block.gap.layers)
  pass.requests.push(Message { sensor, bytes: wire.write_request(@round, span) })
}

fn PastRound.expects_a_neighbor(self, gap: Gap, pass: Pass) -> Bool {
  gap.neighbors.any(neighbor => pass.is_expected[neighbor.sensor] and @is_wanted(neighbor.sensor))
}

// Guesses a missing block. A backlog can have very many, so one that isn't about to be asked for is
// only checked again when it has a new frame or a newly decoded neighbor.
fn PastRound.check(edit self, sensor: SensorId, earlier: [PastRound], is_about_to_ask: Bool) {
  edit block = @missing[sensor] else return
  decoded = block.gap.neighbors.count(neighbor => is_decoded(@inboxes, neighbor.sensor))
  if block.checked_with == decoded and not is_about_to_ask { return }
  block.checked_with = decoded
  if Neighborhood.new(block.gap, @inboxes, earlier).guess() is some(passed) {
    @inboxes[sensor].offer(passed)
  }
}

// Reports the missing blocks that have passed or are gone, and the rest too if their backlog is
// ending.
pub fn PastRound.settle(edit self, is_ending: Bool, edit report: Report) {
  for sensor, own in @inboxes {
    if @missing[sensor] is none { continue }
    if own.released is some(readings) {
      report.late.push(LateBlock { sensor: own.sensor, round: @round, readings })
    } else if is_ending or @is_gone(own.sensor) {
      report.lost.push(LostBlock { sensor: own.sensor, round: @round })
    } else {
      continue
    }

    @missing[sensor] = none
  }
}
