// One finished round, whose missing blocks can still be recovered.
//
// A block that has layers is checked whenever it has a new frame or a newly decoded neighbor. It's
// also checked before it's asked for, and before it may be reported lost. `turn_of` says when it's
// asked for.

import ./inbox { Inbox, are_for, is_decoded, keeps_what_passed }
import ./layers { all_layers }
import ./messages { Message, asks_for_next_layers, count_for, has_right_size }
import ./neighborhood { Neighborhood }
import ./plan { BlockSize }
import ./predictor { Predictor }
import ./quota { Progress, Quota }
import ./run { Run }
import ./runs { Runs }
import ./wire { Refusal, Round, SensorId }

// A block that passed its checksum after its own round.
pub data LateBlock { sensor: SensorId, round: Round, readings: List<i16> }

// A block that will never be returned.
pub data LostBlock { sensor: SensorId, round: Round }

// The missing blocks that a round has accounted for.
pub data Report { late: List<LateBlock> = [], lost: List<LostBlock> = [] }

// One pass that asks for missing blocks, over the past rounds from the oldest on.
pub data Pass {
  may_wait: Bool,

  // Whether each sensor may be asked, and has no older block that's still wanted.
  is_free: List<Bool>,

  // The sensors that are catching up, and are worth waiting for.
  is_expected: List<Bool>,
  requests: List<Message> = [],
}

// What a pass does about a missing block, unless a check finds it first.
type Turn =
  // It's gone, or its sensor can't be asked for it in this pass.
  | skip

  // It has layers, and a neighbor that's catching up on this round may make them enough.
  | wait
  | ask

data Missing {
  run: Frozen<Run>,

  // Whether its sensor has answered that it no longer has it.
  is_gone: Bool = false,

  // How many of its neighbors were decoded when it was last checked, unless a frame has come since.
  checked_with: Int? = none,
}

pub type PastRound {
  pub readonly round: Round,
  pub readonly block_size: BlockSize,

  // These have an item for each sensor. A block is missing until it's reported, even once it has
  // passed.
  pub readonly inboxes: List<Inbox>,
  missing: List<Missing?>,

  // The sensors that were in a run of misses in this round, in the order of decoding.
  order: List<SensorId>,
}
  claim @missing.size == @inboxes.size <= 1 << 32 and are_for(@inboxes, @round, @block_size)
  claim every sensor in @order { sensor < @inboxes.size }
  claim every sensor: SensorId {
    if @missing.get(sensor) is some(some(_)) { @order.has(sensor) }
  }
  claim every sensor, item in @missing {
    if item is some(block) { block.run.is_for(sensor, @inboxes.size) }
  }

// The runs have to include this round.
pub fn PastRound.new(
  round: Round,
  block_size: BlockSize,
  take inboxes: List<Inbox>,
  runs: Runs,
) -> PastRound {
  proved require runs.by_sensor.size == inboxes.size <= 1 << 32, are_for(inboxes, round, block_size)
  claim never panics
  claim result.round == round
    and result.block_size == block_size
    and identical(result.inboxes, old inboxes)
  claim every sensor: SensorId {
    result.is_missing(sensor)
      == (runs.by_sensor.get(sensor) is some(some(_)) and result.inboxes[sensor].released is none)
  }

  missing = List.filled_by(inboxes.size, sensor => {
    run = try runs.by_sensor[sensor]
    if inboxes[sensor].released is none { some(Missing { run }) } else { none }
  })

  PastRound { round, block_size, inboxes, missing, order: runs.order }
}

pub fn PastRound.is_missing(self, sensor: SensorId) -> Bool {
  @missing.get(sensor) is some(some(_))
}

// Stores a frame for a missing block, or the answer that it's gone.
pub fn PastRound.receive(edit self, sensor: SensorId, message: [u8]) fails Refusal {
  proved require sensor < @inboxes.size
  claim never panics
  claim if fails { identical(self, old self) }
  claim (old self).misses_the_same(self)

  // It touches only its own sensor's block, and a checksum comes only from a frame.
  claim every other in 0..@inboxes.size {
    other == sensor
      or (identical(@inboxes[other], (old @inboxes)[other])
        and identical(@missing[other], (old @missing)[other]))
  }

  claim @inboxes[sensor].checksum == (old @inboxes)[sensor].checksum
    or @inboxes[sensor].checksum == message.le32(2)

  edit block = @missing[sensor] else fail :wrong_round
  if message == wire.write_gone(sensor, @round) {
    block.is_gone = true
    return
  }

  frame = wire.read_frame(message, @round, @block_size)
  @inboxes[sensor].store(frame)
  block.checked_with = none
}

pub fn PastRound.is_gone(self, sensor: SensorId) -> Bool {
  @missing.get(sensor) is some(some(block)) and block.is_gone
}

pub fn PastRound.progress(self, sensor: SensorId) -> Progress {
  proved require sensor < @inboxes.size
  claim never panics

  own = @inboxes[sensor]
  if own.held == all_layers or @is_gone(sensor) {
    quota.settled
  } else if own.was_damaged {
    quota.damaged
  } else {
    own.held
  }
}

// Whether more of a block is worth asking for.
pub fn PastRound.is_wanted(self, sensor: SensorId) -> Bool {
  @is_missing(sensor) and not @is_gone(sensor) and not is_decoded(@inboxes, sensor)
}

// Checks the missing blocks that have something new to go by.
pub fn PastRound.check_changed(edit self, earlier: [PastRound]) {
  proved require @can_learn_from(earlier)
  claim never panics
  claim (old self).is_decoded_to(self)

  for sensor in copy @order { @check_if_changed(sensor, earlier) }
}

// Does that too, but checks in any case those that `settle` may report lost.
pub fn PastRound.check_before_settling(edit self, earlier: [PastRound]) {
  proved require @can_learn_from(earlier)
  claim never panics
  claim (old self).is_decoded_to(self)

  for sensor in copy @order {
    // Only the oldest round's backlog can be ending.
    if @is_gone(sensor) or earlier.is_empty() {
      @check(sensor, earlier)
    } else {
      @check_if_changed(sensor, earlier)
    }
  }
}

// Decodes the missing blocks that it can, and asks for those whose turn it is.
pub fn PastRound.catch_up(edit self, earlier: [PastRound], edit quotas: [Quota], edit pass: Pass) {
  proved require quotas.size == @inboxes.size, @can_use(earlier, pass)
  claim never panics
  claim (old self).is_decoded_to(self)
  claim (old pass).leads_to(pass, old quotas, quotas)
  claim every request in pass.requests {
    (old pass.requests).has(request) or (request.bytes is [tag, _] and tag == u8.wrap(@round))
  }

  claim if pass.requests.is_empty() and (old pass).is_quiet() {
    pass.is_quiet() and every sensor: SensorId {
      if (old pass).may_ask(sensor, old quotas) {
        pass.may_ask(sensor, quotas) and not @is_wanted(sensor)
      }
    }
  }

  order = copy @order
  for at, sensor in order {
    invariant if pass.requests.is_empty() and (old pass).is_quiet() {
      pass.is_quiet() and every other: SensorId {
        if (old pass).may_ask(other, old quotas) {
          pass.may_ask(other, quotas) and not (order[..at].has(other) and @is_wanted(other))
        }
      }
    }

    @take_turn(sensor, earlier, edit quotas[sensor], edit pass)
  }
}

fn PastRound.take_turn(
  edit self,
  sensor: SensorId,
  earlier: [PastRound],
  edit allowed: Quota,
  edit pass: Pass,
) {
  proved require sensor < @inboxes.size, @can_use(earlier, pass)
  claim never panics
  claim (old self).is_decoded_to(self)
  claim pass.is_free.size == @inboxes.size and pass.is_expected.size == @inboxes.size
  claim every i, is_free in pass.is_free {
    if is_free { (old pass.is_free)[i] }
  }

  claim (pass.requests == old pass.requests and identical(allowed, old allowed))
    or (pass.requests.last() is some(request)
      and pass.requests == old pass.requests + [request]
      and (old pass.is_free)[sensor]
      and allowed.requests_left() < (old allowed).requests_left()
      and @is_next_request(sensor, request))

  // Nobody waits unless someone has been asked.
  claim every i, is_free in old pass.is_free { i == sensor or pass.is_free[i] == is_free }
  claim if pass.requests.is_empty() and (old pass).is_quiet() {
    pass.is_quiet()
      and if (old pass.is_free)[sensor] and allowed.has_room() {
        pass.is_free[sensor] and not @is_wanted(sensor)
      }
  }

  // One wild neighbor never costs a sensor a request, if its other decoded neighbors predict it.
  claim if pass.requests.size > old pass.requests.size and @inboxes[sensor].held > 0 {
    last Neighborhood.fall_back(around, _) returned none
      and (old self).is_guessed_from(sensor, around)
  }

  block = @missing[sensor] else return
  if is_decoded(@inboxes, sensor) { return }
  (turn, assigned) = (@turn_of(block.run, allowed, pass), block.run.layers)

  // Waiting only holds back a request. A guess from fewer neighbors often passes, and then those
  // that depend on this sensor needn't wait either.
  if turn is :ask { @check(sensor, earlier) } else { @check_if_changed(sensor, earlier) }
  if not @is_wanted(sensor) { return }

  pass.is_free[sensor] = false
  if turn is :skip { return }
  pass.is_expected[sensor] = allowed.is_answered()
  if turn is :wait { return }

  allowed.ask(@round, @progress(sensor))
  span = @inboxes[sensor].wanted(assigned)
  pass.requests.push(Message { sensor, bytes: wire.write_request(@round, span) })
}

// Decides what a pass does about this round's block of a run.
fn PastRound.turn_of(self, run: Run, allowed: Quota, pass: Pass) -> Turn {
  proved require run.sensor < @inboxes.size, run.is_for(run.sensor, @inboxes.size)
  proved require pass.is_free.size == @inboxes.size, pass.is_expected.size == @inboxes.size
  claim never panics

  if @is_gone(run.sensor) or not pass.is_free[run.sensor] or not allowed.allows(@round) {
    :skip
  } else if @inboxes[run.sensor].held > 0 and pass.may_wait and @expects_a_neighbor(run, pass) {
    :wait
  } else {
    :ask
  }
}

fn PastRound.expects_a_neighbor(self, run: Run, pass: Pass) -> Bool {
  run.sources.neighbors.any(neighbor => pass.is_expected[neighbor] and @is_wanted(neighbor))
}

// A backlog can have very many missing blocks, so this passes over one with no new frame and no
// newly decoded neighbor. That can skip a guess that would pass, since the earlier rounds that it
// learns from change too.
fn PastRound.check_if_changed(edit self, sensor: SensorId, earlier: [PastRound]) {
  proved require sensor < @inboxes.size, @can_learn_from(earlier)
  claim never panics
  claim (old self).is_decoded_to(self)
  claim Predictor.rebuild.calls.size <= 9

  if @inboxes[sensor].awaits_a_guess()
      and @missing[sensor] is some(block)
      and block.checked_with != block.run.sources.decoded_count(@inboxes) {
    @check(sensor, earlier)
  }
}

// Guesses a missing block, if it has layers and hasn't passed.
fn PastRound.check(edit self, sensor: SensorId, earlier: [PastRound]) {
  proved require sensor < @inboxes.size, @can_learn_from(earlier)
  claim never panics
  claim (old self).is_decoded_to(self)
  claim Predictor.rebuild.calls.size <= 9
  claim before Neighborhood.guess_from_all(around, _) {
    (old @missing)[sensor] is some(block) and around.is_within(block.run, old @inboxes)
  }

  claim before Neighborhood.fall_back(around, _) { (old self).is_guessed_from(sensor, around) }
  claim if @is_missing(sensor) and @inboxes[sensor].awaits_a_guess() {
    last Neighborhood.fall_back(around, _) returned none
      and (old self).is_guessed_from(sensor, around)
  }

  if not @inboxes[sensor].awaits_a_guess() { return }
  edit block = @missing[sensor] else return
  block.checked_with = block.run.sources.decoded_count(@inboxes)
  neighborhood.check(block.run, edit @inboxes, earlier.map(past => past.inboxes[..]))
}

// Reports the missing blocks that have passed or are gone, and the rest too if their backlog is
// ending.
pub fn PastRound.settle(edit self, is_ending: Bool, edit report: Report) {
  claim never panics
  claim @round == old @round
    and @block_size == old @block_size
    and identical(@inboxes, old @inboxes)
  claim (old self).is_settled_up_to(@inboxes.size, is_ending, self, old report, report)

  for sensor, own in @inboxes {
    invariant (old self).is_settled_up_to(sensor, is_ending, self, old report, report)

    if @missing[sensor] is none { continue }
    if own.released is some(readings) {
      report.late.push(LateBlock { sensor: own.sensor, round: @round, readings })
    } else if is_ending or @is_gone(own.sensor) {
      report.lost.push(LostBlock { sensor: own.sensor, round: @round })
    } else {
      continue
    }

    @missing[sensor] = none
  }
}

// How many times a block is listed.
pub spec fn Report.count_of(self, sensor: SensorId, round: Round) -> Int {
  @late.count(block => block.sensor == sensor and block.round == round)
    + @lost.count(block => block.sensor == sensor and block.round == round)
}

// Whether the sensors before `end` have had their blocks reported: just those that are due, each
// once and in the right list.
pub spec fn PastRound.is_settled_up_to(
  self,
  end: Int,
  is_ending: Bool,
  after: PastRound,
  was: Report,
  report: Report,
) -> Bool {
  (every sensor: SensorId {
    after.is_missing(sensor)
      == (@is_missing(sensor) and not (sensor < end and @is_due(sensor, is_ending)))
  })
    and (every sensor: SensorId, round: Round {
      report.count_of(sensor, round)
        == was.count_of(sensor, round)
          + Int(round == @round and sensor < end and @is_due(sensor, is_ending))
    })
    and (every block in report.late { was.late.has(block) or @has_passed(block) })
    and every block in report.lost { was.lost.has(block) or @is_lost(block, is_ending) }
}

pub spec fn PastRound.is_due(self, sensor: SensorId, is_ending: Bool) -> Bool {
  @is_missing(sensor) and (@inboxes[sensor].released is not none or @is_gone(sensor) or is_ending)
}

pub spec fn PastRound.has_passed(self, block: LateBlock) -> Bool {
  block.round == @round
    and @is_missing(block.sensor)
    and @inboxes[block.sensor].released == block.readings
}

pub spec fn PastRound.is_lost(self, block: LostBlock, is_ending: Bool) -> Bool {
  block.round == @round
    and @is_missing(block.sensor)
    and @inboxes[block.sensor].released is none
    and (is_ending or @is_gone(block.sensor))
}

pub spec fn PastRound.misses_the_same(self, after: PastRound) -> Bool {
  after.round == @round
    and after.block_size == @block_size
    and after.inboxes.size == @inboxes.size
    and every sensor: SensorId { after.assigned(sensor) == @assigned(sensor) }
}

// How many layers a block counts as assigned, or none if it isn't missing.
pub spec fn PastRound.assigned(self, sensor: SensorId) -> Int? {
  if @missing.get(sensor) is some(some(block)) { block.run.layers } else { none }
}

// Decoding may release blocks, and changes nothing else that matters.
pub spec fn PastRound.is_decoded_to(self, after: PastRound) -> Bool {
  @misses_the_same(after)
    and keeps_what_passed(@inboxes, after.inboxes)
    and every sensor: SensorId { after.is_gone(sensor) == @is_gone(sensor) }
}

pub spec fn PastRound.can_use(self, earlier: [PastRound], pass: Pass) -> Bool {
  pass.is_free.size == @inboxes.size
    and pass.is_expected.size == @inboxes.size
    and @can_learn_from(earlier)
}

pub spec fn PastRound.can_learn_from(self, earlier: [PastRound]) -> Bool {
  every past in earlier { past.inboxes.size == @inboxes.size }
}

// Whether a request is for a block that's missing and not gone, by the current round's rules.
spec fn PastRound.is_next_request(self, sensor: SensorId, request: Message) -> Bool {
  request.sensor == sensor
    and not @is_gone(sensor)
    and @assigned(sensor) is some(assigned)
    and asks_for_next_layers(request, @inboxes[sensor])
    and has_right_size(request, @inboxes[sensor], assigned)
}

spec fn PastRound.is_guessed_from(self, sensor: SensorId, around: Neighborhood) -> Bool {
  @missing.get(sensor) is some(some(block)) and around.is_around(block.run, @inboxes)
}

// Only a sensor that was free is asked, and each request comes out of its quota.
pub spec fn Pass.leads_to(self, after: Pass, had: [Quota], quotas: [Quota]) -> Bool {
  after.is_free.size == @is_free.size == had.size == quotas.size
    and after.is_expected.size == @is_expected.size
    and after.requests.size >= @requests.size
    and (not after.requests.is_empty() or identical(quotas, had))
    and (every sensor, is_free in after.is_free {
      if is_free { @is_free[sensor] }
    })
    and (every request in after.requests {
      @requests.has(request) or (request.sensor < @is_free.size and @is_free[request.sensor])
    })
    and every sensor in 0..quotas.size {
      quotas[sensor].requests_left() + count_for(sensor, after.requests)
        <= had[sensor].requests_left() + count_for(sensor, @requests)
    }
}

pub spec fn Pass.is_quiet(self) -> Bool {
  every flag in @is_expected { not flag }
}

pub spec fn Pass.may_ask(self, sensor: SensorId, quotas: [Quota]) -> Bool {
  @is_free.get(sensor) == true and quotas.get(sensor) is some(allowed) and allowed.has_room()
}
