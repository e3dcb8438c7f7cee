// Catches up on the blocks that weren't released in their own rounds. It only ever reads the
// receiver's current round, so it can't change what that returns.

import ./inbox { Inbox, are_for }
import ./messages { Message, count_for, sets_of_tries }
import ./past_round { LateBlock, LostBlock, Pass, PastRound, Report }
import ./patience { Patience }
import ./plan { BlockSize }
import ./quota { Quota }
import ./runs { Runs }
import ./wire { BacklogLength, Refusal, Round, SensorId }

// The receiver's Options describes these.
pub data Limits { length: BacklogLength, blocks: Size, tries: Size, patience: Size }

pub type Backlog {
  pub readonly limits: Limits,
  pub readonly block_size: BlockSize,

  // The current round, and up to a backlog's length of those just before it, with the oldest first.
  pub readonly round: Round,
  past: List<PastRound> = [],

  // What's left of each sensor's requests in this round.
  quotas: List<Quota>,
  patience: Patience,
}
  claim @quotas.size <= 1 << 32 and @past.size <= @limits.length
  claim every at, kept in @past {
    kept.round == @round -% u32(@past.size - at)
      and kept.inboxes.size == @quotas.size
      and kept.block_size == @block_size
  }
  claim every left in @quotas {
    left.tries == @limits.tries and left.blocks == @limits.blocks
  }

pub fn Backlog.new(sensors: u32, block_size: BlockSize, round: Round, limits: Limits) -> Backlog {
  quotas = List.filled(sensors, Quota.new(limits.tries, limits.blocks))
  Backlog { limits, block_size, round, quotas, patience: Patience.new(limits.patience) }
}

// Whether a message is about one of a sensor's missing blocks.
pub fn Backlog.expects(self, sensor: SensorId, message: [u8]) -> Bool {
  @past.get(@position_of(message)) is some(past) and past.is_missing(sensor)
}

fn Backlog.position_of(self, message: [u8]) -> Int { @past.size - wire.age_of(message, @round) }

// Stores a message that it expects.
pub fn Backlog.receive(edit self, sensor: SensorId, message: [u8]) fails Refusal {
  proved require @expects(sensor, message)
  claim never panics
  claim if fails { identical(self, old self) }
  claim (old self).misses_the_same(self)
  claim every other in 0..@quotas.size { @requests_left(other) <= (old self).requests_left(other) }

  edit past = @past[@position_of(message)]
  was_gone = past.is_gone(sensor)
  past.receive(sensor, message)
  if past.is_gone(sensor) and not was_gone {
    @quotas[sensor].hear_gone(past.round)
  } else {
    @quotas[sensor].hear(past.round, past.progress(sensor))
  }
}

// Decodes the missing blocks that it can, and asks for nothing.
pub fn Backlog.check_changed(edit self) {
  claim never panics
  claim (old self).is_checked_to(self)

  for at in 0..@past.size { @past[at].check_changed(@past[..at]) }
}

// Decodes the missing blocks that it can, and returns requests for the sensors whose blocks in the
// current round's inboxes are released.
pub fn Backlog.catch_up(edit self, inboxes: [Inbox]) -> List<Message> {
  proved require inboxes.size == @sensor_count()
  claim never panics
  claim (old self).misses_the_same(self)
  claim every at, kept in old @past { kept.is_decoded_to(@past[at]) }
  claim every sensor in 0..inboxes.size {
    @requests_left(sensor) + count_for(sensor, result) <= (old self).requests_left(sensor)
  }

  claim every request in result {
    request.sensor < inboxes.size
      and inboxes[request.sensor].released is not none
      and @is_within(request)
  }

  claim if result.is_empty() { @is_caught_up(inboxes) }

  // The patience for catching up is spent only on its own requests.
  claim if result.is_empty() { identical(@patience, old @patience) }

  var pass = Pass {
    may_wait: @patience.may_wait(),
    is_free: inboxes.map(own => own.released is not none),
    is_expected: List.filled(inboxes.size, false),
  }

  spec start = pass
  for at in 0..@past.size {
    invariant start.leads_to(pass, old @quotas, @quotas)
    invariant if pass.requests.is_empty() {
      pass.is_quiet() and every sensor: SensorId {
        if start.may_ask(sensor, old @quotas) {
          pass.may_ask(sensor, @quotas) and every i in 0..at { not @past[i].is_wanted(sensor) }
        }
      }
    }

    @past[at].catch_up(@past[..at], edit @quotas, edit pass)
  }

  @patience.spend_on(pass.requests)
  pass.requests
}

// Adds the current round, and reports each missing block that has passed or never will. The runs
// have to include this round.
pub fn Backlog.finish_round(edit self, inboxes: [Inbox], runs: Runs) -> Report {
  proved require @sensor_count() == inboxes.size, runs.cover(inboxes)
  proved require are_for(inboxes, @round, @block_size)
  claim never panics
  claim @round == old @round +% 1 and @sensor_count() == inboxes.size
  claim @limits == old @limits and @block_size == old @block_size
  claim (old self).accounts_for(inboxes, result, self)

  @check_before_settling()
  @quotas.fill(Quota.new(@limits.tries, @limits.blocks))
  @patience.renew()
  if @limits.length == 0 {
    @round = @round +% 1
    return Report { lost: unreleased(inboxes) }
  }

  var report = Report {}
  is_full = @past.size == @limits.length
  spec decoded = self
  for at in 0..@past.size {
    invariant every i in 0..at {
      @past[i].round == decoded.past[i].round
        and @past[i].block_size == @block_size
        and @past[i].inboxes.size == inboxes.size
        and every sensor: SensorId {
          @past[i].is_missing(sensor)
            == (decoded.past[i].is_missing(sensor)
              and not decoded.past[i].is_due(sensor, is_full and i == 0))
        }
    }

    invariant every sensor: SensorId, earlier: Round {
      report.count_of(sensor, earlier) == Int(
        0 <= decoded.position(earlier) < at
          and decoded.past[decoded.position(earlier)].is_due(
            sensor,
            is_full and decoded.position(earlier) == 0,
          )
      )
    }

    invariant every block in report.late { decoded.has_passed(block) }
    invariant every block in report.lost { decoded.may_lose(block) }

    @past[at].settle(is_ending: is_full and at == 0, edit report)
  }

  if is_full { _ = @past.remove(0) }
  @past.push(PastRound.new(@round, @block_size, inboxes, runs))
  @round = @round +% 1
  report
}

fn Backlog.check_before_settling(edit self) {
  claim never panics
  claim (old self).is_checked_to(self)

  for at in 0..@past.size { @past[at].check_before_settling(@past[..at]) }
}

fn unreleased(inboxes: [Inbox]) -> List<LostBlock> {
  proved require every sensor, own in inboxes { own.sensor == sensor }
  claim never panics
  claim every block in result { is_unreleased(inboxes, block.sensor, block.round) }
  claim every sensor: SensorId, round: Round {
    result.count(block => block.sensor == sensor and block.round == round)
      == Int(is_unreleased(inboxes, sensor, round))
  }

  var lost = List<LostBlock>()
  for own in inboxes {
    if own.released is none {
      lost.push(LostBlock { sensor: own.sensor, round: own.round })
    }
  }

  lost
}

pub spec fn Backlog.sensor_count(self) -> Int { @quotas.size }

// The most requests that a sensor can still get in this round. Its quota can grow by a block for
// each that it has yet to call gone.
pub spec fn Backlog.requests_left(self, sensor: Int) -> Int {
  claim 0 <= result <= sets_of_tries * @limits.tries * (@limits.blocks + @limits.length)

  if not (0 <= sensor < @quotas.size) { return 0 }
  @quotas[sensor].requests_left()
    + sets_of_tries * @limits.tries * (@limits.length - @gone_count(u32(sensor)))
}

// How many of its missing blocks a sensor has called gone.
pub spec fn Backlog.gone_count(self, sensor: SensorId) -> Int {
  claim 0 <= result <= @limits.length

  @past.count(kept => kept.is_gone(sensor))
}

spec fn Backlog.position(self, round: Round) -> Int { @past.size - Int(@round -% round) }

pub spec fn Backlog.is_missing(self, sensor: SensorId, round: Round) -> Bool {
  claim if result {
    1 <= @round -% round <= @limits.length and sensor < @sensor_count()
  }

  @past.get(@position(round)) is some(kept) and kept.is_missing(sensor)
}

pub spec fn Backlog.misses_the_same(self, after: Backlog) -> Bool {
  after.round == @round
    and after.limits == @limits
    and after.block_size == @block_size
    and after.sensor_count() == @sensor_count()
    and every sensor: SensorId, round: Round {
      after.is_missing(sensor, round) == @is_missing(sensor, round)
    }
}

// Checking may release missing blocks, and uses up no requests and no patience.
pub spec fn Backlog.is_checked_to(self, after: Backlog) -> Bool {
  @misses_the_same(after)
    and after.past.size == @past.size
    and (every at, kept in @past { kept.is_decoded_to(after.past[at]) })
    and (every sensor in 0..@quotas.size { after.requests_left(sensor) == @requests_left(sensor) })
    and identical(after.patience, @patience)
}

// Whether each sensor whose current block is released has either used up its own quota, or has no
// missing block that's neither passed nor gone.
pub spec fn Backlog.is_caught_up(self, inboxes: [Inbox]) -> Bool {
  inboxes.size == @quotas.size and every sensor: SensorId {
    if sensor < inboxes.size
        and inboxes[sensor].released is not none
        and @quotas[sensor].has_room() {
      every kept in @past { not kept.is_wanted(sensor) }
    }
  }
}

// Whether a request is for one of the rounds that the backlog reaches back to.
pub spec fn Backlog.is_within(self, request: Message) -> Bool {
  request.bytes is [tag, _] and 1 <= u8.wrap(@round) -% tag <= @limits.length
}

// Whether each block that was missing, or has just been missed, is either listed once or still
// missing, and no other is. A late one has its checksum, and none is given up on early.
pub spec fn Backlog.accounts_for(self, inboxes: [Inbox], report: Report, after: Backlog) -> Bool {
  (every sensor: SensorId, round: Round {
    report.count_of(sensor, round) + Int(after.is_missing(sensor, round))
      == Int(@is_missing(sensor, round) or is_unreleased(inboxes, sensor, round))
  })
    and (every sensor: SensorId, round: Round {
      if @is_due(sensor, round) { not after.is_missing(sensor, round) }
    })
    and (every block in report.late { @has_passed(block) })
    and every block in report.lost {
      @may_lose(block)
        or (@limits.length == 0 and is_unreleased(inboxes, block.sensor, block.round))
    }
}

// Whether a missing block has passed or is gone, so that it has to be listed in this round.
pub spec fn Backlog.is_due(self, sensor: SensorId, round: Round) -> Bool {
  @past.get(@position(round)) is some(kept) and kept.is_due(sensor, is_ending: false)
}

// Whether a missing block has passed with these readings.
pub spec fn Backlog.holds(self, sensor: SensorId, round: Round, readings: [i16]) -> Bool {
  @past.get(@position(round)) is some(kept)
    and kept.is_missing(sensor)
    and kept.inboxes[sensor].released is some(block)
    and block == readings
}

// Whether a block has the checksum that came from its sensor, and is the one released, if any is.
pub spec fn Backlog.has_passed(self, block: LateBlock) -> Bool {
  @past.get(@position(block.round)) is some(kept)
    and kept.is_missing(block.sensor)
    and kept.inboxes[block.sensor].checksum
      == wire.checksum(block.sensor, block.round, block.readings)
    and (kept.inboxes[block.sensor].released is none
      or kept.inboxes[block.sensor].released == block.readings)
}

// Whether a block hasn't passed, and either is gone or is in the last round of its backlog.
pub spec fn Backlog.may_lose(self, block: LostBlock) -> Bool {
  @past.get(@position(block.round)) is some(kept)
    and kept.is_lost(block, is_ending: @round -% block.round == @limits.length)
}

pub spec fn is_unreleased(inboxes: [Inbox], sensor: SensorId, round: Round) -> Bool {
  inboxes.get(sensor) is some(own) and own.round == round and own.released is none
}
