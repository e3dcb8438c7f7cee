// The receiver's side. A round has three parts: `receive` each frame, `decode` and transmit its
// requests until it has none, and then `finish_round`.

import ./assignment { Assignment, is_in_dependency_order }
import ./backlog { Backlog, Limits }
import ./guesses
import ./history { History }
import ./inbox { Inbox, is_decoded, keeps_what_passed }
import ./layers { LayerCount, all_layers }
import ./messages { Message, asks_for_next_layers, count_for, has_right_size, is_for_another_round }
import ./past_round { LateBlock, LostBlock, Report }
import ./patience { Patience }
import ./plan { BlockSize, Plan, Terms }
import ./runs { Runs }
import ./sending { Sending }
import ./twins { TwinRefusal, Twins }
import ./wire { BacklogLength, Refusal, Round, SensorId, Span }

pub data Options {
  // How many working sensors send whole readings. The first to be decoded always does, and so does
  // any that nothing predicts.
  whole_senders: Size = 3,

  // The bytes that the radio adds to each message. The more there are, the more layers it's worth
  // sending unasked to save a request.
  packet_overhead: u16 = 16,

  // How many requests in a row a sensor may leave without a useful answer. After that, it isn't
  // asked again in this round. Requests for missing blocks are counted apart.
  tries: Size = 5,

  // For how many calls of `decode` in a round a sensor waits for its neighbors to be decoded.
  // Waiting saves bytes, and takes time. The calls that catch up on missing blocks are counted
  // apart, and those that ask for nothing aren't counted.
  patience: Size = 32,
  first_round: Round = 0,

  // For how many rounds after its own a block can be recovered. The senders need a backlog too.
  backlog: BacklogLength = 0,

  // How many different missing blocks a sensor may be asked for in a round. One that it calls gone
  // doesn't count.
  catch_up_blocks: Size = 4,
}

pub data Outcome {
  // Each sensor's block, by its number, or none if its checksum never passed.
  readings: List<List<i16>?>,

  // The next round's assignments, in the order of decoding.
  assignments: List<Assignment>,

  // What to tell the sensors that aren't known to be following those already.
  notices: List<Message>,

  // The missing blocks that passed in this round, and those that now never will. Both go by round,
  // oldest first, and then by sensor.
  late: List<LateBlock>,
  lost: List<LostBlock>,
}

pub type Receiver {
  // The round that's being received, which each sender has to be given too.
  pub readonly round: Round,
  terms: Terms,
  tries: Size,

  // This is for the current round's blocks. The backlog has its own.
  patience: Patience,
  plan: Plan,
  sending: Sending,
  runs: Runs,
  backlog: Backlog,

  // These are as they've been named. The plan has those that count in this round.
  twins: Twins,

  // These have an item for each sensor.
  inboxes: List<Inbox>,
  histories: List<History>,
  unanswered: List<Size>,
}
  claim @inboxes.size <= 1 << 32
  claim @histories.size == @inboxes.size and @plan.assignments.size == @inboxes.size
  claim @unanswered.size == @inboxes.size and @sending.layers.size == @inboxes.size
  claim @twins.by_sensor.size == @inboxes.size and @runs.by_sensor.size == @inboxes.size
  claim @backlog.sensor_count() == @inboxes.size and @backlog.round == @round
  claim @backlog.block_size == @terms.block_size and @backlog.limits.tries == @tries
  claim every count in @unanswered { count <= @tries }
  claim every sensor, own in @inboxes {
    own.sensor == sensor and own.round == @round and own.remainders.size == @terms.block_size
  }

  // A sensor keeps its twin until a change to it is accepted.
  claim every pub method except [set_twin] { identical(@twins, old @twins) }

// Makes a receiver for sensors that each send `block_size` readings in a round.
pub fn Receiver.new(
  sensors: u32,
  block_size: BlockSize,
  options: Options = Options {},
) -> Receiver {
  claim never panics
  claim result.allowed_tries() == options.tries
  claim every sensor in 0..sensors { result.is_unheard(sensor) }
  claim every sensor in 0..sensors { result.twin_of(sensor) is none }
  claim backlog_of(result).limits.length == options.backlog
  claim backlog_of(result).limits.blocks == options.catch_up_blocks
  claim every sensor: SensorId, round: Round { not backlog_of(result).is_missing(sensor, round) }

  Options { whole_senders, packet_overhead, tries, patience, first_round, .. } = options
  terms = Terms { block_size, whole_senders, packet_overhead }
  limits = Limits { length: options.backlog, blocks: options.catch_up_blocks, tries, patience }
  histories = List.filled(sensors, History.new())
  sending = Sending.new(sensors)
  twins = Twins.new(sensors)
  Receiver {
    round: first_round,
    terms,
    tries,
    patience: Patience.new(patience),
    plan: Plan.new(histories, sending.layers, terms, twins),
    sending,
    runs: Runs.new(sensors),
    backlog: Backlog.new(sensors, block_size, first_round, limits),
    twins,
    inboxes: empty_inboxes(sensors, first_round, block_size),
    histories,
    unanswered: List.filled(sensors, Size(0)),
  }
}

pub fn Receiver.sensor_count(self) -> Size { @inboxes.size }

pub fn Receiver.block_size(self) -> BlockSize { @terms.block_size }

// Names the sensor that another is to be predicted from, or with none, takes its twin away. That
// first counts in the assignments that end this round. A change that's refused changes nothing.
pub fn Receiver.set_twin(edit self, sensor: SensorId, twin: SensorId?) fails TwinRefusal {
  claim never panics
  claim terminates
  claim succeeds == (old @twins).allows(sensor, twin)
  claim if fails { identical(self, old self) }

  // It changes that sensor's twin alone, and nothing in the current round.
  claim identical(self, Receiver { ..old self, twins: @twins })
  claim every other in 0..@inboxes.size {
    @twin_of(other) == if succeeds and other == sensor { twin } else { (old self).twin_of(other) }
  }

  @twins.set(sensor, twin)
}

fn empty_inboxes(sensors: Size, round: Round, block_size: Size) -> List<Inbox> {
  require sensors <= 1 << 32

  List.filled_by(sensors, sensor => Inbox.new(u32(sensor), round, block_size))
}

// Stores a frame from a sensor, for this round or for a missing block, or its answer that a missing
// block is gone. They may come in any order, and more than once. One that's refused changes
// nothing, so it's safe to carry on.
pub fn Receiver.receive(edit self, sensor: SensorId, message: [u8]) fails Refusal {
  claim never panics
  claim terminates
  claim if fails { identical(self, old self) }
  claim every other in 0..@inboxes.size {
    @current_requests_left(other) <= (old self).current_requests_left(other)
      and @backlog.requests_left(other) <= (old @backlog).requests_left(other)
  }

  // A message about another round changes nothing but the backlog, and no block leaves that
  // unlisted.
  claim if is_for_another_round(message, @round) {
    identical(self, Receiver { ..old self, backlog: @backlog })
  } else {
    identical(@backlog, old @backlog)
  }

  claim (old @backlog).misses_the_same(@backlog)

  // A frame touches only its own sensor's block, and a checksum comes only from a frame.
  claim every other in 0..@inboxes.size {
    other == sensor
      or (identical(@inboxes[other], (old @inboxes)[other])
        and @tries_left(other) == (old self).tries_left(other))
  }

  claim if succeeds {
    @inboxes[sensor].checksum == (old @inboxes)[sensor].checksum
      or @inboxes[sensor].checksum == message.le32(2)
  }

  if sensor >= @inboxes.size { fail :unknown_sensor }
  if @backlog.expects(sensor, message) {
    @backlog.receive(sensor, message)
    return
  }

  frame = wire.read_frame(message, @round, @terms.block_size)
  is_first = @inboxes[sensor].checksum is none

  // Once a block has been damaged, only its release counts, or a broken sensor could keep a round
  // going forever.
  is_useful = frame.span.end > @inboxes[sensor].held and not @inboxes[sensor].was_damaged
  @inboxes[sensor].store(frame)

  // An answer has the layers that were asked for, so it says nothing of what's sent unasked.
  if is_first and @unanswered[sensor] == 0 { @sending.hear_opening(sensor, frame.span) }
  if is_useful { @unanswered[sensor] = 0 }
}

// Decodes what it can, and returns requests for more layers. Call it when the frames that you
// expect have arrived or timed out, since it takes any others as lost. Transmit its requests, pass
// the answers to `receive`, and call it again, until it has no more. It asks for missing blocks
// only when it has no request for the current round.
pub fn Receiver.decode(edit self) -> List<Message> {
  claim never panics
  claim terminates

  // Each request uses up one of its sensor's, and no frame gives any back.
  claim every request in result { request.sensor < @inboxes.size }
  claim every sensor in 0..@inboxes.size {
    @current_requests_left(sensor)
      == (old self).current_requests_left(sensor) - count_for(sensor, @for_this_round(result))
  }

  claim every sensor in 0..@inboxes.size {
    @backlog.requests_left(sensor)
        + (if @catches_up(result) { count_for(sensor, result) } else { 0 })
      <= (old @backlog).requests_left(sensor)
  }

  claim (old self).is_pass_of_decoding(self, @for_this_round(result))
  claim @have_right_sizes(@for_this_round(result))

  // The current round comes first, for the whole batch and for each sensor.
  claim if @catches_up(result) {
    every request in result {
      @backlog.is_within(request) and @inboxes[request.sensor].released is not none
    }
  }

  // Only a sensor's own quota stops its catching up, so a dead or faulty one can't stop another's.
  claim if result.is_empty() { @backlog.is_caught_up(@inboxes) }
  claim (old @backlog).misses_the_same(@backlog)

  // The current round's patience is spent only on its own requests.
  claim if @for_this_round(result).is_empty() { identical(@patience, old @patience) }

  requests = @decode_in_order(@patience.may_wait())
  @patience.spend_on(requests)
  if requests.is_empty() { return @backlog.catch_up(@inboxes) }
  @backlog.check_changed()
  requests
}

fn Receiver.decode_in_order(edit self, may_wait: Bool) -> List<Message> {
  claim never panics
  claim (old self).is_pass_of_decoding(self, result) and @have_right_sizes(result)
  claim identical(@backlog, old @backlog)

  // One wild neighbor never costs a sensor a request, if its other decoded neighbors predict it.
  claim before Receiver.request(hub, sensor, _) {
    every at, planned in hub.plan.assignments {
      if planned.sensor == sensor {
        not hub.plan.sources[at].all_but_one_predict(sensor, hub.histories, hub.inboxes)
      }
    }
  }

  var requests = List<Message>()

  // The sensors that aren't decoded, but are worth waiting for.
  var is_expected = List.filled(@inboxes.size, false)
  for at, planned in @plan.assignments {
    invariant keeps_what_passed(old @inboxes, @inboxes)
    invariant every i, count in @unanswered {
      count == (old @unanswered)[i] + count_for(i, requests) and count <= @tries
    }

    invariant every request in requests {
      request.sensor < @inboxes.size and asks_for_next_layers(request, @inboxes[request.sensor])
    }

    invariant every request in requests {
      any j in 0..at {
        @plan.assignments[j].sensor == request.sensor
          and has_right_size(request, @inboxes[request.sensor], @plan.assignments[j].layers)
      }
    }

    invariant every i in 0..@inboxes.size { count_for(i, requests) <= 1 }

    // Nobody waits unless someone has been asked.
    invariant if requests.is_empty() {
      (every flag in is_expected { not flag })
        and every j in 0..at { @is_settled(@plan.assignments[j].sensor) }
    }

    sensor = planned.sensor
    if is_decoded(@inboxes, sensor) { continue }
    if LayerCount.of(@inboxes[sensor].held) is some(held) {
      waits = may_wait and planned.neighbors.any(neighbor => is_expected[neighbor])
      if not waits {
        guesses.check(
          sensor,
          held,
          @plan.sources[at],
          @plan.predictors[at],
          @histories,
          edit @inboxes,
        )
      }

      if is_decoded(@inboxes, sensor) { continue }
      is_expected[sensor] = @tries > 0 and @unanswered[sensor] == 0
      if waits { continue }
    }

    if @unanswered[sensor] < @tries {
      @unanswered[sensor] += 1
      requests.push(@request(sensor, @inboxes[sensor].wanted(planned.layers)))
    }
  }

  requests
}

// Returns a request for every layer of a sensor's block. The answer gives its exact readings, with
// no guessing, even if the block has been decoded already.
pub fn Receiver.request_whole(edit self, sensor: SensorId) -> Message {
  @sending.ask_whole(sensor)
  @request(sensor, Span { start: 0, end: all_layers })
}

fn Receiver.request(self, sensor: SensorId, span: Span) -> Message {
  Message { sensor, bytes: wire.write_request(@round, span) }
}

// Ends the round, learns from its readings, and starts the next.
pub fn Receiver.finish_round(edit self) -> Outcome {
  claim never panics
  claim terminates

  // A block is released only if it has the checksum that came from its sensor in this round.
  claim result.readings.size == @inboxes.size
  claim every sensor, block in result.readings {
    if block is some(released) {
      (old @inboxes)[sensor].checksum == wire.checksum(u32(sensor), old @round, released)
    }
  }

  // No block that has passed is lost or changed.
  claim every sensor, own in old @inboxes {
    own.released is none or result.readings[sensor] == own.released
  }

  // Every block is returned on time, listed once or still missing.
  claim every sensor: SensorId, round: Round {
    result.count_of(sensor, round, old @round) + Int(@backlog.is_missing(sensor, round)) == Int(
      (old @backlog).is_missing(sensor, round) or (round == old @round and sensor < @inboxes.size)
    )
  }

  // A late block has its checksum too, and none is lost that has passed or could still be asked
  // for.
  claim every block in result.late { (old @backlog).has_passed(block) }
  claim every block in result.lost {
    (old @backlog).may_lose(block) or (@backlog.limits.length == 0 and block.round == old @round)
  }

  claim every sensor: SensorId, round: Round {
    if (old @backlog).is_due(sensor, round) { not @backlog.is_missing(sensor, round) }
  }

  claim @round == old @round +% 1 and @backlog.limits == old @backlog.limits

  // The next round starts afresh.
  claim @tries == old @tries and every sensor in 0..@inboxes.size { @is_unheard(sensor) }

  // The assignments that are returned are those that the next round's requests go by.
  claim every planned in result.assignments { @is_assigned(planned.sensor, planned.layers) }

  // Each sensor gets one assignment, after those of its neighbors.
  claim is_in_dependency_order(result.assignments)
  claim result.assignments.size == @inboxes.size
  claim every planned in result.assignments { planned.sensor < @inboxes.size }

  // A sensor is in a run of misses just if its block didn't pass before the round's last guess.
  claim every Receiver.decode_in_order(unaided) returned _ {
    every sensor, own in unaided.inboxes { @is_in_run(sensor) == (own.released is none) }
  }

  claim every sensor, block in result.readings { block is not none or @is_in_run(sensor) }

  // Such a sensor is assigned whole readings, and is nobody's neighbor.
  claim every planned in result.assignments {
    if @is_in_run(planned.sensor) { planned.layers == all_layers }
  }

  claim every planned in result.assignments {
    every neighbor in planned.neighbors { not @is_in_run(neighbor) }
  }

  // A sensor whose twin isn't in a run lists just that twin, unless it sends whole readings.
  claim every planned in result.assignments {
    if @twin_of(planned.sensor) is some(twin) and not @is_in_run(twin) {
      if planned.layers == all_layers {
        planned.neighbors.is_empty()
      } else {
        planned.neighbors == [twin]
      }
    }
  }

  // Nothing more will arrive, so nobody waits.
  _ = @decode_in_order(may_wait: false)
  @plan_next_round()
  notices = @sending.finish_round(@plan.assignments, @inboxes)

  // The next round is planned by now, so a block that's saved can't change it.
  @runs.save_blocks(edit @inboxes)
  readings = @inboxes.map(finished => finished.released)
  Report { late, lost } = @move_to_next_round()
  Outcome { readings, assignments: @plan.assignments, notices, late, lost }
}

// Learns from the blocks that have passed, takes the rest as missed, and plans by that.
fn Receiver.plan_next_round(edit self) {
  @runs.record(@round, @inboxes, @plan, @histories)
  learn(@inboxes, edit @histories)
  @plan = Plan.new(@histories, @sending.layers, @terms, @twins)
  prove every planned in @plan.assignments {
    if planned.layers != all_layers {
      planned.neighbors.size > 0
        and planned.neighbors[0] < @inboxes.size
        and not @histories[planned.sensor].is_empty()
    }
  }
}

fn learn(inboxes: [Inbox], edit histories: [History]) {
  require histories.size == inboxes.size
  claim every sensor, own in inboxes {
    if own.released is some(block) {
      block.is_empty() or not histories[sensor].is_empty()
    } else {
      histories[sensor].is_empty()
    }
  }

  for sensor, own in inboxes {
    // A history with a gap wouldn't line up with its neighbors'.
    if own.released is some(block) {
      histories[sensor].record(block)
    } else {
      histories[sensor] = History.new()
    }
  }
}

// Hands the round's inboxes to the backlog and starts afresh. It returns the missing blocks that
// are now accounted for.
fn Receiver.move_to_next_round(edit self) -> Report {
  proved require @runs.cover(@inboxes)

  report = @backlog.finish_round(@inboxes, @runs)
  @round = @round +% 1
  @inboxes = empty_inboxes(@inboxes.size, @round, @terms.block_size)
  @unanswered.fill(0)
  @patience.renew()
  report
}

pub spec fn Receiver.twin_of(self, sensor: Int) -> SensorId? { try @twins.by_sensor.get(sensor) }

pub spec fn Receiver.is_in_run(self, sensor: Int) -> Bool {
  @runs.by_sensor.get(sensor) is some(some(_))
}

pub spec fn Receiver.allowed_tries(self) -> Int { @tries }

// How many times the outcome of the round `current` returns a block or reports it lost.
pub spec fn Outcome.count_of(self, sensor: SensorId, round: Round, current: Round) -> Int {
  Int(round == current and @readings.get(sensor) is some(some(_)))
    + Report { late: @late, lost: @lost }.count_of(sensor, round)
}

// Whether a batch of requests is for missing blocks.
pub spec fn Receiver.catches_up(self, requests: [Message]) -> Bool {
  requests.size > 0 and is_for_another_round(requests[0].bytes, @round)
}

pub spec fn Receiver.for_this_round(self, requests: [Message]) -> [Message] {
  if @catches_up(requests) { [] } else { requests }
}

// The most requests that a sensor can still get in this round.
pub spec fn Receiver.requests_left(self, sensor: Int) -> Int {
  opaque

  claim result >= 0

  @current_requests_left(sensor) + @backlog.requests_left(sensor)
}

// Those for its current block are the rest of its tries, and a new set for each layer that may yet
// arrive.
pub spec fn Receiver.current_requests_left(self, sensor: Int) -> Int {
  if not (0 <= sensor < @inboxes.size) { return 0 }
  layers_to_come = if @inboxes[sensor].was_damaged { 0 } else { all_layers - @inboxes[sensor].held }
  @tries - @unanswered[sensor] + layers_to_come * @tries
}

// As a method, this would make Inbox part of the package's interface.
pub spec fn inbox_of(receiver: Receiver, sensor: Int) -> Inbox {
  require 0 <= sensor < receiver.inboxes.size

  receiver.inboxes[sensor]
}

pub spec fn backlog_of(receiver: Receiver) -> Backlog { receiver.backlog }

pub spec fn Receiver.tries_left(self, sensor: Int) -> Int {
  require 0 <= sensor < @inboxes.size

  @tries - @unanswered[sensor]
}

// Whether nothing has been heard from a sensor in this round, or asked of it.
pub spec fn Receiver.is_unheard(self, sensor: Int) -> Bool {
  @inboxes.get(sensor) is some(own)
    and own.checksum is none
    and own.held == 0
    and not own.was_damaged
    and @unanswered[sensor] == 0
}

// Whether a sensor is assigned this many layers in this round.
pub spec fn Receiver.is_assigned(self, sensor: Int, layer_count: Int) -> Bool {
  any planned in @plan.assignments { planned.sensor == sensor and planned.layers == layer_count }
}

// Whether a sensor is decoded, or has been given up on.
pub spec fn Receiver.is_settled(self, sensor: Int) -> Bool {
  0 <= sensor < @inboxes.size
    and (@inboxes[sensor].released is not none or @unanswered[sensor] == @tries)
}

// A pass asks a sensor at most once, and asks nobody only when every sensor is settled.
pub spec fn Receiver.is_pass_of_decoding(self, after: Receiver, requests: [Message]) -> Bool {
  keeps_what_passed(@inboxes, after.inboxes)
    and (every request in requests {
      request.sensor < @inboxes.size
        and asks_for_next_layers(request, after.inboxes[request.sensor])
    })
    and every sensor in 0..@inboxes.size {
      count_for(sensor, requests) <= 1
        and after.unanswered[sensor] == @unanswered[sensor] + count_for(sensor, requests)
        and (not requests.is_empty() or after.is_settled(sensor))
    }
}

pub spec fn Receiver.have_right_sizes(self, requests: [Message]) -> Bool {
  every request in requests {
    request.sensor < @inboxes.size and every planned in @plan.assignments {
      if planned.sensor == request.sensor {
        has_right_size(request, @inboxes[request.sensor], planned.layers)
      }
    }
  }
}
