// The receiver's side. A round has three parts: `receive` each frame, `decode` and transmit its
// requests until it has none, and then `finish_round`.

import ./assignment { Assignment }
import ./history { History }
import ./inbox { Inbox }
import ./layers { LayerCount, all_layers }
import ./plan { BlockSize, Plan, Terms }
import ./wire { Refusal, Round, SensorId, Span }

pub data Options {
  // How many working sensors send whole readings. The first to be decoded always does, and so does
  // any that nothing predicts.
  whole_senders: Size = 3,

  // The bytes that the radio adds to each message. The more there are, the more layers it's worth
  // sending unasked to save a request.
  packet_overhead: u16 = 16,
  first_round: Round = 0,
}

// Bytes to transmit to one sensor.
pub data Message { sensor: SensorId, bytes: List<u8> }

pub data Outcome {
  // Each sensor's block, by its number, or none if its checksum never passed.
  readings: List<List<i16>?>,

  // The next round's assignments, in the order of decoding.
  assignments: List<Assignment>,

  // What to tell the sensors that aren't following those already.
  notices: List<Message>,
}

pub type Receiver {
  // The round that's being received, which each sender has to be given too.
  pub readonly round: Round,
  terms: Terms,
  plan: Plan,

  // These have an item for each sensor.
  inboxes: List<Inbox>,
  histories: List<History>,

  // The layers that each sensor last opened a round with. A sensor that has missed its notice, or
  // has restarted, shows up here.
  sending: List<LayerCount>,
}

// Makes a receiver for sensors that each send `block_size` readings in a round.
pub fn Receiver.new(
  sensors: u32,
  block_size: BlockSize,
  options: Options = Options {},
) -> Receiver {
  Options { whole_senders, packet_overhead, first_round } = options
  terms = Terms { block_size, whole_senders, packet_overhead }
  histories = List.filled(sensors, History.new())
  sending = List.filled(sensors, LayerCount(all_layers))
  Receiver {
    round: first_round,
    terms,
    plan: Plan.new(histories, sending, terms),
    inboxes: empty_inboxes(sensors, first_round, block_size),
    histories,
    sending,
  }
}

fn empty_inboxes(sensors: Size, round: Round, block_size: Size) -> List<Inbox> {
  List.filled_by(sensors, sensor => Inbox.new(u32(sensor), round, block_size))
}

// Stores a frame from a sensor. Frames may come in any order, and more than once. One that's
// refused changes nothing, so it's safe to carry on.
pub fn Receiver.receive(edit self, sensor: SensorId, message: [u8]) fails Refusal {
  if sensor >= @inboxes.size { fail :unknown_sensor }
  frame = wire.read_frame(message, @round, @terms.block_size)
  is_first = @inboxes[sensor].checksum is none
  @inboxes[sensor].store(frame)
  if is_first { @sending[sensor] = frame.span.end }
}

// Decodes what it can, and returns requests for more layers. Transmit them, pass the answers to
// `receive`, and call this again, until it returns none.
pub fn Receiver.decode(edit self) -> List<Message> {
  var requests = List<Message>()
  for at, planned in @plan.assignments {
    sensor = planned.sensor
    if is_decoded(@inboxes, sensor) { continue }
    if LayerCount.of(@inboxes[sensor].held) is some(held) {
      chosen = @plan.predictors[at]
      if not chosen.neighbors.all(neighbor => is_decoded(@inboxes, neighbor)) { continue }
      guess = chosen.rebuild(@inboxes[sensor].remainders, held, @inboxes)
      @inboxes[sensor].offer(guess)
      if is_decoded(@inboxes, sensor) { continue }
    }

    requests.push(@request(sensor, @inboxes[sensor].wanted(planned.layers)))
  }

  requests
}

fn is_decoded(inboxes: [Inbox], sensor: SensorId) -> Bool { inboxes[sensor].released is not none }

// Returns a request for every layer of a sensor's block. The answer gives its exact readings, with
// no guessing, even if the block has been decoded already.
pub fn Receiver.request_whole(self, sensor: SensorId) -> Message {
  @request(sensor, Span { start: 0, end: all_layers })
}

fn Receiver.request(self, sensor: SensorId, span: Span) -> Message {
  Message { sensor, bytes: wire.write_request(@round, span) }
}

// Ends the round, learns from its readings, and starts the next.
pub fn Receiver.finish_round(edit self) -> Outcome {
  _ = @decode()
  readings = @inboxes.map(finished => finished.released)
  for sensor, block in readings {
    // A history with a gap wouldn't line up with its neighbors'.
    if block is some(decoded) {
      @histories[sensor].record(decoded)
    } else {
      @histories[sensor] = History.new()
    }
  }

  @plan = Plan.new(@histories, @sending, @terms)
  outcome = Outcome { readings, assignments: @plan.assignments, notices: @notices() }
  @round = @round +% 1
  @inboxes = empty_inboxes(@inboxes.size, @round, @terms.block_size)
  outcome
}

// A sensor that wasn't heard in this round gets no notice, since it's probably not listening.
fn Receiver.notices(self) -> List<Message> {
  @plan.assignments.filter_map(planned => {
    sensor = planned.sensor
    if @inboxes[sensor].checksum is none or @sending[sensor] == planned.layers { return none }
    some(Message { sensor, bytes: wire.write_notice(planned.layers) })
  })
}
