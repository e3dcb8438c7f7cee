// A law about several calls is a function that makes them. Users can't import this file.

import ./src/messages {
  Message, asks_for_next_layers, count_for, is_for_another_round, sets_of_tries,
}
import ./src/receiver { Outcome, Receiver, backlog_of, inbox_of }
import ./src/sender { Sender }
import ./src/wire { Round, SensorId, Span }

data Unanswered {}

// Nothing is assumed of the radio. It may give any bytes from any sensor, as often as it likes.
pub port Radio {
  frames_after(requests: [Message]) -> List<Message>
}

// Requesting every layer recovers the exact readings. The receiver and the sender may be in any
// state, so that holds whatever was lost, damaged or guessed before.
pub fn request_every_layer(edit hub: Receiver, edit node: Sender, readings: [i16]) -> Outcome {
  require node.sensor < hub.sensor_count(), readings.size == hub.block_size()

  claim succeeds and result.readings[node.sensor] is some(block) and block == readings

  _ = node.send(hub.round, readings)
  request = hub.request_whole(node.sensor)
  frame = node.receive(request.bytes) else fail Unanswered {}
  hub.receive(node.sensor, frame)
  hub.finish_round()
}

// The same goes for a missing block that its sensor still keeps.
pub fn request_every_layer_late(
  edit hub: Receiver,
  edit node: Sender,
  round: Round,
  readings: [i16],
) -> Outcome {
  require readings.size == hub.block_size()
  proved require backlog_of(hub).is_missing(node.sensor, round), node.keeps(round, readings)

  claim succeeds and any block in result.late {
    block.sensor == node.sensor and block.round == round and block.readings == readings
  }

  request = wire.write_request(round, Span { start: 0, end: 16 })
  frame = node.receive(request) else fail Unanswered {}
  prove frame == wire.write_frame(node.sensor, round, readings, Span { start: 0, end: 16 })
  hub.receive(node.sensor, frame)
  prove backlog_of(hub).holds(node.sensor, round, readings)
  prove backlog_of(hub).is_due(node.sensor, round)
  spec current = hub.round
  outcome = hub.finish_round()
  prove outcome.count_of(node.sensor, round, current) == 1
  prove every block in outcome.lost { block.sensor != node.sensor or block.round != round }
  prove outcome.late.count(block => block.sensor == node.sensor and block.round == round) == 1
  outcome
}

// A round's requests for its own blocks, and those for missing ones.
pub data Requests { current: List<Message> = [], late: List<Message> = [] }

// Whatever comes over the radio, a round's requests come to an end. No sensor gets more than a
// block's sets of tries for its current block, for each missing one that it may be asked for, and
// for each that it calls gone.
pub fn requests_come_to_an_end(edit hub: Receiver) -> Requests {
  spec limits = backlog_of(old hub).limits

  claim terminates
  claim never panics
  claim every sensor in 0..hub.sensor_count() {
    count_for(sensor, result.current) <= sets_of_tries * (old hub).allowed_tries()
      and count_for(sensor, result.late)
        <= sets_of_tries * (old hub).allowed_tries()
          * (limits.blocks + backlog_of(hub).gone_count(u32(sensor)))
  }

  claim limits.length > 0 or result.late.is_empty()
  claim backlog_of(old hub).misses_the_same(backlog_of(hub))

  var sent = Requests {}
  loop {
    decreases all_requests_left(hub)
    invariant backlog_of(old hub).misses_the_same(backlog_of(hub))
    invariant every sensor in 0..hub.sensor_count() {
      count_for(sensor, sent.current) + hub.current_requests_left(sensor)
        <= sets_of_tries * (old hub).allowed_tries()
    }

    invariant every sensor in 0..hub.sensor_count() {
      count_for(sensor, sent.late) + backlog_of(hub).requests_left(sensor)
        <= sets_of_tries * limits.tries * (limits.blocks + limits.length)
    }

    spec before = hub
    requests = hub.decode()
    if requests.is_empty() { return sent }
    if is_current(requests[0], hub) {
      sent.current.extend(requests)
    } else {
      sent.late.extend(requests)
    }

    for frame in Radio.frames_after(requests) {
      hub.receive(frame.sensor, frame.bytes) catch _ {}
    }

    proof fewer_are_left(before, hub, requests[0].sensor)
  }
}

fn is_current(message: Message, hub: Receiver) -> Bool {
  claim result == not is_for_another_round(message.bytes, hub.round)

  wire.age_of(message.bytes, hub.round) == 0
}

// Whatever comes over the radio, a sensor's block of the current round is accounted for exactly
// once by the time its backlog ends, and never again until its round's number comes back. This runs
// that round and some later ones, and returns how many times the block was returned or reported.
pub fn account_for_a_block(edit hub: Receiver, sensor: SensorId, later_rounds: u32) -> Int {
  require sensor < hub.sensor_count()

  claim result == 1 or (result == 0 and later_rounds < backlog_of(old hub).limits.length)

  round = hub.round
  var count = 0
  for age in 0..Int(later_rounds) + 1 {
    invariant hub.round == round +% u32.wrap(age) and hub.sensor_count() == (old hub).sensor_count()
    invariant backlog_of(hub).limits == backlog_of(old hub).limits
    invariant count + Int(backlog_of(hub).is_missing(sensor, round)) == Int(age > 0) and count >= 0

    for frame in Radio.frames_after([]) {
      hub.receive(frame.sensor, frame.bytes) catch _ {}
    }

    _ = requests_come_to_an_end(edit hub)
    outcome = hub.finish_round()
    count += Int(age == 0 and outcome.readings[sensor] is not none)
    count += outcome.late.count(block => block.sensor == sensor and block.round == round)
    count += outcome.lost.count(block => block.sensor == sensor and block.round == round)
  }

  count
}

// A sensor that answers the requests of `decode` gets its block released, whatever else arrives
// before or after each answer, even under its own number.
pub fn answer_amid_noise(edit hub: Receiver, edit node: Sender, readings: [i16]) -> List<i16>? {
  require node.sensor < hub.sensor_count(), readings.size == hub.block_size()
  proved require hub.is_unheard(node.sensor), hub.allowed_tries() >= 1

  claim terminates
  claim never panics
  claim succeeds and result is not none

  sensor = node.sensor
  _ = node.send(hub.round, readings)
  hear_anything(edit hub, Radio.frames_after([]), sensor)
  loop {
    decreases all_requests_left(hub)
    invariant is_released_or_has_a_try(hub, sensor)

    spec before = hub
    requests = hub.decode()
    if requests.is_empty() { break }

    // Stating this before the answers come keeps the proof quick.
    prove hub.requests_left(requests[0].sensor) < before.requests_left(requests[0].sensor)
    if requests.first_where(request => request.sensor == sensor) is some(request)
        and is_current(request, hub) {
      answer_after(edit hub, edit node, request, readings, Radio.frames_after(requests))
    }

    hear_anything(edit hub, Radio.frames_after(requests), sensor)
    proof fewer_are_left(before, hub, requests[0].sensor)
  }

  hub.finish_round().readings[sensor]
}

// The noise arrives first, so the answer may no longer be what the receiver needs.
fn answer_after(
  edit hub: Receiver,
  edit node: Sender,
  request: Message,
  readings: [i16],
  noise: [Message],
) {
  proved require node.sensor < hub.sensor_count(), readings.size == hub.block_size()
  proved require node.holds(hub.round, readings), hub.allowed_tries() >= 1
  proved require asks_for_next_layers(request, inbox_of(hub, node.sensor))

  claim never panics
  claim succeeds and identical(node, old node) and is_released_or_has_a_try(hub, node.sensor)
  claim every other in 0..hub.sensor_count() {
    hub.requests_left(other) <= (old hub).requests_left(other)
  }

  frame = node.receive(request.bytes) else fail Unanswered {}
  hear_anything(edit hub, noise, node.sensor)
  hub.receive(node.sensor, frame) catch _ {}
}

fn hear_anything(edit hub: Receiver, frames: [Message], sensor: SensorId) {
  proved require sensor < hub.sensor_count(), hub.allowed_tries() >= 1

  claim never panics
  claim if is_released_or_has_a_try(old hub, sensor) { is_released_or_has_a_try(hub, sensor) }

  // Until there's damage, a frame that adds a layer also gives the sensor its tries back.
  claim inbox_of(old hub, sensor).was_damaged
    or is_released_or_has_a_try(hub, sensor)
    or (inbox_of(hub, sensor).held == inbox_of(old hub, sensor).held
      and not inbox_of(hub, sensor).was_damaged)
  claim every other in 0..hub.sensor_count() {
    hub.requests_left(other) <= (old hub).requests_left(other)
  }

  for frame in frames {
    hub.receive(frame.sensor, frame.bytes) catch _ {}
  }
}

spec fn is_released_or_has_a_try(hub: Receiver, sensor: SensorId) -> Bool {
  require sensor < hub.sensor_count()

  inbox_of(hub, sensor).released is not none or hub.tries_left(sensor) > 0
}

// One sensor's block at the end of a round, and how many of its layers got through.
pub data Recovery { block: List<i16>?, layers_heard: Int }

// When only other sensors make noise, the block that's released is true to the readings. If
// `first_arrival` is some, those bytes arrive in place of the sensor's first frame.
pub fn request_layer_by_layer(
  edit hub: Receiver,
  edit node: Sender,
  readings: [i16],
  first_arrival: List<u8>?,
) -> Recovery {
  require node.sensor < hub.sensor_count(), readings.size == hub.block_size()
  proved require hub.is_unheard(node.sensor), hub.allowed_tries() >= 1

  claim terminates
  claim never panics
  claim succeeds and result.block is not none

  // Unless the first frame was damaged, the block has the checksum of the true readings. If every
  // layer got through, it's exactly those readings.
  claim if succeeds and (first_arrival is none or first_arrival is some([])) {
    result.block is some(block)
      and wire.checksum(node.sensor, old hub.round, block)
        == wire.checksum(node.sensor, old hub.round, readings)
      and (result.layers_heard < 16 or block == readings)
  }

  spec is_undamaged = first_arrival is none or first_arrival is some([])
  sensor = node.sensor
  open_round(edit hub, edit node, readings, first_arrival)

  var layers_heard = if first_arrival is none { Int(node.layers) } else { 0 }
  loop {
    decreases all_requests_left(hub)
    invariant is_released_or_has_a_try(hub, sensor)
    invariant if is_undamaged {
      inbox_of(hub, sensor).agrees_with(readings) and layers_heard <= inbox_of(hub, sensor).held
    }

    spec before = hub
    requests = hub.decode()

    // Stating this here saves the prover a long search.
    proof decoding_keeps_agreement(before, hub, requests, sensor, readings)
    if requests.is_empty() { break }

    // Stating this before the answers come keeps the proof quick.
    prove hub.requests_left(requests[0].sensor) < before.requests_left(requests[0].sensor)
    if requests.first_where(request => request.sensor == sensor) is some(request)
        and is_current(request, hub) {
      layers_heard = max(layers_heard, wire.read_request(request.bytes, hub.round).end)
      answer(edit hub, edit node, request, readings)
    }

    hear_others(edit hub, Radio.frames_after(requests), sensor)
    proof fewer_are_left(before, hub, requests[0].sensor)
  }

  Recovery { block: hub.finish_round().readings[sensor], layers_heard }
}

// A sensor whose first frame and answers arrive intact is asked at most four times for layers
// beyond its assignment, whatever it reads and whatever the others send. It returns how many times.
pub fn count_extra_requests(
  edit hub: Receiver,
  edit node: Sender,
  readings: [i16],
  assigned: Int,
) -> Int {
  require node.sensor < hub.sensor_count(), readings.size == hub.block_size()
  proved require hub.is_unheard(node.sensor), hub.allowed_tries() >= 1
  proved require hub.is_assigned(node.sensor, assigned)

  claim succeeds and result <= 4

  sensor = node.sensor
  open_round(edit hub, edit node, readings, none)
  var count = 0
  loop {
    invariant hub.is_assigned(sensor, assigned)
    invariant inbox_of(hub, sensor).agrees_with(readings)

    // The answers bring 1, 3, 7 and then 15 layers beyond the assignment, and there are no more.
    invariant 0 <= count <= 4
      and (count == 0 or inbox_of(hub, sensor).held >= min(assigned + (1 << count) - 1, 16))

    hear_others(edit hub, Radio.frames_after([]), sensor)
    spec before = hub
    requests = hub.decode()
    proof decoding_keeps_agreement(before, hub, requests, sensor, readings)
    if requests.is_empty() { return count }
    if requests.first_where(request => request.sensor == sensor) is some(request)
        and is_current(request, hub) {
      if wire.read_request(request.bytes, hub.round).end > assigned { count += 1 }
      answer(edit hub, edit node, request, readings)
    }
  }
}

fn open_round(edit hub: Receiver, edit node: Sender, readings: [i16], first_arrival: List<u8>?) {
  proved require hub.is_unheard(node.sensor),
    hub.allowed_tries() >= 1,
    readings.size == hub.block_size()

  claim never panics
  claim node.holds(hub.round, readings)
    and node.layers == old node.layers
    and is_released_or_has_a_try(hub, node.sensor)
  claim if first_arrival is none or first_arrival is some([]) {
    inbox_of(hub, node.sensor).agrees_with(readings)
  }

  claim if first_arrival is none { inbox_of(hub, node.sensor).held == node.layers }

  first = node.send(hub.round, readings)
  hub.receive(node.sensor, first_arrival else first) catch _ {}
}

fn answer(edit hub: Receiver, edit node: Sender, request: Message, readings: [i16]) {
  proved require node.sensor < hub.sensor_count(), readings.size == hub.block_size()
  proved require node.holds(hub.round, readings), hub.allowed_tries() >= 1
  proved require asks_for_next_layers(request, inbox_of(hub, node.sensor))

  claim never panics
  claim succeeds and identical(node, old node) and is_released_or_has_a_try(hub, node.sensor)
  claim if inbox_of(old hub, node.sensor).agrees_with(readings) {
    inbox_of(hub, node.sensor).agrees_with(readings)
      and inbox_of(hub, node.sensor).held == wire.read_request(request.bytes, hub.round).end
  }

  claim every other in 0..hub.sensor_count() {
    hub.requests_left(other) <= (old hub).requests_left(other)
  }

  frame = node.receive(request.bytes) else fail Unanswered {}
  hub.receive(node.sensor, frame)
}

// Hears everything but what might be the sensor's own frames for this round.
fn hear_others(edit hub: Receiver, frames: [Message], sensor: SensorId) {
  require sensor < hub.sensor_count()
  claim never panics
  claim identical(inbox_of(hub, sensor), inbox_of(old hub, sensor))
  claim hub.tries_left(sensor) == (old hub).tries_left(sensor)
  claim every other in 0..hub.sensor_count() {
    hub.requests_left(other) <= (old hub).requests_left(other)
  }

  for frame in frames {
    if frame.sensor != sensor or not is_current(frame, hub) {
      hub.receive(frame.sensor, frame.bytes) catch _ {}
    }
  }
}

proof fn decoding_keeps_agreement(
  before: Receiver,
  after: Receiver,
  requests: [Message],
  sensor: SensorId,
  readings: [i16],
) {
  require sensor < before.sensor_count(), after.round == before.round
  require before.is_pass_of_decoding(after, after.for_this_round(requests))

  claim if inbox_of(before, sensor).agrees_with(readings) {
    inbox_of(after, sensor).agrees_with(readings)
  }
}

spec fn all_requests_left(hub: Receiver) -> Int { requests_left_below(hub, hub.sensor_count()) }

spec fn requests_left_below(hub: Receiver, end: Int) -> Int {
  claim result >= 0

  if end <= 0 {
    0
  } else {
    requests_left_below(hub, end - 1) + hub.requests_left(end - 1)
  }
}

proof fn fewer_are_left(before: Receiver, after: Receiver, asked: Int) {
  require 0 <= asked < after.sensor_count() == before.sensor_count()
  require after.requests_left(asked) < before.requests_left(asked)
  require every sensor in 0..after.sensor_count() {
    after.requests_left(sensor) <= before.requests_left(sensor)
  }

  claim all_requests_left(after) < all_requests_left(before)
}
