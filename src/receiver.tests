import random
import ./samples { wander, with_noise }
import ./sender { Sender }

// A receiver and its sensors, which all read the same air with different calibrations.
type Rig { receiver: Receiver, senders: List<Sender> }

// Runs the first round, in which the receiver learns. Sensor 0 then sends whole readings, and the
// others send one layer.
fn Rig.new(sensors: u32, options: Options = Options {}) -> Rig {
  var rig = Rig {
    receiver: Receiver.new(sensors, 32, Options { ..options, whole_senders: 1 }),
    senders: List.filled_by(sensors, i => Sender.new(u32(i))),
  }

  rig.send_all(rig.blocks())
  for notice in rig.receiver.finish_round().notices { rig.deliver(notice) }
  rig
}

fn Rig.blocks(self) -> List<List<i16>> {
  air = wander(@receiver.round, 32)
  List.filled_by(@senders.size, i => air.map(reading => reading + i16(100 * i)))
}

fn Rig.send(edit self, sensor: SensorId, block: [i16]) {
  @receiver.receive(sensor, @senders[sensor].send(@receiver.round, block))
}

// The last is sent first, since the order of arrival shouldn't matter.
fn Rig.send_all(edit self, blocks: [List<i16>]) {
  for sensor, block in reverse blocks { @send(u32(sensor), block) }
}

fn Rig.deliver(edit self, message: Message) {
  if @senders[message.sensor].receive(message.bytes) is some(frame) {
    @receiver.receive(message.sensor, frame)
  }
}

// Decodes once and answers the requests. It returns each one's sensor, start and end.
fn Rig.exchange(edit self) -> List<(Int, Int, Int)> {
  var asked = List<(Int, Int, Int)>()
  for request in @receiver.decode() {
    span = wire.read_request(request.bytes, @receiver.round)
    asked.push((request.sensor, span.start, span.end))
    @deliver(request)
  }

  asked
}

fn all_of(blocks: [List<i16>]) -> List<List<i16>?> { blocks.map(block => some(block)) }

test "after one round of whole readings, one bit of each is enough" {
  var rig = Rig.new(3)
  expect rig.senders.map(each_one => Int(each_one.layers)) == [16, 1, 1]
  blocks = rig.blocks()
  rig.send_all(blocks)
  expect rig.exchange().is_empty()
  outcome = rig.receiver.finish_round()
  expect outcome.readings == all_of(blocks) and outcome.notices.is_empty()
}

test "a failed check asks for more layers, while the sensors that depend on it wait" {
  var rig = Rig.new(3)
  expect rig.receiver.plan.assignments.map(planned => planned.sensor) == [0, 2, 1]
  var blocks = rig.blocks()
  blocks[2][9] += 2
  blocks[1][9] += 1
  rig.send_all(blocks)
  expect rig.exchange() == [(2, 1, 2)]
  expect rig.exchange() == [(2, 2, 4)]
  expect rig.exchange().is_empty()
  expect rig.receiver.finish_round().readings == all_of(blocks)
}

test "a block whose check never passed is withheld, and its sensor starts over" {
  var rig = Rig.new(2), blocks = rig.blocks()
  blocks[1][9] += 2
  rig.send_all(blocks)
  outcome = rig.receiver.finish_round()
  expect outcome.readings == [some(blocks[0]), none]
  expect outcome.notices == [Message { sensor: 1, bytes: [16] }]
}

test "requesting every layer needs no neighbors" (block: [i16; 32]) {
  var rig = Rig.new(2)
  rig.send(1, block)
  rig.deliver(rig.receiver.request_whole(1))
  expect rig.receiver.finish_round().readings[1] is some(readings) and readings == block
}

test "a sensor that restarts is told its assignment again" {
  var rig = Rig.new(3)
  rig.senders[1] = Sender.new(1)
  rig.send_all(rig.blocks())
  expect rig.receiver.finish_round().notices == [Message { sensor: 1, bytes: [1] }]
}

test "a receiver that restarts asks for the rest of each block at once" {
  var rig = Rig.new(2)
  rig.receiver = Receiver.new(2, 32, Options { first_round: 1 })
  blocks = rig.blocks()
  rig.send_all(blocks)
  expect rig.exchange() == [(1, 1, 16)]
  expect rig.receiver.finish_round().readings == all_of(blocks)
}

test "the round after the last is 0" {
  var rig = Rig.new(2, Options { first_round: 0xffff_ffff })
  expect rig.receiver.round == 0
  blocks = rig.blocks()
  rig.send_all(blocks)
  expect rig.receiver.finish_round().readings == all_of(blocks)
}

test "stray frames are refused" {
  var rig = Rig.new(2)
  late = rig.senders[1].send(0, rig.blocks()[1])
  expect rig.receiver.receive(1, late) fails :wrong_round
  expect rig.receiver.receive(2, late) fails :unknown_sensor
  expect rig.send(1, [1, 2, 3]) fails :malformed
}

test "there may be one sensor, or none" {
  var rig = Rig.new(each(u32(0), u32(1)))
  blocks = rig.blocks()
  rig.send_all(blocks)
  expect rig.receiver.finish_round().readings == all_of(blocks)
}

// Exchanges until the receiver has no more requests, and returns how many it made of one sensor.
fn Rig.settle(edit self, counted: Int) -> Int {
  var count = 0
  loop {
    asked = @exchange()
    if asked.is_empty() { return count }
    count += asked.count(request => request.0 == counted)
  }
}

test "a dead sensor is asked five times, and costs nobody else's readings" {
  dead = each(0..4)
  var rig = Rig.new(4)
  blocks = rig.blocks()
  for sensor, block in blocks {
    if sensor != dead { rig.send(u32(sensor), block) }
  }

  var asked = 0
  loop {
    requests = rig.receiver.decode()
    if requests.is_empty() { break }
    for request in requests {
      if request.sensor == dead { asked += 1 } else { rig.deliver(request) }
    }
  }

  var expected = all_of(blocks)
  expected[dead] = none
  outcome = rig.receiver.finish_round()
  expect asked == 5 and outcome.readings == expected
  expect outcome.assignments.all(planned => not planned.neighbors.has(u32(dead)))
  expect outcome.notices.all(notice => notice.sensor != dead)
}

test "a lost frame is asked for again, while its other neighbors stand in for it" {
  var rig = Rig.new(3)
  blocks = rig.blocks()
  rig.send(0, blocks[0])
  rig.send(1, blocks[1])
  _ = rig.senders[2].send(1, blocks[2])
  expect rig.exchange() == [(2, 0, 1)]
  expect is_decoded(rig.receiver.inboxes, 1)
  expect rig.receiver.finish_round().readings == all_of(blocks)
}

test "nobody waits for a neighbor that has stopped answering" {
  var rig = Rig.new(3), blocks = rig.blocks()
  blocks[2][9] += 2
  rig.send_all(blocks)
  _ = rig.receiver.decode()
  expect not is_decoded(rig.receiver.inboxes, 1)

  // A second copy of its first frame isn't an answer.
  rig.send(2, blocks[2])
  _ = rig.receiver.decode()
  expect is_decoded(rig.receiver.inboxes, 1)
}

test "a round that's cut short still decodes the sensors that were waiting" {
  var rig = Rig.new(3), blocks = rig.blocks()
  blocks[2][9] += 2
  rig.send_all(blocks)
  expect rig.receiver.finish_round().readings == [some(blocks[0]), some(blocks[1]), none]
}

test "a sensor whose checksum is always wrong can't keep a round going" {
  var rig = Rig.new(3)
  rig.senders[2] = Sender.new(99)
  _ = rig.senders[2].receive([1])
  blocks = rig.blocks()
  rig.send_all(blocks)
  expect rig.settle(counted: 2) == 4 + 5
  expect rig.receiver.finish_round().readings == [some(blocks[0]), some(blocks[1]), none]
}

test "patience limits how long a round takes when every prediction fails" {
  patience = each(0, 5)
  var rig = Rig.new(6, Options { patience }), rng = random.new(1)
  blocks = List.filled_by(6, _ => List.filled_by(32, _ => i16.wrap(rng.next())))
  rig.send_all(blocks)
  var exchanges = 0
  while not rig.exchange().is_empty() { exchanges += 1 }
  expect exchanges == patience + 4
  expect rig.receiver.finish_round().readings == all_of(blocks)
}

test "each round starts with its tries and its patience" {
  var rig = Rig.new(3, Options { tries: 1, patience: 1 })
  expect rig.receiver.decode().size == 3
  expect rig.receiver.decode().is_empty()
  _ = rig.receiver.finish_round()
  expect rig.receiver.patience.spent == 0
  expect rig.receiver.decode().size == 3
}

// Runs a round in which one sensor, if any, is never heard.
fn Rig.run_round(edit self, silent: SensorId? = none) -> Outcome {
  for sensor, block in @blocks() {
    if silent != u32(sensor) { @send(u32(sensor), block) }
  }

  loop {
    requests = @receiver.decode()
    if requests.is_empty() { break }
    for request in requests {
      if silent != request.sensor { @deliver(request) }
    }
  }

  outcome = @receiver.finish_round()
  for notice in outcome.notices { @deliver(notice) }
  outcome
}

test "a history has the latest 512 readings, and starts over after a block that wasn't released" {
  var rig = Rig.new(4), heard = wander(0, 32).map(reading => reading + 200)
  for _ in 0..each(0, 3, 17) {
    heard.extend(rig.blocks()[2])
    _ = rig.run_round()
  }

  expect rig.receiver.histories[2].readings == heard.last_items(512)
  assignments = rig.run_round(silent: 2).assignments
  expect assignments.has(Assignment { sensor: 2, neighbors: [], layers: 16 })
  expect assignments.all(planned => not planned.neighbors.has(2))

  block = rig.blocks()[2]
  expect rig.run_round().readings[2] == block
  expect rig.receiver.histories[2].readings == block
}

test "a notice that's lost is sent again, even if the next round's first frame is lost too" {
  var rig = Rig.new(2)
  rig.senders[1] = Sender.new(1)
  rig.send_all(rig.blocks())
  lost = rig.receiver.finish_round().notices
  expect lost == [Message { sensor: 1, bytes: [1] }]

  blocks = rig.blocks()
  rig.send(0, blocks[0])
  first = rig.senders[1].send(rig.receiver.round, blocks[1])
  if each(true, false) { rig.receiver.receive(1, first) }
  _ = rig.settle(counted: 1)
  expect rig.receiver.finish_round().notices == lost
}

test "once a sensor follows its notice, a lost frame doesn't cost it another" {
  var rig = Rig.new(2)
  expect rig.run_round().notices.is_empty()
  blocks = rig.blocks()
  rig.send(0, blocks[0])
  _ = rig.senders[1].send(rig.receiver.round, blocks[1])
  expect rig.settle(counted: 1) == 1
  expect rig.receiver.finish_round().notices.is_empty()
}

test "an answer with every layer isn't taken for a sensor that sends whole readings" {
  var rig = Rig.new(2)
  _ = rig.run_round()
  expect rig.run_round(silent: 1).notices.is_empty()

  // It missed its assignment of whole readings, and now its first frame is lost.
  var rng = random.new(1)
  _ = rig.senders[1].send(rig.receiver.round, List.filled_by(32, _ => i16.wrap(rng.next())))
  rig.send(0, rig.blocks()[0])
  expect rig.exchange() == [(1, 0, 16)]
  expect rig.receiver.finish_round().notices == [Message { sensor: 1, bytes: [16] }]
}

test "the defaults are those that the README gives" {
  expect Options {} == Options {
    whole_senders: 3,
    packet_overhead: 16,
    tries: 5,
    patience: 32,
    first_round: 0,
    backlog: 0,
    catch_up_blocks: 4,
  }
}

test "as many sensors send whole readings as the option says, and the job doesn't rotate" {
  whole_senders = each(0, 2, 4)
  var rig = Rig.new(6)
  rig.receiver = Receiver.new(6, 32, Options { whole_senders })
  _ = rig.run_round()
  for _ in 0..3 {
    expect rig.senders.count(each_one => each_one.layers == 16) == max(whole_senders, 1)
    expect rig.run_round().notices.is_empty()
  }
}

test "a sensor keeps a spare layer while a notice would cost more" {
  var rig = Rig.new(2, Options { packet_overhead: 40 })
  _ = rig.senders[1].receive([2])
  expect rig.run_round().notices.is_empty()
}

test "a sensor whose layers were dropped as damaged is still told to send whole readings" {
  var rig = Rig.new(2)
  rig.senders[1] = Sender.new(99)
  _ = rig.senders[1].receive([1])
  expect rig.run_round().notices == [Message { sensor: 1, bytes: [16] }]
}

test "with no tries, nobody is asked and nobody waits" {
  var rig = Rig.new(3, Options { tries: 0 }), blocks = rig.blocks()
  blocks[2][9] += 2
  rig.send_all(blocks)
  expect rig.receiver.decode().is_empty()
  expect is_decoded(rig.receiver.inboxes, 1)
}

test "a late copy of a damaged frame doesn't stop the block from being asked for whole" {
  var rig = Rig.new(2, Options { tries: each(1, 5) })
  blocks = rig.blocks()
  rig.send(0, blocks[0])
  var damaged = rig.senders[1].send(rig.receiver.round, blocks[1])
  damaged[6] ^= 1
  rig.receiver.receive(1, damaged)
  for layer in [1, 2, 4, 8] { expect rig.exchange() == [(1, layer, 2 * layer)] }

  rig.receiver.receive(1, damaged)
  asked = rig.exchange()
  expect rig.receiver.finish_round().readings == all_of(blocks)
  expect asked == [(1, 0, 16)]
}

test "a sensor is told its assignment even if request_whole stood in for its first frame" {
  var rig = Rig.new(2), rng = random.new(1)
  _ = rig.run_round()
  rig.send(0, rig.blocks()[0])
  _ = rig.senders[1].send(rig.receiver.round, List.filled_by(32, _ => i16.wrap(rng.next())))
  rig.deliver(rig.receiver.request_whole(1))
  outcome = rig.receiver.finish_round()
  expect rig.senders[1].layers == 1
  expect outcome.assignments.has(Assignment { sensor: 1, neighbors: [], layers: 16 })
  expect outcome.notices == [Message { sensor: 1, bytes: [16] }]
}

test "the answer to request_whole doesn't take a whole sender's job" {
  var rig = Rig.new(3)
  rig.receiver = Receiver.new(3, 32, Options { whole_senders: 2 })
  for _ in 0..3 { _ = rig.run_round() }
  expect rig.senders.map(each_one => Int(each_one.layers)) == [16, 1, 16]

  // This makes sensor 1 a layer harder to predict than sensor 2.
  var blocks = rig.blocks()
  blocks[1][9] += 1
  rig.send(0, blocks[0])
  rig.send(2, blocks[2])
  _ = rig.senders[1].send(rig.receiver.round, blocks[1])
  rig.deliver(rig.receiver.request_whole(1))
  assignments = rig.receiver.finish_round().assignments
  expect assignments.filter(planned => planned.layers == 16).map(planned => planned.sensor)
    == [0, 2]
}

test "only a whole first frame that follows request_whole costs a notice, and just once" {
  has_restarted = each(true, false)
  var rig = Rig.new(2)
  _ = rig.run_round()
  if has_restarted { rig.senders[1] = Sender.new(1) }
  _ = rig.receiver.request_whole(1)
  expect rig.run_round().notices.size == Int(has_restarted)

  _ = rig.receiver.request_whole(0)
  expect rig.run_round().notices == [Message { sensor: 0, bytes: [16] }]
  expect rig.run_round().notices.is_empty()
}

test "request_whole changes nothing for a sensor that doesn't exist" {
  var rig = Rig.new(2)
  expect rig.receiver.request_whole(2).sensor == 2
  expect rig.run_round().notices.is_empty()
}

// These go from a small part of a history to more than it holds.
type AnyBlock = Int where 16 <= it <= 600

test "a sensor whose blocks are all equally hard is assigned enough layers, for any block size" (
  size: AnyBlock,
  packet_overhead: u8,
  spike_at: u16,
) {
  var rig = Rig {
    receiver: Receiver.new(2, size, Options { whole_senders: 1, packet_overhead }),
    senders: [Sender.new(0), Sender.new(1)],
  }

  // The air is still, so that no weight can explain part of the spike by chance.
  var blocks = List.filled(2, List.filled(size, i16(2000)))
  blocks[1][size - 1 - Int(spike_at) % min(size, history.memory)] += 48
  for _ in 0..history.memory / size + 3 {
    rig.send_all(blocks)
    expect rig.settle(counted: 1) == 0
    for notice in rig.receiver.finish_round().notices { rig.deliver(notice) }
  }
}

test "a second block in one round replaces the first only if it's whole" {
  has_restarted = each(true, false)
  var rig = Rig.new(2)
  blocks = rig.blocks()
  rig.send_all(blocks)
  expect rig.exchange().is_empty()

  second = wander(9, 32)
  if has_restarted { rig.senders[1] = Sender.new(1) }
  rig.send(1, second)
  expect rig.exchange().is_empty()
  expect rig.receiver.finish_round().readings[1] == if has_restarted { second } else { blocks[1] }
}

test "a restart is noticed only from a first frame that wasn't asked for" {
  var rig = Rig.new(2)
  _ = rig.run_round()
  rig.senders[1] = Sender.new(1)
  blocks = rig.blocks()
  rig.send(0, blocks[0])
  _ = rig.senders[1].send(rig.receiver.round, blocks[1])
  expect rig.settle(counted: 1) == 1
  expect rig.receiver.finish_round().notices.is_empty()
  expect rig.run_round().notices == [Message { sensor: 1, bytes: [1] }]
}

test "an only neighbor is followed one for one just if it's a twin" {
  is_twin = each(true, false)
  var rig = Rig.new(2)
  rig.receiver = Receiver.new(2, 32, Options { whole_senders: 1 })
  if is_twin { rig.receiver.set_twin(1, 0) }
  for round in 0..=10 {
    air = List.filled(32, if round < 10 { i16(2000) } else { i16(1500) })
    rig.send_all([with_noise(air, 2 * round, 1), with_noise(air, 2 * round + 1, 1)])
    asked = rig.settle(counted: 1)
    if round == 10 { expect (asked == 0) == is_twin }
    for notice in rig.receiver.finish_round().notices { rig.deliver(notice) }
  }
}
