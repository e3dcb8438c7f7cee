// The greenhouse of README.md's example, for tests that script what happens in each round.
import random
import remainders { Assignment, BacklogLength, Message, Options, Receiver, Round, Sender, SensorId }

pub const sensors = 20
pub const block_size = 64
const packet_overhead = 16

pub const everyone = range(0, sensors)

// A block's sensor and round. Here rounds are counted from the greenhouse's first.
pub type Block = (Int, Int)

// A request's sensor and round, and the first and last layers that it asks for.
pub type Request = (Int, Int, Int, Int)

// What the sensors read, apart from their calibration.
pub type Air =
  // They all swing alike, by up to 96.
  | shared

  // The even sensors swing by up to 88 instead.
  | divided

  // Sensor 5 swings twice as far as the rest.
  | doubled

  // The air is still, so each reads only its own random noise of up to 1.
  | night

  // Each has its own pattern of noise from 0 to 2, on a shared swing that's less than this.
  | noisy(Int)

  // Each has that noise on the usual swing. After round 10, sensor 5 reads 1 more in each round.
  | drifting

pub data Greenhouse {
  receiver: Receiver,
  senders: List<Sender>,
  first_round: Round,
  round: Int = 0,

  // A block follows the air, unless a test has scripted its readings.
  air: Air,
  scripted: Map<Block, List<i16>> = Map(),

  // Nothing reaches a sensor that's out of range, or arrives from it. A deaf one is still heard.
  out_of_range: List<Int> = [],
  deaf: List<Int> = [],

  // The next answer to this request is lost, or every answer about a missing block is.
  loses_answer_to: Request? = none,
  loses_late_answers: Bool = false,

  // What the latest round took and gave. The assignments go by sensor.
  first_frames: List<List<u8>> = [],
  batches: List<List<Request>> = [],
  bytes_by_sensor: List<Int> = [],
  missed: List<Int> = [],
  late: List<Block> = [],
  lost: List<Block> = [],
  assignments: List<Assignment> = [],
}

// Each pair is a sensor and its twin. The senders have the receiver's backlog, unless they're given
// their own.
pub fn Greenhouse.new(
  options: Options = Options {},
  twins: [(SensorId, SensorId)] = [],
  senders_keep: BacklogLength? = none,
  air: Air = :shared,
) -> Greenhouse {
  var receiver = Receiver.new(sensors, block_size, Options { ..options, whole_senders: 2 })
  for (sensor, twin) in twins { receiver.set_twin(sensor, twin) }
  kept = senders_keep else options.backlog
  senders = List.filled_by(sensors, sensor => Sender.new(u32(sensor), kept))
  Greenhouse { receiver, senders, first_round: options.first_round, air }
}

// Returns a greenhouse that has run two ordinary rounds. In shared air, sensors 0 and 19 then send
// whole readings and the rest one layer.
pub fn Greenhouse.settled(
  options: Options = Options {},
  twins: [(SensorId, SensorId)] = [],
  senders_keep: BacklogLength? = none,
  air: Air = :shared,
) -> Greenhouse {
  var house = Greenhouse.new(options, twins, senders_keep, air)
  house.miss([], rounds: 2)
  if air is :shared {
    expect house.senders.map(sender => Int(sender.layers)) == [16] + List.filled(18, 1) + [16]
    expect house.bytes() == 840
  }

  house
}

pub fn Greenhouse.readings(self, sensor: Int, round: Int) -> List<i16> {
  if @scripted.get((sensor, round)) is some(readings) { return readings }
  var rng = random.stream(round, sensor)
  List.filled_by(block_size, i => {
    (phase, time) = (round + i * i, block_size * round + i)
    noise = (sensor + 1) * time * time % 101 % 3
    swing = match @air {
      :shared => phase % 97
      :divided => phase % if sensor % 2 == 0 { 89 } else { 97 }
      :doubled => phase % 97 * if sensor == 5 { 2 } else { 1 }
      :night => rng.between(-1, 1)
      :noisy(limit) => phase % limit + noise
      :drifting => phase % 97 + noise + if sensor == 5 { max(round - 10, 0) } else { 0 }
    }

    i16(2000 + sensor + swing)
  })
}

// Returns a block's readings, for a test to change before they're sent.
pub fn Greenhouse.script(edit self, sensor: Int, round: Int) -> edit List<i16> {
  readings = @readings(sensor, round)
  @scripted.get_or_insert((sensor, round), readings)
}

// These blocks read 500 less in their second halves, as when a door opens.
pub fn Greenhouse.make_drop(edit self, dropping: [Block]) {
  for (sensor, round) in dropping {
    for edit reading in @script(sensor, round)[32..] { reading -= 500 }
  }
}

// A block has one reading of 85 degrees.
pub fn Greenhouse.make_wild(edit self, sensor: Int, round: Int, at: Int = 9) {
  @script(sensor, round)[at] = 8500
}

// In these rounds, each sensor reads only its calibration.
pub fn Greenhouse.make_still(edit self, rounds: [Int]) {
  for (sensor, round) in blocks(everyone, rounds) {
    @script(sensor, round).fill(i16(2000 + sensor))
  }
}

// Runs rounds in which these sensors are out of range, and nothing is late or lost.
pub fn Greenhouse.miss(edit self, out_of_range: [Int], rounds: Int = 1) {
  @out_of_range = out_of_range
  for _ in 0..rounds {
    @run_round()
    expect @late.is_empty() and @lost.is_empty()
  }

  @out_of_range = []
}

// Runs through this round. Only the sensors that are out of range may miss any.
pub fn Greenhouse.stay_on_time(edit self, last_round: Int) {
  while @round <= last_round {
    @run_round()
    expect @missed == @out_of_range.sorted()
  }
}

// Runs through this round, and has the sensor out of range in just that one.
pub fn Greenhouse.miss_round(edit self, sensor: Int, round: Int) {
  @stay_on_time(round - 1)
  @out_of_range = [sensor]
  @run_round()
  @out_of_range = []
}

pub fn Greenhouse.run_round(edit self) {
  @send()
  @exchange()
  @finish()
}

pub fn Greenhouse.send(edit self) {
  (@first_frames, @batches, @bytes_by_sensor) = ([], [], [])
  for sensor in 0..sensors {
    readings = @readings(sensor, @round)
    frame = @senders[sensor].send(@first_round +% u32(@round), readings)
    @first_frames.push(frame)
    @bytes_by_sensor.push(frame.size + packet_overhead)
    if not @out_of_range.has(sensor) { @receiver.receive(u32(sensor), frame) }
  }
}

pub fn Greenhouse.exchange(edit self) {
  while @exchange_once() {}
}

// Calls `decode` once, and returns whether it had any requests.
pub fn Greenhouse.exchange_once(edit self) -> Bool {
  requests = @receiver.decode()
  if requests.is_empty() { return false }
  batch = requests.map(message => @read_request(message))
  expect batch.all(request => request.1 == @round) or batch.all(request => request.1 < @round)
  expect Set.of(batch.map(request => request.0)).size == batch.size
  @batches.push(batch)
  for message in requests { @transmit(message) }
  true
}

pub fn Greenhouse.read_request(self, message: Message) -> Request {
  round = Int(message.bytes[0] -% u8.wrap(@first_round))
  (Int(message.sensor), round, Int(message.bytes[1]) / 16, Int(message.bytes[1]) % 16)
}

pub fn Greenhouse.transmit(edit self, message: Message) {
  @bytes_by_sensor[message.sensor] += message.bytes.size + packet_overhead
  if @out_of_range.has(message.sensor) or @deaf.has(message.sensor) { return }
  reply = @senders[message.sensor].receive(message.bytes)

  // Every request has an answer, and a notice has none.
  expect (reply is none) == (message.bytes.size == 1)
  answer = reply else return
  @bytes_by_sensor[message.sensor] += answer.size + packet_overhead
  request = @read_request(message)
  if @loses_answer_to == request {
    @loses_answer_to = none
  } else if request.1 == @round or not @loses_late_answers {
    @receiver.receive(message.sensor, answer)
  }
}

// Ends a round. Every block has to be exact, and on time if its sensor can answer and it's of the
// right size.
pub fn Greenhouse.finish(edit self) {
  outcome = @receiver.finish_round()
  for sensor, block in outcome.readings {
    sent = @readings(sensor, @round)
    expect if @out_of_range.has(sensor) or sent.size != block_size {
      block is none
    } else {
      block == sent or (block is none and @deaf.has(sensor))
    }
  }

  @missed = everyone.filter(sensor => outcome.readings[sensor] is none)
  @late = outcome.late.map(block => (Int(block.sensor), Int(block.round -% @first_round)))
  @lost = outcome.lost.map(block => (Int(block.sensor), Int(block.round -% @first_round)))
  for i, (sensor, round) in @late { expect outcome.late[i].readings == @readings(sensor, round) }
  for notice in outcome.notices { @transmit(notice) }
  @assignments = outcome.assignments.sorted_by(planned => planned.sensor)
  @round += 1
}

// Returns the latest round's radio bytes.
pub fn Greenhouse.bytes(self) -> Int { @bytes_by_sensor.sum() }

// Returns the latest round's requests, in the order that they were made.
pub fn Greenhouse.requests(self) -> List<Request> { @batches.flat_map(batch => batch) }

pub fn Greenhouse.requests_to(self, sensor: Int) -> List<Request> {
  @requests().filter(request => request.0 == sensor)
}

// Returns the latest round's requests for missing blocks, by round and then by sensor.
pub fn Greenhouse.late_requests(self) -> List<Request> {
  requests = @requests().filter(request => request.1 != @round - 1)
  requests.sorted_by(request => (request.1, request.0))
}

// What it takes to get a block from one layer to all of them.
pub fn four_requests(sensor: Int, round: Int) -> List<Request> {
  [(sensor, round, 1, 1), (sensor, round, 2, 3), (sensor, round, 4, 7), (sensor, round, 8, 15)]
}

pub fn range(start: Int, end: Int) -> List<Int> { List.filled_by(end - start, i => start + i) }

// Returns these sensors' blocks of these rounds, in the order of an outcome's lists.
pub fn blocks(of_sensors: [Int], rounds: [Int]) -> List<Block> {
  rounds.flat_map(round => of_sensors.map(sensor => (sensor, round)))
}
