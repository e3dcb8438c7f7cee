// The README's greenhouse, with twins and a door that opens.
import random
import remainders { Assignment, BacklogLength, Message, Options, Receiver, Sender, SensorId }

const sensors = 20
const block_size = 64
const packet_overhead = 16

// A request's round, and the first and last layers that it asks for.
type Request = (Int, Int, Int)

// What it takes to get from one layer to all of them, in round 2.
const four_requests: List<Request> = [(2, 1, 1), (2, 2, 3), (2, 4, 7), (2, 8, 15)]

// What the sensors read, apart from their calibration and the door.
type Air =
  // They all swing alike, by up to 96.
  | shared

  // The same, but sensor 5 swings twice as far.
  | doubled

  // The air is still, so each reads only its own random noise of up to 1.
  | night

  // Each has its own pattern of noise from 0 to 2, on a shared swing that's less than this.
  | noisy(Int)

type Greenhouse {
  receiver: Receiver,
  senders: List<Sender>,
  air: Air = :shared,

  // The round in which things happen.
  eventful: Int = 2,

  // These read 500 less in the second half of that round.
  dropping: List<Int>,

  // This one reads 85 degrees once, in that round.
  wild: Int? = none,

  // Nothing reaches this sensor in that round, or arrives from it.
  silent: Int? = none,

  // What the latest round took and gave. Each sensor has a list of requests.
  requests: List<List<Request>> = [],
  bytes_by_sensor: List<Int> = [],
  late: List<(Int, Int)> = [],
  assignments: List<Assignment> = [],
}

// Each pair is a sensor and its twin.
fn Greenhouse.new(
  twins: [(SensorId, SensorId)],
  dropping: [Int] = [],
  backlog: BacklogLength = 0,
) -> Greenhouse {
  var receiver = Receiver.new(sensors, block_size, Options { whole_senders: 2, backlog })
  for (sensor, twin) in twins { receiver.set_twin(sensor, twin) }
  senders = List.filled_by(sensors, sensor => Sender.new(u32(sensor), backlog))
  Greenhouse { receiver, senders, dropping }
}

fn Greenhouse.readings(self, sensor: Int, round: Int) -> List<i16> {
  var rng = random.stream(round, sensor)
  List.filled_by(block_size, i => {
    if round == @eventful and i == 9 and @wild == sensor { return i16(8500) }
    (phase, time) = (round + i * i, block_size * round + i)
    swing = match @air {
      :shared => phase % 97
      :doubled => phase % 97 * if sensor == 5 { 2 } else { 1 }
      :night => rng.between(-1, 1)
      :noisy(limit) => phase % limit + (sensor + 1) * time * time % 101 % 3
    }

    drop = if round == @eventful and i >= 32 and @dropping.has(sensor) { 500 } else { 0 }
    i16(2000 + sensor + swing - drop)
  })
}

fn Greenhouse.is_silent(self, sensor: Int, round: Int) -> Bool {
  round == @eventful and @silent == sensor
}

fn Greenhouse.run_through(edit self, last_round: Int) {
  while @receiver.round <= last_round {
    @send()
    @finish()
  }
}

fn Greenhouse.send(edit self) {
  (@requests, @bytes_by_sensor) = (List.filled(sensors, List<Request>()), [])
  round = @receiver.round
  for sensor in 0..sensors {
    frame = @senders[sensor].send(round, @readings(sensor, round))
    @bytes_by_sensor.push(frame.size + packet_overhead)
    if not @is_silent(sensor, round) { @receiver.receive(u32(sensor), frame) }
  }
}

fn Greenhouse.exchange(edit self) {
  loop {
    batch = @receiver.decode()
    if batch.is_empty() { break }
    for message in batch {
      (tag, halves) = (Int(message.bytes[0]), Int(message.bytes[1]))
      @requests[message.sensor].push((tag, halves / 16, halves % 16))
      @transmit(message, @receiver.round)
    }
  }
}

// Answers the requests and ends the round. Each sensor that's heard has to be on time, and every
// block has to be exact.
fn Greenhouse.finish(edit self) {
  @exchange()
  round = @receiver.round
  outcome = @receiver.finish_round()
  for sensor, block in outcome.readings {
    expect if @is_silent(sensor, round) { block is none } else { block == @readings(sensor, round) }
  }

  for block in outcome.late {
    expect block.readings == @readings(block.sensor, block.round)
  }

  for notice in outcome.notices { @transmit(notice, round) }
  @late = outcome.late.map(block => (Int(block.sensor), Int(block.round)))
  @assignments = outcome.assignments.sorted_by(planned => planned.sensor)
}

fn Greenhouse.transmit(edit self, message: Message, round: Int) {
  @bytes_by_sensor[message.sensor] += message.bytes.size + packet_overhead
  if @is_silent(message.sensor, round) { return }
  answer = @senders[message.sensor].receive(message.bytes) else return
  @bytes_by_sensor[message.sensor] += answer.size + packet_overhead
  @receiver.receive(message.sensor, answer)
}

test "a sensor that drops with its twin isn't asked for more" {
  var house = Greenhouse.new([(5, 6)], dropping: [5, 6])
  for round in 0..=1 {
    house.run_through(round)
    expect house.assignments[5] == Assignment { sensor: 5, neighbors: [6], layers: 1 }
  }

  expect house.bytes_by_sensor.sum() == 840
  house.run_through(2)
  expect house.requests[5].is_empty()

  house = Greenhouse.new([], dropping: [5, 6])
  house.run_through(2)
  expect house.requests[5] == four_requests
}

test "a sensor whose twin drops alone is asked four times, and is on time" {
  var house = Greenhouse.new([(5, 6)], dropping: [6])
  house.run_through(2)
  expect house.requests[5] == four_requests
}

test "a twin's wild reading costs four requests, and layers until it's forgotten" {
  var house = Greenhouse.new([(5, 6)])
  house.wild = 6
  house.run_through(2)
  expect house.requests[5] == four_requests
  for round in 3..=10 {
    expect house.assignments[5] == Assignment { sensor: 5, neighbors: [6], layers: 8 }
    house.run_through(round)
    expect house.requests[5].is_empty()
  }

  expect house.assignments[5].layers == 1
}

test "a twin that has shown only noise still predicts the first drop" {
  var house = Greenhouse.new([(5, 6)], dropping: [5, 6])
  house.air = :night
  house.run_through(2)
  expect house.requests[5].is_empty()
}

test "after ten rounds of noise, a drop with the twin costs what any block does" {
  var house = Greenhouse.new([(5, 6)], dropping: [5, 6])
  (house.air, house.eventful) = (:noisy(each(1, 11)), 10)
  house.run_through(9)
  expect house.assignments[5] == Assignment { sensor: 5, neighbors: [6], layers: 3 }
  house.send()
  house.exchange()
  expect house.requests[5].is_empty() and house.bytes_by_sensor[5] == 46
  house.finish()
}

test "after ten rounds of noise, a missing block that dropped with the twin takes one request" {
  var house = Greenhouse.new([(5, 6)], dropping: [5, 6], backlog: 8)
  (house.air, house.eventful, house.silent) = (:noisy(each(1, 11)), 10, 5)
  house.run_through(11)
  expect house.late == [(5, 10)]
  expect house.requests[5].filter(asked => asked.0 == 10) == [(10, 0, 2)]
}

test "a sensor that swings twice as far as its twin is still predicted" {
  var house = Greenhouse.new([(5, 6)])
  house.air = :doubled
  house.run_through(0)
  for round in 1..=5 {
    expect house.assignments[5].layers == 1
    house.run_through(round)
    expect house.requests[5].is_empty()
  }
}

test "sensors can share a twin, and a twin can have its own" {
  var house = Greenhouse.new([(3, 6), (5, 6), (4, 5)], dropping: [3, 4, 5, 6])
  house.run_through(2)
  for sensor in [3, 4, 5] { expect house.requests[sensor].is_empty() }
}

test "a whole sender that's given a twin hands its job to another" {
  (sensor, twin) = each((u32(19), u32(0)), (0, 19), (0, 6))
  var house = Greenhouse.new([(sensor, twin)])
  house.run_through(0)
  expect house.assignments[sensor] == Assignment { sensor, neighbors: [twin], layers: 1 }
  expect house.assignments.count(planned => planned.layers == 16) == 2
  house.run_through(1)
  expect house.bytes_by_sensor.sum() == 840
}

test "a twin that's taken away still counts until the round ends" {
  var house = Greenhouse.new([(5, 6)], dropping: [5, 6])
  house.run_through(1)
  house.receiver.set_twin(5, none)
  house.run_through(2)
  expect house.requests[5].is_empty()
  expect house.assignments[5].neighbors == [6, 0, 19, 18, 17, 16, 15, 14]
}

test "a twin whose block wasn't released doesn't count until one is" {
  var house = Greenhouse.new([])
  house.silent = 6
  house.run_through(1)
  house.send()
  house.receiver.set_twin(5, 6)
  house.finish()
  expect house.assignments[5].neighbors == [0, 19, 18, 17, 16, 15, 14, 13]
  house.run_through(3)
  expect house.assignments[5].neighbors == [6]
}

test "a missing block is guessed from the twin" {
  var house = Greenhouse.new([(5, 6)], dropping: [5, 6], backlog: 8)
  house.silent = 5
  house.run_through(2)
  expect house.assignments[5] == Assignment { sensor: 5, neighbors: [], layers: 16 }
  house.run_through(3)
  expect house.late == [(5, 2)] and house.requests[5].filter(asked => asked.0 == 2) == [(2, 0, 0)]
  expect house.assignments[5].neighbors == [6]

  house = Greenhouse.new([], dropping: [5, 6], backlog: 8)
  house.silent = 5
  house.run_through(3)
  expect house.requests[5].filter(asked => asked.0 == 2) == [(2, 0, 0)] + four_requests
}

test "a later twin replaces an earlier one, and a refused one doesn't" {
  var house = Greenhouse.new([(5, 7), (5, 6)])
  expect house.receiver.set_twin(5, 20) fails :unknown_twin
  expect house.receiver.set_twin(20, 6) fails :unknown_sensor
  expect house.receiver.set_twin(20, none) fails :unknown_sensor
  expect house.receiver.set_twin(5, 5) fails :own_twin
  expect house.receiver.set_twin(6, 5) fails :forms_loop
  house.run_through(0)
  expect house.assignments[5].neighbors == [6] and house.assignments[6].neighbors.size == 8
}

test "a loop is refused even while the twin that it goes through isn't in use" {
  var house = Greenhouse.new([(5, 6), (6, 7)])
  house.silent = 6
  house.run_through(2)
  expect house.receiver.set_twin(7, 5) fails :forms_loop
  house.run_through(3)
  expect house.assignments[5].neighbors == [6] and house.assignments[6].neighbors == [7]
}
