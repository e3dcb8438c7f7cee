// The README's greenhouse, in a round with wild readings.
import remainders { Assignment, Message, Options, Receiver, Sender, SensorId }

const sensors = 20
const block_size = 64
const packet_overhead = 16

// A request's sensor, and the first and last layers that it asks for.
type Request = (Int, Int, Int)

type Greenhouse {
  receiver: Receiver,
  senders: List<Sender>,

  // What the next round's sensors read, and what goes wrong in it.
  blocks: List<List<i16>>,
  silent: SensorId? = none,
  lost_answer: Request? = none,

  // What the latest round took.
  requests: List<Request> = [],
  bytes: Int = 0,

  // These are for the next round.
  assignments: List<Assignment> = [],
}

// Runs two ordinary rounds, after which sensors 0 and 19 send whole readings and the rest one
// layer.
fn Greenhouse.new() -> Greenhouse {
  var house = Greenhouse {
    receiver: Receiver.new(sensors, block_size, Options { whole_senders: 2 }),
    senders: List.filled_by(sensors, sensor => Sender.new(u32(sensor))),
    blocks: ordinary_blocks(0),
  }

  for _ in 0..2 { house.run_round() }
  expect house.senders.map(sender => Int(sender.layers)) == [16] + List.filled(18, 1) + [16]
  expect house.bytes == 840
  house
}

fn ordinary_blocks(round: Int) -> List<List<i16>> {
  List.filled_by(sensors, sensor => {
    List.filled_by(block_size, i => i16(2000 + sensor + (round + i * i) % 97))
  })
}

fn Greenhouse.make_wild(edit self, sensor: Int) { @blocks[sensor][9] = 8500 }

// Runs a round, in which every block that's sent has to be released exactly.
fn Greenhouse.run_round(edit self) {
  (@requests, @bytes) = ([], 0)
  for sensor in 0..sensors {
    if @silent == u32(sensor) { continue }
    frame = @senders[sensor].send(@receiver.round, @blocks[sensor])
    @bytes += frame.size + packet_overhead
    @receiver.receive(u32(sensor), frame)
  }

  loop {
    requests = @receiver.decode()
    if requests.is_empty() { break }
    for request in requests { @answer(request) }
  }

  outcome = @receiver.finish_round()
  for sensor, block in outcome.readings {
    expect if @silent == u32(sensor) { block is none } else { block == @blocks[sensor] }
  }

  for notice in outcome.notices {
    @bytes += notice.bytes.size + packet_overhead
    _ = @senders[notice.sensor].receive(notice.bytes)
  }

  @assignments = outcome.assignments
  @blocks = ordinary_blocks(@receiver.round)
}

fn Greenhouse.answer(edit self, message: Message) {
  request = (Int(message.sensor), Int(message.bytes[1]) / 16, Int(message.bytes[1]) % 16)
  @requests.push(request)
  @bytes += message.bytes.size + packet_overhead
  if @silent == message.sensor { return }

  frame = @senders[message.sensor].receive(message.bytes) else panic("a request has an answer")
  @bytes += frame.size + packet_overhead
  if @lost_answer == request {
    @lost_answer = none
  } else {
    @receiver.receive(message.sensor, frame)
  }
}

// What it takes to get from one layer to all of them.
fn four_requests(sensor: Int) -> List<Request> {
  [(sensor, 1, 1), (sensor, 2, 3), (sensor, 4, 7), (sensor, 8, 15)]
}

test "a small miss is asked for one layer, and then two" {
  var house = Greenhouse.new()
  house.blocks[5][9] += 1
  house.run_round()
  expect house.requests == [(5, 1, 1)]

  house = Greenhouse.new()
  house.blocks[5][9] += 5
  house.run_round()
  expect house.requests == [(5, 1, 1), (5, 2, 3)]
}

test "a wild sensor is asked four times, and nobody else is asked" {
  wild = each(1..=18)
  var house = Greenhouse.new()
  house.make_wild(wild)
  house.run_round()
  expect house.requests == four_requests(wild)
  expect house.bytes == 1138
}

test "a wild reading that's sent whole costs nothing" {
  var house = Greenhouse.new()
  house.make_wild(each(0, 19))
  house.run_round()
  expect house.requests.is_empty()
  expect house.bytes == 840
}

test "a request whose answer is lost is repeated as it was" {
  var house = Greenhouse.new()
  house.make_wild(5)
  house.lost_answer = (5, 2, 3)
  house.run_round()
  expect house.requests == [(5, 1, 1), (5, 2, 3), (5, 2, 3), (5, 4, 7), (5, 8, 15)]
}

test "layers that were sent unasked count as beyond the assignment" {
  var house = Greenhouse.new()
  _ = house.senders[5].receive([6])
  house.make_wild(5)
  house.run_round()
  expect house.requests == [(5, 6, 11), (5, 12, 15)]
}

test "a sensor whose only decoded neighbor is wild is asked for more, and nobody else is" {
  var house = Greenhouse.new()
  house.silent = 19
  house.make_wild(0)
  house.run_round()
  expect house.requests.filter(request => request.0 == 19) == List.filled(5, (19, 0, 15))
  expect house.requests.filter(request => request.0 != 19) == four_requests(18)
}

test "when every sensor is wild, none is asked more than four times" {
  var house = Greenhouse.new()
  for sensor in 0..sensors { house.blocks[sensor][3 * sensor] = 8500 }
  house.run_round()
  for sensor in 0..sensors {
    expect house.requests.count(request => request.0 == sensor) <= 4
  }

  expect house.bytes <= 6204
}

type AnySensor = Int where 0 <= it < sensors
type Position = Int where 0 <= it < block_size
data Spike { at: Position, reading: i16 }

// Here any sound sensor predicts any other exactly. Later rounds also have the earlier spikes in
// the wild sensor's history.
test "whatever one sensor reads, round after round, no other with a sound neighbor is asked" (
  wild: AnySensor,
  rounds: [List<Spike>; 3],
) {
  set_time_limit(120s)
  var house = Greenhouse.new()
  for spikes in rounds {
    for spike in spikes { house.blocks[wild][spike.at] = spike.reading }
    assignments = house.assignments
    house.run_round()
    for planned in assignments {
      if planned.sensor != wild and planned.neighbors != [u32(wild)] {
        expect house.requests.all(request => request.0 != planned.sensor)
      }
    }
  }
}
