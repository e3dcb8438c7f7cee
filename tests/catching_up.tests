// The README's greenhouse, catching up on the blocks that weren't on time.
import remainders { BacklogLength, Options, Receiver, Sender }
import ./support/greenhouse {
  Block, Greenhouse, Request, block_size, blocks, everyone, range, sensors,
}

const backlog_of_8 = Options { backlog: 8 }

// One request for each block, for the layers that its sensor was first assigned.
fn as_assigned(missing: [Block]) -> List<Request> {
  missing.map(((sensor, round)) => (sensor, round, 0, if sensor is 0 | 19 { 15 } else { 0 }))
}

test "with no backlog, a block is lost in its own round, and nothing more is sent" {
  var house = Greenhouse.settled()
  house.out_of_range = [5]
  house.run_round()
  expect house.late.is_empty() and house.lost == [(5, 2)]

  frame = house.first_frames[5]
  expect house.receiver.receive(5, frame) fails :wrong_round
  house.miss([])
  expect house.batches == [[(5, 3, 1, 15)]] and house.bytes() == 996
}

test "a block is lost in the last round of its backlog, whatever its length" {
  backlog: BacklogLength = each(1, 2, 127)
  var house = Greenhouse.settled(Options { backlog, first_round: 0xffff_fffc })
  house.miss([7, 5], rounds: backlog)
  house.out_of_range = [5, 7]
  house.run_round()
  expect house.late.is_empty() and house.lost == [(5, 2), (7, 2)]
}

test "a whole frame for a missing block is taken until its backlog ends" {
  var house = Greenhouse.settled(backlog_of_8)
  house.miss([0, 19])
  frames = house.first_frames
  house.miss([0, 19], rounds: 7)
  house.receiver.receive(19, frames[19])
  house.out_of_range = [0, 19]
  house.run_round()
  expect house.late == [(19, 2)] and house.lost == [(0, 2)]
  for sensor in [0, 5, 19] {
    expect house.receiver.receive(u32(sensor), frames[sensor]) fails :wrong_round
  }
}

test "a frame for a block that came on time is refused, even if its round has missing ones" {
  var house = Greenhouse.settled(backlog_of_8)
  house.miss([5])
  frames = house.first_frames
  expect house.receiver.receive(6, frames[6]) fails :wrong_round
  expect house.receiver.receive(5, frames[5] + [0]) fails :malformed
  expect house.receiver.receive(20, frames[5]) fails :unknown_sensor
}

test "a frame that comes a round late is guessed unasked, and listed once" {
  var house = Greenhouse.settled(backlog_of_8)
  house.miss([5])
  frame = house.first_frames[5]
  house.out_of_range = [5]
  house.send()
  house.receiver.receive(5, frame)
  house.exchange()
  house.receiver.receive(5, frame)
  house.finish()
  expect house.late == [(5, 2)] and house.lost.is_empty()
  expect house.batches == List.filled(5, [(5, 3, 0, 15)])
  expect house.receiver.receive(5, frame) fails :wrong_round

  house.out_of_range = []
  house.run_round()
  expect house.late == [(5, 3)] and house.lost.is_empty()
  expect house.late_requests() == [(5, 3, 0, 0)]
}

test "a block is guessed from neighbors that come late, in that round or in an earlier one" {
  var house = Greenhouse.settled(backlog_of_8)
  house.miss(everyone)
  frames = house.first_frames
  house.out_of_range = everyone
  for sensor in 1..10 { house.receiver.receive(u32(sensor), frames[sensor]) }
  house.run_round()
  expect house.late.is_empty()

  house.receiver.receive(0, frames[0])
  house.run_round()
  expect house.late == blocks(range(0, 10), [2])

  // These come too late for any call of decode.
  house.send()
  house.exchange()
  for sensor in 10..19 { house.receiver.receive(u32(sensor), frames[sensor]) }
  house.finish()
  expect house.late == blocks(range(10, 19), [2])
}

test "a missed block is asked for after the current one, and travels as a remainder" {
  var house = Greenhouse.settled(backlog_of_8)
  house.miss([5])
  house.run_round()
  expect house.batches == [[(5, 3, 1, 15)], [(5, 2, 0, 0)]]
  expect house.late == [(5, 2)] and house.lost.is_empty() and house.bytes() == 1044
  house.miss([])
  expect house.bytes() == 840
}

test "after everyone's outage, four rounds are caught up on at a time" {
  var house = Greenhouse.settled(Options { backlog: 8, first_round: each(0, 0xffff_fffc) })
  house.miss(everyone, rounds: 6)
  for (rounds, bytes) in [(range(2, 6), 3648 + 4 * 1200), (range(6, 8), 840 + 2 * 1200)] {
    house.run_round()
    expect house.late == blocks(everyone, rounds) and house.lost.is_empty()
    expect house.late_requests() == as_assigned(house.late) and house.bytes() == bytes
  }

  house.miss([])
}

test "an outage that outlasts the backlog loses its oldest blocks" {
  var house = Greenhouse.settled(backlog_of_8)
  house.miss([5], rounds: 8)
  house.out_of_range = [5]
  for round in 2..=4 {
    house.run_round()
    expect house.late.is_empty() and house.lost == [(5, round)]
  }

  house.out_of_range = []
  for rounds in [range(5, 9), range(9, 13)] {
    house.run_round()
    expect house.late == blocks([5], rounds) and house.lost.is_empty()
    expect house.late_requests() == as_assigned(house.late)
    expect house.batches.last_items(4).flat_map(batch => batch) == house.late_requests()
  }
}

test "a missed block with a wild reading is asked for layers that double" {
  var house = Greenhouse.settled(backlog_of_8)
  house.make_wild(5, 2)
  house.miss([5])
  house.run_round()
  expect house.late_requests()
    == [(5, 2, 0, 0), (5, 2, 1, 1), (5, 2, 2, 3), (5, 2, 4, 7), (5, 2, 8, 15)]
  expect house.late == [(5, 2)] and house.lost.is_empty()
}

test "a neighbor's wild reading in a missed round costs no request, then or in the next" {
  var house = Greenhouse.settled(backlog_of_8)
  house.make_wild(0, 2)
  rounds = each(1, 3)
  house.miss(everyone, rounds)
  house.run_round()
  expect house.late == blocks(everyone, range(2, 2 + rounds)) and house.lost.is_empty()
  expect house.late_requests() == as_assigned(house.late)
}

test "when its tries for missing blocks run out, a sensor's catching up waits for the next round" {
  var house = Greenhouse.settled(backlog_of_8)
  house.miss([5], rounds: 2)
  house.loses_late_answers = true
  house.miss([])
  expect house.late_requests() == List.filled(5, (5, 2, 0, 0))

  house.loses_late_answers = false
  house.run_round()
  expect house.late == [(5, 2), (5, 3)] and house.lost.is_empty()
}

test "a block of the wrong size holds up its sensor's later ones until its backlog ends" {
  var house = Greenhouse.settled(backlog_of_8)
  house.script(5, 2).truncate(60)
  for round in 2..=12 {
    house.out_of_range = if round is 3 | 11 { [5] } else { [] }
    house.run_round()
    expect house.missed == if round == 2 { range(5, 6) } else { house.out_of_range }
    expect house.lost == if round is 10 | 11 { blocks([5], [round - 8]) } else { [] }
    expect house.late == if round == 12 { blocks([5], [11]) } else { [] }
    if 4 <= round <= 10 {
      expect house.late_requests() == List.filled(5, (5, 2, 0, 15))
    }
  }
}

test "a new receiver catches up on the rounds that the gateway was down for" {
  var house = Greenhouse.settled(backlog_of_8)
  house.miss(everyone, rounds: 2)
  options = Options { whole_senders: 2, backlog: 8, first_round: 2 }
  house.receiver = Receiver.new(sensors, block_size, options)
  for _ in 0..2 {
    outcome = house.receiver.finish_round()
    expect outcome.late.is_empty() and outcome.lost.is_empty()
  }

  house.run_round()
  expect house.late == blocks(everyone, [2, 3]) and house.lost.is_empty()
  expect house.late_requests() == house.late.map(((sensor, round)) => (sensor, round, 0, 15))
}

test "as many blocks are asked for in a round as the option says, even with one try" {
  catch_up_blocks = each(0, 1, 6)
  var house = Greenhouse.settled(Options { backlog: 8, catch_up_blocks, tries: each(1, 5) })
  house.miss([5], rounds: 7)
  house.run_round()
  expect house.late == blocks([5], range(2, 2 + catch_up_blocks))
  expect house.late_requests() == as_assigned(house.late)
}

test "layers that came in a block's own round are kept" {
  var house = Greenhouse.settled(backlog_of_8)
  house.make_wild(5, 2)
  house.send()
  for _ in 0..2 { house.transmit(house.receiver.decode()[0]) }
  house.out_of_range = [5]
  house.finish()

  house.out_of_range = []
  house.run_round()
  expect house.late == [(5, 2)] and house.late_requests() == [(5, 2, 4, 7), (5, 2, 8, 15)]
}

test "a missing block that turns out damaged is asked for whole, and the next has its tries" {
  var house = Greenhouse.settled(Options { backlog: 8, tries: each(1, 5) })
  house.miss([5])
  var frame = copy house.first_frames[5]
  frame[6] ^= 1
  house.miss([5])
  house.receiver.receive(5, frame)
  house.run_round()
  expect house.late == [(5, 2), (5, 3)]
  expect house.late_requests()
    == [(5, 2, 1, 1), (5, 2, 2, 3), (5, 2, 4, 7), (5, 2, 8, 15), (5, 2, 0, 15), (5, 3, 0, 0)]
}

// A patience of 1 is used up by the current round's requests, which doesn't count here.
test "a block with layers in hand waits for its neighbors to catch up, if there's patience" {
  patience = each(0, 1, 32)
  var house = Greenhouse.settled(Options { backlog: 8, patience })
  house.miss(everyone)
  house.receiver.receive(5, house.first_frames[5])
  house.run_round()
  expect house.late == blocks(everyone, [2])
  expect house.late_requests().count(request => request.0 == 5) == Int(patience == 0)
}

test "catching up uses none of the current round's patience" {
  var house = Greenhouse.settled(Options { backlog: 8, patience: 9 }, twins: [(5, 6)])
  house.make_drop([(5, 6), (6, 6)])
  house.miss([9], rounds: 4)
  house.out_of_range = [5, 6]
  house.send()
  for _ in 0..9 { expect house.exchange_once() }
  expect house.batches[5..].flat_map(batch => batch) == as_assigned(blocks([9], range(2, 6)))

  (house.out_of_range, house.batches) = ([], [])
  for sensor in [5, 6] {
    house.receiver.receive(u32(sensor), house.first_frames[sensor])
  }

  house.exchange()
  house.finish()
  expect house.requests_to(5).is_empty() and house.requests_to(6).size == 4
}

test "a call that has nothing to ask uses none of the patience for catching up" {
  var house = Greenhouse.settled(Options { backlog: 8, patience: 5 }, twins: [(5, 6)])
  house.make_drop([(5, 2), (6, 2)])
  house.miss([5, 6])
  house.out_of_range = [5, 6]
  house.send()
  for _ in 0..5 { house.exchange() }

  (house.out_of_range, house.batches) = ([], [])
  for sensor in [5, 6] {
    request = house.receiver.request_whole(u32(sensor))
    answer = house.senders[sensor].receive(request.bytes) else panic("a request has an answer")
    house.receiver.receive(u32(sensor), answer)
  }

  house.exchange()
  house.finish()
  expect house.requests_to(5) == [(5, 2, 0, 0)] and house.late == [(5, 2), (6, 2)]
}

test "patience limits how long each round's catching up takes when every prediction fails" {
  patience = each(3, 6)
  var house = Greenhouse.settled(Options { backlog: 8, patience, catch_up_blocks: 1 })
  for (sensor, round) in blocks(range(1, 19), [2, 3]) { house.make_wild(sensor, round, at: sensor) }
  house.miss(everyone, rounds: 2)
  for round in [2, 3] {
    house.run_round()
    expect house.late == blocks(everyone, [round])
    expect house.batches.count(batch => batch[0].1 == round) == patience + 4
  }
}

test "a sensor that stays out of range holds up nobody's catching up" {
  dead = each(0, 5, 18, 19)
  var house = Greenhouse.settled(backlog_of_8)
  house.miss(everyone, rounds: 3)
  house.out_of_range = [dead]
  house.run_round()
  expect house.late == blocks(everyone.filter(sensor => sensor != dead), [2, 3, 4])
  expect house.late_requests() == as_assigned(house.late)
}

test "a block waits for a neighbor whose outage started later" {
  var house = Greenhouse.settled(backlog_of_8, twins: [(5, 6)])
  house.make_drop([(5, 3), (6, 3)])
  house.miss([5])
  house.miss([5, 6])
  house.run_round()
  expect house.requests_to(5) == [(5, 4, 1, 15), (5, 2, 0, 0), (5, 3, 0, 0)]
  expect house.late == [(5, 2), (5, 3), (6, 3)] and house.bytes_by_sensor[5] == 282
}

test "a block is guessed from neighbors whose outages started later, even in its last round" {
  var house = Greenhouse.settled(Options { backlog: 1 }, twins: [(4, 5), (5, 6)])
  rounds: List<(List<Int>, List<Int>)> = [([4], []), ([4, 5], []), ([6], [4, 5]), ([4, 5], [])]
  for (out_of_range, deaf) in rounds {
    (house.out_of_range, house.deaf) = (out_of_range, deaf)
    house.run_round()
  }

  expect house.late == [(4, 4), (5, 4), (6, 4)] and house.lost.is_empty()
}

// Sensor 5's own drop misleads the guess at its next block, until round 2 has left the backlog.
test "a block is guessed once more before it's lost" {
  var house = Greenhouse.settled(Options { backlog: 3, catch_up_blocks: 1 }, twins: [(5, 6)])
  house.make_drop([(5, 2)])
  rounds: List<(List<Int>, List<Int>)> = [([5], []), ([6], [5]), ([6], []), ([5], []), ([5], [])]
  for (out_of_range, deaf) in rounds {
    (house.out_of_range, house.deaf) = (out_of_range, deaf)
    house.run_round()
  }

  expect house.late == [(5, 3), (6, 4)] and house.lost.is_empty()
}

test "a second outage starts from the assignment of its own first round" {
  var house = Greenhouse.settled(Options { backlog: 8, catch_up_blocks: 1 })
  house.miss([5], rounds: 2)
  house.make_wild(5, 4)
  house.run_round()
  assigned = Int(house.senders[5].layers)
  expect assigned > 1

  house.miss([5])
  for request in [(5, 3, 0, 0), (5, 5, 0, assigned - 1)] {
    house.run_round()
    expect house.late == [(5, request.1)] and house.late_requests() == [request]
  }
}

// Sensor 5 is out of range in rounds 2 to 4, and restarts just before round 4.
fn Greenhouse.after_a_restart(options: Options = backlog_of_8) -> Greenhouse {
  var house = Greenhouse.settled(options)
  house.miss([5], rounds: 2)
  house.senders[5] = Sender.new(5, backlog: 8)
  house.miss([5])
  house
}

const round_2_is_gone: List<u8> = [0x02, 0xf0, 0x41, 0x6e, 0x6e, 0x5b]

test "blocks that a restart dropped are called gone, and the receiver moves on" {
  var house = Greenhouse.after_a_restart(Options { backlog: 8, tries: each(1, 5) })
  house.run_round()
  expect house.senders[5].receive([2, 0x00]) == round_2_is_gone
  expect house.batches == [[(5, 2, 0, 0)], [(5, 3, 0, 0)], [(5, 4, 0, 0)]]
  expect house.lost == [(5, 2), (5, 3)] and house.late == [(5, 4)]
  expect house.receiver.receive(5, round_2_is_gone) fails :malformed
  house.miss([])
}

test "the answer that a block is gone is refused with any bit changed, or from another sensor" {
  var house = Greenhouse.after_a_restart()
  for bit in 0..48 {
    var changed = copy round_2_is_gone
    changed[bit / 8] ^= u8(1) << (bit % 8)
    expect house.receiver.receive(5, changed) fails :malformed
  }

  expect house.receiver.receive(6, round_2_is_gone) fails :malformed
  house.miss([5])
}

test "a block that came on time, or is still to come, can't be called gone" {
  var house = Greenhouse.settled(backlog_of_8)
  house.miss([6])
  var ahead = Sender.new(5, backlog: 8)
  _ = ahead.send(9, [0])
  answer = ahead.receive([each(2, 3, 4), 0x00]) else panic("a request has an answer")
  expect house.receiver.receive(5, answer) fails :malformed
}

test "a block that passes is late and not lost, even if it's called gone in that round" {
  var house = Greenhouse.settled(backlog_of_8)
  house.miss([5])
  messages = [house.first_frames[5], round_2_is_gone]
  house.out_of_range = [5]
  house.send()
  for at in each([0, 1], [1, 0]) {
    house.receiver.receive(5, messages[at])
    house.exchange()
  }

  house.finish()
  expect house.late == [(5, 2)] and house.lost.is_empty()
}

test "a block that's gone doesn't count as one of the round's" {
  var house = Greenhouse.after_a_restart(Options { backlog: 8, catch_up_blocks: each(1, 2) })
  house.run_round()
  expect house.lost == [(5, 2), (5, 3)] and house.late == [(5, 4)]
  house.miss([])
}

test "a receiver with a longer backlog than its senders recovers all that they keep" {
  var house = Greenhouse.settled(Options { backlog: 127 }, senders_keep: 8)
  house.miss([5], rounds: 40)
  house.run_round()
  expect house.lost == blocks([5], range(2, 34)) and house.late == blocks([5], range(34, 38))
  house.run_round()
  expect house.lost.is_empty() and house.late == blocks([5], range(38, 42))
}

test "a block that's called gone makes room for just one more, even if it has since passed" {
  var house = Greenhouse.settled(Options { backlog: 8, catch_up_blocks: 1 })
  house.miss([5])
  frame = house.first_frames[5]
  house.miss([5], rounds: 3)
  house.send()
  house.transmit(house.receiver.decode()[0])
  expect house.receiver.decode().map(request => house.read_request(request)) == [(5, 2, 0, 0)]
  house.receiver.receive(5, frame)
  expect house.receiver.decode().is_empty()

  for _ in 0..2 { house.receiver.receive(5, round_2_is_gone) }
  house.exchange()
  house.finish()
  expect house.late == [(5, 2), (5, 3)] and house.lost.is_empty()
}

test "a block that's called gone unasked makes no room" {
  var house = Greenhouse.settled(Options { backlog: 8, catch_up_blocks: 1 })
  house.miss([5], rounds: 3)
  house.receiver.receive(5, round_2_is_gone)
  house.run_round()
  expect house.lost == [(5, 2)] and house.late == [(5, 3)]
}

test "copies of the answer that a block is gone give no tries back" {
  var house = Greenhouse.after_a_restart()
  house.send()
  var asked = List<Request>()
  while house.receiver.decode() is [request] {
    asked.push(house.read_request(request))
    house.receiver.receive(5, round_2_is_gone)
  }

  expect asked == [(5, 2, 0, 0)] + List.filled(5, (5, 3, 0, 0))
}
