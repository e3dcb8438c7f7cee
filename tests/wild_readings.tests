// The README's greenhouse, in a round with wild readings or a spoiled answer.
import ./support/greenhouse { Greenhouse, block_size, four_requests, sensors }

test "a small miss is asked for one layer, and then two" {
  var house = Greenhouse.settled()
  house.script(5, 2)[9] += 1
  house.run_round()
  expect house.requests() == [(5, 2, 1, 1)]

  house = Greenhouse.settled()
  house.script(5, 2)[9] += 5
  house.run_round()
  expect house.requests() == [(5, 2, 1, 1), (5, 2, 2, 3)]
}

test "a wild sensor is asked four times, and nobody else is asked" {
  wild = each(1..=18)
  var house = Greenhouse.settled()
  house.make_wild(wild, 2)
  house.run_round()
  expect house.requests() == four_requests(wild, 2)
  expect house.bytes() == 1138
}

test "a wild reading that's sent whole costs nothing" {
  var house = Greenhouse.settled()
  house.make_wild(each(0, 19), 2)
  house.run_round()
  expect house.requests().is_empty()
  expect house.bytes() == 840
}

test "a request whose answer is lost is repeated as it was" {
  var house = Greenhouse.settled()
  house.make_wild(5, 2)
  house.loses_answer_to = (5, 2, 2, 3)
  house.run_round()
  expect house.requests() == [(5, 2, 1, 1), (5, 2, 2, 3), (5, 2, 2, 3), (5, 2, 4, 7), (5, 2, 8, 15)]
}

test "a damaged answer to request_whole goes unnoticed if the block has passed" {
  var house = Greenhouse.settled()
  house.send()
  expect house.receiver.decode().is_empty()
  request = house.receiver.request_whole(5)
  var answer = house.senders[5].receive(request.bytes) else panic("a request has an answer")
  answer[answer.size - 1] ^= u8(1) << each(0..8)
  expect house.receiver.receive(5, answer) succeeds
  expect house.receiver.decode().is_empty()

  // A notice would add to the bytes.
  house.finish()
  expect house.missed.is_empty() and house.bytes() == 840
}

test "layers that were sent unasked count as beyond the assignment" {
  var house = Greenhouse.settled()
  _ = house.senders[5].receive([6])
  house.make_wild(5, 2)
  house.run_round()
  expect house.requests() == [(5, 2, 6, 11), (5, 2, 12, 15)]
}

test "a sensor whose only decoded neighbor is wild is asked for more, and nobody else is" {
  var house = Greenhouse.settled()
  house.out_of_range = [19]
  house.make_wild(0, 2)
  house.run_round()
  expect house.requests_to(19) == List.filled(5, (19, 2, 0, 15))
  expect house.requests().filter(request => request.0 != 19) == four_requests(18, 2)
}

test "when every sensor is wild, none is asked more than four times" {
  var house = Greenhouse.settled()
  for sensor in 0..sensors { house.make_wild(sensor, 2, at: 3 * sensor) }
  house.run_round()
  for sensor in 0..sensors { expect house.requests_to(sensor).size <= 4 }

  expect house.bytes() <= 6204
}

type AnySensor = Int where 0 <= it < sensors
type Position = Int where 0 <= it < block_size
data Spike { at: Position, reading: i16 }

// Here any sound sensor predicts any other exactly. Later rounds also have the earlier spikes in
// the wild sensor's history.
test "whatever one sensor reads, round after round, no other with a sound neighbor is asked" (
  wild: AnySensor,
  rounds: [List<Spike>; 3],
) {
  set_time_limit(120s)
  var house = Greenhouse.settled()
  for spikes in rounds {
    for spike in spikes { house.script(wild, house.round)[spike.at] = spike.reading }
    assignments = house.assignments
    house.run_round()
    for planned in assignments {
      if planned.sensor != wild and planned.neighbors != [u32(wild)] {
        expect house.requests_to(planned.sensor).is_empty()
      }
    }
  }
}
