// A law about several calls is a function that makes them. Users can't import this file.

import ./src/receiver { Message, Outcome, Receiver, count_for }
import ./src/sender { Sender }

data Unanswered {}

// Nothing is assumed of the radio. It may give any bytes from any sensor, as often as it likes.
pub port Radio {
  frames_after(requests: [Message]) -> List<Message>
}

// Requesting every layer recovers the exact readings. The receiver and the sender may be in any
// state, so that holds whatever was lost, damaged or guessed before.
pub fn request_every_layer(edit hub: Receiver, edit node: Sender, readings: [i16]) -> Outcome {
  require node.sensor < hub.sensor_count(), readings.size == hub.block_size()

  claim succeeds and result.readings[node.sensor] is some(block) and block == readings

  _ = node.send(hub.round, readings)
  request = hub.request_whole(node.sensor)
  frame = node.receive(request.bytes) else fail Unanswered {}
  hub.receive(node.sensor, frame)
  hub.finish_round()
}

// Whatever comes over the radio, a round's requests come to an end, and no sensor gets more than 17
// for each try. It returns them all.
pub fn requests_come_to_an_end(edit hub: Receiver) -> List<Message> {
  claim terminates
  claim never panics
  claim every sensor in 0..hub.sensor_count() {
    count_for(sensor, result) <= 17 * (old hub).allowed_tries()
  }

  var sent = List<Message>()
  loop {
    decreases all_requests_left(hub)
    invariant every sensor in 0..hub.sensor_count() {
      count_for(sensor, sent) + hub.requests_left(sensor) <= 17 * (old hub).allowed_tries()
    }

    spec before = hub
    requests = hub.decode()
    if requests.is_empty() { return sent }
    sent.extend(requests)
    spec asked = hub
    for frame in Radio.frames_after(requests) {
      invariant every sensor in 0..hub.sensor_count() {
        hub.requests_left(sensor) <= asked.requests_left(sensor)
      }

      hub.receive(frame.sensor, frame.bytes) catch _ {}
    }

    proof fewer_are_left(before, hub, requests[0].sensor)
  }
}

spec fn all_requests_left(hub: Receiver) -> Int {
  claim result >= 0

  range_list(0, hub.sensor_count()).sum(sensor => hub.requests_left(sensor))
}

proof fn fewer_are_left(before: Receiver, after: Receiver, asked: Int) {
  require 0 <= asked < after.sensor_count() == before.sensor_count()
  require after.requests_left(asked) < before.requests_left(asked)
  require every sensor in 0..after.sensor_count() {
    after.requests_left(sensor) <= before.requests_left(sensor)
  }

  claim all_requests_left(after) < all_requests_left(before)
}
