// A law about several calls is a function that makes them. Users can't import this file.

import ./src/receiver { Outcome, Receiver }
import ./src/sender { Sender }

data Unanswered {}

// Requesting every layer recovers the exact readings. The receiver and the sender may be in any
// state, so that holds whatever was lost, damaged or guessed before.
pub fn request_every_layer(edit hub: Receiver, edit node: Sender, readings: [i16]) -> Outcome {
  require node.sensor < hub.sensor_count(), readings.size == hub.block_size()

  claim succeeds and result.readings[node.sensor] is some(block) and block == readings

  _ = node.send(hub.round, readings)
  request = hub.request_whole(node.sensor)
  frame = node.receive(request.bytes) else fail Unanswered {}
  hub.receive(node.sensor, frame)
  hub.finish_round()
}
