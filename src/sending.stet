// Tracks how many layers each sensor is thought to send unasked, and tells those that may not be
// following their assignments.

import ./assignment { Assignment }
import ./inbox { Inbox }
import ./layers { LayerCount, all_layers }
import ./messages { Message }
import ./wire { SensorId, Span }

// Each list has an item for each sensor.
pub type Sending {
  // The layers that it last opened a round with. A sensor that has missed its notice, or has
  // restarted, shows up here.
  pub readonly layers: List<LayerCount>,

  // Whether it may be sending some other number. That's so from when it's sent a notice, or a frame
  // leaves it in doubt, until it's heard to open a round.
  is_unconfirmed: List<Bool>,

  // Whether it has been asked for its whole block in this round, by `Receiver.request_whole`.
  was_asked_whole: List<Bool>,
}
  claim @is_unconfirmed.size == @layers.size and @was_asked_whole.size == @layers.size

// Every sensor starts by sending whole readings.
pub fn Sending.new(sensors: Size) -> Sending {
  Sending {
    layers: List.filled(sensors, LayerCount(all_layers)),
    is_unconfirmed: List.filled(sensors, false),
    was_asked_whole: List.filled(sensors, false),
  }
}

// It ignores a sensor that doesn't exist.
pub fn Sending.ask_whole(edit self, sensor: SensorId) {
  if edit @was_asked_whole.get(sensor) is some(was_asked) { was_asked = true }
}

// Takes in the layers of a sensor's first frame of a round, which `decode` hadn't asked for.
pub fn Sending.hear_opening(edit self, sensor: SensorId, span: Span) {
  proved require sensor < @layers.size

  // The answer to `request_whole` looks just like a whole sender's first frame.
  is_in_doubt = @was_asked_whole[sensor] and span.is_whole()
  @is_unconfirmed[sensor] = is_in_doubt
  if not is_in_doubt { @layers[sensor] = span.end }
}

// Ends the round that these inboxes are of, and returns the notices for the next one's assignments.
// A sensor that wasn't heard gets none, since it's probably not listening.
pub fn Sending.finish_round(edit self, next: [Assignment], inboxes: [Inbox]) -> List<Message> {
  proved require inboxes.size == @layers.size,
    every planned in next { planned.sensor < @layers.size }
  claim never panics
  claim every notice in result { notice.sensor < @layers.size }

  var notices = List<Message>()
  for planned in next {
    sensor = planned.sensor
    is_following = @layers[sensor] == planned.layers and not @is_unconfirmed[sensor]
    if inboxes[sensor].checksum is none or is_following { continue }
    notices.push(Message { sensor, bytes: wire.write_notice(planned.layers) })
    @is_unconfirmed[sensor] = true
  }

  @was_asked_whole.fill(false)
  notices
}
