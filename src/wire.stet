// The bytes that go over the radio. None of them names its sensor, since the link has addresses.
//
// From the receiver to a sensor:
//
//   notice    1 byte    how many layers to send unasked from now on, from 1 to 16
//   request   1 byte    the round's number, modulo 256
//             1 byte    the first layer that's wanted in the high half, and the last in the low half
//
// From a sensor to the receiver:
//
//   frame     2 bytes   a request for the layers that follow
//             4 bytes   the block's checksum, only if the first layer is 0
//             the rest  the layers, lowest first, each padded with zeros to a whole byte
//   gone      1 byte    the round's number, modulo 256
//             1 byte    0xF0, which no frame has there, since its first layer would follow its last
//             4 bytes   the checksum of that sensor and round, with no readings
//
// The checksum is the CRC-32C of the sensor's number (4 bytes), the round's (4 bytes) and the
// readings (2 bytes each), so another sensor's block doesn't pass, and nor does another round's.
// Every number is little-endian.

import crc
import ./layers { Layer, LayerCount, all_layers, bit_of, layer_size, packed_bit }

pub const notice_size = 1
pub const request_size = 2
const checksum_size = 4
const gone_mark = 0xf0

// A message has only a byte of its round's number. Half of those stand for earlier rounds, so that
// a round that's still to come isn't taken for one.
pub const max_backlog = 127

// Sensors are numbered from 0.
pub type SensorId = u32

// A round's number goes back to 0 after the largest.
pub type Round = u32

// For how many rounds after its own a block can still be recovered.
pub type BacklogLength = Int where 0 <= it <= max_backlog

// Why a message wasn't used.
pub type Refusal = malformed | wrong_round | unknown_sensor | skips_layers

Refusal is Shown {
  fn text(self) -> Text {
    match self {
      :malformed => "the message has an impossible size or header"
      :wrong_round => "the message belongs to another round"
      :unknown_sensor => "there's no sensor with that number"
      :skips_layers => "the frame builds on layers that the receiver doesn't have"
    }
  }
}

// The layers from start up to end, which isn't included.
pub data Span { start: Layer, end: LayerCount } where start < end

pub fn Span.is_whole(self) -> Bool { @start == 0 and @end == all_layers }

pub data Frame { span: Span, checksum: u32?, packed: [u8] }

pub fn checksum(sensor: SensorId, round: Round, readings: [i16]) -> u32 {
  claim result == crc.crc32c_of(0, checked_bytes(sensor, round, readings))

  var bytes = List.filled(8 + 2 * readings.size, u8(0))
  bytes.store_le32(0, sensor)
  bytes.store_le32(4, round)
  for i, reading in readings {
    invariant every at in 0..8 + 2 * i { bytes[at] == checked_byte(sensor, round, readings, at) }

    bytes.store_le16(8 + 2 * i, u16.wrap(reading))
  }

  prove bytes == checked_bytes(sensor, round, readings)
  crc.crc32c(0, bytes)
}

pub fn write_notice(layer_count: LayerCount) -> List<u8> { [u8(layer_count)] }

// Returns none if the message isn't a notice.
pub fn read_notice(message: [u8]) -> LayerCount? {
  [layer_count] = message else return none
  LayerCount.of(layer_count)
}

pub fn write_request(round: Round, span: Span) -> List<u8> {
  [u8.wrap(round), u8(span.start * 16 + span.end - 1)]
}

pub fn read_request(message: [u8], round: Round) -> Span fails Refusal {
  [tag, halves] = message else fail :malformed
  (first, last) = (Int(halves) / 16, Int(halves) % 16)
  if first > last { fail :malformed }
  if tag != u8.wrap(round) { fail :wrong_round }
  Span { start: first, end: last + 1 }
}

// Returns how many rounds before this one a message's round is, modulo 256. An empty message names
// no other round.
pub fn age_of(message: [u8], round: Round) -> u8 {
  tag = message.first() else return 0
  u8.wrap(round) -% tag
}

// A sender's answer to a request for a block that it doesn't have.
pub fn write_gone(sensor: SensorId, round: Round) -> List<u8> {
  var answer: List<u8> = [u8.wrap(round), gone_mark]
  answer.put_le32(checksum(sensor, round, []))
  answer
}

pub fn write_frame(sensor: SensorId, round: Round, readings: [i16], span: Span) -> List<u8> {
  claim read_frame(result, round, readings.size).span == span
  claim read_frame(result, round, readings.size).checksum
    == if span.start == 0 { some(checksum(sensor, round, readings)) } else { none }
  claim are_layers_of(
    read_frame(result, round, readings.size).packed,
    readings,
    span.start,
    span.end,
  )

  size = layer_size(readings.size)
  var frame = write_request(round, span)
  frame.reserve(checksum_size + (span.end - span.start) * size)
  if span.start == 0 { frame.put_le32(checksum(sensor, round, readings)) }
  spec header = frame
  for layer in span.start..span.end {
    invariant frame.size == header.size + (layer - span.start) * size
    invariant frame[..header.size] == header
    invariant are_layers_of(frame[header.size..], readings, span.start, layer)

    at = frame.size
    frame.grow_by(size, 0)
    layers.pack(readings, layer, edit frame[at..])
  }

  frame
}

pub fn read_frame(message: [u8], round: Round, block_size: Size) -> Frame fails Refusal {
  span = read_request(message.first_items(request_size), round)
  header_size = if span.start == 0 { request_size + checksum_size } else { request_size }
  packed_size = (span.end - span.start) * layer_size(block_size)
  if message.size != header_size + packed_size { fail :malformed }
  Frame {
    span,
    checksum: if span.start == 0 { message.load_le32(request_size) } else { none },
    packed: message[header_size..],
  }
}

// Writes the frame's layers into a block's remainders.
pub fn Frame.unpack(self, edit remainders: [u16]) {
  require @packed.size == (@span.end - @span.start) * layer_size(remainders.size)
  claim have_layers(remainders, @packed, @span.start, @span.end)
  claim same_layers_outside(old remainders, remainders, @span.start, @span.end)

  size = layer_size(remainders.size)
  for layer in @span.start..@span.end {
    // Writing a layer leaves those before it in place.
    invariant have_layers(remainders, @packed, @span.start, layer)

    at = (layer - @span.start) * size
    layers.unpack(@packed[at..at + size], layer, edit remainders)
  }
}

// The bytes that a checksum covers, as the top of this file gives them.
pub spec fn checked_bytes(sensor: SensorId, round: Round, readings: [i16]) -> [u8] {
  range_list(0, 8 + 2 * readings.size).map(at => checked_byte(sensor, round, readings, at))
}

pub spec fn checked_byte(sensor: SensorId, round: Round, readings: [i16], at: Int) -> u8 {
  if 0 <= at < 4 { return u8.wrap(sensor >> (8 * at)) }
  if 4 <= at < 8 { return u8.wrap(round >> (8 * (at - 4))) }
  reading = u16.wrap(readings.get((at - 8) / 2) else 0)
  u8.wrap(if at % 2 == 0 { reading } else { reading >> 8 })
}

// Whether the packed bytes are these layers of the readings.
pub spec fn are_layers_of(packed: [u8], readings: [i16], start: Layer, end: Int) -> Bool {
  every layer in start..min(end, all_layers) {
    every i, reading in readings {
      bit_of(u16.wrap(reading), layer)
        == packed_bit(packed, 8 * ((layer - start) * ((readings.size + 7) / 8)) + i)
    }
  }
}

// Whether the remainders have the bits that the packed layers give.
pub spec fn have_layers(remainders: [u16], packed: [u8], start: Layer, end: Int) -> Bool {
  every layer in start..min(end, all_layers) {
    every i, remainder in remainders {
      bit_of(remainder, layer)
        == packed_bit(packed, 8 * ((layer - start) * ((remainders.size + 7) / 8)) + i)
    }
  }
}

pub spec fn same_layers_outside(before: [u16], after: [u16], start: Int, end: Int) -> Bool {
  after.size == before.size and every layer in 0..all_layers {
    start <= layer < end
      or every i, remainder in after { bit_of(remainder, layer) == bit_of(before[i], layer) }
  }
}

// Whether the remainders have the lowest `count` bits of the readings.
pub spec fn are_remainders_of(remainders: [u16], readings: [i16], count: Int) -> Bool {
  remainders.size == readings.size and every layer in 0..min(count, all_layers) {
    every i, reading in readings {
      bit_of(remainders[i], layer) == bit_of(u16.wrap(reading), layer)
    }
  }
}

// Between them, all the layers leave no doubt about the readings.
pub proof fn layers_settle_readings(remainders: [u16], readings: [i16]) {
  require are_remainders_of(remainders, readings, all_layers)

  claim every i, remainder in remainders { i16.wrap(remainder) == readings[i] } by {
    layers.same_bits_are_equal(remainder, u16.wrap(readings[i]))
  }
}
