// The mistakes that a checksum always catches. These don't say how it's worked out, so they would
// also catch a slip that the code and its description share.

import crc { Crc }
import ./wire { Round, SensorId, checked_byte, checked_bytes, checksum }

const polynomial: u32 = 0x82f6_3b78

pub proof fn another_sensor_never_passes(a: SensorId, b: SensorId, round: Round, readings: [i16]) {
  require a != b

  claim checksum(a, round, readings) != checksum(b, round, readings)

  short_change_shows(checked_bytes(a, round, readings), checked_bytes(b, round, readings), 0, 4)
}

pub proof fn another_round_never_passes(sensor: SensorId, a: Round, b: Round, readings: [i16]) {
  require a != b

  claim checksum(sensor, a, readings) != checksum(sensor, b, readings)

  short_change_shows(checked_bytes(sensor, a, readings), checked_bytes(sensor, b, readings), 4, 8)
}

pub proof fn one_wrong_reading_never_passes(
  sensor: SensorId,
  round: Round,
  readings: [i16],
  guess: [i16],
  wrong: Size,
) {
  require guess.size == readings.size, wrong < readings.size
  require every i, reading in readings { (guess[i] != reading) == (i == wrong) }

  claim checksum(sensor, round, guess) != checksum(sensor, round, readings)

  short_change_shows(
    checked_bytes(sensor, round, guess),
    checked_bytes(sensor, round, readings),
    8 + 2 * wrong,
    10 + 2 * wrong,
  )
}

// CRC-32C catches any change that lies within four bytes.
proof fn short_change_shows(a: [u8], b: [u8], start: Int, end: Int) {
  require a.size == b.size, 0 <= start <= end <= a.size, end - start <= 4
  require every at in 0..a.size { start <= at < end or a[at] == b[at] }

  claim if crc.crc32c_of(0, a) == crc.crc32c_of(0, b) {
    every at in start..end { a[at] == b[at] }
  }

  same_bytes_keep_a_difference(a, b, 0, start)
  same_bytes_keep_a_difference(a, b, end, a.size)
  if difference(a, b, end) == 0 { small_difference_is_none(a, b, start, end) }
}

// How two messages' registers differ, after their first `count` bytes.
spec fn difference(a: [u8], b: [u8], count: Int) -> u32 {
  require count <= a.size, count <= b.size

  Crc.register_after(0xffff_ffff, polynomial, a, count)
    ^ Crc.register_after(0xffff_ffff, polynomial, b, count)
}

proof fn same_bytes_keep_a_difference(a: [u8], b: [u8], start: Int, end: Int) {
  require a.size == b.size, 0 <= start <= end <= a.size
  require every at in start..end { a[at] == b[at] }
  decreases end - start

  claim (difference(a, b, start) == 0) == (difference(a, b, end) == 0)

  if start < end {
    same_bytes_keep_a_difference(a, b, start, end - 1)
    one_byte(a, b, end - 1)
  }
}

// Going back a byte moves a small difference up by a byte, so within four it can't be canceled.
proof fn small_difference_is_none(a: [u8], b: [u8], start: Int, end: Int) {
  require a.size == b.size, 0 <= start <= end <= a.size, end - start <= 4
  require difference(a, b, start) == 0
  require u64(difference(a, b, end)) < u64(1) << (32 - 8 * (end - start))
  decreases end - start

  claim difference(a, b, end) == 0
  claim every at in start..end { a[at] == b[at] }

  if start < end {
    one_byte(a, b, end - 1)
    small_difference_is_none(a, b, start, end - 1)
  }
}

proof fn one_byte(a: [u8], b: [u8], at: Int) {
  require a.size == b.size, 0 <= at < a.size

  spec fed = difference(a, b, at) ^ u32(a[at] ^ b[at])
  claim if fed == 0 { difference(a, b, at + 1) == 0 }
  claim if difference(a, b, at + 1) < 1 << 24 { fed == difference(a, b, at + 1) <<% 8 }

  x = Crc.register_after(0xffff_ffff, polynomial, a, at) ^ u32(a[at])
  y = Crc.register_after(0xffff_ffff, polynomial, b, at) ^ u32(b[at])
  prove x ^ y == fed
  crc.shift_bits_xor(x, y, polynomial, 8)
  eight_shifts(fed)
}

proof fn eight_shifts(register: u32) {
  spec shifted = Crc.shift_bits(register, polynomial, 8)
  claim if register == 0 { shifted == 0 }
  claim if shifted < 1 << 24 { register == shifted <<% 8 }
}
