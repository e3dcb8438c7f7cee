test "the format, worked by hand" {
  // This checksum comes from a separate implementation of CRC-32C.
  expect write_frame(7, 258, [5, 6, -1], Span { start: 0, end: 2 })
    == [2, 0x01, 0xef, 0x85, 0xf3, 0x2f, 0b101, 0b110]
  expect write_frame(7, 258, [5, 6, -1], Span { start: 2, end: 3 }) == [2, 0x22, 0b111]
  expect write_request(258, Span { start: 0, end: 16 }) == [2, 0x0f]
  expect write_notice(5) == [5]
}

test "notices and requests read back, and aren't taken for each other" (round: Round, span: Span) {
  expect read_notice(write_notice(span.end)) == span.end
  expect read_request(write_request(round, span), round) == span
  expect read_notice(write_request(round, span)) is none
  expect read_request(write_notice(span.end), round) fails :malformed
}

test "a frame carries just the bits of its span" (round: Round, readings: List<i16>, span: Span) {
  message = write_frame(3, round, readings, span)
  frame = read_frame(message, round, readings.size)
  expect frame.span == span
  expect frame.checksum == if span.start == 0 { some(checksum(3, round, readings)) } else { none }

  var remainders = List.filled(readings.size, u16(0))
  frame.unpack(edit remainders)
  mask = u16(2.pow(span.end) - 2.pow(span.start))
  expect remainders == readings.map(reading => u16.wrap(reading) & mask)
}

test "a frame that's cut short, too long or late is refused" (span: Span) {
  message = write_frame(0, 9, List.filled(20, i16(1234)), span)
  for size in 0..message.size { expect read_frame(message[..size], 9, 20) fails :malformed }
  expect read_frame(message + [0], 9, 20) fails :malformed
  expect read_frame(message, 10, 20) fails :wrong_round
}

test "impossible layers are refused" {
  expect read_request([0, 0x32], 0) fails :malformed
  expect read_notice([0]) is none and read_notice([17]) is none
}

test "the checksum of a long block, from a sensor and a round that fill their four bytes" {
  // This comes from a separate implementation too.
  readings = List.filled_by(70_000, i => i16.wrap(i * 7919))
  expect checksum(0x89ab_cdef, 0xfedc_ba98, readings) == 0x6aee_1218
}

test "the answer that a block is gone, which is no frame" {
  expect write_gone(5, 2) == [0x02, 0xf0, 0x41, 0x6e, 0x6e, 0x5b]
  expect read_frame(write_gone(5, 2), 2, each(1..=32)) fails :malformed
}
