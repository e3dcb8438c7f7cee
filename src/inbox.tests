const block: List<i16> = [2150, -3, 0, 32_767, -32_768]

fn frame_of(readings: [i16], start: Int, end: Int) -> List<u8> {
  wire.write_frame(1, 2, readings, Span { start, end })
}

fn Inbox.hear(edit self, message: [u8]) { @store(wire.read_frame(message, 2, @remainders.size)) }

test "only the right guess is released" {
  var inbox = Inbox.new(1, 2, block.size)
  inbox.offer(block)
  expect inbox.released is none

  inbox.hear(frame_of(block, 0, 3))
  inbox.offer([2158, -3, 0, 32_767, -32_768])
  expect inbox.released is none
  inbox.offer(block)
  expect inbox.released == block
}

test "asking for what's wanted ends in the readings" (readings: List<i16>, assigned: LayerCount) {
  var inbox = Inbox.new(1, 2, readings.size)
  for beyond in [0, 1, 3, 7, 15] {
    expect inbox.released is none
    span = inbox.wanted(assigned)
    expect span.end == min(assigned + beyond, 16)
    inbox.hear(frame_of(readings, span.start, span.end))
    if span.end == 16 { break }
  }

  expect inbox.released == readings
}

test "after any flipped bit, the block is asked for whole" {
  readings = List.filled_by(8, i => i16(2000 + 7 * i))
  var inbox = Inbox.new(1, 2, 8), first = frame_of(readings, 0, 4)
  first[each(2..10)] ^= u8(1) << each(0..8)
  inbox.hear(first)
  inbox.hear(frame_of(readings, 4, 16))
  expect inbox.released is none and inbox.wanted(4).is_whole()
  inbox.hear(frame_of(readings, 0, 16))
  expect inbox.released == readings
}

test "another sensor's block doesn't pass, nor one from 256 rounds away" {
  (sensor, round) = each((u32(0), u32(2)), (u32(1), u32(258)))
  var inbox = Inbox.new(1, 2, block.size)
  inbox.hear(wire.write_frame(sensor, round, block, Span { start: 0, end: 16 }))
  inbox.offer(block)
  expect inbox.released is none
}

test "a frame may repeat layers, but not skip them" {
  var inbox = Inbox.new(1, 2, block.size)
  inbox.hear(frame_of(block, 0, 5))
  inbox.hear(frame_of(block, 0, 3))
  expect inbox.held == 5
  expect inbox.hear(frame_of(block, 6, 7)) fails :skips_layers
}

test "a damaged copy doesn't spoil a block that was released" {
  var inbox = Inbox.new(1, 2, block.size), whole = frame_of(block, 0, 16)
  inbox.hear(whole)
  whole[each(2, 6)] ^= 1
  inbox.hear(whole)
  expect inbox.released == block
}

test "every layer corrects even a wrong guess that had the right checksum" {
  // These two differ by CRC-32C's polynomial.
  readings: List<i16> = [0, 0, 0]
  impostor: List<i16> = [i16.wrap(0xede2), 0x0bd8, 2]
  var inbox = Inbox.new(1, 2, 3)
  inbox.hear(frame_of(readings, 0, 1))
  inbox.offer(impostor)
  expect inbox.released == impostor
  inbox.hear(frame_of(readings, 1, 16))
  expect inbox.released == readings
}
