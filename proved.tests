// Runs each law, which shows that its conditions can be met.
import ./src/layers { LayerCount }
import ./src/receiver { Options }
import ./src/wire { Span }

// Sensor 0 answers only its last try, with just one layer, and its checksum is wrong.
type Grudging { tries: Int, asked: Int = 0 }

Grudging is Radio {
  fn frames_after(edit self, requests: [Message]) -> List<Message> {
    if requests.all(request => request.sensor != 0) { return [] }
    @asked += 1
    layer = @asked / @tries - 1
    if @asked % @tries != 0 or layer >= 16 { return [] }
    bytes = wire.write_frame(99, 0, [1, 2, 3], Span { start: layer, end: layer + 1 })
    [Message { sensor: 0, bytes }]
  }
}

test "the slowest sensor gets exactly 17 requests for each try" {
  tries = each(0, 1, 5)
  var hub = Receiver.new(1, 3, Options { tries })
  with Radio = Grudging { tries } {
    expect requests_come_to_an_end(edit hub).current.size == 17 * tries
  }
}

type Silent {}

Silent is Radio {
  fn frames_after(self, _requests: [Message]) -> List<Message> { [] }
}

// Sensor 1 has learned to send one layer, and its only neighbor has since gone silent.
fn alone_with_one_layer(tries: Size) -> (Receiver, Sender) {
  var hub = Receiver.new(2, 8, Options { whole_senders: 1, packet_overhead: 0, tries })
  var nodes = [Sender.new(0), Sender.new(1)]
  for edit node in nodes {
    hub.receive(node.sensor, node.send(0, List.filled(8, i16(0))))
  }

  for notice in hub.finish_round().notices { _ = nodes[notice.sensor].receive(notice.bytes) }
  expect nodes[1].layers == 1
  (hub, nodes[1])
}

const far_off: List<i16> = [32_767, -32_768, 0, 1, 20_000, -9000, 5, -1]

test "a block is asked for layers only until it has enough" with Radio = Silent {} {
  (readings, layers_heard) = each((far_off, 16), (List.filled(8, i16(3)), 4))
  var (hub, node) = alone_with_one_layer(tries: each(1, 5))
  expect request_layer_by_layer(edit hub, edit node, readings, none)
    == Recovery { block: readings, layers_heard }
}

test "a first frame that's lost or wrong is made up for" (junk: [u8; 5]) with Radio = Silent {} {
  var (hub, node) = alone_with_one_layer(tries: 1)
  first = if each(true, false) { List<u8>() } else { concat([[1, 0x00], junk]) }
  expect request_layer_by_layer(edit hub, edit node, far_off, first).block == far_off
}

test "four requests are enough for any readings, from any first frame" (
  readings: [i16; 8],
  sent: LayerCount,
) with Radio = Silent {} {
  var (hub, node) = alone_with_one_layer(tries: each(1, 5))
  _ = node.receive([u8(sent)])
  expect count_extra_requests(edit hub, edit node, readings, assigned: 1) <= 4
}

test "every layer at once needs no tries" {
  var (hub, node) = alone_with_one_layer(tries: 0)
  expect request_every_layer(edit hub, edit node, far_off).readings == [none, some(far_off)]
}

// Sensor 1's address keeps carrying the first layers of somebody else's block.
type Crosstalk { layer_count: Int }

Crosstalk is Radio {
  fn frames_after(self, _requests: [Message]) -> List<Message> {
    bytes = wire.write_frame(99, 1, List.filled(8, i16(7)), Span { start: 0, end: @layer_count })
    [Message { sensor: 1, bytes }]
  }
}

test "a sensor that answers gets its block through frames that keep spoiling it" {
  var (hub, node) = alone_with_one_layer(tries: each(1, 5))
  with Radio = Crosstalk { layer_count: each(1..=16) } {
    expect answer_amid_noise(edit hub, edit node, far_off) == far_off
  }
}

test "the slowest sensor gets exactly 17 requests for each try of a missing block" {
  tries = each(0, 1, 5)
  var hub = Receiver.new(1, 3, Options { tries, backlog: 2, catch_up_blocks: 1 })
  _ = hub.finish_round()
  hub.receive(0, Sender.new(0).send(1, [1, 2, 3]))
  with Radio = Grudging { tries } {
    expect requests_come_to_an_end(edit hub).late.size == 17 * tries
  }
}

test "every layer recovers a missing block, whatever came for it before" (junk: [u8; 5]) {
  var hub = Receiver.new(2, 8, Options { backlog: 2 }), node = Sender.new(1, backlog: 2)
  _ = node.send(0, far_off)
  for round in 1..=each(1, 2) {
    _ = hub.finish_round()
    _ = node.send(u32(round), List.filled(8, i16(0)))
  }

  hub.receive(1, concat([[0, 0x00], junk]))
  expect request_every_layer_late(edit hub, edit node, 0, far_off).late.map(block => block.readings)
    == [far_off]
}

test "a block that's never heard is accounted for when its backlog ends" with Radio = Silent {} {
  (backlog, later_rounds) = (each(0, 1, 3), each(0..6))
  var hub = Receiver.new(2, 8, Options { backlog })
  expect account_for_a_block(edit hub, 1, u32(later_rounds)) == Int(later_rounds >= backlog)
}
