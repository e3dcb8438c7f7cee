// Runs each law, which shows that its conditions can be met.
import ./src/receiver { Options }
import ./src/wire { Span }

// Sensor 0 answers only its last try, with just one layer, and its checksum is wrong.
type Grudging { tries: Int, asked: Int = 0 }

Grudging is Radio {
  fn frames_after(edit self, requests: [Message]) -> List<Message> {
    if requests.all(request => request.sensor != 0) { return [] }
    @asked += 1
    layer = @asked / @tries - 1
    if @asked % @tries != 0 or layer >= 16 { return [] }
    bytes = wire.write_frame(99, 0, [1, 2, 3], Span { start: layer, end: layer + 1 })
    [Message { sensor: 0, bytes }]
  }
}

test "the slowest sensor gets exactly 17 requests for each try" {
  tries = each(0, 1, 5)
  var hub = Receiver.new(1, 3, Options { tries })
  with Radio = Grudging { tries } { expect requests_come_to_an_end(edit hub).size == 17 * tries }
}
