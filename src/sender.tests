const readings: List<i16> = [2150, 2151, 2149, 2153, 2152, 2150, 2148, 2151]

test "a sender sends whole readings until it's told otherwise, and then keeps its assignment" {
  var sender = Sender.new(4)
  expect sender.send(0, readings).size == 6 + 16
  expect sender.receive([3]) is none
  expect sender.send(1, readings).size == 6 + 3
  expect sender.send(2, readings).size == 6 + 3
}

test "a request is answered as often as it's made" {
  var sender = Sender.new(4)
  _ = sender.send(7, readings)
  for _ in 0..2 {
    expect sender.receive([7, 0x33]) is some([7, 0x33, 0b0001_1000])
  }
}

test "a request for a block that the sender doesn't have is refused" {
  var sender = Sender.new(4)
  expect sender.receive([7, 0x33]) fails :wrong_round
  _ = sender.send(8, readings)
  expect sender.receive([7, 0x33]) fails :wrong_round
}

test "noise isn't taken for an assignment" {
  var sender = Sender.new(4)
  _ = sender.send(0, readings)
  expect sender.receive([]) fails :malformed
  expect sender.receive([17]) fails :malformed
  expect sender.receive([3, 3, 3]) fails :malformed
  expect sender.layers == 16
}

fn readings_of(round: Round) -> List<i16> { [i16.wrap(round), i16.wrap(round >> 16)] }

test "every request is answered by the block, called gone or refused, as its age says" {
  backlog = each(0, 1, 8, 127)
  latest = each(u32(1000), u32(3))
  var sender = Sender.new(4, backlog)
  for age in reverse 0..300 {
    _ = sender.send(latest -% u32(age), readings_of(latest -% u32(age)))
  }

  expect sender.earlier.size == backlog

  span = Span { start: 0, end: 9 }
  for age in 0..256 {
    round = latest -% u32(age)
    request = wire.write_request(round, span)
    if age <= backlog {
      expect sender.receive(request) == wire.write_frame(4, round, readings_of(round), span)
    } else if backlog > 0 and age <= 127 {
      expect sender.receive(request) == wire.write_gone(4, round)
    } else {
      expect sender.receive(request) fails :wrong_round
    }
  }
}

test "a backlog counts rounds, and not blocks" {
  var sender = Sender.new(4, backlog: 3)
  for round in [u32(1), 2, 5] { _ = sender.send(round, readings) }
  expect sender.receive([2, 0x33]) is some([2, 0x33, 0b0001_1000])
  gone = each(u8(1), u8(3), u8(4))
  expect sender.receive([gone, 0x33]) == wire.write_gone(4, gone)
}

test "a round that's sent again replaces its block, and drops those of later rounds" {
  var sender = Sender.new(4, backlog: 8)
  for round in [u32(1), 2, 3] { _ = sender.send(round, readings_of(round)) }
  for round in [u32(2), 4] { _ = sender.send(round, readings) }
  expect sender.receive([1, 0x33]) is some([1, 0x33, 0])
  expect sender.receive([2, 0x33]) is some([2, 0x33, 0b0001_1000])
  expect sender.receive([3, 0x33]) == wire.write_gone(4, 3)
}

test "a sender with a backlog still refuses noise, and has no earlier rounds until it has sent" {
  var sender = Sender.new(4, backlog: 8)
  expect sender.receive([7, 0x33]) fails :wrong_round
  _ = sender.send(8, readings)
  expect sender.receive([]) fails :malformed
  expect sender.receive([7, 0xf0]) fails :malformed
  expect sender.receive([7, 0x33, 0]) fails :malformed
}
