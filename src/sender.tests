const readings: List<i16> = [2150, 2151, 2149, 2153, 2152, 2150, 2148, 2151]

test "a sender sends whole readings until it's told otherwise, and then keeps its assignment" {
  var sender = Sender.new(4)
  expect sender.send(0, readings).size == 6 + 16
  expect sender.receive([3]) is none
  expect sender.send(1, readings).size == 6 + 3
  expect sender.send(2, readings).size == 6 + 3
}

test "a request is answered as often as it's made" {
  var sender = Sender.new(4)
  _ = sender.send(7, readings)
  for _ in 0..2 {
    expect sender.receive([7, 0x33]) is some([7, 0x33, 0b0001_1000])
  }
}

test "a request for a block that the sender doesn't have is refused" {
  var sender = Sender.new(4)
  expect sender.receive([7, 0x33]) fails :wrong_round
  _ = sender.send(8, readings)
  expect sender.receive([7, 0x33]) fails :wrong_round
}

test "noise isn't taken for an assignment" {
  var sender = Sender.new(4)
  _ = sender.send(0, readings)
  expect sender.receive([]) fails :malformed
  expect sender.receive([17]) fails :malformed
  expect sender.receive([3, 3, 3]) fails :malformed
  expect sender.layers == 16
}
