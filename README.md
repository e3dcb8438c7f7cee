# remainders
Slepian-Wolf coding for sensors that read nearly the same thing but can't hear one another. A few send whole readings, and the rest send only their lowest bits and a checksum. The receiver learns which neighbors predict each sensor, decodes them in dependency order, and asks for more layers of bits when a check fails: first one, and then two, four and eight. Before it asks, it tries leaving out each neighbor in turn, so that sound sensors don't pay for one neighbor's wild reading. Layer n is bit n of every reading in a block.

Readings are `i16`s. The package only takes and returns bytes, so the radio and the clock are yours.

## Using it
Add it with `stet add DIR greenhouse/remainders`, where DIR is this folder.

```stet
import greenhouse/remainders { Message, Options, Receiver, Sender }

// These two stand in for the radio. A message that's refused changes nothing, so carry on.
fn uplink(sensor: u32, frame: [u8], edit receiver: Receiver) {
  receiver.receive(sensor, frame) catch e { Log.line("from sensor {sensor}: {e}") }
}

fn downlink(message: Message, edit senders: [Sender], edit receiver: Receiver) {
  answer = senders[message.sensor].receive(message.bytes) catch e {
    Log.line("to sensor {message.sensor}: {e}")
    return
  }

  if answer is some(frame) { uplink(message.sensor, frame, edit receiver) }
}

fn main() {
  var receiver = Receiver.new(sensors: 20, block_size: 64, options: Options { whole_senders: 2 })
  var senders = List.filled_by(20, sensor => Sender.new(u32(sensor)))
  for round in 0..3 {
    var sent = 0
    for edit sender in senders {
      readings = List.filled_by(64, i => i16(2000 + Int(sender.sensor) + (round + i * i) % 97))
      frame = sender.send(u32(round), readings)
      sent += frame.size
      uplink(sender.sensor, frame, edit receiver)
    }

    // Call decode each time that the frames you expect have arrived or timed out.
    loop {
      requests = receiver.decode()
      if requests.is_empty() { break }
      for request in requests { downlink(request, edit senders, edit receiver) }
    }

    outcome = receiver.finish_round()
    for notice in outcome.notices { downlink(notice, edit senders, edit receiver) }
    Console.print("{outcome.readings.count(block => block is not none)} blocks from {sent} bytes")
  }
}
```
```text
20 blocks from 2680 bytes
20 blocks from 520 bytes
20 blocks from 520 bytes
```

An outcome has each sensor's `readings`, or none if its checksum never passed, the next round's `assignments`, and `notices` for the sensors whose number of layers has to change. `receiver.request_whole(sensor)` asks for every layer of a block at once.

| Option | Default | What it sets |
|-|-|-|
| `whole_senders` | 3 | How many sensors send whole readings. One always does, and so does any that nothing predicts |
| `packet_overhead` | 16 | The bytes that your radio adds to a message, which decide when a spare layer is cheaper than a request |
| `tries` | 5 | How many requests in a row a sensor may leave without a useful answer, in one round |
| `patience` | 32 | For how many calls of `decode` a sensor waits for its neighbors. Less takes less time and more bytes |
| `first_round` | 0 | The number of the first round |

Your link has to say which sensor a frame came from, and carry a whole block, which is 134 bytes for 64 readings. Both ends have to agree on the round's number. src/wire.stet describes the bytes.

## The demo, and what it costs
`stet run demo/main.stet` runs a simulated greenhouse of 300 sensors over a lossy radio. `stet build bench/main.stet -o tmp/bench && tmp/bench 500 64 300` measures 500 sensors with blocks of 64, over 300 rounds. These are its radio bytes for a block, counting both directions and 16 bytes on each message:

| Readings in a block | Raw | Each sensor delta-coding alone | Remainders |
|-:|-:|-:|-:|
| 16 | 48 | 31 | 32 |
| 64 | 144 | 71 | 58 |
| 256 | 528 | 236 | 162 |

So use blocks of well over 16 readings, and a multiple of 8. The figures are averages, and a round in which most sensors have a wild reading costs about twice its raw bytes. It hasn't been tried on a real greenhouse's data. A round of 500 sensors takes about 7 ms on one core of a Xeon with AVX-512, for both ends. Every pair of sensors is compared, so 5,000 take 0.8 s.

## What's proved
proved.stet has the laws that take several calls. The proofs rely on the claims of Stet's library, such as its CRC and its sort, and suppose that memory doesn't run out.

- A sensor is never predicted from one that hasn't been decoded yet.
- Each sensor gets one assignment, after those of its neighbors, so assignments never form a loop.
- A sensor whose block wasn't released is assigned whole readings, and is nobody's neighbor.
- A block is released only if it has the checksum that was received for it, and that checksum is the CRC-32C of the sensor's number, the round's and every reading. The same readings never have the same checksum for another sensor or another round, and nor does a guess with just one wrong reading.
- If `request_whole` and its answer both arrive intact, finishing the round then gives the exact readings, whatever was lost, damaged or guessed before.
- If `tries` is at least 1, and a sensor answers each request of `decode` intact before the next call, its block is released. That holds whatever else arrives or is lost, so a dead or faulty sensor can't cost another its block.
- If those answers and its first frame are all that arrive from that sensor, and that frame was either lost or intact and on time, the block has the checksum of the true readings. If all 16 layers got through, it's exactly those readings.
- Unless its block was damaged, `decode` asks a sensor for the rest of its assignment, or else for one more layer than are held beyond it, up to the last. So if its first frame and its answers are all that arrive from it, each intact and before the next call, it's asked at most four times for layers beyond its assignment, whatever anyone reads.
- If a sensor has two or more decoded neighbors, it isn't asked for more while leaving one of them out gives a guess that passes. That the rest then make a good guess is only tested.
- Whatever comes over the radio, a round's requests come to an end. `decode` asks a sensor at most 17 times for each of its `tries`.
- k layers rebuild a reading whose prediction is off by less than 2^(k-1). That's proved of one reading, and guessing a whole block that way is only tested.
- Nothing that comes over the radio can crash or hang `receive` at either end, `decode` or `finish_round`, with any options and any number of sensors. A message that's refused changes nothing.
- Only a notice changes how many layers a sensor sends. A notice is one byte with no checksum, so noise can pass for one, which costs bytes until the receiver sends another.

A block that's released before its last layer is a guess that passed. A checksum has 32 bits, so about one wrong guess in four billion does. It detects accidents, and is no defense against forgery.

## What's only tested
- That the block is the right one when a sensor's own messages are damaged, delayed, repeated or misdirected, or its answers are lost. The tests' bad radio has up to 300 sensors, and blocks of up to 600 readings.
- That notices give each sensor its assignment, and that lost ones are sent again.
- That `patience` limits the waiting.
- That the neighbors, weights, layers and whole senders are good choices. A bad one costs bytes and time, and its guess still has to pass the checksum.
