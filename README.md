# remainders
This Stet package saves radio bytes for sensors that read nearly the same thing but can't hear one another, such as hundreds of thermometers in one greenhouse. A few sensors send whole readings. The rest send only the lowest bits of each reading, and a checksum. The receiver works out the other bits from what their neighbors read, and asks for more if the checksum shows that it guessed wrong. This is known as Slepian-Wolf coding.

Nothing is rounded, so you get back the readings that were sent. In a simulated greenhouse of 500 sensors, 64 readings take 57 radio bytes on average, where sending them raw takes 144.

The package only takes and returns bytes, so you supply the radio and the clock.

## Sending and receiving readings
Each sensor has a `Sender`, and your gateway has one `Receiver`. They work in numbered *rounds*. In each round, every sensor sends one *block* of `i16` readings, and the round goes like this:

1. Each sensor calls `send`, and you pass the *frame* that it returns to the receiver's `receive`.
2. You call `decode`, transmit its requests to the sensors, and pass their answers to `receive`. You repeat that until it has no requests.
3. You call `finish_round`, which returns the readings, and transmit its notices to the sensors.

To try it, run these commands, where DIR is this folder. Before the last one, put the program below in src/main.stet.

```sh
stet new gateway tool empty
cd gateway
stet add DIR greenhouse/remainders
stet run src/main.stet
```

```stet
import greenhouse/remainders { Message, Options, Receiver, Sender }

// These two stand in for the radio. A message that's refused changes nothing, so carry on.
fn uplink(sensor: u32, frame: [u8], edit receiver: Receiver) {
  receiver.receive(sensor, frame) catch e { Log.line("from sensor {sensor}: {e}") }
}

fn downlink(message: Message, edit senders: [Sender], edit receiver: Receiver) {
  answer = senders[message.sensor].receive(message.bytes) catch e {
    Log.line("to sensor {message.sensor}: {e}")
    return
  }

  if answer is some(frame) { uplink(message.sensor, frame, edit receiver) }
}

fn main() {
  var receiver = Receiver.new(sensors: 20, block_size: 64, options: Options { whole_senders: 2 })
  var senders = List.filled_by(20, sensor => Sender.new(u32(sensor)))
  for round in 0..3 {
    var sent = 0
    for edit sender in senders {
      readings = List.filled_by(64, i => i16(2000 + Int(sender.sensor) + (round + i * i) % 97))
      frame = sender.send(u32(round), readings)
      sent += frame.size
      uplink(sender.sensor, frame, edit receiver)
    }

    // Call decode each time that the frames you expect have arrived or timed out.
    loop {
      requests = receiver.decode()
      if requests.is_empty() { break }
      for request in requests { downlink(request, edit senders, edit receiver) }
    }

    outcome = receiver.finish_round()
    for notice in outcome.notices { downlink(notice, edit senders, edit receiver) }
    Console.print("{outcome.readings.count(block => block is not none)} blocks from {sent} bytes")
  }
}
```

It prints:

```text
20 blocks from 2680 bytes
20 blocks from 520 bytes
20 blocks from 520 bytes
```

Every sensor sends whole readings in the first round, since the receiver knows nothing yet. After each round, the receiver gives each sensor an *assignment*. That lists up to eight *neighbors* to predict it from, which are learned from the latest 512 readings and not from where the sensors stand. It also says how many *layers* the sensor sends, where layer n is bit n of every reading in a block. Here, 18 of the 20 sensors need only one of the 16 layers.

The receiver decodes each sensor after its neighbors. It *checks* a block by guessing the readings and comparing their checksum with the sensor's, and *releases* the block if they match. If they don't, it tries leaving out each neighbor in turn, in case one of them had a wild reading. Only then does it ask for more layers: first one, and then two, four and eight. You can also ask for every layer of the current block at once, with `receiver.request_whole(sensor)`.

The outcome of `finish_round` has each sensor's `readings`, or none if its checksum never passed. It also has the next round's `assignments`, and `notices` for the sensors whose number of layers has to change. Its `late` and `lost` account for the blocks that weren't on time.

Your link has to say which sensor a frame came from, and carry a whole block, which is 134 bytes for 64 readings. Both ends have to agree on the round's number. src/wire.stet describes the bytes.

The package does three more things, which each have a section further down:

- If both ends keep a *backlog*, the receiver [catches up](#catching-up-after-an-outage) on the *missing* blocks that an outage cost it, unless their sensors answer that they're *gone*.
- If you know that two probes go together, you can [name one as the other's *twin*](#naming-a-twin), and it's then the only neighbor.
- A sensor that misses a round begins a *run of misses*. If it [can't hear](#a-sensor-that-cant-hear) the receiver, a last guess in each round can still *save* its blocks.

## What's proved
In short, a block is released only if its checksum passes, and asking for every layer always recovers the exact readings. No sensor is predicted from one that hasn't been decoded, and assignments never form a loop. Nothing that comes over the radio can crash either end or keep a round going forever, and every block is accounted for exactly once. The lists below give the exact terms, in which `tries` and the like are the receiver's [options](#options).

`stet prove` checks the proofs, and proved.stet has the laws that take several calls. The proofs rely on the claims of Stet's library, such as its CRC and its sort, and suppose that memory doesn't run out.

### Right readings
- A block is released, on time or late, only if it has the checksum that was received for it. That's the CRC-32C of the sensor's number, the round's and every reading.
- The checksum always differs if just the sensor is wrong, or just the round, or just one reading.
- If `request_whole` and its answer both arrive intact, finishing the round then gives the exact readings, whatever was lost, damaged or guessed before. So does a request for every layer of a missing block that its sender still keeps, though only `decode` makes those.
- If `tries` is at least 1, a sensor's block is released on time as long as it answers each request for it intact, before the next call of `decode`. That holds whatever else arrives or is lost, so a dead or faulty sensor can't cost another its current block.
- Suppose too that the sensor's first frame was either lost, or intact and on time, and that nothing else came from it about that round. Then the block has the checksum of the true readings. If all 16 layers got through, it's exactly those readings.
- k layers rebuild a reading whose prediction is off by less than 2^(k-1). That's proved of one reading, and guessing a whole block that way is only tested.
- A check makes at most 9 guesses. The totals for a round and for a backlog are worked out from that by hand.

### Neighbors and twins
- A sensor is never predicted from one that hasn't been decoded yet. A missing block is guessed only from decoded blocks of its own round.
- Each sensor gets one assignment, after those of its neighbors, so assignments never form a loop.
- After a round, a sensor is in a run of misses just if its block was missed or saved. It's then assigned whole readings, and is nobody's neighbor.
- A new receiver knows of no twins, and a sensor keeps its twin until `set_twin` accepts a change to it. A change that's accepted affects nothing else, not even the current round's assignments.
- `set_twin` refuses just when a sensor doesn't exist or the change would make a loop, and then nothing changes.
- A sensor whose twin isn't in a run of misses lists only that twin, or else sends whole readings and lists nobody. If neither is in one, it gets the layers that the planner finds cheapest with that twin, so it isn't picked as one of the `whole_senders`.
- A sensor with two or more decoded neighbors isn't asked for more if leaving one of them out gives a guess that passes. That holds for a missing block too.

### Requests and the radio
- A request is for the rest of the sensor's assignment, or else for one more layer than are held beyond it, up to the last. That holds for a missing block too. A damaged block is asked for whole.
- A sensor is asked at most four times for layers of its current block beyond its assignment, whatever anyone reads. That supposes that its first frame and its answers each arrive intact before the next call of `decode`, and that nothing else comes from it about that round.
- Whatever comes over the radio, a round's requests come to an end. A sensor gets at most 17 × `tries` for its current block. For missing ones it gets at most `catch_up_blocks` times that, plus 17 × `tries` for each that's taken as gone in that round, of which there are at most `backlog`. With no backlog, it's asked only for its current block.
- A call of `decode` uses the current round's `patience` only if it asks for a current block, and that for catching up only if it asks for a missing one.
- Nothing that comes over the radio can crash or hang `receive` at either end, `decode` or `finish_round`, with any options and any number of sensors. A message that's refused changes nothing.
- A message that names another round changes nothing in the current one. It names its round modulo 256, so a frame that's 256 rounds old counts as a damaged one for this round.
- Only a notice changes how many layers a sensor sends. A notice is one byte with no checksum, so noise can pass for one, which costs bytes until the receiver sends another.

### Catching up
- Whatever comes over the radio, by the time its backlog ends each block is returned on time, returned late or reported lost, exactly once.
- `finish_round` lists each missing block that has already passed or been taken as gone. It reports one lost only if no guess has passed, and it's gone or at the end of its backlog. That it's guessed from its decoded neighbors first is only tested.
- A sender keeps a block for just as many rounds as its backlog.
- A batch with a request for the current round has none for missing blocks. A sensor is asked for those only once its current block is released.
- `decode` doesn't run out of requests while such a sensor has a missing block to ask for, a try left, and room to start on another block.

## What's only tested
`stet test --scripts` runs the tests. They show that the following hold in the cases that they try, but none of it is proved.

- A block is the right one even when its sensor's own messages are damaged, delayed, repeated or misdirected, or its answers are lost. The tests' bad radio has up to 300 sensors, and blocks of up to 600 readings.
- The neighbors in a guess are the ones that the assignment lists, such as a twin.
- The neighbors, weights, layers and whole senders are good choices. A bad one costs bytes and time, and its guess still has to pass the checksum.
- Notices give each sensor its assignment, and lost ones are sent again.
- `patience` limits the waiting.
- A dead or faulty sensor can't stop another's catching up.
- A late block that was guessed is the right one, and a sensor that answers gets its missing blocks back.
- Missing blocks are asked for one at a time, oldest first, at most `catch_up_blocks` in a round and from the right assignment, and the lists of late and lost blocks are in order.
- A sensor gets all of its `tries` and `catch_up_blocks` in each round, and finishes the last block that it starts.
- A request for more of a missing block waits for neighbors that are catching up on its round, whenever their outages began.
- `Sender.new` keeps the backlog that you give it. A block is called gone, and taken as gone, only when it should be, and a sensor's gone blocks never cost it one that it still keeps.
- Each round's requests, readings, assignments and notices are those of a receiver with no backlog that hears the same.
- A block that was heard is neither missed nor lost while its decoded neighbors predict it, even if its sensor can't hear.
- A saved block leaves every assignment and notice as it would be after a miss, and a sensor that can't hear is followed as it drifts, while its neighbors come and go.
- A twin that isn't in use changes no assignment, and twins make no difference to a receiver that has none named. The whole senders are made up from the other sensors.
- A missing block is guessed from its sensor's twin, and a sensor that moves just as its twin does needs no more layers.

## Limits
- **A wrong guess can pass.** A block that's released before its last layer is a guess, and about one wrong guess in four billion has the right 32-bit checksum. [The last section](#how-many-guesses-a-block-gets) counts how many guesses a block can get.
- **Anything that sends under a sensor's number is believed,** including its answer that a block is gone. The checksum detects accidents on the way, and is no defense against forgery or a spare probe with the same number. A second whole frame replaces a block that has passed, and a false "gone" loses a block for good.
- **No call confirms a late block,** since `request_whole` covers only the current round.
- **Nothing tells you whether the answer to `request_whole` was intact.** If the block had already passed and the answer's layers are damaged, it isn't refused or asked for again, and you get the earlier guess.
- **A block of the wrong size can never pass,** and `send` can't refuse it. It holds up its sensor's later missing blocks until its backlog ends, so those can be lost too.
- **A sensor that can't hear still misses a block whose layers are too few.** It also misses its blocks if its run began with no neighbors, as it does when the receiver is new.
- **A run of misses remembers only its latest 512 readings,** and only saved blocks teach it how to save more. So a sensor that can't hear can be missed until it hears again, if it drifts beyond its layers while its blocks are missed, or if the air is still for 512 readings and its neighbors then move unalike. With blocks of 64, it comes through seven still rounds, but not eight.
- **The saving depends on the readings.** Blocks of 16 cost as much as each sensor delta-coding alone, and wild readings take most of the saving. The package hasn't been tried on a real greenhouse's data.

## Options
`Receiver.new` takes these in its `Options`.

| Option | Default | What it sets |
|-|-|-|
| `whole_senders` | 3 | How many sensors send whole readings. One always does, and so does any that nothing predicts. Those with a twin aren't picked or counted |
| `packet_overhead` | 16 | The bytes that your radio adds to a message, which decide when a spare layer is cheaper than a request |
| `tries` | 5 | How many requests in a row a sensor may leave without a useful answer, in one round. Those for missing blocks are counted apart |
| `patience` | 32 | For how many calls of `decode` a sensor waits for its neighbors. Less takes less time and more bytes. The calls that catch up are counted apart, and those that ask for nothing aren't counted |
| `first_round` | 0 | The number of the first round |
| `backlog` | 0 | For how many rounds after its own a block can be recovered, up to 127 |
| `catch_up_blocks` | 4 | How many different missing blocks a sensor may be asked for in a round. One that it calls gone doesn't count |

## Catching up after an outage
Give both ends a backlog, as in `Options { backlog: 8 }` and `Sender.new(sensor, backlog: 8)`. The example's loop stays the same. A block that isn't released in its own round is *missing*, and can be recovered in that many rounds after it. Once the current round needs nothing more, `decode` asks each sensor whose current block is released for its missing ones, oldest first. They travel as remainders too. A sender that no longer has one, as after a restart, answers that it's gone. That takes an exchange and 40 bytes, but none of the round's `catch_up_blocks`, so a receiver whose backlog is longer than its senders' recovers just as much, in the same rounds.

Each block is accounted for exactly once, in one of three parts of an outcome:

| Part | What it has |
|-|-|
| `readings` | The blocks that were on time |
| `late` | The `sensor`, `round` and `readings` of each missing block that passed in this round |
| `lost` | The `sensor` and `round` of each hole that will never fill, since the block is gone or its backlog has ended. With no backlog, that's in its own round |

Both lists go by round, oldest first, and then by sensor.

### After the gateway reboots
A new receiver knows only of the rounds that it has finished. So start it at the oldest round that your log hasn't fully accounted for, and finish each round up to the present without hearing or asking anything:

```stet
// `now` is the round that the sensors will send next.
fn after_reboot(oldest_unlogged: u32, now: u32) -> Receiver {
  options = Options { whole_senders: 2, backlog: 8, first_round: oldest_unlogged }
  var receiver = Receiver.new(sensors: 20, block_size: 64, options)
  while receiver.round != now {
    for block in receiver.finish_round().lost {
      Console.print("sensor {block.sensor}'s block of round {block.round} is lost")
    }
  }

  receiver
}
```

Then carry on as usual. It takes every block of those rounds as missing, so ignore any that it lists as late or lost and that your log already has. It hasn't learned anything yet, so it asks for them whole. It knows of no twins either, so name those again.

## Naming a twin
Two probes by a door both drop five degrees when it opens, and the receiver may have learned nothing of that. Name one as the other's *twin*, and the other is predicted from it alone:

```stet
fn pair_door_probes(edit receiver: Receiver) {
  // Sensor 5 is predicted from sensor 6. Name a pair one way only, since one has to be decoded first.
  receiver.set_twin(5, 6) catch e { Log.line("sensor 5's twin is unchanged: {e}") }
}

fn unpair_door_probes(edit receiver: Receiver) {
  receiver.set_twin(5, none) catch e { Log.line("sensor 5's twin is unchanged: {e}") }
}
```

If both drop in the first example's greenhouse, sensor 5 then gets no request, where it would get four. Sensor 6 still pays for the surprise.

You can call `set_twin` at any time. A change first counts in the assignments that end the current round, and lasts until it's changed again. A sensor has at most one twin, so naming another replaces it. Several sensors may share a twin, and a twin may have one of its own.

- The sensor's assignment lists its twin as its only neighbor, with as many layers as are cheapest. If that's all 16, it sends whole readings and lists no neighbor.
- It isn't picked as one of the `whole_senders`, even if the other sensors don't go round.
- While it or its twin is in a run of misses, it's assigned as if it had no twin.
- Throughout a run of misses its blocks are guessed from the twin, if the run's first round listed it.

A change that's refused changes nothing, and fails with a `TwinRefusal`:

| Reason | When |
|-|-|
| `unknown_sensor` | The sensor doesn't exist, even if it's to have no twin |
| `unknown_twin` | The twin doesn't exist |
| `own_twin` | They're the same sensor |
| `forms_loop` | Going from the twin to its twin, and so on, leads back to the sensor. To turn a pair around, take the old twin away first |

How far a sensor follows its twin is learned, and its layers are chosen by that. If that guess fails, it's also guessed as following its twin one for one, at the difference that they've lately kept. So their first drop is predicted even if each has shown only its own noise, as long as the layers in hand cover the noise of both.

## A sensor that can't hear
A sensor that misses a round begins a *run of misses*. Throughout it, the sensor is assigned whole readings, is asked for the rest of them if it sends fewer layers, and is nobody's neighbor, even as a twin. One that can't hear never sends the rest. So before a round ends without its block, `finish_round` guesses it from the layers in hand, and the decoded ones among the neighbors that it had in the run's first round. If that passes, the block is *saved*, and is on time. It needs no backlog.

A saved block doesn't end the run, and leaves the next assignments and notices as they'd be if it had been missed. The receiver learns from it how those neighbors predict the sensor, so it follows one that drifts, even while some of them are dead or away. The run ends when a current block passes without that last guess, as when the sensor hears again. Until then, the five requests and the notice that it doesn't hear cost 107 bytes a round.

In the first example's greenhouse, a sensor that can't hear misses only the blocks whose frames are lost or that read something unforeseen. In the benchmark's greenhouse, 20 sensors that lost a frame and then heard nothing got 1,809 of their next 1,980 blocks through, with a backlog or without. Two of them had 126 of the 171 misses. `stet build bench/deaf.stet -o tmp/deaf && tmp/deaf 500 64` counts the blocks.

## What it costs
`stet run demo/main.stet` runs a simulated greenhouse of 300 sensors over a lossy radio. The benchmark, `stet build bench/main.stet -o tmp/bench && tmp/bench 500 64 300`, measures 500 sensors with blocks of 64, over 300 rounds. These are its radio bytes for a block, counting both directions and 16 bytes on each message:

| Readings in a block | Raw | Each sensor delta-coding alone | Remainders |
|-:|-:|-:|-:|
| 16 | 48 | 31 | 31 |
| 64 | 144 | 71 | 57 |
| 256 | 528 | 236 | 159 |

So use blocks of well over 16 readings, and a multiple of 8. The figures are averages. A round of 500 sensors takes about 11 ms on one core of a Xeon with AVX-512, for both ends. Every pair of sensors is compared, so 5,000 take 1 s.

A fourth argument, as in `tmp/bench 500 64 300 2`, puts one wild reading of 85 degrees in that percentage of the blocks. A block of 64 then costs:

| Blocks with a wild reading | Raw | Each sensor delta-coding alone | Remainders |
|-:|-:|-:|-:|
| 2% | 144 | 72 | 70 |
| All | 144 | 130 | 135 |

So wild readings still take most of the saving. Their own sensor is asked for nearly every layer, and is harder to predict until they've left its latest 512 readings. When every block has one, sensors are assigned enough layers for it. If that starts without warning, its first round costs 309 bytes a block.

### What a backlog costs
`stet build bench/outages.stet -o tmp/outages && tmp/outages 500 64 8` gives the same 500 sensors ten outages, each of eight rounds with nobody heard. **A late block of 64 then costs 73 radio bytes** on average, where asking for it whole costs 168. It can cost more if the outage outlasts the backlog. Catching up takes two rounds of about 24 exchanges each, and about 0.1 s of one core. That needs a receiver that has had time to learn. If the outage follows its first two rounds a late block costs 75, and if it follows just one, 106.

| Memory for | Each sensor | 500 sensors with blocks of 64 |
|-|-|-|
| A sender's backlog | 2 bytes for each reading and about 30 more, in each round | 1.4 KB in each sensor for 8 rounds, and 19 to 20 KB for 127 |
| The receiver's backlog, outage or not | 4 bytes for each reading and about 100 more, in each round | 1.4 MB for 8 rounds, and 22 MB for 127 |
| Each run of misses, even with no backlog | Up to about 10 KB, for what it and its neighbors last read | 5 MB when nobody is heard |
| What a run learns from its saved blocks | Up to about 12 KB more, however long it lasts. Blocks of 16 take twice that, and smaller ones more | 0.25 MB for 20 sensors that can't hear, and 6 MB for all |

A run's memory is freed when the run is over and its blocks are all accounted for. So a sensor that begins a new run every other round, and never catches up, has one for every two rounds of the backlog. With no backlog, it has at most one. A missing block also keeps what its run had learned by then, which adds up to about 2 KB for each round of the backlog in a run that has both saved blocks and missing ones.

### What a twin costs
**If only the twin reads wildly, its sensor pays too,** since it has no other neighbor to fall back on. It's asked up to four times, for up to all 16 layers, and its block is still returned on time. It's then assigned more layers until the wild reading has left the twin's latest 512. In the first example's greenhouse, one reading of 85 degrees at the twin takes its sensor's block from 30 radio bytes to 294, and the next eight to 86 each, plus two notices. With no twin, it stays at 30. A round in which the twin is silent can cost the four requests too.

One neighbor also predicts less well than eight. Giving every second sensor in the benchmark the next one as its twin takes the average block from 57 bytes to 62. So name only the pairs that the receiver can't find by itself.

## How many guesses a block gets
Each guess is another chance for a wrong block to pass its checksum. A check makes up to 9 guesses: one from all the decoded neighbors, and one without each of them. A sensor with a twin gets 2: the learned one, and the one that follows its twin one for one. In a run of misses, when some neighbors are back from an absence, a guess from the rest comes first. With eight decoded neighbors it replaces the one from all of them, so there are still at most 9. With the default options, these are the most different guesses that one block can get in a round:

| The sensor | Guesses | A wrong block passes at most once in about |
|-|-:|-:|
| Sends its assigned layers and answers on time, so it's checked up to four times | 36 | 120 million |
| Sends its assigned layers, but messages are lost or late | 64 | 67 million |
| Sends any number of layers, and messages are lost or late | 163 | 26 million |

A block that's waiting for an answer is checked again as its neighbors are decoded, which can make 37 different guesses from the same layers. Each further number of layers adds 9, and there are 15 at most. A sensor in a run of misses stays within the last row, with at most 24: one from no neighbors for each number of layers, and a check as the round ends. The table supposes that no frame is damaged, and that no sensor sends a second block. Otherwise there's no fixed limit, since each frame from the sensor or a neighbor can bring 9 more.

A missing block gets more guesses after its own round. It's checked when a frame comes for it, when a neighbor's block of its round is decoded, before each request for more of it, and before it's reported lost. In the benchmark's outage a late block got 1.5 different guesses on average, and at most 15. With the default options, and a sensor that sends its assigned layers, these are the most that a backlog can add:

| While it catches up | Further guesses | With its own round's 64, a wrong block passes at most once in about |
|-|-:|-:|
| Its answers come on time | 171 | 18 million |
| Messages are lost, with a backlog of 8 | 675 | 5 million |
| Messages are lost, with a backlog of 127 | 6,030 | 700,000 |

Each round of backlog adds 45, for its five tries. A frame that's repeated can add 9, and with damaged ones there's again no fixed limit.
