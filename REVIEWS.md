# Reviews

## 2027-01-08, at 7e49506
Two bugs were found. No wrong readings were seen, and no panic.

The cases use README.md's greenhouse unless they say otherwise: 20 sensors, blocks of 64, two whole senders, and 2000 + s + (r + i × i) mod 97 as reading i of sensor s in round r. A sensor that "drops" reads 500 less in readings 32 to 63. One that's "out of range" goes on sending, but nothing arrives in either direction.

### 1. When outages start in different rounds, a missing block doesn't wait for its neighbor, and can be lost
**Needless requests.** Both ends have a backlog of 8. Sensor 5's twin is 6, and both drop in round 3. Sensor 5 is out of range in rounds 2 and 3, and sensor 6 only in round 3.
- Right: round 4 asks sensor 5 only for layer 0 of its block of round 3, and sensor 5 costs 282 bytes in that round. NOTES.md says that a request for more of a missing block waits for neighbors that are catching up on its round. That's what happens if sensor 6 is out of range in round 2 as well.
- Seen: sensor 5 is also asked for layer 1, layers 2 to 3 and layers 4 to 7, in the same batches as sensor 6's requests for that round. It costs 446 bytes.

**A lost block.** Both ends have a backlog of 1. Sensor 4's twin is 5, 5's is 6, and nobody drops. Sensor 4 is out of range in rounds 2, 3 and 5, sensor 5 in rounds 3 and 5, and sensor 6 in round 4. In round 4, the first frames of sensors 4 and 5 arrive, and nothing reaches either of them.
- Right: round 5 lists the blocks of round 4 from sensors 4, 5 and 6 as late. The receiver has sensor 4's layer 0 and checksum, and its twin's block, which predicts it exactly. README.md says that a missing block is checked when a neighbor's block of its round is decoded. That's what happens if sensors 4 and 5 are in range in rounds 2 and 3.
- Seen: those of sensors 5 and 6 are late, and **sensor 4's is reported lost**.

The loss needs the last round of a block's backlog, so it should be rare. On the benchmark's greenhouse with no twins, outages that started in different rounds cost 74 to 75 bytes a late block, against 73, and lost nothing.

### 2. Twins that have moved together often don't predict their first drop, though README.md says that they do
Sensor 5's twin is 6. Every sensor reads 2000 + s + (r + i × i) mod 11, plus its own random noise from -1 to 1, so what they share is much larger than the noise. Both drop in round 10.
- Right: sensor 5 gets no request. README.md says, "If the two have moved together, or not at all, their first drop is predicted." It and NOTES.md except only probes that have shown nothing but their own noise.
- Seen: sensor 5 was asked for more with 40 of 40 seeds, 98 times in all. With mod 23 that was 35 of 40, with mod 47 it was 11, and with mod 97, or with no noise, none. In the demo's greenhouse of 20 sensors (seeds 0 to 39) it was 36 of 40, with 90 requests, against 39 and 117 with no twin.

The blocks were exact and on time, so this costs bytes, and most of what a twin is named for.

### For the owner to decide
- **The open question in NOTES.md is the ticket's own example, and is wider than it says.** After ten rounds of noise of up to 1, 2 or 5, the door cost sensor 5 the same three requests and the same bytes with a twin as without. Bug 2 has the rest.
- **Anything that sends under a sensor's number is believed.** README.md says that the checksum is no defense against forgery, but an accident will do, such as a spare probe with the same number and round. A second whole frame replaced a block that had passed, with no refusal and nothing listed as lost. A second sender's "gone" had a missing block reported lost for good.
- **A late block can't be confirmed.** `request_whole` covers only the current round, and no call asks for every layer of a missing block. Those get the most guesses: by README.md's table, a wrong one may pass as often as once in 700,000.

### What else was tried
- 1,500 random runs of 330 rounds, with up to 14 sensors, blocks of 1 to 513, backlogs of 0 to 127 and rounds that pass 2^32. They had outages of up to 130 rounds, restarts, extreme readings and changing twins. Messages were lost, repeated, flipped, cut short, misdirected and delayed by up to 256 rounds. Each of 3.6 million blocks that came due was exact or lost, once, by the end of its backlog.
- A gateway that's down for 2 to 300 rounds, with backlogs of 8 and 127. Just the blocks beyond the backlog were lost.
- The benchmarks, whose main figures match README.md's. Also 0, 1 and 5,000 sensors, blocks of up to 100,000, outages of 127 rounds for 500 sensors, and a radio that loses up to 30%. Memory and the totals of guesses weren't checked.
- Four deliberate slips in a scratch copy, with which `stet prove` still passed. One sensor's late answer emptied every sensor's allowance for catching up. A round's last allowed missing block was dropped after one request. Guesses for the current round ignored the listed neighbors. `Sender.new` cut its backlog to 1. The committed code has none of these, but README.md shouldn't call them proved.

## 2027-01-08, a second look, at 2c980af
Two more bugs were found. Both are small, and cost only radio bytes. The first review's two are still there, since no code has changed. The cases use its greenhouse and its words.

### 1. A late block can cost far more than the 85 bytes that NOTES.md allows
Take the benchmark's greenhouse (500 sensors, blocks of 64, seed 1), with a backlog of 2 at both ends. After 20 ordinary rounds, nobody is heard for eight.
- Right: a late block costs at most 85 bytes on average. NOTES.md says so of any receiver that has learned from at least two rounds, and the ticket for catching up asked it of this very outage, without naming a backlog.
- Seen: **128 bytes, and 154 with a backlog of 1.** With a backlog of 8 it's 73. Asking for the block whole costs 168.

It isn't one unlucky outage. These are the costs when it starts in each of rounds 20 to 39:

| Backlog | Rounds unheard | Average | Outages over 85 |
|-:|-:|-:|-:|
| 1 | 8 | 108 | 15 of 20 |
| 2 | 8 | 94 | 13 of 20 |
| 8 | 8 | 73 | 0 of 20 |
| 8 | 40 | 82 | 7 of 20 |

So it shows when an outage outlasts the backlog. If the limit isn't meant for those, NOTES.md and README.md should say so. It can also be missed with a backlog of 8 and eight rounds unheard, straight after the first two rounds: seeds 10 and 20 cost 87 and 92, and the other 18 of seeds 1 to 20 were within it.

### 2. Calls that catch up use up the current round's patience
Both ends have a backlog of 8, and `patience` is 9. Sensor 5's twin is 6, and both drop in round 6. Sensor 9 was out of range in rounds 2 to 5. In round 6, nothing arrives from sensors 5 and 6 during five calls of `decode`. Four more calls catch up on sensor 9, and then the first frames of 5 and 6 arrive.
- Right: sensor 5 waits for its twin, and gets no further request. README.md says of `patience` that "the calls that catch up are counted apart", so four are left. That's what happens if sensor 9 has nothing to catch up on, and the frames come after the fifth call.
- Seen: sensor 5 is asked for layer 1, layers 2 to 3, layers 4 to 7 and layers 8 to 15. The same happens with the default patience, after 28 calls that catch up.

It takes a frame that arrives after catching up has begun, so it should be rare.

### For the owner to decide
These all follow the written rules, but each loses readings or could mislead.
- **A sensor that can send but can't hear loses every block after its first miss.** With no backlog, nothing reaches sensor 5 from round 10 on. All of its next 100 blocks are on time. If just its frame of round 10 is lost as well, all 100 are lost, though 99 arrive intact and its neighbors predict them. It's assigned whole readings and no neighbors, and never hears of that. With a backlog of 1, the same frames come back a round late. On the benchmark's greenhouse with no backlog, a gateway that stops transmitting in round 20 gets 150 of the 500 blocks in round 27.
- **A receiver with a longer backlog than its senders can recover less.** The senders keep 8 rounds, and sensor 5 is out of range in rounds 2 to 41. With a backlog of 8, the receiver recovers rounds 34 to 41. With 127 it recovers none, since it works through the older ones that are gone, four in a round, while the sensor drops the rest. README.md doesn't say that the two should match.
- **Nothing tells the caller whether `request_whole` confirmed a block.** With readings made so that a wrong guess passes, an answer with one bit flipped was accepted without a refusal. `decode` asked for nothing more, and the wrong guess was returned. By chance that's as rare as README.md's table says, but it's just the case that one would call `request_whole` to catch.
- **A block that can never pass holds up its sensor's later ones.** With a backlog of 8, sensor 5 sends 60 readings in round 2, as one that starts late might, and `send` can't refuse that. It's out of range in rounds 3 and 11. Rounds 4 to 10 each ask five times for round 2 whole, which doubles their bytes, and never for round 3. That sound block is then lost too.

### What else was tried
- The memory figures, on 2,000 sensors. For 500, the receiver's backlog of 127 comes to 22 MB and an outage to 5 MB, as README.md says. A sender's backlog of 127 took 19 KB, against its 16.
- The totals of guesses, by hand. 36, 64 and 163 are right. Those for a backlog look high enough, but weren't counted in a run.
- README.md's samples, in a new project after `stet add`. They compile, and the first prints what it should.
- One change at a time on 200 sensors: `patience` of 0 to 1,000, `whole_senders` of 0 to 1,000, `packet_overhead` of 0 to 65,535, and blocks of 255 to 2,048. Also readings that are negative, mirrored, coarse or duplicated, sensors that are stuck or random, and sensors numbered backward. Every block was exact. Readings that wrap past 32,767 cost 139 bytes a block, against 57.
- Repeated outages, outages of some of the sensors, and a twin whose first frame is lost, which costs its sensor one request.
- The slowest round seen took 3 s, for 500 sensors with a backlog of 127, in a run in which none could hear for 127 rounds.
