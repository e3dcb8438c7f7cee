# Notes

## Rules that always hold
These cover blocks that come late as well as those that come on time, however they were guessed.

1. A sensor is never predicted from one that hasn't been decoded yet, and assignments never form a loop.
2. A block is released only when its checksum passes.
3. Requesting every layer always recovers the exact readings.
4. A sensor that's dead or faulty never costs another sensor's readings.
5. Nothing that comes over the radio crashes a sensor or the receiver, or keeps a round's requests from coming to an end.
6. A sensor whose first frame and answers all arrive intact is asked at most four times for layers beyond its assignment, whatever anyone reads.
7. One neighbor's wild readings never cost a sensor a request, if its other decoded neighbors predict it.
8. By the time its backlog ends, every sensor's block for every round is accounted for exactly once: returned on time, returned late or reported lost.
9. A block is never reported lost if the receiver has its checksum, and its neighbors' decoded blocks of that round predict it within the layers in hand.
10. If a sensor answers, its gone blocks never cost it one that it still keeps.
11. Neither the backlog nor catching up ever changes a round's on-time readings, assignments or notices.
12. A block that's saved by the guess at the round's end leaves the next assignments and notices just as they'd be if it had been missed.
13. A sensor keeps its twin until the receiver accepts a change to it.

## Other rules
These are the ones that neither SPEC.md nor README.md gives.

### Assignments and notices
- The few whole senders are the first sensor to be decoded, and those with no twin in use that gain least from prediction. The job doesn't rotate to spare their batteries.
- A sensor that restarts sends whole readings. The receiver notices that in the first round in which it hears that sensor without asking.
- If a notice is lost, it's sent again after the next round. A sensor that wasn't heard gets none.
- If a sensor's first frame of a round is whole, and comes after `request_whole`, it's sent a notice in any case, since that frame may have been the answer.

### Blocks and requests
- A wild reading is returned exactly as it was read, since it may be a real fire. The receiver learns from it too, since nothing tells it from a real change.
- A sensor may be asked for more if its only decoded neighbor is wild, or if two or more are.
- The spec's "another layer" means the requests that double. Layers beyond the assignment count toward a request's size even if they were sent unasked, and a request whose answer is lost is repeated as it was.
- A block is damaged if its checksum fails with all 16 layers in hand, and those layers are dropped.
- A sensor has one block in a round. If it sends a second, as it might after a restart, only one is returned, and the second replaces a block that has passed only if all its layers arrive.
- A round's number goes back to 0 after 2^32 - 1.

### Runs of misses
- The guess that saves a block goes by what was known when the run began and by the run's saved blocks. A missing block's guess also goes by the run's earlier rounds that are still in the backlog, even those that came late.
- A guess learns only from the rounds that all of its neighbors were decoded in. One that's itself saved counts as decoded.
- A block that passes from no neighbors at all, as readings near 0 can, ends the run. Recovering a block late doesn't.
- When a run ends, its sensor is learned afresh from that round's block.
- Throughout a run, a sensor's missing blocks count as assigned the layers and neighbors of the run's first round.

### Twins
- Loops are judged by the twins as they're named, even those that aren't in use.
- Naming the twin that a sensor already has is accepted, and so is taking away one that it doesn't have.
- A sensor with a twin can still be another's learned neighbor.
- A twin that would have been decoded after its sensor is moved ahead of it, which can change other sensors' neighbors.

### Catching up
- On the benchmark's greenhouse, after eight rounds unheard and with a backlog of 8, a late block of 64 costs at most 85 bytes on average, once the receiver has learned from at least two rounds.
- A sender's backlog goes by the rounds' numbers, even if it skipped some. If it sends an earlier round again, it drops the blocks of later ones.
- Layers that came in a block's own round are kept, and so is the memory of any damage. A frame for a missing block is taken and tried whenever it comes, even unasked. A frame for any other past block is refused as belonging to another round.
- When a sensor's tries for missing blocks run out, its catching up waits for the next round. Only a useful answer about the block that it was last asked for gives them back.
- A block is still guessed while its request waits for neighbors that are catching up. Calls that ask for blocks that turn out to be gone use the patience for catching up too.
- A sender whose backlog isn't 0 answers that a block is gone if it's asked for one of the 127 rounds before its latest and doesn't have it. It refuses requests for other rounds that it lacks.
- The receiver stops asking for a block that's gone. It refuses that answer as malformed if its checksum is wrong or the block isn't missing.
- A block is missing until it's listed. One that passes is late and not lost, even if it's called gone in the same round, though it then no longer counts among the sensor's `catch_up_blocks`.
