# Notes

## Open questions
- **Should a run of misses remember more than its latest 512 readings?** It learns over the same span as any sensor does, so a long still spell wipes out which neighbors matter. With blocks of 64, if half of the sensors swing differently from the rest, one that can't hear comes through seven still rounds. After eight it's missed, and can't be asked for the layers that would teach the receiver again. Keeping the run's first weights for a further guess should help, but a check would then make more than 9 guesses.

## Rules that always hold
These cover blocks that come late as well as those that come on time.

1. However its block is guessed, a sensor is never predicted from one that hasn't been decoded yet.
2. Assignments never form a loop.
3. However it was guessed, a block is released only when its checksum passes.
4. Requesting every layer always recovers the exact readings.
5. A sensor that's dead or faulty never costs me another sensor's readings.
6. Nothing that comes over the radio crashes a sensor or the receiver.
7. A sensor whose first frame and answers all arrive intact is asked at most four times for layers beyond its assignment, whatever anyone reads.
8. One neighbor's wild readings never cost a sensor a request, if its other decoded neighbors predict it.
9. By the time its backlog ends, every sensor's block for every round is accounted for exactly once: returned on time, returned late or reported lost.
10. A round's requests come to an end.
11. Catching up never changes the current round's readings, assignments or notices.
12. A sensor keeps its twin until the receiver accepts a change to it.
13. With no twins named, every message and outcome is as it was before there were twins, except where rule 14, 15 or 16, or a rule below on runs of misses, waiting or patience, changes it.
14. A block is never reported lost if the receiver has its checksum, and its neighbors' decoded blocks of that round predict it within the layers in hand.
15. If a sensor answers, its gone blocks never cost it one that it still keeps.
16. A block that's saved by the guess at the round's end leaves the next assignments and notices just as they'd be if it had been missed.
17. What's on time never depends on the backlog.

## Other rules
- Every sensor sends whole readings in the first round, and after it restarts. The receiver notices a restart in the first round in which it hears that sensor without asking.
- A sensor with no twin is predicted from up to eight neighbors, which are learned from the latest 512 readings and not from where they stand.
- The few whole senders are the first sensor to be decoded, and those with no twin in use that gain least from prediction. The job doesn't rotate to spare their batteries.
- A sensor keeps its assignment until a notice changes it. If a notice is lost, it's sent again after the next round. A sensor that wasn't heard gets none.
- If a sensor's first frame of a round is whole, and comes after `request_whole`, it's sent a notice in any case, since that frame may have been the answer.
- A sensor may be asked for more if its only decoded neighbor is wild, or if two or more are.
- A wild reading is returned exactly as it was read, since it may be a real fire. The receiver learns from it too, since nothing tells it from a real change.
- A sensor that has sent fewer layers than its assignment is asked for all the rest in one request.
- When a check fails with at least the assigned layers in hand, the request is for one more layer than are held beyond the assignment, but never past the last. That's what the spec means by "another layer". Layers that were sent unasked count too.
- A request whose answer is lost is repeated as it was.
- If a checksum fails with all 16 layers in hand, the layers are dropped and the block is asked for whole.
- A sensor has one block in a round. If it sends a second, as it might after a restart, only one is returned, and the second replaces a block that has passed only if all its layers arrive.
- A round's number goes back to 0 after 2^32 - 1.

### Runs of misses
- The guess that saves a block goes by what was known when the run began and by the run's saved blocks, and never by blocks that came late, because of rule 17.
- A guess learns only from the rounds that all of its neighbors were decoded in. One that's itself saved counts as decoded.
- A block that passes from no neighbors at all, as readings near 0 can, ends the run like any other that passes without the last guess.
- When a run ends, its sensor is learned afresh from that round's block.

### Twins
- Loops are judged by the twins as they're named, even those that aren't in use.
- Naming the twin that a sensor already has is accepted, and so is taking away one that it doesn't have.
- A sensor with a twin can still be another's learned neighbor.
- A twin that would have been decoded after its sensor is moved ahead of it, which can change other sensors' neighbors.

### Catching up
- On the benchmark's greenhouse, after eight rounds unheard and with a backlog of 8, a late block of 64 costs at most 85 bytes on average, once the receiver has learned from at least two rounds.
- A sender's backlog goes by the rounds' numbers, even if it skipped some. If it sends an earlier round again, it drops the blocks of later ones.
- A sensor is asked for one missing block at a time.
- Throughout a run of misses, a sensor's missing blocks count as assigned the layers that it was assigned in the run's first round, and have that round's neighbors. Neither saving a block nor recovering one late ends the run.
- A block is guessed only from decoded blocks of its own round, whether they came on time or late. How they predict it is learned from before its run, from the run's earlier saved blocks, and from its other earlier rounds that are still in the backlog.
- Layers that came in a block's own round are kept, and so is the memory of any damage. A frame for a missing block is taken and tried whenever it comes, even unasked. A frame for any other past block is refused as belonging to another round.
- A sensor has its usual tries for missing blocks, counted apart from those for its current block. When they run out, its catching up waits for the next round. Only a useful answer about the block that it was last asked for gives them back.
- A request for more of a missing block waits for neighbors that are catching up on its round, whenever their outages began, though the block is guessed meanwhile. Catching up has the usual `patience` in each round, counted apart from the current block's. Calls that ask for blocks that turn out to be gone use it too.
- A sender whose backlog isn't 0 answers that a block is gone if it's asked for one of the 127 rounds before its latest and doesn't have it. It refuses requests for other rounds that it lacks.
- The receiver stops asking for a block that's gone, which then no longer counts among the sensor's four, even if it passes after all. It refuses that answer as malformed if its checksum is wrong or the block isn't missing.
- A block that passes is late and not lost, even if it's called gone in the same round. A block is missing until it's listed.
