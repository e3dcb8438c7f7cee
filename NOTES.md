# Notes

## Open questions
- **Should the receiver learn from a wild reading?** It does now, so that sensor looks hard to predict for its next 512 readings, and may be given a whole sender's job. With one in 2% of the blocks, a block costs only a little less than delta-coding. Leaving wild readings out of what's learned should save more, but it needs a rule for telling them from a real change.

## Rules that always hold
1. However its block is guessed, a sensor is never predicted from one that hasn't been decoded yet.
2. Assignments never form a loop.
3. However it was guessed, a block is released only when its checksum passes.
4. Requesting every layer always recovers the exact readings.
5. A sensor that's dead or faulty never costs me another sensor's readings.
6. Nothing that comes over the radio crashes a sensor or the receiver.
7. A sensor whose first frame and answers all arrive intact is asked at most four times for layers beyond its assignment, whatever anyone reads.
8. One neighbor's wild readings never cost a sensor a request, if its other decoded neighbors predict it.

## Other rules
- Every sensor sends whole readings in the first round, and after it restarts. The receiver notices a restart in the first round in which it hears that sensor without asking.
- A sensor is predicted from up to eight neighbors, which are learned from the latest 512 readings and not from where they stand.
- The few whole senders are the first sensor to be decoded, and those that gain least from prediction. The job doesn't rotate to spare their batteries.
- A sensor whose block wasn't released is assigned whole readings for the next round, and is nobody's neighbor in it.
- A sensor keeps its assignment until a notice changes it. If a notice is lost, it's sent again after the next round. A sensor that wasn't heard gets none.
- If a sensor's first frame of a round is whole, and comes after `request_whole`, it's sent a notice in any case, since that frame may have been the answer.
- A sensor may be asked for more if its only decoded neighbor is wild, or if two or more are.
- A wild reading is returned exactly as it was read, since it may be a real fire.
- A sensor that has sent fewer layers than its assignment is asked for all the rest in one request.
- When a check fails with at least the assigned layers in hand, the request is for one more layer than are held beyond the assignment, but never past the last. That's what the spec means by "another layer". Layers that were sent unasked count too.
- A request whose answer is lost is repeated as it was.
- If a checksum fails with all 16 layers in hand, the layers are dropped and the block is asked for whole.
- A sensor has one block in a round. If it sends a second, as it might after a restart, only one is returned, and the second replaces a block that has passed only if all its layers arrive.
- A sender keeps only its latest block, so a block can't be recovered once its round is finished.
- A round's number goes back to 0 after 2^32 - 1.
