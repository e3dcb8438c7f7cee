# Notes

## Open questions
- **How sure must a released block be?** No short checksum can tell every wrong guess from the right one. This one has 32 bits, so about one wrong guess in four billion passes. Only a block that's sent whole involves no guess.
- **How wide is a reading?** The spec doesn't say. It's a signed 16-bit number, which holds ±327 degrees in hundredths.

## Rules that always hold
1. A sensor is never predicted from one that hasn't been decoded yet.
2. Assignments never form a loop.
3. A block is released only when its checksum passes.
4. Requesting every layer always recovers the exact readings.
5. A sensor that's dead or faulty never costs me another sensor's readings.
6. Nothing that comes over the radio crashes a sensor or the receiver.
