// What a test has seen go in and out of the receiver, for checks that span several calls.
import remainders { Assignment, Message, Round }
import ./radio { age_of }

pub data Logbook {
  // The sensors that have been heard in this round.
  heard: Set<u32> = Set(),

  // This round's batches of requests for missing blocks, and the blocks that were taken as gone in
  // it, as a sensor and how many rounds ago.
  late_batches: List<List<Message>> = [],
  gone: List<(u32, Int)> = [],

  // Each block's neighbors, by its round and sensor. A run of misses has those of its first round.
  neighbors: Map<(Round, u32), List<u32>> = Map(),
}

// Notes a frame that the receiver has accepted, or an answer that a block is gone.
pub fn Logbook.note_frame(edit self, sensor: u32, bytes: [u8], round: Round) {
  age = age_of(bytes, round)
  if age == 0 { @heard.add(sensor) }
  if bytes[1] == 0xf0 { @gone.push((sensor, age)) }
}

pub fn Logbook.note_requests(edit self, batch: [Message], round: Round) {
  if batch.any(request => age_of(request.bytes, round) > 0) { @late_batches.push(batch) }
}

// Ends a round, and notes the neighbors of the next one's blocks.
pub fn Logbook.turn_page(edit self, round: Round, assignments: [Assignment], is_in_run: [Bool]) {
  (@heard, @late_batches, @gone) = (Set(), [], [])
  for planned in assignments {
    @neighbors[(round +% 1, planned.sensor)] = if is_in_run[planned.sensor] {
      @neighbors_of(round, planned.sensor)
    } else {
      planned.neighbors
    }
  }
}

pub fn Logbook.neighbors_of(self, round: Round, sensor: u32) -> List<u32> {
  @neighbors.get((round, sensor)) else []
}

// Returns how many rounds old each missing block was that a sensor was asked for, in order.
pub fn Logbook.ages_asked_of(self, sensor: u32, round: Round) -> List<Int> {
  asked = @late_batches.flat_map(batch => batch).filter(request => request.sensor == sensor)
  asked.map(request => age_of(request.bytes, round))
}
