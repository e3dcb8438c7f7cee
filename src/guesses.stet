// The guesses that make up a check of a block. The first is from all of its decoded neighbors, and
// if that fails, the check falls back on one more for each of them.

import ./history { History }
import ./inbox { Inbox, is_decoded }
import ./layers { LayerCount }
import ./predictor { Predictor, max_neighbors }
import ./wire { SensorId }

// Each guess is another chance for a wrong block to pass, so no check makes more than this.
pub const max_guesses = max_neighbors + 1

// The guess that a check falls back on for a neighbor.
type Fallback =
  // A learned neighbor's wild readings spoil a guess, so go by the others alone.
  | leave_out

  // Noise drags a twin's weight toward 0, and hides how far the sensor follows a large move. So
  // follow it one for one.
  | follow

// Whom a sensor's blocks are guessed from, with the likest first.
pub type Sources { pub readonly neighbors: List<SensorId>, fallback: Fallback }
  where neighbors.size <= max_neighbors
  claim @fallback is :leave_out or @neighbors.size <= 1

pub fn Sources.learned(take neighbors: List<SensorId>) -> Sources {
  require neighbors.size <= max_neighbors

  Sources { neighbors, fallback: :leave_out }
}

pub fn Sources.twin(twin: SensorId) -> Sources { Sources { neighbors: [twin], fallback: :follow } }

// Returns the sources for a greenhouse that has only `count` of these neighbors, numbered from 1.
pub fn Sources.renumbered(self, count: Size) -> Sources {
  proved require count <= @neighbors.size
  claim result.neighbors.size == count and every i, number in result.neighbors { number == i + 1 }

  Sources { ..self, neighbors: List.filled_by(count, i => u32(i + 1)) }
}

// Returns the neighbors that a guess may use now, with the likest first.
pub fn Sources.decoded(self, inboxes: [Inbox], except: SensorId? = none) -> List<SensorId> {
  proved require every neighbor in @neighbors { neighbor < inboxes.size }
  claim result.size <= @neighbors.size
  claim every neighbor in result {
    @neighbors.has(neighbor) and inboxes[neighbor].released is not none and except != neighbor
  }

  claim every neighbor in @neighbors {
    result.has(neighbor) or inboxes[neighbor].released is none or except == neighbor
  }

  @neighbors.filter(neighbor => except != neighbor and inboxes[neighbor].released is not none)
}

pub fn Sources.decoded_count(self, inboxes: [Inbox]) -> Int {
  proved require every neighbor in @neighbors { neighbor < inboxes.size }
  claim never panics

  @neighbors.count(neighbor => is_decoded(inboxes, neighbor))
}

// Guesses a sensor's block, and releases it if it's right. The planned predictor saves fitting one
// when all of its neighbors are decoded.
pub fn check(
  sensor: SensorId,
  held: LayerCount,
  sources: Sources,
  planned: Predictor,
  histories: [History],
  edit inboxes: [Inbox],
) {
  proved require sources.fit_in(sensor, histories, inboxes), held == inboxes[sensor].held
  claim is_decoded(inboxes, sensor) or not sources.all_but_one_predict(sensor, histories, inboxes)
  claim Predictor.rebuild.calls.size <= sources.neighbors.size + 1 <= 9

  decoded = sources.decoded(inboxes)
  guess = if decoded == planned.neighbors {
    planned.rebuild(inboxes[sensor].remainders, held, inboxes)
  } else {
    fitted = predictor.fit(sensor, decoded, histories).predictor
    fitted.rebuild(inboxes[sensor].remainders, held, inboxes)
  }

  inboxes[sensor].offer(guess)
  if is_decoded(inboxes, sensor) { return }
  if sources.fall_back(sensor, held, histories, inboxes) is some(passed) {
    inboxes[sensor].offer(passed)
  }
}

// Makes a guess for each decoded neighbor in turn, and returns the first that passes the checksum.
pub fn Sources.fall_back(
  self,
  sensor: SensorId,
  held: LayerCount,
  histories: [History],
  inboxes: [Inbox],
) -> List<i16>? {
  proved require @fit_in(sensor, histories, inboxes), held == inboxes[sensor].held
  claim result is not none or not @all_but_one_predict(sensor, histories, inboxes)
  claim if result is some(guess) {
    inboxes[sensor].passes(guess) and guess.size == inboxes[sensor].remainders.size
  }

  claim Predictor.rebuild.calls.size <= @neighbors.size

  own = inboxes[sensor]
  for neighbor in @neighbors {
    if not is_decoded(inboxes, neighbor) { continue }
    fitted = match @fallback {
      :follow => predictor.one_for_one(sensor, neighbor, histories)
      :leave_out => {
        others = @decoded(inboxes, except: neighbor)
        if others.is_empty() { continue }
        predictor.fit(sensor, others, histories).predictor
      }
    }

    guess = fitted.rebuild(own.remainders, held, inboxes)
    if own.passes(guess) { return guess }
  }

  none
}

// Whether a sensor has a decoded neighbor without which the others predict it, within the layers in
// hand.
pub spec fn Sources.all_but_one_predict(
  self,
  sensor: SensorId,
  histories: [History],
  inboxes: [Inbox],
) -> Bool {
  require @fit_in(sensor, histories, inboxes)

  any wild in @neighbors {
    inboxes[wild].released is not none and @others_predict(wild, sensor, histories, inboxes)
  }
}

// Whether the block that's guessed from the other decoded neighbors has the sensor's checksum.
spec fn Sources.others_predict(
  self,
  wild: SensorId,
  sensor: SensorId,
  histories: [History],
  inboxes: [Inbox],
) -> Bool {
  require @fit_in(sensor, histories, inboxes)

  own = inboxes[sensor]
  held = LayerCount.of(own.held) else return false
  others = @decoded(inboxes, except: wild)
  guess = predictor.fit(sensor, others, histories).predictor.rebuild(own.remainders, held, inboxes)
  not others.is_empty() and own.checksum == wire.checksum(own.sensor, own.round, guess)
}

// Whether a sensor and its neighbors each have a history and an inbox, and all blocks are of one
// size.
pub spec fn Sources.fit_in(self, sensor: SensorId, histories: [History], inboxes: [Inbox]) -> Bool {
  sensor < inboxes.size == histories.size
    and (every neighbor in @neighbors { neighbor < inboxes.size })
    and every own in inboxes { own.remainders.size == inboxes[sensor].remainders.size }
}
