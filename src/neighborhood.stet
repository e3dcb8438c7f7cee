// Guesses a block in a run of misses. The receiver's histories are no use for that, so its sensor
// and some of its neighbors are set up as a small greenhouse, with histories of their own.

import ./guesses { Sources, max_guesses }
import ./history { History }
import ./inbox { Inbox, is_decoded, keeps_what_passed }
import ./layers { LayerCount }
import ./predictor { Predictor }
import ./run { Run }
import ./wire { SensorId }

// Here the block's sensor is number 0, and its neighbors follow.
pub type Neighborhood { inboxes: List<Inbox>, histories: List<History>, sources: Sources }
  claim @sources.fit_in(0, @histories, @inboxes)
  claim every neighbor in @sources.neighbors { @inboxes[neighbor].released is not none }

// Guesses a run's block, and releases it if it's right. The inboxes are those of the block's own
// round, and `earlier` has those of the rounds just before it.
pub fn check(run: Run, edit inboxes: [Inbox], earlier: [[Inbox]]) {
  proved require can_guess(run, inboxes, earlier), inboxes[run.sensor].awaits_a_guess()
  claim never panics
  claim keeps_what_passed(old inboxes, inboxes)
  claim Predictor.rebuild.calls.size <= 9

  // Its guesses use only blocks of its own round, and it gives up only after the whole fallback.
  claim before Neighborhood.guess_from_all(around, _) { around.is_within(run, old inboxes) }
  claim before Neighborhood.fall_back(around, _) { around.is_around(run, old inboxes) }
  claim if not is_decoded(inboxes, run.sensor) {
    last Neighborhood.fall_back(around, _) returned none and around.is_around(run, old inboxes)
  }

  if guess(run, inboxes[run.sensor].held, inboxes, earlier) is some(passed) {
    inboxes[run.sensor].offer(passed)
  }
}

// Returns the first guess that passes the checksum.
fn guess(run: Run, held: LayerCount, inboxes: [Inbox], earlier: [[Inbox]]) -> List<i16>? {
  proved require can_guess(run, inboxes, earlier), held == inboxes[run.sensor].held
  claim never panics
  claim if result is some(block) {
    inboxes[run.sensor].passes(block) and block.size == inboxes[run.sensor].remainders.size
  }

  decoded = run.sources.decoded(inboxes)

  // The fallback takes a guess for each neighbor, and those before it have to fit in what's left.
  var room = max_guesses - decoded.size

  // The sensor may have drifted since it was last heard together with all of them.
  if run.steady_among(decoded) is some(steady) {
    room -= 1
    if Neighborhood.new(run, steady, inboxes, earlier).guess_from_all(held) is some(passed) {
      return passed
    }
  }

  around = Neighborhood.new(run, decoded, inboxes, earlier)
  if room > 0 and around.guess_from_all(held) is some(passed) { return passed }
  around.fall_back(held)
}

fn Neighborhood.new(
  run: Run,
  neighbors: [SensorId],
  inboxes: [Inbox],
  earlier: [[Inbox]],
) -> Neighborhood {
  proved require can_guess(run, inboxes, earlier), neighbors.size <= run.sources.neighbors.size
  proved require every neighbor in neighbors {
    neighbor < inboxes.size and inboxes[neighbor].released is not none
  }

  claim never panics
  claim result.inboxes.size == neighbors.size + 1
    and result.sources.neighbors.size == neighbors.size
  claim identical(result.inboxes[0], inboxes[run.sensor])
  claim every i, neighbor in neighbors {
    result.sources.neighbors[i] == i + 1 and identical(result.inboxes[i + 1], inboxes[neighbor])
  }

  var gathered: List<Inbox> = [inboxes[run.sensor]]
  for neighbor in neighbors { gathered.push(inboxes[neighbor]) }
  Neighborhood {
    inboxes: gathered,
    histories: histories_of([run.sensor] + neighbors, run, inboxes[run.sensor], earlier),
    sources: run.sources.renumbered(neighbors.size),
  }
}

// Returns these sensors' histories from before the block in `own`. Those of the run's rounds that
// are still at hand come last, and the run recalls what came before them.
fn histories_of(members: [SensorId], run: Run, own: Inbox, earlier: [[Inbox]]) -> List<History> {
  proved require own.remainders.size >= 1
  proved require every round in earlier {
    every member in members { member < round.size }
  }

  claim never panics
  claim result.size == members.size

  at_hand = earlier.last_items(own.round -% run.first_round())
  recalled = run.recall(members, own.round, age: at_hand.size)
  complete = complete_rounds(at_hand, members)
  latest = complete.last_items(history.blocks_to_fill(own.remainders.size))
  List.filled_by(members.size, i => history_of(members[i], recalled[i], latest))
}

// Returns the rounds in which all of these sensors are decoded. Their histories only line up if a
// round is in all of them or in none.
fn complete_rounds(rounds: [[Inbox]], members: [SensorId]) -> List<[Inbox]> {
  proved require every round in rounds {
    every member in members { member < round.size }
  }

  claim never panics
  claim every round in result {
    every member in members { member < round.size }
  }

  var complete = List<[Inbox]>()
  for round in rounds {
    if members.all(member => is_decoded(round, member)) { complete.push(round) }
  }

  complete
}

fn history_of(sensor: SensorId, recalled: [i16], rounds: [[Inbox]]) -> History {
  proved require every round in rounds { sensor < round.size }
  claim never panics

  var readings = copy recalled.last_items(history.memory)
  for round in rounds {
    if round[sensor].released is some(block) { readings.extend(block) }
  }

  var result = History.new()
  result.record(readings)
  result
}

pub fn Neighborhood.guess_from_all(self, held: LayerCount) -> List<i16>? {
  fitted = predictor.fit(0, @sources.neighbors, @histories).predictor
  block = fitted.rebuild(@inboxes[0].remainders, held, @inboxes)
  if @inboxes[0].passes(block) { block } else { none }
}

pub fn Neighborhood.fall_back(self, held: LayerCount) -> List<i16>? {
  proved require held == @inboxes[0].held
  claim never panics
  claim result is not none or not @all_but_one_predict()

  @sources.fall_back(0, held, @histories, @inboxes)
}

// Whether a run's sensor and its neighbors have an inbox in each round, with blocks of one size.
pub spec fn can_guess(run: Run, inboxes: [Inbox], earlier: [[Inbox]]) -> Bool {
  run.sensor < inboxes.size
    and run.is_for(run.sensor, inboxes.size)
    and (every other in inboxes { other.remainders.size == inboxes[0].remainders.size >= 1 })
    and every round in earlier { round.size == inboxes.size }
}

// Whether it has just a run's sensor and some of its neighbors, with their blocks from one round.
pub spec fn Neighborhood.is_within(self, run: Run, round: [Inbox]) -> Bool {
  run.sensor < round.size
    and run.is_for(run.sensor, round.size)
    and identical(@inboxes[0], round[run.sensor])
    and every i in 1..@inboxes.size {
      any neighbor in run.sources.neighbors { identical(@inboxes[i], round[neighbor]) }
    }
}

// Whether those are all of the neighbors that are decoded.
pub spec fn Neighborhood.is_around(self, run: Run, round: [Inbox]) -> Bool {
  @is_within(run, round) and every neighbor in run.sources.neighbors {
    round[neighbor].released is none
      or any i in @sources.neighbors { identical(@inboxes[i], round[neighbor]) }
  }
}

pub spec fn Neighborhood.all_but_one_predict(self) -> Bool {
  @sources.all_but_one_predict(0, @histories, @inboxes)
}
