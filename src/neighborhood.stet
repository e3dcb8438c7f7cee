// Sets up the guesses for a block in a run of misses, as if its sensor and its decoded neighbors
// were a small greenhouse of their own. They're then made as for any other block, but for one
// that's added when neighbors come back.

import ./runs { Run, Lesson, Remembered }
import ./guesses { Sources, max_guesses }
import ./history { History }
import ./inbox { Inbox, is_decoded }
import ./layers { LayerCount }
import ./past_round { PastRound }
import ./predictor { Predictor }
import ./wire { SensorId }

// Here the block's sensor is number 0, and its neighbors follow.
pub type Neighborhood {
  inboxes: List<Inbox>,
  histories: List<History>,
  sources: Sources,

  // These make the guesses that come before the fallback's.
  leading: List<Predictor>,
}
  claim @sources.fit_in(0, @histories, @inboxes)

// The inboxes are those of the block's own round, and `earlier` has the rounds just before it.
pub fn Neighborhood.new(run: Run, inboxes: [Inbox], earlier: [PastRound]) -> Neighborhood {
  proved require run.own.sensor < inboxes.size, run.is_for(run.own.sensor, inboxes.size)
  proved require every other in inboxes { other.remainders.size == inboxes[0].remainders.size >= 1 }
  proved require every past in earlier { past.inboxes.size == inboxes.size }
  claim never panics
  claim result.is_around(run, inboxes)

  own = inboxes[run.own.sensor]
  decoded = run.neighbors.filter(neighbor => is_decoded(inboxes, neighbor.sensor))
  var gathered: List<Inbox> = [own]
  for neighbor in decoded { gathered.push(inboxes[neighbor.sensor]) }

  sources = run.sources.renumbered(decoded.size)
  histories = histories_of(run, decoded, lined_up: decoded, own, earlier)
  var leading = List<Predictor>()
  if run.latest_lesson_with(decoded) is some(lesson) and not lesson.has_all(decoded) {
    steady = decoded.filter(neighbor => lesson.has(neighbor.sensor))
    fresher = histories_of(run, decoded, lined_up: steady, own, earlier)
    theirs = sources.neighbors.filter(number => lesson.has(gathered[number].sensor))
    leading.push(predictor.fit(0, theirs, fresher).predictor)
  }

  leading.push(predictor.fit(0, sources.neighbors, histories).predictor)
  leading.truncate(max_guesses - decoded.size)
  Neighborhood { inboxes: gathered, histories, sources, leading }
}

// Returns the histories of a run's sensor and of these neighbors, from before the block in `own`.
// Only those of `lined_up` can be compared with the sensor's.
fn histories_of(
  run: Run,
  neighbors: [Remembered],
  lined_up: [Remembered],
  own: Inbox,
  earlier: [PastRound],
) -> List<History> {
  proved require own.remainders.size >= 1
  proved require every past in earlier {
    run.own.sensor < past.inboxes.size
      and (every neighbor in neighbors { neighbor.sensor < past.inboxes.size })
      and every neighbor in lined_up { neighbor.sensor < past.inboxes.size }
  }

  claim never panics
  claim result.size == neighbors.size + 1

  // What was known before a run soon goes stale, so learn from the run's own rounds too.
  in_run = earlier.last_items(own.round -% run.first_round)
  complete = complete_rounds(run.own, lined_up, in_run)
  latest = complete.last_items(history.memory.ceil_div(own.remainders.size))

  // Lessons stand in for the rounds that those don't reach back to.
  lessons = run.lessons.filter(lesson => {
    own.round -% lesson.round > in_run.size and lesson.has_all(lined_up)
  })

  var histories: List<History> = [history_of(run.own, lessons, in_run, latest)]
  for neighbor in neighbors {
    histories.push(history_of(neighbor, lessons, in_run, latest))
  }

  histories
}

// Returns the positions of the rounds in which all of these sensors are decoded. Their histories
// only line up if a round is in all of them or in none.
fn complete_rounds(own: Remembered, neighbors: [Remembered], rounds: [PastRound]) -> List<Int> {
  proved require every past in rounds {
    own.sensor < past.inboxes.size
      and every neighbor in neighbors { neighbor.sensor < past.inboxes.size }
  }

  claim never panics
  claim every at in result { 0 <= at < rounds.size }

  var positions = List<Int>()
  for at, past in rounds {
    if is_decoded(past.inboxes, own.sensor)
        and neighbors.all(neighbor => is_decoded(past.inboxes, neighbor.sensor)) {
      positions.push(at)
    }
  }

  positions
}

// Returns a sensor's history, with its blocks of these lessons added, and then those of the rounds
// at these positions.
fn history_of(
  member: Remembered,
  lessons: [Frozen<Lesson>],
  rounds: [PastRound],
  positions: [Int],
) -> History {
  proved require every at in positions {
    0 <= at < rounds.size and member.sensor < rounds[at].inboxes.size
  }

  claim never panics

  var learned = List<i16>()
  for lesson in lessons {
    if lesson.block_of(member.sensor) is some(block) { learned.extend(block.readings) }
  }

  var readings = joined(member.readings, learned)
  for at in positions {
    if rounds[at].inboxes[member.sensor].released is some(block) { readings.extend(block) }
  }

  var result = History.new()
  result.record(readings)
  result
}

// A run may have begun long before its lessons, and all the drift in between would look like one
// huge swing. So the older readings are moved to meet the newer ones.
fn joined(older: [i16], newer: [i16]) -> List<i16> {
  step = if older.last() is some(end) and newer.first() is some(start) { start -% end } else { 0 }
  older.map(reading => reading +% step) + newer
}

// Returns the block, if one of its guesses passes the checksum.
pub fn Neighborhood.guess(self) -> List<i16>? {
  claim never panics
  claim result is not none or not @all_but_one_predict()
  claim if result is some(guess) { @passes(guess) }

  held = try LayerCount.of(@inboxes[0].held)
  for fitted in @leading {
    guess = fitted.rebuild(@inboxes[0].remainders, held, @inboxes)
    if @inboxes[0].passes(guess) { return guess }
  }

  @sources.fall_back(0, held, @histories, @inboxes)
}

// Whether it has just a run's sensor and its decoded neighbors, with their blocks from one round.
pub spec fn Neighborhood.is_around(self, run: Run, round: [Inbox]) -> Bool {
  run.own.sensor < round.size
    and run.is_for(run.own.sensor, round.size)
    and identical(@inboxes[0], round[run.own.sensor])
    and (every i in 1..@inboxes.size {
      any neighbor in run.neighbors { identical(@inboxes[i], round[neighbor.sensor]) }
    })
    and every neighbor in run.neighbors {
      round[neighbor.sensor].released is none
        or any i in @sources.neighbors { identical(@inboxes[i], round[neighbor.sensor]) }
    }
}

pub spec fn Neighborhood.all_but_one_predict(self) -> Bool {
  @sources.all_but_one_predict(0, @histories, @inboxes)
}

pub spec fn Neighborhood.passes(self, guess: [i16]) -> Bool {
  own = @inboxes[0]
  guess.size == own.remainders.size and own.checksum == wire.checksum(own.sensor, own.round, guess)
}
