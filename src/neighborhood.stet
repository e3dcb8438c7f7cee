// Sets up a missing block's guesses, as if its sensor and its decoded neighbors were a small
// greenhouse of their own. They're then made just as in the current round.

import ./gaps { Gap, Remembered }
import ./history { History }
import ./inbox { Inbox }
import ./layers { LayerCount }
import ./past_round { PastRound }
import ./predictor { Predictor, attempt, is_decoded }

// Here the missing block's sensor is number 0, and its neighbors follow.
pub type Neighborhood { inboxes: List<Inbox>, histories: List<History>, predictor: Predictor }

// The inboxes are those of the block's own round, and `earlier` has the rounds just before it.
pub fn Neighborhood.new(gap: Gap, inboxes: [Inbox], earlier: [PastRound]) -> Neighborhood {
  own = inboxes[gap.own.sensor]
  members = [gap.own] + gap.neighbors.filter(neighbor => is_decoded(inboxes, neighbor.sensor))

  // What was known before a gap soon goes stale, so learn from the gap's own rounds too. Histories
  // only line up if a round is in all of them or in none.
  in_gap = earlier.last_items(own.round -% gap.first_round)
  var complete = List.filled_by(in_gap.size, at => at)
  complete.retain(at => members.all(member => is_decoded(in_gap[at].inboxes, member.sensor)))
  latest = complete.last_items(history.memory.ceil_div(own.remainders.size))
  histories = members.map(member => history_of(member, in_gap, latest))

  neighbors = List.filled_by(members.size - 1, i => u32(i + 1))
  Neighborhood {
    inboxes: members.map(member => inboxes[member.sensor]),
    histories,
    predictor: predictor.fit(0, neighbors, histories).predictor,
  }
}

// Returns a sensor's history, with its blocks of the rounds at these positions added.
fn history_of(member: Remembered, rounds: [PastRound], positions: [Int]) -> History {
  var readings = copy member.readings
  for at in positions {
    if rounds[at].inboxes[member.sensor].released is some(block) { readings.extend(block) }
  }

  var result = History.new()
  result.record(readings)
  result
}

// Returns the missing block, if one of its guesses passes the checksum.
pub fn Neighborhood.guess(take self) -> List<i16>? {
  held = try LayerCount.of(@inboxes[0].held)
  attempt(0, held, @predictor, @histories, edit @inboxes)
  @inboxes[0].released
}
