// Limits how much one sensor is asked for missing blocks in a round.

import ./layers { all_layers }
import ./messages { sets_of_tries }
import ./wire { Round }

// How far a block's answers have got. They bring layers, which may turn out to be damaged, and then
// only an answer that settles the block counts.
pub type Progress = Int where 0 <= it <= settled

pub const damaged = all_layers
pub const settled = damaged + 1

pub type Quota {
  pub readonly tries: Size,
  pub readonly blocks: Size,
  tries_left: Size,

  // The rounds of the blocks that have been asked for, and haven't been called gone.
  counted: List<Round> = [],

  // The block that was last asked for. It starts as settled, since there's none.
  round: Round = 0,
  progress: Progress = settled,
}
  claim @tries_left <= @tries and @counted.size <= @blocks
  claim @progress == settled or @counted.has(@round)

pub fn Quota.new(tries: Size, blocks: Size) -> Quota {
  claim result.requests_left() == sets_of_tries * tries * blocks

  Quota { tries, blocks, tries_left: tries }
}

pub fn Quota.allows(self, round: Round) -> Bool {
  @tries_left > 0 and (@is_asking_for(round) or @counted.size < @blocks)
}

fn Quota.is_asking_for(self, round: Round) -> Bool { @round == round and @progress < settled }

// Whether no request is still without a useful answer.
pub fn Quota.is_answered(self) -> Bool { @tries_left == @tries }

// Counts a request for the block of this round.
pub fn Quota.ask(edit self, round: Round, progress: Progress) {
  proved require @allows(round), progress < settled
  claim @requests_left() < (old self).requests_left()

  if not @is_asking_for(round) {
    @counted.push(round)
    (@round, @progress) = (round, progress)
  }

  @tries_left -= 1
}

// Gives the tries back, if the block that was asked for has got further.
pub fn Quota.hear(edit self, round: Round, progress: Progress) {
  claim @requests_left() <= (old self).requests_left()

  if @round == round and progress > @progress { (@progress, @tries_left) = (progress, @tries) }
}

// Makes room for another block, if this one was asked for.
pub fn Quota.hear_gone(edit self, round: Round) {
  claim @requests_left() <= (old self).requests_left() + sets_of_tries * @tries

  @hear(round, settled)
  if @counted.find(round) is some(at) { _ = @counted.remove(at) }
}

// The most requests that it can still allow, unless a block is called gone: the rest of its tries,
// and a new set for each step that a block may yet take.
pub spec fn Quota.requests_left(self) -> Int {
  claim 0 <= result <= sets_of_tries * @tries * @blocks

  for_this_block = if @progress == settled {
    0
  } else {
    @tries_left + (damaged - @progress) * @tries
  }

  for_this_block + sets_of_tries * @tries * (@blocks - @counted.size)
}

// Whether it allows a request for any block.
pub spec fn Quota.has_room(self) -> Bool { @tries_left > 0 and @counted.size < @blocks }
