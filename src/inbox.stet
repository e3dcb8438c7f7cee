// Collects one sensor's layers for one round. Readings leave the receiver only by way of an inbox,
// and its fields are private to this small module, so nothing can get around the checksum.

import ./layers { LayerCount, all_layers }
import ./wire { Frame, Refusal, Round, SensorId, Span }

pub type HeldLayers = Int where 0 <= it <= all_layers

pub type Inbox {
  pub readonly sensor: SensorId,
  pub readonly round: Round,

  // Only the lowest `held` bits of each remainder mean anything.
  pub readonly remainders: List<u16>,
  pub readonly held: HeldLayers = 0,

  // The checksum that the sensor sent.
  pub readonly checksum: u32? = none,
  pub readonly released: List<i16>? = none,

  // Whether the checksum has failed with every layer in hand, which no bad prediction can cause.
  pub readonly was_damaged: Bool = false,
}
  claim if @released is some(readings) { @checksum == wire.checksum(@sensor, @round, readings) }
  claim if @released is some(readings) { readings.size == @remainders.size }
  claim @held < all_layers or @released is not none

pub fn Inbox.new(sensor: SensorId, round: Round, block_size: Size) -> Inbox {
  Inbox { sensor, round, remainders: List.filled(block_size, u16(0)) }
}

// Stores a frame's layers, in place of any earlier copies. Once it has them all, it needs no guess.
pub fn Inbox.store(edit self, frame: Frame) fails Refusal {
  claim fails == (frame.span.start > old @held)
  claim if fails { identical(self, old self) }
  claim @checksum == old @checksum or @checksum == frame.checksum
  claim if old @released is not none { @released is not none }
  claim if succeeds {
    (@held == max(old @held, frame.span.end) and @was_damaged == old @was_damaged)
      or (@held == 0 and @was_damaged and max(old @held, frame.span.end) == all_layers)
  }

  claim every block: [i16] {
    if (old self).is_all_of(frame, block) { @released is some(kept) and kept == block }
  }

  claim every block: [i16] {
    if (old self).agrees_with(block) and (old self).is_part_of(frame, block) { @agrees_with(block) }
  }

  if frame.span.start > @held { fail :skips_layers }
  frame.unpack(edit @remainders)
  @held = max(@held, frame.span.end)
  prove every block: [i16] {
    if (old self).is_part_of(frame, block)
        and (frame.span.is_whole() or (old self).agrees_with(block)) {
      wire.are_remainders_of(@remainders, block, @held)
    }
  }

  sent = frame.checksum else @checksum
  if @released is none { @checksum = sent }
  if @held < all_layers { return }

  // The whole readings replace even a guess that passed, since that may have been luck.
  whole = @remainders.map(remainder => i16.wrap(remainder))
  prove every block: [i16] {
    if wire.are_remainders_of(@remainders, block, all_layers) { whole == block }
  } by {
    wire.layers_settle_readings(@remainders, block)
  }

  if sent == wire.checksum(@sensor, @round, whole) {
    @checksum = sent
    @released = whole
  } else {
    // There's no telling which layer is wrong, so none is kept.
    @held = 0
    @was_damaged = true
  }
}

// Releases a guess at the readings, if it has the sensor's checksum.
pub fn Inbox.offer(edit self, take guess: List<i16>) {
  require guess.size == @remainders.size

  claim if @checksum == wire.checksum(@sensor, @round, old guess) {
    @released == old guess
  } else {
    @released == old @released
  }

  claim @checksum == old @checksum and @held == old @held and @was_damaged == old @was_damaged

  if @passes(guess) { @released = guess }
}

pub fn Inbox.passes(self, guess: [i16]) -> Bool {
  @checksum == wire.checksum(@sensor, @round, guess)
}

// Whether it has layers to guess from, and no guess has passed.
pub fn Inbox.awaits_a_guess(self) -> Bool { @held > 0 and @released is none }

// Returns the layers to ask for next: the rest of the sensor's assignment, or else one more than
// are held beyond it, so that the requests double. After damage, it's all of them.
pub fn Inbox.wanted(self, assigned: LayerCount) -> Span {
  require @held < all_layers
  claim if @was_damaged { result.is_whole() } else { result.start == @held }

  // Any layers that have come since the damage may be late copies of it.
  if @was_damaged { return Span { start: 0, end: all_layers } }
  count = if @held < assigned { assigned - @held } else { @held - assigned + 1 }
  Span { start: @held, end: min(@held + count, all_layers) }
}

pub fn is_decoded(inboxes: [Inbox], sensor: SensorId) -> Bool {
  inboxes[sensor].released is not none
}

// Whether a frame has every layer of a block that belongs in this inbox, and its checksum.
pub spec fn Inbox.is_all_of(self, frame: Frame, block: [i16]) -> Bool {
  frame.span.is_whole() and @is_part_of(frame, block)
}

// Whether a frame is an intact copy of some layers of a block that belongs in this inbox.
pub spec fn Inbox.is_part_of(self, frame: Frame, block: [i16]) -> Bool {
  block.size == @remainders.size
    and frame.checksum
      == (if frame.span.start == 0 { some(wire.checksum(@sensor, @round, block)) } else { none })
    and wire.are_layers_of(frame.packed, block, frame.span.start, frame.span.end)
}

// Whether all that has arrived is true of this block. With every layer, it's the one released.
pub spec fn Inbox.agrees_with(self, block: [i16]) -> Bool {
  opaque

  wire.are_remainders_of(@remainders, block, @held)
    and not @was_damaged
    and (if @checksum is none {
      @held == 0
    } else {
      @checksum == wire.checksum(@sensor, @round, block)
    })
    and (@held < all_layers or (@released is some(kept) and kept == block))
}

// Decoding changes nothing that was received, and no block that was already released.
pub spec fn keeps_what_passed(before: [Inbox], after: [Inbox]) -> Bool {
  after.size == before.size and every sensor, own in before {
    after[sensor].checksum == own.checksum
      and after[sensor].held == own.held
      and after[sensor].was_damaged == own.was_damaged
      and identical(after[sensor].remainders, own.remainders)
      and (own.released is none or identical(after[sensor].released, own.released))
  }
}

// Whether these are the inboxes of one round, in the order of their sensors.
pub spec fn are_for(inboxes: [Inbox], round: Round, block_size: Int) -> Bool {
  every sensor, own in inboxes {
    own.sensor == sensor and own.round == round and own.remainders.size == block_size
  }
}
