// Drawn rounds on a radio that loses, repeats, delays and damages messages at random.
import remainders { Options }
import ./support/radio { Fate, sensors }
import ./support/world { Limits, SmallBlock, Spell, Tries, Weather, World, place_of, quiet_spell }

test "a bad radio never gives a wrong block" (
  seed: Int,
  size: SmallBlock,
  rounds: [Weather; 4],
  fates: [Fate; 3],
) {
  var world = World.new(seed, size, fates)
  for weather in rounds {
    blocks = world.blocks_in(weather)
    world.exchange(blocks)
    for sensor, block in world.finish().readings { expect block is none or block == blocks[sensor] }
  }
}

test "whatever came before, requesting every layer gives the exact readings" (
  seed: Int,
  size: SmallBlock,
  rounds: [Weather; 4],
  fates: [Fate; 3],
) {
  var world = World.new(seed, size, fates)
  for weather in rounds {
    blocks = world.blocks_in(weather)
    world.exchange(blocks)
    for sensor in 0..sensors {
      request = world.gateway.receiver.request_whole(u32(sensor))
      frame = world.senders[sensor].receive(request.bytes) else panic("a request has an answer")
      world.gateway.receive(u32(sensor), frame)
    }

    expect world.finish().readings == blocks.map(block => some(block))
  }
}

// Three of these fill a history, and the largest are more than it holds.
type LargeBlock = Int where 171 <= it <= 600

// Enough sensors to fill a list of neighbors, and to push some out of it.
const crowd = 12

test "a crowd with full histories gets through a spell of bad radio, with any options" (
  seed: Int,
  size: LargeBlock,
  options: Options,
  tries: Tries,
  rounds: [Weather; 3],
  fates: [Fate; 3],
) {
  set_time_limit(120s)
  var world = World.new(seed, size, [], crowd, Options { ..options, tries })
  for _ in 0..3 { _ = world.run_sound_round(:calm) }

  world.radio.fates = copy fates[..]
  for weather in rounds {
    blocks = world.blocks_in(weather)
    world.exchange(blocks)
    for sensor, block in world.finish().readings { expect block is none or block == blocks[sensor] }
  }

  world.radio.mend()
  _ = world.run_sound_round(rounds[0])
}

test "hundreds of sensors get through a bad radio" {
  set_time_limit(120s)
  var world = World.new(1, 64, [], 300, Options {})
  expect world.run_sound_round(:calm).assignments.any(planned => planned.neighbors.size == 8)

  world.radio.fates = [:lost, :doubled, :delayed, :flipped(70), :misdirected]
  blocks = world.blocks_in(:spiky)
  world.exchange(blocks)
  for sensor, block in world.finish().readings { expect block is none or block == blocks[sensor] }

  world.radio.mend()
  _ = world.run_sound_round(:calm)
}

test "however many were lost before, a round's notices give each sensor its assignment" (
  seed: Int,
  size: SmallBlock,
  rounds: [Weather; 6],
) {
  var world = World.new(seed, size, [:lost])
  world.asks_whole = each(false, true)
  for weather in rounds {
    world.exchange(world.blocks_in(weather))
    outcome = world.gateway.finish_round()
    var told = copy world.senders
    for notice in outcome.notices { _ = told[notice.sensor].receive(notice.bytes) }
    for planned in outcome.assignments {
      expect outcome.readings[planned.sensor] is none
        or told[planned.sensor].layers == planned.layers
    }

    world.transmit_down(outcome.notices)
    world.deliver()
  }
}

test "on a bad radio, each block is exact or lost, just once, before its backlog ends" (
  seed: Int,
  size: SmallBlock,
  limits: Limits,
  spells: [Spell; 8],
  fates: [Fate; 3],
) {
  set_time_limit(120s)
  var world = World.with_backlog(seed, size, limits)
  world.radio.fates = copy fates[..]
  world.account_for_each_block(spells, limits)
}

test "that holds while twins come and go, and each counts until it's changed" (
  seed: Int,
  size: SmallBlock,
  limits: Limits,
  spells: [Spell; 8],
  fates: [Fate; 3],
) {
  set_time_limit(120s)
  var world = World.with_backlog(seed, size, limits)
  (world.radio.fates, world.installer.is_restless) = (copy fates[..], true)
  world.account_for_each_block(spells, limits)
}

fn World.account_for_each_block(edit self, spells: [Spell], limits: Limits) {
  var owed = Map<(Int, Int), List<i16>>()
  for round, spell in [quiet_spell] + spells[..] {
    (blocks, outcome) = @run_spell(spell, limits)
    for sensor, block in outcome.readings {
      if block is none {
        owed[(round, sensor)] = blocks[sensor]
      } else {
        expect block == blocks[sensor]
      }
    }

    late = outcome.late.map(block => place_of(block.round, block.sensor))
    lost = outcome.lost.map(block => place_of(block.round, block.sensor))
    expect late.is_sorted() and lost.is_sorted()
    for i, place in late { expect owed.swap_remove(place) == outcome.late[i].readings }
    for place in lost { expect owed.swap_remove(place) is not none }
    expect owed.all((place, _) => place.0 + limits.backlog > round)
  }
}
