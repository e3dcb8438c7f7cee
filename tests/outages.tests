// Drawn spells in which sensors are out of range or can't hear, on a radio that's otherwise sound.
import remainders { Assignment, Options }
import ./support/radio { sensors }
import ./support/world {
  AnySensor, Few, Limits, SmallBlock, Spell, Weather, World, place_of, quiet_spell,
}

test "on a sound radio, the oldest blocks that are kept come first, whatever another sensor answers" (
  seed: Int,
  size: SmallBlock,
  limits: Limits,
  spells: [Spell; 8],
  garbling: AnySensor?,
) {
  set_time_limit(120s)
  var world = World.with_backlog(seed, size, limits)
  world.radio.garbling = garbling.map(sensor => u32(sensor))

  // Each sensor's missing rounds, and the round in which it last started.
  var missing = List.filled(sensors, List<Int>()), started = [0; sensors]
  for round, spell in [quiet_spell] + spells[..] {
    if spell.restarts is some(sensor) { started[sensor] = round }
    (_, outcome) = world.run_spell(spell, limits)
    for sensor in 0..sensors {
      expect (outcome.readings[sensor] is none) == spell.out_of_range[sensor]
      if garbling == sensor { continue }
      if spell.out_of_range[sensor] { missing[sensor].push(round) }
      turns = if spell.out_of_range[sensor] { 0 } else { limits.catch_up_blocks }
      var late = List<Int>(), lost = List<Int>()
      for missed in missing[sensor] {
        is_asked = late.size < turns
        if is_asked and missed >= max(started[sensor], round - limits.senders_keep()) {
          late.push(missed)
        } else if is_asked or missed + limits.backlog == round {
          lost.push(missed)
        }
      }

      missing[sensor].retain(missed => not late.has(missed) and not lost.has(missed))
      expect late
        == rounds_of(sensor, outcome.late.map(block => place_of(block.round, block.sensor)))
      expect lost
        == rounds_of(sensor, outcome.lost.map(block => place_of(block.round, block.sensor)))
    }
  }
}

fn rounds_of(sensor: Int, places: [(Int, Int)]) -> List<Int> {
  places.filter(place => place.1 == sensor).map(place => place.0)
}

test "a sensor isn't asked for more of a block while a neighbor is asked for that round's" (
  seed: Int,
  size: SmallBlock,
  changes_twins: Bool,
  rounds: [Weather; 12],
) {
  set_time_limit(120s)
  var world =
    World.new(seed, size, [], sensors, Options { whole_senders: 1, backlog: 4, patience: 999 })
  world.installer.is_restless = changes_twins
  _ = world.run_sound_round(:calm)
  for weather in rounds {
    world.radio.change_links(deaf_share: 0.0, edit world.rng)
    world.exchange(world.blocks_in(weather))
    for batch in world.logbook.late_batches {
      asked = batch.map(request => (u32(request.bytes[0]), request.sensor))
      for i, (round, sensor) in asked {
        is_for_more = batch[i].bytes[1] / 16 > 0
        neighbors = world.logbook.neighbors_of(round, sensor)
        expect not (is_for_more and neighbors.any(neighbor => asked.has((round, neighbor))))
      }
    }

    _ = world.finish()
  }
}

type ShortBacklog = Int where 0 <= it <= 2

// Here each sensor predicts any other from one layer, except for some blocks that are sent out of
// range. With twins, each sensor depends on the one before.
test "a block that's heard is neither missed nor lost while decoded neighbors predict it" (
  seed: Int,
  size: SmallBlock,
  backlog: ShortBacklog,
  patience: Few,
  has_twins: Bool,
) {
  set_time_limit(120s)
  limits = Limits { backlog, catch_up_blocks: each(1, 4), patience, tries: 2 }
  var world = World.with_backlog(seed, size, limits)
  if has_twins {
    for sensor in 1..sensors {
      world.installer.name_twin(u32(sensor), u32(sensor - 1), edit world.gateway)
    }
  }

  // These have each block's round and sensor.
  var heard = Set<(u32, u32)>(), decoded = Set<(u32, u32)>(), surprising = Set<(u32, u32)>()
  for _ in 0..200 {
    round = world.gateway.round()
    var blocks = world.level_blocks()
    for sensor in 0..sensors {
      if not world.radio.out_of_range[sensor] {
        heard.add((round, u32(sensor)))
      } else if world.rng.chance(0.5) {
        surprising.add((round, u32(sensor)))
        blocks[sensor][size - 1] += 500
      }
    }

    world.exchange(blocks)
    outcome = world.finish()
    var given_up = outcome.lost.map(block => (block.round, block.sensor))
    for sensor, block in outcome.readings {
      place = (round, u32(sensor))
      if block is none { given_up.push(place) } else { decoded.add(place) }
    }

    for block in outcome.late { decoded.add((block.round, block.sensor)) }
    for (its_round, sensor) in given_up {
      neighbors = world.logbook.neighbors_of(its_round, sensor)
      known = neighbors.map(neighbor => (its_round, neighbor)).filter(other => decoded.has(other))
      is_predicted = not known.is_empty() and not known.any(other => surprising.has(other))
      expect not (is_predicted and heard.has((its_round, sensor)))
    }

    world.radio.change_links(deaf_share: 0.5, edit world.rng)
  }
}

// These are long enough for a predictor's offset to catch up with a step.
type SettlingBlock = SmallBlock where it >= 16

// Each sensor predicts any other exactly, but the deaf one drifts a step in each round, and its
// layers cover only a few steps. The others go out of range for spells of any length.
test "a sensor that can't hear is followed as it drifts, however its neighbors come and go" (
  seed: Int,
  size: SettlingBlock,
  backlog: ShortBacklog,
) {
  set_time_limit(120s)
  limits = Limits { backlog, catch_up_blocks: 4, patience: 4, tries: 1 }
  var world = World.with_backlog(seed, size, limits)
  world.exchange(world.level_blocks())
  Assignment { sensor: deaf, neighbors, .. } = world.finish().assignments[sensors - 1]
  _ = world.senders[deaf].receive([4])
  world.radio.deaf[deaf] = true

  // The latest round in which each sensor and the deaf one were both on time.
  var together = [0; sensors]
  for round in 1..=60 {
    for edit is_out in world.radio.out_of_range { is_out = is_out != world.rng.chance(0.15) }
    world.radio.out_of_range[deaf] = round == 1 or world.rng.chance(0.1)
    var blocks = world.level_blocks()
    for edit reading in blocks[deaf] { reading += i16(round) }
    world.exchange(blocks)
    on_time = neighbors.filter(neighbor => not world.radio.out_of_range[neighbor])
    if world.finish().readings[deaf] is some(block) {
      expect block == blocks[deaf]
      for neighbor in on_time { together[neighbor] = round }
    } else {
      expect world.radio.out_of_range[deaf]
        or on_time.all(neighbor => round - together[neighbor] > 5)
    }
  }
}

// The third sensor reads the sum of the others, so each needs both of the rest. One of those is out
// of range in round 3, when nothing moves. The other blocks end just as still, so no offset is off.
test "a neighbor that comes back counts at once, if the others can't do without it" {
  var world = World.new(1, 64, [], 3), deaf = u32(0)
  for round in 0..=5 {
    var blocks = List.filled_by(2, _ => world.blocks_in(:calm)[0])
    still_from = if round == 3 { 0 } else { 32 }
    for edit block in blocks { block[still_from..].fill(500) }

    blocks.push(List.filled_by(64, i => blocks[0][i] + blocks[1][i]))
    world.radio.out_of_range[deaf] = round == 2
    world.radio.out_of_range[(deaf + 1) % 3] = round == 3
    world.exchange(blocks)
    outcome = world.finish()
    expect round == 2 or outcome.readings[deaf] == blocks[deaf]
    if round == 1 {
      deaf = outcome.assignments[2].sensor
      expect world.senders[deaf].layers <= 2
      world.radio.deaf[deaf] = true
    }
  }
}
