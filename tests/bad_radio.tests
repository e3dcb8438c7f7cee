// The package as a user sees it, on a radio that does its worst.
import random
import remainders { Assignment, BlockSize, Message, Options, Outcome, Receiver, Sender }

const sensors = 5

type SmallBlock = Int where 1 <= it <= 40

// What happens to one message.
type Fate = arrives | lost | doubled | delayed | flipped(u16) | misdirected | replaced(List<u8>)

// What one round's readings are like.
type Weather = calm | spiky | extreme | chaotic

data Packet { is_frame: Bool, sensor: u32, bytes: List<u8> }

type World {
  receiver: Receiver,
  senders: List<Sender>,
  rng: random.Rng,

  // Half of all messages meet one of these.
  fates: List<Fate>,

  // Whether the receiver's owner asks for some blocks whole, at any point in a round.
  asks_whole: Bool = false,
  out_of_range: [Bool; sensors] = [false; sensors],

  // These are heard, but nothing reaches them.
  deaf: [Bool; sensors] = [false; sensors],

  // A sensor whose answers about earlier rounds are all damaged.
  garbling: u32? = none,

  // A receiver with no backlog, which hears the same and has to treat the current round the same.
  without_backlog: Receiver? = none,

  // Whether the installer changes twins at any point in a round, and the ones that were accepted.
  changes_twins: Bool = false,
  twins: Map<u32, u32> = Map(),

  // The sensors that have been heard in this round.
  heard: Set<u32> = Set(),

  // Each block's neighbors, by its round and sensor. A run of misses has those of its first round.
  neighbors: Map<(u32, u32), List<u32>> = Map(),

  // This round's batches of requests for missing blocks, and the blocks that were taken as gone in
  // it, as a sensor and how many rounds ago.
  late_batches: List<List<Message>> = [],
  gone: List<(u32, Int)> = [],
  in_flight: List<Packet> = [],
  delayed: List<Packet> = [],
}

fn World.new(
  seed: Int,
  block_size: BlockSize,
  fates: [Fate],
  sensor_count: u32 = sensors,
  options: Options = Options { whole_senders: 1 },
) -> World {
  World {
    receiver: Receiver.new(sensor_count, block_size, options),
    senders: List.filled_by(sensor_count, sensor => Sender.new(u32(sensor), options.backlog)),
    rng: random.new(seed),
    fates,
  }
}

fn World.blocks_in(edit self, weather: Weather) -> List<List<i16>> {
  edit rng = @rng
  air = List.filled_by(@receiver.block_size(), _ => rng.between(-100, 100))
  List.filled_by(@senders.size, sensor => air.map(level => {
    noise = rng.between(-2, 2)
    match weather {
      :calm => i16(level + 10 * sensor + noise)
      :spiky => i16(level + 10 * sensor + if rng.chance(0.1) { 100 * noise } else { noise })
      :extreme => if level + noise < 0 { i16(-32_768) } else { i16(32_767) }
      :chaotic => i16.wrap(rng.next())
    }
  }))
}

// Returns blocks that differ only by their sensors' calibrations.
fn World.level_blocks(edit self) -> List<List<i16>> {
  air = @blocks_in(:calm)[0]
  List.filled_by(@senders.size, sensor => air.map(level => level + i16(10 * sensor)))
}

fn World.transmit(edit self, take packet: Packet) {
  if @out_of_range.get(packet.sensor) == true { return }
  if not packet.is_frame and @deaf.get(packet.sensor) == true { return }
  if packet.is_frame and @garbling == packet.sensor and @age_of(packet.bytes) > 0 {
    packet.bytes[packet.bytes.size - 1] ^= 1
  }

  fate = if @rng.chance(0.5) { @rng.choice(@fates) else Fate.arrives } else { Fate.arrives }
  match fate {
    :arrives => {}
    :lost => return
    :doubled => @in_flight.push(packet)
    :delayed => {
      @delayed.push(packet)
      return
    }
    :flipped(bit) => packet.bytes[Int(bit) / 8 % packet.bytes.size] ^= u8(1) << (Int(bit) % 8)
    :misdirected => packet.sensor = (packet.sensor + 1) % sensors
    :replaced(bytes) => packet.bytes = bytes
  }

  @in_flight.push(packet)
}

fn World.age_of(self, bytes: [u8]) -> Int { u8.wrap(@receiver.round) -% bytes[0] }

fn World.transmit_down(edit self, messages: [Message]) {
  for message in messages {
    @transmit(Packet { is_frame: false, sensor: message.sensor, bytes: message.bytes })
  }
}

// Delivers what's in flight, and the answers to it, in a random order.
fn World.deliver(edit self) {
  if @rng.chance(0.3) { @in_flight.append(replace(edit @delayed, [])) }
  while not @in_flight.is_empty() {
    packet = @in_flight.swap_remove(@rng.below(@in_flight.size))
    @hand_over(packet) catch _ { expect not @fates.is_empty() or @garbling == packet.sensor }
  }
}

fn World.hand_over(edit self, packet: Packet) {
  if packet.is_frame {
    if edit @without_backlog is some(other) {
      other.receive(packet.sensor, packet.bytes) catch _ {}
    }

    @receiver.receive(packet.sensor, packet.bytes)
    if @age_of(packet.bytes) == 0 { @heard.add(packet.sensor) }
    if packet.bytes[1] == 0xf0 { @gone.push((packet.sensor, @age_of(packet.bytes))) }
  } else if @senders[packet.sensor].receive(packet.bytes) is some(bytes) {
    @transmit(Packet { is_frame: true, sensor: packet.sensor, bytes })
  }
}

// Sends a round's blocks, and exchanges messages until the receiver has no more requests.
fn World.exchange(edit self, blocks: [List<i16>]) {
  @late_batches.clear()
  for sensor, block in blocks {
    bytes = @senders[sensor].send(@receiver.round, block)
    @transmit(Packet { is_frame: true, sensor: u32(sensor), bytes })
  }

  loop {
    if @asks_whole {
      request = @receiver.request_whole(u32(@rng.below(@senders.size)))
      @transmit_down([request])
    }

    if @changes_twins { @change_a_twin() }
    @deliver()
    requests = @receiver.decode()
    current = requests.filter(request => @age_of(request.bytes) == 0)
    if edit @without_backlog is some(other) { expect other.decode() == current }
    if requests.is_empty() { return }
    if current.is_empty() { @late_batches.push(requests) } else { expect requests == current }
    @transmit_down(requests)
  }
}

// The number after the last sensor's stands for no twin.
fn World.change_a_twin(edit self) {
  (sensor, named) = (u32(@rng.below(@senders.size)), u32(@rng.below(@senders.size + 1)))
  twin = if named < @senders.size { some(named) } else { none }
  @name_twin(sensor, twin)
}

fn World.name_twin(edit self, sensor: u32, twin: u32?) {
  @receiver.set_twin(sensor, twin) catch :own_twin | :forms_loop { return }
  if edit @without_backlog is some(other) { other.set_twin(sensor, twin) }
  if twin is some(named) { @twins[sensor] = named } else { _ = @twins.swap_remove(sensor) }
}

// Returns what the round would give if every block that `decode` has left were missed. A stranger's
// frame takes the place of its checksum, and doesn't disturb a block that has passed.
fn World.outcome_if_none_is_saved(self) -> Outcome {
  var receiver = copy @receiver, stranger = Sender.new(9999)
  _ = stranger.receive([1])
  frame = stranger.send(receiver.round, List.filled(receiver.block_size(), i16(0)))
  for sensor in @heard { receiver.receive(sensor, frame) }
  receiver.finish_round()
}

// Ends a round, and checks the next one's assignments.
fn World.finish(edit self) -> Outcome {
  round = @receiver.round
  unsaved = @outcome_if_none_is_saved()
  outcome = @receiver.finish_round()
  expect outcome.assignments == unsaved.assignments and outcome.notices == unsaved.notices
  (@heard, @gone) = (Set(), [])
  if edit @without_backlog is some(other) {
    plain = other.finish_round()
    expect outcome == Outcome { ..plain, late: outcome.late, lost: outcome.lost }
  }

  is_in_run = unsaved.readings.map(block => block is none)
  var earlier = List<u32>()
  for planned in outcome.assignments {
    expect planned.neighbors.all(neighbor => earlier.has(neighbor))
    expect planned.neighbors.is_empty() == (planned.layers == 16)
    expect planned.neighbors.size <= 8
    expect planned.neighbors.all(neighbor => not is_in_run[neighbor])
    expect planned.layers == 16 or not is_in_run[planned.sensor]
    if @twins.get(planned.sensor) is some(twin) and not is_in_run[twin] {
      expect planned.neighbors == [twin] or planned.layers == 16
    }

    @neighbors[(round +% 1, planned.sensor)] = if is_in_run[planned.sensor] {
      @neighbors_of(round, planned.sensor)
    } else {
      planned.neighbors
    }

    earlier.push(planned.sensor)
  }

  expect earlier.sorted() == @senders.map(sender => sender.sensor)
  @transmit_down(outcome.notices)
  @deliver()
  outcome
}

fn World.neighbors_of(self, round: u32, sensor: u32) -> List<u32> {
  @neighbors.get((round, sensor)) else []
}

// Runs a round in which every block has to arrive, and every assignment.
fn World.run_sound_round(edit self, weather: Weather) -> Outcome {
  blocks = @blocks_in(weather)
  @exchange(blocks)
  outcome = @finish()
  expect outcome.readings == blocks.map(block => some(block))
  expect outcome.assignments.all(planned => @senders[planned.sensor].layers == planned.layers)
  outcome
}

test "a sound radio delivers every block" (seed: Int, size: SmallBlock, rounds: [Weather; 4]) {
  var world = World.new(seed, size, [])
  for weather in rounds { _ = world.run_sound_round(weather) }
}

test "whoever the twins are, a sensor that's in range is on time" (
  seed: Int,
  size: SmallBlock,
  rounds: [(Weather, [Bool; sensors]); 6],
) {
  var world = World.new(seed, size, [])
  world.changes_twins = true
  for (weather, out_of_range) in rounds {
    for _ in 0..sensors { world.change_a_twin() }
    world.out_of_range = out_of_range
    blocks = world.blocks_in(weather)
    world.exchange(blocks)
    for sensor, block in world.finish().readings {
      expect if out_of_range[sensor] { block is none } else { block == blocks[sensor] }
    }
  }
}

test "a bad radio never gives a wrong block" (
  seed: Int,
  size: SmallBlock,
  rounds: [Weather; 4],
  fates: [Fate; 3],
) {
  var world = World.new(seed, size, fates)
  for weather in rounds {
    blocks = world.blocks_in(weather)
    world.exchange(blocks)
    for sensor, block in world.finish().readings { expect block is none or block == blocks[sensor] }
  }
}

test "whatever came before, requesting every layer gives the exact readings" (
  seed: Int,
  size: SmallBlock,
  rounds: [Weather; 4],
  fates: [Fate; 3],
) {
  var world = World.new(seed, size, fates)
  for weather in rounds {
    blocks = world.blocks_in(weather)
    world.exchange(blocks)
    for sensor in 0..sensors {
      request = world.receiver.request_whole(u32(sensor))
      frame = world.senders[sensor].receive(request.bytes) else panic("a request has an answer")
      world.receiver.receive(u32(sensor), frame)
    }

    expect world.finish().readings == blocks.map(block => some(block))
  }
}

test "dead and babbling sensors cost no other's readings" (
  seed: Int,
  size: SmallBlock,
  rounds: [Weather; 4],
) {
  var world = World.new(seed, size, [])
  for weather in rounds {
    blocks = world.blocks_in(weather)
    (dead, babbling) = (world.rng.below(2 * sensors), world.rng.below(2 * sensors))
    var frames = List.filled_by(sensors, sensor => {
      Message {
        sensor: u32(sensor),
        bytes: world.senders[sensor].send(world.receiver.round, blocks[sensor]),
      }
    })

    while not frames.is_empty() {
      for edit frame in frames {
        if frame.sensor == babbling { frame.bytes[frame.bytes.size - 1] ^= 1 }
        if frame.sensor != dead { world.receiver.receive(frame.sensor, frame.bytes) }
      }

      frames = world.receiver.decode().map(request => {
        bytes =
          world.senders[request.sensor].receive(request.bytes) else panic("a request has an answer")
        Message { sensor: request.sensor, bytes }
      })
    }

    for sensor, block in world.finish().readings {
      if sensor == dead or sensor == babbling {
        expect block is none
      } else {
        expect block == blocks[sensor]
      }
    }
  }
}

// Three of these fill a history, and the largest are more than it holds.
type LargeBlock = Int where 171 <= it <= 600

// A sensor is asked up to 17 times for each try, so more would only make a round long.
type Tries = Int where 1 <= it <= 6

// Enough sensors to fill a list of neighbors, and to push some out of it.
const crowd = 12

test "a crowd with full histories gets through a spell of bad radio, with any options" (
  seed: Int,
  size: LargeBlock,
  options: Options,
  tries: Tries,
  rounds: [Weather; 3],
  fates: [Fate; 3],
) {
  set_time_limit(120s)
  var world = World.new(seed, size, [], crowd, Options { ..options, tries })
  for _ in 0..3 { _ = world.run_sound_round(:calm) }

  world.fates = copy fates[..]
  for weather in rounds {
    blocks = world.blocks_in(weather)
    world.exchange(blocks)
    for sensor, block in world.finish().readings { expect block is none or block == blocks[sensor] }
  }

  (world.fates, world.delayed) = ([], [])
  _ = world.run_sound_round(rounds[0])
}

test "hundreds of sensors get through a bad radio" {
  set_time_limit(120s)
  var world = World.new(1, 64, [], 300, Options {})
  expect world.run_sound_round(:calm).assignments.any(planned => planned.neighbors.size == 8)

  world.fates = [:lost, :doubled, :delayed, :flipped(70), :misdirected]
  blocks = world.blocks_in(:spiky)
  world.exchange(blocks)
  for sensor, block in world.finish().readings { expect block is none or block == blocks[sensor] }

  (world.fates, world.delayed) = ([], [])
  _ = world.run_sound_round(:calm)
}

test "however many were lost before, a round's notices give each sensor its assignment" (
  seed: Int,
  size: SmallBlock,
  rounds: [Weather; 6],
) {
  var world = World.new(seed, size, [:lost])
  world.asks_whole = each(false, true)
  for weather in rounds {
    world.exchange(world.blocks_in(weather))
    outcome = world.receiver.finish_round()
    var told = copy world.senders
    for notice in outcome.notices { _ = told[notice.sensor].receive(notice.bytes) }
    for planned in outcome.assignments {
      expect outcome.readings[planned.sensor] is none
        or told[planned.sensor].layers == planned.layers
    }

    world.transmit_down(outcome.notices)
    world.deliver()
  }
}

type AnySensor = Int where 0 <= it < sensors

// These are small, so that a few rounds reach each limit.
type Few = Int where 0 <= it <= 4
type AtLeastOne = Few where it >= 1

data Limits {
  backlog: Few,
  catch_up_blocks: Few,
  patience: Few,
  tries: Tries,

  // The senders' backlog, if it isn't the receiver's.
  other_backlog: AtLeastOne? = none,
}

fn Limits.senders_keep(self) -> Few { @other_backlog else @backlog }

// What happens in one round.
data Spell { weather: Weather, out_of_range: [Bool; sensors], restarts: AnySensor? }

const quiet_spell = Spell { weather: :calm, out_of_range: [false; sensors], restarts: none }

// The rounds' numbers go back to 0 partway through.
const first_round: u32 = 0xffff_fffb

fn World.with_backlog(seed: Int, size: BlockSize, limits: Limits) -> World {
  Limits { backlog, catch_up_blocks, patience, tries, .. } = limits
  options = Options { whole_senders: 1, tries, patience, first_round, backlog, catch_up_blocks }
  var world = World.new(seed, size, [], sensors, options)
  for edit sender in world.senders { sender = Sender.new(sender.sensor, limits.senders_keep()) }
  world.without_backlog = Receiver.new(sensors, size, Options { ..options, backlog: 0 })
  world
}

// Returns a round's blocks, and its outcome.
fn World.run_spell(edit self, spell: Spell, limits: Limits) -> (List<List<i16>>, Outcome) {
  @out_of_range = spell.out_of_range
  if spell.restarts is some(sensor) {
    @senders[sensor] = Sender.new(u32(sensor), limits.senders_keep())
  }

  blocks = @blocks_in(spell.weather)
  @exchange(blocks)
  (round, gone) = (@receiver.round, @gone)
  outcome = @finish()
  for sensor, block in outcome.readings {
    asked = @late_batches.flat_map(batch => batch).filter(request => request.sensor == sensor)
    ages = asked.map(request => Int(u8.wrap(round) -% request.bytes[0]))
    counted = ages.filter(age => not gone.has((u32(sensor), age)))
    expect ages.reversed().is_sorted() and Set.of(counted).size <= limits.catch_up_blocks
    expect ages.is_empty() or block is not none
  }

  (blocks, outcome)
}

// Returns a block's round, counted from the first, and its sensor.
fn place_of(round: u32, sensor: u32) -> (Int, Int) { (Int(round -% first_round), Int(sensor)) }

test "on a bad radio, each block is exact or lost, just once, before its backlog ends" (
  seed: Int,
  size: SmallBlock,
  limits: Limits,
  spells: [Spell; 8],
  fates: [Fate; 3],
) {
  set_time_limit(120s)
  var world = World.with_backlog(seed, size, limits)
  world.fates = copy fates[..]
  world.account_for_each_block(spells, limits)
}

test "that holds while twins come and go, and each counts until it's changed" (
  seed: Int,
  size: SmallBlock,
  limits: Limits,
  spells: [Spell; 8],
  fates: [Fate; 3],
) {
  set_time_limit(120s)
  var world = World.with_backlog(seed, size, limits)
  (world.fates, world.changes_twins) = (copy fates[..], true)
  world.account_for_each_block(spells, limits)
}

fn World.account_for_each_block(edit self, spells: [Spell], limits: Limits) {
  var owed = Map<(Int, Int), List<i16>>()
  for round, spell in [quiet_spell] + spells[..] {
    (blocks, outcome) = @run_spell(spell, limits)
    for sensor, block in outcome.readings {
      if block is none {
        owed[(round, sensor)] = blocks[sensor]
      } else {
        expect block == blocks[sensor]
      }
    }

    late = outcome.late.map(block => place_of(block.round, block.sensor))
    lost = outcome.lost.map(block => place_of(block.round, block.sensor))
    expect late.is_sorted() and lost.is_sorted()
    for i, place in late { expect owed.swap_remove(place) == outcome.late[i].readings }
    for place in lost { expect owed.swap_remove(place) is not none }
    expect owed.all((place, _) => place.0 + limits.backlog > round)
  }
}

test "on a sound radio, the oldest blocks that are kept come first, whatever another sensor answers" (
  seed: Int,
  size: SmallBlock,
  limits: Limits,
  spells: [Spell; 8],
  garbling: AnySensor?,
) {
  set_time_limit(120s)
  var world = World.with_backlog(seed, size, limits)
  world.garbling = garbling.map(sensor => u32(sensor))

  // Each sensor's missing rounds, and the round in which it last started.
  var missing = List.filled(sensors, List<Int>()), started = [0; sensors]
  for round, spell in [quiet_spell] + spells[..] {
    if spell.restarts is some(sensor) { started[sensor] = round }
    (_, outcome) = world.run_spell(spell, limits)
    for sensor in 0..sensors {
      expect (outcome.readings[sensor] is none) == spell.out_of_range[sensor]
      if garbling == sensor { continue }
      if spell.out_of_range[sensor] { missing[sensor].push(round) }
      turns = if spell.out_of_range[sensor] { 0 } else { limits.catch_up_blocks }
      var late = List<Int>(), lost = List<Int>()
      for missed in missing[sensor] {
        is_asked = late.size < turns
        if is_asked and missed >= max(started[sensor], round - limits.senders_keep()) {
          late.push(missed)
        } else if is_asked or missed + limits.backlog == round {
          lost.push(missed)
        }
      }

      missing[sensor].retain(missed => not late.has(missed) and not lost.has(missed))
      expect late
        == rounds_of(sensor, outcome.late.map(block => place_of(block.round, block.sensor)))
      expect lost
        == rounds_of(sensor, outcome.lost.map(block => place_of(block.round, block.sensor)))
    }
  }
}

fn rounds_of(sensor: Int, places: [(Int, Int)]) -> List<Int> {
  places.filter(place => place.1 == sensor).map(place => place.0)
}

// Links fail and mend one at a time, so that outages overlap without starting together.
fn World.change_links(edit self, deaf_share: F64) {
  for sensor in 0..sensors {
    if @rng.chance(0.5) { continue }
    is_faulty = not (@out_of_range[sensor] or @deaf[sensor]) or @rng.chance(0.3)
    @deaf[sensor] = is_faulty and @rng.chance(deaf_share)
    @out_of_range[sensor] = is_faulty and not @deaf[sensor]
  }
}

test "a sensor isn't asked for more of a block while a neighbor is asked for that round's" (
  seed: Int,
  size: SmallBlock,
  changes_twins: Bool,
  rounds: [Weather; 12],
) {
  set_time_limit(120s)
  var world =
    World.new(seed, size, [], sensors, Options { whole_senders: 1, backlog: 4, patience: 999 })
  world.changes_twins = changes_twins
  _ = world.run_sound_round(:calm)
  for weather in rounds {
    world.change_links(deaf_share: 0.0)
    world.exchange(world.blocks_in(weather))
    for batch in world.late_batches {
      asked = batch.map(request => (u32(request.bytes[0]), request.sensor))
      for i, (round, sensor) in asked {
        is_for_more = batch[i].bytes[1] / 16 > 0
        neighbors = world.neighbors_of(round, sensor)
        expect not (is_for_more and neighbors.any(neighbor => asked.has((round, neighbor))))
      }
    }

    _ = world.finish()
  }
}

type ShortBacklog = Int where 0 <= it <= 2

// Here each sensor predicts any other from one layer, except for some blocks that are sent out of
// range. With twins, each sensor depends on the one before.
test "a block that's heard is neither missed nor lost while decoded neighbors predict it" (
  seed: Int,
  size: SmallBlock,
  backlog: ShortBacklog,
  patience: Few,
  has_twins: Bool,
) {
  set_time_limit(120s)
  limits = Limits { backlog, catch_up_blocks: each(1, 4), patience, tries: 2 }
  var world = World.with_backlog(seed, size, limits)
  if has_twins {
    for sensor in 1..sensors { world.name_twin(u32(sensor), u32(sensor - 1)) }
  }

  // These have each block's round and sensor.
  var heard = Set<(u32, u32)>(), decoded = Set<(u32, u32)>(), surprising = Set<(u32, u32)>()
  for _ in 0..200 {
    round = world.receiver.round
    var blocks = world.level_blocks()
    for sensor in 0..sensors {
      if not world.out_of_range[sensor] {
        heard.add((round, u32(sensor)))
      } else if world.rng.chance(0.5) {
        surprising.add((round, u32(sensor)))
        blocks[sensor][size - 1] += 500
      }
    }

    world.exchange(blocks)
    outcome = world.finish()
    var given_up = outcome.lost.map(block => (block.round, block.sensor))
    for sensor, block in outcome.readings {
      place = (round, u32(sensor))
      if block is none { given_up.push(place) } else { decoded.add(place) }
    }

    for block in outcome.late { decoded.add((block.round, block.sensor)) }
    for (its_round, sensor) in given_up {
      neighbors = world.neighbors_of(its_round, sensor)
      known = neighbors.map(neighbor => (its_round, neighbor)).filter(other => decoded.has(other))
      is_predicted = not known.is_empty() and not known.any(other => surprising.has(other))
      expect not (is_predicted and heard.has((its_round, sensor)))
    }

    world.change_links(deaf_share: 0.5)
  }
}

// These are long enough for a predictor's offset to catch up with a step.
type SettlingBlock = SmallBlock where it >= 16

// Each sensor predicts any other exactly, but the deaf one drifts a step in each round, and its
// layers cover only a few steps. The others go out of range for spells of any length.
test "a sensor that can't hear is followed as it drifts, however its neighbors come and go" (
  seed: Int,
  size: SettlingBlock,
  backlog: ShortBacklog,
) {
  set_time_limit(120s)
  limits = Limits { backlog, catch_up_blocks: 4, patience: 4, tries: 1 }
  var world = World.with_backlog(seed, size, limits)
  world.exchange(world.level_blocks())
  Assignment { sensor: deaf, neighbors, .. } = world.finish().assignments[sensors - 1]
  _ = world.senders[deaf].receive([4])
  world.deaf[deaf] = true

  // The latest round in which each sensor and the deaf one were both on time.
  var together = [0; sensors]
  for round in 1..=60 {
    for edit is_out in world.out_of_range { is_out = is_out != world.rng.chance(0.15) }
    world.out_of_range[deaf] = round == 1 or world.rng.chance(0.1)
    var blocks = world.level_blocks()
    for edit reading in blocks[deaf] { reading += i16(round) }
    world.exchange(blocks)
    on_time = neighbors.filter(neighbor => not world.out_of_range[neighbor])
    if world.finish().readings[deaf] is some(block) {
      expect block == blocks[deaf]
      for neighbor in on_time { together[neighbor] = round }
    } else {
      expect world.out_of_range[deaf] or on_time.all(neighbor => round - together[neighbor] > 5)
    }
  }
}

// The third sensor reads the sum of the others, so each needs both of the rest. One of those is out
// of range in round 3, when nothing moves. The other blocks end just as still, so no offset is off.
test "a neighbor that comes back counts at once, if the others can't do without it" {
  var world = World.new(1, 64, [], 3), deaf = u32(0)
  for round in 0..=5 {
    var blocks = List.filled_by(2, _ => world.blocks_in(:calm)[0])
    still_from = if round == 3 { 0 } else { 32 }
    for edit block in blocks { block[still_from..].fill(500) }

    blocks.push(List.filled_by(64, i => blocks[0][i] + blocks[1][i]))
    world.out_of_range[deaf] = round == 2
    world.out_of_range[(deaf + 1) % 3] = round == 3
    world.exchange(blocks)
    outcome = world.finish()
    expect round == 2 or outcome.readings[deaf] == blocks[deaf]
    if round == 1 {
      deaf = outcome.assignments[2].sensor
      expect world.senders[deaf].layers <= 2
      world.deaf[deaf] = true
    }
  }
}

// How the receiver comes by a block.
type Route = on_time | after_a_miss | late

// The sensor is deaf whenever its block is meant to be on time, so that a request would be no help.
test "whatever was learned, a sensor that moves just as its twin does needs no more layers" (
  seed: Int,
  learned: [Weather; 2],
  difference: i16,
  moves: [i16; 64],
) {
  set_time_limit(120s)
  route = each(Route.all)
  var world = World.new(seed, 64, [], sensors, Options { whole_senders: 1, backlog: 1 })
  world.name_twin(1, 0)
  for weather in learned { _ = world.run_sound_round(weather) }

  // They keep their difference for a round before they move.
  var blocks = world.blocks_in(:calm)
  blocks[1] = blocks[0].map(reading => reading +% difference)
  for is_missed in [false, route is :after_a_miss] {
    world.out_of_range[1] = is_missed
    world.exchange(blocks)
    _ = world.finish()
  }

  (blocks[0], blocks[1]) = (copy moves[..], moves.map(reading => reading +% difference))
  (world.deaf[1], world.out_of_range[1]) = (route is not :late, route is :late)
  world.exchange(blocks)
  on_time = world.finish().readings[1]
  if route is :late {
    world.out_of_range[1] = false
    world.exchange(blocks)
    expect world.late_batches.size == 1
    expect world.finish().late.map(block => block.readings) == [blocks[1]]
  } else {
    expect on_time == blocks[1]
  }
}
