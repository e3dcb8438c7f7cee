// The package as a user sees it, in a small world for tests that draw what happens.
import random
import remainders { BlockSize, Message, Options, Outcome, Receiver, Sender }
import ./gateway { Gateway }
import ./installer { Installer }
import ./logbook { Logbook }
import ./radio { Fate, Packet, Radio, sensors }
import ./rules

pub type SmallBlock = Int where 1 <= it <= 40

// What one round's readings are like.
pub type Weather = calm | spiky | extreme | chaotic

pub data World {
  gateway: Gateway,
  senders: List<Sender>,
  radio: Radio,
  installer: Installer = Installer {},
  logbook: Logbook = Logbook {},
  rng: random.Rng,

  // Whether the receiver's owner asks for some blocks whole, at any point in a round.
  asks_whole: Bool = false,
}

pub fn World.new(
  seed: Int,
  block_size: BlockSize,
  fates: [Fate],
  sensor_count: u32 = sensors,
  options: Options = Options { whole_senders: 1 },
) -> World {
  World {
    gateway: Gateway { receiver: Receiver.new(sensor_count, block_size, options) },
    senders: List.filled_by(sensor_count, sensor => Sender.new(u32(sensor), options.backlog)),
    radio: Radio { fates },
    rng: random.new(seed),
  }
}

pub fn World.blocks_in(edit self, weather: Weather) -> List<List<i16>> {
  edit rng = @rng
  air = List.filled_by(@gateway.receiver.block_size(), _ => rng.between(-100, 100))
  List.filled_by(@senders.size, sensor => air.map(level => {
    noise = rng.between(-2, 2)
    match weather {
      :calm => i16(level + 10 * sensor + noise)
      :spiky => i16(level + 10 * sensor + if rng.chance(0.1) { 100 * noise } else { noise })
      :extreme => if level + noise < 0 { i16(-32_768) } else { i16(32_767) }
      :chaotic => i16.wrap(rng.next())
    }
  }))
}

// Returns blocks that differ only by their sensors' calibrations.
pub fn World.level_blocks(edit self) -> List<List<i16>> {
  air = @blocks_in(:calm)[0]
  List.filled_by(@senders.size, sensor => air.map(level => level + i16(10 * sensor)))
}

fn World.transmit(edit self, take packet: Packet) {
  @radio.transmit(packet, @gateway.round(), edit @rng)
}

pub fn World.transmit_down(edit self, messages: [Message]) {
  for message in messages {
    @transmit(Packet { is_frame: false, sensor: message.sensor, bytes: message.bytes })
  }
}

// Delivers what's in flight, and the answers to it, in a random order.
pub fn World.deliver(edit self) {
  @radio.release_delayed(edit @rng)
  while @radio.next_arrival(edit @rng) is some(packet) {
    @hand_over(packet) catch _ { expect @radio.may_spoil(packet.sensor) }
  }
}

fn World.hand_over(edit self, packet: Packet) {
  if packet.is_frame {
    @gateway.receive(packet.sensor, packet.bytes)
    @logbook.note_frame(packet.sensor, packet.bytes, @gateway.round())
  } else if @senders[packet.sensor].receive(packet.bytes) is some(bytes) {
    @transmit(Packet { is_frame: true, sensor: packet.sensor, bytes })
  }
}

// Sends a round's blocks, and exchanges messages until the receiver has no more requests.
pub fn World.exchange(edit self, blocks: [List<i16>]) {
  for sensor, block in blocks {
    bytes = @senders[sensor].send(@gateway.round(), block)
    @transmit(Packet { is_frame: true, sensor: u32(sensor), bytes })
  }

  loop {
    if @asks_whole {
      request = @gateway.receiver.request_whole(u32(@rng.below(@senders.size)))
      @transmit_down([request])
    }

    if @installer.is_restless { @installer.change_a_twin(edit @gateway, edit @rng) }
    @deliver()
    requests = @gateway.decode()
    if requests.is_empty() { return }
    @logbook.note_requests(requests, @gateway.round())
    @transmit_down(requests)
  }
}

// Ends a round, checks it against the rules that hold in any world, and delivers its notices.
pub fn World.finish(edit self) -> Outcome {
  round = @gateway.round()
  unsaved = rules.outcome_if_none_is_saved(@gateway.receiver, @logbook.heard)
  outcome = @gateway.finish_round()
  (assignments, is_in_run) = (outcome.assignments, unsaved.readings.map(block => block is none))
  rules.expect_saving_changes_no_plan(outcome, unsaved)
  rules.expect_each_sensor_after_its_neighbors(assignments, @senders.map(sender => sender.sensor))
  rules.expect_up_to_eight_neighbors_unless_whole(assignments)
  rules.expect_sensors_in_runs_stand_alone(assignments, is_in_run)
  rules.expect_twins_are_listed(assignments, @installer.twins, is_in_run)

  @logbook.turn_page(round, assignments, is_in_run)
  @transmit_down(outcome.notices)
  @deliver()
  outcome
}

// Runs a round in which every block has to arrive, and every assignment.
pub fn World.run_sound_round(edit self, weather: Weather) -> Outcome {
  blocks = @blocks_in(weather)
  @exchange(blocks)
  outcome = @finish()
  expect outcome.readings == blocks.map(block => some(block))
  expect outcome.assignments.all(planned => @senders[planned.sensor].layers == planned.layers)
  outcome
}

pub type AnySensor = Int where 0 <= it < sensors

// A sensor is asked up to 17 times for each try, so more would only make a round long.
pub type Tries = Int where 1 <= it <= 6

// These are small, so that a few rounds reach each limit.
pub type Few = Int where 0 <= it <= 4
pub type AtLeastOne = Few where it >= 1

pub data Limits {
  backlog: Few,
  catch_up_blocks: Few,
  patience: Few,
  tries: Tries,

  // The senders' backlog, if it isn't the receiver's.
  other_backlog: AtLeastOne? = none,
}

pub fn Limits.senders_keep(self) -> Few { @other_backlog else @backlog }

// What happens in one round.
pub data Spell { weather: Weather, out_of_range: [Bool; sensors], restarts: AnySensor? }

pub const quiet_spell = Spell { weather: :calm, out_of_range: [false; sensors], restarts: none }

// The rounds' numbers go back to 0 partway through.
pub const first_round: u32 = 0xffff_fffb

pub fn World.with_backlog(seed: Int, size: BlockSize, limits: Limits) -> World {
  Limits { backlog, catch_up_blocks, patience, tries, .. } = limits
  options = Options { whole_senders: 1, tries, patience, first_round, backlog, catch_up_blocks }
  var world = World.new(seed, size, [], sensors, options)
  for edit sender in world.senders { sender = Sender.new(sender.sensor, limits.senders_keep()) }
  world.gateway.without_backlog = Receiver.new(sensors, size, Options { ..options, backlog: 0 })
  world
}

// Returns a round's blocks, and its outcome.
pub fn World.run_spell(edit self, spell: Spell, limits: Limits) -> (List<List<i16>>, Outcome) {
  @radio.out_of_range = spell.out_of_range
  if spell.restarts is some(sensor) {
    @senders[sensor] = Sender.new(u32(sensor), limits.senders_keep())
  }

  blocks = @blocks_in(spell.weather)
  @exchange(blocks)
  (round, logbook) = (@gateway.round(), @logbook)
  outcome = @finish()
  rules.expect_orderly_catching_up(outcome, logbook, round, limits.catch_up_blocks)
  (blocks, outcome)
}

// Returns a block's round, counted from the first, and its sensor.
pub fn place_of(round: u32, sensor: u32) -> (Int, Int) { (Int(round -% first_round), Int(sensor)) }
