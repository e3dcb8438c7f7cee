// A radio whose links can fail, and which can lose, repeat, delay or damage any message.
import random { Rng }
import remainders { Round }

// How many sensors a drawn world has. Only these have links that can fail.
pub const sensors = 5

// What happens to one message.
pub type Fate = arrives | lost | doubled | delayed | flipped(u16) | misdirected | replaced(List<u8>)

pub data Packet { is_frame: Bool, sensor: u32, bytes: List<u8> }

pub data Radio {
  // Half of all messages meet one of these.
  fates: List<Fate>,
  out_of_range: [Bool; sensors] = [false; sensors],

  // These are heard, but nothing reaches them.
  deaf: [Bool; sensors] = [false; sensors],

  // A sensor whose answers about earlier rounds are all damaged.
  garbling: u32? = none,
  in_flight: List<Packet> = [],
  delayed: List<Packet> = [],
}

// Returns how many rounds before this one a message's round is.
pub fn age_of(bytes: [u8], round: Round) -> Int { u8.wrap(round) -% bytes[0] }

pub fn Radio.transmit(edit self, take packet: Packet, round: Round, edit rng: Rng) {
  if @out_of_range.get(packet.sensor) == true { return }
  if not packet.is_frame and @deaf.get(packet.sensor) == true { return }
  if packet.is_frame and @garbling == packet.sensor and age_of(packet.bytes, round) > 0 {
    packet.bytes[packet.bytes.size - 1] ^= 1
  }

  fate = if rng.chance(0.5) { rng.choice(@fates) else Fate.arrives } else { Fate.arrives }
  match fate {
    :arrives => {}
    :lost => return
    :doubled => @in_flight.push(packet)
    :delayed => {
      @delayed.push(packet)
      return
    }
    :flipped(bit) => packet.bytes[Int(bit) / 8 % packet.bytes.size] ^= u8(1) << (Int(bit) % 8)
    :misdirected => packet.sensor = (packet.sensor + 1) % sensors
    :replaced(bytes) => packet.bytes = bytes
  }

  @in_flight.push(packet)
}

// Now and then, the delayed packets all set off again.
pub fn Radio.release_delayed(edit self, edit rng: Rng) {
  if rng.chance(0.3) { @in_flight.append(replace(edit @delayed, [])) }
}

// Returns any one of the packets in flight.
pub fn Radio.next_arrival(edit self, edit rng: Rng) -> Packet? {
  if @in_flight.is_empty() { return none }
  @in_flight.swap_remove(rng.below(@in_flight.size))
}

// Whether a sensor's messages may be spoiled, so that refusing one is no mistake.
pub fn Radio.may_spoil(self, sensor: u32) -> Bool { not @fates.is_empty() or @garbling == sensor }

// From now on, it loses and damages nothing at random.
pub fn Radio.mend(edit self) { (@fates, @delayed) = ([], []) }

// Links fail and mend one at a time, so that outages overlap without starting together.
pub fn Radio.change_links(edit self, deaf_share: F64, edit rng: Rng) {
  for sensor in 0..sensors {
    if rng.chance(0.5) { continue }
    is_faulty = not (@out_of_range[sensor] or @deaf[sensor]) or rng.chance(0.3)
    @deaf[sensor] = is_faulty and rng.chance(deaf_share)
    @out_of_range[sensor] = is_faulty and not @deaf[sensor]
  }
}
