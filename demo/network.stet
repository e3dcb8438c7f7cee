// Senders and a receiver, joined by a simulated radio that counts its bytes and may lose messages.

import random
import remainders { Message, Options, Outcome, Receiver, Round, Sender, SensorId }

pub data Traffic {
  // Each message counts with its packet overhead, whether or not it arrives.
  bytes_up: Int = 0,
  bytes_down: Int = 0,
  requests: Int = 0,

  // How many of those bytes were about earlier rounds.
  catch_up_bytes: Int = 0,

  // How many times the receiver had to wait for answers.
  exchanges: Int = 0,
}

pub type Network {
  receiver: Receiver,
  senders: List<Sender>,
  packet_overhead: Int,
  pub loss: F64,

  // Nothing reaches the deaf sensors, and nothing arrives from those that are unheard.
  pub deaf: List<SensorId> = [],
  pub unheard: List<SensorId> = [],
  rng: random.Rng,

  // This is the latest round's.
  pub readonly traffic: Traffic = Traffic {},
}

pub fn Network.new(
  sensors: u32,
  block_size: Size,
  loss: F64,
  options: Options = Options {},
) -> Network {
  Network {
    receiver: Receiver.new(sensors, block_size, options),
    senders: List.filled_by(sensors, sensor => Sender.new(u32(sensor), options.backlog)),
    packet_overhead: options.packet_overhead,
    loss,
    rng: random.new(1),
  }
}

pub fn Network.round(self) -> Round { @receiver.round }

pub fn Network.run_round(edit self, blocks: [List<i16>]) -> Outcome {
  @traffic = Traffic {}
  for sensor, block in blocks {
    frame = @senders[sensor].send(@receiver.round, block)
    @transmit_up(u32(sensor), frame)
  }

  loop {
    requests = @receiver.decode()
    if requests.is_empty() { break }
    @traffic.exchanges += 1
    @traffic.requests += requests.size
    before = @traffic.bytes_up + @traffic.bytes_down
    for request in requests { @transmit_down(request) }

    // A batch is all for this round, or all for earlier ones.
    if requests[0].bytes[0] != u8.wrap(@receiver.round) {
      @traffic.catch_up_bytes += @traffic.bytes_up + @traffic.bytes_down - before
    }
  }

  outcome = @receiver.finish_round()
  for notice in outcome.notices { @transmit_down(notice) }
  outcome
}

fn Network.transmit_up(edit self, sensor: SensorId, frame: [u8]) {
  @traffic.bytes_up += frame.size + @packet_overhead
  if @rng.chance(@loss) or @unheard.has(sensor) { return }
  @receiver.receive(sensor, frame)
}

fn Network.transmit_down(edit self, message: Message) {
  @traffic.bytes_down += message.bytes.size + @packet_overhead
  if @rng.chance(@loss) or @deaf.has(message.sensor) { return }
  if @senders[message.sensor].receive(message.bytes) is some(frame) {
    @transmit_up(message.sensor, frame)
  }
}
