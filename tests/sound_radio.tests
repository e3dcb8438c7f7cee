// Drawn readings and twins, on a radio that loses and damages nothing at random.
import remainders { Message, Options }
import ./support/radio { sensors }
import ./support/world { SmallBlock, Weather, World }

test "a sound radio delivers every block" (seed: Int, size: SmallBlock, rounds: [Weather; 4]) {
  var world = World.new(seed, size, [])
  for weather in rounds { _ = world.run_sound_round(weather) }
}

test "whoever the twins are, a sensor that's in range is on time" (
  seed: Int,
  size: SmallBlock,
  rounds: [(Weather, [Bool; sensors]); 6],
) {
  var world = World.new(seed, size, [])
  world.installer.is_restless = true
  for (weather, out_of_range) in rounds {
    for _ in 0..sensors {
      world.installer.change_a_twin(edit world.gateway, edit world.rng)
    }

    world.radio.out_of_range = out_of_range
    blocks = world.blocks_in(weather)
    world.exchange(blocks)
    for sensor, block in world.finish().readings {
      expect if out_of_range[sensor] { block is none } else { block == blocks[sensor] }
    }
  }
}

test "dead and babbling sensors cost no other's readings" (
  seed: Int,
  size: SmallBlock,
  rounds: [Weather; 4],
) {
  var world = World.new(seed, size, [])
  for weather in rounds {
    blocks = world.blocks_in(weather)
    (dead, babbling) = (world.rng.below(2 * sensors), world.rng.below(2 * sensors))
    var frames = List.filled_by(sensors, sensor => {
      Message {
        sensor: u32(sensor),
        bytes: world.senders[sensor].send(world.gateway.round(), blocks[sensor]),
      }
    })

    while not frames.is_empty() {
      for edit frame in frames {
        if frame.sensor == babbling { frame.bytes[frame.bytes.size - 1] ^= 1 }
        if frame.sensor != dead { world.gateway.receive(frame.sensor, frame.bytes) }
      }

      frames = world.gateway.decode().map(request => {
        bytes =
          world.senders[request.sensor].receive(request.bytes) else panic("a request has an answer")
        Message { sensor: request.sensor, bytes }
      })
    }

    for sensor, block in world.finish().readings {
      if sensor == dead or sensor == babbling {
        expect block is none
      } else {
        expect block == blocks[sensor]
      }
    }
  }
}

// How the receiver comes by a block.
type Route = on_time | after_a_miss | late

// The sensor is deaf whenever its block is meant to be on time, so that a request would be no help.
test "whatever was learned, a sensor that moves just as its twin does needs no more layers" (
  seed: Int,
  learned: [Weather; 2],
  difference: i16,
  moves: [i16; 64],
) {
  set_time_limit(120s)
  route = each(Route.all)
  var world = World.new(seed, 64, [], sensors, Options { whole_senders: 1, backlog: 1 })
  world.installer.name_twin(1, 0, edit world.gateway)
  for weather in learned { _ = world.run_sound_round(weather) }

  // They keep their difference for a round before they move.
  var blocks = world.blocks_in(:calm)
  blocks[1] = blocks[0].map(reading => reading +% difference)
  for is_missed in [false, route is :after_a_miss] {
    world.radio.out_of_range[1] = is_missed
    world.exchange(blocks)
    _ = world.finish()
  }

  (blocks[0], blocks[1]) = (copy moves[..], moves.map(reading => reading +% difference))
  (world.radio.deaf[1], world.radio.out_of_range[1]) = (route is not :late, route is :late)
  world.exchange(blocks)
  on_time = world.finish().readings[1]
  if route is :late {
    world.radio.out_of_range[1] = false
    world.exchange(blocks)
    expect world.logbook.late_batches.size == 1
    expect world.finish().late.map(block => block.readings) == [blocks[1]]
  } else {
    expect on_time == blocks[1]
  }
}
