// Someone who names twins, and remembers the ones that were accepted.
import random { Rng }
import ./gateway { Gateway }

pub data Installer {
  // Whether they change twins at any point in a round.
  is_restless: Bool = false,
  twins: Map<u32, u32> = Map(),
}

pub fn Installer.name_twin(edit self, sensor: u32, twin: u32?, edit gateway: Gateway) {
  gateway.set_twin(sensor, twin) catch :own_twin | :forms_loop { return }
  if twin is some(named) { @twins[sensor] = named } else { _ = @twins.swap_remove(sensor) }
}

// The number after the last sensor's stands for no twin.
pub fn Installer.change_a_twin(edit self, edit gateway: Gateway, edit rng: Rng) {
  count = gateway.receiver.sensor_count()
  (sensor, named) = (u32(rng.below(count)), u32(rng.below(count + 1)))
  @name_twin(sensor, if named < count { some(named) } else { none }, edit gateway)
}
