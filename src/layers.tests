import random

fn packed_layer(readings: [i16], layer: Layer) -> List<u8> {
  var packed = List.filled(layer_size(readings.size), u8(0xff))
  pack(readings, layer, edit packed)
  packed
}

// Follows the format by arithmetic, one reading at a time.
fn plain_layer(readings: [i16], layer: Layer) -> List<u8> {
  var packed = List<u8>()
  for i, reading in readings {
    if i % 8 == 0 { packed.push(0) }
    packed[i / 8] += u8(Int(reading).floor_div(2.pow(layer)).floor_mod(2) * 2.pow(i % 8))
  }

  packed
}

fn random_block(seed: Int, size: Size) -> List<i16> {
  var rng = random.new(seed)
  List.filled_by(size, _ => i16.wrap(rng.next()))
}

test "layers, worked by hand" {
  expect packed_layer([5, 6, -1], 0) == [0b101]
  expect packed_layer([5, 6, -1], 1) == [0b110]
  expect packed_layer([5, 6, -1], 15) == [0b100]
}

test "pack matches a plain version" (seed: Int, size: u8, layer: Layer) {
  readings = random_block(seed, size)
  expect packed_layer(readings, layer) == plain_layer(readings, layer)
}

test "every layer gives back the readings, whatever was there before" {
  size = each(0..=70)
  readings = random_block(1, size)
  var remainders = random_block(2, size).map(junk => u16.wrap(junk))
  for layer in 0..all_layers {
    unpack(packed_layer(readings, layer), layer, edit remainders)
  }

  expect remainders.map(remainder => i16.wrap(remainder)) == readings
}

test "the nearest reading may be across a carry, or across zero" {
  expect nearest(2047, 0b001, 3) == 2049
  expect nearest(1, 0b110, 3) == -2
}

test "the layers that are needed are just enough" (reading: i16, miss: i16, layers: LayerCount) {
  remainder = u16(Int(reading).floor_mod(2.pow(layers)))
  is_exact = nearest(reading -% miss, remainder, layers) == reading
  expect is_exact == (layers >= layers_needed([0, miss, -1]))
}
