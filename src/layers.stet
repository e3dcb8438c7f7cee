// Cuts a block of readings into layers of bits, and puts readings back together.
//
// Layer n holds bit n of every reading, eight readings to a byte, with the first in the lowest bit.
// So the first k layers give each reading's remainder modulo 2^k.

pub const all_layers = 16

pub type Layer = Int where 0 <= it < all_layers
pub type LayerCount = Int where 1 <= it <= all_layers

// The readings that one vector holds.
const lanes = 16

// Returns the size in bytes of one layer of a block.
pub fn layer_size(block_size: Size) -> Size { (block_size + 7) / 8 }

// Writes one layer of the readings. The last byte is padded with zeros.
pub simd fn pack(readings: [i16], layer: Layer, edit packed: [u8]) {
  require packed.size == layer_size(readings.size)
  claim is_layer_of(packed, readings, layer)

  bit = u16(1) << layer
  groups = readings.size / lanes
  for group in 0..groups {
    invariant every i in 0..group * lanes {
      packed_bit(packed, i) == bit_of(u16.wrap(readings[i]), layer)
    }

    row = readings[group * lanes..(group + 1) * lanes]
    var word = u16(0)
    for k in 0..lanes {
      word |= if u16.wrap(row[k]) & bit != 0 { u16(1) << k } else { 0 }
    }

    prove every k in 0..lanes { bit_of(word, k) == bit_of(u16.wrap(row[k]), layer) }
    packed.store_le16(group * 2, word)
  }

  packed[groups * 2..].fill(0)
  for i in groups * lanes..readings.size {
    invariant every j in 0..readings.size {
      packed_bit(packed, j) == (j < i and bit_of(u16.wrap(readings[j]), layer))
    }

    if u16.wrap(readings[i]) & bit != 0 { packed[i / 8] |= u8(1) << (i % 8) }
  }
}

// Replaces one bit of each remainder with what a layer says.
pub simd fn unpack(packed: [u8], layer: Layer, edit remainders: [u16]) {
  require packed.size == layer_size(remainders.size)
  claim every i, remainder in remainders {
    remainder == with_bit((old remainders)[i], u16(1) << layer, packed_bit(packed, i))
  }

  bit = u16(1) << layer
  groups = remainders.size / lanes
  for group in 0..groups {
    invariant every j, remainder in remainders {
      remainder
        == if j < group * lanes {
          with_bit((old remainders)[j], bit, packed_bit(packed, j))
        } else {
          (old remainders)[j]
        }
    }

    edit row = remainders[group * lanes..(group + 1) * lanes]
    word = packed.load_le16(group * 2)
    for k in 0..lanes { row[k] = with_bit(row[k], bit, word & (u16(1) << k) != 0) }
  }

  for i in groups * lanes..remainders.size {
    remainders[i] = with_bit(remainders[i], bit, (packed[i / 8] >> (i % 8)) & 1 != 0)
  }
}

inline fn with_bit(word: u16, bit: u16, is_set: Bool) -> u16 {
  (word & ~bit) | if is_set { bit } else { 0 }
}

// Returns the reading that's nearest to a prediction, of those whose lowest bits are the
// remainder's. Distances wrap around, so that with every layer the prediction doesn't matter.
pub inline fn nearest(prediction: i16, remainder: u16, layers: LayerCount) -> i16 {
  claim if layers == 16 { result == i16.wrap(remainder) } by bits

  unknown = all_layers - layers
  miss = i16.wrap((remainder -% u16.wrap(prediction)) <<% unknown) >> unknown
  prediction +% miss
}

// With k layers, a prediction may be wrong by up to half of 2^k.
pub proof fn close_is_enough(reading: i16, prediction: i16, remainder: u16, layers: LayerCount) {
  require (u16.wrap(reading) ^ remainder) & (u16(0xffff) >> (16 - layers)) == 0
  require -(1 << (layers - 1)) <= Int(reading) - prediction < 1 << (layers - 1)

  claim nearest(prediction, remainder, layers) == reading by bits
}

// Returns the fewest layers that correct each of these misses. A miss is a reading less its
// prediction.
pub simd fn layers_needed(misses: [i16]) -> LayerCount {
  var magnitudes = u16(0)
  for miss in misses { magnitudes |= u16.wrap(miss ^ (miss >> 15)) }
  u64(magnitudes).bit_width() + 1
}

pub spec fn bit_of(word: u16, n: Layer) -> Bool { (word >> n) & 1 != 0 }

pub spec fn packed_bit(packed: [u8], i: Int) -> Bool {
  0 <= i < 8 * packed.size and (packed[i / 8] >> (i % 8)) & 1 != 0
}

pub spec fn is_layer_of(packed: [u8], readings: [i16], layer: Layer) -> Bool {
  every i, reading in readings { packed_bit(packed, i) == bit_of(u16.wrap(reading), layer) }
}

pub proof fn same_bits_are_equal(a: u16, b: u16) {
  require every n in 0..16 { bit_of(a, n) == bit_of(b, n) }

  claim a == b by bits
}
