import codec
import quantized { Bits, Format, Range, quantize }
import random
import ./helpers/layout { Fields, fixed_block }
import ./helpers/samples { any_floats, any_vector, gauge_readings }

test "a vector is saved as README.md says, in 48 bytes more than it reports" (seed: u32, size: u8) {
  var rng = random.new(seed)
  vector = any_vector(edit rng, size % 64)
  expect vector.save() == Fields.of(vector).write()
  expect vector.save().size == vector.byte_size() + 48
}

// Loading insists on these blocks, so a release that chose others couldn't load this one's vectors.
fn expect_fixed_block(range: Range, bits: Bits) {
  vector = quantize([0.0], Format { bits, block_size: 1, scaling: :fixed(range) })
  expect Fields.of(vector).blocks == [fixed_block(range, bits)]
}

test "a fixed range gets the block that README.md says" (range: Range, seed: u32, bits: Bits) {
  expect_fixed_block(range, bits)

  var rng = random.new(seed)
  for _ in 0..20 {
    ends = any_floats(edit rng, 2)
    if ends[0] < ends[1] {
      expect_fixed_block(Range { low: ends[0], high: ends[1] }, bits)
    }
  }
}

// Python's struct and zlib wrote these bytes, from README.md.
test "the layout, worked by hand" {
  expect gauge_readings().byte_size() == 45 and gauge_readings().save().size <= 101
  expect codec.hex(gauge_readings().save())
    == [
      "5155414e54010802",                                  // QUANT, version 1, 8 bits, fixed
      "040000000000000005000000000000000200000000000000",  // In blocks of 4, 5 entries, 2 clipped
      "00000000000000000000000000e06f40",                  // From 0 to 255
      "a44101b3",
      "0080f1ff0000ff000000000000804640",  // A scale of 1, and a bound of 45
      "0080f1ff0000ff00000000000000e03f",  // The same scale, and a bound of 0.5
      "0a00ff0014",
      "cea9ff36",
    ].join("")
}
