import quantized { Format, NotFinite, Range, quantize }
import random
import ./helpers/exact { exactly }
import ./helpers/rules { expect_bounded, expect_stored }
import ./helpers/samples { any_floats, any_format, eight_bits, gauge }

test "quantizing keeps the rules" (seed: u32, size: u8) {
  var rng = random.new(seed)
  floats = any_floats(edit rng, size % 64)
  format = any_format(edit rng)
  vector = quantize(floats, format)
  expect_stored(vector, format, exactly(floats))
  expect_bounded(vector, exactly(floats))
}

test "any floats are either stored or refused" (floats: List<F64>, format: Format) {
  if floats.find_where(float => not float.is_finite()) is some(index) {
    expect quantize(floats, format) fails NotFinite { index }
  } else {
    expect_stored(quantize(floats, format), format, exactly(floats))
    expect_bounded(quantize(floats, format), exactly(floats))
  }
}

test "each block gets its own scale and zero point" {
  floats = [0.0, 17.0, 255.0, 3.0, -25.0, 38.75, 0.25]
  vector = quantize(floats, eight_bits)
  expect vector.blocks.map(block => (block.scale(), Int(block.zero_point)))
    == [(1.0, 0), (0.25, 100)]
  expect vector.to_floats() == floats and vector.error_bound() == 0.0
  expect vector.get(-1) is none and vector.get(7) is none
}

test "an empty vector has no blocks and no error" {
  vector = quantize([], eight_bits)
  expect vector.to_floats() == [] and vector.blocks.is_empty() and vector.error_bound() == 0.0
}

test "the largest floats saturate and are counted" {
  floats = [F64.max_value(), 0.0, -F64.max_value()]
  format = Format { bits: each(2..=16), block_size: each(1, 3, Int.max_value()) }
  vector = quantize(floats, format)
  expect vector.clipped == 2
  expect_stored(vector, format, exactly(floats))
  expect_bounded(vector, exactly(floats))
}

test "a fixed range clips a spike of any size, and leaves its neighbors alone" {
  spike = each(300.0, 1e6, 1e9, 1e300)
  floats = [spike, 7.0, -spike, 255.4]
  vector = quantize(floats, gauge)
  expect vector.to_floats() == [255.0, 7.0, 0.0, 255.0] and vector.clipped == 2
  expect spike <= vector.error_bound() <= 2.0 * spike
}

test "a fixed range is widened to include zero" {
  format = Format { ..eight_bits, scaling: :fixed(Range { low: -255.0, high: -100.0 }) }
  vector = quantize([0.0, -50.0, -255.0], format)
  expect vector.to_floats() == [0.0, -50.0, -255.0] and vector.clipped == 0
}

test "16-bit entries saturate at the top of a fixed range, and are counted" {
  // A step is about 0.000015, so both numbers are well past the end.
  high = each(0.0, 1.0)
  format = Format { bits: 16, block_size: 2, scaling: :fixed(Range { low: high - 1.0, high }) }
  vector = quantize([high + 0.00004, high + 5.0], format)
  expect vector.to_floats().all(float => (float - high).abs() <= vector.blocks[0].scale() / 2.0)
  expect vector.clipped == 2
}

test "negative zero comes back as zero" {
  vector = quantize([-0.0, each(-1.0, -0.0, 1.0)], eight_bits)
  expect vector.to_floats()[0].bits() == 0 and vector.get(0).map(float => float.bits()) == 0
}

test "the smallest float rounds to zero, and the bound says so" {
  vector = quantize([F64.from_bits(1)], eight_bits)
  expect vector.get(0) == 0.0 and vector.error_bound() > 0.0
}

test "4-bit entries take half a byte each, and a block takes 16 bytes" {
  vector = quantize(List.filled(1024, 1.0), Format { bits: 4, block_size: 128 })
  expect vector.byte_size() == 512 + 8 + 8 * 16
}

expect quantize([1.0, F64.nan()], eight_bits) fails NotFinite { index: 1 }
expect "{NotFinite { index: 3 }}" == "the number at index 3 isn't finite"
