import quantized { Format, GainNotFinite, Range, Vector, load, quantize }
import random
import ./exact { multiples }
import ./rules { exactly, expect_bounded, expect_stored }
import ./samples { any_floats, any_format, any_gain, any_vector, expect_same, gauge }

const bytes = Format { bits: 8, block_size: 4 }

// It holds [10, 0, 255, 20, -30, 480], with scales of 1 and 2, and bounds of 0.5 and 0.
fn readings() -> Vector { quantize([10.25, 0.0, 255.0, 20.5, -30.0, 480.0], bytes) }

test "a gain that isn't finite fails, even for an empty vector" {
  vector = each(readings(), quantize([], bytes))
  expect vector.times(each(F64.nan(), F64.infinity(), -F64.infinity())) fails GainNotFinite {}
}

expect "{GainNotFinite {}}" == "the gain isn't finite"

test "an empty vector stays empty, in the same format" {
  format = each(bytes, gauge, Format { ..bytes, scaling: :clip_outliers })
  expect_same(quantize([], format).times(2.0), quantize([], format))
}

test "a gain of zero gives exact zeros, even after an infinite bound" {
  huge = quantize([1e300; 6], bytes)
  vector = each(readings(), huge.multiply(huge), huge.rescale(gauge))
  zeros = vector.times(each(0.0, -0.0))
  expect zeros.to_floats().map(float => float.bits()) == [0; 6]
  expect zeros.error_bound() == 0.0 and zeros.clipped == 0
  expect_same(load(zeros.save()), zeros)
}

test "a fixed range keeps its scale, and clips what a gain takes outside it" {
  vector = quantize([10.0, 0.0, 100.0, 5.0, 7.0], gauge)
  (tripled, halved, opposite) = (vector.times(3.0), vector.times(0.5), vector.times(-1.0))
  expect tripled.to_floats() == [30.0, 0.0, 255.0, 15.0, 21.0] and tripled.format == gauge
  expect tripled.clipped == 1 and tripled.error_bound() == 45.0
  expect halved.to_floats() == [5.0, 0.0, 50.0, 2.0, 4.0]
  expect halved.clipped == 0 and halved.error_bound() == 0.5
  expect opposite.to_floats() == [0.0; 5]
  expect opposite.clipped == 4 and opposite.error_bound() == 100.0
}

test "a gain's last bit breaks a tie" {
  format = Format { ..bytes, scaling: :fixed(Range { low: -128.0, high: 127.0 }) }
  vector = quantize([5.0, 7.0, -5.0, -7.0], format)
  expect vector.times(F64.from_bits(0.5.bits() + 1)).to_floats() == [3.0, 4.0, -3.0, -4.0]
  expect vector.times(F64.from_bits(0.5.bits() - 1)).to_floats() == [2.0, 3.0, -2.0, -3.0]
}

test "a clipped entry's bound covers the gain's last bits" {
  gain = 4096.0 + F64(each(1..16)).ldexp(-each(34, 35, 36, 40))
  expect_bounded(quantize([1.0], gauge).times(gain), exactly([gain]))
}

test "a gain keeps the rules" (seed: u32, size: u8) {
  var rng = random.new(seed)
  vector = any_vector(edit rng, size % 64)
  gain = any_gain(edit rng)
  expect_stored(vector.times(gain), vector.format, multiples(exactly(vector.to_floats()), gain))
}

test "a chain of gains stays within its bounds, and can be saved" (seed: u32, size: u8) {
  var rng = random.new(seed)
  floats = any_floats(edit rng, size % 24)
  var vector = quantize(floats, any_format(edit rng)), truth = exactly(floats)
  for _ in 0..4 {
    gain = any_gain(edit rng)
    (vector, truth) = (vector.times(gain), multiples(truth, gain))
    expect_bounded(vector, truth)
    expect_same(load(vector.save()), vector)
  }
}
