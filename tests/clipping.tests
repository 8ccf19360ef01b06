import math
import quantized { Format, Range, Scaling, Vector, quantize }
import random
import ./helpers/exact { exactly }
import ./helpers/rules { expect_clipping_pays }
import ./helpers/samples { any_floats, eight_bits }

test "a block only changes if that lowers its squared error" (seed: u32, size: u8) {
  var rng = random.new(seed)
  floats = any_floats(edit rng, size)
  format = Format { bits: 2 + rng.below(4), block_size: 1 + rng.below(128) }
  clipped = quantize(floats, Format { ..format, scaling: :clip_outliers })
  expect_clipping_pays(clipped, quantize(floats, format), exactly(floats))
}

// Returns the vector with outliers clipped, and its squared error as a share of a fitted one's.
fn clip_as_one_block(floats: [F64], bits: Int) -> (Vector, F64) {
  fitted = quantize(floats, Format { bits, block_size: floats.size })
  clipped = quantize(floats, Format { ..fitted.format, scaling: :clip_outliers })
  (clipped, squared_error(clipped, floats) / squared_error(fitted, floats))
}

fn squared_error(vector: Vector, floats: [F64]) -> F64 {
  math.sum_of_pairs(vector.to_floats(), floats, (stored, float) => (stored - float).powi(2))
}

test "an outlier of either sign is clipped when many small entries gain by it" {
  var floats = List.filled_by(2000, i => F64(i).sin())
  floats[7] = each(12.0, -12.0)
  (vector, share) = clip_as_one_block(floats, 4)
  expect vector.clipped >= 1 and vector.to_floats()[7].abs() < 10.0
  expect share < 0.75  // An exhaustive search gets 0.744.
}

// The least squared error of the fixed ranges that shrink the block's own by up to a half.
fn error_of_a_plain_search(floats: [F64], bits: Int) -> F64 {
  low = floats.min() else panic("the block is empty")
  high = floats.max() else panic("the block is empty")
  var least = F64.infinity()
  for twentieths in 10..=20 {
    share = F64(twentieths) / 20.0
    scaling: Scaling = :fixed(Range { low: low * share, high: high * share })
    vector = quantize(floats, Format { bits, block_size: floats.size, scaling })
    least = min(least, squared_error(vector, floats))
  }

  least
}

test "clipping does about as well as a plain search, from small blocks to wide codes" {
  (bits, block_size) = each((2, 16), (4, 256), (6, 4096), (8, 16384))
  var rng = random.new(1)
  floats = List.filled_by(max(block_size, 8192), _ => rng.normal())
  var plain = 0.0
  for block in floats.chunks(block_size) { plain += error_of_a_plain_search(block, bits) }

  clipped = quantize(floats, Format { bits, block_size, scaling: :clip_outliers })
  expect clipped.clipped > 0 and squared_error(clipped, floats) < 1.01 * plain
}

test "the search gets past limits that gain nothing" {
  var floats = List.filled_by(8000, i => if i % 2 == 0 { 1.0 } else { -1.0 })
  floats[0] = 40.0
  (vector, share) = clip_as_one_block(floats, 2)
  expect vector.clipped == 1 and share < 0.25
}

test "an outlier is kept when clipping it would cost more than it saves" {
  floats = [0.0, 1.0, 2.0, 255.0]
  vector = quantize(floats, Format { ..eight_bits, scaling: :clip_outliers })
  expect vector.to_floats() == floats and vector.clipped == 0
}

test "the search stops just where a number is too large for any range" {
  sign = each(1.0, -1.0)
  var floats = List.filled_by(8000, i => if i % 2 == 0 { 1e306 } else { -1e306 })
  format = Format { bits: 2, block_size: floats.size, scaling: :clip_outliers }
  floats[0] = sign.ldexp(1022)
  expect quantize(floats, format).blocks
    == quantize(floats, Format { ..format, scaling: :fit }).blocks

  floats[0] = floats[0].nextafter(0.0)
  expect quantize(floats, format).to_floats()[0].abs() < 1e307
}
