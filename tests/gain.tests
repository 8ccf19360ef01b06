import quantized { Block, Format, GainNotFinite, Vector, load, quantize }
import random
import ./helpers/exact { Exact, exactly, multiples }
import ./helpers/rules { expect_bounded, expect_range, expect_rounded, expect_usable }
import ./helpers/samples {
  any_floats, any_format, any_gain, any_vector, codes_of, eight_bits, gauge, signed_gauge,
}
import ./helpers/saved { expect_same }

// It holds [10, 0, 255, 20, -30, 480], with scales of 1 and 2, and bounds of 0.5 and 0.
fn readings() -> Vector {
  quantize([10.25, 0.0, 255.0, 20.5, -30.0, 480.0], eight_bits)
}

fn zero_points_of(vector: Vector) -> List<u16> { vector.blocks.map(block => block.zero_point) }

// A bound that isn't 0 may be over in its last few binary places.
fn expect_bounds(vector: Vector, bounds: [F64]) {
  expect vector.blocks.size == bounds.size
  for i, bound in bounds {
    expect bound <= vector.blocks[i].error_bound <= bound * (1.0 + 4.0 * F64.epsilon())
  }
}

test "a positive gain goes into the scales and the bounds" {
  tripled = readings().times(3.0)
  expect tripled.to_floats() == [30.0, 0.0, 765.0, 60.0, -90.0, 1440.0]
  expect codes_of(tripled) == [10, 0, 255, 20, 0, 255] and zero_points_of(tripled) == [0, 15]
  expect tripled.blocks.map(block => block.scale()) == [3.0, 6.0] and tripled.clipped == 0
  expect_bounds(tripled, [1.5, 0.0])
}

test "a negative gain mirrors the codes and the zero points" {
  vector = readings().times(-0.5)
  expect vector.to_floats() == [-5.0, 0.0, -127.5, -10.0, 15.0, -240.0]
  expect codes_of(vector) == [245, 255, 0, 235, 255, 0] and zero_points_of(vector) == [255, 240]
  expect_bounds(vector, [0.25, 0.0])
}

expect readings().add(readings().times(-1.0)).to_floats() == [0.0; 6]

test "a gain that no scale holds exactly still keeps the codes" {
  tenths = readings().times(0.1)
  expect codes_of(tenths) == codes_of(readings()) and zero_points_of(tenths) == [0, 15]
  for i, wanted in [1.0, 0.0, 25.5, 2.0, -3.0, 48.0] {
    expect (tenths.to_floats()[i] - wanted).abs() <= 1e-4 * wanted.abs()
  }
}

test "gains of 1 and -1 are exact at 4 bits" {
  vector = quantize([-1.0, 1.0, 0.5], Format { bits: 4, block_size: 4 })
  expect codes_of(vector) == [0, 14, 11] and zero_points_of(vector) == [7]
  expect vector.times(1.0).to_floats() == vector.to_floats()

  opposite = vector.times(-1.0)
  expect opposite.to_floats() == vector.to_floats().map(float => -float)
  expect codes_of(opposite) == [15, 1, 4] and zero_points_of(opposite) == [8]
}

test "an outlier that was clipped stays in the bound, and isn't counted again" {
  floats = List.filled_by(30, i => F64(1 + i % 3)) + [5.0]
  vector = quantize(floats, Format { bits: 2, block_size: 32, scaling: :clip_outliers })
  expect vector.blocks[0].scale() == 1.03515625 and vector.clipped == 1
  expect_bounds(vector, [1.89453125])

  doubled = vector.times(2.0)
  expect codes_of(doubled) == codes_of(vector) and doubled.format == vector.format
  expect doubled.blocks[0].scale() == 2.0703125 and doubled.clipped == 0
  expect_bounds(doubled, [3.7890625])
}

test "a gain that isn't finite fails, even for an empty vector" {
  vector = each(readings(), quantize([], eight_bits))
  expect vector.times(each(F64.nan(), F64.infinity(), -F64.infinity())) fails GainNotFinite {}
}

expect "{GainNotFinite {}}" == "the gain isn't finite"

test "an empty vector stays empty, in the same format" {
  format = each(eight_bits, gauge, Format { ..eight_bits, scaling: :clip_outliers })
  expect_same(quantize([], format).times(2.0), quantize([], format))
}

test "a gain of zero gives exact zeros, even after an infinite bound" {
  huge = quantize([1e300; 6], eight_bits)
  vector = each(readings(), huge.multiply(huge), huge.rescale(gauge))
  zeros = vector.times(each(0.0, -0.0))
  expect zeros.to_floats().map(float => float.bits()) == [0; 6]
  expect zeros.error_bound() == 0.0 and zeros.clipped == 0
  expect_same(load(zeros.save()), zeros)
}

test "a fixed range keeps its scale, and clips what a gain takes outside it" {
  vector = quantize([10.0, 0.0, 100.0, 5.0, 7.0], gauge)
  (tripled, halved, opposite) = (vector.times(3.0), vector.times(0.5), vector.times(-1.0))
  expect tripled.to_floats() == [30.0, 0.0, 255.0, 15.0, 21.0] and tripled.format == gauge
  expect tripled.clipped == 1 and tripled.error_bound() == 45.0
  expect halved.to_floats() == [5.0, 0.0, 50.0, 2.0, 4.0]
  expect halved.clipped == 0 and halved.error_bound() == 0.5
  expect opposite.to_floats() == [0.0; 5]
  expect opposite.clipped == 4 and opposite.error_bound() == 100.0
}

test "a gain's last bit breaks a tie" {
  vector = quantize([5.0, 7.0, -5.0, -7.0], signed_gauge)
  expect vector.times(F64.from_bits(0.5.bits() + 1)).to_floats() == [3.0, 4.0, -3.0, -4.0]
  expect vector.times(F64.from_bits(0.5.bits() - 1)).to_floats() == [2.0, 3.0, -2.0, -3.0]
}

test "a clipped entry's bound covers the gain's last bits" {
  gain = 4096.0 + F64(each(1..16)).ldexp(-each(34, 35, 36, 40))
  expect_bounded(quantize([1.0], gauge).times(gain), exactly([gain]))
}

test "16-bit codes are kept up to half a step of error, and no further" {
  // The scale is 1, which this takes to a quarter of the way between two others. The nearest is
  // 20000 / 2^14, so an entry of 40000 steps is just half a step off.
  gain = 20000.25.ldexp(-14)
  format = Format { bits: 16, block_size: 2, scaling: each(:fit, :clip_outliers) }
  vector = quantize([40000.0, -25535.0, 40001.0, -25534.0], format)
  outcome = vector.times(gain)
  expect codes_of(outcome)[..2] == codes_of(vector)[..2]
  expect outcome.blocks.map(block => block.multiplier) == [20000, 20001] and outcome.clipped == 0
  expect_follows_model(vector, gain * each(1.0, -1.0))
}

test "a scale is the nearest one, at a tie and around a power of two" {
  expect_follows_model(readings(), 1.0 + F64(each(-8..=16)).ldexp(-17))
}

test "a block that a gain takes out of reach saturates, and the others keep their codes" {
  sign = each(1.0, -1.0)
  vector = quantize([3e307, 0.0, 0.5, 0.25], Format { ..eight_bits, block_size: 2 })
  expect vector.times(2.0 * sign).get(0) == 2.0 * sign * vector.to_floats()[0]

  gain = sign * each(4.0, F64.max_value().ldexp(-2))
  outcome = vector.times(gain)
  expect 4e307 < sign * outcome.to_floats()[0] < 5e307 and outcome.clipped == 1
  expect_follows_model(vector, gain)
}

test "the most extreme gains keep the rules" {
  size = each(F64.from_bits(1 << 22), 1.0, F64.max_value())
  vector =
    quantize([size, 0.0, -size, size / 3.0, 0.0], Format { ..eight_bits, bits: each(2, 8, 16) })
  gain = each(F64.from_bits(1), 1.0.ldexp(-1060), 1.0.ldexp(-1059), 0.5, F64.max_value())
  expect_follows_model(vector, gain * each(1.0, -1.0))
}

test "long blocks keep the rules, wherever they start" {
  floats = List.filled_by(1100, i => F64(i) * F64(i).sin())
  format = Format { bits: each(5, 16), block_size: each(701, Int.max_value()) }
  expect_follows_model(quantize(floats, format), -0.3)
}

test "a gain keeps the rules, and the codes wherever those allow" (seed: u32, size: u8) {
  var rng = random.new(seed)
  vector = any_vector(edit rng, size % 64)
  expect_follows_model(vector, any_gain(edit rng))
}

fn expect_follows_model(vector: Vector, gain: F64) {
  (outcome, format) = (vector.times(gain), vector.format)
  expect outcome.format == format and outcome.blocks.size == vector.blocks.size

  var wanted = multiples(exactly(vector.to_floats()), gain)
  expect_bounded(outcome, wanted)
  is_fixed = format.scaling is :fixed(_)
  for index, codes in codes_of(vector).chunks(format.block_size).list() {
    (before, after) = (vector.blocks[index], outcome.blocks[index])
    start = index * format.block_size
    if not is_fixed and scale_that_absorbs(before, codes, gain) is some(scale) {
      expect Exact(after.scale()).compare(scale) == 0 and after.top_code == before.top_code
      expect after.zero_point == code_after_gain(before, before.zero_point, gain)
      for i, code in codes {
        expect outcome.code(start + i) == code_after_gain(before, code, gain)

        // The model found it within half a step, and it's kept even at a tie.
        wanted[start + i] = Exact(after.value(code_after_gain(before, code, gain)))
      }
    } else {
      scaled_as = if is_fixed { format } else { Format { ..format, scaling: :fit } }
      expect_range(after, scaled_as, wanted[start..start + codes.size])
    }
  }

  expect_rounded(outcome, wanted)
}

fn code_after_gain(block: Block, code: u16, gain: F64) -> u16 {
  if gain < 0.0 { block.top_code - code } else { code }
}

// The nearest scale, if it's one that could be loaded and leaves each entry within half a step.
fn scale_that_absorbs(block: Block, codes: [u16], gain: F64) -> Exact? {
  ideal = Exact(block.scale()).times(Exact(gain.abs()))
  (gain_fraction, gain_exponent) = gain.abs().frexp()
  (fraction, exponent) = (gain_fraction * F64(block.multiplier)).frexp()
  last_place = Exact(1.0).ldexp(block.exponent + gain_exponent + exponent - 15)
  below = Exact(fraction.ldexp(15).floor()).times(last_place)
  above = below.plus(last_place)
  scale = if ideal.distance(below).compare(ideal.distance(above)) < 0 { below } else { above }

  reach = scale.times(Exact(F64(max(block.zero_point, block.top_code - block.zero_point))))
  can_load =
    scale.compare(Exact(1.0).ldexp(-1060)) > 0 and reach.compare(Exact(1.0).ldexp(1023)) < 0
  are_close = codes.all(code => {
    error = ideal.distance(scale).times(Exact(F64(block.level(code).abs())))
    error.ldexp(1).compare(scale) <= 0
  })

  if can_load and are_close { scale } else { none }
}

test "a gain of 1 changes no code, scale or bound" (seed: u32, size: u8) {
  var rng = random.new(seed)
  vector = any_vector(edit rng, size % 64)
  for before in [vector, vector.times(any_gain(edit rng))] {
    after = before.times(1.0)
    expect codes_of(after) == codes_of(before) and after.blocks == before.blocks
    expect after.clipped == 0
  }
}

test "a gain's result works in every other operation" (seed: u32, size: u8) {
  var rng = random.new(seed)
  vector = any_vector(edit rng, size % 24).times(any_gain(edit rng))
  expect_usable(edit rng, vector)
}

test "a chain of gains stays within its bounds, and can be saved" (seed: u32, size: u8) {
  var rng = random.new(seed)
  floats = any_floats(edit rng, size % 24)
  var vector = quantize(floats, any_format(edit rng)), truth = exactly(floats)
  for _ in 0..4 {
    gain = any_gain(edit rng)
    (vector, truth) = (vector.times(gain), multiples(truth, gain))
    expect_bounded(vector, truth)
    expect_same(load(vector.save()), vector)
  }
}
