// A sum, a product or a rescaling keeps an operand's scale in a block whose ends haven't moved.
import quantized { Format, Range, Vector, load, quantize }
import random { Rng }
import ./helpers/exact { Exact, exactly, products, sums }
import ./helpers/layout { BlockFields, Fields }
import ./helpers/rules { expect_bounded, expect_clipping_pays, expect_stored, max_range_end }
import ./helpers/samples { any_format, any_gain, any_vector, codes_of, eight_bits, gauge }
import ./helpers/saved { expect_same }

const peak = 0.9961237907409668

// Its top code is unused, so a range that was fitted to its stored values would be narrower.
fn signal(format: Format = eight_bits) -> Vector { quantize([-1.0, 1.0, 0.5], format) }

fn expect_signal(vector: Vector) {
  expect vector.to_floats() == [-peak, peak, 0.501983642578125]
  expect codes_of(vector) == [0, 254, 191] and vector.clipped == 0
  expect vector.blocks[0].scale() == 0.007843494415283203 and vector.blocks[0].zero_point == 127
}

type NoChange = add_zeros | add_to_zeros | multiply_by_ones | multiply_ones | rescale

fn NoChange.apply(self, vector: Vector, zeros_format: Format) -> Vector {
  zeros = quantize(List.filled(vector.size(), 0.0), zeros_format)
  ones = quantize(List.filled(vector.size(), 1.0), gauge)
  match self {
    :add_zeros => vector.add(zeros)
    :add_to_zeros => zeros.add(vector, vector.format)
    :multiply_by_ones => vector.multiply(ones)
    :multiply_ones => ones.multiply(vector, vector.format)
    :rescale => vector.rescale(vector.format)
  }
}

test "adding zeros, multiplying by ones or rescaling doesn't shrink a signal" {
  format = Format { ..eight_bits, scaling: each(:fit, :clip_outliers) }
  step = each(NoChange.all)
  var vector = signal(format)
  for _ in 0..100 { vector = step.apply(vector, format) }
  expect_signal(vector)
  expect 0.003876209259033203 <= vector.error_bound() < 0.003877
}

test "adding to one entry leaves the others alone" {
  (up, down) = (quantize([0.0, 0.0, 0.25], eight_bits), quantize([0.0, 0.0, -0.25], eight_bits))
  expect signal().add(up).to_floats() == [-peak, peak, 0.7529754638671875]
  expect codes_of(signal().add(up)) == [0, 254, 223]

  var vector = signal()
  for _ in 0..50 { vector = vector.add(up).add(down) }
  expect_signal(vector)
}

test "rescaling keeps a block of 2 bits, with either scaling" {
  vector = quantize([-1.0, 0.0, 1.0], Format { bits: 2, block_size: 4 })
  expect vector.to_floats() == [-0.66668701171875, 0.0, 0.66668701171875]

  rescaled = vector.rescale(Format { ..vector.format, scaling: each(:fit, :clip_outliers) })
  expect rescaled.to_floats() == vector.to_floats() and rescaled.clipped == 0
}

test "a block with new ends or another width is fitted again" {
  expect signal().add(signal()).to_floats()
    == [-1.9844961166381836, 1.9844961166381836, 1.00006103515625]
  expect signal().rescale(Format { ..eight_bits, bits: 4 }).to_floats()
    == [-0.9297409057617188, 0.9297409057617188, 0.531280517578125]
}

test "one sum can keep one block and fit the next again" {
  a = quantize([-1.0, 1.0, 0.5, 0.0, -1.0, 1.0, 0.5], eight_bits)
  sum = a.add(quantize([0.0, 0.0, 0.0, 0.0, -1.0, 1.0, 0.5], eight_bits))
  expect codes_of(sum) == [0, 254, 191, 127, 0, 254, 191] and sum.clipped == 0
  expect sum.blocks.map(block => (block.scale(), Int(block.zero_point)))
    == [(0.007843494415283203, 127), (0.015625953674316406, 127)]
}

test "a scale that came from a gain is kept, even after it's saved and loaded" {
  tripled = signal().times(-3.0)
  expect codes_of(tripled) == [255, 1, 64] and tripled.blocks[0].zero_point == 128
  expect tripled.blocks[0].scale() == 0.023530960083007812

  sum = load(tripled.save()).add(quantize([0.0, 0.0, 0.0], eight_bits))
  expect sum.save() == tripled.save()
}

test "a call that changes no number changes no stored value" (seed: u32, size: u8) {
  var rng = random.new(seed)
  var vector = any_vector(edit rng, size % 64)
  if rng.chance(0.5) { vector = vector.times(any_gain(edit rng)) }
  zeros_format = if rng.chance(0.5) { vector.format } else { any_format(edit rng) }
  for step in NoChange.all { expect_unchanged(vector, step.apply(vector, zeros_format)) }
}

fn expect_unchanged(before: Vector, after: Vector) {
  floats = after.to_floats()
  for i, held in before.to_floats().chunks(before.format.block_size).list() {
    if held.all(float => float.abs() < max_range_end) {
      expect floats[i * before.format.block_size..][..held.size] == held
    }
  }
}

// Loads a fitted block whose entries are these numbers of steps from zero, which is at its middle.
fn block_of(levels: [Int], bits: u8, multiplier: u16, exponent: Int) -> Vector {
  zero_point = (1 << (bits - 1)) - 1
  block = BlockFields {
    multiplier,
    exponent: i16(exponent),
    zero_point: u16(zero_point),
    top_code: u16((1 << bits) - 1),
    error_bound: 0.0,
  }

  codes = levels.map(level => u16(zero_point + level))
  load(
    Fields {
      bits,
      block_size: 4,
      size: u64(levels.size),
      clipped: 0,
      blocks: [block],
      codes,
    }.write()
  )
}

test "a block is kept at the smallest and largest scales, however few of its codes it uses" {
  bits = each(2, 8, 16)
  exponent = each(-1074, -1050, 0, 1008 - bits, 1009 - bits)
  levels = [each(-1, 0), 0, each(0, 1)]
  vector = block_of(levels, u8(bits), each(16385, 32767), exponent)
  step = each(NoChange.add_zeros, :multiply_by_ones, :rescale)
  expect_same(step.apply(vector, vector.format), vector)
}

test "a block with a magnitude of 2^1022 is fitted again" {
  // The step is 2^1015, and the zero point is 100.
  var fields = Fields.of(quantize([-100.0, 155.0], eight_bits).times(1.0.ldexp(1015)))
  level = each(127, 128, 129)
  fields.codes = [100, u16(100 + level)]
  vector = load(fields.write()).times(each(1.0, -1.0))
  wanted = if level < 128 { vector } else { quantize(vector.to_floats(), eight_bits) }
  expect_same(vector.rescale(eight_bits), wanted)
}

test "the left operand's scale is kept if both qualify" {
  (coarse, fine) = (block_of([4, 0, 1], 8, 32768, -14), block_of([0, 8, 1], 8, 32768, -15))
  expect coarse.add(fine).to_floats() == [8.0, 8.0, 4.0]
  expect fine.add(coarse).to_floats() == [8.0, 8.0, 3.0]
}

test "an end that moves by any amount is a new end" {
  nudge = each(1.0, -1.0).ldexp(-each(20, 44, 45, 60, 900))
  other = quantize(each([nudge, 0.0, 0.0], [0.0, nudge, 0.0]), eight_bits)
  expect signal().add(other).blocks[0].scale() < signal().blocks[0].scale()
  expect_signal(signal().add(quantize([0.0, 0.0, nudge], eight_bits)))
}

test "another block size or a fixed range gets its own scale" {
  fixed = Format { ..eight_bits, scaling: :fixed(Range { low: -2.0, high: 2.0 }) }
  (from, to) = each(
    (eight_bits, Format { ..eight_bits, block_size: 5 }),
    (eight_bits, fixed),
    (fixed, eight_bits),
  )
  vector = signal(from)
  expect vector.rescale(to).to_floats() == quantize(vector.to_floats(), to).to_floats()
}

test "results keep the rules when their ends are often an operand's" (seed: u32) {
  var rng = random.new(seed)
  bits = u8(3 + rng.below(14))

  // With steps of 1 and 1/2, products share their operands' ends too.
  (multiplier, exponent) = match rng.below(4) {
    0 => (16385 + rng.below(16384), rng.below(2060) - 1074)
    1 => (16385 + rng.below(16384), rng.below(30) - 1074)
    else => (32768, -16)
  }

  for _ in 0..10 {
    size = 1 + rng.below(4)
    operands = List.filled_by(2, _ => {
      levels = List.filled_by(size, _ => if rng.chance(0.3) { 0 } else { rng.below(5) - 2 })
      block_of(levels, bits, u16(multiplier), exponent + rng.below(2))
    })

    (a, b) = (operands[0], operands[1])
    (xs, ys) = (exactly(a.to_floats()), exactly(b.to_floats()))
    expect_rules(operands, sums(xs, ys), format => a.add(b, format))
    expect_rules(operands, products(xs, ys), format => a.multiply(b, format))
  }
}

test "adding to some entries keeps the rules in every block" (seed: u32) {
  var rng = random.new(seed)
  format = Format { bits: 2 + rng.below(15), block_size: 1 + rng.below(70) }
  a = quantize(List.filled_by(rng.below(140), _ => rng.normal().powi(3)), format)
  b = quantize(
    a.to_floats().map(float => if float.abs() < 1.0 { rng.normal() / 4.0 } else { 0.0 }),
    format,
  )
  wanted = sums(exactly(a.to_floats()), exactly(b.to_floats()))
  expect_rules([a, b], wanted, result_format => a.add(b, result_format))
  expect_rules([b, a], wanted, result_format => b.add(a, result_format))
}

fn expect_rules<E>(operands: [Vector], wanted: [Exact], compute: fn(Format) -> Vector fails E)
    fails E {
  (fit, clip) = (operands[0].format, Format { ..operands[0].format, scaling: :clip_outliers })
  (fitted, clipped) = (compute(fit), compute(clip))
  expect_stored(fitted, fit, wanted, operands)
  expect_stored(clipped, clip, wanted, operands)
  expect_clipping_pays(clipped, fitted, wanted)
  for vector in [fitted, clipped] { expect_bounded(vector, wanted) }
}

test "clipping outliers departs from a kept scale where that pays" {
  format = Format { bits: 2, block_size: 1000 }
  spike = quantize(List.filled_by(1000, i => if i == 0 { 9.0 } else { 0.0 }), format)
  rest = quantize(List.filled_by(1000, i => F64(i % 4)), format)
  expect spike.add(rest).blocks[0].scale() == 3.0

  clipped = spike.add(rest, Format { ..format, scaling: :clip_outliers })
  expect clipped.clipped == 1 and clipped.blocks[0].scale() < 1.1
}
