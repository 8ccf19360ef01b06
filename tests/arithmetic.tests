import quantized { Format, SizeMismatch, Vector, quantize }
import random
import ./helpers/exact { Exact, exactly, products, sums }
import ./helpers/rules { expect_bounded, expect_clipping_pays, expect_stored }
import ./helpers/samples { any_floats, any_format, eight_bits, signed_gauge }

test "rescaling keeps the rules" (seed: u32, size: u8) {
  var rng = random.new(seed)
  floats = any_floats(edit rng, size % 64)
  vector = quantize(floats, any_format(edit rng))
  format = any_format(edit rng)
  rescaled = vector.rescale(format)
  expect_stored(rescaled, format, exactly(vector.to_floats()), [vector])
  expect_bounded(rescaled, exactly(floats))
}

test "an earlier clip stays in the error bound, but isn't counted again" {
  first = quantize([200.0, 5.0], signed_gauge)
  second = first.rescale(signed_gauge)
  expect first.clipped == 1 and second.clipped == 0
  expect second.to_floats() == [127.0, 5.0] and second.error_bound() == 73.0
}

test "adding keeps the rules" (seed: u32, size: u8) {
  var rng = random.new(seed)
  xs = any_floats(edit rng, size % 64)
  ys = any_floats(edit rng, xs.size)
  a = quantize(xs, any_format(edit rng))
  b = quantize(ys, any_format(edit rng))
  format = any_format(edit rng)
  sum = a.add(b, format)
  wanted = sums(exactly(a.to_floats()), exactly(b.to_floats()))
  expect_stored(sum, format, wanted, [a, b])
  expect_bounded(sum, sums(exactly(xs), exactly(ys)))

  clipped = a.add(b, Format { ..sum.format, scaling: :clip_outliers })
  expect_clipping_pays(clipped, a.add(b, Format { ..sum.format, scaling: :fit }), wanted)
}

test "a sum or a product has the left vector's format, unless it's given another" {
  other_format = Format { bits: 5, block_size: 1, scaling: :clip_outliers }
  a = quantize([1.0, -2.0], signed_gauge)
  b = quantize([3.0, 4.0], other_format)
  expect a.add(b).format == signed_gauge and a.multiply(b).format == signed_gauge
  expect b.add(a).format == other_format and b.multiply(a).format == other_format
  expect a.add(b, eight_bits).format == eight_bits
    and a.multiply(b, eight_bits).format == eight_bits
}

test "a sum saturates in a fixed range, and gets a new scale in a fitted one" {
  a = quantize([100.0, -100.0, 127.0, -128.0], signed_gauge)
  b = quantize([100.0, 100.0, 0.0, -1.0], signed_gauge)
  expect a.add(b).to_floats() == [127.0, 0.0, 127.0, -128.0]
  expect a.add(b).clipped == 2 and a.add(b).error_bound() == 73.0
  expect a.add(a, eight_bits).to_floats() == [200.0, -200.0, 254.0, -256.0]
}

test "a tiny addend breaks a tie" {
  halves = quantize([2.5, 2.5, 2.5, 127.5], eight_bits)
  tiny = 2.0.powi(-each(20, 24, 25, 40, 900))
  sum = halves.add(quantize([tiny, 0.0, -tiny, 0.0], eight_bits), signed_gauge)
  expect sum.to_floats() == [3.0, 2.0, 2.0, 127.0]
}

test "a clipped sum's bound covers the rounding of a far smaller addend" {
  // Later rounding hides it, unless the sum is far past the range and its larger addend has few
  // bits. That's one step here, so the sum is rounded at 2^-45 of its size.
  step = each(1.0, -1.0).ldexp(each(10, 16, 20))
  xs = [step, 255.0 * step]
  ys = [each(255.0, -255.0).ldexp(-each(30, 36, 40, 900)), 0.0]
  (a, b) = (quantize(xs, eight_bits), quantize(ys, eight_bits))

  // Any error in the operands would hide it too.
  expect a.error_bound() == 0.0 and b.error_bound() == 0.0
  sum = a.add(b, Format { ..signed_gauge, block_size: 1 })
  expect_bounded(sum, sums(exactly(xs), exactly(ys)))

  error = (xs[0] + ys[0] - sum.to_floats()[0]).abs()
  expect sum.blocks[0].error_bound < error + step.abs().ldexp(-43)
}

test "a small sum survives beside a huge one that's clipped" {
  huge = quantize([1e200, 0.0], eight_bits)
  expect quantize([0.0, 5.0], signed_gauge).add(huge).to_floats() == [127.0, 5.0]
}

test "a small sum survives beside huge entries that cancel" {
  singles = Format { ..eight_bits, block_size: 1 }
  sum = quantize([1e200, 255.0], singles).add(quantize([-1e200, 0.0], singles), eight_bits)
  expect sum.to_floats() == [0.0, 255.0]
}

test "the widest codes add up at every distance between scales" {
  words = Format { bits: 16, block_size: 3 }
  a = quantize([65535.0, 1.0, 0.0, -65535.0], words)
  gap = each(0..70)
  b = quantize([65535.0, 0.0, 1.0, -65535.0].map(float => float.ldexp(gap)), words)
  wanted = sums(exactly(a.to_floats()), exactly(b.to_floats()))
  singles = Format { ..words, block_size: 1 }
  sum = a.add(b, singles)
  expect_stored(sum, singles, wanted)
  expect_bounded(sum, wanted)
}

type Step = add | multiply | rescale

test "a chain of operations keeps the rules at each step" (seed: u32, steps: [Step; 4]) {
  var rng = random.new(seed)
  start = any_floats(edit rng, rng.below(24))
  var vector = quantize(start, any_format(edit rng)), truth = exactly(start)
  for step in steps {
    floats = any_floats(edit rng, start.size)
    other = quantize(floats, any_format(edit rng))
    wanted = step.exact(exactly(vector.to_floats()), exactly(other.to_floats()))
    truth = step.exact(truth, exactly(floats))
    format = any_format(edit rng)
    clipped = step.apply(vector, other, Format { ..format, scaling: :clip_outliers })
    fitted = step.apply(vector, other, Format { ..format, scaling: :fit })
    expect_clipping_pays(clipped, fitted, wanted)

    operands: List<Vector> = if step is :rescale { [vector] } else { [vector, other] }
    vector = step.apply(vector, other, format)
    expect_stored(vector, format, wanted, operands)
    expect_bounded(vector, truth)
  }
}

fn Step.exact(self, a: [Exact], b: [Exact]) -> List<Exact> {
  match self {
    :add => sums(a, b)
    :multiply => products(a, b)
    :rescale => copy a
  }
}

fn Step.apply(self, a: Vector, b: Vector, format: Format) -> Vector {
  match self {
    :add => a.add(b, format)
    :multiply => a.multiply(b, format)
    :rescale => a.rescale(format)
  }
}

test "long vectors keep the rules when their blocks don't line up" {
  step = each(Step.all)
  xs = List.filled_by(1100, i => F64(i) * F64(i).sin())
  ys = List.filled_by(1100, i => F64(i).cos())
  a = quantize(xs, Format { bits: 4, block_size: 700 })
  b = quantize(ys, Format { bits: 11, block_size: 37 })
  format = Format { bits: 16, block_size: 1030 }
  outcome = step.apply(a, b, format)
  expect_stored(outcome, format, step.exact(exactly(a.to_floats()), exactly(b.to_floats())))
  expect_bounded(outcome, step.exact(exactly(xs), exactly(ys)))
}

test "a sum, a product or a rescale clips an outlier just as quantizing does" {
  step = each(Step.all)
  var xs = List.filled_by(2000, i => (5.0 * F64(i).sin()).round())
  xs[7] = each(60.0, -60.0)
  ys = List.filled_by(2000, i => F64(1 + i % 2))
  floats = List.filled_by(2000, i => match step {
    :add => xs[i] + ys[i]
    :multiply => xs[i] * ys[i]
    :rescale => xs[i]
  })

  format = Format { bits: 3, block_size: 2000, scaling: :clip_outliers }
  outcome = step.apply(quantize(xs, signed_gauge), quantize(ys, signed_gauge), format)
  expect outcome.clipped >= 1 and outcome.to_floats()[7].abs() < floats[7].abs() / 2.0
  expect outcome.to_floats() == quantize(floats, format).to_floats()
  expect_stored(outcome, format, exactly(floats))
}

test "a product saturates at both ends of a fixed range" {
  a = quantize([-128.0, 16.0, -7.0, 0.0], signed_gauge)
  product = a.multiply(quantize([-1.0, -16.0, 9.0, 127.0], signed_gauge))
  expect product.to_floats() == [127.0, -128.0, -63.0, 0.0] and product.clipped == 2
}

test "a product that's too large for a float saturates, and zero times it is still zero" {
  huge = quantize([1e300, 0.0], Format { ..eight_bits, scaling: each(:fit, :clip_outliers) })
  square = huge.multiply(huge)
  expect 4e307 < square.to_floats()[0] < 5e307 and square.get(1) == 0.0
  expect square.clipped == 1 and square.error_bound() == F64.infinity()

  zeros = square.multiply(quantize([0.0, 0.0], eight_bits))
  expect zeros.to_floats() == [0.0, 0.0] and zeros.error_bound() == 0.0
}

test "a product that's too small for a float isn't called exact" {
  tiny = quantize([255.0.ldexp(-600)], eight_bits)
  expect tiny.error_bound() == 0.0
  expect tiny.multiply(tiny).get(0) == 0.0 and tiny.multiply(tiny).error_bound() > 0.0
}

test "the widest codes and multipliers don't overflow" {
  format = Format { bits: 16, block_size: 1 }
  widest = quantize([65535.0, -65535.0], format)
  expect_stored(widest.multiply(widest), format, exactly([4294836225.0, 4294836225.0]))
}

test "vectors of different sizes can't be combined" {
  (empty, one) = (quantize([], eight_bits), quantize([1.0], eight_bits))
  expect empty.multiply(one) fails SizeMismatch { left: 0, right: 1 }
  expect one.add(empty) fails SizeMismatch { left: 1, right: 0 }
}

expect "{SizeMismatch { left: 1, right: 0 }}" == "the vectors have different sizes, 1 and 0"
