import quantized { Dot, Format, SizeMismatch, Vector, quantize }
import random
import ./helpers/exact { Exact, exactly, products, sums, total }
import ./helpers/samples { any_floats, any_format, eight_bits, gauge }

fn expect_dot(a: Vector, b: Vector, true_products: [Exact]) {
  dot = a.dot(b)
  wanted = total(products(exactly(a.to_floats()), exactly(b.to_floats())))
  for end in [-F64.max_value(), F64.max_value()] {
    neighbor = Exact(dot.value.nextafter(end))
    expect wanted.distance(Exact(dot.value)).compare(wanted.distance(neighbor)) <= 0
  }

  // This is half a step past the largest float.
  overflow = Exact(F64.max_value()).plus(Exact(1.0.ldexp(970)))
  expect dot.clipped == Int(wanted.distance(Exact(0.0)).compare(overflow) >= 0)
  expect total(true_products).is_within(dot.error_bound, dot.value)
}

test "a dot product is rounded once, and is within its bound" (seed: u32, size: u8) {
  var rng = random.new(seed)
  xs = any_floats(edit rng, size)
  ys = any_floats(edit rng, size)
  a = quantize(xs, any_format(edit rng))
  b = quantize(ys, if rng.chance(0.5) { a.format } else { any_format(edit rng) })
  expect_dot(a, b, products(exactly(xs), exactly(ys)))
  expect_dot(a.add(b), b, products(sums(exactly(xs), exactly(ys)), exactly(ys)))
}

test "a long run of the highest codes doesn't overflow" {
  bits = each(2..=16)
  top = F64((1 << bits) - 1)
  format = Format { bits, block_size: each(64, 5000) }
  a = quantize(List.filled(1100, top), format)
  expect a.dot(quantize(List.filled(1100, -top), format)).value == -1100.0 * top * top
}

test "the bound is tight when every entry was rounded the same way" {
  (size, block_size) = each((6, 4), (1100, 700))
  format = Format { ..gauge, block_size }
  a = quantize(List.filled(size, 10.25), format)
  dot = a.dot(quantize(List.filled(size, 20.5), format))
  error = F64(size) * (10.25 * 20.5 - 200.0)
  expect dot.value == F64(size) * 200.0 and error <= dot.error_bound < error + 1e-9
}

test "the bound counts many tiny errors that follow a large one" {
  // Each tiny error is under half of the large one's last bit, so a plain sum would drop it.
  format = Format { ..gauge, block_size: 1 }
  var xs = List.filled(500, 1.0.ldexp(-30))
  xs[0] = 1.5.ldexp(24)
  ones = List.filled(xs.size, 1.0)
  expect_dot(quantize(xs, format), quantize(ones, format), exactly(xs))
}

test "the bound for exact operands is the total's own rounding" {
  singles = Format { ..eight_bits, block_size: 1 }
  xs = [255.0, 255.0.ldexp(-each(0..70))]
  ys = [255.0, 255.0]
  (a, b) = (quantize(xs, singles), quantize(ys, singles))
  expect_dot(a, b, products(exactly(xs), exactly(ys)))
  expect a.dot(b).error_bound < a.dot(b).value * 0.501 * F64.epsilon()
}

test "a small product survives between huge ones that cancel" {
  singles = Format { ..eight_bits, block_size: 1 }
  a = quantize([1e300, 255.0, -1e300], singles)
  expect a.dot(quantize([1e300, 255.0, 1e300], singles)).value == 65025.0
}

test "a dot product that's too large for a float saturates and is counted" {
  sign = each(1.0, -1.0)
  dot = quantize([1e200], eight_bits).dot(quantize([sign * 1e200], eight_bits))
  expect dot == Dot { value: sign * F64.max_value(), error_bound: F64.infinity(), clipped: 1 }
}

test "a dot product that's too small for a float isn't called exact" {
  tiny = quantize([255.0.ldexp(-600)], eight_bits)
  expect tiny.error_bound() == 0.0
  expect tiny.dot(tiny).value == 0.0 and tiny.dot(tiny).error_bound > 0.0
}

expect quantize([], eight_bits).dot(quantize([], eight_bits))
  == Dot { value: 0.0, error_bound: 0.0, clipped: 0 }

expect quantize([1.0], eight_bits).dot(quantize([], eight_bits)) fails SizeMismatch {
  left: 1,
  right: 0,
}
