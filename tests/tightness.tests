// An error bound that's far too large is still true, so these tests limit each one from above.
import quantized { Format, Vector, quantize }
import random
import ./helpers/exact { Exact, exactly, multiples, products, sums }
import ./helpers/samples { any_floats, any_format, any_gain, any_quantized, gauge }

// Bounds are worked out in floats that round up. These allow for that, in large and small floats.
const margin = 1.0001
const least_margin = F64.from_bits(8)

// Each block's bound is no more than the worst error that one of its entries inherited, plus the
// furthest that one was moved.
fn expect_tight(vector: Vector, wanted: [Exact], inherited: fn(Size) -> F64) {
  expect vector.error_bound() == (vector.blocks.map(block => block.error_bound).max() else 0.0)

  floats = vector.to_floats()
  for block_index, block in vector.blocks {
    start = block_index * vector.format.block_size
    var moved = Exact(0.0), earlier = 0.0
    for i in start..min(start + vector.format.block_size, floats.size) {
      moved = moved.max(wanted[i].distance(Exact(floats[i])))
      earlier = max(earlier, inherited(i))
    }

    // The distance to an entry that's this far outside the range is only known to a power of two.
    if not moved.is_within(block.scale().ldexp(17), 0.0) { moved = moved.times(Exact(2.0)) }
    if earlier.is_finite() {
      limit = moved.plus(Exact(earlier)).plus(Exact(block.scale().ldexp(-15) + least_margin))
      bound = Exact(min(block.error_bound, F64.max_value()))
      expect bound.compare(limit.times(Exact(margin))) <= 0
    }
  }
}

fn bound_at(vector: Vector, index: Size) -> F64 {
  vector.blocks[index / vector.format.block_size].error_bound
}

// How far a product can move, if factors of these magnitudes move by these errors.
fn product_error(x: F64, x_error: F64, y: F64, y_error: F64) -> F64 {
  if max(x_error, y_error) == F64.infinity() { return F64.infinity() }
  x * y_error + y * x_error + x_error * y_error
}

test "the bounds of quantizing and rescaling are tight" (seed: u32, size: u8) {
  var rng = random.new(seed)
  floats = any_floats(edit rng, size % 64)
  a = quantize(floats, any_format(edit rng))
  expect_tight(a, exactly(floats), _ => 0.0)
  expect_tight(a.rescale(any_format(edit rng)), exactly(a.to_floats()), i => bound_at(a, i))
}

test "a sum's bound is tight" (seed: u32, size: u8) {
  var rng = random.new(seed)
  a = any_quantized(edit rng, size % 64)
  b = any_quantized(edit rng, a.size())
  wanted = sums(exactly(a.to_floats()), exactly(b.to_floats()))
  expect_tight(a.add(b, any_format(edit rng)), wanted, i => bound_at(a, i) + bound_at(b, i))
}

test "a product's bound is tight" (seed: u32, size: u8) {
  var rng = random.new(seed)
  a = any_quantized(edit rng, size % 64)
  b = any_quantized(edit rng, a.size())
  (xs, ys) = (a.to_floats(), b.to_floats())
  product = a.multiply(b, any_format(edit rng))
  block_sizes = [a.format.block_size, b.format.block_size, product.format.block_size]
  expect_tight(product, products(exactly(xs), exactly(ys)), i => {
    // Entries that share a block in all three vectors are bounded together.
    var x = 0.0, y = 0.0
    for k in 0..xs.size {
      if block_sizes.all(block_size => k / block_size == i / block_size) {
        (x, y) = (max(x, xs[k].abs()), max(y, ys[k].abs()))
      }
    }

    product_error(x, bound_at(a, i), y, bound_at(b, i))
  })
}

test "a gain's bound is tight" (seed: u32, size: u8) {
  var rng = random.new(seed)
  a = any_quantized(edit rng, size % 64)
  gain = any_gain(edit rng)
  wanted = multiples(exactly(a.to_floats()), gain)
  expect_tight(a.times(gain), wanted, i => bound_at(a, i) * gain.abs())
}

test "a sum's or a product's bound is its real error, when both operands were rounded down" {
  (a, b) = (quantize([10.25], gauge), quantize([20.5], gauge))
  expect 0.75 <= a.add(b).error_bound() < 0.75 + 1e-12
  expect 10.125 <= a.multiply(b).error_bound() < 10.125 + 1e-12
}

type Position = Int where 0 <= it < 1200

test "one entry's error sets a long vector's bounds, wherever it is" (at: Position) {
  format = Format { ..gauge, block_size: each(1, 700) }
  var xs = List.filled(1200, 1.0), ys = List.filled(1200, 1.0)
  (xs[at], ys[at]) = (10.25, 20.5)
  (a, b) = (quantize(xs, format), quantize(ys, format))
  expect a.error_bound() == 0.25 and a.rescale(format).error_bound() == 0.25
  expect 0.75 <= a.add(b).error_bound() < 0.75 + 1e-12
  expect 10.125 <= a.multiply(b).error_bound() < 10.125 + 1e-12
}

test "a dot product's bound is tight" (seed: u32, size: u8) {
  var rng = random.new(seed)
  a = any_quantized(edit rng, size % 64)
  b = any_quantized(edit rng, a.size())
  (xs, ys) = (a.to_floats(), b.to_floats())
  dot = a.dot(b)
  var limit = dot.value.abs() * (F64.epsilon() / 2.0) + least_margin
  for i, x in xs {
    limit += product_error(x.abs(), bound_at(a, i), ys[i].abs(), bound_at(b, i))

    // A step's error is rounded up, and an entry may be 2^16 steps from zero.
    limit += least_margin.ldexp(16)
  }

  expect dot.error_bound <= limit * margin or dot.clipped == 1
}

test "a dot product's bound is finite when only the sum of its huge entries isn't" {
  format = Format { bits: 8, block_size: 8 }
  (huge, tiny) = (quantize([4e307; 8], format), quantize([1e-300; 8], format))
  for dot in [huge.dot(tiny), tiny.dot(huge)] {
    expect (dot.value - 3.2e8).abs() <= dot.error_bound < 1e5
  }
}
