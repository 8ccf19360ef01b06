// The package's rules, checked in exact arithmetic against what a caller can see of a vector.
import quantized { Block, Format, Range, Scaling, Vector }
import random { Rng }
import ./exact { Exact, exactly, products, sums, total }
import ./samples { any_format }

// No scaling chooses a range whose ends are further from zero than this.
pub const max_range_end = 1.0.ldexp(1022)
const min_step = 1.0.ldexp(-1060)

// `wanted` has the numbers that the vector's last operation had to store in `format`.
pub fn expect_stored(vector: Vector, format: Format, wanted: [Exact], operands: [Vector] = []) {
  expect vector.format == format and vector.size() == wanted.size
  expect vector.blocks.size == wanted.size.ceil_div(format.block_size)
  for i, numbers in wanted.chunks(format.block_size).list() {
    if operands.first_where(operand => qualifies(operand, format, i, numbers)) is some(operand) {
      if have_same_points(vector.blocks[i], operand.blocks[i]) { continue }

      // `expect_clipping_pays` checks that it had a reason to depart from those.
      expect format.scaling is :clip_outliers
    }

    expect_range(vector.blocks[i], format, numbers)
  }

  expect_rounded(vector, wanted)
}

// Fitting may take the scale and zero point for a block of these numbers from this operand.
fn qualifies(operand: Vector, format: Format, block_index: Size, numbers: [Exact]) -> Bool {
  if operand.format.bits != format.bits or operand.format.block_size != format.block_size {
    return false
  }

  if operand.format.scaling is :fixed(_) or format.scaling is :fixed(_) { return false }

  held = operand.to_floats()[block_index * format.block_size..].first_items(format.block_size)
  (low, high) = ends(numbers)
  (held_low, held_high) = ends(exactly(held))
  low.compare(held_low) == 0
    and high.compare(held_high) == 0
    and held.all(float => float.abs() < max_range_end)
}

fn have_same_points(a: Block, b: Block) -> Bool {
  a.scale() == b.scale() and a.zero_point == b.zero_point and a.top_code == b.top_code
}

// A block's range is the one that its scaling asks for. Without this, a huge step would keep every
// rule that's measured in steps.
pub fn expect_range(block: Block, format: Format, numbers: [Exact]) {
  (low, high) = match format.scaling {
    :fit | :clip_outliers => ends(numbers)
    :fixed(range) => ends(exactly([range.low, range.high]))
  }

  // The next finer scale would be too fine to reach from one end to the other. Only zeros are
  // exact at any scale.
  top_code = (1 << format.bits) - 1
  finer_scale = F64(block.multiplier - 1).ldexp(block.exponent)
  finer_length = Exact(finer_scale).times(Exact(F64(top_code)))
  length = high.minus(low)
  expect finer_length.compare(length) < 0 or finer_scale == min_step or length.is_zero()

  // Only a fixed range may leave codes unused.
  expect block.top_code == top_code or (block.top_code < top_code and format.scaling is :fixed(_))

  if format.scaling is not :clip_outliers {
    step = Exact(block.scale())
    expect step.times(Exact(-0.5 - F64(block.zero_point))).compare(low) <= 0
    expect step.times(Exact(F64(block.top_code - block.zero_point) + 0.5)).compare(high) >= 0
  }
}

// The ends of the shortest range that has zero and these numbers, as far as any range reaches.
fn ends(numbers: [Exact]) -> (Exact, Exact) {
  var low = Exact(0.0), high = Exact(0.0)
  for number in numbers {
    low = low.min(number)
    high = high.max(number)
  }

  (low.max(Exact(-max_range_end)), high.min(Exact(max_range_end)))
}

pub fn expect_rounded(vector: Vector, wanted: [Exact]) {
  floats = vector.to_floats()
  expect floats.size == wanted.size

  var clipped = 0
  for i, number in wanted {
    block = vector.blocks[i / vector.format.block_size]
    level = Int(vector.code(i)) - block.zero_point
    stored = Exact(floats[i])
    expect vector.get(i) == floats[i]
    expect stored.compare(Exact(F64(level)).times(Exact(block.scale()))) == 0
    if number.is_zero() { expect floats[i].bits() == 0 }  // `==` would accept -0.0.
    if vector.format.scaling is :fixed(range) { expect_in_range(stored, range, block.scale()) }

    versus_half_step = number.distance(stored).times(Exact(2.0)).compare(Exact(block.scale()))
    end = if number.compare(stored) > 0 { block.top_code } else { 0 }
    if versus_half_step == 0 { expect level % 2 == 0 or vector.code(i) == end }
    if versus_half_step > 0 {
      expect vector.code(i) == end
      expect may_clip(vector.format.scaling, number)
      clipped += 1
    }
  }

  expect vector.clipped == clipped
}

// This goes by the caller's ends, and not the block's.
fn expect_in_range(stored: Exact, range: Range, step: F64) {
  (low, high) = ends(exactly([range.low, range.high]))
  half_step = Exact(step).times(Exact(0.5))
  expect stored.compare(low.minus(half_step)) >= 0 and stored.compare(high.plus(half_step)) <= 0
}

fn may_clip(scaling: Scaling, number: Exact) -> Bool {
  if not number.is_within(max_range_end, 0.0) { return true }
  match scaling {
    :fit => false
    :clip_outliers => true
    :fixed(range) => number.compare(Exact(range.low)) < 0 or number.compare(Exact(range.high)) > 0
  }
}

// `truth` has what exact arithmetic on the first floats would have given.
pub fn expect_bounded(vector: Vector, truth: [Exact]) {
  for i, float in vector.to_floats() {
    bound = vector.blocks[i / vector.format.block_size].error_bound
    expect truth[i].is_within(bound, float) and bound <= vector.error_bound()
  }
}

// The two vectors store the same numbers, with `:clip_outliers` and with `:fit`.
pub fn expect_clipping_pays(clipped: Vector, fitted: Vector, wanted: [Exact]) {
  after = clipped.to_floats()
  before = fitted.to_floats()
  for start in 0..wanted.size by fitted.format.block_size {
    end = min(start + fitted.format.block_size, wanted.size)
    if after[start..end] == before[start..end] { continue }
    error_after = squared_error(after[start..end], wanted[start..end])
    expect error_after.compare(squared_error(before[start..end], wanted[start..end])) < 0
  }
}

fn squared_error(stored: [F64], wanted: [Exact]) -> Exact {
  errors = List.filled_by(wanted.size, i => wanted[i].minus(Exact(stored[i])))
  total(products(errors, errors))
}

// The vector keeps the rules as an operand of every call. Its stored values are within any bound of
// themselves, so they stand in for the true ones.
pub fn expect_usable(edit rng: Rng, vector: Vector) {
  numbers = exactly(vector.to_floats())
  format = any_format(edit rng)
  expect_stored(vector.rescale(format), format, numbers, [vector])
  for (outcome, wanted) in [
    (vector.add(vector), sums(numbers, numbers)),
    (vector.multiply(vector), products(numbers, numbers)),
  ] {
    expect_stored(outcome, vector.format, wanted, [vector])
    expect_bounded(outcome, wanted)
  }

  dot = vector.dot(vector)
  expect total(products(numbers, numbers)).is_within(dot.error_bound, dot.value)
}
