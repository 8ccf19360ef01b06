// Rounds integers to the evenly spaced points that a block's codes stand for.
//
// Everything here is in working units. The caller chooses a power of two as the unit for each
// block, so that the block's range takes about `range_bits` bits.
import ./exact { two_to }
import ./packed { Bits }
import ./rules { Points }

pub const range_bits = 44
pub const max_end = 1 << range_bits

// A grid may end some way past its span, but it clips every number that's this large.
pub const beyond_any_grid = 2 * max_end

// Two 16-bit levels and two multipliers of this width have a product that fits in a Value.
pub const multiplier_bits = 15
pub const max_value = 1 << 62

// With at least this shift, the points and the ties between them are all even. An odd Value can
// then stand for any number between its even neighbors, since all of those round alike.
const min_shift = 2
pub const min_step_bits = multiplier_bits - 1 + min_shift

// A reciprocal with this many bits after the point divides any 31-bit number exactly.
const reciprocal_bits = 31 + multiplier_bits

pub type Value = Int where -max_value <= it <= max_value
pub type Code = Int where 0 <= it <= 0xffff
pub type Multiplier = Int where 1 << (multiplier_bits - 1) < it <= 1 << multiplier_bits
type Shift = Int where min_shift <= it <= range_bits - multiplier_bits

// A range that includes zero.
pub data Span { low: Int, high: Int } where -max_end <= low <= 0 and 0 <= high <= max_end

// Such a span may have been cut short of its values.
pub fn Span.is_at_limit(self) -> Bool { @low == -max_end or @high == max_end }

pub spec fn Span.includes(self, values: [Int]) -> Bool {
  every value in values { @low <= value <= @high }
}

// Its ends are these numbers of steps from zero, on a grid with this multiplier and shift.
pub spec fn Span.has_steps(self, multiplier: Int, shift: Int, below: Int, above: Int) -> Bool {
  if below + above == 0 { return @low == @high }
  min_shift <= shift <= range_bits - multiplier_bits
    and -@low == below * (multiplier << shift)
    and @high == above * (multiplier << shift)
}

// Code c stands for (c - zero_point) * multiplier * 2^shift.
pub type Grid {
  pub readonly multiplier: Multiplier,
  pub readonly shift: Shift,
  pub readonly zero_point: Code,
  pub readonly top_code: Code,
} where zero_point <= top_code
  claim (2 * max(@zero_point, @top_code - @zero_point) + 1) * (@multiplier << @shift)
    < 2 * beyond_any_grid

// Returns the finest grid that's as long as the span. It's slid by up to half a step, to put a
// point on zero.
pub fn Grid.covering(span: Span, bits: Bits) -> Grid {
  spec finer_step = (result.multiplier - 1) << result.shift

  claim result.top_code == (1 << bits) - 1
  claim not result.clips(span.low) and not result.clips(span.high)
  claim finer_step * result.top_code < span.high - span.low or finer_step == 1 << min_step_bits

  top_code = (1 << bits) - 1
  too_fine = max((span.high - span.low - 1) / top_code, 1 << min_step_bits)
  shift = too_fine.bit_width() - multiplier_bits
  multiplier = (too_fine >> shift) + 1
  step = multiplier << shift
  Grid { multiplier, shift, zero_point: (step / 2 - span.low) / step, top_code }
}

// Returns the covering grid without its points that are more than half a step past the span. It can
// have a few, since its step was rounded up.
pub fn Grid.within(span: Span, bits: Bits) -> Grid {
  claim result.top_code < 1 << bits
  claim (result.low() - span.low).abs() <= result.step() / 2
  claim (result.high() - span.high).abs() <= result.step() / 2

  grid = Grid.covering(span, bits)
  nearest = grid.zero_point + (span.high + grid.step() / 2) / grid.step()
  Grid { ..grid, top_code: min(grid.top_code, nearest) }
}

// Returns the grid that has this step, and whose ends are exactly the span's. It's none if there's
// no such grid with codes up to `max_code`.
pub inline fn Grid.between(
  span: Span,
  multiplier: Multiplier,
  shift: Int,
  max_code: Code,
) -> Grid? {
  claim if result is some(grid) {
    span.has_steps(multiplier, shift, grid.zero_point, grid.top_code - grid.zero_point)
      and (grid.top_code == 0 or (grid.multiplier == multiplier and grid.shift == shift))
  }

  claim every below: Code, above: Code {
    if span.has_steps(multiplier, shift, below, above) and below + above <= max_code {
      result is some(grid) and grid.zero_point == below and grid.top_code == below + above
    }
  }

  // A single point has no step to keep.
  if span.low == span.high {
    return Grid { multiplier, shift: min_shift, zero_point: 0, top_code: 0 }
  }

  step = multiplier << try Shift.of(shift)
  if span.low % step != 0 or span.high % step != 0 { return none }
  (below, above) = (-span.low / step, span.high / step)
  if below + above > max_code { return none }
  Grid { multiplier, shift, zero_point: below, top_code: below + above }
}

pub inline fn Grid.step(self) -> Int { @multiplier << @shift }

pub inline fn Grid.point(self, code: Code) -> Int { (code - @zero_point) * @step() }

pub inline fn Grid.low(self) -> Int { @point(0) }

pub inline fn Grid.high(self) -> Int { @point(@top_code) }

// The points as exact numbers, if the working unit is 2^unit.
pub spec fn Grid.points(self, unit: Int) -> Points {
  Points { step: @step() * two_to(unit), zero_point: @zero_point, top_code: @top_code }
}

// A point and the ties on each side of it are all even, and short of `beyond_any_grid`.
pub proof fn Grid.marks_are_even(self, code: Code) {
  require code <= @top_code
  claim @step() % 4 == 0 and @point(code) % 2 == 0
  claim @point(code).abs() + @step() / 2 < beyond_any_grid
}

// A value is clipped if it's further past an end than rounding could account for.
pub inline fn Grid.clips(self, value: Value) -> Bool {
  value < @low() - @step() / 2 or value > @high() + @step() / 2
}

// Returns the code of the nearest point. A tie goes to the point that's an even number of steps
// from zero, so that repeated sums don't drift.
pub inline fn Grid.code(self, value: Value) -> u16 {
  claim result <= @top_code
  claim if value == 0 { @point(result) == 0 }
  claim if value <= @low() { result == 0 }
  claim if value >= @high() { result == @top_code }
  claim @clips(value) == (2 * (value - @point(result)).abs() > @step())

  // Whatever the range is, a number never comes back with the opposite sign.
  claim if value > 0 { @point(result) >= 0 } else { @point(result) <= 0 }

  code = @code_with_ties_up(value)
  is_tie = @excess(@saturate(value), code) == -(@step() / 2)
  oddness = (u64(code) ^ u64(@zero_point)) & 1
  prove oddness <= 1 and @step() % 2 == 0
  prove if is_tie { code >= 1 and @low() < value < @high() }

  // The claims show that this never wraps, and a guard here would double the cost of `encode`.
  u16.wrap(u64(code) -% (if is_tie { oddness } else { 0 }))
}

// How far a value is moved by storing it. That's the same whichever way a tie goes.
pub inline fn Grid.error(self, value: Value) -> Int {
  claim result == (value - @point(@code(value))).abs()
  claim result <= value.abs()

  @excess(value, @code_with_ties_up(value)).abs()
}

// This avoids `point`, in order to multiply only 32-bit numbers. AVX2 has no wider multiply.
inline fn Grid.excess(self, value: Value, code: u32) -> Int {
  proved require code <= @top_code
  claim result == value - @point(code)

  value - @low() - Int((u64(code) * u32(@multiplier)) << @shift)
}

inline fn Grid.code_with_ties_up(self, value: Value) -> u32 {
  claim result <= @top_code
  claim -@step() <= 2 * (@saturate(value) - @point(result)) < @step()

  raised = u64(@saturate(value) - @low() + @step() / 2)
  code = divide(u32(raised >> @shift), @multiplier)
  proof mul_monotonic(code * @multiplier, raised >> @shift, 1 << @shift)
  code
}

inline fn Grid.saturate(self, value: Value) -> Value { min(max(value, @low()), @high()) }

// In a loop over a block, the reciprocal is worked out once, which leaves a multiply and a shift.
inline fn divide(number: u32, multiplier: Multiplier) -> u32 {
  require number < 1 << 31
  claim result * multiplier <= number < (result + 1) * multiplier

  reciprocal = u32((1 << reciprocal_bits) / multiplier + 1)
  u32((u64(number) * reciprocal) >> reciprocal_bits)
}

// What was lost by storing some values.
pub data Loss { largest_error: Int, clipped: Size }

pub simd fn Grid.encode(self, values: [Value], first_code: u16, edit codes: [u16]) -> Loss {
  require codes.size == values.size, first_code + @top_code <= 0xffff
  claim every i, value in values { codes[i] == first_code + @code(value) }
  claim every value in values { @error(value) <= result.largest_error }

  // A caller's release needs this limit in a claim of its own.
  claim result.clipped <= values.size
  claim result.clipped == values.count(value => @clips(value))

  var largest_error = 0
  for i, value in values {
    // The claim shows that this never wraps.
    codes[i] = first_code +% @code(value)
    largest_error = max(largest_error, @error(value))
  }

  clipped = if largest_error > @step() / 2 { values.count(value => @clips(value)) } else { 0 }
  Loss { largest_error, clipped }
}
