// Trades a block's outliers for a finer step, where that lowers its squared error.
//
// A quick search on estimates proposes a grid, and an exact comparison decides.
import ./exact { squared }
import ./grid { Grid, Span, Value, max_end }
import ./packed { Bits }

// Returns a grid with less squared error than `fit`, the one that `:fit` chose, if it finds one.
pub fn better_grid(values: [Value], span: Span, bits: Bits, fit: Grid) -> Grid? {
  proved require span.is_at_limit() or span.includes(values)
  claim if result is some(better) {
    better.top_code == (1 << bits) - 1
      and span.includes(values)
      and most_squared_error(values, better) < least_squared_error(values, fit)
  }

  // The errors of numbers that no range can hold aren't known well enough to compare.
  if span.is_at_limit() { return none }
  proposed = Grid.covering(search(values, span, bits), bits)
  if proposed != fit and is_surely_better(values, proposed, fit) { proposed } else { none }
}

// The squared error of the numbers that the values stand for is between these two.
pub spec fn least_squared_error(values: [Value], grid: Grid) -> Int {
  values.sum(value => squared(max(grid.error(value) - (value & 1), 0)))
}

pub spec fn most_squared_error(values: [Value], grid: Grid) -> Int {
  values.sum(value => squared(grid.error(value) + (value & 1)))
}

fn is_surely_better(values: [Value], proposed: Grid, fit: Grid) -> Bool {
  claim if result {
    most_squared_error(values, proposed) < least_squared_error(values, fit)
  }

  var gain: i128 = 0
  for i, value in values {
    invariant gain
      <= least_squared_error(values[..i], fit) - most_squared_error(values[..i], proposed)

    more = least_gain(fit.error(value), proposed.error(value), (value & 1) == 1)

    // This takes a block of over 2^38 entries, and then the grid of `:fit` is the safe choice.
    gain = gain.checked_add(more) else return false
  }

  gain > 0
}

// A rounded value may be up to a unit from the number that it stands for. That's counted against
// the change, so that a gain holds for the real number too.
inline fn least_gain(error_before: Int, error_after: Int, may_be_rounded: Bool) -> i128 {
  require error_before >= 0, error_after >= 0
  claim result <= error_before * error_before - error_after * error_after

  doubt = Int(may_be_rounded)
  square(max(error_before - doubt, 0)) - square(error_after + doubt)
}

inline fn square(number: Int) -> i128 { i128(number) * number }

type Distance = Int where 0 <= it <= max_end
type DroppedBits = Int where 0 <= it < 64

// The squares of `count` numbers of this width add up in an Int.
fn kept_bits(count: Size) -> Int { (63 - count.bit_width()) / 2 }

spec fn is_small_enough(error: Int, dropped_bits: DroppedBits, count: Size) -> Bool {
  0 <= error >> dropped_bits < 1 << kept_bits(count)
}

// The best span so far. Errors lose their lowest `dropped_bits`, to leave no more than `kept_bits`.
type Search { values: [Value], bits: Bits, dropped_bits: DroppedBits, span: Span, estimate: u64 }
  claim every value in @values { is_small_enough(value.abs(), @dropped_bits, @values.size) }

fn search(values: [Value], span: Span, bits: Bits) -> Span {
  proved require span.includes(values)

  covering = Grid.covering(span, bits)
  peak = max(-span.low, span.high)

  // No error is larger than the peak, since zero is on every grid.
  dropped_bits = max(peak.bit_width() - kept_bits(values.size), 0)
  estimate = estimate_squared_error(values, covering, dropped_bits)
  var best = Search { values, bits, dropped_bits, span, estimate }
  best.cut_down(span, peak)

  // If an end moved further than this, its entry alone would cost more than all the rounding does.
  half_step = Grid.covering(best.span, bits).step() / 2
  reach = Int(min(i128(half_step) * values.size.isqrt(), peak))
  for divisor in [4, 8, 16, 32] { best.adjust_ends(span, reach / divisor) }
  best.span
}

// Tries ever tighter limits. A block may gain nothing until its outliers are cut far down, so this
// goes on for as long as what's cut off costs less than the best span does.
fn Search.cut_down(edit self, whole: Span, peak: Distance) {
  var limit: Distance = peak * 3 / 4
  while limit > 0 and estimate_cut(@values, limit, @dropped_bits) < @estimate {
    @consider(Span { low: max(whole.low, -limit), high: min(whole.high, limit) })
    limit = limit * 3 / 4
  }
}

fn Search.adjust_ends(edit self, whole: Span, stride: Distance) {
  for inward in [stride, -stride] {
    @consider(Span { low: @span.low, high: (@span.high - inward).clamp(0, whole.high) })
    @consider(Span { low: (@span.low + inward).clamp(whole.low, 0), high: @span.high })
  }
}

fn Search.consider(edit self, span: Span) {
  if span == @span { return }
  estimate = estimate_squared_error(@values, Grid.covering(span, @bits), @dropped_bits)
  if estimate < @estimate {
    @span = span
    @estimate = estimate
  }
}

simd fn estimate_squared_error(values: [Value], grid: Grid, dropped_bits: DroppedBits) -> u64 {
  proved require every value in values { is_small_enough(value.abs(), dropped_bits, values.size) }

  sum_of_squares(values, dropped_bits, value => grid.error(value))
}

simd fn estimate_cut(values: [Value], limit: Size, dropped_bits: DroppedBits) -> u64 {
  proved require every value in values { is_small_enough(value.abs(), dropped_bits, values.size) }

  sum_of_squares(values, dropped_bits, value => max(value.abs() - limit, 0))
}

// The claim shows that nothing wraps here. Guards would keep it from being vectorized.
inline fn sum_of_squares(
  values: [Value],
  dropped_bits: DroppedBits,
  error: fn(Value) -> Int,
) -> u64 {
  proved require every value in values { is_small_enough(error(value), dropped_bits, values.size) }
  claim result == values.sum(value => squared(error(value) >> dropped_bits))

  spec largest_square = squared(1 << kept_bits(values.size))
  prove values.size * largest_square < 1 << 63
  var total: u64 = 0
  for i, value in values {
    invariant total <= i * largest_square

    rough = u32.wrap(u64(error(value)) >> dropped_bits)
    proof exact.squares_keep_order(rough, 1 << kept_bits(values.size))
    total +%= u64(rough) * rough
  }

  total
}
