// Adds up integers with different exponents exactly, and rounds once at the end.
import big { Integer }
import ./exact { Exponent, min_exponent, min_float_exponent, two_to }

// A term of this size can be shifted across the whole window, and added to a sum that isn't full.
const max_term = i128(1) << 72
const window_bits = 52
const full = i128(1) << 126

// Terms with similar exponents are added in an i128, which is nearly always enough. When a term's
// exponent is outside its window, that sum moves to a big integer and a new window is opened.
pub type Total {
  // In units of 2^window_start.
  recent: i128 = 0,
  window_start: Exponent = 0,

  // In units of 2^min_exponent.
  earlier: Integer? = none,
}

pub inline fn Total.new() -> Total { Total {} }

// The sum, as an exact number.
pub spec fn Total.number(self) -> Int {
  @recent * two_to(@window_start) + if @earlier is some(earlier) { earlier.value() } else { 0 }
}

// Adds term * 2^exponent.
pub inline fn Total.add(edit self, term: i128, exponent: Exponent) {
  require -max_term <= term <= max_term
  claim @number() == (old self).number() + term * two_to(exponent)

  if term == 0 { return }
  if not (0 <= exponent - @window_start <= window_bits and -full < @recent < full) {
    @open_window(exponent)
  }

  proof exact.exponent_rises(@window_start, exponent - @window_start)
  @recent += term * (1 << (exponent - @window_start))
}

fn Total.open_window(edit self, exponent: Exponent) {
  claim @number() == (old self).number()
  claim @recent == 0 and 0 <= exponent - @window_start <= window_bits

  if @recent != 0 { @earlier = @whole() }
  @recent = 0
  @window_start = max(exponent - window_bits / 2, min_exponent)
}

// The sum, in units of 2^min_exponent.
fn Total.whole(self) -> Integer {
  claim result.value() == @number()

  proof exact.is_big_power(@window_start)
  recent = Integer.from_i128(@recent).shl(@window_start - min_exponent)
  if @earlier is some(earlier) { earlier.add(recent) } else { recent }
}

pub fn Total.is_zero(self) -> Bool {
  if @earlier is none { @recent == 0 } else { @whole().is_zero() }
}

// Returns the nearest float, or an infinity if the sum is too large for one.
pub fn Total.to_float(self) -> F64 {
  // Below min_float_exponent, ldexp might round a second time.
  if @earlier is none and @window_start >= min_float_exponent {
    return F64(@recent).ldexp(@window_start)
  }

  whole = @whole()
  nearest = whole.divide_to_float(Integer.from_int(1).shl(-min_exponent))
  nearest else (F64(whole.sign()) * F64.infinity())
}
