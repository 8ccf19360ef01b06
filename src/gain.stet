// A float that a whole vector is multiplied by.
part proofs/gain

import ./block { Block }
import ./exact { Exponent, min_float_exponent, two_to }
import ./grid { Multiplier, Value, multiplier_bits }
import ./reader { Run }
import ./rules { Points }
import ./soundness
import ./units
import ./upper

const mantissa_bits = 53

// A stored mantissa times a number of this many bits fits in a Value.
const max_exact_bits = 31
const max_dropped_bits = mantissa_bits - max_exact_bits

type Mantissa = Int where -(1 << mantissa_bits) < it < 1 << mantissa_bits
type Shift = Int where 0 <= it <= mantissa_bits

// It's exactly mantissa * 2^exponent.
pub type Gain { mantissa: Mantissa, exponent: Int, magnitude: F64 }
  where min_float_exponent <= exponent <= 1024

pub fn Gain.new(float: F64) -> Gain {
  claim result.number() == exact.of_float(float)
  claim if float == 1.0 { result.is_one() }

  (mantissa, exponent) = units.split(float)
  Gain { mantissa, exponent, magnitude: float.abs() }
}

// The gain, as an exact number.
pub spec fn Gain.number(self) -> Int { @mantissa * two_to(@exponent) }

pub spec fn Gain.is_one(self) -> Bool { @mantissa == 1 << 52 and @exponent == -52 }

// A negative gain mirrors a block's codes and its zero point.
pub inline fn Gain.mirrors(self) -> Bool { @mantissa < 0 }

// What an error of at most `bound` can become.
pub inline fn Gain.times_bound(self, bound: F64) -> F64 {
  if @magnitude == 1.0 { bound } else { upper.product(bound, @magnitude) }
}

// Returns the run's block with the gain in its scale. There its codes, mirrored if the gain is
// negative, stand for their products with no new rounding. It's none if no block can have that
// scale, or if an entry would be over half a step off.
pub inline fn Gain.absorbed_in_scale(self, run: Run) -> Block? {
  proved require run.is_in_range()
  claim if result is some(block) {
    Points.of_block(block).are_in_reach() and block.top_code == run.block.top_code
  }

  claim if result is some(block) {
    every code in run.codes { @is_close(run.block, block, code) }
  }

  claim if @is_one() and run.block.top_code > 0 and Points.of_block(run.block).are_in_reach() {
    result is some(block) and Points.of_block(block) == Points.of_block(run.block)
  }

  if @mantissa == 0 { return none }

  // These are in units of 2^unit.
  unit = @exponent + run.block.exponent
  exact_step = i128(run.block.multiplier) * @mantissa.abs()
  (multiplier, shift) = nearest_step(exact_step)
  step = i128(multiplier) << shift
  largest_error = (step - exact_step).abs() * run.peak_level()
  prove soundness.is_in_reach(run.block) == Points.of_block(run.block).are_in_reach()
  if 2 * largest_error > step { return none }
  if not min_float_exponent <= unit + shift < soundness.out_of_reach_exponent { return none }

  block = Block {
    multiplier: u16(multiplier),
    exponent: i16(unit + shift),
    zero_point: run.block.mirror_if(@mirrors(), run.block.zero_point),
    top_code: run.block.top_code,
    error_bound: upper.sum(
      @times_bound(run.block.error_bound),
      upper.scaled_wide(largest_error, unit),
    ),
  }

  prove every code in run.codes { @is_close(run.block, block, code) } by {
    @stays_close(run.block, block, code, step, run.peak_level())
  }

  if soundness.is_in_reach(block) { block } else { none }
}

// The code, as it is or mirrored in the new block, is within half a step of its exact product.
pub spec fn Gain.is_close(self, before: Block, after: Block, code: Int) -> Bool {
  stored = after.number(if @mantissa < 0 { before.top_code - code } else { code })
  2 * (exact.product(before.number(code), @number()) - stored).abs() <= after.step()
}

// Rounds to a multiplier times 2^shift. A tie goes up, since a larger step allows a larger error.
inline fn nearest_step(step: i128) -> (Multiplier, Shift) {
  require 1 << (multiplier_bits - 1) < step < 1 << (multiplier_bits + mantissa_bits)

  shift = Int((step - 1) >> multiplier_bits).bit_width()
  nearest = Int((2 * step + (1 << shift)) >> (shift + 1))

  // A power of two is written with the largest multiplier.
  if nearest == 1 << (multiplier_bits - 1) { (2 * nearest, shift - 1) } else { (nearest, shift) }
}

// A code's value times the gain, in units of 2^product_exponent. It's rounded as working units are,
// and keeps more bits than those do, so it still gets the right code.
pub inline fn Gain.product(self, block: Block, code: u16) -> Value {
  claim units.is_precise(
    result,
    @product_exponent(block),
    exact.product(block.number(code), @number()),
  )

  whole = i128(block.mantissa(code)) * @padded_mantissa()
  kept = whole >> max_dropped_bits
  is_exact = kept * (1 << max_dropped_bits) == whole
  rounded = if is_exact or kept % 2 != 0 { kept } else { kept + 1 }
  proof {
    padding_rounds_alike(block.mantissa(code), @mantissa, @dropped_bits(), rounded)
    exact.product_adds_exponents(block.mantissa(code), block.exponent, @mantissa, @exponent)
    rounded_product_is_precise(
      block.mantissa(code),
      @mantissa,
      @exponent + block.exponent,
      @dropped_bits(),
      rounded,
    )
  }

  Int(rounded)
}

pub inline fn Gain.product_exponent(self, block: Block) -> Exponent {
  @exponent + block.exponent + @dropped_bits()
}

inline fn Gain.dropped_bits(self) -> Int { max(@mantissa.abs().bit_width() - max_exact_bits, 0) }

// With these zeros after it, every gain's products drop the same number of bits, so their range is
// plain to the compiler.
inline fn Gain.padded_mantissa(self) -> Mantissa {
  claim result == @mantissa * (1 << (max_dropped_bits - @dropped_bits()))

  magnitude = @mantissa.abs() << (max_dropped_bits - @dropped_bits())
  if @mantissa < 0 { -magnitude } else { magnitude }
}
