// Holds one block's numbers in working units, while its range is chosen and it's rounded.
import ./exact { Numbers }
import ./grid { Value, max_value }
import ./rules
import ./units { Unit }
import ./upper
import ./wide { WideBlock }

// One draft serves for each block in turn, so that its memory is reused.
pub type Draft {
  // A fixed range has its own unit, or one huge entry would cost the others their precision.
  pub readonly fixed_unit: Unit?,
  pub readonly unit: Unit = 0,
  pub readonly values: List<Value> = [],

  // The numbers are all under 2^peak_exponent.
  peak_exponent: Int = 0,

  // How far they may already be from their true values.
  earlier_error: F64 = 0.0,

  // The exact numbers that the values stand for.
  pub readonly numbers: ProofOnly<Numbers> = proof_only(Numbers([])),
}

pub inline fn Draft.new(fixed_unit: Unit?) -> Draft { Draft { fixed_unit } }

// It has a value for each of these exact numbers, in the unit that's right for them.
pub spec fn Draft.holds(self, numbers: [Int]) -> Bool {
  @numbers.list == numbers
    and @unit == (@fixed_unit else rules.working_unit(numbers))
    and units.stand_for(@values, @unit, numbers)
}

pub inline fn Draft.set_floats(edit self, floats: [F64]) {
  proved require every float in floats { float.is_finite() }
  claim @holds(exact.of_floats(floats))

  @start_block(floats.size, units.peak_exponent(floats), 0.0)
  units.from_floats(floats, @unit, edit @values)
  @numbers = proof_only(Numbers(exact.of_floats(floats)))
}

pub inline fn Draft.set_wide(edit self, wide: WideBlock) {
  proved require wide.is_complete()
  claim @holds(wide.numbers.list)

  @start_block(wide.size(), wide.peak_exponent(), wide.error_bound)
  wide.to_units(@unit, edit @values)
  @numbers = wide.numbers
}

inline fn Draft.start_block(edit self, size: Size, peak_exponent: Int, earlier_error: F64) {
  @unit = @fixed_unit else units.for_peak(peak_exponent)
  (@peak_exponent, @earlier_error) = (peak_exponent, earlier_error)
  @values.truncate(size)
  @values.grow_to(size, 0)
}

// The block's bound, if rounding moves no value by more than `largest_error` units.
pub inline fn Draft.error_bound(self, largest_error: Int) -> F64 {
  upper.sum(@earlier_error, @rounding_error(largest_error))
}

// Allows for what the numbers lost on their way to working units.
inline fn Draft.rounding_error(self, largest_error: Int) -> F64 {
  // Such a value may have saturated. But clipping moves a number toward zero, so its peak will do.
  if largest_error > max_value / 2 { return upper.scaled(1, @peak_exponent) }

  // An odd error comes from a value that may have been rounded, by less than a unit.
  upper.scaled(largest_error.round_up(2), @unit)
}
