// Holds one block of a result in wide integers, before it's rounded to codes.
import ./grid { Value }
import ./reader { Run }
import ./units { Unit }
import ./upper

// A stored mantissa has 31 bits, so after this shift it can still be added to another in a Value.
const max_alignment = 30

// The values from `start` up to `end` are in units of 2^exponent.
type Part { start: Size, end: Size, exponent: Int }

// Each part has its own exponent, since a result's block may span many of its operands' blocks.
pub type WideBlock {
  values: List<Value> = [],
  parts: List<Part> = [],

  // How far these numbers may already be from their true values.
  pub readonly error_bound: F64 = 0.0,
}

pub fn WideBlock.new() -> WideBlock { WideBlock {} }

pub fn WideBlock.size(self) -> Size { @values.size }

pub fn WideBlock.clear(edit self) {
  @values.clear()
  @parts.clear()
  @error_bound = 0.0
}

pub simd fn WideBlock.push_run(edit self, run: Run) {
  for code in run.codes { @values.push(run.block.mantissa(code)) }
  @end_part(run.block.exponent, run.block.error_bound)
}

pub fn WideBlock.push_sums(edit self, a: Run, b: Run) {
  (coarse, fine) = if a.block.exponent >= b.block.exponent { (a, b) } else { (b, a) }
  gap = Int(coarse.block.exponent) - fine.block.exponent
  error_bound = upper.sum(a.block.error_bound, b.block.error_bound)
  if gap <= max_alignment {
    @push_aligned_sums(coarse, fine, gap)
    @end_part(fine.block.exponent, error_bound)
  } else {
    @push_distant_sums(coarse, fine, error_bound)
  }
}

simd fn WideBlock.push_aligned_sums(edit self, coarse: Run, fine: Run, gap: Int) {
  require coarse.codes.size == fine.codes.size, 0 <= gap <= max_alignment

  for i, code in coarse.codes {
    @values.push((Int(coarse.block.mantissa(code)) << gap) + fine.block.mantissa(fine.codes[i]))
  }
}

// Adds runs whose scales are too far apart for an exact sum to fit. The fine entry is rounded as
// working units are, and the sum keeps more bits than those do, so it still gets the right code.
fn WideBlock.push_distant_sums(edit self, coarse: Run, fine: Run, error_bound: F64) {
  exponent = Int(coarse.block.exponent) - max_alignment
  rounded_error_bound = upper.sum(error_bound, upper.scaled(1, exponent))
  for i, code in coarse.codes {
    large = Int(coarse.block.mantissa(code)) << max_alignment
    small = fine.block.mantissa(fine.codes[i])
    if large == 0 {
      @values.push(small)
      @end_part(fine.block.exponent, error_bound)
    } else {
      @values.push(large + units.shifted(small, fine.block.exponent - exponent))
      @end_part(exponent, if small == 0 { error_bound } else { rounded_error_bound })
    }
  }
}

pub simd fn WideBlock.push_products(edit self, a: Run, b: Run) {
  require a.codes.size == b.codes.size

  for i, code in a.codes {
    @values.push(Int(a.block.mantissa(code)) * b.block.mantissa(b.codes[i]))
  }

  error_bound = upper.product_error(a.peak(), a.block.error_bound, b.peak(), b.block.error_bound)
  @end_part(Int(a.block.exponent) + b.block.exponent, error_bound)
}

// Describes the values that were pushed since the last part.
fn WideBlock.end_part(edit self, exponent: Int, error_bound: F64) {
  @parts.push(Part { start: @parts.last()?.end else 0, end: @values.size, exponent })
  @error_bound = max(@error_bound, error_bound)
}

// Returns the least n for which the numbers are all smaller than 2^n, or 0 if all are zero.
pub simd fn WideBlock.peak_exponent(self) -> Int {
  var peak: Int? = none
  for part in @parts {
    var used_bits: u64 = 0
    for value in @values[part.start..part.end] { used_bits |= u64(value.abs()) }
    exponent = used_bits.bit_width() + part.exponent
    if used_bits != 0 { peak = max(exponent, peak else exponent) }
  }

  peak else 0
}

pub simd fn WideBlock.to_units(self, unit: Unit, edit values: [Value]) {
  require values.size == @values.size

  for part in @parts {
    shift = part.exponent - unit
    edit converted = values[part.start..part.end]
    for i, value in @values[part.start..part.end] { converted[i] = units.shifted(value, shift) }
  }
}
