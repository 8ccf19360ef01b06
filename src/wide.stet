// Holds one block of a result in wide integers, before it's rounded to codes.
import ./grid { Value }
import ./reader { Run }
import ./units

// The values from `start` up to `end` are in units of 2^exponent.
type Part { start: Size, end: Size, exponent: Int }

// Each part has its own exponent, since a result's block may span many of its operands' blocks.
pub type WideBlock {
  values: List<Value> = [],
  parts: List<Part> = [],

  // How far these numbers may already be from their true values.
  pub readonly error_bound: F64 = 0.0,
}

pub fn WideBlock.new() -> WideBlock { WideBlock {} }

pub fn WideBlock.size(self) -> Size { @values.size }

pub fn WideBlock.clear(edit self) {
  @values.clear()
  @parts.clear()
  @error_bound = 0.0
}

pub simd fn WideBlock.push_run(edit self, run: Run) {
  for code in run.codes { @values.push(run.block.mantissa(code)) }
  @end_part(run.block.exponent, run.block.error_bound)
}

// Describes the values that were pushed since the last part.
fn WideBlock.end_part(edit self, exponent: Int, error_bound: F64) {
  @parts.push(Part { start: @parts.last()?.end else 0, end: @values.size, exponent })
  @error_bound = max(@error_bound, error_bound)
}

// Returns the least n for which the numbers are all smaller than 2^n, or 0 if all are zero.
pub simd fn WideBlock.peak_exponent(self) -> Int {
  var peak: Int? = none
  for part in @parts {
    var used_bits: u64 = 0
    for value in @values[part.start..part.end] { used_bits |= u64(value.abs()) }
    exponent = used_bits.bit_width() + part.exponent
    if used_bits != 0 { peak = max(exponent, peak else exponent) }
  }

  peak else 0
}

pub simd fn WideBlock.to_units(self, unit: Int, edit values: [Value]) {
  require values.size == @values.size

  for part in @parts {
    shift = part.exponent - unit
    edit converted = values[part.start..part.end]
    for i, value in @values[part.start..part.end] { converted[i] = units.shifted(value, shift) }
  }
}
