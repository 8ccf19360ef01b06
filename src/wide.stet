// Holds one block of a result in wide integers, before it's rounded to codes.
part proofs/wide

import ./block { Block }
import ./exact { Exponent, Numbers, two_to }
import ./gain { Gain }
import ./grid { Value }
import ./reader { Run }
import ./units { Unit, is_precise }
import ./upper

// A stored mantissa has 31 bits, so after this shift it can still be added to another in a Value.
const max_alignment = 30

// The values from `start` up to `end` are in units of 2^exponent.
type Part { start: Size, end: Size, exponent: Exponent } where start <= end

// Each part has its own exponent, since a result's block may span many of its operands' blocks.
pub type WideBlock {
  values: List<Value> = [],
  parts: List<Part> = [],

  // How far these numbers may already be from their true values.
  pub readonly error_bound: F64 = 0.0,

  // The exact numbers that the parts stand for.
  pub readonly numbers: ProofOnly<Numbers> = proof_only(Numbers([])),
} where parts.all(part => part.end <= values.size)
  claim @numbers.list.size <= @values.size and @numbers.list.size == (@parts.last()?.end else 0)
  claim every i in 0..@numbers.list.size {
    any part in @parts { part.start <= i < part.end }
  }
  claim every part in @parts { part.describes(@values, @numbers.list) }

spec fn Part.describes(self, values: [Int], numbers: [Int]) -> Bool {
  @start <= @end <= min(values.size, numbers.size)
    and every i in @start..@end { is_precise(values[i], @exponent, numbers[i]) }
}

// Every value belongs to a part. That's only false partway through a push.
pub spec fn WideBlock.is_complete(self) -> Bool { @values.size == @numbers.list.size }

// It has a value for each of these exact numbers, and no others.
pub spec fn WideBlock.holds(self, numbers: [Int]) -> Bool {
  @numbers.list == numbers and @is_complete()
}

pub fn WideBlock.new() -> WideBlock { WideBlock {} }

pub fn WideBlock.size(self) -> Size { @values.size }

pub fn WideBlock.clear(edit self) {
  // A caller's release needs the size in a claim of its own.
  claim @size() == 0
  claim @holds([])

  @values.clear()
  @parts.clear()
  @numbers = proof_only(Numbers([]))
  @error_bound = 0.0
}

pub simd fn WideBlock.push_run(edit self, run: Run) {
  proved require @is_complete()

  // A caller's release needs the size in a claim of its own.
  claim @size() == old @size() + run.codes.size
  claim @holds(old @numbers.list + run.numbers())

  for code in run.codes { @values.push(run.block.mantissa(code)) }
  @end_part(proof_only(Numbers(run.numbers())), run.block.exponent, run.block.error_bound)
}

pub fn WideBlock.push_sums(edit self, a: Run, b: Run) {
  require a.codes.size == b.codes.size
  proved require @is_complete()

  // A caller's release needs the size in a claim of its own.
  claim @size() == old @size() + a.codes.size
  claim @holds(old @numbers.list + exact.sums(a.numbers(), b.numbers()))

  (coarse, fine) = if a.block.exponent >= b.block.exponent { (a, b) } else { (b, a) }
  gap = Int(coarse.block.exponent) - fine.block.exponent
  error_bound = upper.sum(a.block.error_bound, b.block.error_bound)
  if gap <= max_alignment {
    @push_aligned_sums(coarse, fine, gap, error_bound)
  } else {
    @push_distant_sums(coarse, fine, error_bound)
  }
}

simd fn WideBlock.push_aligned_sums(edit self, coarse: Run, fine: Run, gap: Int, error_bound: F64) {
  spec sums = exact.sums(coarse.numbers(), fine.numbers())

  require coarse.codes.size == fine.codes.size, 0 <= gap <= max_alignment
  proved require @is_complete(), gap == coarse.block.exponent - fine.block.exponent

  // A caller's release needs the size in a claim of its own.
  claim @size() == old @size() + coarse.codes.size
  claim @holds(old @numbers.list + sums)

  for i, code in coarse.codes {
    // Each sum so far is exact, in the fine run's units.
    invariant @has_pending(old @numbers.list, sums[..i], fine.block.exponent)

    proof aligned_sum_is_precise(coarse.block, code, fine.block, fine.codes[i], gap)
    @values.push((Int(coarse.block.mantissa(code)) << gap) + fine.block.mantissa(fine.codes[i]))
  }

  @end_part(proof_only(Numbers(sums)), fine.block.exponent, error_bound)
}

// Adds runs whose scales are too far apart for an exact sum to fit. The fine entry is rounded as
// working units are, and the sum keeps more bits than those do, so it still gets the right code.
fn WideBlock.push_distant_sums(edit self, coarse: Run, fine: Run, error_bound: F64) {
  spec sums = exact.sums(coarse.numbers(), fine.numbers())

  require coarse.codes.size == fine.codes.size
  require coarse.block.exponent - fine.block.exponent > max_alignment
  proved require @is_complete()

  // A caller's release needs the size in a claim of its own.
  claim @size() == old @size() + coarse.codes.size
  claim @holds(old @numbers.list + sums)

  exponent = Int(coarse.block.exponent) - max_alignment
  rounded_error_bound = upper.sum(error_bound, upper.scaled(1, exponent))
  for i, code in coarse.codes {
    invariant @holds(old @numbers.list + sums[..i])

    spec sum = Numbers([sums[i]])
    large = Int(coarse.block.mantissa(code)) << max_alignment
    small = fine.block.mantissa(fine.codes[i])
    if large == 0 {
      @values.push(small)
      @end_part(proof_only(sum), fine.block.exponent, error_bound)
    } else {
      @values.push(large + units.shifted(small, fine.block.exponent - exponent))
      proof distant_sum_is_precise(
        coarse.block.mantissa(code),
        exponent,
        small,
        fine.block.exponent,
      )
      @end_part(
        proof_only(sum),
        exponent,
        if small == 0 { error_bound } else { rounded_error_bound },
      )
    }
  }
}

pub simd fn WideBlock.push_products(edit self, a: Run, b: Run) {
  spec products = exact.products(a.numbers(), b.numbers())

  require a.codes.size == b.codes.size
  proved require @is_complete()

  // A caller's release needs the size in a claim of its own.
  claim @size() == old @size() + a.codes.size
  claim @holds(old @numbers.list + products)

  exponent = Int(a.block.exponent) + b.block.exponent
  for i, code in a.codes {
    invariant @has_pending(old @numbers.list, products[..i], exponent)

    proof product_is_precise(a.block, code, b.block, b.codes[i])
    @values.push(Int(a.block.mantissa(code)) * b.block.mantissa(b.codes[i]))
  }

  error_bound = upper.product_error(a.peak(), a.block.error_bound, b.peak(), b.block.error_bound)
  @end_part(proof_only(Numbers(products)), exponent, error_bound)
}

pub fn WideBlock.push_multiples(edit self, run: Run, gain: Gain) {
  spec multiples = exact.multiples(run.numbers(), gain.number())

  proved require @is_complete()

  // A caller's release needs the size in a claim of its own.
  claim @size() == old @size() + run.codes.size
  claim @holds(old @numbers.list + multiples)

  exponent = gain.product_exponent(run.block)
  var may_be_rounded = false
  for i, code in run.codes {
    invariant @has_pending(old @numbers.list, multiples[..i], exponent)

    value = gain.product(run.block, code)
    if value % 2 != 0 { may_be_rounded = true }
    @values.push(value)
  }

  rounding = if may_be_rounded { upper.scaled(1, exponent) } else { 0.0 }
  error_bound = upper.sum(gain.times_bound(run.block.error_bound), rounding)
  @end_part(proof_only(Numbers(multiples)), exponent, error_bound)
}

// The parts stand for `done`, and the values that were pushed after them stand for `more`.
spec fn WideBlock.has_pending(self, done: [Int], more: [Int], exponent: Int) -> Bool {
  @numbers.list == done
    and @values.size == done.size + more.size
    and every i, number in more { is_precise(@values[done.size + i], exponent, number) }
}

// Describes the values that were pushed since the last part.
fn WideBlock.end_part(edit self, more: ProofOnly<Numbers>, exponent: Exponent, error_bound: F64) {
  proved require @has_pending(@numbers.list, more.list, exponent)
  claim @holds(old @numbers.list + more.list)

  @numbers = proof_only(Numbers(@numbers.list + more.list))
  @parts.push(Part { start: @parts.last()?.end else 0, end: @values.size, exponent })
  @error_bound = max(@error_bound, error_bound)
}

// Returns the least n for which the numbers are all smaller than 2^n, or 0 if all are zero.
pub simd fn WideBlock.peak_exponent(self) -> Int {
  claim result == exact.peak_exponent(@numbers.list)

  spec widths = @numbers.list.map(number => exact.width(number))
  var peak: Int? = none
  for done, part in @parts {
    spec widest = if peak is some(found) { found - exact.min_exponent } else { 0 }

    invariant peak is none or (widest > 0 and widest <= exact.highest(widths))
    invariant every earlier in @parts[..done] {
      every i in earlier.start..earlier.end { widths[i] <= widest }
    }

    proof part.has_widths(@values, @numbers.list)
    bits = peak_bits(@values[part.start..part.end])
    exponent = bits + part.exponent
    if bits != 0 { peak = max(exponent, peak else exponent) }
  }

  peak else 0
}

// How many bits the largest magnitude has.
inline fn peak_bits(values: [Value]) -> Int {
  claim 0 <= result <= 64 and every value in values { value.abs().bit_width() <= result }
  claim result == 0 or any value in values { value.abs().bit_width() == result }

  var used_bits: u64 = 0
  for i, value in values {
    invariant every done in values[..i] { done.abs().bit_width() <= used_bits.bit_width() }
    invariant used_bits == 0
      or any done in values[..i] { done.abs().bit_width() == used_bits.bit_width() }

    prove (used_bits | u64(value.abs())).bit_width()
      == max(used_bits.bit_width(), value.abs().bit_width())
    used_bits |= u64(value.abs())
  }

  used_bits.bit_width()
}

pub simd fn WideBlock.to_units(self, unit: Unit, edit values: [Value]) {
  require values.size == @values.size
  proved require @is_complete()
  claim units.stand_for(values, unit, @numbers.list)

  for done, part in @parts {
    invariant every earlier in @parts[..done] {
      every i in earlier.start..earlier.end { units.stands_for(values[i], unit, @numbers.list[i]) }
    }

    shift = part.exponent - unit
    edit converted = values[part.start..part.end]
    for i, value in @values[part.start..part.end] { converted[i] = units.shifted(value, shift) }
    prove every i in part.start..part.end {
      units.stands_for(values[i], unit, @numbers.list[i])
    } by {
      units.shifted_stands_for(@values[i], part.exponent, unit, @numbers.list[i])
    }
  }
}
