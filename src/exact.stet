// Numbers with no rounding and no limits, which claims are stated in. None of this is ever run.
//
// An *exact number* is an Int that counts in units of 2^min_exponent.
import big

pub const min_float_exponent = -1074

// Every float is a whole number of these, and so is every product of two floats.
pub const min_exponent = 2 * min_float_exponent

// A block's exponent, or the sum of two.
pub type Exponent = Int where min_exponent <= it <= 2 * Int(i16.max_value())

// A ProofOnly list's Ints would have only 64 bits, so exact numbers are kept in this.
pub spec data Numbers { list: List<Int> }

pub spec fn Numbers.new(list: [Int]) -> Numbers { Numbers { list } }

// The exact number 2^exponent.
pub spec fn two_to(exponent: Int) -> Int {
  opaque

  claim result >= 1

  pow2(exponent - min_exponent)
}

// A finite float's value, as IEEE 754 defines it from its bits.
pub spec fn of_float(float: F64) -> Int {
  opaque

  claim if float == 0.0 { result == 0 }

  bits = Int(float.bits() & 0x7fff_ffff_ffff_ffff)
  (biased_exponent, fraction) = (bits >> 52, bits & 0xf_ffff_ffff_ffff)
  magnitude = if biased_exponent == 0 {
    fraction * two_to(-1022 - 52)
  } else {
    ((1 << 52) + fraction) * two_to(biased_exponent - 1023 - 52)
  }

  if float < 0.0 { -magnitude } else { magnitude }
}

pub spec fn of_floats(floats: [F64]) -> [Int] { floats.map(float => of_float(float)) }

pub spec fn sums(a: [Int], b: [Int]) -> [Int] {
  opaque

  claim result.size == min(a.size, b.size)
  claim every i, number in result { number == a[i] + b[i] }

  range_list(0, min(a.size, b.size)).map(i => a[i] + b[i])
}

// This is exact if the two numbers are floats.
pub spec fn product(a: Int, b: Int) -> Int {
  opaque
  a * b / two_to(0)
}

pub spec fn products(a: [Int], b: [Int]) -> [Int] {
  opaque

  claim result.size == min(a.size, b.size)
  claim every i, number in result { number == product(a[i], b[i]) }

  range_list(0, min(a.size, b.size)).map(i => product(a[i], b[i]))
}

pub spec fn multiples(numbers: [Int], factor: Int) -> [Int] {
  numbers.map(number => product(number, factor))
}

pub spec fn squared(number: Int) -> Int { number * number }

// The highest of zero and these.
pub spec fn highest(numbers: [Int]) -> Int {
  claim result >= 0 and every number in numbers { number <= result }
  claim result == 0 or any number in numbers { number == result }

  last = numbers.last() else return 0
  max(highest(numbers[..numbers.size - 1]), last)
}

// The lowest of zero and these.
pub spec fn lowest(numbers: [Int]) -> Int { -highest(numbers.map(number => -number)) }

// The least of these, or zero if there are none.
pub spec fn least(numbers: [Int]) -> Int {
  claim every number in numbers { result <= number }
  claim numbers.size == 0 or any number in numbers { number == result }

  last = numbers.last() else return 0
  if numbers.size == 1 { last } else { min(least(numbers[..numbers.size - 1]), last) }
}

// How many bits a number's magnitude has.
pub spec fn width(number: Int) -> Int {
  opaque

  claim result >= 0 and (result == 0) == (number == 0)

  big.bit_size(number.abs())
}

// The least n for which the numbers are all smaller than 2^n, or 0 if all are zero.
pub spec fn peak_exponent(numbers: [Int]) -> Int {
  opaque
  widest = highest(numbers.map(number => width(number)))
  if widest == 0 { 0 } else { widest + min_exponent }
}

pub proof fn lowest_is_least(numbers: [Int]) {
  claim every number in numbers { lowest(numbers) <= number }
  claim lowest(numbers) == 0 or any number in numbers { number == lowest(numbers) }
}

pub proof fn ends_scale(counts: [Int], step: Int, numbers: [Int]) {
  require step > 0, numbers.size == counts.size
  require every i, number in numbers { number == counts[i] * step }
  claim lowest(numbers) == lowest(counts) * step and highest(numbers) == highest(counts) * step

  highest_scales(counts, step, numbers)
  highest_scales(counts.map(count => -count), step, numbers.map(number => -number))
}

proof fn highest_scales(counts: [Int], step: Int, numbers: [Int]) {
  require step > 0, numbers.size == counts.size
  require every i, number in numbers { number == counts[i] * step }
  claim highest(numbers) == highest(counts) * step

  last = counts.size - 1
  if last < 0 { return }
  highest_scales(counts[..last], step, numbers[..last])
}

pub proof fn squares_keep_order(small: Int, large: Int) {
  require 0 <= small <= large
  claim squared(small) <= squared(large)
}

pub proof fn exponent_rises(exponent: Int, rise: Int) {
  require exponent >= min_exponent, rise >= 0
  claim two_to(exponent + rise) == (1 << rise) * two_to(exponent)

  pow2_of_sum(exponent - min_exponent, rise)
  pow2_is_shift(rise)
}

pub proof fn product_adds_exponents(a: Int, a_exponent: Int, b: Int, b_exponent: Int) {
  require a_exponent >= min_float_exponent, b_exponent >= min_float_exponent
  claim product(a * two_to(a_exponent), b * two_to(b_exponent))
    == a * b * two_to(a_exponent + b_exponent)

  pow2_of_sum(a_exponent - min_exponent, b_exponent - min_exponent)
  pow2_of_sum(a_exponent + b_exponent - min_exponent, -min_exponent)
  prove two_to(a_exponent) * two_to(b_exponent) == two_to(a_exponent + b_exponent) * two_to(0)
  prove a * two_to(a_exponent) * (b * two_to(b_exponent))
    == a * b * two_to(a_exponent + b_exponent) * two_to(0)
}

// The claims of `big` use its own word for a power.
pub proof fn is_big_power(exponent: Int) {
  claim two_to(exponent) == big.power(2, exponent - min_exponent)
}
