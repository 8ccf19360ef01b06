// Why a wide block's values stand for its exact numbers.
part of wide

proof fn aligned_sum_is_precise(a: Block, a_code: u16, b: Block, b_code: u16, gap: Int) {
  spec value = (Int(a.mantissa(a_code)) << gap) + b.mantissa(b_code)

  require gap == a.exponent - b.exponent, 0 <= gap <= max_alignment

  claim is_precise(value, b.exponent, a.number(a_code) + b.number(b_code))

  exact.exponent_rises(b.exponent, gap)
}

proof fn product_is_precise(a: Block, a_code: u16, b: Block, b_code: u16) {
  spec value = Int(a.mantissa(a_code)) * b.mantissa(b_code)
  spec product = exact.product(a.number(a_code), b.number(b_code))

  claim is_precise(value, a.exponent + b.exponent, product)

  exact.product_adds_exponents(a.mantissa(a_code), a.exponent, b.mantissa(b_code), b.exponent)
}

proof fn distant_sum_is_precise(
  mantissa: i32,
  exponent: Exponent,
  small: i32,
  small_exponent: Exponent,
) {
  spec rounded = units.shifted(small, small_exponent - exponent)
  spec sum = mantissa * two_to(exponent + max_alignment) + small * two_to(small_exponent)

  require mantissa.abs() > 1 << 14, small_exponent < exponent

  claim rounded.abs() <= 1 << 30
  claim is_precise((Int(mantissa) << max_alignment) + rounded, exponent, sum)

  exact.exponent_rises(exponent, max_alignment)
  exact.exponent_rises(small_exponent, exponent - small_exponent)
}

proof fn Part.has_widths(self, values: [Value], numbers: [Int]) {
  spec low_bits = @exponent - exact.min_exponent

  require @describes(values, numbers)

  claim every i in @start..@end {
    exact.width(numbers[i])
      == if values[i] == 0 { 0 } else { values[i].abs().bit_width() + low_bits }
  } by {
    units.width_follows(values[i], @exponent, numbers[i])
  }
}
