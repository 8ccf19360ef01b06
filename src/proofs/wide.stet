// Why a wide block's values stand for its exact numbers.
part of wide

proof fn distant_sum_is_precise(
  mantissa: i32,
  exponent: Exponent,
  small: i32,
  small_exponent: Exponent,
) {
  spec rounded = units.shifted(small, small_exponent - exponent)
  spec sum = mantissa * two_to(exponent + max_alignment) + small * two_to(small_exponent)

  require mantissa.abs() > 1 << 14, small_exponent < exponent

  claim rounded.abs() <= 1 << 30
  claim is_precise((Int(mantissa) << max_alignment) + rounded, exponent, sum)

  exact.exponent_rises(exponent, max_alignment)
  exact.exponent_rises(small_exponent, exponent - small_exponent)
}

proof fn Part.has_widths(self, values: [Value], numbers: [Int]) {
  spec low_bits = @exponent - exact.min_exponent

  require @describes(values, numbers)

  claim every i in @start..@end {
    exact.width(numbers[i])
      == if values[i] == 0 { 0 } else { values[i].abs().bit_width() + low_bits }
  } by {
    units.width_follows(values[i], @exponent, numbers[i])
  }
}
