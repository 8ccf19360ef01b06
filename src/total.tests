fn total_of(terms: [(Int, Int)]) -> Total {
  var total = Total()
  for (term, exponent) in terms { total.add(term, exponent) }
  total
}

expect total_of([]).to_float() == 0.0 and total_of([(3, 2), (-1, -1)]).to_float() == 11.5
expect total_of([(1, 2000), (5, -900), (-1, 2000)]).to_float() == 5.0.ldexp(-900)
expect total_of([(1, 900), (5, -900), (-1, 900), (-5, -900)]).is_zero()
expect total_of([(1, 0), (-1, 2000)]).to_float() == -F64.infinity()
expect total_of([(1, 1024)]).to_float() == F64.infinity()

// The first is a tie, which the far smaller term breaks.
expect total_of([(1, 0), (1, -53)]).to_float() == 1.0
expect total_of([(1, 0), (1, -53), (1, min_exponent)]).to_float() == 1.0 + F64.epsilon()

// This is just over half of the smallest float. Rounding it twice would give 0.
expect total_of([((1 << 60) + 1, -1135)]).to_float() == F64.from_bits(1)

test "a full window doesn't overflow" {
  sign = each(1, -1)
  var total = Total()
  for _ in 0..64 { total.add(max_term * sign, window_bits) }
  expect total.to_float() == F64(sign).ldexp(130)
}
