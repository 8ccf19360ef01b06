expect [16, 17, 23, 24, 31, -17].map(value => shifted(value, -3)) == [2, 3, 3, 3, 3, -3]
expect shifted(-5, 3) == -40 and shifted(0, 5000) == 0
expect shifted(1, -5000) == 1 and shifted(-max_value, -5000) == -1

expect shifted(1, 62) == max_value
  and shifted(-3, 61) == -max_value
  and shifted(1, 5000) == max_value

expect from_float(-1.5, -4) == -24 and from_float(-0.0, -4) == 0
expect from_float(F64.from_bits(3), min_unit) == 12
expect from_float(F64.smallest_normal(), -1030) == 256

expect peak_exponent([0.5, -8.0, 7.9]) == 4 and peak_exponent([0.0]) == 0
expect peak_exponent([F64.max_value()]) == 1024 and peak_exponent([F64.from_bits(1)]) == -1073
