expect sum(1.0, 1e-30) > 1.0 and sum(0.0, 0.1) == 0.1
expect sum(F64.max_value(), 1.0) == F64.infinity() and sum(F64.infinity(), 1.0) == F64.infinity()

expect product(1e-200, 1e-200) > 0.0 and product(1.0 / 3.0, 3.0) >= 1.0
expect product(0.0, F64.infinity()) == 0.0

expect scaled(3, -1) == 1.5 and scaled(0, -2000) == 0.0
expect scaled(1, -2000) > 0.0 and scaled((1 << 53) + 1, -53) > 1.0
expect scaled_wide((i128(1) << 68) + 1, -68) > 1.0

// That's 11 * 22 - 10 * 20.
expect 42.0 <= product_error(10.0, 1.0, 20.0, 2.0) < 42.001
expect product_error(0.0, 1e-300, 6e307, 1.4e308) < 2.1e8
