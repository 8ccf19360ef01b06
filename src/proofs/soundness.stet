// Why the tests on a block's fields agree with the rules for exact numbers.
part of soundness

proof fn width_decides_reach(mantissa: Size, exponent: Int) {
  spec width = mantissa.bit_width()

  require exponent >= exact.min_exponent

  claim (mantissa * two_to(exponent) < two_to(1023)) == (mantissa == 0 or width + exponent <= 1023)

  if mantissa == 0 { return }
  if width + exponent <= 1023 {
    exact.exponent_rises(exponent, width)
    exact.exponent_rises(exponent + width, 1023 - exponent - width)
  } else {
    exact.exponent_rises(exponent, width - 1)
    exact.exponent_rises(1023, exponent + width - 1 - 1023)
  }
}

// A multiplier's range is one power of two, so there's just one way to write a step.
proof fn same_points_have_same_scale(block: Block, fixed: FixedGrid) {
  claim has_grid(block, fixed) == (Points.of_block(block) == fixed.points())

  (grid, unit) = (fixed.grid, fixed.unit)
  exponent = unit + grid.shift
  exact.exponent_rises(unit, grid.shift)
  if exponent < block.exponent {
    higher_exponent_wins(grid.multiplier, exponent, block.multiplier, block.exponent)
  } else if exponent > block.exponent {
    higher_exponent_wins(block.multiplier, block.exponent, grid.multiplier, exponent)
  }
}

proof fn higher_exponent_wins(a: Int, low: Int, b: Int, high: Int) {
  require 0 <= a < 2 * b, exact.min_exponent <= low < high
  claim a * two_to(low) < b * two_to(high)

  exact.exponent_rises(low + 1, high - low - 1)
}
