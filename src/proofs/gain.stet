// Why a gain's integer arithmetic agrees with exact numbers.
part of gain

proof fn padding_rounds_alike(stored: i32, factor: Int, dropped: Int, rounded: Int) {
  spec padded = factor * (1 << (max_dropped_bits - dropped))

  require 0 <= dropped <= max_dropped_bits
  require units.is_rounded(rounded, 1 << max_dropped_bits, stored * padded)

  claim units.is_rounded(rounded, 1 << dropped, stored * factor)
}

proof fn rounded_product_is_precise(
  stored: i32,
  factor: Int,
  unit: Int,
  dropped: Int,
  rounded: Int,
) {
  require stored == 0 or stored.abs() > 1 << (multiplier_bits - 1)
  require factor.abs() < 1 << mantissa_bits, unit >= exact.min_exponent
  require dropped == max(factor.abs().bit_width() - max_exact_bits, 0)
  require units.is_rounded(rounded, 1 << dropped, stored * factor)

  claim rounded.abs() <= grid.max_value
  claim units.is_precise(rounded, unit + dropped, stored * factor * two_to(unit))

  prove rounded.abs() <= grid.max_value by { cases dropped }
  prove dropped == 0 or stored == 0 or rounded.abs() >= grid.max_end

  exact.exponent_rises(unit, dropped)
}

// An entry is off by its level times what the step is off by.
proof fn Gain.stays_close(self, before: Block, after: Block, code: Int, step: Int, peak: Int) {
  spec unit = @exponent + before.exponent
  spec level = code - before.zero_point
  spec drift = step - before.multiplier * @mantissa.abs()

  require after.exponent >= unit, step == after.multiplier * (1 << (after.exponent - unit))
  require before.zero_point <= before.top_code,
    after.zero_point == before.mirror_if(@mirrors(), before.zero_point)
  require level.abs() <= peak, 2 * (drift.abs() * peak) <= step

  claim @is_close(before, after, code)

  exact.product_adds_exponents(level * before.multiplier, before.exponent, @mantissa, @exponent)
  exact.exponent_rises(unit, after.exponent - unit)
  stored = after.number(if @mantissa < 0 { before.top_code - code } else { code })
  prove after.step() == step * two_to(unit)
  prove (exact.product(before.number(code), @number()) - stored).abs()
    == (level * drift).abs() * two_to(unit)
  drift_adds_up(level, drift, peak)
  mul_monotonic(2 * (level * drift).abs(), step, two_to(unit))
}

proof fn drift_adds_up(level: Int, drift: Int, peak: Int) {
  require level.abs() <= peak
  claim (level * drift).abs() <= drift.abs() * peak

  // A product of unknowns is where a caller's search is likeliest to go astray.
  mul_monotonic(level.abs(), peak, drift.abs())
}

pub proof fn Gain.codes_are_allowed(self, run: Run, after: Block) {
  spec points = Points.of_block(after)
  spec products = exact.multiples(run.numbers(), @number())

  require run.is_in_range(), after.top_code == run.block.top_code
  require every code in run.codes { @is_close(run.block, after, code) }

  claim every i, code in run.codes { points.allow(after.mirror_if(@mirrors(), code), products[i]) }
  claim points.clip_none(products)

  prove every i, code in run.codes {
    points.allow(after.mirror_if(@mirrors(), code), products[i]) and not points.clip(products[i])
  } by {
    rules.close_point_is_allowed(points, after.mirror_if(@mirrors(), code), products[i])
  }
}
