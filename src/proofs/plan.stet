// Why rounding to a plan's grid is rounding to its block.
part of plan

pub proof fn Plan.rounds_alike(self, unit: Unit, value: Value, number: Int) {
  spec stretch = @grid.points(unit)

  require units.stands_for(value, unit, number), @reaches(unit, number)

  claim @points().allow(@first_code + @grid.code(value), number)
  claim @points().clip(number) == @grid.clips(value)
  claim @points().error(number) == stretch.error(number)

  code = Int(@grid.code(value))
  rules.code_is_allowed(@grid, unit, value, number)
  if @first_code == 0 and @points() == stretch { return }
  prove not stretch.clip(number)
  prove @points().at(@first_code + code) == stretch.at(code)
  rules.close_point_is_allowed(@points(), @first_code + code, number)
}

pub proof fn Plan.rounds_all_alike(self, unit: Unit, values: [Value], numbers: [Int]) {
  spec (points, grid) = (@points(), @grid)

  require units.stand_for(values, unit, numbers), @serves(unit, numbers)

  claim every i, number in numbers { points.allow(@first_code + grid.code(values[i]), number) }
  claim values.count(value => grid.clips(value)) == numbers.count(number => points.clip(number))

  prove every i, number in numbers {
    points.allow(@first_code + grid.code(values[i]), number)
      and points.clip(number) == grid.clips(values[i])
  } by {
    @rounds_alike(unit, values[i], number)
  }
}

pub proof fn Plan.serves_between(self, unit: Unit, numbers: [Int]) {
  require @block.zero_point == @first_code + @grid.zero_point
  require @first_code + @grid.top_code <= @block.top_code
  require @grid.top_code == 0
    or (@grid.multiplier == @block.multiplier and @grid.shift == @block.exponent - unit)
  require exact.lowest(numbers) == -@grid.zero_point * @block.step()
  require exact.highest(numbers) == (@grid.top_code - @grid.zero_point) * @block.step()
  claim @serves(unit, numbers)

  exact.exponent_rises(unit, @grid.shift)
  prove @grid.top_code == 0 or @block.step() == @grid.points(unit).step
}

proof fn point_is_in_reach(grid: Grid, unit: Unit, code: Code) {
  require code <= grid.top_code
  claim grid.points(unit).at(code).abs() < two_to(1023)

  // Without these steps, the search takes half a minute.
  grid.marks_are_even(code)
  value_is_in_reach(grid.point(code), unit)
}

proof fn value_is_in_reach(value: Int, unit: Unit) {
  require value.abs() < beyond_any_grid
  claim (value * two_to(unit)).abs() < two_to(1023)

  exact.exponent_rises(unit, range_bits + 1)
  exact.exponent_rises(unit + range_bits + 1, units.max_unit - unit)
}
