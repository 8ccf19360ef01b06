// How one block's values are to be rounded and stored.
part proofs/plan

import ./block { Block }
import ./exact { two_to }
import ./grid { Code, Grid, Value, beyond_any_grid, range_bits }
import ./rules { Points }
import ./units { Unit }

// The grid's points are the block's, from `first_code` on. It may leave out some that no value is
// near, since working units can't reach the ends of a block that's much wider than its values.
pub data Plan { block: Block, grid: Grid, first_code: u16 }
  where first_code + grid.top_code <= 0xffff

// A plan for a block that has just the grid's points.
pub inline fn Plan.new(grid: Grid, unit: Unit) -> Plan {
  claim result.grid == grid and result.first_code == 0 and result.points() == grid.points(unit)
  claim every number: Int { result.reaches(unit, number) }
  claim result.points().are_in_reach()

  proof {
    exact.exponent_rises(unit, grid.shift)
    point_is_in_reach(grid, unit, 0)
    point_is_in_reach(grid, unit, grid.top_code)
  }

  block = Block {
    multiplier: u16(grid.multiplier),
    exponent: i16(unit + grid.shift),
    zero_point: u16(grid.zero_point),
    top_code: u16(grid.top_code),
    error_bound: 0.0,
  }

  Plan { block, grid, first_code: 0 }
}

pub spec fn Plan.points(self) -> Points { Points.of_block(@block) }

// Rounding these numbers to the grid rounds them to the block.
pub spec fn Plan.serves(self, unit: Int, numbers: [Int]) -> Bool {
  every number in numbers { @reaches(unit, number) }
}

// The grid has all of the block's points, or a stretch of them that has this number in it.
pub spec fn Plan.reaches(self, unit: Int, number: Int) -> Bool {
  opaque
  stretch = @grid.points(unit)
  (@first_code == 0 and @points() == stretch)
    or (@block.zero_point == @first_code + @grid.zero_point
      and @first_code + @grid.top_code <= @block.top_code
      and (@grid.top_code == 0 or @block.step() == stretch.step)
      and stretch.at(0) <= number <= stretch.at(@grid.top_code))
}
