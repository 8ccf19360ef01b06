// Lets a result keep an operand's scale and zero point, in a block whose ends haven't moved.
//
// Fitting those ends again could move them, since a fitted range is slid to put a code on zero.
part proofs/operand

import big
import ./block { Block }
import ./exact { Numbers, two_to }
import ./format { Format }
import ./grid { Code, Grid, Span, max_end }
import ./packed { Packed }
import ./plan { Plan }
import ./reader { stored_numbers }
import ./rules { Points }
import ./units { Unit }

// A vector that's being added, multiplied or rescaled.
pub type Operand { pub readonly format: Format, pub readonly blocks: [Block], codes: read Packed }
  where codes.size <= blocks.size * format.block_size
  claim rules.are_sound(@codes.list(), @blocks, @format)

pub inline fn Operand.new(format: Format, blocks: [Block], codes: Packed) -> Operand {
  require codes.size <= blocks.size * format.block_size
  proved require rules.are_sound(codes.list(), blocks, format)

  Operand { format, blocks, codes }
}

// The stored values, as exact numbers.
pub spec fn Operand.numbers(self) -> [Int] { stored_numbers(@codes, @blocks, @format.block_size) }

// Returns a plan that keeps this operand's block, if it qualifies for a result with these numbers.
pub inline fn Operand.kept_plan(
  self,
  numbers: ProofOnly<Numbers>,
  block_index: Size,
  format: Format,
  span: Span,
  unit: Unit,
) -> Plan? {
  spec kept = rules.kept_from(numbers.list, block_index, format, self)

  proved require rules.have_span(numbers.list, span, unit), format.scaling is not :fixed(_)
  claim if result is some(plan) { kept == some(plan.points()) } else { kept is none }
  claim if result is some(plan) {
    plan.serves(unit, numbers.list) and plan.points().are_sound(format)
  }

  if @format.bits != format.bits or @format.block_size != format.block_size { return none }
  start = i128(block_index) * @format.block_size
  if @format.scaling is :fixed(_) or start >= @codes.size { return none }

  block = @blocks[block_index]
  spec levels = @levels(block_index)
  spec (below, above) = (-exact.lowest(levels), exact.highest(levels))
  proof @has_ends(block_index)
  proof span_decides(numbers.list, span, unit, block, below, above)
  if span.is_at_limit() { return none }

  // Few results have ends that are on the block's points, so its codes seldom have to be read.
  grid = try Grid.between(span, block.multiplier, block.exponent - unit, block.top_code)
  size = min(@format.block_size, @codes.size - Int(start))
  (low, high) = @codes.extremes(Int(start), size, block.zero_point)
  proof @has_levels(block_index, low, high)
  if low + grid.zero_point != block.zero_point or low + grid.top_code != high { return none }

  plan = Plan { block, grid, first_code: low }
  proof plan.serves_between(unit, numbers.list)
  plan
}
