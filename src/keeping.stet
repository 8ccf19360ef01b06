// Lets a result keep an operand's scale and zero point, in a block whose ends haven't moved.
//
// Fitting those ends again could move them, since a fitted range is slid to put a code on zero.
part proofs/keeping

import big
import ../quantized { Vector }
import ./block { Block }
import ./exact { Numbers, two_to }
import ./format { Format }
import ./grid { Code, Grid, Span, max_end }
import ./plan { Plan }
import ./rules { Points }
import ./units { Unit }

// Returns a plan that keeps the operand's block, if it qualifies for a result with these numbers.
pub inline fn kept_plan(
  operand: Vector,
  numbers: ProofOnly<Numbers>,
  block_index: Size,
  format: Format,
  span: Span,
  unit: Unit,
) -> Plan? {
  spec kept = rules.kept_from(numbers.list, block_index, format, operand)

  proved require rules.have_span(numbers.list, span, unit), format.scaling is not :fixed(_)
  claim if result is some(plan) { kept == some(plan.points()) } else { kept is none }
  claim if result is some(plan) {
    plan.serves(unit, numbers.list) and plan.points().are_sound(format)
  }

  if operand.format.bits != format.bits or operand.format.block_size != format.block_size {
    return none
  }

  start = i128(block_index) * operand.format.block_size
  if operand.format.scaling is :fixed(_) or start >= operand.codes.size { return none }

  block = operand.blocks[block_index]
  spec levels = levels_of(operand, block_index)
  spec (below, above) = (-exact.lowest(levels), exact.highest(levels))
  proof levels_give_ends(operand, block_index)
  proof span_decides(numbers.list, span, unit, block, below, above)
  if span.is_at_limit() { return none }

  // Few results have ends that are on the block's points, so its codes seldom have to be read.
  grid = try Grid.between(span, block.multiplier, block.exponent - unit, block.top_code)
  size = min(operand.format.block_size, operand.codes.size - Int(start))
  (low, high) = operand.codes.extremes(Int(start), size, block.zero_point)
  proof extremes_give_levels(operand, block_index, low, high)
  if low + grid.zero_point != block.zero_point or low + grid.top_code != high { return none }

  plan = Plan { block, grid, first_code: low }
  proof plan.serves_between(unit, numbers.list)
  plan
}
