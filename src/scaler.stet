// Chooses the range that a block is rounded to, as its format's scaling says.
//
// It asks src/keeping.stet whether an operand's scale can be kept, and src/clipping.stet whether
// outliers are worth clipping. A block whose scale absorbs a gain isn't rounded, and gets its
// range from src/gain.stet.
part proofs/scaler

import ../quantized { Vector }
import ./clipping
import ./draft { Draft }
import ./exact { squared, two_to }
import ./format { Format, Range }
import ./grid { Grid, Span, Value, max_end }
import ./keeping
import ./packed { Bits }
import ./plan { Plan }
import ./rules { Points }
import ./units { Unit }

// What every block with a fixed range is rounded to.
pub data FixedGrid { grid: Grid, unit: Unit }

pub spec fn FixedGrid.points(self) -> Points { @grid.points(@unit) }

pub spec fn FixedGrid.is_for(self, range: Range, bits: Bits) -> Bool {
  @points() == rules.fixed(exact.of_floats([range.low, range.high]), bits)
    and @grid.top_code < 1 << bits
}

pub inline fn FixedGrid.new(range: Range, bits: Bits) -> FixedGrid {
  claim result.is_for(range, bits)

  unit = units.for_peak(units.peak_exponent([range.low, range.high]))
  ends: [Value; 2] = [units.from_float(range.low, unit), units.from_float(range.high, unit)]
  proof spans_agree(ends, unit, exact.of_floats([range.low, range.high]))
  FixedGrid { grid: Grid.within(span_of(ends), bits), unit }
}

pub type Scaler { pub readonly format: Format, fixed: FixedGrid? }
  claim match @format.scaling {
    :fit | :clip_outliers => @fixed is none
    :fixed(range) => @fixed is some(fixed) and fixed.is_for(range, @format.bits)
  }

pub inline fn Scaler.new(format: Format) -> Scaler {
  fixed: FixedGrid? = if format.scaling is :fixed(range) {
    FixedGrid(range, format.bits)
  } else {
    none
  }

  Scaler { format, fixed }
}

pub inline fn Scaler.fixed_unit(self) -> Unit? { @fixed?.unit }

// The draft holds a block in the unit that this scaler's ranges are in.
pub spec fn Scaler.accepts(self, draft: Draft) -> Bool {
  draft.fixed_unit == @fixed_unit() and draft.holds(draft.numbers.list)
}

// Chooses for a block of floats, or of a result that's worked out from these operands.
pub inline fn Scaler.choose_plan(
  self,
  draft: Draft,
  block_index: Size,
  operands: [read Vector],
) -> Plan {
  proved require @accepts(draft)
  claim result.points().suit(draft.numbers.list, block_index, @format, operands)
  claim result.serves(draft.unit, draft.numbers.list) and result.points().are_sound(@format)

  if @fixed is some(fixed) { return Plan(fixed.grid, fixed.unit) }

  proof spans_agree(draft.values, draft.unit, draft.numbers.list)
  span = span_of(draft.values)
  fit = @plan_for_fit(draft, span, block_index, operands)
  if @format.scaling is :fit { return fit }

  better = clipping.better_grid(draft.values, span, @format.bits, fit.grid) else return fit
  proof is_really_better(better, fit, draft.unit, draft.values, draft.numbers.list)
  Plan(better, draft.unit)
}

// Chooses for a block that a gain has to round again. A gain makes no new outliers, so there's no
// search for any.
pub fn Scaler.plan_for_multiples(self, draft: Draft) -> Plan {
  spec numbers = draft.numbers.list

  proved require @accepts(draft)
  claim result.serves(draft.unit, numbers) and result.points().are_sound(@format)
  claim if @format.scaling is not :fixed(_) and rules.can_be_fitted(numbers) {
    result.points().clip_none(numbers)
  }

  if @fixed is some(fixed) { return Plan(fixed.grid, fixed.unit) }

  proof fresh_grid_clips_none(draft.values, draft.unit, numbers, @format.bits)
  Plan(Grid.covering(span_of(draft.values), @format.bits), draft.unit)
}

// Keeps the scale of the first operand that qualifies, or else fits the span afresh.
inline fn Scaler.plan_for_fit(
  self,
  draft: Draft,
  span: Span,
  block_index: Size,
  operands: [read Vector],
) -> Plan {
  spec numbers = draft.numbers.list
  spec chosen = rules.chosen_by_fit(numbers, block_index, @format, operands)

  proved require rules.have_span(numbers, span, draft.unit), @format.scaling is not :fixed(_)
  claim result.points() == chosen
  claim result.serves(draft.unit, numbers) and result.points().are_sound(@format)

  for i, operand in operands {
    invariant chosen == rules.chosen_by_fit(numbers, block_index, @format, operands[i..])

    if keeping.kept_plan(operand, draft.numbers, block_index, @format, span, draft.unit)
        is some(kept) {
      return kept
    }
  }

  Plan(Grid.covering(span, @format.bits), draft.unit)
}

// Only a number of over 2^1022 is past max_end. It's left outside the span, so it saturates.
simd fn span_of(values: [Value]) -> Span {
  claim result == rules.span_around(values)
  claim result.is_at_limit() or result.includes(values)

  var low = 0, high = 0
  for value in values {
    low = min(low, value)
    high = max(high, value)
  }

  Span { low: max(low, -max_end), high: min(high, max_end) }
}
