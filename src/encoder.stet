// Builds a vector a block at a time. It's the only code that chooses scales or rounds entries.
import ./block { Block }
import ./format { Format }
import ./grid { Grid, Span, Value, max_end }
import ./units
import ./upper

pub type Encoder {
  pub readonly format: Format,
  pub readonly codes: List<u16> = [],
  pub readonly blocks: List<Block> = [],
  pub readonly clipped: Size = 0,

  // The current block, in working units. It's kept here so that its memory is reused.
  values: List<Value> = [],
}

pub fn Encoder.new(format: Format) -> Encoder { Encoder { format } }

// Adds a block of finite floats.
pub fn Encoder.push_floats(edit self, floats: [F64]) {
  unit = units.for_peak(units.peak_exponent(floats))
  @resize_values(floats.size)
  units.from_floats(floats, unit, edit @values)
  @push_values(unit)
}

fn Encoder.resize_values(edit self, size: Size) {
  @values.truncate(size)
  @values.grow_to(size, 0)
}

fn Encoder.push_values(edit self, unit: Int) {
  grid = Grid.covering(span_of(@values), @format.bits)
  start = @codes.size
  @codes.grow_by(@values.size, 0)
  loss = grid.encode(@values, edit @codes[start..])
  @clipped += loss.clipped

  // An odd error comes from a value that was rounded, so the real one may be up to a unit larger.
  error_bound = upper.scaled(loss.largest_error.round_up(2), unit)
  @blocks.push(Block {
    multiplier: u16(grid.multiplier),
    exponent: i16(unit + grid.shift),
    zero_point: u16(grid.zero_point),
    error_bound,
  })
}

// Only a number of over 2^1022 is past max_end. It's left outside the span, so it saturates.
simd fn span_of(values: [Value]) -> Span {
  var low = 0, high = 0
  for value in values {
    low = min(low, value)
    high = max(high, value)
  }

  Span { low: max(low, -max_end), high: min(high, max_end) }
}
