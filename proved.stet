// What a caller can rely on, and what must never happen to their numbers or their saved bytes.
//
// The first laws are about a vector that `rounds` or `stores` some exact numbers, as the operations
// claim of their results. Then come the calls that change no value, and then saving and loading.
import ./quantized { Format, Range, Vector, end_to_end, load, load_all, quantize }
import ./src/exact { squared, two_to }
import ./src/rules { points_for }

pub proof fn zero_is_exact(floats: [F64], format: Format, index: Size) {
  require index < floats.size, floats[index] == 0.0
  claim if quantize(floats, format) returns vector {
    vector.code(index) == vector.blocks[index / format.block_size].zero_point
  }
}

pub proof fn zero_stays_zero(vector: Vector, numbers: [Int], index: Size) {
  require vector.rounds(numbers, vector.format), index < numbers.size, numbers[index] == 0
  claim vector.numbers()[index] == 0
}

// An entry that wrapped would end up on the wrong side of another in its block, or of zero.
pub proof fn nothing_wraps(vector: Vector, numbers: [Int], i: Size, j: Size) {
  spec stored = vector.numbers()

  require vector.rounds(numbers, vector.format), i < numbers.size, j < numbers.size

  claim if numbers[i] > 0 { stored[i] >= 0 } else { stored[i] <= 0 }
  claim if i / vector.format.block_size == j / vector.format.block_size
      and numbers[i] < numbers[j] {
    stored[i] <= stored[j]
  }

  entry_is_allowed(vector, numbers, i)
  entry_is_allowed(vector, numbers, j)
}

pub proof fn clipped_counts_all_that_moved_over_half_a_step(vector: Vector, numbers: [Int]) {
  spec stored = vector.numbers()

  require vector.rounds(numbers, vector.format)

  claim vector.clipped == range_list(0, numbers.size).count(i => {
    2 * (stored[i] - numbers[i]).abs() > vector.blocks[i / vector.format.block_size].step()
  })

  prove every i, number in numbers {
    (2 * (stored[i] - number).abs() > vector.blocks[i / vector.format.block_size].step())
      == points_for(i, vector.blocks, vector.format).clip(number)
  } by {
    entry_is_allowed(vector, numbers, i)
  }
}

pub proof fn fitting_clips_nothing(vector: Vector, numbers: [Int], operands: [Vector]) {
  require vector.stores_from(numbers, vector.format, operands), vector.format.scaling is :fit
  require every number in numbers { number.abs() < two_to(1022) }
  claim vector.clipped == 0

  size = vector.format.block_size
  prove every i, number in numbers {
    not points_for(i, vector.blocks, vector.format).clip(number)
  } by {
    start = i / size * size
    rules.points_of_fit_reach(
      numbers[start..min(start + size, numbers.size)],
      i / size,
      vector.format,
      operands,
      i - start,
    )
  }
}

// Nothing is stored more than half a step outside a fixed range, and nothing inside it is clipped.
pub proof fn a_fixed_range_is_kept(
  vector: Vector,
  numbers: [Int],
  operands: [Vector],
  range: Range,
  index: Size,
) {
  spec ends = exact.of_floats([range.low, range.high])
  spec (low, high) = (exact.lowest(ends), exact.highest(ends))
  spec stored = vector.numbers()[index]
  spec step = vector.blocks[index / vector.format.block_size].step()

  require vector.stores_from(numbers, vector.format, operands), index < numbers.size
  require identical(vector.format.scaling, :fixed(range))

  claim 2 * low - step <= 2 * stored <= 2 * high + step
  claim if low <= numbers[index] <= high and numbers[index].abs() < two_to(1022) {
    2 * (stored - numbers[index]).abs() <= step
  }

  entry_is_allowed(vector, numbers, index)
  prove points_for(index, vector.blocks, vector.format) == rules.fixed(ends, vector.format.bits)
  rules.fixed_points_keep_to(ends, vector.format.bits, numbers[index])
}

// A block either has the scale and zero point that `:fit` gives it, or has less squared error.
pub proof fn clipping_outliers_only_helps(
  clipped: Vector,
  fitted: Vector,
  numbers: [Int],
  operands: [Vector],
  format: Format,
  block: Size,
) {
  spec start = block * format.block_size
  spec end = min(start + format.block_size, numbers.size)

  require clipped.stores_from(numbers, Format { ..format, scaling: :clip_outliers }, operands)
  require fitted.stores_from(numbers, Format { ..format, scaling: :fit }, operands),
    start < numbers.size

  claim (clipped.blocks[block].step() == fitted.blocks[block].step()
      and clipped.blocks[block].zero_point == fitted.blocks[block].zero_point)
    or squared_error(clipped, numbers, start, end) < squared_error(fitted, numbers, start, end)

  error_is_that_of_the_points(clipped, numbers, block)
  error_is_that_of_the_points(fitted, numbers, block)
}

pub proof fn adding_zeros_changes_no_value(vector: Vector, zeros: Vector) {
  require rules.can_be_fitted(vector.numbers()), zeros.size() == vector.size()
  require every number in zeros.numbers() { number == 0 }
  claim if vector.add(zeros) returns sum { sum.numbers() == vector.numbers() }

  first_operand_is_kept(vector, vector.add(zeros), [vector, zeros])
}

pub proof fn multiplying_by_ones_changes_no_value(vector: Vector, ones: Vector) {
  require rules.can_be_fitted(vector.numbers()), ones.size() == vector.size()
  require every number in ones.numbers() { number == two_to(0) }
  claim if vector.multiply(ones) returns product { product.numbers() == vector.numbers() }

  prove exact.products(vector.numbers(), ones.numbers()) == vector.numbers()

  first_operand_is_kept(vector, vector.multiply(ones), [vector, ones])
}

pub proof fn rescaling_to_its_own_format_changes_no_value(vector: Vector) {
  require rules.can_be_fitted(vector.numbers())
  claim vector.rescale(vector.format).numbers() == vector.numbers()

  first_operand_is_kept(vector, vector.rescale(vector.format), [vector])
}

pub proof fn a_gain_of_one_changes_no_value(vector: Vector, index: Size) {
  require index < vector.size()
  claim if vector.times(1.0) returns after { after.numbers()[index] == vector.numbers()[index] }

  (block, code) = (vector.blocks[index / vector.format.block_size], vector.code(index))
  numbers = exact.multiples(vector.numbers(), exact.of_float(1.0))
  prove exact.of_float(1.0) == two_to(0)
  prove numbers[index] == block.number(code)
  entry_is_allowed(vector.times(1.0), numbers, index)
  rules.close_point_is_allowed(rules.Points.of_block(block), code, numbers[index])
}

pub proof fn a_saved_vector_loads_back(vector: Vector) {
  require vector.has_valid_bounds()
  claim identical(load(vector.save()), vector)
}

pub proof fn what_loads_is_saved_the_same(bytes: [u8]) {
  claim if load(bytes) returns vector { vector.save() == bytes }
}

pub proof fn a_shorter_beginning_is_cut_short(vector: Vector, bytes: [u8]) {
  require vector.saved().starts_with(bytes), bytes.size < vector.saved().size
  claim load(bytes) fails :cut_short
}

// It's never called cut short, since a logger would then throw it away.
pub proof fn a_changed_byte_is_refused(vector: Vector, bytes: [u8], at: Size, byte: u8) {
  require at < vector.saved().size, byte != vector.saved()[at]
  require bytes == vector.saved().with_item_at(at, byte)
  claim load(bytes) fails :damaged or load(bytes) fails :unknown_version

  vector.shows_change(bytes, at, byte)
}

// The log was cut off after `whole`, when none or some of `next` had been written.
pub proof fn a_cut_log_gives_the_whole_vectors(
  whole: List<Vector>,
  next: Vector,
  log: [u8],
  part: Size,
) {
  spec loaded = load_all(log)

  require every vector in whole { vector.has_valid_bounds() }
  require part < next.saved().size, log == end_to_end(whole) + next.saved()[..part]

  claim identical(loaded.vectors, whole) and loaded.bytes_used == log.size - part
  claim if part == 0 { loaded.stopped is none } else { loaded.stopped == :cut_short }

  rest = log[log.size - part..]
  a_shorter_beginning_is_cut_short(next, rest)

  // One more vector would have to be whole in the rest, and then that wouldn't be cut short.
  if whole.size < loaded.vectors.size {
    quantized.next_one_follows(log, loaded.vectors, whole.size)
  }
}

proof fn entry_is_allowed(vector: Vector, numbers: [Int], index: Size) {
  spec points = points_for(index, vector.blocks, vector.format)

  require vector.rounds(numbers, vector.format), index < numbers.size

  claim points.allow(vector.code(index), numbers[index])
  claim vector.numbers()[index] == points.at(vector.code(index))
}

proof fn first_operand_is_kept(before: Vector, after: Vector, operands: [Vector]) {
  spec numbers = before.numbers()

  require rules.can_be_fitted(numbers), after.stores_from(numbers, before.format, operands)
  require operands.size > 0, identical(operands[0], before)

  claim after.numbers() == numbers

  prove every i, number in numbers { after.numbers()[i] == number } by {
    block_is_kept(before, after, operands, i / before.format.block_size)
    own_number_has_no_error(before, i)
    entry_is_allowed(after, numbers, i)
  }
}

proof fn block_is_kept(before: Vector, after: Vector, operands: [Vector], block: Size) {
  spec (numbers, format) = (before.numbers(), before.format)
  spec points = rules.Points.of_block(before.blocks[block])

  require rules.can_be_fitted(numbers), after.stores_from(numbers, format, operands)
  require operands.size > 0, identical(operands[0], before)
  require block < before.blocks.size, block < after.blocks.size

  claim rules.Points.of_block(after.blocks[block]) == points

  start = block * format.block_size
  held = numbers[start..min(start + format.block_size, numbers.size)]
  chosen = rules.Points.of_block(after.blocks[block])
  prove chosen.suit(held, block, format, operands) and points.are_sound(format)
  if format.scaling is :fixed(_) { return }
  prove rules.kept_from(held, block, format, operands[0]) == some(points)
  prove rules.chosen_by_fit(held, block, format, operands) == points
  prove every i, number in held { points.error(number) == 0 } by {
    index_splits(block, i, format.block_size)
    own_number_has_no_error(before, start + i)
  }

  prove points.squared_error(held) == 0 and chosen.squared_error(held) >= 0
}

proof fn own_number_has_no_error(vector: Vector, index: Size) {
  spec points = rules.Points.of_block(vector.blocks[index / vector.format.block_size])

  require index < vector.size()

  claim points.error(vector.numbers()[index]) == 0

  rules.close_point_is_allowed(points, vector.code(index), vector.numbers()[index])
}

spec fn squared_error(vector: Vector, numbers: [Int], start: Int, end: Int) -> Int {
  require 0 <= start <= end <= min(numbers.size, vector.size())

  range_list(start, end).sum(i => squared(vector.numbers()[i] - numbers[i]))
}

proof fn error_is_that_of_the_points(vector: Vector, numbers: [Int], block: Size) {
  spec start = block * vector.format.block_size
  spec end = min(start + vector.format.block_size, numbers.size)
  spec points = rules.Points.of_block(vector.blocks[block])

  require vector.rounds(numbers, vector.format), start < numbers.size

  claim squared_error(vector, numbers, start, end) == points.squared_error(numbers[start..end])

  prove every i in start..end { i / vector.format.block_size == block }
  prove every i in start..end {
    (vector.numbers()[i] - numbers[i]).abs() == points.error(numbers[i])
  }
}
