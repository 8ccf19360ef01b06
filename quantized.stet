// Vectors of small integers, with a scale and a zero point for each block of entries.
//
// An entry's *true value* is what exact arithmetic on the caller's floats would have given. Each
// result has a bound on how far it is from that, and a count of the entries that it clipped.

pub module

// A caller's own `must not panic` accepts none of our guards, even one that our claims rule out. So
// a fact that removes a guard has a short claim to itself, with a comment that says so.
// test/release.sh checks that none is missing.
must not panic

part src/proofs/saved

import ./src/block { bytes_per_block, read_blocks }
import ./src/dot_product
import ./src/draft { Draft }
import ./src/encoder { Encoder }
import ./src/exact
import ./src/format as formats
import ./src/gain { Gain }
import ./src/header { Header, checksum_size, header_size, last_checksum }
import ./src/layout
import ./src/multiples
import ./src/operation { Operation }
import ./src/packed { Packed }
import ./src/reader { Reader }
import ./src/rules
import ./src/scaler { Scaler }
import ./src/soundness
import ./src/wide { WideBlock }

// 2 to 16.
pub type Bits = packed.Bits

// 1 or more.
pub type BlockSize = formats.BlockSize

// How a vector is stored, as in `Format { bits: 8, block_size: 64 }`.
pub type Format = formats.Format

// How each block's range is chosen. A range always includes zero.
// - `:fit` reaches from the block's lowest entry to its highest. Where a sum, a product or a
//   rescaling leaves those as an operand's block had them, it keeps that block's scale and zero
//   point instead. README.md says which operands qualify.
// - `:clip_outliers` narrows that range, but only where it lowers the block's squared error.
// - `:fixed(range)` gives every block the same range, and clips what's outside it.
pub type Scaling = formats.Scaling

// Two finite floats with `low < high`. It's widened to include zero, and then its ends may move by
// up to half a step, so that zero has a code.
pub type Range = formats.Range

// One block's `scale()`, `zero_point`, `top_code` and `error_bound`.
pub type Block = block.Block

// A dot product's `value`, `error_bound` and `clipped`.
pub type Dot = dot_product.Dot

// The float at this index is NaN or infinite.
pub data NotFinite { index: Size }

pub NotFinite is Shown {
  fn text(self) -> Text { "the number at index {@index} isn't finite" }
}

// The gain is NaN or infinite.
pub data GainNotFinite {}

pub GainNotFinite is Shown {
  fn text(self) -> Text { "the gain isn't finite" }
}

// Two vectors can't be combined, since they have these different numbers of entries.
pub data SizeMismatch { left: Size, right: Size }

pub SizeMismatch is Shown {
  fn text(self) -> Text { "the vectors have different sizes, {@left} and {@right}" }
}

// Why some bytes aren't one saved vector.
// - `:cut_short` means that they end too soon.
// - `:left_over` means that more follow a whole, sound vector.
// - `:unknown_version` means that their layout's version isn't one that this release knows.
// - `:damaged` is anything else.
pub type LoadError = header.LoadError

pub type Vector {
  pub readonly format: Format,

  // Entry i belongs to block i / format.block_size.
  pub readonly blocks: List<Block>,

  // How many entries were clipped by the operation that made this vector. Those were more than half
  // a step past an end of their block's range, and were stored as that end.
  pub readonly clipped: Size,
  internal readonly codes: Packed,
} where clipped <= codes.size <= blocks.size * format.block_size
  claim @codes.bits == @format.bits and rules.are_sound(@codes.list(), @blocks, @format)

// The stored values, as exact numbers.
pub spec fn Vector.numbers(self) -> [Int] {
  rules.stored_numbers(@codes, @blocks, @format.block_size)
}

// The vector has this format, and stores these exact numbers as src/rules.stet says that it must.
pub spec fn Vector.stores(self, numbers: [Int], format: Format) -> Bool {
  @stores_from(numbers, format, [])
}

// The same for numbers that were worked out from these operands, whose scales it may have to keep.
internal spec fn Vector.stores_from(
  self,
  numbers: [Int],
  format: Format,
  operands: [Vector],
) -> Bool {
  @rounds(numbers, format) and rules.are_scaled(numbers, @blocks, format, operands)
}

// The same, however its blocks' ranges were chosen.
pub spec fn Vector.rounds(self, numbers: [Int], format: Format) -> Bool {
  identical(@format, format) and rules.are_stored(numbers, @codes.list(), @blocks, format, @clipped)
}

// The bytes that README.md's layout gives for this vector.
pub spec fn Vector.saved(self) -> [u8] {
  layout.of_vector(@header(), layout.of_blocks(@blocks) + @codes.used_bytes())
}

// No bound is NaN or negative. That's proved of a loaded vector, and only tested of others, since
// the prover can't follow `ldexp`.
pub spec fn Vector.has_valid_bounds(self) -> Bool { block.have_valid_bounds(@blocks) }

// Rounds each float to the nearest value that its block can hold.
pub fn quantize(floats: [F64], format: Format) -> Vector fails NotFinite {
  claim fails == floats.any(float => not float.is_finite())
  claim if succeeds { result.stores(exact.of_floats(floats), format) }
  claim terminates

  if floats.find_where(float => not float.is_finite()) is some(index) { fail NotFinite { index } }
  scaler = Scaler(format)
  var encoder = Encoder(format, floats.size), draft = Draft(scaler.fixed_unit())
  for start in 0..floats.size by format.block_size {
    invariant start == encoder.blocks.size * format.block_size
    invariant encoder.numbers.list == exact.of_floats(floats[..start]) and encoder.is_scaled([])

    draft.set_floats(floats[start..].first_items(format.block_size))
    spec before = encoder
    encoder.push_rounded(draft, scaler.choose_plan(draft, encoder.blocks.size, []))
    proof encoder.stays_scaled(before, draft.numbers.list, [])
  }

  finish(encoder)
}

inline fn finish(take encoder: Encoder) -> Vector {
  claim result.rounds(encoder.numbers.list, encoder.format)

  proof encoder.is_sound()
  codes = Packed(encoder.codes, encoder.format.bits)
  Vector { format: encoder.format, clipped: encoder.clipped, blocks: encoder.blocks, codes }
}

pub fn Vector.size(self) -> Size { @codes.size }

// The integer that's stored for an entry.
pub fn Vector.code(self, index: Size) -> u16 {
  require index < @size()

  @codes.at(index)
}

// Returns the value that's stored for an entry, or none if there's no such entry.
pub fn Vector.get(self, index: Int) -> F64? {
  if not 0 <= index < @size() { return none }
  @blocks[index / @format.block_size].value(@code(index))
}

// Returns all the stored values. Each one is exactly a float, so this adds no error.
pub simd fn Vector.to_floats(self) -> List<F64> {
  claim result.size == @size()
  claim terminates

  var floats = List<F64>(), entries = Reader(self)
  floats.reserve(@size())
  while floats.size < @size() {
    size = entries.available()
    run = entries.peek(size)
    for code in run.codes { floats.push(run.block.value(code)) }
    entries.skip(size)
  }

  floats
}

// No entry is further than this from its true value. It covers the rounding and clipping of every
// operation that led to this vector.
pub fn Vector.error_bound(self) -> F64 {
  var bound = 0.0
  for block in @blocks { bound = max(bound, block.error_bound) }
  bound
}

// The memory that the codes and blocks take.
pub fn Vector.byte_size(self) -> Int { @codes.byte_size() + @blocks.size * bytes_per_block }

// Stores the same numbers with another width, block size or scaling.
pub fn Vector.rescale(self, format: Format) -> Vector {
  claim result.stores_from(@numbers(), format, [self])
  claim terminates

  compute(:rescale(Reader(self)), format)
}

// Adds entry by entry. The two vectors may have any formats. The result has this vector's, unless
// another is given.
pub fn Vector.add(self, other: Vector, format: Format? = none) -> Vector fails SizeMismatch {
  claim fails == (@size() != other.size())
  claim if succeeds {
    result.stores_from(exact.sums(@numbers(), other.numbers()), format else @format, [self, other])
  }

  claim terminates

  @check_size(other)
  compute(:add(Reader(self), Reader(other)), format else @format)
}

// Multiplies entry by entry. The result's format is chosen as in `add`.
pub fn Vector.multiply(self, other: Vector, format: Format? = none) -> Vector fails SizeMismatch {
  claim fails == (@size() != other.size())
  claim if succeeds {
    result.stores_from(exact.products(@numbers(), other.numbers()), format else @format, [
      self,
      other,
    ])
  }

  claim terminates

  @check_size(other)
  compute(:multiply(Reader(self), Reader(other)), format else @format)
}

// Multiplies every entry by the gain. That goes into each block's scale where it can, and elsewhere
// the entries are rounded again. The result has this vector's format, so a fixed range keeps its
// scale, and clips what the gain takes outside it.
pub fn Vector.times(self, gain: F64) -> Vector fails GainNotFinite {
  spec numbers = exact.multiples(@numbers(), exact.of_float(gain))

  claim fails == (not gain.is_finite())
  claim if succeeds { result.rounds(numbers, @format) }
  claim if succeeds and @format.scaling is :fixed(_) { result.stores(numbers, @format) }
  claim if succeeds and @format.scaling is not :fixed(_) and rules.can_be_fitted(numbers) {
    result.clipped == 0
  }

  claim if succeeds and gain == 1.0 { rules.have_same_points(result.blocks, @blocks) }
  claim terminates

  if not gain.is_finite() { fail GainNotFinite {} }
  encoder = multiples.encode(self, Gain(gain))
  proof encoder.fixed_range_is_scaled()
  finish(encoder)
}

// Adds up the products of the entries exactly, in integers, and rounds the total to a float.
pub fn Vector.dot(self, other: Vector) -> Dot fails SizeMismatch {
  claim fails == (@size() != other.size())
  claim terminates
  claim before dot_product.rounded(sum, _) {
    sum.number() == exact.products(@numbers(), other.numbers()).sum()
  }

  claim if succeeds {
    last dot_product.rounded returned dot and identical(dot, result)
  }

  @check_size(other)
  var left = Reader(self), right = Reader(other)
  (total, error_bound) = dot_product.add_up(edit left, edit right, @size())
  dot_product.rounded(total, error_bound)
}

// Returns the vector as bytes, which are the same on any machine. README.md gives their layout.
pub fn Vector.save(self) -> List<u8> {
  claim result == @saved() and result.size == @byte_size() + 48
  claim terminates

  var bytes = @header().write()
  for i, block in @blocks {
    invariant bytes == layout.of_header(@header()) + layout.of_blocks(@blocks[..i])

    block.write(edit bytes)
  }

  bytes.extend(@codes.used_bytes())
  bytes.put_le32(last_checksum(bytes))
  bytes
}

fn Vector.header(self) -> Header { Header { format: @format, size: @size(), clipped: @clipped } }

// Gives back the vector that was saved as these bytes. Its error bounds and its clipped count are
// taken as given, since only the floats that it was made from could confirm them.
pub fn load(bytes: [u8]) -> Vector fails LoadError {
  claim if succeeds { result.saved() == bytes and result.has_valid_bounds() }
  claim every vector: Vector {
    if vector.has_valid_bounds() and bytes.starts_with(vector.saved()) {
      if bytes == vector.saved() {
        succeeds and identical(result, vector)
      } else {
        fails :left_over
      }
    }
  }

  claim if fails :left_over {
    any vector: Vector {
      bytes.starts_with(vector.saved()) and bytes != vector.saved()
    }
  }

  claim (fails :cut_short) == layout.ends_too_soon(bytes)
  claim terminates

  (vector, size) = load_first(bytes)
  if size < bytes.size { fail :left_over }
  vector
}

// What `load_all` found.
pub data Loaded {
  // Every vector before the first that can't be loaded, in order.
  vectors: List<Vector>,

  // How many bytes those took.
  bytes_used: Size,

  // Why the next one can't be loaded, or none if no bytes are left. It's never `:left_over`.
  stopped: LoadError?,
}

pub spec fn end_to_end(vectors: [Vector]) -> [u8] { vectors.flat_map(vector => vector.saved()) }

// The bytes begin with these vectors, whose bounds are valid.
pub spec fn begins_with(bytes: [u8], vectors: [Vector]) -> Bool {
  bytes.starts_with(end_to_end(vectors)) and every vector in vectors { vector.has_valid_bounds() }
}

// Loads saved vectors that are laid end to end, as in an index or a log.
pub fn load_all(bytes: [u8]) -> Loaded {
  claim begins_with(bytes, result.vectors) and result.bytes_used == end_to_end(result.vectors).size
  claim every written: List<Vector> {
    if begins_with(bytes, written) { written.is_prefix_of(result.vectors) }
  }

  claim (result.stopped is none) == (result.bytes_used == bytes.size)
  claim if result.stopped is some(reason) {
    reason != :left_over and load(bytes[result.bytes_used..]) fails reason
  }

  claim terminates

  var vectors = List<Vector>(), bytes_used: Size = 0
  while bytes_used < bytes.size {
    invariant begins_with(bytes, vectors) and bytes_used == end_to_end(vectors).size
    invariant every written: List<Vector> {
      if begins_with(bytes, written) {
        written.is_prefix_of(vectors) or vectors.is_prefix_of(written)
      }
    }

    prove every written: List<Vector> {
      if begins_with(bytes, written) and vectors.size < written.size {
        bytes[bytes_used..].starts_with(written[vectors.size].saved())
      }
    } by {
      next_one_follows(bytes, written, vectors.size)
    }

    (vector, size) = load_first(bytes[bytes_used..]) catch reason {
      return Loaded { vectors, bytes_used, stopped: reason }
    }

    vectors.push(vector)
    bytes_used += size
  }

  prove every written: List<Vector> {
    if begins_with(bytes, written) and vectors.size < written.size { false }
  } by {
    next_one_follows(bytes, written, vectors.size)
  }

  Loaded { vectors, bytes_used, stopped: none }
}

// Returns the vector at the start of `bytes`, and how many of them it took.
fn load_first(bytes: [u8]) -> (Vector, Size) fails LoadError {
  // A caller's release needs the size in a claim of its own.
  claim if succeeds { 0 < result.1 <= bytes.size }
  claim if succeeds {
    result.0.saved() == bytes[..result.1] and result.0.has_valid_bounds()
  }

  claim every vector: Vector {
    if vector.has_valid_bounds() and bytes.starts_with(vector.saved()) {
      succeeds and identical(result.0, vector)
    }
  }

  claim (fails :cut_short) == layout.ends_too_soon(bytes)
  claim never (fails :left_over)

  prove every vector: Vector { bytes.starts_with(vector.saved()) == vector.is_at(bytes) } by {
    parts_are_in_place(vector, bytes)
  }

  // Nothing is allocated until the bytes that the header claims are known to be there.
  head = Header.read(bytes)
  if bytes.size < head.saved_size() { fail :cut_short }
  end = head.codes_end()
  if bytes.load_le32(end) != last_checksum(bytes[..end]) { fail :damaged }

  format = head.format
  blocks = read_blocks(bytes[header_size..head.codes_start()]) else fail :damaged
  codes = Packed.read(bytes[head.codes_start()..end], format.bits, head.size) else fail :damaged
  if not soundness.check(format, blocks, codes) { fail :damaged }
  loaded = Vector { format, blocks, clipped: head.clipped, codes }
  prove identical(loaded.header(), head) and loaded.is_at(bytes)
  proof parts_are_in_place(loaded, bytes)
  (loaded, end + checksum_size)
}

fn Vector.check_size(self, other: Vector) {
  if @size() != other.size() { fail SizeMismatch { left: @size(), right: other.size() } }
}

// Builds the result of an operation.
fn compute(take operation: Operation, format: Format) -> Vector {
  claim result.stores_from(operation.remaining(), format, operation.operands())
  claim terminates

  spec (numbers, operands) = (operation.remaining(), operation.operands())
  (size, scaler) = (operation.unread(), Scaler(format))
  var encoder = Encoder(format, size), draft = Draft(scaler.fixed_unit()), wide = WideBlock()
  for start in 0..size by format.block_size {
    invariant operation.remaining() == numbers[start..] and encoder.numbers.list == numbers[..start]
    invariant start == encoder.blocks.size * format.block_size
    invariant identical(operation.operands(), operands) and encoder.is_scaled(operands)

    // A caller's release needs the size in an invariant of its own.
    invariant operation.unread() == size - start

    operation.fill(edit wide, min(format.block_size, size - start))
    draft.set_wide(wide)
    spec before = encoder
    encoder.push_rounded(draft, operation.choose_plan(scaler, draft, encoder.blocks.size))
    proof encoder.stays_scaled(before, draft.numbers.list, operands)
  }

  finish(encoder)
}
