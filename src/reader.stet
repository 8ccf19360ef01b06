// Reads a vector from start to end, in runs of entries that share a block.
import ../quantized { Vector }
import ./block { Block }
import ./format { BlockSize }
import ./packed { Bits, Packed }

// Codes are unpacked this many at a time, so no run is longer.
pub const max_run = 512

pub type RunSize = Int where 1 <= it <= max_run

pub data Run { block: Block, codes: [u16] }

pub spec fn Run.numbers(self) -> [Int] { @codes.map(code => @block.number(code)) }

pub spec fn Run.level(self, index: Int) -> Int {
  require 0 <= index < @codes.size

  @codes[index] - @block.zero_point
}

// The codes and the zero point have at most this many bits.
pub spec fn Run.fits(self, bits: Bits) -> Bool {
  @block.zero_point < 1 << bits and every code in @codes { code < 1 << bits }
}

// No code is over the block's top code, and nor is the zero point.
pub spec fn Run.is_in_range(self) -> Bool {
  @block.zero_point <= @block.top_code and every code in @codes { code <= @block.top_code }
}

// The largest magnitude among the run's values.
pub inline fn Run.peak(self) -> F64 { F64(@peak_level()) * @block.scale() }

// The same, in steps.
pub inline fn Run.peak_level(self) -> u32 {
  claim result <= 0xffff and every code in @codes { @block.level(code).abs() <= result }

  var peak: u32 = 0
  for code in @codes { peak = max(peak, @block.level(code).abs()) }
  peak
}

pub type Reader {
  pub readonly vector: read Vector,
  position: Size = 0,
  block_index: Size = 0,
  left_in_block: BlockSize,
  unpacked: [u16; max_run] = [0; max_run],
}
  where position <= vector.codes.size
    and left_in_block <= vector.format.block_size
    and position + left_in_block == (block_index + 1) * vector.format.block_size
  claim is_unpacked(@vector.codes, @position - @position % max_run, @unpacked)

spec fn is_unpacked(codes: Packed, start: Int, unpacked: [u16; max_run]) -> Bool {
  every i in 0..min(max_run, codes.size - start) { unpacked[i] == codes.code(start + i) }
}

// The exact numbers that haven't been read yet.
pub spec fn Reader.remaining(self) -> [Int] { @vector.numbers()[@position..] }

pub inline fn Reader.new(vector: Vector) -> Reader {
  claim identical(result.vector, vector) and result.remaining() == vector.numbers()

  var reader = Reader { vector, left_in_block: vector.format.block_size }
  unpack(vector.codes, 0, edit reader.unpacked)
  reader
}

pub inline fn Reader.bits(self) -> Bits { @vector.codes.bits }

pub inline fn Reader.unread(self) -> Size { @vector.codes.size - @position }

// The size of the longest run that could be read next.
pub inline fn Reader.available(self) -> RunSize {
  require @position < @vector.codes.size

  min(min(@left_in_block, @vector.codes.size - @position), max_run - @position % max_run)
}

pub inline fn Reader.peek(self, size: Size) -> Run {
  require @position < @vector.codes.size, size <= @available()
  claim result.numbers() == @remaining()[..size]
  claim result.codes.size == size and result.fits(@bits())

  // The whole run is in the current block.
  prove every i in @position..@position + size { i / @vector.format.block_size == @block_index }
  Run { block: @vector.blocks[@block_index], codes: @unpacked[@position % max_run..][..size] }
}

pub inline fn Reader.skip(edit self, size: Size) {
  require @position < @vector.codes.size, size <= @available()
  claim @remaining() == (old self).remaining()[size..] and identical(@vector, old @vector)

  @position += size
  if size < @left_in_block {
    @left_in_block -= size
  } else {
    @block_index += 1
    @left_in_block = @vector.format.block_size
  }

  if @position % max_run == 0 { unpack(@vector.codes, @position, edit @unpacked) }
}

inline fn unpack(codes: Packed, start: Size, edit unpacked: [u16; max_run]) {
  require start <= codes.size
  claim is_unpacked(codes, start, unpacked)

  codes.unpack(start, edit unpacked[..min(max_run, codes.size - start)])
}

// Reads the longest run, of at most `limit` entries, that's within one block of each vector.
// Returns its size.
pub inline fn read_pair(
  edit left: Reader,
  edit right: Reader,
  limit: Size,
  visit: fn(Run, Run),
) -> RunSize {
  require 1 <= limit <= min(left.unread(), right.unread())

  size = min(limit, min(left.available(), right.available()))
  visit(left.peek(size), right.peek(size))
  left.skip(size)
  right.skip(size)
  size
}
