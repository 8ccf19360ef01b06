// Reads a vector from start to end, in runs of entries that share a block.
import ./block { Block }
import ./format { BlockSize }
import ./packed { Bits, Packed }

// Codes are unpacked this many at a time, so no run is longer.
pub const max_run = 512

pub type RunSize = Int where 1 <= it <= max_run

pub data Run { block: Block, codes: [u16] }

// The largest magnitude among the run's values.
pub inline fn Run.peak(self) -> F64 {
  var peak: u32 = 0
  for code in @codes { peak = max(peak, @block.level(code).abs()) }
  F64(peak) * @block.scale()
}

pub type Reader {
  codes: read Packed,
  blocks: [Block],
  block_size: BlockSize,
  position: Size = 0,
  block_index: Size = 0,
  left_in_block: Int,
  unpacked: [u16; max_run] = [0; max_run],
}

pub inline fn Reader.new(codes: Packed, blocks: [Block], block_size: BlockSize) -> Reader {
  var reader = Reader { codes, blocks, block_size, left_in_block: block_size }
  reader.unpack_more()
  reader
}

pub inline fn Reader.bits(self) -> Bits { @codes.bits }

// The size of the longest run that could be read next.
pub inline fn Reader.available(self) -> RunSize {
  require @position < @codes.size

  min(min(@left_in_block, @codes.size - @position), max_run - @position % max_run)
}

pub inline fn Reader.peek(self, size: Size) -> Run {
  require @position < @codes.size, size <= @available()

  Run { block: @blocks[@block_index], codes: @unpacked[@position % max_run..][..size] }
}

pub inline fn Reader.skip(edit self, size: Size) {
  require @position < @codes.size, size <= @available()

  @position += size
  @left_in_block -= size
  if @left_in_block == 0 {
    @block_index += 1
    @left_in_block = @block_size
  }

  if @position % max_run == 0 { @unpack_more() }
}

inline fn Reader.unpack_more(edit self) {
  @codes.unpack(@position, edit @unpacked[..min(max_run, @codes.size - @position)])
}

// Reads the longest run, of at most `limit` entries, that's within one block of each vector.
// Returns its size.
pub inline fn read_pair(
  edit left: Reader,
  edit right: Reader,
  limit: Size,
  visit: fn(Run, Run),
) -> RunSize {
  require limit >= 1

  size = min(limit, min(left.available(), right.available()))
  visit(left.peek(size), right.peek(size))
  left.skip(size)
  right.skip(size)
  size
}
