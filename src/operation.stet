// Works out a result's entries from its operands', a run at a time.
import ./exact
import ./reader { Reader, RunSize, read_pair }
import ./wide { WideBlock }

pub type Operation = rescale(Reader) | add(Reader, Reader) | multiply(Reader, Reader)

// The exact results that haven't been worked out yet.
pub spec fn Operation.remaining(self) -> [Int] {
  match self {
    :rescale(entries) => entries.remaining()
    :add(left, right) => exact.sums(left.remaining(), right.remaining())
    :multiply(left, right) => exact.products(left.remaining(), right.remaining())
  }
}

// Adds at most `room` more of the result's entries to `wide`, and returns how many.
pub inline fn Operation.push_more(edit self, edit wide: WideBlock, room: Size) -> RunSize {
  proved require 1 <= room <= @remaining().size, wide.is_complete()
  claim result <= room and @remaining() == (old self).remaining()[result..]
  claim wide.holds(old wide.numbers.list + (old self).remaining()[..result])

  match edit self {
    :rescale(entries) => {
      size = min(room, entries.available())
      wide.push_run(entries.peek(size))
      entries.skip(size)
      size
    }
    :add(left, right) => read_pair(edit left, edit right, room, (a, b) => wide.push_sums(a, b))
    :multiply(left, right) =>
      read_pair(edit left, edit right, room, (a, b) => wide.push_products(a, b))
  }
}
