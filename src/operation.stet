// Works out a result's entries from its operands', a run at a time.
import ../quantized { Vector }
import ./draft { Draft }
import ./exact
import ./plan { Plan }
import ./reader { Reader, RunSize, read_pair }
import ./scaler { Scaler }
import ./wide { WideBlock }

pub type Operation = rescale(Reader) | add(Reader, Reader) | multiply(Reader, Reader)

// The vectors that it reads, with the left one first.
pub spec fn Operation.operands(self) -> [Vector] {
  match self {
    :rescale(entries) => [entries.vector]
    :add(left, right) | :multiply(left, right) => [left.vector, right.vector]
  }
}

// Chooses the range for a block of the result, which may keep an operand's.
pub inline fn Operation.choose_plan(self, scaler: Scaler, draft: Draft, block_index: Size) -> Plan {
  proved require scaler.accepts(draft)
  claim result.points().suit(draft.numbers.list, block_index, scaler.format, @operands())
  claim result.serves(draft.unit, draft.numbers.list) and result.points().are_sound(scaler.format)

  match self {
    :rescale(entries) => scaler.choose_plan(draft, block_index, [entries.vector])
    :add(left, right) | :multiply(left, right) =>
      scaler.choose_plan(draft, block_index, [left.vector, right.vector])
  }
}

// The exact results that haven't been worked out yet.
pub spec fn Operation.remaining(self) -> [Int] {
  match self {
    :rescale(entries) => entries.remaining()
    :add(left, right) => exact.sums(left.remaining(), right.remaining())
    :multiply(left, right) => exact.products(left.remaining(), right.remaining())
  }
}

// How many of those there are.
pub inline fn Operation.unread(self) -> Size {
  match self {
    :rescale(entries) => entries.unread()
    :add(left, right) | :multiply(left, right) => min(left.unread(), right.unread())
  }
}

// Replaces what `wide` holds with the result's next `count` entries.
pub inline fn Operation.fill(edit self, edit wide: WideBlock, count: Size) {
  spec numbers = (old self).remaining()

  require count <= @unread()
  claim wide.holds(numbers[..count]) and @remaining() == numbers[count..]
  claim identical(@operands(), (old self).operands())

  wide.clear()
  var done = 0
  while done < count {
    // A caller's release needs these sizes in invariants of their own.
    invariant done == wide.size() and done <= count
    invariant @unread() == old @unread() - done
    invariant wide.holds(numbers[..done]) and @remaining() == numbers[done..]

    done += @push_more(edit wide, count - done)
  }
}

// Adds at most `room` more of the result's entries to `wide`, and returns how many.
inline fn Operation.push_more(edit self, edit wide: WideBlock, room: Size) -> RunSize {
  require 1 <= room <= @unread()
  proved require wide.is_complete()
  claim result <= room and @unread() == old @unread() - result
  claim identical(@operands(), (old self).operands())
  claim @remaining() == (old self).remaining()[result..]
  claim wide.holds(old wide.numbers.list + (old self).remaining()[..result])

  match edit self {
    :rescale(entries) => {
      size = min(room, entries.available())
      wide.push_run(entries.peek(size))
      entries.skip(size)
      size
    }
    :add(left, right) => read_pair(edit left, edit right, room, (a, b) => wide.push_sums(a, b))
    :multiply(left, right) =>
      read_pair(edit left, edit right, room, (a, b) => wide.push_products(a, b))
  }
}
