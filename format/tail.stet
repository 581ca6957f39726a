// The changes that a zone's schedule adds to the end of its history. There are billions, so only
// proofs list them.
import ./listing { Entry }
import ./turns { Turn, Turns }

// The turns start..end, which bring in the offsets of these numbers.
pub data Tail { turns: Turns, first_offset: Int, second_offset: Int, start: Turn, end: Turn }
  where start < end

pub fn Tail.size(self) -> Size { @end - @start }

pub fn Tail.offset(self, turn: Turn) -> Int {
  if turn % 2 == 0 { @first_offset } else { @second_offset }
}

pub spec fn Tail.changes(self) -> [Entry] {
  opaque

  claim result.size == @size()
  claim every index, change in result { change == @change(@start + index) }

  range_list(0, @size()).map(index => @change(@start + index))
}

pub spec fn Tail.change(self, number: Int) -> Entry {
  opaque
  turn = Turn.of(number) else return Entry { at: 0, offset: 0 }
  Entry { at: @turns.at(turn), offset: @offset(turn) }
}

// Whether a list's last changes are the tail's.
pub spec fn ends_with(changes: [Entry], tail: Tail) -> Bool {
  tail.size() <= changes.size and changes[changes.size - tail.size()..] == tail.changes()
}
