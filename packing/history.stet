// A zone's history as the builder keeps it, with a number in place of each offset.
import ../format/columns { Value }
import ../format/listing { Entry }
import ../format/tail { Tail }

pub data Mark { at: Value, offset: Int }
pub data History { initial: Int, marks: List<Mark>, tail: Tail? = none }

// The listed changes, and then the tail's.
pub spec fn History.changes(self) -> [Entry] {
  listed = @marks.map(mark => Entry { at: mark.at, offset: mark.offset })
  if @tail is some(tail) { listed + tail.changes() } else { listed }
}

// Returns the offset that a mark replaces.
pub fn History.offset_before(self, index: Int) -> Int {
  if index == 0 { @initial } else { @marks[index - 1].offset }
}

// Returns whichever of the history's offsets has the smallest key.
pub fn History.least_by(self, key: fn(Int) -> Int) -> Int {
  var least = @initial
  for mark in @marks {
    if key(mark.offset) < key(least) { least = mark.offset }
  }

  if @tail is some(tail) {
    for offset in [tail.first_offset, tail.second_offset] {
      if key(offset) < key(least) { least = offset }
    }
  }

  least
}
