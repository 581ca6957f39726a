// The offsets that a history may have, which are those that `to_universal` searches for it.
import ./columns { Column }
import ./listing { Entry }

// `seconds` has a row for each offset in the table.
pub data Allowed { seconds: Column, lowest: Int, highest: Int }

pub spec fn Allowed.includes(self, offset: Int) -> Bool {
  0 <= offset < @seconds.size and @lowest <= @seconds.value(offset) <= @highest
}

pub spec fn Allowed.includes_all(self, changes: [Entry]) -> Bool {
  every change in changes { @includes(change.offset) }
}

pub fn Allowed.check_includes(self, offset: Int) -> Bool {
  claim result == @includes(offset)
  claim never panics

  0 <= offset < @seconds.size and @lowest <= @seconds.get(offset) <= @highest
}
