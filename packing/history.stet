// A zone's history as the builder keeps it, with a number in place of each offset.

pub data Mark { at: Int, offset: Int }
pub data History { initial: Int, marks: List<Mark> }

// Returns the offset that a mark replaces.
pub fn History.offset_before(self, index: Int) -> Int {
  if index == 0 { @initial } else { @marks[index - 1].offset }
}
