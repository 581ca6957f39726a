// The time between two changes, which is what every query looks up.

// The end of the period that follows a zone's last change.
pub const forever = Int.max_value()

// The number of the offset that's in force, the time at which it ends, and the one that follows.
pub data Period { offset: Int, end: Int, next_offset: Int }

pub inline fn Period.endless(offset: Int) -> Period {
  Period { offset, end: forever, next_offset: offset }
}
