// A history as a plain list of changes. It's only for claims, which say with it what the packed
// forms mean, and what a lookup in them has to return.
import ./period { Period, forever }

// From the time `at` on, the offset of this number is in force.
pub spec data Entry { at: Int, offset: Int }

pub spec fn is_ordered(changes: [Entry]) -> Bool {
  every later in 0..changes.size {
    every index in 0..later { changes[index].at < changes[later].at }
  }
}

// How many of the changes have happened by a time.
pub spec fn count_until(changes: [Entry], time: Int) -> Int {
  opaque

  claim 0 <= result <= changes.size

  changes.count(change => change.at <= time)
}

// The offset that's in force at a time.
pub spec fn offset_at(initial: Int, changes: [Entry], time: Int) -> Int {
  count = count_until(changes, time)
  if count == 0 { initial } else { changes[count - 1].offset }
}

// Whether a period is the one that holds a time.
pub spec fn is_period_at(period: Period, initial: Int, changes: [Entry], time: Int) -> Bool {
  period.offset == offset_at(initial, changes, time)
    and if changes.get(count_until(changes, time)) is some(next) {
      period.end == next.at and period.next_offset == next.offset
    } else {
      period.end == forever and period.next_offset == period.offset
    }
}

// The changes that have happened are the first ones.
pub proof fn splits_at(changes: [Entry], time: Int) {
  require is_ordered(changes)
  decreases changes.size

  claim every index, change in changes {
    (change.at <= time) == (index < count_until(changes, time))
  }

  if changes.size > 0 { splits_at(changes[..changes.size - 1], time) }
}

// Only the part that a time falls in has to be searched.
pub proof fn counts_within(before: [Entry], part: [Entry], after: [Entry], time: Int) {
  require is_ordered(before + part + after), part.size > 0, part[0].at <= time
  require after.size == 0 or time < after[0].at

  claim count_until(part, time) > 0
  claim count_until(before + part + after, time) == before.size + count_until(part, time)
}
