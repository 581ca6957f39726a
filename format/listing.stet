// A history as a plain list of changes. It's only for claims, which say with it what the packed
// forms mean, and what a lookup in them has to return.
import ./period { Period, forever }

// From the time `at` on, the offset of this number is in force.
pub spec data Entry { at: Int, offset: Int }

pub spec fn is_ordered(changes: [Entry]) -> Bool {
  every later in 0..changes.size {
    every index in 0..later { changes[index].at < changes[later].at }
  }
}

// How many of the changes have happened by a time.
pub spec fn count_until(changes: [Entry], time: Int) -> Int {
  opaque

  claim 0 <= result <= changes.size

  changes.count(change => change.at <= time)
}

// The offset that's in force at a time.
pub spec fn offset_at(initial: Int, changes: [Entry], time: Int) -> Int {
  count = count_until(changes, time)
  if count == 0 { initial } else { changes[count - 1].offset }
}

// Whether a period is the one that holds a time.
pub spec fn is_period_at(period: Period, initial: Int, changes: [Entry], time: Int) -> Bool {
  period.offset == offset_at(initial, changes, time)
    and if changes.get(count_until(changes, time)) is some(next) {
      period.end == next.at and period.next_offset == next.offset
    } else {
      period.end == forever and period.next_offset == period.offset
    }
}

// The changes that have happened are the first ones.
pub proof fn splits_at(changes: [Entry], time: Int) {
  require is_ordered(changes)
  decreases changes.size

  claim every index, change in changes {
    (change.at <= time) == (index < count_until(changes, time))
  }

  if changes.size > 0 {
    splits_at(changes[..changes.size - 1], time)
    prove count_until(changes, time)
      == count_until(changes[..changes.size - 1], time) + Int(changes[changes.size - 1].at <= time)
  }
}

pub proof fn neighbors_give_order(changes: [Entry]) {
  require every index in 1..changes.size { changes[index - 1].at < changes[index].at }
  decreases changes.size

  claim is_ordered(changes)

  if changes.size > 0 { neighbors_give_order(changes[..changes.size - 1]) }
}
