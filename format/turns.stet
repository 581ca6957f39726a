// Two yearly times that take turns. In year Y, turn 2Y is the first and turn 2Y + 1 is the second.

part proofs/turns

import ./columns { Value }
import ./yearly { Year, Yearly, cycle_years, mean_year }

// This covers the time of any change that a table can hold.
pub type Turn = Int where -(1 << 32) <= it <= 1 << 32

pub data Turns { first: Yearly, second: Yearly }

pub fn Turns.yearly(self, turn: Turn) -> Yearly {
  if turn % 2 == 0 { @first } else { @second }
}

// Returns the universal time of a turn.
pub fn Turns.at(self, turn: Turn) -> Int { @yearly(turn).in_year(turn.floor_div(2)) }

pub spec fn Turns.are_ordered(self) -> Bool {
  opaque
  every later: Turn {
    every turn: Turn {
      if turn < later { @at(turn) < @at(later) }
    }
  }
}

// Whether each turn comes before the next, in every year.
pub fn Turns.check_are_ordered(self) -> Bool {
  claim result == @are_ordered()

  for turn in 0..2 * cycle_years {
    if @at(turn) >= @at(turn + 1) { return false }
  }

  prove every later: Turn {
    every turn: Turn {
      if turn < later { @at(turn) < @at(later) }
    }
  } by {
    stay_in_order(self, turn, later)
  }

  true
}

// Whether each year's second turn comes at the very time of the next year's first.
pub fn Turns.meet(self) -> Bool {
  claim result == every year in -(1 << 31)..1 << 31 { @meet_in(year) }

  for year in 0..cycle_years {
    if not @meet_in(year) { return false }
  }

  prove every year in -(1 << 31)..1 << 31 { @meet_in(year) } by { keep_meeting(self, year) }
  true
}

fn Turns.meet_in(self, year: Year) -> Bool {
  require year < 1 << 31

  @second.in_year(year) == @first.in_year(year + 1)
}

// Returns the first turn that's later than a time, if they alternate.
pub fn Turns.first_after(self, time: Value) -> Turn {
  claim result > -(1 << 32) and @at(result - 1) <= time < @at(result)

  // No yearly time is as much as eight years from its own year.
  year = yearly.year_near(time)
  for turn in 2 * (year - 8)..2 * (year + 9) {
    if @at(turn) > time { return turn }
  }

  2 * (year + 9)
}
