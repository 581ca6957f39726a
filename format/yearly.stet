// A time that comes around once a year, such as 01:00 UTC on the last Sunday of October.
//
// Years here start on March 1, so that the leap day comes last and a date is a fixed number of days
// into its year. That leaves no need for months: October's last Sunday is the first Sunday on or
// after day 238, and February's is the first on or after day -7 of the next year. Times are in UTC,
// since moving a rule to another offset only changes its day, weekday and second.

must not panic

import ./limits { earliest_change, latest_change }

pub const day_seconds = 86_400

// The length of the average Gregorian year, in seconds.
pub const mean_year = 31_556_952

// Weekdays and leap years repeat after this many years.
pub const cycle_years = 400

// A yearly time is never this much later than whole mean years from an earlier one would put it.
pub const max_drift = 9 * day_seconds

// This covers the time of any change that a table can hold.
pub type Year = Int where -(1 << 31) <= it <= 1 << 31

pub type YearsOn = Int where -4 <= it < 4
pub type Day = Int where -1024 <= it < 1024
pub type Second = Int where 0 <= it < 1 << 17

// Sunday is 0, and 7 is `any_weekday`.
pub type Weekday = Int where 0 <= it <= 7
pub const any_weekday = 7

// In year Y, this is `second` seconds into the first `weekday` that's at least `day` days after
// March 1 of the year Y + `years_on`.
pub data Yearly { years_on: YearsOn, day: Day, weekday: Weekday, second: Second }

// Returns the universal time at which it comes in a year.
pub inline fn Yearly.in_year(self, year: Year) -> Int {
  spec earliest = march_first(year + @years_on) + @day
  spec chosen = (result - @second) / day_seconds

  claim result == chosen * day_seconds + @second
  claim if @weekday == any_weekday {
    chosen == earliest
  } else {
    earliest <= chosen < earliest + 7 and weekday_of(chosen) == @weekday
  }

  day = march_first(year + @years_on) + @day
  wait = if @weekday == any_weekday { 0 } else { (@weekday - day - 4).floor_mod(7) }
  (day + wait) * day_seconds + @second
}

// Returns the time that comes some seconds after this one, or before it if they're negative.
pub fn Yearly.later_by(self, seconds: Int) -> Yearly {
  proved require -1000 <= @day <= 1000, -20 * day_seconds <= seconds <= 20 * day_seconds

  claim every year: Year { result.in_year(year) == @in_year(year) + seconds }

  days = (@second + seconds).floor_div(day_seconds)
  Yearly {
    years_on: @years_on,
    day: @day + days,
    weekday: if @weekday == any_weekday { any_weekday } else { (@weekday + days).floor_mod(7) },
    second: (@second + seconds).floor_mod(day_seconds),
  }
}

// Returns the year that a time is in, or the one beside it if the time is near March 1.
pub inline fn year_near(time: Int) -> Year {
  require earliest_change <= time <= latest_change

  (time - march_first(0) * day_seconds).floor_div(mean_year)
}

// Returns the number of days from 1970-01-01 to March 1 of a year.
pub inline fn march_first(year: Int) -> Int {
  require -(1 << 32) <= year <= 1 << 32

  // Starting whole cycles earlier makes the year positive, so the divisions round down.
  cycles = 1 << 24
  years = year + cycles * cycle_years
  365 * years + years / 4 - years / 100 + years / 400 - cycles * 146_097 - 719_468
}

// 1970-01-01 was a Thursday.
pub fn weekday_of(day: Int) -> Weekday { (day.floor_mod(7) + 4) % 7 }

// Returns the fields as one number of 34 bits.
pub fn Yearly.code(self) -> Int {
  (@years_on + 4) << 31 | (@day + 1024) << 20 | @weekday << 17 | @second
}

pub inline fn Yearly.from_code(code: Int) -> Yearly {
  Yearly {
    years_on: ((code >> 31) & 7) - 4,
    day: ((code >> 20) & 2047) - 1024,
    weekday: (code >> 17) & 7,
    second: code & ((1 << 17) - 1),
  }
}

// The specs of a sound table can't call `year_near` or `in_year` (see `Parts.are_sound` in
// opening.stet), so these two define the same numbers for them.
pub spec fn starting_year(time: Int) -> Year {
  require earliest_change <= time <= latest_change

  claim result == year_near(time)

  (time + 719_468 * day_seconds).floor_div(mean_year)
}

pub spec fn coded_time(code: Int, year: Year) -> Int {
  opaque

  require -(1 << 63) <= code < 1 << 63

  claim result == Yearly.from_code(code).in_year(year)

  anchor = year + ((code >> 31) & 7) - 4
  leap_days = anchor.floor_div(4) - anchor.floor_div(100) + anchor.floor_div(400)
  day = 365 * anchor + leap_days - 719_468 + ((code >> 20) & 2047) - 1024
  weekday = (code >> 17) & 7
  wait = if weekday == any_weekday { 0 } else { (weekday - day - 4).floor_mod(7) }
  (day + wait) * day_seconds + (code & ((1 << 17) - 1))
}

pub proof fn code_reads_back(yearly: Yearly) { claim Yearly.from_code(yearly.code()) == yearly }

// One date and the length of every year fix all the others.
pub proof fn years_are_gregorian(year: Year) {
  spec is_leap = year % 4 == 0 and (year % 100 != 0 or year % 400 == 0)

  claim march_first(1970) == 31 + 28
  claim march_first(year) - march_first(year - 1) == if is_leap { 366 } else { 365 }
}

// A query relies on this to skip whole years without passing the change that it's looking for.
pub proof fn drift_is_bounded(yearly: Yearly, first: Year, later: Year) {
  claim yearly.in_year(later) <= yearly.in_year(first) + (later - first) * mean_year + max_drift
}

// `open` relies on this to check the order of a long run from its first cycle alone.
pub proof fn repeats_each_cycle(yearly: Yearly, year: Year, later: Year) {
  require later == year + cycle_years

  claim yearly.in_year(later) == yearly.in_year(year) + cycle_years * mean_year
}
