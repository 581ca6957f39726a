// Works out the dates that real rules name, with the time library and none of the package's code.
import time

pub type Day = on(time.Day) | weekday_from(Weekday, time.Day) | last(Weekday)

// Monday is 1, and Sunday is 7.
pub type Weekday = Int where 1 <= it <= 7

// Returns the universal time at which that day starts. A date past its month's end runs on into the
// next month.
pub fn midnight(year: Int, month: Int, day: Day) -> Int {
  first = (time.Date.of(year, month, 1) else panic("the year is out of range")).day_number()
  86_400 * match day {
    :on(date) => first + date - 1
    :weekday_from(weekday, date) => next_weekday(first + date - 1, weekday)
    :last(weekday) => next_weekday(first + time.days_in_month(year, month) - 7, weekday)
  }
}

fn next_weekday(start: Int, weekday: Weekday) -> Int {
  var day = start
  while time.Date.from_day_number(day).weekday() != weekday { day += 1 }
  day
}
