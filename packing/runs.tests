import time
import ../tests/calendar { midnight }

fn european(first_year: Int, years: Int) -> List<Mark> {
  List.filled_by(2 * years, index => {
    month = if index % 2 == 0 { 3 } else { 10 }
    Mark { at: midnight(first_year + index / 2, month, :last(7)) + 3600, offset: index % 2 }
  })
}

test "the last Sundays of March and October are one run, from either end of the year" {
  marks = european(1996, 450)
  run = try find(marks)
  expect run.count == 900 and run.rule.size == 2
  expect run.rule[1].time == Yearly { years_on: 0, day: 238, weekday: 0, second: 3600 }
  expect find(marks[1..])?.count == 899
}

test "a run stops at a change that's off by a second, a day, a week or an offset" {
  var marks = european(1996, 40)
  marks[61].at += each(-1, 1, day_seconds, -7 * day_seconds, 7 * day_seconds)
  expect find(marks)?.count == 61

  marks = european(1996, 40)
  marks[61].offset = 2
  expect find(marks)?.count == 61
}

test "a few years aren't worth a rule" {
  expect find(european(1996, 6)) is none and find(european(1996, 7))?.count == 14
}

type Hours = Int where -167 <= it <= 167

test "any rule on a month's days is found" (month: time.Month, day: calendar.Day, hours: Hours) {
  marks = List.filled_by(60, index => Mark {
    at: midnight(1880 + index, month, day) + 3600 * hours,
    offset: 0,
  })

  expect find(marks)?.count == 60
}

test "a rule can have a change in every month" {
  marks = List.filled_by(12 * 30, index => Mark {
    at: midnight(1990 + index / 12, 1 + index % 12, :last(5)),
    offset: index % 3,
  })

  run = try find(marks)
  expect run.count == marks.size and run.rule.size == 12
}
