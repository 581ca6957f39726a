import random
import time
import ../tests/calendar { midnight }

fn european(first_year: Int, years: Int) -> List<Mark> {
  List.filled_by(2 * years, index => {
    month = if index % 2 == 0 { 3 } else { 10 }
    Mark { at: midnight(first_year + index / 2, month, :last(7)) + 3600, offset: index % 2 }
  })
}

test "the last Sundays of March and October are one run, from either end of the year" {
  marks = european(1996, 450)
  run = try find(marks)
  expect run.count == 900 and run.rule.size == 2
  expect run.rule[1].time == Yearly { years_on: 0, day: 238, weekday: 0, second: 3600 }
  expect find(marks[1..])?.count == 899
}

test "a run stops at a change that's off by a second, a day, a week or an offset" {
  var marks = european(1996, 40)
  marks[61].at += each(-1, 1, day_seconds, -7 * day_seconds, 7 * day_seconds)
  expect find(marks)?.count == 61

  marks = european(1996, 40)
  marks[61].offset = 2
  expect find(marks)?.count == 61
}

test "a few years aren't worth a rule" {
  expect find(european(1996, 6)) is none and find(european(1996, 7))?.count == 14
}

type Hours = Int where -167 <= it <= 167

test "any rule on a month's days is found" (month: time.Month, day: calendar.Day, hours: Hours) {
  marks = List.filled_by(60, index => Mark {
    at: midnight(1880 + index, month, day) + 3600 * hours,
    offset: 0,
  })

  expect find(marks)?.count == 60
}

test "a rule can have a change in every month" {
  marks = List.filled_by(12 * 30, index => Mark {
    at: midnight(1990 + index / 12, 1 + index % 12, :last(5)),
    offset: index % 3,
  })

  run = try find(marks)
  expect run.count == marks.size and run.rule.size == 12
}

// Twelve years of a change that follows a rule, or that only comes about a year after the last.
fn any_yearly_times(edit rng: random.Rng, first: Int) -> List<Int> {
  year = yearly.year_near(first)
  if rng.chance(0.5) {
    time = rng.choice(times_through(first, year)) else panic("a change fits some yearly time")
    return List.filled_by(12, years => time.in_year(year + years))
  }

  var times: List<Int> = [first], days = 0
  for years in 1..12 {
    if years == 1 or rng.chance(0.3) { days = [364, 365, 366, 371][rng.below(4)] }
    times.push(times[years - 1] + days * day_seconds)
  }

  times
}

// A proposal that comes to nothing wastes time, and one that isn't made would change the bytes.
test "a rule is proposed just where it will reproduce enough marks" (seed: u64) {
  var rng = random.new(seed)
  for _ in 0..20 {
    per_year = rng.between(1, 3)
    start = midnight(rng.between(1885, 1910), [2, 2, 7, 12][rng.below(4)], :on(rng.between(20, 28)))
    slots = List.filled_by(per_year, slot => any_yearly_times(edit rng, start + slot * 1_000_000))
    marks = List.filled_by(12 * per_year, index => Mark {
      at: slots[index % per_year][index / per_year],
      offset: Int(rng.chance(0.01)),
    })

    reproduced = count_reproduced(propose(marks, per_year), marks)
    for count in per_year + 1..=marks.size + 1 {
      expect repeats_yearly(marks, per_year, count) == (count <= reproduced)
    }
  }
}
