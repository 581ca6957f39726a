// Invented histories that follow rules, with exceptions.
import packedzones { Change, Offset, earliest_change, latest_change }
import random
import ./calendar { Day, midnight }
import ./model { Plain, expect_agreement, packed }

const standard = Offset { seconds: -18_000, abbreviation: "EST" }
const daylight = Offset { seconds: -14_400, is_dst: true, abbreviation: "EDT" }

pub fn american(first_year: Int, years: Int) -> Plain {
  var changes = List<Change>()
  for year in first_year..first_year + years {
    changes.push(Change { at: midnight(year, 3, :weekday_from(7, 8)) + 7 * 3600, offset: daylight })
    changes.push(Change {
      at: midnight(year, 11, :weekday_from(7, 1)) + 6 * 3600,
      offset: standard,
    })
  }

  Plain { initial: standard, changes }
}

// The months favor the turn of the calendar's year, and of the one that rules count in.
const months = [1, 2, 2, 3, 3, 4, 9, 10, 12]

data Habit { month: Int, day: Day, second: Int, offset: Offset }

fn any_habit(edit rng: random.Rng) -> Habit {
  date = [1, 8, 22, 28, 29, 31][rng.below(6)]
  weekday = rng.between(1, 7)
  days: [Day; 3] = [:on(date), :weekday_from(weekday, date), :last(weekday)]
  Habit {
    month: months[rng.below(months.size)],
    day: days[rng.below(3)],
    second: rng.between(-100_000, 200_000),
    offset: Offset { seconds: i32(1800 * rng.below(3)) },
  }
}

// A few eras with a rule each, in which some changes are moved, dropped or given another offset.
pub fn any_history(edit rng: random.Rng) -> Plain {
  var changes = List<Change>(), year = rng.between(1850, 2090)
  for _ in 0..rng.between(1, 3) {
    habits = List.filled_by(rng.between(1, 4), _ => any_habit(edit rng))
    for _ in 0..rng.below(30) {
      for habit in habits {
        at = midnight(year, habit.month, habit.day) + habit.second
        match rng.below(150) {
          0 => {}
          1 => changes.push(Change {
            at: at + [-1, 1, 604_800][rng.below(3)],
            offset: habit.offset,
          })
          2 => changes.push(Change { at, offset: daylight })
          else => changes.push(Change { at, offset: habit.offset })
        }
      }

      year += 1
    }

    year += rng.below(3)
  }

  changes.sort_by(change => change.at)
  changes.dedup_by(change => change.at)
  Plain { initial: standard, changes }
}

test "histories with rules agree with a plain list" (seed: u64) {
  var rng = random.new(seed)
  expect_agreement([any_history(edit rng), any_history(edit rng)])
}

test "more years of a rule take no more room" {
  expect packed([american(2007, 5000)]).size == packed([american(2007, 50)]).size + 1
}

// Changes on fixed dates, ten days apart.
fn frequent(per_year: Int, years: Int) -> Plain {
  changes = List.filled_by(per_year * years, index => Change {
    at: midnight(2000 + index / per_year, 4, :on(1)) + 864_000 * (index % per_year),
    offset: Offset { seconds: i32(index % per_year) },
  })

  Plain { initial: standard, changes }
}

test "a rule makes up to 31 changes a year, and more are kept as steps" {
  per_year = each(1, 30, 31, 32, 33)
  expect_agreement([frequent(per_year, 5)])
  growth = packed([frequent(per_year, 60)]).size - packed([frequent(per_year, 20)]).size
  expect (growth <= 1) == (per_year <= 31)
}

test "a rule holds through centuries with and without a leap day" {
  expect_agreement([american(1790, 420)])
}

test "a change that's a second off its rule is kept, wherever it is" {
  var plain = american(2007, 20)
  plain.changes[each(0..40)].at += each(-1, 1)
  expect_agreement([plain])
}

test "a rule ends with the last change that was listed" {
  var plain = american(2007, 20)
  plain.changes.truncate(each(39, 40))
  expect_agreement([plain])
  plain.changes.push(Change { at: midnight(2100, 1, :on(1)), offset: daylight })
  expect_agreement([plain])
}

test "rules are found a billion years from now, and a billion years ago" {
  cycle = 146_097 * 86_400
  var plain = american(2007, 50)
  shift = (each(earliest_change, latest_change - cycle) / cycle) * cycle
  for edit change in plain.changes { change.at += shift }
  expect_agreement([plain])
  expect packed([plain]).size < packed([american(2007, 50)]).size + 8
}

test "a rule can run right up to either end of the range of times" {
  cycle = 146_097 * 86_400
  var plain = american(1570, 800)
  shift = (each(earliest_change, latest_change) / cycle) * cycle
  for edit change in plain.changes { change.at += shift }
  plain.changes.retain(change => earliest_change <= change.at <= latest_change)
  expect 800 <= plain.changes.size < 1600
  expect_agreement([plain])
  expect packed([plain]).size < packed([american(2007, 50)]).size + 8
}
