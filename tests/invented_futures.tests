// Compares invented futures with plain lists of their changes, which are worked out with the time
// library and none of the package's code.
import packedzones { Builder, Change, InvalidFuture, Offset, Table, earliest_change, latest_change }
import random
import time
import ./calendar { midnight }
import ./model { Plain, expect_agreement_near }

const hour = 3600
const day = 86_400

// The calendar repeats after 400 years.
const cycle = 146_097 * day

type Date = in_month(Int, Int, Int) | julian(Int) | after_new_year(Int)

data Switch { date: Date, time: Int }
data Rule { standard: Offset, daylight: Offset, start: Switch, end: Switch }

fn clock(seconds: Int) -> Text {
  (sign, size) = (if seconds < 0 { "-" } else { "" }, seconds.abs())
  "{sign}{size / hour}:{(size / 60 % 60).zero_pad(2)}:{(size % 60).zero_pad(2)}"
}

fn Switch.written(self) -> Text {
  match @date {
    :in_month(month, week, weekday) => "M{month}.{week}.{weekday}/{clock(@time)}"
    :julian(number) => "J{number}/{clock(@time)}"
    :after_new_year(days) => "{days}/{clock(@time)}"
  }
}

fn Rule.written(self) -> Text {
  offsets = "STD{clock(-@standard.seconds)}DST{clock(-@daylight.seconds)}"
  "{offsets},{@start.written()},{@end.written()}"
}

fn Switch.local_time(self, year: Int) -> Int {
  new_year = midnight(year, 1, :on(1))
  @time + match @date {
    :in_month(month, week, from_sunday) => {
      weekday = if from_sunday == 0 { 7 } else { from_sunday }
      midnight(
        year,
        month,
        if week == 5 { :last(weekday) } else { :weekday_from(weekday, 7 * week - 6) },
      )
    }
    :julian(number) => {
      is_after_leap_day = number >= 60 and time.days_in_month(year, 2) == 29
      new_year + day * (number - 1 + Int(is_after_leap_day))
    }
    :after_new_year(days) => new_year + day * days
  }
}

// Returns the changes of 1960 to 2389, which are empty if it's daylight time for good, or none if
// they don't alternate.
fn Rule.changes(self) -> List<Change>? {
  years = List.filled_by(
    430,
    index => (
      Change { at: @start.local_time(1960 + index) - @standard.seconds, offset: @daylight },
      Change { at: @end.local_time(1960 + index) - @daylight.seconds, offset: @standard },
    ),
  )

  var changes = List<Change>(), is_for_good = true
  for index, (start, end) in years {
    changes.extend(if years[0].0.at < years[0].1.at { [start, end] } else { [end, start] })
    if index > 0 and years[index - 1].1.at != start.at { is_for_good = false }
  }

  if is_for_good { return List<Change>() }
  for index in 1..changes.size {
    if changes[index - 1].at >= changes[index].at { return none }
  }

  changes
}

// The dates favor the turn of the year and the leap day, where two changes can cross.
fn any_switch(edit rng: random.Rng) -> Switch {
  number = [1, 58, 59, 60, 365, rng.between(1, 365)][rng.below(6)]
  month = [1, 2, 3, 12, rng.between(1, 12)][rng.below(5)]
  dates: [Date; 3] = [
    :in_month(month, rng.between(1, 5), rng.below(7)),
    :julian(number),
    :after_new_year(number - rng.below(2)),
  ]

  times = [0, 2 * hour, 24 * hour, rng.between(1 - 168 * hour, 168 * hour - 1)]
  Switch { date: dates[rng.below(3)], time: times[rng.below(4)] }
}

fn any_seconds(edit rng: random.Rng) -> i32 {
  i32([0, hour, rng.between(1 - 25 * hour, 25 * hour - 1)][rng.below(3)])
}

fn any_rule(edit rng: random.Rng) -> Rule {
  Rule {
    standard: Offset { seconds: any_seconds(edit rng), abbreviation: "STD" },
    daylight: Offset { seconds: any_seconds(edit rng), is_dst: true, abbreviation: "DST" },
    start: any_switch(edit rng),
    end: any_switch(edit rng),
  }
}

// Some of the rule's changes that end shortly before a time, of which a few are moved or altered.
fn any_listed(edit rng: random.Rng, changes: [Change], before: Int) -> List<Change> {
  end = changes.count(change => change.at <= before) - rng.below(4)
  var listed = copy changes[..end].last_items(rng.between(1, 18))
  for edit change in listed {
    match rng.below(12) {
      0 => change.at += [-1, 1, rng.below(300 * day)][rng.below(3)]
      1 => change.offset = changes[0].offset
      else => {}
    }

    change.at = change.at.clamp(earliest_change, latest_change)
  }

  listed.sort_by(change => change.at)
  listed.dedup_by(change => change.at)
  listed
}

const initial = Offset { seconds: 561, abbreviation: "LMT" }

fn packed(listed: [Change], rule: Rule) -> List<u8> {
  var builder = Builder.new()
  builder.add_with_future("Zone", initial, listed, rule.written())
  builder.add("No future", initial, listed)
  builder.build()
}

// `changes` are the rule's, from before the last listed change until years after it.
fn expect_as_if_listed(listed: [Change], rule: Rule, changes: [Change]) {
  last = listed[listed.size - 1]
  if (changes.last_where(change => change.at <= last.at)?.offset else rule.daylight)
      != last.offset {
    expect packed(listed, rule) fails InvalidFuture.disagrees
    return
  }

  later = changes.filter(change => last.at < change.at <= latest_change)
  plain = Plain { initial, changes: listed + later }
  bytes = packed(listed, rule)
  table = Table.open(bytes)
  zone = table.zone("Zone") else panic("the zone is missing")

  // If the list stops before the future does, it doesn't know what follows its last changes.
  is_complete = changes.is_empty() or changes.any(change => change.at > latest_change)
  for index in 0..plain.changes.size - if is_complete { 0 } else { 3 } {
    expect_agreement_near(zone, plain, index)
  }

  other = table.zone("No future") else panic("the zone is missing")
  expect other.next_change(last.at) is none
}

test "a future is refused, or answers as if its changes were listed" (seed: u64) {
  var rng = random.new(seed)
  rule = any_rule(edit rng)
  lone = [Change { at: 0, offset: rule.daylight }]
  changes = rule.changes() else {
    expect packed(lone, rule) fails InvalidFuture.not_alternating
    return
  }

  expect_as_if_listed(lone, rule, changes)
  if changes.is_empty() { return }
  for time in [
    earliest_change + 400 * day,
    rng.between(earliest_change, latest_change),
    latest_change,
  ] {
    shift = time.floor_div(cycle) * cycle
    near = changes
      .map(change => Change { ..change, at: change.at + shift })
      .filter(change => change.at < time + 4000 * day)
    expect_as_if_listed(any_listed(edit rng, near, time), rule, near)
  }
}
