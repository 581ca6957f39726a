// Spots runs of changes that follow a rule. A search proposes the rule, and a small proved check
// decides how many changes it may replace.
import ../format/rules { Clause }
import ../format/stretches { max_body_size }
import ../format/yearly { Year, Yearly, any_weekday, day_seconds }
import ./history { Mark }

// The first `count` marks are the rule's clauses in turn, from the year of the first mark on.
pub data Found { rule: List<Clause>, count: Size }

// Returns the longest run that was found at the start of the marks, if any is worth storing.
pub fn find(marks: [Mark]) -> Found? {
  require not marks.is_empty()

  claim if result is some(run) {
    0 < run.rule.size < run.count <= marks.size
      and every index in 0..run.count { is_reproduced(run.rule, marks, index) }
  }

  var best: Found? = none
  for per_year in 1..=max_body_size {
    if per_year >= marks.size or marks[per_year].at - marks[0].at > 371 * day_seconds { break }
    shortest = max(shortest_run(per_year), (best?.count else 0) + 1)
    if not repeats_yearly(marks, per_year, shortest) { continue }
    rule = propose(marks, per_year)
    count = count_reproduced(rule, marks)
    if count >= shortest { best = Found { rule, count } }
  }

  best
}

// A shorter run takes less room as steps than it would with a rule and a stretch of its own.
fn shortest_run(per_year: Int) -> Int { 8 + 3 * per_year }

spec fn is_reproduced(rule: [Clause], marks: [Mark], index: Int) -> Bool {
  clause = rule[index % rule.size]
  year = yearly.year_near(marks[0].at) + index / rule.size
  Year.of(year) is some(known)
    and clause.time.in_year(known) == marks[index].at
    and clause.offset == marks[index].offset
}

// Returns how many marks in a row the rule reproduces.
fn count_reproduced(rule: [Clause], marks: [Mark]) -> Size {
  require not rule.is_empty(), not marks.is_empty()

  claim result <= marks.size and every index in 0..result { is_reproduced(rule, marks, index) }
  claim result == marks.size or not is_reproduced(rule, marks, result)

  first_year = yearly.year_near(marks[0].at)
  for index, mark in marks {
    clause = rule[index % rule.size]
    at = clause.time.in_year(first_year + index / rule.size)
    if at != mark.at or clause.offset != mark.offset { return index }
  }

  marks.size
}

// Whether a rule fits the first `count` marks. It's much quicker than proposing one, and keeps the
// search from the many places where none does. A date comes back after 365 or 366 days, and a
// weekday near it after 52 or 53 weeks.
fn repeats_yearly(marks: [Mark], per_year: Int, count: Int) -> Bool {
  if count > marks.size { return false }
  for index in per_year..count {
    (earlier, mark) = (marks[index - per_year], marks[index])
    gap = mark.at - earlier.at
    is_a_year = gap % day_seconds == 0 and gap / day_seconds is 364..=366 | 371
    if not is_a_year or mark.offset != earlier.offset { return false }
  }

  for slot in 0..per_year {
    own_year = yearly.year_near(marks[slot].at)
    if not anchors(own_year).any(anchor => keeps_its_day(marks[slot..count], per_year, anchor)) {
      return false
    }
  }

  true
}

// Whether the first mark and its repeats are on one date, or on one weekday within a week, if their
// days are counted from the March of the year `anchor` and of each year after it. Gaps that are
// each about a year needn't add up to that, as when they're all 53 weeks.
fn keeps_its_day(marks: [Mark], per_year: Int, anchor: Int) -> Bool {
  first_day = marks[0].at.floor_div(day_seconds)
  var earliest = Int.max_value(), latest = Int.min_value(), is_one_weekday = true, year = anchor
  for index in 0..marks.size by per_year {
    day_number = marks[index].at.floor_div(day_seconds)
    day = day_number - yearly.march_first(year)
    (earliest, latest) = (min(earliest, day), max(latest, day))
    is_one_weekday = is_one_weekday and (day_number - first_day) % 7 == 0
    if latest - earliest > if is_one_weekday { 6 } else { 0 } { return false }
    year += 1
  }

  true
}

// A yearly time can count its days from the March of its own year or of one beside it, which differ
// in how a leap day moves it.
fn anchors(own_year: Year) -> [Int; 3] { [own_year, own_year + 1, own_year - 1] }

// Starts each clause with every yearly time that fits the first year, and drops those that miss a
// later one, until some clause would have none left.
fn propose(marks: [Mark], per_year: Int) -> List<Clause> {
  first_year = yearly.year_near(marks[0].at)
  var choices = marks[..per_year].map(mark => times_through(mark.at, first_year))
  for index in per_year..marks.size {
    year = first_year + index / per_year
    fits = choices[index % per_year].filter(time => time.in_year(year) == marks[index].at)
    if fits.is_empty() or marks[index].offset != marks[index - per_year].offset { break }
    choices[index % per_year] = fits
  }

  List.filled_by(per_year, slot => Clause { time: choices[slot][0], offset: marks[slot].offset })
}

// Returns each yearly time that comes at `at` in the given year.
fn times_through(at: Int, year: Year) -> List<Yearly> {
  day_number = at.floor_div(day_seconds)
  second = at.floor_mod(day_seconds)
  var times = List<Yearly>()
  for anchor in anchors(yearly.year_near(at)) {
    day = day_number - yearly.march_first(anchor)
    fixed = Yearly { years_on: anchor - year, day, weekday: any_weekday, second }
    times.push(fixed)
    for wait in 0..7 {
      times.push(Yearly { ..fixed, day: day - wait, weekday: yearly.weekday_of(day_number) })
    }
  }

  times
}
