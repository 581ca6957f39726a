// Reads a POSIX TZ rule, such as "CET-1CEST,M3.5.0,M10.5.0/3". README.md gives the grammar.
import ./format/yearly { Yearly, any_weekday }
import ./packedzones { Offset }

pub data Rule { standard: Offset, daylight: Daylight? }

// `start` and `end` give universal times, for the rule's year from January to December.
pub data Daylight { offset: Offset, start: Yearly, end: Yearly }

const hour = 3600
const max_offset_hours = 24
const max_time_hours = 167

const digits = ascii_set_where(c => c is '0'..='9')
const letters = ascii_set_where(c => c is 'A'..='Z' | 'a'..='z')
const quotable = ascii_set_where(c => c is 'A'..='Z' | 'a'..='z' | '0'..='9' | '+' | '-')

// The days from March 1 to the first of each month, from March to February.
const month_starts = [0, 31, 61, 92, 122, 153, 184, 214, 245, 275, 306, 337]
const january_first = month_starts[10]

// Returns none unless the whole text is a rule.
pub fn parse(text: Str) -> Rule? {
  claim never panics
  claim terminates

  var at: Size = 0
  name = try read_name(text, edit at)
  behind = try read_seconds(text, edit at, max_offset_hours)
  standard = Offset { seconds: i32(-behind), abbreviation: name }
  if at == text.size { return Rule { standard, daylight: none } }

  daylight = try read_daylight(text, edit at, -behind)
  if at == text.size { Rule { standard, daylight } } else { none }
}

// Each of these reads what starts at `at`, and moves `at` past it.
fn read_daylight(text: Str, edit at: Size, standard_seconds: Int) -> Daylight? {
  from text

  require -25 * hour < standard_seconds < 25 * hour

  name = try read_name(text, edit at)
  seconds = if text.get(at) == ',' {
    standard_seconds + hour
  } else {
    -(try read_seconds(text, edit at, max_offset_hours))
  }

  Daylight {
    offset: Offset { seconds: i32(seconds), is_dst: true, abbreviation: name },
    start: try read_change(text, edit at, standard_seconds),
    end: try read_change(text, edit at, seconds),
  }
}

fn read_name(text: Str, edit at: Size) -> Str? {
  from text

  is_quoted = skip(text, edit at, '<')
  name = try read_all(text, edit at, if is_quoted { quotable } else { letters })
  if name.size < 3 or (is_quoted and not skip(text, edit at, '>')) { return none }
  name
}

// Reads ",DATE[/TIME]", for clocks that are `seconds_before` ahead until the change.
fn read_change(text: Str, edit at: Size, seconds_before: Int) -> Yearly? {
  require -26 * hour < seconds_before < 26 * hour

  if not skip(text, edit at, ',') { return none }
  midnight = try read_date(text, edit at)
  has_time = skip(text, edit at, '/')
  time = if has_time { try read_seconds(text, edit at, max_time_hours) } else { 2 * hour }
  midnight.later_by(time - seconds_before)
}

fn read_date(text: Str, edit at: Size) -> Yearly? {
  claim if result is some(date) { -7 <= date.day <= january_first + 365 }

  if skip(text, edit at, 'J') { return julian_day(try read_number(text, edit at, 1, 365)) }
  if not skip(text, edit at, 'M') {
    return after_new_year(try read_number(text, edit at, 0, 365))
  }

  month = try read_number(text, edit at, 1, 12)
  if not skip(text, edit at, '.') { return none }
  week = try read_number(text, edit at, 1, 5)
  if not skip(text, edit at, '.') { return none }
  weekday_of_month(month, week, try read_number(text, edit at, 0, 6))
}

// Reads "[+|-]hours[:mm[:ss]]".
fn read_seconds(text: Str, edit at: Size, max_hours: u8) -> Int? {
  claim if result is some(total) { total.abs() < (max_hours + 1) * hour }

  is_negative = not skip(text, edit at, '+') and skip(text, edit at, '-')
  var seconds = hour * (try read_number(text, edit at, 0, max_hours))
  if skip(text, edit at, ':') { seconds += 60 * (try read_sixtieths(text, edit at)) }
  if skip(text, edit at, ':') { seconds += try read_sixtieths(text, edit at) }
  if is_negative { -seconds } else { seconds }
}

fn read_sixtieths(text: Str, edit at: Size) -> Int? {
  start = at
  number = try read_number(text, edit at, 0, 59)
  if at - start == 2 { number } else { none }
}

fn read_number(text: Str, edit at: Size, least: Int, most: Int) -> Int? {
  claim if result is some(found) { least <= found <= most }

  number = try (try read_all(text, edit at, digits)).to_int()
  if least <= number <= most { number } else { none }
}

fn read_all(text: Str, edit at: Size, allowed: AsciiSet) -> Str? {
  from text

  start = at
  at = text.skip(start, allowed)
  text.slice(start, at)
}

// Moves past a character if it's next, and returns whether it was.
fn skip(text: Str, edit at: Size, wanted: u8) -> Bool {
  if text.get(at) != wanted { return false }
  at += 1
  true
}

// A Yearly's year starts in March, so January and February count from the March before.
fn after_new_year(days: Int) -> Yearly {
  require 0 <= days <= 365

  Yearly { years_on: -1, day: january_first + days, weekday: any_weekday, second: 0 }
}

// Day 60 is always March 1.
fn julian_day(day: Int) -> Yearly {
  require 1 <= day <= 365

  if day < 60 { return after_new_year(day - 1) }
  Yearly { years_on: 0, day: day - 60, weekday: any_weekday, second: 0 }
}

fn weekday_of_month(month: Int, week: Int, weekday: Int) -> Yearly {
  require 1 <= month <= 12, 1 <= week <= 5, 0 <= weekday <= 6

  // A month's last week is the seven days before the next month.
  (anchor, days) = if week == 5 { (month + 1, -7) } else { (month, 7 * (week - 1)) }
  day = month_starts[(anchor + 9) % 12] + days
  Yearly { years_on: if anchor < 3 { -1 } else { 0 }, day, weekday, second: 0 }
}
