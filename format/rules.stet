// A rule is the changes that come around every year, as neighboring rows of two columns. It has no
// years of its own, so any zones that have followed it can share it.

part proofs/rules

import ./columns { Column, Value }
import ./limits { earliest_change, latest_change }
import ./listing { Entry, count_until, is_ordered, is_period_at }
import ./offsets { Allowed }
import ./period { Period }
import ./tail { Tail, ends_with }
import ./turns { Turn }
import ./yearly { Year, Yearly, cycle_years, max_drift, mean_year }

// One of the changes that a rule makes every year.
pub data Clause { time: Yearly, offset: Int }

// `count` changes that follow the rule of `per_year` clauses that starts at `row`. The first of
// them is that row's, in the year in which the run starts. The limits are those of a stretch's
// columns, and keep the sums below from overflowing.
pub data Run { row: Int, per_year: Int, count: Int }
  where per_year < 32 and row < 1 << 56 and count < 1 << 57

pub type Rules { times: Column, offsets: Column } where offsets.size == times.size

// The changes that a run stands for.
pub spec fn Rules.changes(self, run: Run, start: Value) -> [Entry] {
  opaque

  claim result.size == max(run.count, 0)
  claim every index, change in result { change == @change(run, start, index) }

  range_list(0, run.count).map(index => @change(run, start, index))
}

spec fn Rules.change(self, run: Run, start: Value, index: Int) -> Entry {
  opaque
  if run.per_year < 1 { return Entry { at: start, offset: 0 } }
  row = run.row + index % run.per_year
  Entry { at: @clause_time(row, year_of(run, start, index)), offset: @offsets.value(row) }
}

spec fn year_of(run: Run, start: Value, index: Int) -> Int {
  require run.per_year > 0

  yearly.starting_year(start) + index / run.per_year
}

// The limits are a Year's, written out because this can't call `Year.of` (see `Parts.are_sound` in
// opening.stet).
spec fn Rules.clause_time(self, row: Int, year: Int) -> Int {
  opaque
  if -(1 << 31) <= year <= 1 << 31 { yearly.coded_time(@times.value(row), year) } else { 0 }
}

// Whether a run's clauses are in the table, and its years in the calendar.
pub spec fn Rules.can_read(self, run: Run, start: Value) -> Bool {
  run.per_year >= 1
    and run.count >= 1
    and 0 <= run.row <= @times.size - run.per_year
    and year_of(run, start, run.count - 1) <= 1 << 31
}

// Whether a run can be read, and its changes are in order from `start` to a time that's in range.
pub spec fn Rules.is_sound(self, run: Run, start: Value) -> Bool {
  changes = @changes(run, start)
  @can_read(run, start)
    and is_ordered(changes)
    and changes[0].at == start
    and changes[run.count - 1].at <= latest_change
}

pub fn put(edit out: List<u8>, clauses: [Clause]) {
  columns.put(edit out, clauses.map(clause => clause.time.code()))
  columns.put(edit out, clauses.map(clause => clause.offset))
}

// Finds the rules that start at `at`, and moves `at` past them.
pub fn read(bytes: [u8], edit at: Int) -> Rules? {
  from bytes

  claim if result is not none { 0 <= at <= bytes.size }
  claim never panics

  times = try columns.read(bytes, edit at)
  offsets = try columns.read(bytes, edit at)
  if offsets.size != times.size { return none }
  Rules { times, offsets }
}

// Returns the time of a run's last change, or none unless it starts with the given change, all of
// its offsets are allowed, and its changes are in order and in range.
pub fn Rules.checked_end(self, run: Run, start: Value, offset: Int, allowed: Allowed) -> Int? {
  spec changes = @changes(run, start)

  claim if result is some(end) {
    @is_sound(run, start) and changes[0].offset == offset and changes[run.count - 1].at == end
  }

  claim if result is not none { allowed.includes_all(changes) }

  claim never panics

  if run.per_year < 1 or run.count < 1 or run.row < 0 { return none }
  if run.row + run.per_year > @times.size { return none }
  if @change_time(run, start, 0) != start or @offsets.get(run.row) != offset { return none }
  for row in run.row..run.row + run.per_year {
    invariant every done in run.row..row { allowed.includes(@offsets.value(done)) }

    if not allowed.check_includes(@offsets.get(row)) { return none }
  }

  // Changes are in order for good if the first year's are too far apart to drift past each other,
  // or else if they're in order for one cycle of the calendar.
  is_spread_out = @check_are_apart(run, start, 1, 2 * max_drift)
  if not is_spread_out and not @check_are_apart(run, start, cycle_years, 0) { return none }

  end = try @change_time(run, start, run.count - 1)
  prove every index in 1..run.count { changes[index - 1].at < changes[index].at } by {
    if is_spread_out {
      stays_apart(self, run, start, index)
    } else {
      stays_in_order(self, run, start, index)
    }
  }

  prove every index in 0..run.count { allowed.includes(changes[index].offset) }

  end
}

// Whether each change of a run's first years is over `gap` seconds before the next.
spec fn Rules.are_apart(self, run: Run, start: Value, years: Int, gap: Int) -> Bool {
  every index in 1..min(run.count, years * run.per_year + 1) {
    @change(run, start, index - 1).at + gap < @change(run, start, index).at
  }
}

fn Rules.check_are_apart(self, run: Run, start: Value, years: Int, gap: Size) -> Bool {
  proved require run.per_year >= 1, 0 <= run.row <= @times.size - run.per_year
  proved require 1 <= years <= cycle_years, @change(run, start, 0).at == start

  claim if result { @are_apart(run, start, years, gap) }
  claim never panics

  var previous = start
  for index in 1..min(run.count, years * run.per_year + 1) {
    invariant previous == @change(run, start, index - 1).at

    time = @change_time(run, start, index) else return false
    if time - gap <= previous { return false }
    previous = time
  }

  true
}

fn Rules.change_time(self, run: Run, start: Value, index: Int) -> Value? {
  proved require run.per_year >= 1, 0 <= run.row <= @times.size - run.per_year, 0 <= index < 1 << 62
  spec is_in_calendar = year_of(run, start, index) <= 1 << 31
  spec time = @change(run, start, index).at

  claim (result is not none) == (is_in_calendar and earliest_change <= time <= latest_change)
  claim if result is some(found) { found == time }
  claim never panics

  year = try Year.of(yearly.year_near(start) + index / run.per_year)
  Value.of(Yearly.from_code(@times.get(run.row + index % run.per_year)).in_year(year))
}

// Returns the time and the offset of a checked run's last change.
pub fn Rules.last_change(self, run: Run, start: Value) -> (Int, Int) {
  proved require @is_sound(run, start)
  spec last = @changes(run, start)[run.count - 1]

  claim result.0 == last.at and result.1 == last.offset
  claim never panics

  time = @change_time(run, start, run.count - 1) else panic("a checked run ends in range")
  (time, @offsets.get(run.row + (run.count - 1) % run.per_year))
}

// Whether a checked run's last changes are a tail's. Its clauses settle that for every year.
pub fn Rules.check_ends_with(self, run: Run, start: Value, tail: Tail) -> Bool {
  proved require @can_read(run, start)

  claim if result { ends_with(@changes(run, start), tail) }

  first = Turn.of(tail.end - run.count) else return false
  year = yearly.year_near(start)
  if run.per_year != 2 or first > tail.start { return false }
  if not @matches_turn(run.row, year, tail, first) { return false }
  if not @matches_turn(run.row + 1, year, tail, first + 1) { return false }
  prove every index, change in @changes(run, start) { change == tail.change(first + index) } by {
    makes_turn(self, run, start, tail, first, index)
  }

  true
}

// Whether a clause, from some year on, is the same as every other turn from `turn` on.
fn Rules.matches_turn(self, row: Int, year: Year, tail: Tail, turn: Turn) -> Bool {
  require 0 <= row < @times.size

  (stored, wanted) = (Yearly.from_code(@times.get(row)), tail.turns.yearly(turn))
  stored == Yearly { ..wanted, years_on: stored.years_on }
    and year + stored.years_on == turn.floor_div(2) + wanted.years_on
    and @offsets.get(row) == tail.offset(turn)
}

// Returns the period that holds a time, as if the run's last change were the zone's last.
pub inline fn Rules.period_at(self, run: Run, start: Value, time: Int) -> Period {
  proved require @is_sound(run, start), start <= time <= latest_change
  spec changes = @changes(run, start)

  claim is_period_at(result, 0, changes, time)
  claim never panics

  // Skip to a year whose first change can't be later than the time, and walk on from there.
  var years = max(time - start - max_drift, 0) / mean_year
  if years * run.per_year >= run.count { years = (run.count - 1) / run.per_year }

  var year = yearly.year_near(start) + years, row = run.row
  proof listing.splits_at(changes, time)
  proof skips_no_change(self, run, start, time, years)
  for index in years * run.per_year + 1..run.count {
    spec years_in = year - yearly.year_near(start)

    invariant years_in >= 0 and run.row <= row < run.row + run.per_year
    invariant index - 1 == years_in * run.per_year + row - run.row
    invariant changes[index - 1].at <= time and changes[index - 1].offset == @offsets.value(row)

    is_last_clause = row + 1 == run.row + run.per_year
    next_row = if is_last_clause { run.row } else { row + 1 }
    year += Int(is_last_clause)
    proof is_clause(self, run, start, year - yearly.year_near(start), next_row - run.row)
    end = Yearly.from_code(@times.get(next_row)).in_year(year)
    prove end == changes[index].at
    if end > time {
      return Period { offset: @offsets.get(row), end, next_offset: @offsets.get(next_row) }
    }

    row = next_row
  }

  Period.endless(@offsets.get(row))
}
