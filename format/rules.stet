// A rule is the changes that come around every year, as neighboring rows of two columns. It has no
// years of its own, so any zones that have followed it can share it.
import ./columns { Column, Value }
import ./period { Period }
import ./yearly { Year, Yearly, cycle_years, max_drift, mean_year }

// One of the changes that a rule makes every year.
pub data Clause { time: Yearly, offset: Int }

// `count` changes that follow the rule of `per_year` clauses that starts at `row`. The first of
// them is that row's, in the year in which the run starts.
pub data Run { row: Int, per_year: Int, count: Int }

pub type Rules { times: Column, offsets: Column }

pub fn put(edit out: List<u8>, clauses: [Clause]) {
  columns.put(edit out, clauses.map(clause => clause.time.code()))
  columns.put(edit out, clauses.map(clause => clause.offset))
}

// Finds the rules that start at `at`, and moves `at` past them.
pub fn read(bytes: [u8], edit at: Int) -> Rules? {
  from bytes

  Rules { times: try columns.read(bytes, edit at), offsets: try columns.read(bytes, edit at) }
}

// Returns the time of a run's last change, or none unless it starts with the given change, all of
// its offsets are allowed, and its changes are in order and in range.
pub fn Rules.checked_end(
  self,
  run: Run,
  start: Value,
  offset: Int,
  allows: fn(Int) -> Bool,
) -> Int? {
  if run.per_year < 1 or run.count < 1 or run.row < 0 { return none }
  if run.row + run.per_year > min(@times.size, @offsets.size) { return none }
  if @change_time(run, start, 0) != start or @offsets.get(run.row) != offset { return none }
  for row in run.row..run.row + run.per_year {
    if not allows(@offsets.get(row)) { return none }
  }

  // Changes that are in order for one cycle of the calendar are in order for good.
  var previous: Int = start
  for index in 1..min(run.count, cycle_years * run.per_year + 1) {
    time = try @change_time(run, start, index)
    if time <= previous { return none }
    previous = time
  }

  @change_time(run, start, run.count - 1)
}

fn Rules.change_time(self, run: Run, start: Value, index: Int) -> Value? {
  year = try Year.of(yearly.year_near(start) + index / run.per_year)
  Value.of(Yearly.from_code(@times.get(run.row + index % run.per_year)).in_year(year))
}

// Returns the time and the offset of a checked run's last change.
pub fn Rules.last_change(self, run: Run, start: Value) -> (Int, Int) {
  time = @change_time(run, start, run.count - 1) else panic("a checked run ends in range")
  (time, @offsets.get(run.row + (run.count - 1) % run.per_year))
}

// Returns the period that holds a time, as if the run's last change were the zone's last.
pub inline fn Rules.period_at(self, run: Run, start: Int, time: Int) -> Period {
  // Skip to a year whose first change can't be later than the time, and walk on from there.
  var years = max(time - start - max_drift, 0) / mean_year
  if years * run.per_year >= run.count { years = (run.count - 1) / run.per_year }

  var year = yearly.year_near(start) + years, row = run.row
  for _ in years * run.per_year + 1..run.count {
    is_last_clause = row + 1 == run.row + run.per_year
    next_row = if is_last_clause { run.row } else { row + 1 }
    year += Int(is_last_clause)
    end = Yearly.from_code(@times.get(next_row)).in_year(year)
    if end > time {
      return Period { offset: @offsets.get(row), end, next_offset: @offsets.get(next_row) }
    }

    row = next_row
  }

  Period.endless(@offsets.get(row))
}
