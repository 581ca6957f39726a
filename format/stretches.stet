// A history is cut into stretches. Each gives its first change in full, so that a query can find it
// by a binary search, and points to a body that gives the rest. The body is a short list of steps,
// or a rule.
import leb128
import ./columns { Column, Value }
import ./offsets { Allowed }
import ./period { Period, forever }
import ./rules { Clause, Rules, Run }
import ./steps { Cursor }

// A body is stored as one number. Its low bits are how many steps or clauses it has, which also
// bounds the work of a query. Then comes a bit that's set for a rule, and then where it starts.
const size_bits = 5
const rule_bit = 1 << size_bits
pub const max_body_size = rule_bit - 1

pub type Body = listed(Listed) | run(Run)

// `size` steps, from the byte at `position`. A first step that goes back goes to `previous_offset`.
pub data Listed { position: Int, size: Int, previous_offset: Int }

pub data Stretch { start: Int, offset: Int, body: Body }

// One history: its rows of stretches, its offset before them, and the last change that they give.
pub type Timeline { first: Int, end: Int, initial: Int, last_change: Int, last_offset: Int }

pub type Stretches {
  starts: Column,
  offsets: Column,
  bodies: Column,
  extras: Column,  // A list's previous offset, or a run's count.
  rules: Rules,
  step_bytes: [u8],
}

pub fn put(edit out: List<u8>, rows: [Stretch], clauses: [Clause], step_bytes: [u8]) {
  var bodies = List<Int>(), extras = List<Int>()
  for row in rows {
    (body, extra) = match row.body {
      :listed(list) => (list.position << (size_bits + 1) | list.size, list.previous_offset)
      :run(run) => (run.row << (size_bits + 1) | rule_bit | run.per_year, run.count)
    }

    bodies.push(body)
    extras.push(extra)
  }

  columns.put(edit out, rows.map(row => row.start))
  columns.put(edit out, rows.map(row => row.offset))
  columns.put(edit out, bodies)
  columns.put(edit out, extras)
  rules.put(edit out, clauses)
  leb128.put(edit out, u64(step_bytes.size))
  out.extend(step_bytes)
  out.grow_by(steps.reach, 0)
}

// Finds the stretches that start at `at`, and moves `at` past them. A history has to pass
// `is_sound` before it's queried.
pub fn read(bytes: [u8], edit at: Int) -> Stretches? {
  from bytes

  stretches = Stretches {
    starts: try columns.read(bytes, edit at),
    offsets: try columns.read(bytes, edit at),
    bodies: try columns.read(bytes, edit at),
    extras: try columns.read(bytes, edit at),
    rules: try rules.read(bytes, edit at),
    step_bytes: try read_step_bytes(bytes, edit at),
  }

  sizes = [stretches.offsets.size, stretches.bodies.size, stretches.extras.size]
  if sizes.all(size => size == stretches.count()) { stretches } else { none }
}

fn read_step_bytes(bytes: [u8], edit at: Int) -> [u8]? {
  from bytes

  size = try Size.of(try leb128.read(bytes, edit at))
  start = at
  at += size + steps.reach
  bytes.slice(start, at)
}

pub fn Stretches.count(self) -> Size { @starts.size }

// Whether the stretches first..end can be read, have only allowed offsets, and give changes that
// are in order and in range.
pub fn Stretches.is_sound(self, first: Int, end: Int, allowed: Allowed) -> Bool {
  var previous_end = Int.min_value()
  for row in first..end {
    start = Value.of(@starts.get(row)) else return false
    if start <= previous_end or not allowed.has(@offsets.get(row)) { return false }
    last_time = match @body(row) {
      :listed(list) => @checked_end(row, list, allowed)
      :run(run) => @rules.checked_end(run, start, @offsets.get(row), allowed)
    }

    previous_end = last_time else return false
  }

  true
}

// Returns the time of a list's last change, or none if it isn't sound.
fn Stretches.checked_end(self, row: Int, list: Listed, allowed: Allowed) -> Int? {
  var cursor = @cursor(row, list)
  for _ in 0..list.size {
    if not cursor.can_step(@step_bytes) { return none }
    next = cursor.after_step(@step_bytes)
    if next.time <= cursor.time or Value.of(next.time) is none { return none }
    if not allowed.has(next.offset) { return none }
    cursor = next
  }

  cursor.time
}

inline fn Stretches.body(self, row: Int) -> Body {
  code = @bodies.get(row)
  (place, size, extra) = (code >> (size_bits + 1), code & max_body_size, @extras.get(row))
  if code & rule_bit == 0 {
    :listed(Listed { position: place, size, previous_offset: extra })
  } else {
    :run(Run { row: place, per_year: size, count: extra })
  }
}

// Returns the timeline of the stretches first..end, which have to be sound.
pub fn Stretches.timeline(self, first: Int, end: Int, initial: Int) -> Timeline {
  if first == end {
    return Timeline { first, end, initial, last_change: Int.min_value(), last_offset: initial }
  }

  (last_change, last_offset) = match @body(end - 1) {
    :listed(list) => {
      var cursor = @cursor(end - 1, list)
      for _ in 0..list.size { cursor = cursor.after_step(@step_bytes) }
      (cursor.time, cursor.offset)
    }
    :run(run) => @rules.last_change(run, @starts.get(end - 1))
  }

  Timeline { first, end, initial, last_change, last_offset }
}

// Returns the period that holds a time.
pub inline fn Stretches.period_at(self, timeline: Timeline, time: Int) -> Period {
  // Most queries are about the present, which is after the last change or in the last stretch.
  if time >= timeline.last_change { return Period.endless(timeline.last_offset) }
  (first, end) = (timeline.first, timeline.end)
  var row = end - 1
  if time < @starts.get(row) {
    if time < @starts.get(first) { return @period_before(first, end, timeline.initial) }
    row = @starts.find_last_up_to(first, row, time)
  }

  period = match @body(row) {
    :listed(list) => @listed_period_at(row, list, time)
    :run(run) => @rules.period_at(run, @starts.get(row), time)
  }

  if period.end == forever { @period_before(row + 1, end, period.offset) } else { period }
}

// Returns the period that holds a time, as if the list's last change were the zone's last.
inline fn Stretches.listed_period_at(self, row: Int, list: Listed, time: Int) -> Period {
  var cursor = @cursor(row, list)
  for _ in 0..list.size {
    next = cursor.after_step(@step_bytes)
    if next.time > time {
      return Period { offset: cursor.offset, end: next.time, next_offset: next.offset }
    }

    cursor = next
  }

  Period.endless(cursor.offset)
}

// Returns the period that ends where a stretch starts, if the history has that stretch.
inline fn Stretches.period_before(self, row: Int, end: Int, offset: Int) -> Period {
  if row == end { return Period.endless(offset) }
  Period { offset, end: @starts.get(row), next_offset: @offsets.get(row) }
}

inline fn Stretches.cursor(self, row: Int, list: Listed) -> Cursor {
  Cursor {
    time: @starts.get(row),
    offset: @offsets.get(row),
    previous_offset: list.previous_offset,
    position: list.position,
  }
}
