// A history is cut into stretches. Each gives its first change in full, so that a query can find it
// by a binary search, and points to a body that gives the rest. The body is a short list of steps,
// or a rule.

part proofs/stretches

import leb128
import ./columns { Column, Value, is_value }
import ./limits { earliest_change, latest_change }
import ./listing { Entry, count_until, is_ordered, is_period_at }
import ./offsets { Allowed }
import ./period { Period, forever }
import ./rules { Clause, Rules, Run }
import ./steps { Cursor, State }
import ./tail { Tail, ends_with }
import ./yearly

// A body is stored as one number. Its low bits are how many steps or clauses it has, which also
// bounds the work of a query. Then comes a bit that's set for a rule, and then where it starts.
const size_bits = 5
const rule_bit = 1 << size_bits
pub const max_body_size = rule_bit - 1

pub type Body = listed(Listed) | run(Run)

// `size` steps, from the byte at `position`. A first step that goes back goes to `previous_offset`.
pub data Listed { position: Int, size: Int, previous_offset: Int }

// A tail's run has billions of changes, and that count would widen every row of its column. So
// it's stored as a negative number, which is how many changes short of this year the run stops.
const end_year = yearly.year_near(latest_change) + 3

pub data Stretch { start: Int, offset: Int, body: Body, is_tail: Bool = false }

// One history: its rows of stretches, its offset before them, and the last change that they give.
pub type Timeline {
  pub readonly first: Int,
  pub readonly end: Int,
  pub readonly initial: Int,
  last_change: Int,
  last_offset: Int,
}

pub type Stretches {
  pub readonly size: Size,
  starts: Column,
  offsets: Column,
  bodies: Column,
  extras: Column,  // A list's previous offset, or a run's count.
  rules: Rules,
  step_bytes: [u8],  // These end with `steps.reach` bytes of padding.
} where starts.size == size and offsets.size == size and bodies.size == size and extras.size == size

// The changes that the stretches first..end stand for.
pub spec fn Stretches.changes(self, first: Int, end: Int) -> [Entry] {
  opaque

  decreases end - first

  if end <= first { [] } else { @changes(first, end - 1) + @row_changes(end - 1) }
}

spec fn Stretches.row_changes(self, row: Int) -> [Entry] {
  opaque
  start = @starts.value(row)
  if not is_value(start) { return [] }
  match @body_of(row) {
    :listed(list) => @listed_changes(row, list)
    :run(run) => @rules.changes(run, start)
  }
}

// A row's body, as the format defines it. This can't call `decode_body` (see `Parts.are_sound` in
// opening.stet). The 64 and 32 are FORMAT.md's own, so a slip in `size_bits` can't change both.
spec fn Stretches.body_of(self, row: Int) -> Body {
  opaque

  claim if result is :listed(list) { 0 <= list.size <= max_body_size }

  (code, extra, start) = (@bodies.value(row), @extras.value(row), @starts.value(row))
  (place, size) = (code.floor_div(64), code.floor_mod(32))
  if code.floor_mod(64) < 32 {
    return :listed(Listed { position: place, size, previous_offset: extra })
  }

  years = if extra < 0 and is_value(start) { end_year - yearly.starting_year(start) } else { 0 }
  :run(Run { row: place, per_year: size, count: extra + size * years })
}

spec fn Stretches.listed_changes(self, row: Int, list: Listed) -> [Entry] {
  opaque

  claim result.size == max(list.size + 1, 0)
  claim every count, change in result { change == @state_after(row, list, count).entry() }

  range_list(0, list.size + 1).map(count => @state_after(row, list, count).entry())
}

spec fn Stretches.state_after(self, row: Int, list: Listed, count: Int) -> State {
  decreases count

  if count > 0 { return @state_after(row, list, count - 1).next(@step_bytes) }
  State {
    time: @starts.value(row),
    offset: @offsets.value(row),
    previous_offset: list.previous_offset,
    position: list.position,
  }
}

// Whether the stretches first..end can be read, and give changes that are in order and in range.
pub spec fn Stretches.are_sound(self, first: Int, end: Int) -> Bool {
  0 <= first <= end <= @size
    and is_ordered(@changes(first, end))
    and every row in first..end { @is_sound_row(row) }
}

spec fn Stretches.is_sound_row(self, row: Int) -> Bool {
  opaque
  changes = @row_changes(row)
  start = @starts.value(row)
  if not is_value(start) { return false }
  can_read = match @body_of(row) {
    :listed(list) => @can_step_through(row, list)
    :run(run) => @rules.is_sound(run, start)
  }

  can_read
    and changes.size > 0
    and changes[0] == Entry { at: start, offset: @offsets.value(row) }
    and changes[changes.size - 1].at <= latest_change
    and is_ordered(changes)
}

// Whether each of a list's steps can be read, and none of their bytes is padding.
spec fn Stretches.can_step_through(self, row: Int, list: Listed) -> Bool {
  every count in 0..list.size {
    @state_after(row, list, count).can_step(@step_bytes)
      and @state_after(row, list, count + 1).position <= @step_bytes.size - steps.reach
  }
}

// Whether a timeline is of sound stretches, and has their last change.
pub spec fn Stretches.has_timeline(self, timeline: Timeline) -> Bool {
  // -(1 << 63) is `Int.min_value()`, which this can't call (see `Parts.are_sound` in opening.stet).
  last = @changes(timeline.first, timeline.end).last()
    else Entry { at: -(1 << 63), offset: timeline.initial }

  @are_sound(timeline.first, timeline.end)
    and last.at <= latest_change
    and every change in @changes(timeline.first, timeline.end) { change.at >= earliest_change }
    and timeline.last_change == last.at
    and timeline.last_offset == last.offset
}

pub fn put(edit out: List<u8>, rows: [Stretch], clauses: [Clause], step_bytes: [u8]) {
  var bodies = List<Int>(), extras = List<Int>()
  for row in rows {
    (body, extra) = match row.body {
      :listed(list) => (list.position << (size_bits + 1) | list.size, list.previous_offset)
      :run(run) => (
        run.row << (size_bits + 1) | rule_bit | run.per_year,
        if row.is_tail { run.count - run.per_year * years_left(row.start) } else { run.count },
      )
    }

    bodies.push(body)
    extras.push(extra)
  }

  columns.put(edit out, rows.map(row => row.start))
  columns.put(edit out, rows.map(row => row.offset))
  columns.put(edit out, bodies)
  columns.put(edit out, extras)
  rules.put(edit out, clauses)
  leb128.put(edit out, u64(step_bytes.size))
  out.extend(step_bytes)
  out.grow_by(steps.reach, 0)
}

// Finds the stretches that start at `at`, and moves `at` past them. A history has to pass
// `check_are_sound` before it's queried.
pub fn read(bytes: [u8], edit at: Int) -> Stretches? {
  from bytes

  claim never panics

  starts = try columns.read(bytes, edit at)
  offsets = try columns.read(bytes, edit at)
  bodies = try columns.read(bytes, edit at)
  extras = try columns.read(bytes, edit at)
  if [offsets.size, bodies.size, extras.size].any(size => size != starts.size) { return none }
  Stretches {
    size: starts.size,
    starts,
    offsets,
    bodies,
    extras,
    rules: try rules.read(bytes, edit at),
    step_bytes: try read_step_bytes(bytes, edit at),
  }
}

fn read_step_bytes(bytes: [u8], edit at: Int) -> [u8]? {
  from bytes

  size = try Size.of(try leb128.read(bytes, edit at))
  start = at
  at += size + steps.reach
  bytes.slice(start, at)
}

// Whether the stretches first..end can be read, have only allowed offsets, and give changes that
// are in order and in range.
pub fn Stretches.check_are_sound(self, first: Int, end: Int, allowed: Allowed) -> Bool {
  require 0 <= first <= end <= @size

  claim if result {
    @are_sound(first, end) and allowed.includes_all(@changes(first, end))
  }

  claim never panics

  var previous_end = Int.min_value()
  for row in first..end {
    spec done = @changes(first, row)

    invariant @are_sound(first, row) and allowed.includes_all(done)
    invariant done.size == 0 or done[done.size - 1].at == previous_end

    if @starts.get(row) <= previous_end { return false }
    previous_end = @checked_end(row, allowed) else return false
  }

  true
}

// Returns the time of a stretch's last change, or none if it isn't sound.
fn Stretches.checked_end(self, row: Int, allowed: Allowed) -> Int? {
  require 0 <= row < @size
  spec changes = @row_changes(row)

  claim if result is some(end) {
    @is_sound_row(row) and allowed.includes_all(changes) and changes[changes.size - 1].at == end
  }

  claim never panics

  start = try Value.of(@starts.get(row))
  if not allowed.check_includes(@offsets.get(row)) { return none }
  match @body(row) {
    :listed(list) => @checked_list_end(row, list, allowed)
    :run(run) => @rules.checked_end(run, start, @offsets.get(row), allowed)
  }
}

fn Stretches.checked_list_end(self, row: Int, list: Listed, allowed: Allowed) -> Value? {
  proved require 0 <= row < @size, 0 <= list.size <= max_body_size
  proved require @starts.value(row) <= latest_change, allowed.includes(@offsets.value(row))
  spec changes = @listed_changes(row, list)

  claim if result is some(end) {
    @can_step_through(row, list)
      and is_ordered(changes)
      and allowed.includes_all(changes)
      and changes[list.size].at == end
  }

  claim never panics

  var cursor = @cursor(row, list)
  for count in 0..list.size {
    invariant cursor.state() == @state_after(row, list, count)
      and earliest_change <= cursor.time <= latest_change
    invariant every done in 1..count + 1 { changes[done - 1].at < changes[done].at }
    invariant every done in 0..count + 1 { allowed.includes(changes[done].offset) }

    next = try cursor.checked_step(@step_bytes)
    if next.position > @step_bytes.size - steps.reach { return none }
    if next.time <= cursor.time or Value.of(next.time) is none { return none }
    if not allowed.check_includes(next.offset) { return none }
    cursor = next
  }

  Value.of(cursor.time)
}

inline fn Stretches.body(self, row: Int) -> Body {
  proved require 0 <= row < @size

  claim result == @body_of(row)
  claim never panics

  decode_body(@bodies.get(row), @extras.get(row), @starts.get(row))
}

inline fn decode_body(code: Int, extra: Int, start: Int) -> Body {
  require code < 1 << 57, extra < 1 << 57

  (place, size) = (code >> (size_bits + 1), code & max_body_size)
  if code & rule_bit == 0 {
    :listed(Listed { position: place, size, previous_offset: extra })
  } else if extra < 0 and Value.of(start) is some(time) {
    :run(Run { row: place, per_year: size, count: size * years_left(time) + extra })
  } else {
    :run(Run { row: place, per_year: size, count: extra })
  }
}

inline fn years_left(start: Value) -> Int { end_year - yearly.year_near(start) }

// Returns the timeline of the stretches first..end.
pub fn Stretches.timeline(self, first: Int, end: Int, initial: Int) -> Timeline {
  proved require @are_sound(first, end)

  claim @has_timeline(result)
  claim result.first == first and result.end == end and result.initial == initial
  claim never panics

  if first == end {
    return Timeline { first, end, initial, last_change: Int.min_value(), last_offset: initial }
  }

  (last_change, last_offset) = @last_change(end - 1)
  Timeline { first, end, initial, last_change, last_offset }
}

// Returns the time and the offset of a stretch's last change.
fn Stretches.last_change(self, row: Int) -> (Int, Int) {
  proved require 0 <= row < @size, @is_sound_row(row)

  claim @row_changes(row).last() == Entry { at: result.0, offset: result.1 }
  claim never panics

  match @body(row) {
    :listed(list) => {
      var cursor = @cursor(row, list)
      for count in 0..list.size {
        invariant cursor.state() == @state_after(row, list, count)

        cursor = cursor.after_step(@step_bytes)
      }

      (cursor.time, cursor.offset)
    }
    :run(run) => @rules.last_change(run, @starts.get(row))
  }
}

// Whether a timeline's last changes are a tail's.
pub fn Stretches.check_ends_with(self, timeline: Timeline, tail: Tail) -> Bool {
  proved require @has_timeline(timeline)

  claim if result { ends_with(@changes(timeline.first, timeline.end), tail) }

  row = timeline.end - 1
  row >= timeline.first
    and @body(row) is :run(run)
    and @rules.check_ends_with(run, @starts.get(row), tail)
}

// Returns the period that holds a time.
pub inline fn Stretches.period_at(self, timeline: Timeline, time: Int) -> Period {
  proved require @has_timeline(timeline)
  spec changes = @changes(timeline.first, timeline.end)

  claim is_period_at(result, timeline.initial, changes, time)
  claim never panics

  proof listing.splits_at(changes, time)

  // Most queries are about the present, which is after the last change or in the last stretch.
  if time >= timeline.last_change { return Period.endless(timeline.last_offset) }
  (first, end) = (timeline.first, timeline.end)
  proof starts_are_sorted(self, first, end)
  proof spans_rows(self, first, end)
  var row = end - 1
  if time < @starts.get(row) {
    if time < @starts.get(first) { return @period_before(first, end, timeline.initial) }
    row = @starts.find_last_up_to(first, row, time)
  }

  period = @row_period_at(row, time)
  proof finds_period(self, timeline, row, time, period)
  if period.end == forever { @period_before(row + 1, end, period.offset) } else { period }
}

// Returns the period that holds a time, as if the stretch's last change were the zone's last.
inline fn Stretches.row_period_at(self, row: Int, time: Int) -> Period {
  proved require 0 <= row < @size, @is_sound_row(row), @starts.value(row) <= time <= latest_change

  claim is_period_at(result, 0, @row_changes(row), time)
  claim never panics

  match @body(row) {
    :listed(list) => @listed_period_at(row, list, time)
    :run(run) => @rules.period_at(run, @starts.get(row), time)
  }
}

// Returns the period that holds a time, as if the list's last change were the zone's last.
inline fn Stretches.listed_period_at(self, row: Int, list: Listed, time: Int) -> Period {
  spec changes = @listed_changes(row, list)
  proved require 0 <= row < @size, 0 <= list.size <= max_body_size, @starts.value(row) <= time
  proved require @can_step_through(row, list), is_ordered(changes)

  claim is_period_at(result, 0, changes, time)
  claim never panics

  proof listing.splits_at(changes, time)
  var cursor = @cursor(row, list)
  for count in 0..list.size {
    invariant cursor.state() == @state_after(row, list, count) and cursor.time <= time

    next = cursor.after_step(@step_bytes)
    if next.time > time {
      return Period { offset: cursor.offset, end: next.time, next_offset: next.offset }
    }

    cursor = next
  }

  Period.endless(cursor.offset)
}

// Returns the period that ends where a stretch starts, if the history has that stretch.
inline fn Stretches.period_before(self, row: Int, end: Int, offset: Int) -> Period {
  if row == end { return Period.endless(offset) }
  Period { offset, end: @starts.get(row), next_offset: @offsets.get(row) }
}

inline fn Stretches.cursor(self, row: Int, list: Listed) -> Cursor {
  Cursor {
    time: @starts.get(row),
    offset: @offsets.get(row),
    previous_offset: list.previous_offset,
    position: list.position,
  }
}
