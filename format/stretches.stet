// A history is cut into stretches. Each gives its first change in full, so that a query can find it
// by a binary search, and points to a body that gives the rest. The body is a short list of steps.
import leb128
import ./columns { Column }
import ./steps { Cursor }

// The low bits of a stretch's body hold its size. This also bounds the work of a query.
const size_bits = 5
pub const max_body_size = (1 << size_bits) - 1

// The end of the period that follows a zone's last change.
pub const forever = Int.max_value()

// The number of the offset that's in force, the time at which it ends, and the one that follows.
pub data Period { offset: Int, end: Int, next_offset: Int }

pub type Body = listed(Listed)

// `size` steps, from the byte at `position`. A first step that goes back goes to `previous_offset`.
pub data Listed { position: Int, size: Int, previous_offset: Int }

pub data Stretch { start: Int, offset: Int, body: Body }

pub type Stretches {
  starts: Column,
  offsets: Column,
  bodies: Column,
  extras: Column,
  step_bytes: [u8],
}

pub fn put(edit out: List<u8>, rows: [Stretch], step_bytes: [u8]) {
  var bodies = List<Int>(), extras = List<Int>()
  for row in rows {
    :listed(list) = row.body
    bodies.push(list.position << size_bits | list.size)
    extras.push(list.previous_offset)
  }

  columns.put(edit out, rows.map(row => row.start))
  columns.put(edit out, rows.map(row => row.offset))
  columns.put(edit out, bodies)
  columns.put(edit out, extras)
  leb128.put(edit out, u64(step_bytes.size))
  out.extend(step_bytes)
  out.grow_by(steps.reach, 0)
}

// Finds the stretches that start at `at`, and moves `at` past them.
pub fn read(bytes: [u8], edit at: Int) -> Stretches? {
  from bytes

  starts = try columns.read(bytes, edit at)
  offsets = try columns.read(bytes, edit at)
  bodies = try columns.read(bytes, edit at)
  extras = try columns.read(bytes, edit at)
  size = try Size.of(try leb128.read(bytes, edit at))
  step_bytes = try bytes.slice(at, at + size + steps.reach)
  at += step_bytes.size
  Stretches { starts, offsets, bodies, extras, step_bytes }
}

inline fn Stretches.get(self, row: Int) -> Stretch {
  body = @bodies.get(row)
  position = body >> size_bits
  size = body & max_body_size
  Stretch {
    start: @starts.get(row),
    offset: @offsets.get(row),
    body: :listed(Listed { position, size, previous_offset: @extras.get(row) }),
  }
}

// Returns the period that holds a time, in the history whose stretches are first..end.
pub inline fn Stretches.period_at(self, first: Int, end: Int, initial: Int, time: Int) -> Period {
  if first == end or time < @starts.get(first) { return @period_before(first, end, initial) }

  row = @starts.find_last_up_to(first, end, time)
  stretch = @get(row)
  :listed(list) = stretch.body
  var cursor = list.cursor(stretch)
  for _ in 0..list.size {
    next = cursor.after_step(@step_bytes)
    if next.time > time {
      return Period { offset: cursor.offset, end: next.time, next_offset: next.offset }
    }

    cursor = next
  }

  @period_before(row + 1, end, cursor.offset)
}

// Returns the period that ends where a stretch starts, if the history has that stretch.
inline fn Stretches.period_before(self, row: Int, end: Int, offset: Int) -> Period {
  if row == end { return Period { offset, end: forever, next_offset: offset } }
  Period { offset, end: @starts.get(row), next_offset: @offsets.get(row) }
}

inline fn Listed.cursor(self, stretch: Stretch) -> Cursor {
  Cursor {
    time: stretch.start,
    offset: stretch.offset,
    previous_offset: @previous_offset,
    position: @position,
  }
}
