// A column is a list of numbers that all take the same few bits, so any one can be read with a
// single load:
//
//   LEB128     how many numbers there are
//   LEB128     the smallest of them, zigzag encoded
//   1 byte     the width in bits, from 0 to 56
//   the rest   each number less the smallest, lowest bit first, padded with zeros to a whole byte
import leb128
import cursor/low_bits { number_at }
import ./bits
import ./limits { earliest_change, latest_change }

// A number that starts anywhere in a byte still ends within a 64-bit load.
const max_width = 56

// The widest numbers that a column has to hold are the times of changes.
pub type Value = Int where earliest_change <= it <= latest_change
type Width = Int where 0 <= it <= max_width

// This stands in for `Value.of`, which the specs of a sound table can't call. The reason is at
// `Parts.are_sound`, in opening.stet.
pub spec fn is_value(number: Int) -> Bool { earliest_change <= number <= latest_change }

// The bytes go on past the column's end, so that its last number can be loaded like any other.
pub type Column { bytes: [u8], pub readonly size: Size, smallest: Value, width: Width, mask: u64 }
  where mask < 1 << max_width
  claim @mask == (1 << @width) - 1
  claim @bytes.size == (@size * @width + 7) / 8 + 8

// The number in a row, as the format defines it, one bit at a time.
pub spec fn Column.value(self, row: Int) -> Int {
  opaque

  claim earliest_change <= result < 1 << 57

  @smallest + number_at(@bytes, row * @width, @width)
}

pub spec fn Column.has_values(self, values: [Int]) -> Bool {
  @size == values.size and every row, value in values { @value(row) == value }
}

// The bytes before a column's numbers.
spec fn header(size: Size, smallest: Value, width: Width) -> [u8] {
  leb128.encoding(size) + leb128.encoding(Int(leb128.zigzag(smallest))) + [u8(width)]
}

// Whether bytes[start..end] is a column of these numbers.
pub spec fn is_written(bytes: [u8], start: Int, end: Int, values: [Int]) -> Bool {
  opaque
  any smallest: Value {
    any width: Width { is_written_with(bytes, start, end, values, smallest, width) }
  }
}

spec fn is_written_with(
  bytes: [u8],
  start: Int,
  end: Int,
  values: [Int],
  smallest: Value,
  width: Width,
) -> Bool {
  size = Size.of(values.size) else return false
  first = start + header(size, smallest, width).size
  0 <= start
    and end == first + (size * width + 7) / 8
    and end <= bytes.size
    and bytes[start..first] == header(size, smallest, width)
    and every row, value in values {
      number_at(bytes, 8 * first + row * width, width) == value - smallest
    }
}

// Appends a column. Each number has to be a Value.
pub fn put(edit out: List<u8>, values: [Int]) {
  claim out.starts_with(old out) and is_written(out, old out.size, out.size, values)

  smallest: Value = values.min() else 0
  largest: Value = values.max() else 0
  width = u64(largest - smallest).bit_width()
  leb128.put(edit out, u64(values.size))
  leb128.put_zigzag(edit out, smallest)
  out.push(u8(width))
  prove out == old out + header(values.size, smallest, width)
  bits.put(edit out, values.map(value => u64(value - smallest)), width)
}

// Finds the column that starts at `at`, and moves `at` past it. Returns none unless it's all there,
// with eight more bytes after it.
pub fn read(bytes: [u8], edit at: Int) -> Column? {
  from bytes

  claim if result is not none { 0 <= old at < at <= bytes.size }
  claim never panics

  // It reads back what was written.
  claim every values: List<Int> {
    every end in 0..=bytes.size - 8 {
      if is_written(bytes, old at, end, values) {
        at == end and result is some(column) and column.has_values(values)
      }
    }
  }

  size = try Size.of(try leb128.read(bytes, edit at))
  smallest = try Value.of(leb128.from_zigzag(try leb128.read(bytes, edit at)))
  width = try Width.of(try bytes.get(at))
  start = at + 1
  at = start + (size * width + 7) / 8
  padded = try bytes.slice(start, at + 8)
  prove every row in 0..size {
    number_at(padded, row * width, width) == number_at(bytes, 8 * start + row * width, width)
  } by {
    low_bits.slice_has_same_number(bytes, start, at + 8, row * width, width)
  }

  Column { bytes: padded, size, smallest, width, mask: (u64(1) << width) - 1 }
}

pub inline fn Column.get(self, row: Int) -> Int {
  require 0 <= row < @size

  claim result == @value(row)
  claim never panics

  bit = row * @width
  proof low_bits.shifted_load_matches(@bytes, bit)
  proof low_bits.field_is_number(@bytes.load_le64(bit >> 3) >> (bit & 7), @bytes, bit, 0, @width)
  @smallest + Int((@bytes.load_le64(bit >> 3) >> (bit & 7)) & @mask)
}

// Whether every number is the position of one of `count` things.
pub spec fn Column.has_indexes(self, count: Int) -> Bool {
  every row in 0..@size { 0 <= @value(row) < count }
}

pub fn Column.check_has_indexes(self, count: Int) -> Bool {
  claim result == @has_indexes(count)
  claim never panics

  for row in 0..@size {
    if not (0 <= @get(row) < count) { return false }
  }

  true
}

// Whether the numbers cut 0..`total` into `count` ranges, each from one row's number to the next's.
pub spec fn Column.has_bounds(self, count: Int, total: Int) -> Bool {
  @size == count + 1
    and @value(0) == 0
    and @value(count) == total
    and every row in 0..count { 0 <= @value(row) <= @value(row + 1) <= total }
}

pub fn Column.check_has_bounds(self, count: Size, total: Int) -> Bool {
  claim result == @has_bounds(count, total)
  claim never panics

  if @size != count + 1 or @get(0) != 0 or @get(count) != total { return false }
  for row in 0..count {
    if not (0 <= @get(row) <= @get(row + 1) <= total) { return false }
  }

  true
}

// Returns a row's range, in a column of bounds.
pub inline fn Column.range(self, row: Int) -> (Int, Int) { (@get(row), @get(row + 1)) }

pub spec fn Column.is_sorted(self, start: Int, end: Int) -> Bool {
  every later in start..end {
    every row in start..later { @value(row) <= @value(later) }
  }
}

// Returns the last row of start..end whose number is at most `limit`. Those rows have to be sorted,
// and the first of them has to qualify.
pub inline fn Column.find_last_up_to(self, start: Int, end: Int, limit: Int) -> Int {
  require 0 <= start < end <= @size

  claim start <= result < end
  claim if @value(start) <= limit { @value(result) <= limit }
  claim if @is_sorted(start, end) and result + 1 < end { limit < @value(result + 1) }
  claim never panics

  // The number of passes doesn't depend on the comparisons, so they needn't be branches.
  var row = start, left = end - start
  while left > 1 {
    invariant start <= row and 1 <= left and row + left <= end
    invariant if @is_sorted(start, end) and row + left < end { limit < @value(row + left) }

    half = left >> 1
    row += half & -Int(@get(row + half) <= limit)
    left -= half
  }

  row
}

// What's appended later leaves a column as it was.
pub proof fn stays_written(bytes: [u8], more: [u8], start: Int, end: Int, values: [Int]) {
  require is_written(bytes, start, end, values)
  claim is_written(bytes + more, start, end, values)

  prove every smallest: Value {
    every width: Width {
      if is_written_with(bytes, start, end, values, smallest, width) {
        is_written_with(bytes + more, start, end, values, smallest, width)
      }
    }
  }
}
