// A column is a list of numbers that all take the same few bits, so any one can be read with a
// single load:
//
//   LEB128     how many numbers there are
//   LEB128     the smallest of them, zigzag encoded
//   1 byte     the width in bits, from 0 to 56
//   the rest   each number less the smallest, lowest bit first, padded with zeros to a whole byte
import leb128

// A number that starts anywhere in a byte still ends within a 64-bit load.
const max_width = 56

pub type Value = Int where -(1 << 55) <= it < 1 << 55
type Width = Int where 0 <= it <= max_width

// The bytes go on past the column's end, so that its last number can be loaded like any other.
pub type Column { bytes: [u8], pub readonly size: Size, smallest: Value, width: Width, mask: u64 }
  where mask < 1 << max_width

pub fn put(edit out: List<u8>, values: [Int]) {
  require values.all(value => -(1 << 55) <= value < 1 << 55)

  smallest = values.min() else 0
  width = u64((values.max() else 0) - smallest).bit_width()
  leb128.put(edit out, u64(values.size))
  leb128.put_zigzag(edit out, smallest)
  out.push(u8(width))

  var pending = u64(0), pending_bits = 0
  for value in values {
    pending |= u64(value - smallest) << pending_bits
    pending_bits += width
    while pending_bits >= 8 {
      out.push(u8.wrap(pending))
      pending >>= 8
      pending_bits -= 8
    }
  }

  if pending_bits > 0 { out.push(u8(pending)) }
}

// Finds the column that starts at `at`, and moves `at` past it. Returns none unless it's all there,
// with eight more bytes after it.
pub fn read(bytes: [u8], edit at: Int) -> Column? {
  from bytes

  size = try Size.of(try leb128.read(bytes, edit at))
  smallest = try Value.of(leb128.from_zigzag(try leb128.read(bytes, edit at)))
  width = try Width.of(try bytes.get(at))
  start = at + 1
  at = start + (size * width + 7) / 8
  padded = try bytes.slice(start, at + 8)
  Column { bytes: padded, size, smallest, width, mask: (u64(1) << width) - 1 }
}

pub inline fn Column.get(self, row: Int) -> Int {
  require 0 <= row < @size

  bit = row * @width
  @smallest + Int((@bytes.load_le64(bit >> 3) >> (bit & 7)) & @mask)
}

// Whether every number is the position of one of `count` things.
pub fn Column.holds_indexes(self, count: Int) -> Bool {
  for row in 0..@size {
    if not (0 <= @get(row) < count) { return false }
  }

  true
}

// Whether the numbers cut 0..`total` into `count` ranges, each from one row's number to the next's.
pub fn Column.holds_bounds(self, count: Int, total: Int) -> Bool {
  if @size != count + 1 or @get(0) != 0 or @get(count) != total { return false }
  for row in 0..count {
    if @get(row) > @get(row + 1) { return false }
  }

  true
}

// Returns the last row of start..end whose number is at most `limit`. Those rows have to be sorted,
// and the first of them has to qualify.
pub inline fn Column.find_last_up_to(self, start: Int, end: Int, limit: Int) -> Int {
  require 0 <= start < end <= @size

  // The number of passes doesn't depend on the comparisons, so they needn't be branches.
  var row = start, left = end - start
  while left > 1 {
    half = left >> 1
    row += half & -Int(@get(row + half) <= limit)
    left -= half
  }

  row
}
