// A list of texts is a column of positions, with one more than there are texts, and then their
// UTF-8. Each text runs from its position to the next.
import ./columns { Column }

pub type Texts { bounds: Column, text: Str, pub readonly size: Size } where bounds.size == size + 1
  claim every row in 0..@size {
    start = @bounds.value(row)
    end = @bounds.value(row + 1)
    0 <= start <= end <= @text.size and @text.is_boundary(start) and @text.is_boundary(end)
  }

// The text in a row.
pub spec fn Texts.value(self, row: Int) -> [u8] {
  opaque
  if 0 <= row < @size { @text.bytes[@bounds.value(row)..@bounds.value(row + 1)] } else { [] }
}

pub fn put(edit out: List<u8>, texts: [Text]) {
  var bounds: List<Int> = [0], end = 0
  for text in texts {
    end += text.size
    bounds.push(end)
  }

  columns.put(edit out, bounds)
  for text in texts { out.extend(text) }
}

// Finds the list that starts at `at`, and moves `at` past it. Returns none unless every text in it
// can be read.
pub fn read(bytes: [u8], edit at: Int) -> Texts? {
  from bytes

  claim if result is some(texts) { 0 <= at <= bytes.size and texts.size < bytes.size }
  claim never panics

  bounds = try columns.read(bytes, edit at)

  // Empty texts take no room, so a few bytes could otherwise keep the loop below busy for years. A
  // real table's names all differ, so it has more bytes than names.
  if bounds.size == 0 or bounds.size > bytes.size { return none }
  end = at + bounds.get(bounds.size - 1)
  text = try (try bytes.slice(at, end)).utf8()
  for row in 1..bounds.size { _ = try text.slice(bounds.get(row - 1), bounds.get(row)) }
  at = end
  Texts { bounds, text, size: bounds.size - 1 }
}

// Returns the size of all the texts together.
pub fn Texts.total_bytes(self) -> Size {
  claim every row: Int { @value(row).size <= result }

  @text.size
}

pub inline fn Texts.get(self, row: Int) -> Str {
  require 0 <= row < @size

  claim result.bytes == @value(row)
  claim never panics

  @text[@bounds.get(row)..@bounds.get(row + 1)]
}

pub spec fn Texts.ascends(self, start: Int, end: Int) -> Bool {
  every row in start + 1..end { @value(row - 1) < @value(row) }
}

// Whether each text of start..end comes after the one before it.
pub fn Texts.check_ascends(self, start: Int, end: Int) -> Bool {
  require 0 <= start <= end <= @size

  claim result == @ascends(start, end)
  claim never panics

  for row in start + 1..end {
    if @get(row - 1) >= @get(row) { return false }
  }

  true
}

// Returns the row of start..end that holds a text. Those rows have to be sorted.
pub fn Texts.find(self, start: Int, end: Int, wanted: Str) -> Int? {
  require 0 <= start <= end <= @size

  claim if result is some(row) { start <= row < end and @value(row) == wanted.bytes }
  claim if @ascends(start, end) and result is none {
    every row in start..end { @value(row) != wanted.bytes }
  }

  claim never panics

  proof if @ascends(start, end) { all_ascend(self, start, end) }
  var low = start, high = end
  while low < high {
    invariant start <= low <= high <= end
    invariant if @ascends(start, end) {
      every row in start..low { @value(row) < wanted.bytes }
    }

    invariant if high < end { not (@value(high) < wanted.bytes) }

    middle = low + (high - low) / 2
    if @get(middle) < wanted { low = middle + 1 } else { high = middle }
  }

  if low < end and @get(low) == wanted { low } else { none }
}

pub proof fn all_ascend(texts: Texts, start: Int, end: Int) {
  require texts.ascends(start, end)
  decreases end - start

  claim every later in start..end {
    every row in start..later { texts.value(row) < texts.value(later) }
  }

  if start < end { all_ascend(texts, start, end - 1) }
}
