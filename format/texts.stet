// A list of texts is a column of positions, with one more than there are texts, and then their
// UTF-8. Each text runs from its position to the next.
import ./columns { Column }

pub type Texts { bounds: Column, text: Str }

pub fn put(edit out: List<u8>, texts: [Text]) {
  var bounds: List<Int> = [0], end = 0
  for text in texts {
    end += text.size
    bounds.push(end)
  }

  columns.put(edit out, bounds)
  for text in texts { out.extend(text) }
}

// Finds the list that starts at `at`, and moves `at` past it. Returns none unless every text in it
// can be read.
pub fn read(bytes: [u8], edit at: Int) -> Texts? {
  from bytes

  bounds = try columns.read(bytes, edit at)

  // Empty texts take no room, so a few bytes could otherwise keep the loop below busy for years. A
  // real table's names all differ, so it has more bytes than names.
  if bounds.size == 0 or bounds.size > bytes.size { return none }
  end = at + bounds.get(bounds.size - 1)
  text = try (try bytes.slice(at, end)).utf8()
  for row in 1..bounds.size { _ = try text.slice(bounds.get(row - 1), bounds.get(row)) }
  at = end
  Texts { bounds, text }
}

pub fn Texts.count(self) -> Int { @bounds.size - 1 }

pub inline fn Texts.get(self, row: Int) -> Str { @text[@bounds.get(row)..@bounds.get(row + 1)] }

// Whether each text of start..end comes after the one before it.
pub fn Texts.is_sorted(self, start: Int, end: Int) -> Bool {
  for row in start + 1..end {
    if @get(row - 1) >= @get(row) { return false }
  }

  true
}

// Returns the row of start..end that holds a text. Those rows have to be sorted.
pub fn Texts.find(self, start: Int, end: Int, wanted: Str) -> Int? {
  var low = start, high = end
  while low < high {
    middle = low + (high - low) / 2
    if @get(middle) < wanted { low = middle + 1 } else { high = middle }
  }

  if low < end and @get(low) == wanted { low } else { none }
}
