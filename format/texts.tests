fn packed(texts: [Text]) -> List<u8> {
  var out = List<u8>()
  put(edit out, texts)
  out.grow_by(8, 0)
  out
}

fn is_readable(bytes: [u8]) -> Bool {
  var at = 0
  read(bytes, edit at) is not none
}

test "sorted texts read back, and can be found" (given: List<Text>, other: Text) {
  texts = Set.of(given).keys().sorted()
  bytes = packed(texts)
  var at = 0
  list = try read(bytes, edit at)
  expect at == bytes.size - 8 and list.size == texts.size
  for row, text in texts {
    expect list.get(row) == text and list.find(0, texts.size, text) == row
  }

  expect list.find(0, texts.size, other) == texts.find(other)
}

test "a search stays within its rows" {
  bytes = packed(["a", "b", "c", "d"])
  var at = 0
  list = try read(bytes, edit at)
  expect ["a", "b", "c", "d"].all(text => (list.find(1, 3, text) is none) == (text is "a" | "d"))
}

fn forged(bounds: [Int], text: [u8]) -> List<u8> {
  var out = List<u8>()
  columns.put(edit out, bounds)
  out + text + List.filled(8, u8(0))
}

test "positions that don't mark out whole characters are refused" {
  expect is_readable(forged([0, 2, 3], "éa"))
  expect not is_readable(forged([0, 1, 3], "éa"))
  expect not is_readable(forged([0, 3, 2], "abc"))
  expect not is_readable(forged([0, 99], "abc"))
  expect not is_readable(forged([0, 1], [0xff]))
  expect not is_readable(forged([], ""))
}

test "more texts than bytes are refused" {
  expect not is_readable(forged(List.filled(1000, 0), ""))
}
