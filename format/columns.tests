fn packed(values: [Int]) -> List<u8> {
  var out = List<u8>()
  put(edit out, values)
  out.grow_by(8, 0)
  out
}

fn unpacked(bytes: [u8]) -> List<Int>? {
  var at = 0
  column = try read(bytes, edit at)
  expect at == bytes.size - 8
  List.filled_by(column.size, row => column.get(row))
}

test "the format, worked by hand" {
  // Above the smallest, these are 6, 0 and 5, which take three bits each.
  expect packed([5, -1, 4])[..5] == [3, 1, 3, 0b01_000_110, 0b1]
  expect packed([7, 7, 7]).size == 3 + 8
}

test "a column gives back its numbers" (values: List<Value>) {
  numbers = values.map(value => Int(value))
  expect unpacked(packed(numbers)) == numbers
}

test "every width, at every position in a byte" {
  lowest = -(1 << 55)
  for width in 0..=max_width {
    numbers = List.filled_by(17, i => if i % 3 == 0 { lowest } else { lowest + (1 << width) - 1 })
    expect unpacked(packed(numbers)) == numbers
  }
}

test "a column that's cut short or too wide is refused" {
  bytes = packed([1, 1000, 1_000_000])
  for size in 0..bytes.size { expect unpacked(bytes[..size]) is none }
  expect unpacked([0, 0, 57, 0, 0, 0, 0, 0, 0, 0, 0]) is none
}

test "the search agrees with counting" (others: List<u8>, limit: u8) {
  numbers = [999, 0] + others.sorted().map(n => Int(n)) + [0]
  bytes = packed(numbers)
  var at = 0
  column = try read(bytes, edit at)
  expect column.find_last_up_to(1, numbers.size - 1, limit) == 1 + others.count(n => n <= limit)
}
