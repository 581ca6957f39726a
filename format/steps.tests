type Gap = Int where 0 < it < 1 << 56
type Number = Int where 0 <= it < 1 << 56

const start = Cursor { time: -5, offset: 1, previous_offset: 2, position: 0 }

fn encoded(gap: Int, offset: Int?) -> List<u8> {
  var out = List<u8>()
  put(edit out, gap, offset)
  out
}

fn expect_round_trip(gap: Int, offset: Int?) {
  step = encoded(gap, offset)
  bytes = step + List.filled(reach, u8(255))
  expect start.checked_step(bytes)
    == Cursor { time: gap - 5, offset: offset else 2, previous_offset: 1, position: step.size }
}

test "the format, worked by hand" {
  expect encoded(3600, none) == [4, 0]
  expect encoded(3600, 0) == [0b001_001_1_1, 2, 0]
  expect encoded(257, none) == [0b000_010_0_1, 1, 1]
}

test "a step reads back" (gap: Gap, offset: Number?) {
  expect_round_trip(gap, offset.map(number => Int(number)))
}

test "a step reads back at the edge of each size" {
  for bits in 1..=55 {
    for edge in [(1 << bits) - 1, 1 << bits] {
      expect_round_trip(edge, none)
      expect_round_trip(edge, edge)
      if bits <= 45 { expect_round_trip(edge * half_hour, none) }
    }
  }
}

test "any bytes that pass the check can be read" (noise: [u8; 16], time: Int) {
  cursor = Cursor { ..start, time }
  if cursor.checked_step(noise) is some(next) { expect next.time >= time }
}
