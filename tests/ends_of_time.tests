// The offset in force and the next change, at times beyond the limit on conversions.
import packedzones { Change, Offset, Table, earliest_change, latest_change }
import ./helpers { cest, cet, european, fall, packed, spring }

fn answers(bytes: [u8], time: Int) -> (Offset, Change?) {
  table = Table.open(bytes)
  zone = table.zone("Test/Zone") else panic("the zone is missing")
  (zone.offset_at(time), zone.next_change(time))
}

test "the start of time" {
  time = each(Int.min_value(), -(1 << 62) - 1)
  expect answers(packed(cet, [spring, fall]), time) == (cet, spring)
}

test "the end of time" {
  time = each((1 << 62) + 1, Int.max_value())
  expect answers(packed(cet, [spring, fall]), time) == (cet, none)
  expect answers(packed(cet, [spring, fall], european), time) == (cest, none)
}

test "changes at the first and last second allowed, and none at all" {
  initial = Offset { seconds: 0, abbreviation: "A" }
  first = Change { at: earliest_change, offset: Offset { seconds: 3600, abbreviation: "B" } }
  last = Change { at: latest_change, offset: Offset { seconds: 7200, abbreviation: "C" } }
  bytes = packed(initial, [first, last])
  expect answers(bytes, Int.min_value()) == (initial, first)
  expect answers(bytes, Int.max_value()) == (last.offset, none)
  expect answers(packed(initial, []), each(Int.min_value(), Int.max_value())) == (initial, none)
}
