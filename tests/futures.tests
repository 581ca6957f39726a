// Worked cases of zones that state their futures.
import packedzones { Builder, Change, InvalidFuture, InvalidZone, Offset, Table }
import ./helpers { cest, cet, european, fall, packed, spring }

const start_of_2028 = 1_830_297_600

fn standard(abbreviation: Str, seconds: i32) -> Offset { Offset { seconds, abbreviation } }

fn daylight(abbreviation: Str, seconds: i32) -> Offset {
  Offset { seconds, is_dst: true, abbreviation }
}

// The zone lists just the first of the expected changes.
fn expect_changes(initial: Offset, future: Str, expected: [(Int, Offset)]) {
  changes = expected.map(((at, offset)) => Change { at, offset })
  bytes = packed(initial, changes[..1], future)
  table = Table.open(bytes)
  zone = table.zone("Test/Zone") else panic("the zone is missing")
  var after = 0
  for change in changes {
    expect zone.next_change(after) == change
    after = change.at
  }
}

test "a future carries on from the last listed change" {
  expect_changes(cet, european, [(spring.at, cest), (fall.at, cet), (1_837_645_200, cest)])
  bytes = packed(cet, [spring], european)
  table = Table.open(bytes)
  july_2026 = 1_784_000_000
  expect (try table.zone("Test/Zone")).offset_at(july_2026) == cet
}

test "empty text is no future" {
  var builder = Builder.new()
  builder.add("Test/Zone", cet, [spring])
  bytes = packed(cet, [spring], "")
  table = Table.open(bytes)
  expect bytes == builder.build() and (try table.zone("Test/Zone")).next_change(spring.at) is none
}

test "a future goes on up to the latest time that a change may have" {
  bytes = packed(cet, [spring], european)
  table = Table.open(bytes)
  zone = try table.zone("Test/Zone")
  expect zone.to_universal(4_109_884_200) == :skipped(4_109_878_800)
  expect zone.to_universal(4_128_633_000) == :twice(4_128_625_800, 4_128_629_400)
  last = Change { at: 36_028_797_012_291_600, offset: cest }
  expect zone.next_change(last.at - 1) == last and zone.next_change(last.at) is none
  expect zone.offset_at(1 << 62) == cest
}

test "a history can end at either end of the range of times" {
  last = Change { at: 36_028_797_012_291_600, offset: cest }
  for at in [last.at, packedzones.latest_change] {
    changes = [Change { at, offset: cest }]
    expect packed(cest, changes, european) == packed(cest, changes, "")
  }

  expect_changes(cet, european, [(last.at - 1, cet), (last.at, cest)])

  // The range starts in a summer.
  first = Change { at: packedzones.earliest_change, offset: cest }
  bytes = packed(cet, [first], european)
  table = Table.open(bytes)
  zone = try table.zone("Test/Zone")
  for change in [first, spring, last] { expect zone.next_change(change.at - 1) == change }
}

test "listing changes that the future would give anyway takes no room" {
  changes = [spring, fall, Change { at: 1_837_645_200, offset: cest }]
  expect packed(cet, changes[..each(2, 3)], european) == packed(cet, [spring], european)
}

test "daylight time in winter" {
  (ist, gmt) = (standard("IST", 3600), daylight("GMT", 0))
  changes = [(1_824_944_400, gmt), (1_837_645_200, ist), (1_856_394_000, gmt)]
  expect_changes(ist, "IST-1GMT0,M10.5.0,M3.5.0/1", changes)
}

test "the south, by half an hour" {
  (winter, summer) = (standard("+1030", 37_800), daylight("+11", 39_600))
  changes = [(1_822_491_000, summer), (1_838_214_000, winter), (1_853_940_600, summer)]
  expect_changes(winter, "<+1030>-10:30<+11>-11,M10.1.0,M4.1.0", changes)
}

test "a last change that isn't on the rule's dates, and an offset that was never listed" {
  (winter, summer) = (standard("-02", -7200), daylight("-01", -3600))
  changes = [(start_of_2028, winter), (1_837_645_200, summer), (1_856_394_000, winter)]
  expect_changes(standard("-03", -10_800), "<-02>2<-01>,M3.5.0/-1,M10.5.0/0", changes)
}

test "a J date never counts February 29, and a plain one does" {
  (winter, summer) = (standard("AAA", 0), daylight("BBB", 3600))
  (future, at) = each(("AAA0BBB,J60,J300", 1_835_488_800), ("AAA0BBB,59,J300", 1_835_402_400))
  expect_changes(winter, future, [(start_of_2028, winter), (at, summer), (1_856_221_200, winter)])
}

test "futures with no changes" {
  (offset, future) =
    each((standard("JST", 32_400), "JST-9"), (daylight("EDT", -14_400), "EST5EDT,0/0,J365/25"))
  bytes = packed(offset, [], future)
  table = Table.open(bytes)
  zone = try table.zone("Test/Zone")
  expect zone.next_change(-(1 << 62)) is none and zone.offset_at(start_of_2028) == offset
  expect packed(cet, [], future) fails InvalidFuture.disagrees

  changes = [Change { at: 0, offset }]
  expect packed(cet, changes, future) == packed(cet, changes, "")
  expect packed(offset, [spring], future) fails InvalidFuture.disagrees
}

test "a future with no changes has to agree in full" {
  (future, offset, agrees) = each(
    ("JST-9", standard("JST", 32_400), true),
    ("JST-9", daylight("JST", 32_400), false),
    ("JST-9", standard("KST", 32_400), false),
    ("EST5EDT,0/0,J365/25", standard("EDT", -14_400), false),
  )
  changes = [Change { at: 0, offset }]
  if agrees {
    expect packed(offset, [], future) succeeds
    expect packed(cet, changes, future) succeeds
  } else {
    expect packed(offset, [], future) fails InvalidFuture.disagrees
    expect packed(cet, changes, future) fails InvalidFuture.disagrees
  }
}

test "a zone can be a TZ rule alone, from one change that agrees with it" {
  first = Change { at: 0, offset: cet }
  bytes = packed(cet, [first], european)
  table = Table.open(bytes)
  zone = try table.zone("Test/Zone")
  expect zone.next_change(-1) == first
  expect zone.next_change(0) == Change { at: 7_520_400, offset: cest }
  (july_1969, july_2027) = (-15_897_600, 1_814_400_000)
  expect zone.offset_at(july_1969) == cet and zone.offset_at(july_2027) == cest
  expect zone.to_universal(1_824_949_800) == :twice(1_824_942_600, 1_824_946_200)
}

test "a future that's refused leaves no trace" {
  name = "Test/Zone"
  var builder = Builder.new()
  for future in ["CET-1CEST", "CET-1CEST,M13.5.0,M10.5.0", "CET-1CEST,M3.5.0,M10.5.0/168"] {
    expect builder.add_with_future(name, cet, [spring], future) fails InvalidFuture.unreadable
  }

  crossing = "CET-1CEST,M3.5.0,J87/12"
  expect builder.add_with_future(name, cet, [spring], crossing) fails InvalidFuture.not_alternating
  for future in ["CET-1", "MET-1MEST,M3.5.0,M10.5.0/3", "CET-1CEST,M3.5.0/2:00:01,M10.5.0/3"] {
    expect builder.add_with_future(name, cet, [spring], future) fails InvalidFuture.disagrees
  }

  expect builder.add_with_future(name, cet, [], european) fails InvalidFuture.disagrees
  builder.add_with_future(name, cet, [spring], european)
  expect builder.build() == packed(cet, [spring], european)
}

test "the seconds, the flag and the abbreviation all have to agree" {
  offset = each(daylight("CEST", 7201), standard("CEST", 7200), daylight("cest", 7200))
  expect packed(cet, [Change { ..spring, offset }], european) fails InvalidFuture.disagrees
}

test "a zone's own refusals come first, and disagreement last" {
  var builder = Builder.new()
  builder.add("Test/Zone", cet, [])
  future = each("", "?", "AAA0BBB,M3.5.0,J87/12", "AAA0")
  expect builder.add_with_future("Test/Zone", cet, [], future) fails InvalidZone.duplicate_name
  expect packed(cet, [spring, spring], future) fails InvalidZone.out_of_order(1)
  expect packed(cet, [Change { ..spring, at: 1 << 55 }], future) fails InvalidZone.out_of_range(0)
  expect packed(cet, [], "AAA0BBB,M3.5.0,J87/12") fails InvalidFuture.not_alternating
}

test "a caller of add still has only three refusals to match" {
  var builder = Builder.new()
  var position: Int? = none
  builder.add("Test/Zone", cet, [spring, spring]) catch problem {
    match problem {
      :duplicate_name | :out_of_range(_) => {}
      :out_of_order(index) => position = index
    }
  }

  expect position == 1
}
