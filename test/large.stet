// Builds tables that are far larger than the real one, and shaped to slow the builder down. It
// reads back every change as it builds, and this asks about local times as well.
import packedzones { Builder, Change, Offset, Table }
import random

const day = 86_400
const start = Offset { seconds: 0 }

fn main() {
  var rng = random.new(1)
  try_history("erratic", spaced(1_000_000, _ => rng.between(day, 400 * day)), 6_000_000)

  // Every change looks like the start of a rule, and none is.
  try_history("nearly yearly", spaced(200_000, _ => 182 * day), 80_000)

  // It's every March 1 and September 1, for half a million years.
  try_history("one rule", spaced(1_000_000, half_year), 200)
  try_many_zones()
  try_one_large_area()
  try_a_huge_name()
  try_similar_zones(edit rng)
  try_long_history_with_future()
  try_many_futures()
}

fn half_year(index: Int) -> Int {
  year = 1970 + index / 2
  is_leap = year % 4 == 0 and (year % 100 != 0 or year % 400 == 0)
  day * if index == 0 { 59 } else if index % 2 == 1 { 184 } else { 181 + Int(is_leap) }
}

fn spaced(count: Int, gap_before: fn(Int) -> Int) -> List<Change> {
  var changes = List<Change>(), at = 0
  for index in 0..count {
    at += gap_before(index)
    changes.push(Change { at, offset: Offset { seconds: if index % 2 == 0 { 3600 } else { 0 } } })
  }

  changes
}

fn try_history(name: Str, changes: [Change], max_size: Int) {
  started = Clock.monotonic()
  var builder = Builder.new()
  builder.add(name, start, changes)
  bytes = builder.build()
  Console.print("{name}: {changes.size} changes, {bytes.size} bytes, {Clock.monotonic() - started}")
  check(bytes.size <= max_size, "the table is too large")

  table = Table.open(bytes)
  zone = table.zone(name) else panic("the zone is missing")
  for index, change in changes {
    at = change.at
    expected: packedzones.Instants = if index % 2 == 0 {
      :skipped(at)
    } else {
      :twice(at - 3600, at)
    }

    check(zone.to_universal(at) == expected, "a local time is wrong")
  }
}

fn try_many_zones() {
  count = 100_000
  started = Clock.monotonic()
  var builder = Builder.new()
  for index in 0..count {
    builder.add("{index % 300}/{index}", Offset { seconds: i32(index) }, spaced(20, half_year))
  }

  bytes = builder.build()
  Console.print("{count} zones: {bytes.size} bytes, {Clock.monotonic() - started}")
  table = Table.open(bytes)
  for index in 0..count {
    zone = table.zone("{index % 300}/{index}") else panic("a zone is missing")
    check(zone.to_local(0) == index, "a zone has another's offset")
  }
}

// A lookup in other capitals scans the area, whose names are all of one size.
fn try_one_large_area() {
  count = 100_000
  var builder = Builder.new()
  for index in 0..count {
    builder.add("Area/Zone{index.zero_pad(5)}", Offset { seconds: i32(index) }, [])
  }

  bytes = builder.build()
  table = Table.open(bytes)
  started = Clock.monotonic()
  for index in 999..count by 1000 {
    zone = table.zone("AREA/zone{index.zero_pad(5)}") else panic("a zone is missing")
    check(zone.to_local(0) == index, "a zone has another's offset")
  }

  Console.print("100 lookups in other capitals among {count} zones: {Clock.monotonic() - started}")
  check(table.zone("area/{"z".repeat(1_000_000)}") is none, "a very long name found a zone")
}

fn try_a_huge_name() {
  name = "x".repeat(4_000_000)
  var builder = Builder.new()
  builder.add("UTC", start, [])
  builder.add(name, Offset { seconds: 3600 }, [])
  bytes = builder.build()
  table = Table.open(bytes)
  for spelling in [name, name.upper_ascii()] {
    check(table.zone(spelling).map(zone => zone.to_local(0)) == 3600, "a huge name wasn't found")
  }

  check(table.zone(name + "x") is none and table.zone(name[1..]) is none, "a near miss was found")
}

// With only two gaps, every search of the shared steps has the most candidates that it will try.
fn try_similar_zones(edit rng: random.Rng) {
  started = Clock.monotonic()
  var builder = Builder.new()
  for index in 0..300 {
    builder.add("{index}", start, spaced(1000, _ => day * rng.between(1, 2)))
  }

  bytes = builder.build()
  Console.print("300 similar zones: {bytes.size} bytes, {Clock.monotonic() - started}")
  check(bytes.size < 400_000, "too little was shared")
}

// The future reproduces every listed change, so they all join its run.
fn try_long_history_with_future() {
  started = Clock.monotonic()
  winter = Offset { seconds: 0, abbreviation: "AAA" }
  summer = Offset { seconds: 3600, is_dst: true, abbreviation: "BBB" }
  changes = spaced(1_000_001, half_year).map(change => Change {
    at: change.at,
    offset: if change.offset.seconds == 0 { winter } else { summer },
  })

  var builder = Builder.new()
  builder.add_with_future("long", winter, changes[..1_000_000], "AAA0BBB,J60/0,J244/1")
  bytes = builder.build()
  Console.print("a million changes and a future: {bytes.size} bytes, {Clock.monotonic() - started}")
  check(bytes.size <= 200, "the table is too large")
  table = Table.open(bytes)
  zone = table.zone("long") else panic("the zone is missing")
  check(zone.next_change(changes[999_999].at) == changes[1_000_000], "the future starts wrongly")

  name = "A".repeat(1_000_000)
  builder.add_with_future("wordy", winter, changes[..2], "AAA0{name},J60/0,J244/1")
  check(builder.build().size > name.size, "a long abbreviation was cut short")
}

// No two futures are alike, and each one's changes are so close that `open` checks 400 years.
fn try_many_futures() {
  count = 100_000
  started = Clock.monotonic()
  winter = Offset { seconds: 0, abbreviation: "AAA" }
  var builder = Builder.new()
  for index in 0..count {
    time = "{index / 3600}:{(index / 60 % 60).zero_pad(2)}:{(index % 60).zero_pad(2)}"
    builder.add_with_future(
      "{index}",
      start,
      [Change { at: 0, offset: winter }],
      "AAA0BBB,1/{time},5",
    )
  }

  bytes = builder.build()
  Console.print("{count} futures: {bytes.size} bytes, {Clock.monotonic() - started}")
  table = Table.open(bytes)
  for index in 0..count {
    zone = table.zone("{index}") else panic("a zone is missing")
    check(zone.next_change(0)?.at == day + index, "a zone has another's future")
  }
}

fn check(holds: Bool, problem: Str) {
  if not holds { panic("{problem}") }
}
