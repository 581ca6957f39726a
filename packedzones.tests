import ./tests/helpers { cest, cet, european, packed, spring }

test "a change takes effect at its own second" {
  changes = [Change { at: 100, offset: cest }, Change { at: 9000, offset: cet }]
  bytes = packed(cet, changes)
  table = Table.open(bytes)
  zone = try table.zone("Test/Zone")
  expect zone.offset_at(99) == cet and zone.offset_at(100) == cest
  expect zone.to_local(8999) == 16_199 and zone.to_local(9000) == 12_600
  expect zone.next_change(99) == changes[0] and zone.next_change(100) == changes[1]
  expect zone.next_change(9000) is none
}

test "local times that were skipped or repeated" {
  bytes = packed(cet, [Change { at: 0, offset: cest }, Change { at: 50_000, offset: cet }])
  table = Table.open(bytes)
  zone = try table.zone("Test/Zone")
  expect zone.to_universal(3599) == :once(-1)
  expect zone.to_universal(3600) == :skipped(0) and zone.to_universal(7199) == :skipped(0)
  expect zone.to_universal(7200) == :once(0)
  expect zone.to_universal(53_599) == :once(46_399)
  expect zone.to_universal(53_600) == :twice(46_400, 50_000)
  expect zone.to_universal(57_199) == :twice(49_999, 53_599)
  expect zone.to_universal(57_200) == :once(53_600)
}

test "a time that's jumped over and then shown after all isn't skipped" {
  bytes = packed(cet, [Change { at: 0, offset: cest }, Change { at: 10, offset: cet }])
  table = Table.open(bytes)
  zone = try table.zone("Test/Zone")
  expect zone.to_universal(3609) == :skipped(0) and zone.to_universal(3610) == :once(10)
}

test "a local time can happen more than twice" {
  changes = [1, 2, 3].map(n => Change { at: 10 * n, offset: Offset { seconds: i32(-10 * n) } })
  bytes = packed(Offset { seconds: 0 }, changes)
  table = Table.open(bytes)
  zone = try table.zone("Test/Zone")
  expect zone.to_universal(5) == :many(Repeats { first: 5, last: 35, count: 4 })
  var instants = List<Int>()
  zone.each_instant(5, instant => instants.push(instant))
  expect instants == [5, 15, 25, 35]
}

test "a local time can happen exactly three times" {
  changes = [10, 20].map(at => Change { at, offset: Offset { seconds: i32(-at) } })
  bytes = packed(Offset { seconds: 0 }, changes)
  table = Table.open(bytes)
  zone = try table.zone("Test/Zone")
  local = each(0, 9)
  expect zone.to_universal(local) == :many(Repeats { first: local, last: local + 20, count: 3 })
  var instants = List<Int>()
  zone.each_instant(local, instant => instants.push(instant))
  expect instants == [local, local + 10, local + 20]
  expect zone.to_universal(-1) == :once(-1) and zone.to_universal(10) == :once(30)
}

test "a change that doesn't move the clocks is kept, and skips and repeats nothing" {
  change = Change { at: 1_473_195_600, offset: Offset { seconds: 10_800, abbreviation: "+03" } }
  bytes = packed(Offset { seconds: 10_800, is_dst: true, abbreviation: "EEST" }, [change])
  table = Table.open(bytes)
  zone = try table.zone("Test/Zone")
  expect zone.next_change(0) == change
  expect zone.to_universal(1_473_206_399) == :once(1_473_195_599)
  expect zone.to_universal(1_473_206_400) == :once(1_473_195_600)
}

test "a table can be empty" {
  bytes = Builder.new().build()
  table = Table.open(bytes)
  expect table.names().is_empty() and table.zone("") is none
}

test "a builder can go on after it has built" {
  utc = Offset { seconds: 0, abbreviation: "UTC" }
  var builder = Builder.new()
  builder.add_with_future("Europe/Paris", cet, [spring], european)
  first = builder.build()
  builder.add("UTC", utc, [])
  second = builder.build()
  expect Table.open(first).names() == ["Europe/Paris"]
  expect Table.open(second).names() == ["UTC", "Europe/Paris"]

  var fresh = Builder.new()
  fresh.add_with_future("Europe/Paris", cet, [spring], european)
  fresh.add("UTC", utc, [])
  expect second == fresh.build()
}

test "a zone that's refused leaves no trace" {
  var builder = Builder.new()
  builder.add("A", cet, [])
  before = builder.build()
  expect builder.add("A", cest, []) fails :duplicate_name
  expect builder.add("B", cest, changes_at([1, 2, 2])) fails :out_of_order(2)
  expect builder.add("B", cest, changes_at([2, 1])) fails :out_of_order(1)
  expect builder.add("B", cest, changes_at([earliest_change - 1])) fails :out_of_range(0)
  expect builder.add("B", cest, changes_at([0, latest_change + 1])) fails :out_of_range(1)
  expect builder.build() == before
}

test "a zone that's refused says why" {
  expect reason("Taken", [], "") == "the table already has a zone of this name"
  expect reason("New", [5, 5], "") == "change 1 isn't later than the one before it"
  expect reason("New", [36_028_797_018_963_968], "") == "change 0 is over a billion years from 1970"
  expect reason("New", [], "CET-1CEST")
    == "the future isn't a POSIX TZ rule, or has daylight time with no dates"
  expect reason("New", [], "CET-1CEST,M3.5.0,J87/12")
    == "the future's two changes don't take turns in every year"
  expect reason("New", [], "JST-9") == "the future doesn't agree with the end of the zone's history"
}

// Returns what a builder that has the zone "Taken" says when it refuses another.
fn reason(name: Str, times: [Int], future: Str) -> Text {
  var builder = Builder.new()
  builder.add("Taken", cet, [])
  builder.add_with_future(name, cet, changes_at(times), future) catch problem { return "{problem}" }

  panic("the zone was accepted")
}

fn changes_at(times: [Int]) -> List<Change> { times.map(at => Change { at, offset: cest }) }

test "a table that's cut short or has a flipped bit is refused" {
  bytes = packed(cet, changes_at([1, 2, 3]))
  for at in 0..bytes.size {
    expected: InvalidTable = if at < 4 { :not_a_table } else { :bad_checksum }
    expect refusal(bytes[..at]) == expected
    var damaged = copy bytes
    damaged[at] ^= u8(1) << (at % 8)
    expect refusal(damaged) == expected
  }
}

fn refusal(bytes: [u8]) -> InvalidTable? {
  _ = Table.open(bytes) catch problem { return problem }
  none
}

test "a table with an offset that's too large is refused" {
  var builder = Builder.new()
  builder.add("A", cet, [])
  builder.offsets[StoredOffset { seconds: 1 << 31, label: 0 }] = 1
  expect refusal(builder.write()) == :malformed
}

test "a table with a name that couldn't be found is refused" {
  var bytes = packed(cet, []).replace("Zone", "Z/ne")
  bytes.store_le32(bytes.size - 4, crc.crc32(0, bytes[..bytes.size - 4]))
  expect refusal(bytes) == :malformed
}

test "the builder's own check notices a table of any other history" {
  var builder = Builder.new()
  builder.add("Test/Zone", cet, changes_at([1, 2, 3]))
  expect builder.check_is_in(packed(cet, changes_at([1, 2, 3])))
  wrong: List<Int> = each([1, 2], [2, 3], [1, 2, 4], [0, 1, 2, 3], [1, 2, 3, 4])
  expect not builder.check_is_in(packed(cet, changes_at(wrong)))
  expect not builder.check_is_in(packed(cest, changes_at([1, 2, 3])))
  expect not builder.check_is_in(Builder.new().build()) and not builder.check_is_in([])
}

test "the builder's own check notices a name whose capitals differ" {
  var builder = Builder.new()
  builder.add("test/zone", cet, [])
  expect not builder.check_is_in(packed(cet, []))
}

test "the builder's own check notices an offset that differs, and a zone that wasn't added" {
  var builder = Builder.new()
  builder.add("Test/Zone", cet, changes_at([1]))
  offset = each(
    Offset { ..cest, seconds: 7201 },
    Offset { ..cest, is_dst: false },
    Offset { ..cest, abbreviation: "EET" },
  )
  expect not builder.check_is_in(packed(cet, [Change { at: 1, offset }]))

  var larger = copy builder
  larger.add("Other", cet, [])
  expect not builder.check_is_in(larger.build())
}

// Tables outlive the program that built them, so a change to these bytes needs a new signature.
test "the format, worked by hand" {
  // The last Sundays of March and October at 01:00, from 2021 to 2027, and two exceptions.
  days = [
    18_714, 18_931, 19_078, 19_295, 19_442, 19_659, 19_813, 20_023, 20_177, 20_387, 20_541, 20_751,
    20_905, 21_122, 21_200, 21_201,
  ]
  changes = List.filled_by(days.size, i => Change {
    at: days[i] * 86_400 + 3600,
    offset: if i % 2 == 0 { cest } else { cet },
  })

  var expected = copy "PTZ1".bytes
  texts.put(edit expected, ["CET", "CEST"])
  texts.put(edit expected, ["Test/"])
  texts.put(edit expected, ["Zone"])
  parts: List<List<Int>> = [
    // The area has one place, which has history 0.
    [0, 1],
    [0],
    // That has two stretches, and offsets from 0 to 1.
    [0, 2],
    [0],
    [0],
    [1],
    // The offsets.
    [3600, 7200],
    [0, 3],
    // The stretches, which are a run of 14 changes and a list of one step.
    [changes[0].at, changes[14].at],
    [1, 1],
    [32 + 2, 1],
    [14, 0],
    // The Sundays from March 26 and October 25 on. In these years, none fell on March 25.
    [25, 238].map(day => 4 << 31 | (1024 + day) << 20 | 3600),
    [1, 0],
  ]

  for numbers in parts { columns.put(edit expected, numbers) }
  expected.extend([2, 2 * 48, 0])  // There's one step, of 48 half hours.
  expected.grow_by(16, 0)
  expected.put_le32(crc.crc32(0, expected))
  expect packed(cet, changes) == expected
}

fn with_future(times: [Int], future: Str) -> Builder {
  var builder = Builder.new()
  builder.add_with_future("Test/Zone", cet, changes_at(times), future)
  builder
}

test "the builder's own check notices a future that differs, or that's joined on wrongly" {
  (july, year) = (1_814_400_000, 365 * 86_400)
  builder = with_future([july], european)
  expect builder.check_is_in(builder.write())
  wrong = each(
    with_future([july], ""),
    with_future([july], "CET-1CEST,M3.4.0,M10.5.0/3"),  // This is the same until 2030.
    with_future([july], "CET-1CEST,M3.5.0,J304/3"),
    with_future([july, july + 1], european),
    with_future([july, july + year], european),
  )
  expect not builder.check_is_in(wrong.build()) and not wrong.check_is_in(builder.build())
}
