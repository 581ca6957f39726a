// A slow and obvious version of a zone, and a check that a table agrees with it.
import packedzones { Builder, Change, Instants, Offset, Repeats, Table, Zone }

pub data Plain { initial: Offset, changes: List<Change> }

// Lists the changes that a zone reports, which have to be in order. Returns none if there are over
// 200, since a run can go on for a billion years.
pub fn Plain.of_zone(zone: Zone) -> Plain? {
  var after = -(1 << 62)
  var plain = Plain { initial: zone.offset_at(after), changes: [] }
  while zone.next_change(after) is some(change) {
    expect change.at > after
    plain.changes.push(change)
    after = change.at
    if plain.changes.size > 200 { return none }
  }

  plain
}

pub fn Plain.offset_at(self, universal: Int) -> Offset {
  @changes.last_where(change => change.at <= universal)?.offset else @initial
}

pub fn Plain.next_change(self, after: Int) -> Change? {
  @changes.first_where(change => change.at > after)
}

// Tries the local time with the offset of every period.
pub fn Plain.instants(self, local: Int) -> List<Int> {
  var instants = List<Int>(), offset = @initial, start = Int.min_value()
  for change in @changes {
    if start <= local - offset.seconds < change.at { instants.push(local - offset.seconds) }
    (offset, start) = (change.offset, change.at)
  }

  if start <= local - offset.seconds { instants.push(local - offset.seconds) }
  instants
}

pub fn Plain.to_universal(self, local: Int) -> Instants {
  instants = @instants(local)
  match instants {
    [] => {
      jump = @changes.first_where(change => change.at + change.offset.seconds > local)
      :skipped(jump?.at else panic("the clocks never reach this time"))
    }
    [only] => :once(only)
    [earlier, later] => :twice(earlier, later)
    else =>
      :many(Repeats { first: instants[0], last: instants[instants.size - 1], count: instants.size })
  }
}

pub fn packed(zones: [Plain]) -> List<u8> {
  var builder = Builder.new()
  for index, plain in zones { builder.add("zone {index}", plain.initial, plain.changes) }
  builder.build()
}

// Packs the zones into one table, and checks each of them.
pub fn expect_agreement(zones: [Plain]) {
  bytes = packed(zones)
  table = Table.open(bytes)
  for index, plain in zones {
    expect_agreement_with(table.zone("zone {index}") else panic("a zone is missing"), plain)
  }
}

// Asks about the times around and between the changes.
pub fn expect_agreement_with(zone: Zone, plain: Plain) {
  for time in [Int.min_value(), -(1 << 62) - 1, (1 << 62) + 1, Int.max_value()] {
    expect zone.offset_at(time) == plain.offset_at(time)
    expect zone.next_change(time) == plain.next_change(time)
  }

  for time in [-(1 << 62), 0, 1 << 62] {
    expect_agreement_at(zone, plain, time)
    expect_agreement_on_local(zone, plain, time)
  }

  for index in 0..plain.changes.size { expect_agreement_near(zone, plain, index) }
}

// Asks about the times around one change, and halfway to the next.
pub fn expect_agreement_near(zone: Zone, plain: Plain, index: Int) {
  change = plain.changes[index]
  later = plain.changes.get(index + 1)?.at else (change.at + 40_000_000)
  for time in [change.at - 1, change.at, change.at + 1, change.at + (later - change.at) / 2] {
    expect_agreement_at(zone, plain, time)
  }

  // These are the edges of the local times that the change skips or repeats.
  for offset in [plain.offset_at(change.at - 1), change.offset] {
    expect_agreement_on_local(zone, plain, change.at + offset.seconds - 1)
    expect_agreement_on_local(zone, plain, change.at + offset.seconds)
  }
}

fn expect_agreement_at(zone: Zone, plain: Plain, time: Int) {
  offset = plain.offset_at(time)
  expect zone.offset_at(time) == offset
  expect zone.to_local(time) == time + offset.seconds
  expect zone.next_change(time) == plain.next_change(time)
}

fn expect_agreement_on_local(zone: Zone, plain: Plain, local: Int) {
  expect zone.to_universal(local) == plain.to_universal(local)
  var instants = List<Int>()
  zone.each_instant(local, instant => instants.push(instant))
  expect instants == plain.instants(local)
}
