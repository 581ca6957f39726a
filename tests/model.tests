// A slow and obvious version of a zone, and a check that a table agrees with it.
import packedzones { Builder, Change, Offset, Table, Zone }

pub data Plain { initial: Offset, changes: List<Change> }

pub fn Plain.offset_at(self, universal: Int) -> Offset {
  @changes.last_where(change => change.at <= universal)?.offset else @initial
}

pub fn Plain.next_change(self, after: Int) -> Change? {
  @changes.first_where(change => change.at > after)
}

pub fn packed(zones: [Plain]) -> List<u8> {
  var builder = Builder.new()
  for index, plain in zones { builder.add("zone {index}", plain.initial, plain.changes) }
  builder.build()
}

// Packs the zones into one table, and asks each about the times around and between its changes.
pub fn expect_agreement(zones: [Plain]) {
  bytes = packed(zones)
  table = Table.open(bytes)
  for index, plain in zones {
    zone = table.zone("zone {index}") else panic("a zone is missing")
    for time in [-(1 << 62), 0, 1 << 62] { expect_agreement_at(zone, plain, time) }
    for at, change in plain.changes {
      later = plain.changes.get(at + 1)?.at else (change.at + 40_000_000)
      for time in [change.at - 1, change.at, change.at + 1, change.at + (later - change.at) / 2] {
        expect_agreement_at(zone, plain, time)
      }
    }
  }
}

fn expect_agreement_at(zone: Zone, plain: Plain, time: Int) {
  offset = plain.offset_at(time)
  expect zone.offset_at(time) == offset
  expect zone.to_local(time) == time + offset.seconds
  expect zone.next_change(time) == plain.next_change(time)
}
