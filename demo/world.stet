// Packs the real time zones, which come from the copy of the tz database in Stet's library.
import packedzones { Builder, Change, Offset }
import tzdata
import zone

// 2038-01-01 00:00 UTC, in seconds.
pub const start_of_2038 = 2_145_916_800

// 1800-01-01, which is before any real zone's first change.
const start_of_1800 = -5_364_662_400

// Returns a table of the named zones, with their changes up to a universal time.
pub fn pack(names: [Text], until: Int) -> List<u8> {
  var builder = Builder.new()
  for name in names {
    source = load(name)
    initial = source.offset_at(Moment.from_seconds(start_of_1800))
    listed = list_changes(source, until)
    changes = listed.map(change => Change { at: change.0, offset: converted(change.1) })
    builder.add(name, converted(initial), changes)
  }

  builder.build()
}

pub fn load(name: Str) -> zone.Zone { tzdata.load(name) else panic("tzdata has no zone {name}") }

pub fn list_changes(source: zone.Zone, until: Int) -> List<(Int, zone.Offset)> {
  var changes = List<(Int, zone.Offset)>(), after = Moment.from_seconds(start_of_1800)
  while source.next_change(after) is some(at) and at.seconds() < until {
    changes.push((at.seconds(), source.offset_at(at)))
    after = at
  }

  changes
}

pub fn converted(offset: zone.Offset) -> Offset {
  Offset { seconds: i32(offset.seconds), is_dst: offset.dst, abbreviation: offset.name }
}
