// Packs the real time zones, which come from the copy of the tz database in Stet's library.
import packedzones { Builder, Change, Offset }
import tzdata
import zone

// 2038-01-01 00:00 UTC, in seconds.
pub const start_of_2038 = 2_145_916_800

// 1800-01-01, which is before any real zone's first change.
pub const start_of_1800 = -5_364_662_400

// Returns a table of the named zones, with their changes up to a universal time.
pub fn pack(names: [Text], until: Int) -> List<u8> {
  var builder = Builder.new()
  for name in names {
    source = load(name)
    initial = source.offset_at(Moment.from_seconds(start_of_1800))
    listed = list_changes(source, until)
    changes = listed.map(change => Change { at: change.0, offset: converted(change.1) })
    builder.add(name, converted(initial), changes)
  }

  builder.build()
}

// Returns a table of the named zones, with all the changes that their files list, any more that
// come before a universal time, and their futures.
pub fn pack_files(names: [Text], until: Int, has_futures: Bool = true) -> List<u8> {
  var builder = Builder.new()
  for name in names {
    source = load(name)
    ending = read_ending(name) else panic("{name} has no TZif file that can be read")
    var listed = list_changes(source, max(until, ending.last_change else until))

    // A file's last change may leave the offset as it was, and just mark where its future starts.
    if ending.last_change is some(at) and at >= until {
      listed.push((at, source.offset_at(Moment.from_seconds(at))))
    }

    initial = source.offset_at(Moment.from_seconds(start_of_1800))
    changes = listed.map(change => Change { at: change.0, offset: converted(change.1) })
    future = if has_futures { ending.future } else { "" }
    builder.add_with_future(name, converted(initial), changes, future)
  }

  builder.build()
}

pub data Ending { last_change: Int?, future: Text }

// A TZif file (RFC 8536) has a second header, then its changes' times, and at its end a line with
// its POSIX TZ rule.
pub fn read_ending(name: Str) -> Ending? {
  file = try tzdata.tzif(name)
  header = 4 + (try file[4..].find_bytes("TZif"))
  count = Int(try file.be32(header + 32))
  (_, rule) = file[..file.size - 1].cut_last('\n')
  Ending {
    last_change: if count == 0 {
      none
    } else {
      Int.wrap(try file.be64(header + 44 + 8 * (count - 1)))
    },
    future: try (try rule).utf8(),
  }
}

pub fn load(name: Str) -> zone.Zone { tzdata.load(name) else panic("tzdata has no zone {name}") }

pub fn list_changes(source: zone.Zone, until: Int) -> List<(Int, zone.Offset)> {
  var changes = List<(Int, zone.Offset)>(), after = Moment.from_seconds(start_of_1800)
  while source.next_change(after) is some(at) and at.seconds() < until {
    changes.push((at.seconds(), source.offset_at(at)))
    after = at
  }

  changes
}

pub fn converted(offset: zone.Offset) -> Offset {
  Offset { seconds: i32(offset.seconds), is_dst: offset.dst, abbreviation: offset.name }
}
