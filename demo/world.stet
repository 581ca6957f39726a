// Packs the real time zones, which come from the copy of the tz database in Stet's library.
import packedzones { Builder, Change, Offset }
import tzdata
import zone

// 2038-01-01 00:00 UTC, in seconds.
pub const start_of_2038 = 2_145_916_800

// 1800-01-01, which is before any real zone's first change.
pub const start_of_1800 = -5_364_662_400

// A slim zone file stops listing changes where its future can take over. A fat one goes on to 2038.
pub type Form = slim | fat

// What a zone's file says. Each change is a universal time and the offset that it brings in.
pub data ZoneFile {
  name: Text,
  initial: zone.Offset,
  changes: List<(Int, zone.Offset)>,
  future: Text,
}

// Returns a table of the zones.
pub fn pack(files: [ZoneFile]) -> List<u8> {
  var builder = Builder.new()
  for file in files {
    changes = file.changes.map(change => Change { at: change.0, offset: converted(change.1) })
    builder.add_with_future(file.name, converted(file.initial), changes, file.future)
  }

  builder.build()
}

// Returns every real zone.
pub fn read_all(form: Form) -> List<ZoneFile> { tzdata.names().map(name => read(name, form)) }

fn read(name: Str, form: Form) -> ZoneFile {
  source = load(name)
  ending = read_ending(name) else panic("{name} has no TZif file that can be read")
  changes = if ending.last_change is some(last) and (form == :slim or last >= start_of_2038) {
    // A file's last change may leave the offset as it was, and just mark where its future starts.
    list_changes(source, last) + [(last, source.offset_at(Moment.from_seconds(last)))]
  } else if form == :fat {
    list_changes(source, start_of_2038)
  } else {
    []
  }

  initial = source.offset_at(Moment.from_seconds(start_of_1800))
  ZoneFile { name, initial, changes, future: ending.future }
}

pub data Ending { last_change: Int?, future: Text }

// A TZif file (RFC 8536) has a second header, then its changes' times, and at its end a line with
// its POSIX TZ rule.
pub fn read_ending(name: Str) -> Ending? {
  file = try tzdata.tzif(name)
  header = 4 + (try file[4..].find_bytes("TZif"))
  count = Int(try file.be32(header + 32))
  (_, rule) = file[..file.size - 1].cut_last('\n')
  Ending {
    last_change: if count == 0 {
      none
    } else {
      Int.wrap(try file.be64(header + 44 + 8 * (count - 1)))
    },
    future: try (try rule).utf8(),
  }
}

pub fn load(name: Str) -> zone.Zone { tzdata.load(name) else panic("tzdata has no zone {name}") }

// Returns a zone's changes that come before a universal time.
pub fn list_changes(source: zone.Zone, until: Int) -> List<(Int, zone.Offset)> {
  var changes = List<(Int, zone.Offset)>(), after = Moment.from_seconds(start_of_1800)
  while source.next_change(after) is some(at) and at.seconds() < until {
    changes.push((at.seconds(), source.offset_at(at)))
    after = at
  }

  changes
}

pub fn converted(offset: zone.Offset) -> Offset {
  Offset { seconds: i32(offset.seconds), is_dst: offset.dst, abbreviation: offset.name }
}
