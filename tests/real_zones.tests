// Compares a table of the real zones with Stet's own zone library, which shares no code with it.
import packedzones { Change, Instants, Table }
import time
import tzdata
import zone
import ../demo/world

test "every real zone agrees with the zone library, at each of its changes" {
  set_time_limit(120s)
  names = tzdata.names()
  bytes = world.pack(names, world.start_of_2038)
  table = Table.open(bytes)
  expect names.size > 500 and table.names().sorted() == names.sorted()

  for name in names {
    packed = try table.zone(name)
    source = world.load(name)
    var previous = -(1 << 62)
    for (at, offset) in world.list_changes(source, world.start_of_2038) {
      expect packed.next_change(previous) == Change { at, offset: world.converted(offset) }
      before = source.offset_at(Moment.from_seconds(at - 1))
      expect packed.offset_at(at - 1) == world.converted(before)
      expect packed.to_local(at) == at + offset.seconds
      for edge in [at + before.seconds, at + offset.seconds] {
        for local in [edge - 1, edge] {
          expect packed.to_universal(local) == instants(source, local)
        }
      }

      previous = at
    }

    expect packed.next_change(previous) is none
  }
}

test "the real zones fit in 42 KB, and a century more adds little" {
  set_time_limit(120s)
  expect world.pack(tzdata.names(), world.start_of_2038).size < 42_000
  expect world.pack(tzdata.names(), world.start_of_2038 + 100 * 31_556_952).size < 44_000
}

fn instants(source: zone.Zone, local: Int) -> Instants {
  wall = Moment.from_seconds(local)
  match source.to_moment(zone.LocalTime { date: time.date(wall), time: time.time_of_day(wall) }) {
    :unique(only) => :once(only.seconds())
    :ambiguous(earlier, later) => :twice(earlier.seconds(), later.seconds())
    :skipped(earlier, _) => :skipped((source.next_change(earlier) else panic("no jump")).seconds())
  }
}
