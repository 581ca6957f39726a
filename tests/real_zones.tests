// Compares a table of the real zones with Stet's own zone library, which shares no code with it.
import packedzones { Change, Instants, Table }
import time
import tzdata
import zone
import ../demo/world

const century = 100 * 31_556_952

// Listing changes up to here adds none to those of the slim files.
const slim = world.start_of_1800

test "every real zone agrees with the zone library, at each of its changes" {
  set_time_limit(120s)
  expect_agreement(world.pack(tzdata.names(), world.start_of_2038), world.start_of_2038)
}

test "every real zone's future agrees with the zone library" {
  set_time_limit(120s)
  listed_until = each(slim, world.start_of_2038)
  bytes = world.pack_files(tzdata.names(), listed_until)
  expect_agreement(bytes, world.start_of_2038 + century, listed_until)
}

// `listed_until` is for a table with futures.
fn expect_agreement(bytes: [u8], until: Int, listed_until: Int? = none) {
  names = tzdata.names()
  table = Table.open(bytes)
  expect names.size > 500 and table.names().sorted() == names.sorted()

  for name in names {
    packed = table.zone(name) else panic("{name} is missing")
    source = world.load(name)
    var changes = world.list_changes(source, until)

    // The library doesn't report a file's last change if it leaves the offset as it was.
    if listed_until is some(end)
        and world.read_ending(name)?.last_change is some(last)
        and last >= end {
      changes.push_unique((last, source.offset_at(Moment.from_seconds(last))))
      changes.sort_by(change => change.0)
    }

    var previous = -(1 << 62)
    for (at, offset) in changes {
      expect packed.next_change(previous) == Change { at, offset: world.converted(offset) }
      before = source.offset_at(Moment.from_seconds(at - 1))
      expect packed.offset_at(at - 1) == world.converted(before)
      expect packed.to_local(at) == at + offset.seconds
      for edge in [at + before.seconds, at + offset.seconds] {
        for local in [edge - 1, edge] {
          expect packed.to_universal(local) == instants(source, local)
        }
      }

      previous = at
    }

    next = if listed_until is none {
      none
    } else {
      source.next_change(Moment.from_seconds(until - 1))
    }

    expect packed.next_change(previous)?.at == next.map(at => at.seconds())
  }
}

test "the real zones fit in 42 KB, and a century more adds little" {
  set_time_limit(120s)
  expect world.pack(tzdata.names(), world.start_of_2038).size < 42_000
  expect world.pack(tzdata.names(), world.start_of_2038 + century).size < 44_000
}

test "their futures make the real zones' table at most 5% larger" {
  set_time_limit(120s)
  until = each(slim, world.start_of_2038)
  without = world.pack_files(tzdata.names(), until, has_futures: false)
  expect 100 * world.pack_files(tzdata.names(), until).size <= 105 * without.size
}

fn instants(source: zone.Zone, local: Int) -> Instants {
  wall = Moment.from_seconds(local)
  match source.to_moment(zone.LocalTime { date: time.date(wall), time: time.time_of_day(wall) }) {
    :unique(only) => :once(only.seconds())
    :ambiguous(earlier, later) => :twice(earlier.seconds(), later.seconds())
    :skipped(earlier, _) => :skipped((source.next_change(earlier) else panic("no jump")).seconds())
  }
}
