// Compares a table of the real zones with Stet's own zone library, which shares no code with it.
import packedzones { Change, Instants, Table, Zone }
import time
import tzdata
import zone
import ../demo/world { Form, ZoneFile }

const century = 100 * 31_556_952

// Every real zone, with just its changes before a universal time, and no future.
fn cut_off(until: Int) -> List<ZoneFile> {
  world.read_all(:slim).map(file => ZoneFile {
    ..file,
    changes: world.list_changes(world.load(file.name), until),
    future: "",
  })
}

test "every real zone agrees with the zone library, at each of its changes" {
  set_time_limit(120s)
  bytes = world.pack(cut_off(world.start_of_2038))
  table = Table.open(bytes)
  expect_real_names(table)
  for name in tzdata.names() {
    source = world.load(name)
    changes = world.list_changes(source, world.start_of_2038)
    expect_agreement(try table.zone(name), source, changes, next: none)
  }
}

test "every real zone's future agrees with the zone library" {
  set_time_limit(120s)
  (form, until) = (each(Form.all), world.start_of_2038 + century)
  bytes = world.pack(world.read_all(form))
  table = Table.open(bytes)
  expect_real_names(table)
  for name in tzdata.names() {
    source = world.load(name)
    var changes = world.list_changes(source, until)

    // The library doesn't report a file's last change if it leaves the offset as it was.
    if world.read_ending(name)?.last_change is some(last)
        and (form == :slim or last >= world.start_of_2038) {
      changes.push_unique((last, source.offset_at(Moment.from_seconds(last))))
      changes.sort_by(change => change.0)
    }

    next = source.next_change(Moment.from_seconds(until - 1)).map(at => at.seconds())
    expect_agreement(try table.zone(name), source, changes, next)
  }
}

fn expect_real_names(table: Table) {
  expect tzdata.names().size > 500 and table.names().sorted() == tzdata.names().sorted()
}

// The packed zone has to start with these changes, and have the one after them at the time `next`.
fn expect_agreement(packed: Zone, source: zone.Zone, changes: [(Int, zone.Offset)], next: Int?) {
  var previous = -(1 << 62)
  for (at, offset) in changes {
    expect packed.next_change(previous) == Change { at, offset: world.converted(offset) }
    before = source.offset_at(Moment.from_seconds(at - 1))
    expect packed.offset_at(at - 1) == world.converted(before)
    expect packed.to_local(at) == at + offset.seconds
    for edge in [at + before.seconds, at + offset.seconds] {
      for local in [edge - 1, edge] { expect packed.to_universal(local) == instants(source, local) }
    }

    previous = at
  }

  expect packed.next_change(previous)?.at == next
}

test "the real zones fit in 42 KB, and a century more adds little" {
  set_time_limit(120s)
  expect world.pack(cut_off(world.start_of_2038)).size < 42_000
  expect world.pack(cut_off(world.start_of_2038 + century)).size < 44_000
}

test "their futures make the real zones' table at most 5% larger" {
  set_time_limit(120s)
  files = world.read_all(each(Form.all))
  without = world.pack(files.map(file => ZoneFile { ..file, future: "" }))
  expect 100 * world.pack(files).size <= 105 * without.size
}

fn instants(source: zone.Zone, local: Int) -> Instants {
  wall = Moment.from_seconds(local)
  match source.to_moment(zone.LocalTime { date: time.date(wall), time: time.time_of_day(wall) }) {
    :unique(only) => :once(only.seconds())
    :ambiguous(earlier, later) => :twice(earlier.seconds(), later.seconds())
    :skipped(earlier, _) => :skipped((source.next_change(earlier) else panic("no jump")).seconds())
  }
}
