// Packs every real time zone, and asks about the two nights of 2027 on which Paris changes its
// clocks. A device would do just the second half, on bytes that were built elsewhere.
import packedzones { Table, Zone }
import time
import ./world

fn main() {
  bytes = world.pack(world.read_all(:fat))

  table = Table.open(bytes)
  Console.print("{table.names().size} zones take {bytes.size.with_commas()} bytes.")
  paris = table.zone("Europe/Paris") else panic("Paris is missing")

  now = seconds("2027-01-06 12:00")
  name = paris.offset_at(now).abbreviation
  Console.print("At {shown(now)} UTC, it's {shown(paris.to_local(now))} {name} in Paris.")
  if paris.next_change(now) is some(change) {
    Console.print("It changes to {change.offset.abbreviation} at {shown(change.at)} UTC.")
  }

  for local in ["2027-03-28 02:30", "2027-07-14 12:00", "2027-10-31 02:30"] {
    Console.print("{local} {describe(paris, seconds(local))}.")
  }
}

fn describe(zone: Zone, local: Int) -> Text {
  match zone.to_universal(local) {
    :once(instant) => "is at {shown(instant)} UTC"
    :twice(earlier, later) => "happens twice, at {shown(earlier)} and {shown(later)} UTC"
    :skipped(jump) => "is skipped by the change at {shown(jump)} UTC"
    :many(repeats) => "happens {repeats.count} times"
  }
}

// Local and universal times count seconds in the same way, so these two serve for both.
fn seconds(text: Str) -> Int {
  (time.parse("{text.replace(" ", "T")}:00Z") else panic("{text} isn't a time")).seconds()
}

fn shown(count: Int) -> Text {
  time.format(Moment.from_seconds(count))[..16].replace("T", " ")
}
