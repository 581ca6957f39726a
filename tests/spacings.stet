// Evenly spaced changes build in about the same time, whatever the spacing.
//
// test/spacings.sh builds and runs this. In test/ itself, it would be run without optimizing.
import packedzones { Builder, Change, Offset, Table }

const a = Offset { seconds: 0, abbreviation: "A" }
const b = Offset { seconds: 3600, is_dst: true, abbreviation: "B" }

// A million changes this far apart take the time that README.md gives.
const usual_spacing = 1_123_200

fn main() {
  try_a_million()
  try_every_part_of_a_year()
}

fn try_a_million() {
  usual = spaced(1_000_000, usual_spacing, [b, a])
  for (spacing, size) in [(1_144_800, 160_317), (1_054_080, 156_472), (1_317_600, 160_317)] {
    changes = spaced(1_000_000, spacing, [b, a])
    bytes = packed(changes)
    if bytes.size != size { panic("a spacing of {spacing} takes {bytes.size} bytes") }
    table = Table.open(bytes)
    zone = table.zone("X") else panic("the zone is missing")
    if zone.next_change(500_000 * spacing) != Change { at: 500_001 * spacing, offset: a } {
      panic("a spacing of {spacing} gives the wrong change")
    }

    check_time(changes, usual)
  }
}

// These are the spacings at which changes can look like a rule's, and a few at which they can't.
fn try_every_part_of_a_year() {
  count = 20_000
  usual = spaced(count, usual_spacing, [b, a])
  for days in 363..=372 {
    for per_year in 1..=32 {
      spacing = days * 86_400 / per_year
      check_time(spaced(count, spacing, [b]), usual)
      check_time(spaced(count, spacing, [b, a]), usual)
    }
  }
}

fn spaced(count: Int, spacing: Int, offsets: [Offset]) -> List<Change> {
  List.filled_by(count, i => Change { at: i * spacing, offset: offsets[i % offsets.size] })
}

fn packed(changes: [Change]) -> List<u8> {
  var builder = Builder.new()
  builder.add("X", a, changes)
  builder.build()
}

// It takes the best of several tries, so that a busy machine doesn't fail the test.
fn check_time(changes: [Change], usual: [Change]) {
  var best = 1h, usual_best = 1h
  for _ in 0..10 {
    usual_best = min(usual_best, time_to_build(usual))
    best = min(best, time_to_build(changes))
    if best < usual_best * 2 { return }
  }

  Console.print("a spacing of {changes[1].at} took {best}, and the usual one {usual_best}")
  panic("evenly spaced changes are slow to build")
}

fn time_to_build(changes: [Change]) -> Duration {
  started = Clock.monotonic()
  _ = packed(changes)
  Clock.monotonic() - started
}
