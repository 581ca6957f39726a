// Among the real zones, no lookup takes 0.1 ms, whatever its capitals or its length, and whether or
// not it finds one.
import packedzones { Table }
import tzdata
import ../demo/world

fn main() {
  bytes = world.pack(world.read_all(:fat))
  table = Table.open(bytes)
  var slowest = 0s
  for name in tzdata.names() {
    slowest = max(slowest, time_lookup(table, name.lower_ascii(), is_found: true))
    slowest = max(slowest, time_lookup(table, name.upper_ascii(), is_found: true))
    slowest = max(slowest, time_lookup(table, "{name[..name.size - 1]}?", is_found: false))
  }

  huge = "x".repeat(16_000_000)
  for name in [huge[..4_000_000], huge, "Europe/{huge}"] {
    slowest = max(slowest, time_lookup(table, name, is_found: false))
  }

  // These are names of every scale, with and without slashes, that start or end as real ones do.
  for bits in 3..=24 {
    for filler in ["x", "X", "/", "x/", "é", "Europe/Paris"] {
      long = filler.repeat(2 + (1 << bits) / filler.size)
      for name in [long, "America/{long}", "america/new_york{long}", "{long}/Paris"] {
        slowest = max(slowest, time_lookup(table, name, is_found: false))
      }
    }
  }

  Console.print("the slowest lookup: {slowest}")
  if slowest >= 100us { panic("a lookup is too slow") }
}

// Returns the best of several tries, so that a busy machine doesn't fail the test.
fn time_lookup(table: Table, name: Str, is_found: Bool) -> Duration {
  var best = 1h
  for _ in 0..20 {
    started = Clock.monotonic()
    if (table.zone(name) is not none) != is_found { panic("the lookup of {name} is wrong") }
    best = min(best, Clock.monotonic() - started)
  }

  best
}
