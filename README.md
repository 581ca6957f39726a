# packedzones
A compact table of time zones' clock changes, for devices that can't spare megabytes. You give it
each zone's history, real or invented. It replaces regular years with rules, packs the exceptions as
differences, and shares what zones have in common. Queries read the bytes where they lie.

All 598 real zones, with their 39,965 changes up to 2038 and their rules for all later years, take
40 KB, names included.

## Using it
Add it to your program with `stet add DIR local/packedzones`, where DIR is this folder.

```stet
import local/packedzones { Builder, Change, Offset, Table }

fn main() {
  winter = Offset { seconds: 3600, abbreviation: "CET" }
  summer = Offset { seconds: 7200, is_dst: true, abbreviation: "CEST" }
  var builder = Builder.new()
  builder.add("Europe/Paris", winter, [
    Change { at: 1_806_195_600, offset: summer },  // 2027-03-28 01:00 UTC
    Change { at: 1_824_944_400, offset: winter },  // 2027-10-31 01:00 UTC
  ])

  bytes = builder.build()  // Save these, or embed them in the device's program.

  table = Table.open(bytes)
  paris = table.zone("Europe/Paris") else panic("no such zone")
  match paris.to_universal(1_824_949_800) {  // 2027-10-31 02:30 on the clocks in Paris
    :once(instant) => Console.print("at {instant}")
    :twice(earlier, later) => Console.print("at {earlier}, and again at {later}")
    :skipped(change) => Console.print("skipped by the change at {change}")
    :many(repeats) => Console.print("{repeats.count} times")
  }
}
```
That prints `at 1824942600, and again at 1824946200`. A universal time is a count of seconds since
1970-01-01 00:00 UTC, with no leap seconds. A local time is the same count for what the clocks show.

| Call | What it does |
|-|-|
| `builder.add(name, initial, changes)` | Adds a zone. It fails, and adds nothing, if the name is taken or a change is out of order or range |
| `builder.add_with_future(name, initial, changes, future)` | Adds a zone that follows a POSIX TZ rule after its last change (see below) |
| `builder.build()` | Returns the table's bytes, which FORMAT.md describes |
| `Table.open(bytes)` | Checks the bytes and borrows them. It fails if they're damaged |
| `table.zone(name)`, `table.names()` | Finds a zone whatever its ASCII capitals, or lists them all as they were added |
| `zone.to_local(universal)` | Returns the local time |
| `zone.offset_at(universal)` | Returns the offset's seconds, abbreviation and daylight saving flag |
| `zone.to_universal(local)` | Returns one instant, both instants, or the change that skipped it |
| `zone.each_instant(local, visit)` | Visits each instant, for an invented history that has more than two |
| `zone.next_change(after)` | Returns the first later change, or none |

**A zone with no future keeps its last offset for good.** Changes can be within 2^55 seconds of 1970,
which is a billion years. `offset_at` and `next_change` take any integer, so
`next_change(Int.min_value())` is a zone's first change. `to_local`, `to_universal` and
`each_instant` take a `Time`, which is within 2^62, and panic beyond that, since their answers might
not fit.

demo/ packs the real zones and asks about Paris: `stet build demo/main.stet -o tmp/demo && tmp/demo`.

## In a program that mustn't crash
A program that's marked `must not panic` can call `Table.open`, `table.zone` and all five queries:
`offset_at`, `next_change`, `to_local`, `to_universal` and `each_instant`. Its release proves that
they can't panic, whatever the bytes and the name, which can take about a minute the first time.

```stet
must not panic

import io
import local/packedzones { Table, Time }

fn main() -> u8 {
  bytes = io.read_stdin()
  table = Table.open(bytes)  // This fails if the table is damaged.
  paris = table.zone("Europe/Paris") else return 2
  now = Time.of(Clock.now().seconds()) else return 3
  Console.print("{paris.to_local(now)} {paris.offset_at(now).abbreviation}")
  0
}
```
The time for a conversion has to be known to be within its limit, as a fixed one is, or one that has
passed `Time.of`. Build the table in another program, since `build` can panic. `names` isn't
promised to be usable under the mark.

## Names
`table.zone("europe/paris")` finds `Europe/Paris`, even in a table that's already built. `A` to `Z`
match `a` to `z`, and every other character matches only itself, so `É` isn't `é`. Nothing is
trimmed.

`add` still takes `Lab` and `LAB` for different names. In a table that has both, each spelling finds
its own zone, and any other, such as `lab`, finds the one that `names` lists first.

## A zone's future
The usual zone files stop listing changes, and end with a POSIX TZ rule for all later years. Give
that as the zone's *future*:

```stet
builder.add_with_future("Europe/Paris", winter, changes, "CET-1CEST,M3.5.0,M10.5.0/3")
```
Every query then answers as if you had listed each of the rule's changes that's later than your last,
up to 2^55 seconds. After that the last offset stays. Empty text means no future.

The text is `NAME OFFSET` or `NAME OFFSET NAME [OFFSET],DATE[/TIME],DATE[/TIME]`, with no spaces.
- A NAME is three or more ASCII letters, or three or more letters, digits, `+` and `-` between `<`
  and `>`. The first is standard time. The second is daylight time, by default an hour ahead.
- OFFSET and TIME are `[+|-]hours[:mm[:ss]]`, with hours up to 24 and 167. A positive OFFSET is
  *behind* universal time. TIME is on the clocks just before the change, and defaults to 2:00.
- A DATE is `Mm.w.d` (the w-th weekday d of month m, where 5 is the last and Sunday is 0), `Jn` (day
  1–365, never counting February 29) or `n` (0–365 days after January 1). The first starts daylight
  time, and the second ends it. If it always ends just as the next year's starts, it's for good.

A refused zone adds nothing. It fails with an `InvalidZone` where `add` would, and otherwise with the
first `InvalidFuture` that applies:

| Case | When |
|-|-|
| `:unreadable` | The text isn't as above |
| `:not_alternating` | In some year the two changes swap places, share a second or reach the next year's |
| `:disagrees` | At the second of the last listed change, the rule doesn't give that change's seconds, flag and abbreviation. With none listed, the rule has changes or isn't the initial offset |

So list every change that a file does. Gaza's has exceptions until the 2080s, and if it's cut off in
2037, its future disagrees.

Older tables still open. A device with code from before futures refuses, as `:malformed`, a table in
which any future supplies a change.

## Speed
These are from bench/main.stet on one x86-64 core, with a random real zone for each query.

| | This year | 1900 to 2037 |
|-|-:|-:|
| `to_local` | 21 ns | 54 ns |
| `to_universal` | 24 ns | 57 ns |
| `next_change` | 23 ns | 61 ns |
| A binary search of unpacked changes, which take 480 KB | 18 ns | 19 ns |

With the zones' futures these are the same, and any later year is as fast as this one. The futures
add 5 bytes to a table that lists changes up to 2038, and 2.7% to one of the slim files.

Finding a zone by its own spelling takes 130 ns. Other capitals take about twice as long, and a name
that isn't there about 1 µs, however long it is. Those two scan the areas, and then the names in the
area, so among 100,000 zones in one area they can take about 0.7 ms. A name isn't read at all if
it's longer than all of the table's together. A shorter one adds 0.05 ms for each megabyte.

Opening either table takes 0.09 ms. A million changes build in half a second, and if they're evenly
spaced, that's so whatever the spacing. `to_universal` makes one more lookup for each change that's
within the zone's range of offsets of the time, so it's slower if an invented zone has huge offsets
and frequent changes. With a million changes in that range, one call takes 0.2 s.

A table from someone you don't trust can cost far more than a real one of its size:
- `open` checks up to 400 years of each run that has two changes within 18 days, so a table of
  nothing but such runs takes about 25 µs a byte. That's a second for 40 KB.
- `names` spells out an area for each of its zones, so its result can grow with the square of the
  table's size. A 40 KB table can list 80 MB, and a 160 KB one 1.3 GB. On such a table, use `zone`.

## Working on the package
The gate is `stet prove --thorough`, and then `stet test --thorough --scripts`.

| Where | What's there |
|-|-|
| NAME.tests | The tests of the module NAME.stet beside it, which can see its private names |
| tests/ | The tests of the package as a whole, and their shared helpers and slow model |
| test/ | Scripts that run built programs, for the largest inputs, the times and a device's release. Stet looks for them under this name, and runs them only with `--scripts` |
| tests/spacings.stet | A timed test that test/spacings.sh builds. In test/ itself, it wouldn't be optimized |
| bench/ | The benchmark behind the times above. It only measures, and the gate doesn't run it |

A spec is named for the fact that it states, such as `has_indexes`, and never runs. The code that
tests that fact has the same name after `check_`, as in `check_has_indexes`. A check that returns
what it found starts with `checked_`, as `checked_end` does. The two halves are written separately,
so that one slip can't change both.

## What's proved
- **You get back the history that you put in, or no table.** `add` accepts exactly the zones whose
  name is new and whose changes are in order and in range, and disturbs no other. If `build`
  returns, its table opens, `names` lists each name that was added and no other, and `zone` finds
  each by that spelling. At every time that they take, `offset_at`, `to_local` and `next_change`
  then answer as your list does. This rests on a check that `build` makes on every call. That the
  check never fails is only tested.
- **A zone is found in any capitals, in any table that opens.** `zone` finds one exactly when a
  listed name differs from yours in nothing but ASCII capitals, and it's the zone of such a name. So
  a name finds its own zone in any capitals, unless the table has another that differs only in
  those.
- **A future is as good as listing its changes.** A zone that `add_with_future` accepts has your
  changes, untouched, and then each of the future's that's later and in range, once each and in
  order. All of the above holds for that list. A refusal changes nothing, and no text makes the
  parser panic. Working out a future's dates and offsets from its text is only tested.
- **A future that contradicts your history is refused.** This is proved for a future that changes
  the clocks. Its two changes have to take turns in every year, and your last change has to bring in
  the offset that the future gives at that second. For one that never changes them, such as `JST-9`,
  it's only tested.
- **Local times are exact, in any table that opens.** `to_universal` gives every instant that shows
  a local time and no other, earlier first. It says "skipped" exactly when there's none, and names
  the change that first took the clocks past it. For three or more, it gives the first, the last and
  the count. `each_instant` visits each one once, earliest first.
- **No bytes can make it panic.** `open` ends without a panic on any input, and refuses a wrong
  signature or checksum. On a table that opened, even a forged one, `zone`, `names` and the queries
  also end without a panic: `offset_at` and `next_change` at any integer, and the conversions within
  2^62. No limit on how long they take is proved, and `names` can run out of memory (see Speed).
- **Nothing is unpacked.** Opening a table, finding a zone and the queries never allocate.
- A column of numbers and a step read back as they were written, and the steps that a zone shares
  are, byte for byte, the ones that it would have stored.
- A stored rule follows the Gregorian calendar, and lands on the weekday and second that it names.

The claims about `each_instant` are in proved.stet, and are proved for a `visit` that counts the
instants or lists them. What your own `visit` does is up to you. A program that imports this package
proves some of its claims again, which can take half a minute the first time.

## What's checked on every call
- A rule is compared with each change that it replaces, to the second. It's proved that the search
  for rules can't return one that failed that check.
- `build` reads every name and offset, and every listed change, back from the finished bytes, and
  panics if one differs. It compares a future by its clauses and its count, which is proved to settle
  all of its changes. It's proved that it can't return without this.
- `open` checks the checksum, every index that a query can follow, and the order of every zone's
  changes.

## What's only tested
- That `build` returns a table, and doesn't panic. Cutting a history into rules and steps, and
  writing the table's parts in the right order, aren't proved. They're compared with Stet's `zone`
  library at every change of every real zone, and with a plain list on invented histories: regular,
  erratic, nearly alike, and at the ends of the ranges.
- What a future's text means: whether it's readable, its offsets and dates, which date starts
  daylight time, and whether that lasts all year. Also that a good future is accepted, which refusal
  a bad one gets, and that adding one never panics. Futures are compared with the `zone` library for
  every real zone up to 2138, and with a plain list for invented rules, out to both ends of the
  range of times.
- That `names` is sorted, and has no name twice.
- That where several names match and none exactly, `zone` finds the first that's listed. That no two
  real zones' names differ only in capitals, and that looking among them takes under 0.1 ms, for
  names of up to 16 MB.
- That a program marked `must not panic` releases. test/device.sh releases two that make all of those
  calls, one of them with any bytes, name and time.
- That the bytes are as FORMAT.md says, and that `open` refuses those that aren't, such as a table
  with spare bytes at its end, or with a count so large that checking it would take years. FORMAT.md
  names the harmless differences that it lets through.
- That the checksum notices a table that's cut short or has a flipped bit. A table that's altered
  and given a good checksum may open, and then gives some other history.
- That rules are found and history is shared, the table's size, and how long it takes to build.
