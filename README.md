# packedzones
This package gives a small device the local time in hundreds of time zones, without megabytes of
data. You give it each zone's history of clock changes, real or invented, and it packs them into one
table of bytes. The device then reads that table where it lies, to convert between universal and
local time and to find the next change. It unpacks nothing and allocates nothing.

The table is small because it replaces regular years with rules, and shares what zones have in
common. All 598 real zones take 40 KB, with their names, their 39,965 changes up to 2038 and their
rules for all later years. The code that opens and queries a table takes about 100 KB on x86-64,
beside the table.

## Building a table and querying it
Add the package to your program with `stet add DIR local/packedzones`, where DIR is this folder.
Then save this as src/main.stet, and run it with `stet run src/main.stet`.

```stet
import local/packedzones { Builder, Change, Offset, Table }

fn main() {
  // Build the table once, and save its bytes or embed them in the device's program.
  winter = Offset { seconds: 3600, abbreviation: "CET" }
  summer = Offset { seconds: 7200, is_dst: true, abbreviation: "CEST" }
  changes = [
    Change { at: 1_806_195_600, offset: summer },  // 2027-03-28 01:00 UTC
    Change { at: 1_824_944_400, offset: winter },  // 2027-10-31 01:00 UTC
  ]

  var builder = Builder.new()
  builder.add_with_future("Europe/Paris", winter, changes, "CET-1CEST,M3.5.0,M10.5.0/3")
  bytes = builder.build()

  // On the device, open the table and find a zone once, and keep them for any number of queries.
  table = Table.open(bytes)
  paris = table.zone("Europe/Paris") else panic("no such zone")

  now = 1_814_400_000  // 2027-07-01 00:00 UTC
  Console.print("The local time is {paris.to_local(now)} {paris.offset_at(now).abbreviation}.")
  if paris.next_change(now) is some(change) {
    Console.print("It changes to {change.offset.abbreviation} at {change.at}.")
  }

  match paris.to_universal(1_824_949_800) {  // 2027-10-31 02:30 on the clocks in Paris
    :once(instant) => Console.print("02:30 is at {instant}.")
    :twice(earlier, later) => Console.print("02:30 is at {earlier}, and again at {later}.")
    :skipped(change) => Console.print("02:30 is skipped by the change at {change}.")
    :many(repeats) => Console.print("02:30 happens {repeats.count} times.")
  }
}
```
It prints:

```text
The local time is 1814407200 CEST.
It changes to CET at 1824944400.
02:30 is at 1824942600, and again at 1824946200.
```
A universal time is a count of seconds since 1970-01-01 00:00 UTC, with no leap seconds. A local
time is the same count for what the clocks show.

A zone has a name, the offset that it starts on, and a list of changes, each later than the one
before. It can also have a *future*, which is a POSIX TZ rule for the years after its last change.
**A zone with no future keeps its last offset for good,** so give one to any zone that still changes
its clocks.

| Call | What it does |
|-|-|
| `builder.add_with_future(name, initial, changes, future)` | It adds a zone that follows its future after its last change. |
| `builder.add(name, initial, changes)` | It adds a zone with no future. Both calls fail, and add nothing, if the name is taken or a change is out of order or range. |
| `builder.build()` | It returns the table's bytes, which FORMAT.md describes. You can then add more zones and build again. |
| `Table.open(bytes)` | It checks the bytes and borrows them. It fails if they're damaged. |
| `table.zone(name)` | It finds a zone whatever its ASCII capitals, or returns none. |
| `table.names()` | It lists the zones' names, spelled as they were added. |
| `zone.to_local(universal)` | It returns the local time. |
| `zone.offset_at(universal)` | It returns the offset's seconds, abbreviation and daylight saving flag. |
| `zone.next_change(after)` | It returns the first later change, or none. |
| `zone.to_universal(local)` | It returns the one instant that shows a local time, or both of them, or the change that skipped it. If an invented history has three or more, it returns `:many`. |
| `zone.each_instant(local, visit)` | It visits each of those instants, earliest first. |

To pack the real zones, start from demo/world.stet. The demo does that and then asks about Paris.
Run it with `stet build demo/main.stet -o tmp/demo && tmp/demo`.

## A zone's future
The usual zone files stop listing changes, and end with a POSIX TZ rule for all later years. Give
that rule as the zone's future. Every query then answers as if you had listed each of the rule's
changes that's later than your last, up to a billion years from 1970. After that the last offset
stays. Empty text means no future.

A future has to agree with the last change that you list, which matters in three cases.
- **List every change that a file does.** Gaza's has exceptions until the 2080s, and if it's cut off
  in 2037, its future disagrees.
- **Some slim zone files contradict their own rule, and are refused.** That happens above all when
  they're cut down to recent years. The fat files, which `zic -b fat` writes, are accepted.
- **A device that has only a TZ rule has to list one change that agrees with it.** The rule applies
  from there on, and before that the zone keeps the offset that it starts on. For Paris, list
  `Change { at: 0, offset: winter }`. A rule that never changes the clocks, such as `JST-9`, needs
  none listed.

The text is `NAME OFFSET` or `NAME OFFSET NAME [OFFSET],DATE[/TIME],DATE[/TIME]`, with no spaces.
- A NAME is three or more ASCII letters, or three or more letters, digits, `+` and `-` between `<`
  and `>`. The first is standard time. The second is daylight time, by default an hour ahead.
- OFFSET and TIME are `[+|-]hours[:mm[:ss]]`, with hours up to 24 and 167. A positive OFFSET is
  *behind* universal time. TIME is on the clocks just before the change, and defaults to 2:00.
- A DATE is `Mm.w.d` (the w-th weekday d of month m, where 5 is the last and Sunday is 0), `Jn` (day
  1–365, never counting February 29) or `n` (0–365 days after January 1). The first starts daylight
  time, and the second ends it. If it always ends just as the next year's starts, it's for good.

A refused zone adds nothing. It fails with an `InvalidZone` where `add` would, and otherwise with the
first `InvalidFuture` that applies:

| Case | When |
|-|-|
| `:unreadable` | The text isn't as above. |
| `:not_alternating` | In some year the two changes swap places, share a second or reach the next year's. |
| `:disagrees` | At the second of the last listed change, the rule doesn't give that change's seconds, flag and abbreviation. With none listed, the rule has changes or isn't the initial offset. |

## Names
Any text can be a name. `table.zone("europe/paris")` finds `Europe/Paris`, because `A` to `Z` match
`a` to `z`. Every other character matches only itself, so `É` isn't `é`, and nothing is trimmed.

`add` compares names byte for byte, so it takes `Lab` and `LAB` for different names. In a table that
has both, each spelling finds its own zone, and any other, such as `lab`, finds the one that `names`
lists first.

## In a program that mustn't crash
A program that's marked `must not panic` can call `Table.open`, `table.zone` and all five queries:
`offset_at`, `next_change`, `to_local`, `to_universal` and `each_instant`. Its release proves that
they can't panic, whatever the bytes and the name, which can take about a minute the first time.

```stet
must not panic

import io
import local/packedzones { Table, Time }

fn main() -> u8 {
  bytes = io.read_stdin()
  table = Table.open(bytes)  // This fails if the table is damaged.
  paris = table.zone("Europe/Paris") else return 2
  now = Time.of(Clock.now().seconds()) else return 3
  Console.print("{paris.to_local(now)} {paris.offset_at(now).abbreviation}")
  0
}
```
The time for a conversion has to be known to be within its limit, as a fixed one is, or one that has
passed `Time.of`. Build the table in another program, since `build` can panic. `names` isn't
promised to be usable under the mark.

## What's proved
- **You get back the history that you put in, or no table.** `add` accepts exactly the zones whose
  name is new and whose changes are in order and in range, and disturbs no other. If `build`
  returns, its table opens, `names` lists each name that was added and no other, and `zone` finds
  each by that spelling. At every time that they take, `offset_at`, `to_local` and `next_change`
  then answer as your list does. This rests on a check that `build` makes on every call. That the
  check never fails is only tested.
- **A zone is found in any capitals, in any table that opens.** `zone` finds one exactly when a
  listed name differs from yours in nothing but ASCII capitals, and it's the zone of such a name. So
  a name finds its own zone in any capitals, unless the table has another that differs only in
  those.
- **A future is as good as listing its changes.** A zone that `add_with_future` accepts has your
  changes, untouched, and then each of the future's that's later and in range, once each and in
  order. All of the above holds for that list. A refusal changes nothing, and no text makes the
  parser panic. Working out a future's dates and offsets from its text is only tested.
- **A future that contradicts your history is refused.** This is proved for a future that changes
  the clocks. Its two changes have to take turns in every year, and your last change has to bring in
  the offset that the future gives at that second. For one that never changes them, such as `JST-9`,
  it's only tested.
- **Local times are exact, in any table that opens.** `to_universal` gives every instant that shows
  a local time and no other, earlier first. It says "skipped" exactly when there's none, and names
  the change that first took the clocks past it. For three or more, it gives the first, the last and
  the count. `each_instant` visits each one once, earliest first.
- **No bytes can make it panic.** `open` ends without a panic on any input, and refuses a wrong
  signature or checksum. On a table that opened, even a forged one, `zone`, `names` and the queries
  also end without a panic: `offset_at` and `next_change` at any integer, and the conversions within
  2^62. No limit on how long they take is proved, and `names` can run out of memory (see "Limits and
  warnings").
- **Nothing is unpacked.** Opening a table, finding a zone and the queries never allocate.
- A column of numbers and a step read back as they were written, and the steps that a zone shares
  are, byte for byte, the ones that it would have stored.
- A stored rule follows the Gregorian calendar, and lands on the weekday and second that it names.

The claims about `each_instant` are in proved.stet, and are proved for a `visit` that counts the
instants or lists them. What your own `visit` does is up to you. A program that imports this package
proves some of its claims again, which can take half a minute the first time.

## What's checked on every call
- A rule is compared with each change that it replaces, to the second. It's proved that the search
  for rules can't return one that failed that check.
- `build` reads every name and offset, and every listed change, back from the finished bytes, and
  panics if one differs. It compares a future by its clauses and its count, which is proved to settle
  all of its changes. It's proved that it can't return without this.
- `open` checks the checksum, every index that a query can follow, and the order of every zone's
  changes.

## What's only tested
- Tests show that `build` returns a table, and doesn't panic. Cutting a history into rules and
  steps, and writing the table's parts in the right order, aren't proved. They're compared with
  Stet's `zone` library at every change of every real zone, and with a plain list on invented
  histories that are regular, erratic, nearly alike, or at the ends of the ranges.
- Tests check what a future's text means: whether it's readable, its offsets and dates, which date
  starts daylight time, and whether that lasts all year. They also check that a good future is
  accepted, which refusal a bad one gets, and that adding one never panics. Futures are compared
  with the `zone` library for every real zone up to 2138, and with a plain list for invented rules,
  out to both ends of the range of times.
- Tests show that `names` is sorted and has no name twice. They show that where several names match
  and none exactly, `zone` finds the first that's listed, and that no two real zones' names differ
  only in capitals.
- A script releases two programs that are marked `must not panic`, and that open a table, find a
  zone and make all five queries. One of them takes any bytes, name and time.
- Tests show that the bytes are as FORMAT.md says, and that `open` refuses those that aren't, such
  as a table with spare bytes at its end, or with a count so large that checking it would take
  years. FORMAT.md names the harmless differences that it lets through.
- Tests show that the checksum notices a table that's cut short or has a flipped bit.
- Tests check that rules are found and history is shared, the table's size, and how long it takes to
  build. They check that a lookup among the real zones takes under 0.1 ms, for names of up to 16 MB.

## Speed
These times are from bench/main.stet on one x86-64 core, with a random real zone for each query.

| | This year | 1900 to 2037 |
|-|-:|-:|
| `to_local` | 21 ns | 54 ns |
| `to_universal` | 24 ns | 57 ns |
| `next_change` | 23 ns | 61 ns |
| A binary search of unpacked changes, which take 480 KB | 18 ns | 19 ns |

With the zones' futures these are the same, and any later year is as fast as this one. The futures
add 5 bytes to a table that lists changes up to 2038, and 2.7% to one of the slim files.

Opening either table takes 0.09 ms. Finding a zone by its own spelling is a binary search, and takes
130 ns. Other capitals take about twice as long, and a name that isn't there takes about 1 µs,
however long it is. A million changes build in half a second.

## Limits and warnings
**Times have limits.** A change has to be within 2^55 seconds of 1970, which is a billion years.
`offset_at` and `next_change` take any integer, so `next_change(Int.min_value())` is a zone's first
change. `to_local`, `to_universal` and `each_instant` take a `Time`, which is within 2^62, and panic
beyond that, since their answers might not fit.

**An older device may refuse a newer table.** Older tables still open, and their zones are found in
any capitals too. But code from before futures refuses, as `:malformed`, a table in which any future
supplies a change.

**An unusual table can be slower than the real one.**
- A lookup in other capitals, or of a name that isn't there, scans the areas, such as `Europe/`, and
  then the names in the area. Among 100,000 zones in one area, that can take about 0.7 ms.
- A name isn't read at all if it's longer than all of the table's names together. A shorter one adds
  0.05 ms for each megabyte.
- `to_universal` makes one more lookup for each change that's within the zone's range of offsets of
  the time, so it's slower if an invented zone has huge offsets and frequent changes. With a million
  changes in that range, one call takes 0.2 s.
- Evenly spaced changes can look like a rule's, but a million of them still build in about half a
  second, whatever the spacing.

**Be careful with a table from someone you don't trust.** The checksum doesn't show who made it. A
table that's altered and given a good checksum may open, and then gives some other history. It can
also cost far more than a real one of its size.
- `open` checks up to 400 years of each run that has two changes within 18 days, so a table of
  nothing but such runs takes about 25 µs a byte. That's a second for 40 KB.
- `names` spells out an area for each of its zones, so its result can grow with the square of the
  table's size. A 40 KB table can list 80 MB, and a 160 KB one 1.3 GB. On such a table, use `zone`.

## Working on the package
packedzones.stet has the queries, and lists its other parts at the top. format/ reads and writes the
bytes, and packing/ finds the rules and the steps to share. A change has to pass the gate, which is
`stet prove --thorough` and then `stet test --thorough --scripts`.

| Where | What's there |
|-|-|
| NAME.tests | These test the module NAME.stet beside them, and can see its private names. |
| tests/ | These test the package as a whole. Their shared helpers and slow model are here too. |
| test/ | These scripts run built programs, to check the largest inputs, the times, a device's release and the example above. Stet looks for them under this name, and runs them only with `--scripts`. |
| tests/spacings.stet | This is a timed test that test/spacings.sh builds. In test/ itself, it wouldn't be optimized. |
| bench/ | This is the benchmark behind the times above. It only measures, and the gate doesn't run it. |

A spec is named for the fact that it states, such as `has_indexes`, and never runs. The code that
tests that fact has the same name after `check_`, as in `check_has_indexes`. A check that returns
what it found starts with `checked_`, as `checked_end` does. The two halves are written separately,
so that one slip can't change both.
