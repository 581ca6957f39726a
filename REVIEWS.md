# Reviews

## 2027-01-07, of f5b6631: no bug found
Everything was tried through a separate program that imports the package.

- **Invented zones,** against an independent model: 4,000 tables and a million times, each given to
  every query. They had rules of 1 to 32 changes a year, changes a second off their rule, borrowed
  stretches, the widest offsets and both ends of time. Their futures had all three kinds of date and
  hours at the limits, and included daylight time all year and rules that have to be refused.
- **Real zones:** tzdata 2025b, as `zic`'s slim and fat files with their futures, against Python's
  `zoneinfo`, at every listed change and at random times up to the year 8300.
- **Names:** 500 tables of names made from slashes, capitals, the characters beside `A` to `Z`, NUL,
  `É` and the Kelvin sign, against a search of a plain list.
- **Size and time:** 600 random rules of 500 years each packed into under 200 bytes. Of nine
  histories of a million changes, seven built in about half a second. Two took 10 s, with changes
  evenly spaced at 30 in 366 days and at 28 in 371 days.
- **Refusals:** malformed futures, and tables that were cut short, doubled or padded.
- **Older code:** with no futures, the code from before them writes the same bytes for the real
  zones. It refuses the table that has their futures.
- The README's example releases and prints what the README says, and the demo runs.

### For the owner to decide
Each of these follows README.md or NOTES.md, but could hurt a user.

1. **A zone with no future is wrong after its last change, with no warning.** Give `add` the fat
   file's changes for Paris, and 2038-07-01 (2161555200) is on CET, an hour out.
2. **A time beyond 2^62 panics.** So does `next_change` of the smallest `Int`, which is a natural
   way to ask for a zone's first change. `earliest_change - 1` works.
3. **One real file is refused.** The slim `America/Ojinaga` from the `zic` that was tried ends with
   CST on 2022-10-30, while its rule gives CDT for another week. So it fails with `:disagrees`, as
   rule 9 requires. The fat file is accepted. A program that packs every slim file has to handle it.
4. **Names that differ only in capitals can give an unexpected zone.** With `Lab` and `LAB` in a
   table, `lab` finds `LAB`, and nothing says that there was a choice. NOTES.md asks about this.
5. **Nothing limits what a table can cost.** A 42 KB table of 4,000 zones in one 20 KB area lists
   80 MB of names. A 3 KB table of 300 zones with 31 changes a year takes 30 ms to open. With a
   million changes within a zone's range of offsets, one `to_universal` takes about 0.2 s.
6. **A huge name breaks the 0.1 ms limit on a lookup.** Among the real zones, 1 MB takes 0.05 ms and
   4 MB takes 0.3 ms.

## 2027-01-07, of 51a9e38: no bug found
This review looked where the one above didn't, again through separate programs.

- **Forged tables:** 30,000 with fields changed and a good checksum, in a plain build and a release.
  The 5,965 that opened answered 245,000 times as a separate reader of the format does. That reader
  also gets every real zone's listed changes back.
- **Other targets:** all 109 tests pass as Wasm. As JavaScript none fails, but one runs out of time.
  A freestanding C library gave the same answers from read-only memory, at 16 alignments, beside
  unreadable pages and on eight threads at once. It refused the real table cut at every length.
  A build for ARM compiles, but wasn't run.
- **Against glibc:** the real zones as slim, fat and cut-down files, and 4,853 invented futures with
  dates away from New Year, at over a million times in all.
- **Older code:** five earlier commits write the same bytes as this one for 600 tables with no
  futures. Given each real zone in a table of its own, the four from before futures refuse just
  those whose future changes the clocks.
- **Using a builder again:** building after each zone, with refused zones in between, ends in the
  same bytes. So does building a table as a constant. An embedded table works in a release.
- **Size and time:** 15 shapes of input each built in under a second. They had up to 500,000
  different offsets or abbreviations, 200,000 areas, or 20,000 nearly equal histories. A zone still
  shared its steps with one that was added 4,000 zones earlier. In shuffled orders, futures add
  under 3% to the full real table. The benchmark bears out the README's times.

### For the owner to decide
None of these breaks a rule, but each could hurt a user. The six above are still open.

7. **A program marked `must not panic` can't be released if it opens or queries a table.** Stet
   says that `open`, `zone` and the queries "may panic", though the README says that they can't.
   The same program releases with `must only panic explicitly`, and with `claim never panics` on its
   `main`, which is proved. The README doesn't mention this.
8. **A TZ rule alone isn't a zone.** A device that has only `CET-1CEST,M3.5.0,M10.5.0/3`, and gives
   no changes, gets `:disagrees`, as the README says. It has to make up a first change that agrees,
   and before that change the rule doesn't apply.
9. **Slim files that are cut down to save room are often refused.** With `zic -b slim -r @1798761600`
   (2027 on), 167 of the 598 fail with `:disagrees`. As in 3, the fault is in the `zic` that was
   tried, whose Paris is on CEST on January 1. With `-b fat` all are accepted, and take 9.5 KB.
10. **The code that reads a table is larger than the real table.** For x86-64, with `--min`, a C
    library of just `open`, `zone` and four queries has 100 KB of code, beside the table's 40 KB.
    The README gives only the table's size.
11. **The checksum doesn't show who made a table.** A fifth of the forgeries above opened, as the
    README warns that they may. A device that downloads its table needs a check of its own.
