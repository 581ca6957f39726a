# Reviews

## 2027-01-07, of f5b6631: no bug found
Everything was tried through a separate program that imports the package.

- **Invented zones,** against an independent model: 4,000 tables and a million times, each given to
  every query. They had rules of 1 to 32 changes a year, changes a second off their rule, borrowed
  stretches, the widest offsets and both ends of time. Their futures had all three kinds of date and
  hours at the limits, and included daylight time all year and rules that have to be refused.
- **Real zones:** tzdata 2025b, as `zic`'s slim and fat files with their futures, against Python's
  `zoneinfo`, at every listed change and at random times up to the year 8300.
- **Names:** 500 tables of names made from slashes, capitals, the characters beside `A` to `Z`, NUL,
  `É` and the Kelvin sign, against a search of a plain list.
- **Size and time:** 600 random rules of 500 years each packed into under 200 bytes. Of nine
  histories of a million changes, seven built in about half a second. Two took 10 s, with changes
  evenly spaced at 30 in 366 days and at 28 in 371 days.
- **Refusals:** malformed futures, and tables that were cut short, doubled or padded.
- **Older code:** with no futures, the code from before them writes the same bytes for the real
  zones. It refuses the table that has their futures.
- The README's example releases and prints what the README says, and the demo runs.

### For the owner to decide
Each of these follows README.md or NOTES.md, but could hurt a user.

1. **A zone with no future is wrong after its last change, with no warning.** Give `add` the fat
   file's changes for Paris, and 2038-07-01 (2161555200) is on CET, an hour out.
2. **A time beyond 2^62 panics.** So does `next_change` of the smallest `Int`, which is a natural
   way to ask for a zone's first change. `earliest_change - 1` works.
3. **One real file is refused.** The slim `America/Ojinaga` from the `zic` that was tried ends with
   CST on 2022-10-30, while its rule gives CDT for another week. So it fails with `:disagrees`, as
   rule 9 requires. The fat file is accepted. A program that packs every slim file has to handle it.
4. **Names that differ only in capitals can give an unexpected zone.** With `Lab` and `LAB` in a
   table, `lab` finds `LAB`, and nothing says that there was a choice. NOTES.md asks about this.
5. **Nothing limits what a table can cost.** A 42 KB table of 4,000 zones in one 20 KB area lists
   80 MB of names. A 3 KB table of 300 zones with 31 changes a year takes 30 ms to open. With a
   million changes within a zone's range of offsets, one `to_universal` takes about 0.2 s.
6. **A huge name breaks the 0.1 ms limit on a lookup.** Among the real zones, 1 MB takes 0.05 ms and
   4 MB takes 0.3 ms.
