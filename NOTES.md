# Notes

## Rules that must always hold
1. I get back exactly the history that I put in, whatever other zones are in the table. No change is
   lost, added or moved, so a rule replaces my changes only if it reproduces each one to the second.
2. I can ask for the next change, or the offset in force, at any time at all, and get the right
   answer.
3. A local time that was skipped is reported as skipped, and one that happened never is. One that
   happened twice gives both instants, earlier first.
4. A zone with a future answers every query exactly as if I had listed all of that future's changes
   myself. A future never moves, hides or repeats a listed change, and one that contradicts my
   history is refused.
5. I can write a zone's name in any mix of ASCII capitals, and get that zone. A name that differs
   from every zone's in more than those finds nothing. Where names differ only in capitals, which no
   real ones do, each one's own spelling finds its own zone, and any other finds the first listed.
6. Queries read the table where it lies. They unpack nothing and allocate nothing.
7. A damaged table is refused when I open it, and doesn't crash a query later.
8. A program that's marked `must not panic` can open a table, find a zone and query it, and still
   be released.
9. Tables already built still open, and a device with older code refuses any table that it would
   misread.
10. Hundreds of real zones fit in tens of kilobytes.

## Other rules
- The same zones, added in the same order, always give the same bytes.
- An offset can be any `i32` of seconds.
- A change applies from its own second, so `next_change` at that second gives the one after it.
- A listed change that leaves the offset as it was, or changes only its abbreviation, is kept, and
  `next_change` reports it.
- A rule makes from 1 to 31 changes a year, each on a fixed date or on a weekday within a fixed
  week. Other patterns, and runs that are too short to save room, are stored as differences.
- In a future's text, minutes and seconds have exactly two digits. Any other number may have leading
  zeros. The limit on hours is on the hours alone, so `24:59:59` is an OFFSET.
- A future that supplies no change, such as `JST-9`, is checked and leaves no trace in the table.
- The real zones' futures make their table at most 5% larger, and at most twice as slow to open.
- Nothing limits what a sound table may cost, since devices open their own maker's tables.
