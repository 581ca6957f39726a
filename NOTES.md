# Notes

## Open questions
None.

## Rules that must always hold
1. I get back exactly the history that I put in. No change is lost, added or moved by a second,
   whatever other zones are in the table.
2. A rule replaces my changes only if it reproduces every one of them to the second.
3. A local time that was skipped is reported as skipped, and one that happened never is.
4. A local time that happened twice gives both instants, earlier first.
5. Queries read the table where it lies. They unpack nothing and allocate nothing.
6. A damaged table is refused when I open it, and doesn't crash a query later.
7. Hundreds of real zones fit in tens of kilobytes.
8. A zone with a future answers every query exactly as if I had listed all of that future's changes
   myself.
9. A future that contradicts my history is refused, and one that's accepted never moves, hides or
   repeats a listed change.
10. Programs that give no future need no edit, and get the same bytes. Tables already built still
    open, and a device with older code refuses any table that it would misread.
11. I can write any real zone's name in any mix of capitals, and get that zone.
12. A name that differs from every zone's in more than its ASCII capitals finds nothing.
13. A program that's marked `must not panic` can open a table, find a zone and query it, and still
    be released.
14. I can ask for the next change, or the offset in force, at any time at all, and get the right
    answer.
15. Where names differ only in capitals, each one's own spelling finds its own zone, and any other
    spelling finds the first that's listed.

## Other rules
- A history is never extended by guesswork. With no future, its last offset stays for good.
- A local time that happened three times or more has an answer of its own, which isn't "twice".
- Nothing limits what a sound table may cost, since devices open their own maker's tables.
- The real zones' futures make their table at most 5% larger, and at most twice as slow to open.
- In a future's text, minutes and seconds have exactly two digits. Any other number may have leading
  zeros. The limit on hours is on the hours alone, so `24:59:59` is an OFFSET.
- A future that supplies no change, such as `JST-9`, is checked and leaves no trace in the table.
- A listed change that leaves the offset as it was, or changes only its abbreviation, is kept, and
  `next_change` reports it.
- A change applies from its own second, so `next_change` at that second gives the one after it.
- Changes that are out of order or share a second are refused, and aren't sorted or merged.
- Any text is a name. `add` compares names byte for byte, and `names` spells each as it was added.
- In a lookup, `A` to `Z` match `a` to `z`, even in a table that's already built. Every other
  character matches only itself, and nothing is trimmed.
- A lookup by a zone's own spelling is a binary search. Among the real zones, any other takes under
  0.1 ms, however long the name is and whether or not it finds one.
- An offset can be any `i32` of seconds.
- A rule makes from 1 to 31 changes a year, each on a fixed date or on a weekday within a fixed
  week. Other patterns, and runs that are too short to save room, are stored as differences.
- The same zones, added in the same order, always give the same bytes.
