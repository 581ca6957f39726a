# Notes

## Open questions
- **What happens after a zone's last listed change?** SPEC.md doesn't say. Its last offset stays for
  good, and no rule is carried on into years that weren't listed, since that would invent changes.
  A caller who wants summer time until 2400 lists it until 2400, which takes almost no room.
- **What if a local time happened three times or more?** SPEC.md stops at two, but an invented
  history can go further. Such a history is accepted, and the answer is a case of its own, so that
  it can't be mistaken for "twice".
- **Will a device open tables that a stranger wrote?** SPEC.md doesn't say, so nothing limits what a
  sound table may cost. A small one can make `names` run out of memory, or `open` take seconds, as
  README.md shows. If that matters, `names` could give one name at a time, which changes its
  callers, and `open` could take a limit on its work, which refuses some sound tables.

## Rules that must always hold
1. I get back exactly the history that I put in. No change is lost, added or moved by a second,
   whatever other zones are in the table.
2. A rule replaces my changes only if it reproduces every one of them to the second.
3. A local time that was skipped is reported as skipped, and one that happened never is.
4. A local time that happened twice gives both instants, earlier first.
5. Queries read the table where it lies. They unpack nothing and allocate nothing.
6. A damaged table is refused when I open it, and doesn't crash a query later.
7. Hundreds of real zones fit in tens of kilobytes.

## Other rules
- A listed change that leaves the offset as it was, or changes only its abbreviation, is kept, and
  `next_change` reports it.
- A change applies from its own second, so `next_change` at that second gives the one after it.
- Changes that are out of order or share a second are refused, and aren't sorted or merged.
- Any text is a name, and names are compared byte for byte.
- An offset can be any `i32` of seconds.
- A rule makes from 1 to 31 changes a year, each on a fixed date or on a weekday within a fixed
  week. Other patterns, and runs that are too short to save room, are stored as differences.
- The same zones, added in the same order, always give the same bytes.
