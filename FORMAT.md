# The format
A table is these parts in order, with nothing between them. A *column* is a list of bit-packed
numbers (format/columns.stet), and *texts* are a column of positions followed by UTF-8
(format/texts.stet). A column of *bounds* has one more row than the things that it describes, and
each thing has the rows from its own bound up to the next.

| Part | Kind | Holds |
|-|-|-|
| signature | 4 bytes | `PTZ1` |
| abbreviations | texts | Such as `CET` |
| areas | texts | Each name up to its last slash, such as `Europe/`, sorted |
| places | texts | The rest of each zone's name, sorted within its area |
| area bounds | column | Each area's places |
| zone histories | column | Each place's history. Zones whose histories are equal have the same one |
| history bounds | column | Each history's stretches |
| initial offsets | column | Each history's offset before its first change |
| lowest offsets | column | Each history's offset that has the fewest seconds |
| highest offsets | column | Each history's offset that has the most |
| offset seconds | column | Each offset's seconds ahead of UTC |
| offset labels | column | Twice its abbreviation's row, plus 1 for daylight saving time |
| stretch starts | column | The universal time of each stretch's first change |
| stretch offsets | column | The offset that this change brings in |
| stretch bodies | column | 64 × where the body starts, + 32 for a rule, + how many steps or clauses it has |
| stretch extras | column | For steps, the offset that the first can go back to. For a rule, the count of changes, including the first, or a negative number (see below) |
| clause times | column | When each clause of a rule comes in a year (format/yearly.stet) |
| clause offsets | column | The offset that it brings in |
| steps | LEB128 size, then bytes | The differences between changes (format/steps.stet) |
| padding | 16 zeros | Room for a 64-bit load at the end of any part |
| checksum | 4 bytes | The CRC-32 of all that's before it, little-endian |

The changes that a zone's future adds are its *tail*. That's its last stretch: a rule that runs to
the end of the range of times. Its count would widen the whole column, so its extra is negative, and
the count is that extra plus clauses × (1,141,709,100 − the start's year), where the year is
`year_near` of format/yearly.stet. Code from before futures refuses such a table as malformed, since
it takes the extra for a count below 1.

`open` may let a table differ from this where no answer depends on it: in padding, in spare bits,
and in steps, clauses and indexes that nothing uses. A history's lowest and highest offsets need
only enclose those that it has.

Names are stored as they were spelled, and sorted by their bytes. A lookup is a binary search of the
areas and then the places. If that finds nothing, it scans them, ignoring ASCII capitals.

A query finds its stretch by a binary search of the starts. It then takes at most 31 steps, or works
out the year and evaluates a few of the rule's clauses.

Any number of stretches can point to the same rule or the same steps. Most steps say only "this much
later, go back to the offset before", so New York and Chicago can share those of the years in which
they changed their clocks on the same nights.
