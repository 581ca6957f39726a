// Lemmas that tie each stretch's changes to those of its whole history.
part of stretches

proof fn surrounds(stretches: Stretches, first: Int, row: Int, end: Int) {
  require first <= row < end

  claim stretches.changes(first, end)
    == stretches.changes(first, row) + stretches.row_changes(row) + stretches.changes(row + 1, end)
}

// Some rows' changes start with the first row's, and end in range.
proof fn spans_rows(stretches: Stretches, first: Int, end: Int) {
  require first < end, stretches.is_sound_row(first), stretches.is_sound_row(end - 1)

  spec changes = stretches.changes(first, end)

  claim changes.size > 0 and changes[changes.size - 1].at <= latest_change
  claim changes[0]
    == Entry { at: stretches.starts.value(first), offset: stretches.offsets.value(first) }

  surrounds(stretches, first, first, end)
}

proof fn starts_are_sorted(stretches: Stretches, first: Int, end: Int) {
  require stretches.are_sound(first, end)

  claim stretches.starts.is_sorted(first, end)

  prove every later in first..end {
    every row in first..later { stretches.starts.value(row) <= stretches.starts.value(later) }
  } by {
    surrounds(stretches, first, row, later)
    surrounds(stretches, first, later, end)
  }
}

// A stretch's period is the history's, once the next stretch has ended it.
proof fn finds_period(
  stretches: Stretches,
  timeline: Timeline,
  row: Int,
  time: Int,
  period: Period,
) {
  spec (first, end) = (timeline.first, timeline.end)

  require stretches.are_sound(first, end), first <= row < end, stretches.starts.value(row) <= time
  require row + 1 == end or time < stretches.starts.value(row + 1)
  require is_period_at(period, 0, stretches.row_changes(row), time)

  spec ended = if period.end == forever and row + 1 < end {
    Period {
      offset: period.offset,
      end: stretches.starts.value(row + 1),
      next_offset: stretches.offsets.value(row + 1),
    }
  } else {
    period
  }

  claim is_period_at(ended, timeline.initial, stretches.changes(first, end), time)
  claim period.end != forever or period.next_offset == period.offset

  (before, part, after) =
    (stretches.changes(first, row), stretches.row_changes(row), stretches.changes(row + 1, end))
  surrounds(stretches, first, row, end)
  if row + 1 < end { spans_rows(stretches, row + 1, end) }
  listing.counts_within(before, part, after, time)
}
