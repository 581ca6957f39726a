// Finds when a zone's clocks showed a local time.
part of packedzones

// When a zone's clocks showed a local time, as universal times.
pub type Instants =
  | once(Int)
  // The earlier is first.
  | twice(Int, Int)
  // They never showed it. This is the change that first took them past it.
  | skipped(Int)
  // Only an invented history does this. `Zone.each_instant` gives them all.
  | many(Repeats)

// A local time that happened three times or more.
pub data Repeats { first: Int, last: Int, count: Int }

// The universal times at which the clocks show a local time, earliest first. No offset is as far
// from 0 as 2^32 seconds.
pub spec fn Zone.instants(self, local: Int) -> [Int] { @instants_before(local, local + (1 << 32)) }

spec fn Zone.instants_before(self, local: Int, end: Int) -> [Int] {
  opaque
  range_list(local - (1 << 32), end).filter(time => @clock_at(time) == local)
}

// Whether the clocks were behind a local time until `jump`, and ahead of it at that second.
spec fn Zone.jumps_over(self, local: Int, jump: Int) -> Bool {
  @clock_at(jump) > local and every time: Int {
    if time < jump { @clock_at(time) < local }
  }
}

// Also calls `visit` with each instant, earliest first. Only the times that are within the zone's
// range of offsets from the local time can show it, and they're usually all in one period.
inline fn Zone.find_instants(self, local: Time, visit: fn(Int)) -> Instants {
  spec instants = @instants(local)

  claim match result {
    :skipped(jump) => instants == [] and @jumps_over(local, jump)
    :once(only) => instants == [only]
    :twice(earlier, later) => instants == [earlier, later]
    :many(repeats) => repeats.count == instants.size > 2
      and repeats.first == instants[0]
      and repeats.last == instants[instants.size - 1]
  }

  (earliest, latest) = (local - @highest_seconds, local - @lowest_seconds)
  proof shows_nothing_outside(self, local)

  // This is the loop's first pass when there's no change nearby. Entering the loop costs as much
  // again as the lookup does.
  nearest = @span_at(earliest)
  if nearest.end > latest {
    proof passes_span(self, local, earliest, latest + 1, nearest.seconds)
    visit(local - nearest.seconds)
    return :once(local - nearest.seconds)
  }

  var start = earliest, first = 0, last = 0, count = 0, jump: Int? = none
  loop {
    spec found = @instants_before(local, start)

    invariant earliest <= start <= latest and count == found.size and count <= start - earliest
    invariant if count > 0 { first == found[0] and last == found[count - 1] }
    invariant if count == 0 and jump is some(at) { @jumps_over(local, at) }
    invariant if count == 0 and jump is none {
      every time: Int {
        if time < start { @clock_at(time) < local }
      }
    }

    decreases latest - start

    span = @span_at(start)
    proof passes_span(self, local, start, min(span.end, latest + 1), span.seconds)
    instant = local - span.seconds
    if instant < start {
      if jump is none { jump = start }
    } else if instant < span.end {
      proof comes_first(self, local, min(span.end, latest + 1))
      if count == 0 { first = instant }
      last = instant
      count += 1
      visit(instant)
    }

    if span.end > latest { break }
    start = span.end
  }

  match count {
    0 => :skipped(jump else panic("a clock that never shows a time has to jump over it"))
    1 => :once(first)
    2 => :twice(first, last)
    else => :many(Repeats { first, last, count })
  }
}

// From the time that was asked about until `end`, the clocks show universal time plus `seconds`.
data Span { seconds: i32, end: Int }

inline fn Zone.span_at(self, universal: Int) -> Span {
  claim @lowest_seconds <= result.seconds <= @highest_seconds
  claim result.end == forever or universal < result.end
  claim every time in universal..result.end { @clock_at(time) == time + result.seconds }
  claim never panics

  period = @period_at(universal)
  prove every time in universal..period.end { @number_at(time) == period.offset } by {
    listing.splits_at(@changes(), universal)
    listing.splits_at(@changes(), time)
  }

  Span { seconds: @parts.seconds(period.offset), end: period.end }
}
