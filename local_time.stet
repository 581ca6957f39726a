// Finds when a clock showed a local time, given a way to look up its periods.

// When a zone's clocks showed a local time, as universal times.
pub type Instants =
  | once(Int)
  // The earlier is first.
  | twice(Int, Int)
  // They never showed it. This is the change that first took them past it.
  | skipped(Int)
  // Only an invented history does this. `Zone.each_instant` gives them all.
  | many(Repeats)

// A local time that happened three times or more.
pub data Repeats { first: Int, last: Int, count: Int }

// From the time that was asked about until `end`, the clock shows universal time plus `seconds`.
pub data Span { seconds: i32, end: Int }

// Also calls `visit` with each instant, earliest first. Only the times that are within the clock's
// range of offsets from the local time can show it, and they're usually all in one span.
pub inline fn find(
  local: Int,
  lowest: i32,
  highest: i32,
  span_at: pure fn(Int) -> Span,
  visit: fn(Int),
) -> Instants {
  require -(1 << 62) <= local <= 1 << 62

  // The offsets are in the range that was given, and each lasts as long as its span says.
  spec is_clock = every time: Int {
    span = span_at(time)
    lowest <= span.seconds <= highest
      and (time < span.end or time == Int.max_value())
      and every later in time..span.end { span_at(later).seconds == span.seconds }
  }

  // The answer has every instant that shows the local time, and no other.
  claim if is_clock {
    every time: Int {
      is_shown = shows(span_at, time, local)
      match result {
        :skipped(_) => not is_shown
        :once(only) => is_shown == (time == only)
        :twice(earlier, later) => earlier < later and is_shown == (time == earlier or time == later)
        :many(repeats) => if is_shown { repeats.first <= time <= repeats.last }
      }
    }
  }

  claim if is_clock and result is :many(repeats) {
    shows(span_at, repeats.first, local)
      and shows(span_at, repeats.last, local)
      and any time in repeats.first + 1..repeats.last { shows(span_at, time, local) }
  }

  // This is the loop's first pass when there's no change nearby. Entering the loop costs as much
  // again as the lookup does.
  nearest = span_at(local - highest)
  if nearest.end > local - lowest {
    visit(local - nearest.seconds)
    return :once(local - nearest.seconds)
  }

  var start = local - highest, first = 0, last = 0, count = 0, jump: Int? = none
  spec var before_last = 0
  loop {
    invariant if is_clock and count > 0 {
      shows(span_at, first, local)
        and shows(span_at, last, local)
        and first <= last < start
        and (count == 1) == (first == last)
    }

    invariant if is_clock and count > 2 {
      first < before_last < last and shows(span_at, before_last, local)
    }

    invariant if is_clock {
      every time: Int {
        if time < start and shows(span_at, time, local) {
          count > 0 and first <= time <= last and (count > 2 or time == first or time == last)
        }
      }
    }

    span = span_at(start)
    instant = local - span.seconds
    if instant < start {
      if jump is none { jump = start }
    } else if instant < span.end {
      if count == 0 { first = instant }
      spec before_last = last
      last = instant
      count += 1
      visit(instant)
    }

    if span.end > local - lowest { break }
    start = span.end
  }

  match count {
    0 => :skipped(jump else panic("a clock that never shows a time has to jump over it"))
    1 => :once(first)
    2 => :twice(first, last)
    else => :many(Repeats { first, last, count })
  }
}

spec fn shows(span_at: pure fn(Int) -> Span, time: Int, local: Int) -> Bool {
  time + span_at(time).seconds == local
}
