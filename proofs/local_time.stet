// Lemmas about the instants that show a local time.
part of packedzones

// `instants` has every time that shows the local time and no other, once each and in order.
pub proof fn lists_every_instant(zone: Zone, local: Int) {
  spec instants = zone.instants(local)

  claim every time: Int { instants.has(time) == (zone.clock_at(time) == local) } by {
    if zone.clock_at(time) == local {
      times = range_list(local - (1 << 32), local + (1 << 32))
      prove times[time - local + (1 << 32)] == time
    }
  }

  claim every later in 0..instants.size {
    every index in 0..later { instants[index] < instants[later] }
  }
}

// A span shows a local time at most once.
proof fn passes_span(zone: Zone, local: Int, start: Int, end: Int, seconds: Int) {
  require local - (1 << 32) <= start <= end
  require every time in start..end { zone.clock_at(time) == time + seconds }
  decreases end - start

  spec instant = local - seconds

  claim zone.instants_before(local, end)
    == zone.instants_before(local, start) + if start <= instant < end { [instant] } else { [] }

  if start < end {
    passes_span(zone, local, start, end - 1, seconds)
    passes_second(zone, local, end - 1)
  }
}

proof fn passes_second(zone: Zone, local: Int, time: Int) {
  require local - (1 << 32) <= time

  claim zone.instants_before(local, time + 1)
    == zone.instants_before(local, time) + if zone.clock_at(time) == local { [time] } else { [] }
}

// The instants that have been found so far are the first ones.
proof fn comes_first(zone: Zone, local: Int, end: Int) {
  require local - (1 << 32) <= end <= local + (1 << 32)
  decreases local + (1 << 32) - end

  claim zone.instants_before(local, end).is_prefix_of(zone.instants(local))

  if end < local + (1 << 32) { comes_first(zone, local, end + 1) }
}

proof fn stays_in_range(zone: Zone, time: Int) {
  claim zone.lowest_seconds <= zone.clock_at(time) - time <= zone.highest_seconds
}

// Before the times that are searched the clocks are behind the local time, and after them ahead.
proof fn shows_nothing_outside(zone: Zone, local: Int) {
  spec (earliest, latest) = (local - zone.highest_seconds, local - zone.lowest_seconds)

  claim every time: Int {
    if time < earliest { zone.clock_at(time) < local }
  } by {
    stays_in_range(zone, time)
  }

  claim zone.instants_before(local, earliest) == []
  claim zone.instants(local) == zone.instants_before(local, latest + 1)

  passes_other_times(zone, local, latest + 1, local + (1 << 32))
}

proof fn passes_other_times(zone: Zone, local: Int, start: Int, end: Int) {
  require local - (1 << 32) <= start <= end
  require end <= local - zone.highest_seconds or start > local - zone.lowest_seconds
  decreases end - start

  claim zone.instants_before(local, end) == zone.instants_before(local, start)

  if start < end {
    passes_other_times(zone, local, start, end - 1)
    stays_in_range(zone, end - 1)
  }
}
