// A compact table of time zones' clock changes, which is queried in place.
//
// A universal time is a count of seconds since 1970-01-01 00:00 UTC, with no leap seconds. A local
// time is the same count for what a zone's clocks show.

pub module

part builder, local_time, names, opening, proofs/local_time, proofs/names, read_back

import crc
import ./format/columns { Column, Value }
import ./format/limits
import ./format/listing { Entry }
import ./format/offsets { Allowed }
import ./format/period { Period, forever }
import ./format/stretches { Stretches, Timeline }
import ./format/tail { Tail }
import ./format/texts { Texts }
import ./packing/history { History, Mark }
import ./packing/packer { Packer }
import ./schedule { Schedule }

// A time to convert. The range leaves room to add any offset.
pub type Time = Int where -(1 << 62) <= it <= 1 << 62

// How a zone's clocks are set. They show universal time plus `seconds`.
pub data Offset { seconds: i32, is_dst: Bool = false, abbreviation: Str = "" }

// From the universal time `at` on, the zone has this offset.
pub data Change { at: Int, offset: Offset }

// A view of a table's bytes, which it borrows.
pub type Table { parts: Parts }
  claim @parts.are_sound()

// FORMAT.md describes these fields.
type Parts {
  abbreviations: Texts,
  areas: Texts,
  places: Texts,
  area_bounds: Column,
  zone_histories: Column,
  history_bounds: Column,
  initial_offsets: Column,
  lowest_offsets: Column,
  highest_offsets: Column,
  offset_seconds: Column,
  offset_labels: Column,
  stretches: Stretches,
}

// One zone of a table. Find it once, and keep it for any number of queries.
pub type Zone { parts: read Parts, timeline: Timeline, lowest_seconds: i32, highest_seconds: i32 }
  claim @parts.offsets_are_sound()
  claim @parts.stretches.has_timeline(@timeline)
  claim @parts.allowed(@lowest_seconds, @highest_seconds).includes(@timeline.initial)
  claim @parts.allowed(@lowest_seconds, @highest_seconds).includes_all(@changes())

// The changes that the table stores for the zone, as a plain list.
spec fn Zone.changes(self) -> [Entry] { @parts.stretches.changes(@timeline.first, @timeline.end) }

// Whether the zone has exactly this history.
pub spec fn Zone.is_exactly(self, initial: Offset, changes: [Change]) -> Bool {
  @parts.has_offset(@timeline.initial, initial)
    and @changes().size == changes.size
    and every index, change in changes {
      @changes()[index].at == change.at
        and @parts.has_offset(@changes()[index].offset, change.offset)
    }
}

// The number of the offset that's in force at a universal time.
spec fn Zone.number_at(self, universal: Int) -> Int {
  listing.offset_at(@timeline.initial, @changes(), universal)
}

// What the zone's clocks show at a universal time.
spec fn Zone.clock_at(self, universal: Int) -> Int {
  opaque
  universal + @parts.offset_seconds.value(@number_at(universal))
}

// Whether an offset is the one that the table stores under a number.
spec fn Parts.has_offset(self, number: Int, offset: Offset) -> Bool {
  label = @offset_labels.value(number)
  offset.seconds == @offset_seconds.value(number)
    and offset.is_dst == (label % 2 == 1)
    and offset.abbreviation.bytes == @abbreviations.value(label / 2)
}

// Returns the zone that has this name, whatever its ASCII capitals. If several do, it's the one
// that's spelled exactly so, or else the first that `names` lists.
pub fn Table.zone(self, name: Str) -> Zone? {
  from self

  // The three lemmas at the top of names.stet say what's found. As claims here, a program that
  // imports the package would have to prove them again.
  claim if result is some(zone) { identical(zone.parts, @parts) }
  claim never allocates
  claim never panics
  claim terminates

  // Splitting a name reads all of it, so one that's too long to be here is turned away first.
  if name.size > @parts.areas.total_bytes() + @parts.places.total_bytes() { return none }
  row = try (@find(name) else @find_no_case(name))
  @parts.history(@parts.zone_histories.get(row))
}

// Returns the zones' names, sorted by what's before the last slash and then by the rest.
pub fn Table.names(self) -> List<Text> {
  claim every name: Text { result.has(name) == @parts.has_name(name) }
  claim never panics
  claim terminates

  var names = List<Text>()
  for area in 0..@parts.areas.size {
    spec earlier = names
    (start, end) = @parts.area_bounds.range(area)
    for row in start..end {
      invariant every name: Text {
        names.has(name) == (earlier.has(name) or @parts.has_name_before(area, row, name))
      }

      names.push("{@parts.areas.get(area)}{@parts.places.get(row)}")
    }
  }

  names
}

// Returns the offset that's in force at a universal time.
pub fn Zone.offset_at(self, universal: Int) -> Offset {
  claim @parts.has_offset(@number_at(universal), result)
  claim never allocates
  claim never panics
  claim terminates

  @parts.offset(@period_at(universal).offset)
}

// Returns what the zone's clocks show at a universal time.
pub fn Zone.to_local(self, universal: Time) -> Int {
  claim result == @clock_at(universal)
  claim result == universal + @offset_at(universal).seconds
  claim never allocates
  claim never panics
  claim terminates

  universal + @parts.seconds(@period_at(universal).offset)
}

// Returns the universal times at which the zone's clocks show a local time.
pub fn Zone.to_universal(self, local: Time) -> Instants {
  // The answer has every instant that shows the local time, and no other.
  claim every time: Int {
    is_shown = @clock_at(time) == local
    match result {
      :skipped(_) => not is_shown
      :once(only) => is_shown == (time == only)
      :twice(earlier, later) => earlier < later and is_shown == (time == earlier or time == later)
      :many(repeats) => if is_shown { repeats.first <= time <= repeats.last }
    }
  }

  claim if result is :skipped(jump) { @jumps_over(local, jump) }
  claim if result is :many(repeats) {
    repeats.count == @instants(local).size > 2
      and @clock_at(repeats.first) == local
      and @clock_at(repeats.last) == local
  }

  claim never allocates
  claim never panics
  claim terminates

  proof lists_every_instant(self, local)
  @find_instants(local, _ => {})
}

// Calls `visit` with each universal time at which the clocks show a local time, earliest first.
pub fn Zone.each_instant(self, local: Time, visit: fn(Int)) { _ = @find_instants(local, visit) }

// Returns the first change that's later than a universal time, or none if there are no more.
pub fn Zone.next_change(self, after: Int) -> Change? {
  claim match @changes().get(listing.count_until(@changes(), after)) {
    some(next) => result is some(change)
      and change.at == next.at
      and @parts.has_offset(next.offset, change.offset)
    none => result is none
  }

  claim if result is some(change) { change.at > after }
  claim never allocates
  claim never panics
  claim terminates

  period = @period_at(after)
  if period.end == forever { return none }
  Change { at: period.end, offset: @parts.offset(period.next_offset) }
}

inline fn Zone.period_at(self, universal: Int) -> Period {
  spec allowed = @parts.allowed(@lowest_seconds, @highest_seconds)

  claim listing.is_period_at(result, @timeline.initial, @changes(), universal)
  claim allowed.includes(result.offset) and allowed.includes(result.next_offset)
  claim result.end == forever or universal < result.end
  claim (result.end == forever) == (listing.count_until(@changes(), universal) == @changes().size)
  claim never panics

  proof listing.splits_at(@changes(), universal)
  @parts.stretches.period_at(@timeline, universal)
}

fn Parts.history(self, row: Int) -> Zone {
  proved require @are_sound(), 0 <= row < @initial_offsets.size

  claim identical(result.parts, self)
  claim never panics

  prove @is_sound_history(row)
  (first, end) = @history_bounds.range(row)
  Zone {
    parts: self,
    timeline: @stretches.timeline(first, end, @initial_offsets.get(row)),
    lowest_seconds: @seconds(@lowest_offsets.get(row)),
    highest_seconds: @seconds(@highest_offsets.get(row)),
  }
}

fn Parts.offset(self, number: Int) -> Offset {
  proved require @offsets_are_sound(), 0 <= number < @offset_seconds.size

  claim @has_offset(number, result)
  claim never panics

  label = @offset_labels.get(number)
  Offset {
    seconds: @seconds(number),
    is_dst: label & 1 == 1,
    abbreviation: @abbreviations.get(label >> 1),
  }
}

inline fn Parts.seconds(self, offset: Int) -> i32 { i32(@offset_seconds.get(offset)) }

inline fn Parts.allowed(self, lowest: Int, highest: Int) -> Allowed {
  Allowed { seconds: @offset_seconds, lowest, highest }
}

// A zone that has exactly some history answers as that plain list does, at any time at all.
pub proof fn answers_as_listed(zone: Zone, initial: Offset, changes: [Change], time: Int) {
  require zone.is_exactly(initial, changes)

  claim zone.offset_at(time)
    == (changes.last_where(change => change.at <= time)?.offset else initial)
  claim zone.next_change(time) == changes.first_where(change => change.at > time)

  listing.splits_at(zone.changes(), time)
}
