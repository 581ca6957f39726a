// A compact table of time zones' clock changes, which is queried in place.
//
// A universal time is a count of seconds since 1970-01-01 00:00 UTC, with no leap seconds. A local
// time is the same count for what a zone's clocks show.

pub module

part builder, opening

import crc
import ./format/columns { Column }
import ./format/offsets { Allowed }
import ./format/period { Period, forever }
import ./format/stretches { Stretches, Timeline }
import ./format/texts { Texts }
import ./local_time
import ./packing/history { History, Mark }
import ./packing/packer { Packer }

// A time to ask about. The range leaves room to add any offset.
pub type Time = Int where -(1 << 62) <= it <= 1 << 62

// How a zone's clocks are set. They show universal time plus `seconds`.
pub data Offset { seconds: i32, is_dst: Bool = false, abbreviation: Str = "" }

// From the universal time `at` on, the zone has this offset.
pub data Change { at: Int, offset: Offset }

pub type Instants = local_time.Instants
pub type Repeats = local_time.Repeats

// A view of a table's bytes, which it borrows. FORMAT.md describes these fields.
pub type Table {
  abbreviations: Texts,
  areas: Texts,
  places: Texts,
  area_bounds: Column,
  zone_histories: Column,
  history_bounds: Column,
  initial_offsets: Column,
  lowest_offsets: Column,
  highest_offsets: Column,
  offset_seconds: Column,
  offset_labels: Column,
  stretches: Stretches,
}

// One zone of a table. Find it once, and keep it for any number of queries.
pub type Zone { table: read Table, timeline: Timeline, lowest_seconds: i32, highest_seconds: i32 }

// Returns the zone that has exactly this name.
pub fn Table.zone(self, name: Str) -> Zone? {
  from self

  claim never allocates

  (area_name, place) = split_name(name)
  area = try @areas.find(0, @areas.count(), area_name)
  row = try @places.find(@area_bounds.get(area), @area_bounds.get(area + 1), place)
  @history(@zone_histories.get(row))
}

// Returns the zones' names, sorted by what's before the last slash and then by the rest.
pub fn Table.names(self) -> List<Text> {
  var names = List<Text>()
  for area in 0..@areas.count() {
    for row in @area_bounds.get(area)..@area_bounds.get(area + 1) {
      names.push("{@areas.get(area)}{@places.get(row)}")
    }
  }

  names
}

// Returns the offset that's in force at a universal time.
pub fn Zone.offset_at(self, universal: Time) -> Offset {
  claim never allocates

  @table.offset(@period_at(universal).offset)
}

// Returns what the zone's clocks show at a universal time.
pub fn Zone.to_local(self, universal: Time) -> Int {
  claim never allocates

  universal + @table.seconds(@period_at(universal).offset)
}

// Returns the universal times at which the zone's clocks show a local time.
pub fn Zone.to_universal(self, local: Time) -> Instants {
  claim never allocates

  @find_instants(local, _ => {})
}

// Calls `visit` with each universal time at which the clocks show a local time, earliest first.
pub fn Zone.each_instant(self, local: Time, visit: fn(Int)) { _ = @find_instants(local, visit) }

inline fn Zone.find_instants(self, local: Time, visit: fn(Int)) -> Instants {
  local_time.find(local, @lowest_seconds, @highest_seconds, time => @span_at(time), visit)
}

inline fn Zone.span_at(self, universal: Int) -> local_time.Span {
  period = @period_at(universal)
  local_time.Span { seconds: @table.seconds(period.offset), end: period.end }
}

// Returns the first change that's later than a universal time, or none if there are no more.
pub fn Zone.next_change(self, after: Time) -> Change? {
  claim never allocates

  period = @period_at(after)
  if period.end == forever { return none }
  Change { at: period.end, offset: @table.offset(period.next_offset) }
}

inline fn Zone.period_at(self, universal: Int) -> Period {
  @table.stretches.period_at(@timeline, universal)
}

fn Table.history(self, row: Int) -> Zone {
  (first, end) = (@history_bounds.get(row), @history_bounds.get(row + 1))
  Zone {
    table: self,
    timeline: @stretches.timeline(first, end, @initial_offsets.get(row)),
    lowest_seconds: @seconds(@lowest_offsets.get(row)),
    highest_seconds: @seconds(@highest_offsets.get(row)),
  }
}

fn Table.offset(self, number: Int) -> Offset {
  label = @offset_labels.get(number)
  Offset {
    seconds: @seconds(number),
    is_dst: label & 1 == 1,
    abbreviation: @abbreviations.get(label >> 1),
  }
}

inline fn Table.seconds(self, offset: Int) -> i32 { i32(@offset_seconds.get(offset)) }

// Splits a name after its last slash, so that an area such as "Europe/" is stored only once.
fn split_name(name: Str) -> (Str, Str) {
  area_size = if name.find_last('/') is some(slash) { slash + 1 } else { 0 }
  (name[..area_size], name[area_size..])
}
