// How a name is stored and found, and what's proved about `Table.zone`.
//
// A name is stored in two parts. Its area, such as "Europe/", runs up to its last slash, and its
// place is the rest. Each area has a range of the places' rows, and each of those rows is a zone.
part of packedzones

// A lookup succeeds exactly when a listed name differs from it in nothing but ASCII capitals.
pub proof fn finds_just_listed_names(table: Table, name: Str) {
  claim (table.zone(name) is not none)
    == any listed in table.names() { listed.equals_no_case_ascii(name) }

  finds_just_stored_names(table, name)
}

// What a lookup finds is the zone of a listed name that differs from it only in ASCII capitals.
pub proof fn finds_a_listed_zone(table: Table, name: Str) {
  require table.zone(name) is not none

  claim any listed in table.names() {
    listed.equals_no_case_ascii(name) and identical(table.zone(name), table.zone(listed))
  }

  finds_a_stored_name(table, name)
}

// A listed name finds its zone in any capitals, unless another differs from it only in those.
pub proof fn ignores_capitals(table: Table, listed: Text, name: Str) {
  require table.names().has(listed), listed.equals_no_case_ascii(name)
  require every other in table.names() { other == listed or not other.equals_no_case_ascii(listed) }

  claim table.zone(name) is not none and identical(table.zone(name), table.zone(listed))

  // The name finds something, which can only be the listed one's zone.
  finds_just_stored_names(table, name)

  finds_a_stored_name(table, name)
  prove every other: Text {
    if other.equals_no_case_ascii(name) { other.equals_no_case_ascii(listed) }
  }
}

// Whether a row is one of an area's places, and the two together are a name.
spec fn Parts.spells(self, area: Int, row: Int, name: Str) -> Bool {
  @area_bounds.value(area) <= row < @area_bounds.value(area + 1)
    and name.bytes == @areas.value(area) + @places.value(row)
}

// Whether any row spells a name.
spec fn Parts.has_name(self, name: Str) -> Bool {
  any area in 0..@areas.size { @has_name_before(area, @area_bounds.value(area + 1), name) }
}

// Whether one of an area's rows before `end` does.
spec fn Parts.has_name_before(self, area: Int, end: Int, name: Str) -> Bool {
  any row in @area_bounds.value(area)..end { @spells(area, row, name) }
}

// Whether a row spells a name, in whichever area it's in.
spec fn Parts.is_named(self, row: Int, name: Str) -> Bool {
  opaque
  any area in 0..@areas.size { @spells(area, row, name) }
}

spec fn Parts.is_named_no_case(self, row: Int, name: Str) -> Bool {
  any listed: Text { @is_named(row, listed) and listed.equals_no_case_ascii(name) }
}

// Whether one of the table's names differs from this in nothing but ASCII capitals.
spec fn Parts.has_name_no_case(self, name: Str) -> Bool {
  any listed: Text { @has_name(listed) and listed.equals_no_case_ascii(name) }
}

// Whether an area and one of its places each match their part of a name, whatever the capitals.
spec fn Parts.matches(self, area: Int, row: Int, name: Str) -> Bool {
  @area_bounds.value(area) <= row < @area_bounds.value(area + 1)
    and @areas.value(area).equals_no_case_ascii(split_name(name).0.bytes)
    and @places.value(row).equals_no_case_ascii(split_name(name).1.bytes)
}

// Whether two texts are a name up to its last slash, and the rest of it.
spec fn is_split(area: [u8], place: [u8]) -> Bool {
  (area.size == 0 or area[area.size - 1] == '/') and not place.has('/')
}

// Splits a name after its last slash, so that an area such as "Europe/" is stored only once.
fn split_name(name: Str) -> (Str, Str) {
  claim result.0.bytes + result.1.bytes == name.bytes
  claim is_split(result.0.bytes, result.1.bytes)
  claim never panics

  area_size = if name.find_last('/') is some(slash) { slash + 1 } else { 0 }
  (name[..area_size], name[area_size..])
}

// Returns the row of the place that has exactly this name.
fn Table.find(self, name: Str) -> Int? {
  claim if result is some(row) { 0 <= row < @parts.places.size and @parts.is_named(row, name) }

  claim never panics

  (area_name, place) = split_name(name)
  area = try @parts.areas.find(0, @parts.areas.size, area_name)
  (start, end) = @parts.area_bounds.range(area)
  @parts.places.find(start, end, place)
}

// Returns the first row that has this name, whatever its capitals. Names are sorted by their bytes,
// so this can't be a binary search, and several areas may match, such as "LAB/" and "Lab/".
fn Table.find_no_case(self, name: Str) -> Int? {
  claim match result {
    some(row) => any area in 0..@parts.areas.size { @parts.matches(area, row, name) }
    none => every area in 0..@parts.areas.size {
      every row: Int { not @parts.matches(area, row, name) }
    }
  }

  claim never panics

  (area_name, place) = split_name(name)
  for area in 0..@parts.areas.size {
    if not @parts.areas.get(area).equals_no_case_ascii(area_name) { continue }
    (start, end) = @parts.area_bounds.range(area)
    for row in start..end {
      invariant every done in start..row { not @parts.matches(area, done, name) }

      if @parts.places.get(row).equals_no_case_ascii(place) { return row }
    }
  }

  none
}
