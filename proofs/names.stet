// Why a name can be looked up in two parts.
part of packedzones

// Whether an area and one of its places each match their part of a name, whatever the capitals.
spec fn Parts.matches(self, area: Int, row: Int, name: Str) -> Bool {
  @area_bounds.value(area) <= row < @area_bounds.value(area + 1)
    and @areas.value(area).equals_no_case_ascii(split_name(name).0.bytes)
    and @places.value(row).equals_no_case_ascii(split_name(name).1.bytes)
}

// A slash matches only a slash, so a name that matches a stored one splits where that does.
proof fn splits_as_stored(parts: Parts, area: Int, row: Int, listed: Str, name: Str) {
  require parts.are_sound_names(), 0 <= area < parts.areas.count()
  require parts.spells(area, row, listed), listed.equals_no_case_ascii(name)

  claim parts.matches(area, row, name)

  prove parts.is_sound_area(area)
}

proof fn joins_as_listed(parts: Parts, area: Int, row: Int, name: Str) {
  require parts.are_sound_names(), 0 <= area < parts.areas.count(), parts.matches(area, row, name)

  claim parts.is_named_no_case(row, name)

  prove (parts.areas.get(area).bytes + parts.places.get(row).bytes).equals_no_case_ascii(name.bytes)

  is_a_name(parts, area, row, "{parts.areas.get(area)}{parts.places.get(row)}", name)
}

proof fn is_a_name(parts: Parts, area: Int, row: Int, listed: Text, name: Str) {
  require 0 <= area < parts.areas.count(), parts.spells(area, row, listed)
  require listed.equals_no_case_ascii(name)

  claim parts.is_named_no_case(row, name)
}

proof fn matches_itself(parts: Parts, name: Text) {
  claim every row: Int {
    if parts.is_named(row, name) { parts.is_named_no_case(row, name) }
  }

  prove name.equals_no_case_ascii(name)
}

proof fn finds_a_stored_name(table: Table, name: Str) {
  require table.zone(name) is not none

  claim any listed: Text {
    table.parts.has_name(listed)
      and listed.equals_no_case_ascii(name)
      and identical(table.zone(name), table.zone(listed))
  }

  matches_itself(table.parts, name)
  if (table.parts.find(name) else table.parts.find_no_case(name)) is some(row) {
    prove table.parts.is_named_no_case(row, name)
    prove every listed: Text {
      if table.parts.is_named(row, listed) {
        table.parts.has_name(listed) and identical(table.zone(name), table.zone(listed))
      }
    } by {
      prove table.parts.find(listed) == row
    }
  }
}
