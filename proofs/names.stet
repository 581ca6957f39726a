// The steps behind the lemmas in names.stet, which show why a name can be looked up in two parts.
part of packedzones

// A slash matches only a slash, so a name that matches a stored one splits where that does.
proof fn splits_as_stored(parts: Parts, area: Int, row: Int, listed: Str, name: Str) {
  require parts.names_are_sound(), 0 <= area < parts.areas.size
  require parts.spells(area, row, listed), listed.equals_no_case_ascii(name)

  claim parts.matches(area, row, name)

  prove parts.is_sound_area(area)
}

// The areas and their places are sorted, so the two binary searches can't miss a stored name.
proof fn searches_find(parts: Parts, area: Int, row: Int, name: Str) {
  require parts.names_are_sound(), 0 <= area < parts.areas.size, parts.spells(area, row, name)

  spec start = parts.area_bounds.value(area)
  spec end = parts.area_bounds.value(area + 1)

  claim parts.areas.find(0, parts.areas.size, split_name(name).0) == area
  claim parts.places.find(start, end, split_name(name).1) == row

  // Its parts are stored just as they're asked for.
  splits_as_stored(parts, area, row, name, name)
  prove parts.areas.value(area) == split_name(name).0.bytes
  prove parts.places.value(row) == split_name(name).1.bytes  // So the second search finds it.

  // No other row has the same text.
  prove parts.is_sound_area(area)
  texts.all_ascend(parts.areas, 0, parts.areas.size)
  texts.all_ascend(parts.places, start, end)
}

// Parts that match are, together, a listed name that matches.
proof fn joins_as_listed(parts: Parts, area: Int, row: Int, name: Str) {
  require parts.names_are_sound(), 0 <= area < parts.areas.size, parts.matches(area, row, name)

  claim parts.is_named_no_case(row, name)

  prove (parts.areas.get(area).bytes + parts.places.get(row).bytes).equals_no_case_ascii(name.bytes)
}

proof fn finds_exactly(table: Table, row: Int, name: Str) {
  require table.parts.is_named(row, name)

  claim table.find(name) == row

  prove every area in 0..table.parts.areas.size {
    if table.parts.spells(area, row, name) { table.find(name) == row }
  } by {
    searches_find(table.parts, area, row, name)
  }
}

// The scan finds a name that matches, if there is one.
proof fn scan_finds(table: Table, name: Str) {
  spec parts = table.parts

  claim match table.find_no_case(name) {
    some(row) => parts.is_named_no_case(row, name)
    none => not parts.has_name_no_case(name)
  }

  prove every area in 0..parts.areas.size {
    every row: Int {
      if parts.matches(area, row, name) { parts.is_named_no_case(row, name) }
    }
  } by {
    joins_as_listed(parts, area, row, name)
  }

  prove every area in 0..parts.areas.size {
    every row: Int {
      every listed: Text {
        if parts.spells(area, row, listed) and listed.equals_no_case_ascii(name) {
          parts.matches(area, row, name)
        }
      }
    }
  } by {
    splits_as_stored(parts, area, row, listed, name)
  }
}

proof fn matches_itself(name: Text) { claim name.equals_no_case_ascii(name) }

proof fn finds_just_stored_names(table: Table, name: Str) {
  claim (table.zone(name) is not none) == table.parts.has_name_no_case(name)

  matches_itself(name)
  scan_finds(table, name)
}

proof fn finds_a_stored_name(table: Table, name: Str) {
  require table.zone(name) is not none

  claim any listed: Text {
    table.parts.has_name(listed)
      and listed.equals_no_case_ascii(name)
      and identical(table.zone(name), table.zone(listed))
  }

  scan_finds(table, name)
  if (table.find(name) else table.find_no_case(name)) is some(row) {
    prove every listed: Text {
      if table.parts.is_named(row, listed) {
        table.parts.has_name(listed) and identical(table.zone(name), table.zone(listed))
      }
    } by {
      finds_exactly(table, row, listed)
    }
  }
}
