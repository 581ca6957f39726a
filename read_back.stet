// Checks a finished table against the builder that wrote it.
part of packedzones

// Whether the table has the builder's offsets and zones, and no other zone.
fn Builder.check_is_in(self, bytes: [u8]) -> Bool {
  claim if result { Table.open(bytes) returns table and @is_in(table) }

  table = Table.open(bytes) catch _ { return false }
  table.parts.places.size == @zone_histories.size
    and @check_has_names_of(table)
    and @check_offsets_are_in(table.parts)
    and @check_zones_are_in(table)
}

spec fn Builder.is_in(self, table: Table) -> Bool {
  @has_names_of(table.parts) and @offsets_are_in(table.parts) and @zones_are_in(table)
}

spec fn Builder.has_names_of(self, parts: Parts) -> Bool {
  every name: Text {
    if parts.has_name(name) { @zone_histories.has(name) }
  }
}

spec fn Builder.offsets_are_in(self, parts: Parts) -> Bool {
  every number in 0..@offsets.size {
    every offset: Offset {
      if @has_offset(number, offset) { parts.has_offset(number, offset) }
    }
  }
}

spec fn Builder.zones_are_in(self, table: Table) -> Bool {
  every name, row in @zone_histories { @zone_is_in(table, name, row) }
}

spec fn Builder.zone_is_in(self, table: Table, name: Str, row: Int) -> Bool {
  table.parts.has_name(name)
    and table.zone(name) is some(zone)
    and @histories.entry_list().get(row) is some(entry)
    and zone.stores(entry.key)
}

// Whether each name that the table lists was added.
fn Builder.check_has_names_of(self, table: Table) -> Bool {
  claim if result { @has_names_of(table.parts) }

  table.names().all(name => @zone_histories.has(name))
}

// Whether each offset's number means the same in the table as it does here.
fn Builder.check_offsets_are_in(self, parts: Parts) -> Bool {
  proved require parts.offsets_are_sound()

  claim if result { @offsets_are_in(parts) }

  if parts.offset_seconds.size != @offsets.size { return false }
  abbreviations = @abbreviations.keys()
  for number, stored in @offsets.keys() {
    found = parts.offset(number)
    is_same = found.seconds == stored.seconds
      and Int(found.is_dst) == stored.label % 2
      and found.abbreviation == abbreviations[stored.label / 2]

    if not is_same { return false }
  }

  true
}

fn Builder.check_zones_are_in(self, table: Table) -> Bool {
  claim if result { @zones_are_in(table) }

  histories = @histories.keys()
  for name, row in @zone_histories {
    if table.find(name) is none { return false }  // `zone` would accept other capitals.
    zone = table.zone(name) else return false
    if not zone.check_stores(histories[row]) { return false }
  }

  true
}

spec fn Zone.stores(self, history: History) -> Bool {
  @timeline.initial == history.initial and @changes() == history.changes()
}

spec fn Zone.starts_with(self, marks: [Mark]) -> Bool {
  every index, mark in marks {
    @changes().get(index) == Entry { at: mark.at, offset: mark.offset }
  }
}

// Whether the zone has exactly these changes, and none before, between or after them. A lookup
// gives the first change after a time, so it's enough to ask at the start of each period.
fn Zone.check_stores(self, history: History) -> Bool {
  claim if result { @stores(history) }

  var time = earliest_change - 1, offset = history.initial
  for done, mark in history.marks {
    invariant listing.count_until(@changes(), time) == done and @starts_with(history.marks[..done])
    invariant history.initial == if done == 0 { offset } else { @timeline.initial }

    period = Period { offset, end: mark.at, next_offset: mark.offset }
    if @period_at(time) != period { return false }
    proof listing.splits_at(@changes(), mark.at)
    (time, offset) = (mark.at, mark.offset)
  }

  last = @period_at(time)
  tail = history.tail else return last == Period.endless(offset)

  // A tail has too many changes to ask about. They have to come next, and be the zone's last.
  last.offset == offset
    and last.end == tail.turns.at(tail.start)
    and @parts.stretches.check_ends_with(@timeline, tail)
}

proof fn gives_back(builder: Builder, table: Table, name: Str, initial: Offset, changes: [Change]) {
  require builder.is_in(table), builder.has_zone(name, initial, changes)

  claim table.zone(name) is some(zone) and zone.is_exactly(initial, changes)

  row = builder.zone_histories[name]

  // This names the zone's row for the sake of a program that imports the package, which proves the
  // lemma again. Keep it even if the package's own proofs pass without it.
  prove builder.zone_is_in(table, name, row)
}
