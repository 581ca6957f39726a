// Finds the parts of a table in its bytes, and checks all that the queries take for granted.
part of packedzones

// The last character is the format's version.
const signature = "PTZ1"

pub type InvalidTable = not_a_table | bad_checksum | malformed

InvalidTable is Shown {
  fn text(self) -> Text {
    match self {
      :not_a_table => "this isn't a table of packed time zones, or it's of another version"
      :bad_checksum => "the table of time zones is damaged or incomplete"
      :malformed => "the table of time zones has a good checksum, but doesn't follow the format"
    }
  }
}

// Returns a view of the bytes that `Builder.build` wrote. It reads the whole table once to check
// it, so keep the result.
pub fn Table.open(bytes: [u8]) -> Table fails InvalidTable {
  claim never allocates

  if not bytes.starts_with(signature) { fail :not_a_table }
  contents = bytes[..bytes.size - 4]
  if bytes.load_le32(contents.size) != crc.crc32(0, contents) { fail :bad_checksum }
  read_table(contents) else fail :malformed
}

fn read_table(bytes: [u8]) -> Table? {
  var at = signature.size
  table = Table {
    abbreviations: try texts.read(bytes, edit at),
    areas: try texts.read(bytes, edit at),
    places: try texts.read(bytes, edit at),
    area_bounds: try columns.read(bytes, edit at),
    zone_histories: try columns.read(bytes, edit at),
    history_bounds: try columns.read(bytes, edit at),
    initial_offsets: try columns.read(bytes, edit at),
    lowest_offsets: try columns.read(bytes, edit at),
    highest_offsets: try columns.read(bytes, edit at),
    offset_seconds: try columns.read(bytes, edit at),
    offset_labels: try columns.read(bytes, edit at),
    stretches: try stretches.read(bytes, edit at),
  }

  is_sound = at == bytes.size
    and table.has_sound_names()
    and table.has_sound_offsets(bytes.size)
    and table.has_sound_histories()

  if is_sound { table } else { none }
}

// Whether `zone` can find every name, and each has a history.
fn Table.has_sound_names(self) -> Bool {
  if not @area_bounds.holds_bounds(@areas.count(), @places.count()) { return false }
  if not @areas.is_sorted(0, @areas.count()) { return false }
  for area in 0..@areas.count() {
    (start, end) = (@area_bounds.get(area), @area_bounds.get(area + 1))
    if split_name(@areas.get(area)).1 != "" or not @places.is_sorted(start, end) { return false }
    for row in start..end {
      if @places.get(row).has('/') { return false }
    }
  }

  @zone_histories.size == @places.count() and @zone_histories.holds_indexes(@initial_offsets.size)
}

fn Table.has_sound_offsets(self, table_size: Size) -> Bool {
  // Offsets all differ, so each takes at least a bit. A larger count would only keep these loops
  // busy, perhaps for years.
  count = @offset_seconds.size
  if count > 8 * table_size or @offset_labels.size != count { return false }
  for row in 0..count {
    if i32.of(@offset_seconds.get(row)) is none { return false }
  }

  @offset_labels.holds_indexes(2 * @abbreviations.count())
}

fn Table.has_sound_histories(self) -> Bool {
  count = @initial_offsets.size
  offset_count = @offset_seconds.size
  has_sound_rows = count <= @places.count()
    and @history_bounds.holds_bounds(count, @stretches.count())
    and @lowest_offsets.size == count
    and @lowest_offsets.holds_indexes(offset_count)
    and @highest_offsets.size == count
    and @highest_offsets.holds_indexes(offset_count)

  if not has_sound_rows { return false }
  for row in 0..count {
    (first, end) = (@history_bounds.get(row), @history_bounds.get(row + 1))
    allowed = Allowed {
      seconds: @offset_seconds,
      lowest: @seconds(@lowest_offsets.get(row)),
      highest: @seconds(@highest_offsets.get(row)),
    }

    if not allowed.has(@initial_offsets.get(row)) { return false }
    if not @stretches.is_sound(first, end, allowed) { return false }
  }

  true
}
