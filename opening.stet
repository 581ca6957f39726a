// Finds the parts of a table in its bytes, and checks all that the queries take for granted.
part of packedzones

// The last character is the format's version.
const signature = "PTZ1"

pub type InvalidTable = not_a_table | bad_checksum | malformed

InvalidTable is Shown {
  fn text(self) -> Text {
    match self {
      :not_a_table => "this isn't a table of packed time zones, or it's of another version"
      :bad_checksum => "the table of time zones is damaged or incomplete"
      :malformed => "the table of time zones has a good checksum, but doesn't follow the format"
    }
  }
}

// Returns a view of the bytes that `Builder.build` wrote. It reads the whole table once to check
// it, so keep the result.
pub fn Table.open(bytes: [u8]) -> Table fails InvalidTable {
  claim if succeeds {
    bytes.starts_with(signature)
      and bytes.le32(bytes.size - 4) == crc.crc32(0, bytes[..bytes.size - 4])
  }

  claim never allocates
  claim never panics
  claim terminates

  if not bytes.starts_with(signature) { fail :not_a_table }
  contents = bytes[..bytes.size - 4]
  if bytes.load_le32(contents.size) != crc.crc32(0, contents) { fail :bad_checksum }
  Table { parts: read_parts(contents) else fail :malformed }
}

fn read_parts(bytes: [u8]) -> Parts? {
  claim if result is some(parts) { parts.are_sound() }
  claim never panics

  var at = signature.size
  parts = Parts {
    abbreviations: try texts.read(bytes, edit at),
    areas: try texts.read(bytes, edit at),
    places: try texts.read(bytes, edit at),
    area_bounds: try columns.read(bytes, edit at),
    zone_histories: try columns.read(bytes, edit at),
    history_bounds: try columns.read(bytes, edit at),
    initial_offsets: try columns.read(bytes, edit at),
    lowest_offsets: try columns.read(bytes, edit at),
    highest_offsets: try columns.read(bytes, edit at),
    offset_seconds: try columns.read(bytes, edit at),
    offset_labels: try columns.read(bytes, edit at),
    stretches: try stretches.read(bytes, edit at),
  }

  is_sound = at == bytes.size
    and parts.check_names_are_sound()
    and parts.check_offsets_are_sound(bytes.size)
    and parts.check_histories_are_sound()

  if is_sound { parts } else { none }
}

// All that the queries take for granted.
//
// This and the other specs that a `proved require` leads to call none of the package's ordinary
// functions, nor `Value.of` or `Int.min_value`. An importer's proofs would have to assume that such
// a call returns, and then couldn't meet `must not panic`. test/device.sh fails if one slips in.
spec fn Parts.are_sound(self) -> Bool {
  @names_are_sound() and @offsets_are_sound() and @histories_are_sound()
}

spec fn Parts.names_are_sound(self) -> Bool {
  @area_bounds.has_bounds(@areas.size, @places.size)
    and @zone_histories.size == @places.size
    and @zone_histories.has_indexes(@initial_offsets.size)
    and @areas.ascends(0, @areas.size)
    and every area in 0..@areas.size { @is_sound_area(area) }
}

spec fn Parts.is_sound_area(self, area: Int) -> Bool {
  opaque
  (start, end) = (@area_bounds.value(area), @area_bounds.value(area + 1))
  @places.ascends(start, end)
    and every row in start..end { is_split(@areas.value(area), @places.value(row)) }
}

// Whether `zone` can find every name, and each has a history.
fn Parts.check_names_are_sound(self) -> Bool {
  claim if result { @names_are_sound() }
  claim never panics

  if not @area_bounds.check_has_bounds(@areas.size, @places.size) { return false }
  if not @areas.check_ascends(0, @areas.size) { return false }
  for area in 0..@areas.size {
    invariant every done in 0..area { @is_sound_area(done) }

    (start, end) = @area_bounds.range(area)
    if not check_area(@areas.get(area)) or not @check_places(start, end) { return false }
  }

  @zone_histories.size == @places.size and @zone_histories.check_has_indexes(@initial_offsets.size)
}

// These two check an area's own text and its places, which together settle `is_sound_area`.
fn check_area(text: Str) -> Bool {
  claim result == (text.size == 0 or text.bytes[text.size - 1] == '/')

  text.is_empty() or text.ends_with("/")
}

fn Parts.check_places(self, start: Int, end: Int) -> Bool {
  require 0 <= start <= end <= @places.size

  claim if result { @places.ascends(start, end) }
  claim if result {
    every row in start..end { not @places.value(row).has('/') }
  }

  claim never panics

  for row in start..end {
    if @places.get(row).has('/') { return false }
  }

  @places.check_ascends(start, end)
}

spec fn Parts.offsets_are_sound(self) -> Bool {
  @offset_labels.size == @offset_seconds.size
    and @offset_labels.has_indexes(2 * @abbreviations.size)
    and every row in 0..@offset_seconds.size { -(1 << 31) <= @offset_seconds.value(row) < 1 << 31 }
}

fn Parts.check_offsets_are_sound(self, table_size: Size) -> Bool {
  claim if result {
    @offsets_are_sound() and @offset_seconds.size <= 8 * table_size
  }

  claim never panics

  // Offsets all differ, so each takes at least a bit. A larger count would only keep these loops
  // busy, perhaps for years.
  count = @offset_seconds.size
  if count > 8 * table_size or @offset_labels.size != count { return false }
  for row in 0..count {
    if i32.of(@offset_seconds.get(row)) is none { return false }
  }

  @offset_labels.check_has_indexes(2 * @abbreviations.size)
}

spec fn Parts.histories_are_sound(self) -> Bool {
  @rows_are_sound() and every row in 0..@initial_offsets.size { @is_sound_history(row) }
}

spec fn Parts.rows_are_sound(self) -> Bool {
  count = @initial_offsets.size
  @history_bounds.has_bounds(count, @stretches.size)
    and @lowest_offsets.size == count
    and @lowest_offsets.has_indexes(@offset_seconds.size)
    and @highest_offsets.size == count
    and @highest_offsets.has_indexes(@offset_seconds.size)
}

spec fn Parts.is_sound_history(self, row: Int) -> Bool {
  opaque
  (first, end) = (@history_bounds.value(row), @history_bounds.value(row + 1))

  // This is built by hand because the spec can't call `Parts.allowed` (see `Parts.are_sound`).
  allowed = Allowed {
    seconds: @offset_seconds,
    lowest: @offset_seconds.value(@lowest_offsets.value(row)),
    highest: @offset_seconds.value(@highest_offsets.value(row)),
  }

  @stretches.are_sound(first, end)
    and allowed.includes(@initial_offsets.value(row))
    and allowed.includes_all(@stretches.changes(first, end))
}

fn Parts.check_histories_are_sound(self) -> Bool {
  proved require @offsets_are_sound()

  claim if result { @histories_are_sound() }
  claim never panics

  count = @initial_offsets.size
  offset_count = @offset_seconds.size
  rows_fit = count <= @places.size
    and @history_bounds.check_has_bounds(count, @stretches.size)
    and @lowest_offsets.size == count
    and @lowest_offsets.check_has_indexes(offset_count)
    and @highest_offsets.size == count
    and @highest_offsets.check_has_indexes(offset_count)

  if not rows_fit { return false }
  for row in 0..count {
    (first, end) = @history_bounds.range(row)
    allowed = @allowed(@seconds(@lowest_offsets.get(row)), @seconds(@highest_offsets.get(row)))
    if not allowed.check_includes(@initial_offsets.get(row)) { return false }
    if not @stretches.check_are_sound(first, end, allowed) { return false }
  }

  true
}
