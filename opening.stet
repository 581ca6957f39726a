// Finds the parts of a table in its bytes.
part of packedzones

// The last character is the format's version.
const signature = "PTZ1"

pub type InvalidTable = not_a_table | bad_checksum | malformed

InvalidTable is Shown {
  fn text(self) -> Text {
    match self {
      :not_a_table => "this isn't a table of packed time zones, or it's of another version"
      :bad_checksum => "the table of time zones is damaged or incomplete"
      :malformed => "the table of time zones has a good checksum, but doesn't follow the format"
    }
  }
}

// Returns a view of the bytes that `Builder.build` wrote.
pub fn Table.open(bytes: [u8]) -> Table fails InvalidTable {
  if not bytes.starts_with(signature) { fail :not_a_table }
  contents = bytes[..bytes.size - 4]
  if bytes.load_le32(contents.size) != crc.crc32(0, contents) { fail :bad_checksum }
  read_table(contents) else fail :malformed
}

fn read_table(bytes: [u8]) -> Table? {
  var at = signature.size
  table = Table {
    abbreviations: try texts.read(bytes, edit at),
    areas: try texts.read(bytes, edit at),
    places: try texts.read(bytes, edit at),
    area_bounds: try columns.read(bytes, edit at),
    zone_histories: try columns.read(bytes, edit at),
    history_bounds: try columns.read(bytes, edit at),
    initial_offsets: try columns.read(bytes, edit at),
    lowest_offsets: try columns.read(bytes, edit at),
    highest_offsets: try columns.read(bytes, edit at),
    offset_seconds: try columns.read(bytes, edit at),
    offset_labels: try columns.read(bytes, edit at),
    stretches: try stretches.read(bytes, edit at),
  }

  if at == bytes.size { table } else { none }
}
