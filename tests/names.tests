// Listing the zones' names, and finding a zone by its name in any capitals.
import codec
import packedzones { Builder, Offset, Table }
import tzdata
import ../demo/world
import ./helpers { fall, spring }

test "names are listed by area and then place, and are found wherever their slashes are" {
  names = ["", "UTC", "/", "/UTC", "A/", "A/B", "A/é", "A/B/C"]
  var builder = Builder.new()
  for index, name in reverse names { builder.add(name, Offset { seconds: i32(index) }, []) }
  bytes = builder.build()
  table = Table.open(bytes)
  expect table.names() == names.map(name => "{name}")
  for index, name in names { expect (try table.zone(name)).to_local(0) == index }
  expect ["A", "B", "A/C", "A/B/", "B/B"].all(name => table.zone(name) is none)
}

test "any text is a name, and a near miss may differ only in capitals" (given: List<Text>) {
  names = Set.of(given).keys()
  var builder = Builder.new()
  for index, name in names {
    builder.add(name, Offset { seconds: i32(index), abbreviation: name }, [])
  }

  bytes = builder.build()
  table = Table.open(bytes)
  expect table.names().sorted() == names.sorted()
  for name in names {
    expect (try table.zone(name)).offset_at(0).abbreviation == name
    for near in ["{name}", " {name}", "{name}/", "/{name}", name.upper_ascii()] {
      alike = table.names().first_where(listed => listed.lower_ascii() == near.lower_ascii())
      expected = names.find(near) else names.find(alike else near)
      expect table.zone(near).map(zone => zone.to_local(0)) == expected
    }
  }
}

const july_2027 = 1_814_400_000

fn real_zones() -> List<u8> { world.pack(world.read_all(:fat)) }

test "real zones are found in any capitals, and near misses aren't" {
  set_time_limit(120s)
  bytes = real_zones()
  table = Table.open(bytes)
  cases = [
    ("europe/paris", "CEST", 7200),
    ("EUROPE/PARIS", "CEST", 7200),
    ("eUrOpE/pArIs", "CEST", 7200),
    ("utc", "UTC", 0),
    ("america/port-au-prince", "EDT", -14_400),
    ("AMERICA/PORT_OF_SPAIN", "AST", -14_400),
    ("AMERICA/PORTO_VELHO", "-04", -14_400),
    ("antarctica/mcmurdo", "NZST", 43_200),
    ("ANTARCTICA/MACQUARIE", "AEST", 36_000),
    ("america/argentina/comodrivadavia", "-03", -10_800),
    ("etc/gmt+5", "-05", -18_000),
  ]

  for (name, abbreviation, seconds) in cases {
    zone = try table.zone(name)
    expect zone.offset_at(july_2027).abbreviation == abbreviation
    expect zone.to_local(july_2027) == july_2027 + seconds
  }

  misses = [
    "europe/pari", "europe/pariss", "europe/", "paris", "asia/paris", "america/new york",
    "europe/paris ", "",
  ]

  for name in misses { expect table.zone(name) is none }
}

test "every real zone answers the same in small letters, capitals or a mix" {
  set_time_limit(120s)
  bytes = real_zones()
  table = Table.open(bytes)
  for name in tzdata.names() {
    listed = try table.zone(name)
    half = name.size / 2
    mixed = name[..half].lower_ascii() + name[half..].upper_ascii()
    for spelling in [name.lower_ascii(), name.upper_ascii(), mixed] {
      zone = try table.zone(spelling)
      var after = world.start_of_1800
      expect zone.offset_at(after) == listed.offset_at(after)
      while after < world.start_of_2038 and listed.next_change(after) is some(change) {
        expect zone.next_change(after) == change
        after = change.at
      }

      expect zone.next_change(after) == listed.next_change(after)
    }
  }
}

// The zones are 1, 2, 3… hours ahead.
fn table_of(names: [Text]) -> List<u8> {
  var builder = Builder.new()
  for index, name in names {
    builder.add(name, Offset { seconds: i32(3600 * (index + 1)) }, [])
  }

  builder.build()
}

fn hours(table: Table, name: Str) -> Int? { table.zone(name).map(zone => zone.to_local(0) / 3600) }

test "only ASCII letters have capitals" {
  bytes = table_of(["Bay[1]", "Dock@2", "École", "Kiln"])
  table = Table.open(bytes)
  for index, name in ["BAY[1]", "dock@2", "ÉCOLE", "kiln"] {
    expect hours(table, name) == index + 1
  }

  for name in ["bay\{1}", "école", "dock`2", "\u{212a}iln"] { expect table.zone(name) is none }
}

test "areas may differ only in capitals, and are listed as they were added" {
  bytes = table_of(["Lab/North", "LAB/South", "lab/West"])
  table = Table.open(bytes)
  for index, name in ["lab/north", "Lab/SOUTH", "LAB/west"] {
    expect hours(table, name) == index + 1
  }

  expect table.zone("lab/east") is none
  expect table.names() == ["LAB/South", "Lab/North", "lab/West"]
}

test "names that differ only in capitals keep their own zones, and others find the first listed" {
  names: List<Text> = ["lab/x", "Lab/x", "Lab/X", "utc", "UTC"]
  bytes = table_of(names)
  table = Table.open(bytes)
  for index, name in names { expect hours(table, name) == index + 1 }
  expect table.names() == ["UTC", "utc", "Lab/X", "Lab/x", "lab/x"]
  expect hours(table, "Utc") == 5 and hours(table, "LAB/x") == 3 and hours(table, "lab/X") == 3
}

test "two names that differ only in capitals" {
  bytes = table_of(["Lab", "LAB"])
  table = Table.open(bytes)
  expect hours(table, "Lab") == 1
  expect hours(table, each("LAB", "lab", "lAb")) == 2
}

// There are so few that names often match. "_" sorts between the capitals and the small letters.
const letters = ["a", "A", "/", "_"]

type Spelling = List<u8>

fn spelled(spelling: Spelling) -> Text {
  spelling.first_items(4).map(letter => letters[letter % 4]).join("")
}

test "a lookup agrees with a search of the list of names" (given: List<Spelling>, asked: Spelling) {
  names = Set.of(given.map(spelling => spelled(spelling))).keys()
  bytes = table_of(names)
  table = Table.open(bytes)
  for name in names + [spelled(asked)] {
    for spelling in [name, name.lower_ascii(), name.upper_ascii()] {
      alike = table.names().filter(listed => listed.lower_ascii() == spelling.lower_ascii())
      expected = if alike.has(spelling) { spelling } else { alike.first() else spelling }
      expect hours(table, spelling) == names.find(expected).map(index => index + 1)
    }
  }
}

test "a table that was built before capitals were ignored" {
  bytes = try codec.from_hex(
    [
      "50545a31030003d80143455443455354020003384575726f70652f0200032850617269730200010201000002",
      "00010201000001000001020002a0380c0000e10200020c01a0eec2ba0d0001020001440001090002a0b88098",
      "481c000000000000d60200010100000000000000000000000000000000003d937994",
    ].join("")
  )

  table = Table.open(bytes)
  paris = try table.zone("europe/PARIS")
  expect paris.next_change(spring.at) == fall
  expect paris.to_universal(1_824_949_800) == :twice(1_824_942_600, 1_824_946_200)
}
