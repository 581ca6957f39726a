// Tables that are written part by part, so that each breaks just one of the format's rules.
import crc
import leb128
import packedzones { Table }
import ../format/columns
import ../format/texts
import ./model { Plain, expect_agreement_with }

// The parts that FORMAT.md lists. As they stand, they're a sound table of two zones, of which the
// first has a run of 14 changes and then a list of one step.
data Parts {
  abbreviations: List<Text> = ["CET", "CEST"],
  areas: List<Text> = ["A/", "B/"],
  places: List<Text> = ["a", "b"],
  area_bounds: List<Int> = [0, 1, 2],
  zone_histories: List<Int> = [0, 1],
  history_bounds: List<Int> = [0, 2, 2],
  initial_offsets: List<Int> = [0, 0],
  lowest_offsets: List<Int> = [0, 0],
  highest_offsets: List<Int> = [1, 0],
  offset_seconds: List<Int> = [3600, 7200, 10_800],
  offset_labels: List<Int> = [0, 3, 3],
  starts: List<Int> = [run_start, run_end + 1],
  offsets: List<Int> = [1, 1],
  bodies: List<Int> = [32 + 2, 1],
  extras: List<Int> = [14, 0],
  clause_times: List<Int> = [25, 238].map(day => 4 << 31 | (1024 + day) << 20 | 3600),
  clause_offsets: List<Int> = [1, 0],
  steps: List<u8> = [2 * 48, 0],
  padding: u8 = 0,
  // These two break the format. The first replaces the offsets with this many that take no room.
  blank_offsets: Int? = none,
  spare_bytes: Size = 0,
}

const run_start = 18_714 * 86_400 + 3600
const run_end = 21_122 * 86_400 + 3600

fn Parts.bytes(self) -> List<u8> {
  var out = copy "PTZ1".bytes
  for list in [@abbreviations, @areas, @places] { texts.put(edit out, list) }
  for numbers in [@area_bounds, @zone_histories, @history_bounds] { columns.put(edit out, numbers) }
  for rows in [@initial_offsets, @lowest_offsets, @highest_offsets] { columns.put(edit out, rows) }
  for numbers in [@offset_seconds, @offset_labels] {
    if @blank_offsets is some(count) {
      leb128.put(edit out, u64(count))
      out.extend([0, 0])
    } else {
      columns.put(edit out, numbers)
    }
  }

  for numbers in [@starts, @offsets, @bodies, @extras] { columns.put(edit out, numbers) }
  for numbers in [@clause_times, @clause_offsets] { columns.put(edit out, numbers) }
  leb128.put(edit out, u64(@steps.size))
  out.extend(@steps)
  out.grow_by(16 + @spare_bytes, @padding)
  out.put_le32(crc.crc32(0, out))
  out
}

fn expect_malformed(parts: Parts) { expect Table.open(parts.bytes()) fails :malformed }

test "the table that the other tests alter is sound" {
  bytes = Parts {}.bytes()
  table = Table.open(bytes)
  zone = try table.zone("A/a")
  expect zone.next_change(run_end - 1)?.at == run_end
  expect zone.next_change(run_end + 1)?.at == run_end + 1 + 86_400
}

test "what open doesn't check changes no answer" {
  sound = Parts {}
  sound_bytes = sound.bytes()
  sound_table = Table.open(sound_bytes)
  plain = try Plain.of_zone(try sound_table.zone("A/a"))
  bytes = each(
    Parts { padding: 255 },
    Parts { highest_offsets: [2, 2] },
    Parts { clause_times: sound.clause_times.map(code => code + (1 << 40)) },
    Parts { clause_times: sound.clause_times + [0], clause_offsets: sound.clause_offsets + [99] },
  ).bytes()
  table = Table.open(bytes)
  expect_agreement_with(try table.zone("A/a"), plain)
}

test "spare bytes before the checksum are refused" {
  expect_malformed(Parts { spare_bytes: each(1, 8, 100) })
}

test "more offsets than the table has bits are refused, without a look at each" {
  bits = 8 * (Parts { blank_offsets: 1000 }.bytes().size - 4)
  expect Table.open(Parts { blank_offsets: bits }.bytes()) succeeds
  expect_malformed(Parts { blank_offsets: each(bits + 1, 1 << 56) })
}

test "more histories than zones are refused, since empty ones take no room" {
  expect_malformed(Parts {
    history_bounds: [0, 2, 2, 2],
    initial_offsets: [0, 0, 0],
    lowest_offsets: [0, 0, 0],
    highest_offsets: [1, 0, 0],
  })
}

test "names that a search could miss are refused" {
  expect_malformed(
    each(
      Parts { areas: ["B/", "A/"] },
      Parts { areas: ["A/", "A/"] },
      Parts { areas: ["A/", "B"] },
      Parts { places: ["a", "b/"] },
      Parts { places: ["b", "a"], area_bounds: [0, 2, 2] },
      Parts { places: ["a", "a"], area_bounds: [0, 2, 2] },
      Parts { area_bounds: [0, 2] },
      Parts { area_bounds: [1, 1, 2] },
      Parts { area_bounds: [0, 1, 1] },
      Parts { area_bounds: [0, 3, 2] },
    )
  )
}

test "a number that points at nothing is refused" {
  expect_malformed(
    each(
      Parts { zone_histories: [0, 2] },
      Parts { zone_histories: [-1, 1] },
      Parts { history_bounds: [0, 3, 2] },
      Parts { initial_offsets: [0, 3] },
      Parts { lowest_offsets: [0, 3] },
      Parts { highest_offsets: [1, 3] },
      Parts { offset_labels: [0, 3, 4] },
      Parts { offsets: [1, -1] },
      Parts { extras: [14, 3] },
      Parts { bodies: [64 + 32 + 2, 1] },
      Parts { bodies: [-64 + 32 + 2, 1] },
      Parts { bodies: [32 + 2, 3 * 64 + 1] },
      Parts { bodies: [32 + 2, -64 + 1] },
    )
  )
}

test "a column with a row too few or too many is refused" {
  var parts = Parts {}
  edit column = match each(0..11) {
    0 => parts.zone_histories
    1 => parts.history_bounds
    2 => parts.initial_offsets
    3 => parts.lowest_offsets
    4 => parts.highest_offsets
    5 => parts.offset_labels
    6 => parts.offsets
    7 => parts.bodies
    8 => parts.extras
    9 => parts.clause_times
    else => parts.clause_offsets
  }

  if each(true, false) { _ = column.pop() } else { column.push(0) }
  expect_malformed(parts)
}

test "a stray clause offset is refused, and doesn't keep a zone on summer time for years" {
  expect_malformed(Parts { clause_offsets: [1, 1, 0] })
}

test "an offset outside its history's range is refused, since local times would miss it" {
  expect_malformed(
    each(
      Parts { initial_offsets: [2, 0] },
      Parts { initial_offsets: [1, 0], lowest_offsets: [1, 0] },
      Parts { offsets: [1, 2] },
      Parts { extras: [14, 2] },
      Parts { clause_offsets: [1, 2] },
    )
  )
}

test "changes that are out of order or out of range are refused" {
  expect_malformed(
    each(
      Parts { starts: [run_start, run_end] },
      Parts { starts: [run_start, (1 << 55) - 86_400] },
      Parts { steps: [0, 0] },
      Parts { steps: [255, 255, 255, 255, 255, 255, 255, 255, 0] },
    )
  )
}

test "a run that's empty, or doesn't start with its stretch's change, is refused" {
  expect_malformed(
    each(
      Parts { extras: [0, 0] },
      Parts { bodies: [32, 1] },
      Parts { starts: [run_start - 1, run_end + 1] },
      Parts { offsets: [0, 1] },
    )
  )
}

test "a step that's cut short is refused, and isn't finished from the padding" {
  // A day later, offset 1. Without its last byte, it would read as offset 0.
  step: List<u8> = [0b001_001_1_1, 48, 1]
  expect Table.open(Parts { steps: step }.bytes()) succeeds
  expect_malformed(Parts { steps: step[..2] })
}

// The first zone has just its run, which starts in 2021.
fn lone_run(extra: Int) -> Parts {
  Parts {
    history_bounds: [0, 1, 1],
    starts: [run_start],
    offsets: [1],
    bodies: [32 + 2],
    extras: [extra],
  }
}

test "a negative count is counted back from the end of time, and has to end in range" {
  full_count = 2 * (1_141_709_100 - 2021)
  (extra, last) = each((14 - full_count, run_end), (-5, 36_028_797_012_291_600))
  bytes = lone_run(extra).bytes()
  table = Table.open(bytes)
  zone = try table.zone("A/a")
  expect zone.next_change(last - 1)?.at == last and zone.next_change(last) is none
  for wrong in [-1, -4, -full_count, -(1 << 55)] { expect_malformed(lone_run(wrong)) }
}
