import ./yearly { any_weekday }

// Day 40 of each year, and then the first Sunday from day `day` on.
fn end_of_run(day: yearly.Day, first_year: Year, count: Int, largest_offset: Int = 1) -> Int? {
  fixed = Yearly { years_on: 0, day: 40, weekday: any_weekday, second: 0 }
  sunday = Yearly { years_on: 0, day, weekday: 0, second: 0 }
  var bytes = List<u8>(), at = 0
  put(edit bytes, [Clause { time: fixed, offset: 0 }, Clause { time: sunday, offset: 1 }])
  columns.put(edit bytes, [0, 1])
  bytes.grow_by(8, 0)
  rules = try read(bytes, edit at)
  allowed = Allowed {
    seconds: try columns.read(bytes, edit at),
    lowest: 0,
    highest: largest_offset,
  }

  rules.checked_end(Run { row: 0, per_year: 2, count }, fixed.in_year(first_year), 0, allowed)
}

test "a run is refused from the year in which its clauses cross" {
  // Day 40 is April 10, which was a Sunday in 2022.
  expect end_of_run(40, 2017, 11) is not none and end_of_run(40, 2017, 12) is none
  expect end_of_run(41, 2017, 1_000_000) is not none
}

test "a run is refused if it has an offset that isn't allowed, or goes on for too long" {
  expect end_of_run(41, 2017, 20, largest_offset: 0) is none
  expect end_of_run(41, 2017, each(3_000_000_000, 1 << 56)) is none
}

test "a run is accepted just if its clauses never cross, however near they are" {
  day = each(30..420)
  expect (end_of_run(day, each(2017..2024), 1_000_000) is not none) == (40 < day < 40 + 365 - 6)
}
