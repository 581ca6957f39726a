import time

fn shown(yearly: Yearly, year: Year) -> Text {
  time.format(Moment.from_seconds(yearly.in_year(year)))
}

test "the last Sunday of October" {
  yearly = Yearly { years_on: 0, day: 238, weekday: 0, second: 3600 }
  expect shown(yearly, 2026) == "2026-10-25T01:00:00.000Z"
  expect shown(yearly, 2027) == "2027-10-31T01:00:00.000Z"
}

test "the last Sunday of February can be a leap day" {
  yearly = Yearly { years_on: 1, day: -7, weekday: 0, second: 0 }
  expect shown(yearly, 2031) == "2032-02-29T00:00:00.000Z"
  expect shown(yearly, 1902) == "1903-02-22T00:00:00.000Z"
}

test "a fixed date" {
  yearly = Yearly { years_on: 0, day: 306, weekday: any_weekday, second: 86_399 }
  expect shown(yearly, 1899) == "1900-01-01T23:59:59.000Z"
}

test "dates and weekdays agree with the time library" (year: time.Year) {
  date = try time.Date.of(year, 3, 1)
  expect march_first(year) == date.day_number()
  expect weekday_of(date.day_number()) == date.weekday() % 7
  expect year_near((date.day_number() + 3) * day_seconds) == year
  expect year_near((date.day_number() - 3) * day_seconds) == year - 1
}
