import ./tests/helpers { cest, cet, european, fall, spring }

test "daylight time that ends as the next year's starts is for good" {
  dates = each("0/0,J365/25", "J1/-24,J365/1", "J2/0,J365/49", "M1.1.0/-2,M12.5.0/167")
  future = "CET-1CEST,{dates}"
  expect Schedule.read(future) is :fixed(offset) and offset == cest
}

test "changes that cross or share a second in any year aren't alternating" {
  dates = each(
    "M3.5.0,J87/12",
    "J100/2,J100/3",     // These share a second every year,
    "59/2,J60/3",        // these in common years,
    "M2.5.0/2,J60/-21",  // and these when February 29 is a Sunday.
    "0/0,365/1",         // This ends as the next year's starts in a leap year, and later in others.
    "0/0,J365/25:00:01",
    "J365/24,0/1",  // Only daylight time can be for good.
  )
  expect Schedule.read("CET-1CEST,{dates}") fails :not_alternating
}

test "changes that are a second apart alternate" {
  future = "CET-1CEST,{each("J100/2,J100/3:00:01", "J100/2,J100/2:59:59", "0/0,J365/24:59:59")}"
  expect Schedule.read(future) is :seasonal(_)
}

test "a schedule agrees with a last change that's anywhere in the right season" {
  schedule = Schedule.read(european)
  (start, end) = (spring.at, fall.at)
  at = each(start, end) + each(-1, 0, 1)
  expect schedule.agrees_with(cet, [Change { at, offset: cest }]) == (start <= at < end)
  expect schedule.agrees_with(cet, [Change { at, offset: cet }]) != (start <= at < end)
}
