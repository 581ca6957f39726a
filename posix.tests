import time

test "a name and an offset, which counts behind universal time" {
  (text, seconds, abbreviation) = each(
    ("JST-9", 32_400, "JST"),
    ("utc0", 0, "utc"),
    ("Longer+005", -18_000, "Longer"),
    ("<+1030>-10:30", 37_800, "+1030"),
    ("<a-1>-0:00:01", 1, "a-1"),
    ("AAA24:59:59", -89_999, "AAA"),
  )
  rule = try parse(text)
  expect rule.standard == Offset { seconds: i32(seconds), abbreviation } and rule.daylight is none
}

test "the second name is daylight time, and by default an hour ahead" {
  (text, seconds) = each(("IST-1GMT,0,9", 7200), ("IST-1GMT0,0,9", 0), ("IST-24<GMT>,0,9", 90_000))
  daylight = try (try parse(text)).daylight
  expect daylight.offset == Offset { seconds: i32(seconds), is_dst: true, abbreviation: "GMT" }
}

fn in_2028(change: Yearly) -> Text { time.format(Moment.from_seconds(change.in_year(2028)))[..19] }

test "each kind of date, in a leap year" {
  (date, expected) = each(
    ("M1.1.6", "2028-01-01T02:00:00"),
    ("M1.5.1", "2028-01-31T02:00:00"),
    ("M2.4.2", "2028-02-22T02:00:00"),
    ("M2.5.2", "2028-02-29T02:00:00"),
    ("M3.5.0/-1", "2028-03-25T23:00:00"),
    ("M12.5.0/167:59:59", "2029-01-06T23:59:59"),
    ("J1/-167", "2027-12-25T01:00:00"),
    ("J59", "2028-02-28T02:00:00"),
    ("J60", "2028-03-01T02:00:00"),
    ("J365", "2028-12-31T02:00:00"),
    ("0/+0:30", "2028-01-01T00:30:00"),
    ("59", "2028-02-29T02:00:00"),
    ("365", "2028-12-31T02:00:00"),
  )
  text = "AAA0BBB,{date},100"
  expect in_2028((try (try parse(text)).daylight).start) == expected
}

test "a time is on the clocks that are in force just before the change" {
  daylight = try (try parse("CET-1CEST,M3.5.0,M10.5.0/3")).daylight
  expect in_2028(daylight.start) == "2028-03-26T01:00:00"
  expect in_2028(daylight.end) == "2028-10-29T01:00:00"
}

test "a bad name or offset, or a part too few or too many, is unreadable" {
  texts = [
    "", "AAA", "AA0", "0", "<AA>0", "<AAA0", "AAA>0", "<A_A>0", "AAé0", ":AAA0", " AAA0", "AAA0 ",
    "AAA0\n", "AAA25", "AAA-25", "AAA+-1", "AAA-+1", "AAA-", "AAA1:", "AAA1:5", "AAA1:60",
    "AAA1:005", "AAA1:00:60", "AAA1::00", "AAA1:00:00:00", "AAA18446744073709551617", "AAA0BBB",
    "AAA0BBB1", "AAA0BBB,", "AAA0BBB,1", "AAA0BBB,1,", "AAA0BBB,1,2,", "AAA0BBB,1,2,3", "AAA0,1,2",
    "AAA0BB,1,2", "AAA0BBB25,1,2",
  ]
  for text in texts { expect parse(text) is none }
}

test "a bad date or time is unreadable" {
  dates = [
    "M0.1.0", "M13.1.0", "M1.0.0", "M1.6.0", "M1.1.7", "M1.1", "M1..0", "m1.1.0", "J0", "J366", "J",
    "J+1", "366", "-1", "1/", "1/168", "1/-168", "1/2:3", "1/2/3",
  ]
  for date in dates {
    expect parse("AAA0BBB,{date},100") is none and parse("AAA0BBB,100,{date}") is none
  }
}
