test "a date's day has one digit or two, and its month is in any case" {
  expect date_of(each("7-Feb-2026", "07-FEB-2026")) == time.Date { year: 2026, month: 2, day: 7 }
  expect date_of(each("29-Feb-2026", "0-Jan-2026", "1-Jan-26", "1-January-2026", "-Jan-2026", ""))
    is none
}

test "a time keeps its zone" {
  expect date_time_of(" 7-Feb-2026 23:59:01 -0330")?.quoted() == `"07-Feb-2026 23:59:01 -0330"`
  expect DateTime.in_utc(Moment.from_seconds(86_461)).quoted() == `"02-Jan-1970 00:01:01 +0000"`
  for clock in ["24:00:00 +0000", "10:00 +0000", "10:00:00 +0060", "10:00:00 +2400", "10:00:00"] {
    expect date_time_of("07-Feb-2026 {clock}") is none
  }
}

test "a time reads back as it was written" (written: DateTime) {
  var reader = Reader(written.quoted())
  expect parse_date_time(edit reader) == written
}

test "in any zone, a leap second counts as the second before it, and no other minute has one" (
  written: DateTime,
) {
  // A leap second ends the day in UTC, but some programs write it as 23:59:60 in any zone.
  leap_minutes = [1_439, (1_439 + written.zone_minutes).floor_mod(1_440)]
  for minute in [leap_minutes[0], leap_minutes[1], written.second_of_day / 60] {
    before = DateTime { ..written, second_of_day: minute * 60 + 59 }
    text = before.quoted().trim_chars(`"`)
    expect date_time_of(text.replace(":59 ", ":60 "))
      == if leap_minutes.has(minute) { before } else { none }
    expect date_time_of(text.replace(":59 ", ":61 ")) is none
  }
}
