test "a date's day has one digit or two, and its month is in any case" {
  expect date_of(each("7-Feb-2026", "07-FEB-2026")) == time.Date { year: 2026, month: 2, day: 7 }
  expect date_of(each("29-Feb-2026", "0-Jan-2026", "1-Jan-26", "1-January-2026", "-Jan-2026", ""))
    is none
}

test "a time keeps its zone" {
  expect date_time_of(" 7-Feb-2026 23:59:01 -0330")?.quoted() == `"07-Feb-2026 23:59:01 -0330"`
  expect DateTime.in_utc(Moment.from_seconds(86_461)).quoted() == `"02-Jan-1970 00:01:01 +0000"`
  for clock in ["24:00:00 +0000", "10:00 +0000", "10:00:00 +0060", "10:00:00 +2400", "10:00:00"] {
    expect date_time_of("07-Feb-2026 {clock}") is none
  }
}

test "a time reads back as it was written" (written: DateTime) {
  var reader = Reader(written.quoted())
  expect parse_date_time(edit reader) == written
}
