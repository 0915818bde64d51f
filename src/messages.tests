test "mail was sent on the day that's written, at any time and in any zone" (day: time.Date) {
  month = time.month_names[day.month - 1][..3]
  (number, year) = (day.day, day.year.zero_pad(4))
  for clock in ["00:00:00", "00:00:60", "12:59:60", "23:59", "23:59:59", "23:59:60"] {
    for offset in ["+0000", "-1200", "+1400", "EST", ""] {
      for written in [
        "{number} {month} {year} {clock} {offset}",
        "Sat, {number} {month} {year}\r\n\t{clock} {offset} (a comment)",
        "Sat {month} {number} {clock} {year} {offset}",
      ] {
        expect Facts.of("Date: {written}\r\n\r\n", DateTime.in_utc(Moment.epoch())).sent_on == day
      }
    }
  }
}
