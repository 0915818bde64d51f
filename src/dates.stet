// IMAP's dates, such as 7-Feb-2026, and its times, such as "07-Feb-2026 09:30:00 +0100".
import time
import ./syntax { bad, Reader }

// A time as it was written. A search goes by this date, whatever the zone.
pub data DateTime { date: time.Date, second_of_day: SecondOfDay, zone_minutes: time.Offset }

pub type SecondOfDay = Int where 0 <= it < 86_400

pub fn DateTime.in_utc(moment: Moment) -> DateTime {
  second_of_day = time.time_of_day(moment).ms_since_midnight() / 1000
  DateTime { date: time.date(moment), second_of_day, zone_minutes: 0 }
}

pub fn DateTime.quoted(self) -> Text {
  month = time.month_names[@date.month - 1][..3]
  day = "{@date.day.zero_pad(2)}-{month}-{@date.year.zero_pad(4)}"
  clock = [@second_of_day / 3600, @second_of_day / 60 % 60, @second_of_day % 60]
  sign = if @zone_minutes < 0 { "-" } else { "+" }
  zone = @zone_minutes.abs() / 60 * 100 + @zone_minutes.abs() % 60
  "\"{day} {clock.map(part => part.zero_pad(2)).join(":")} {sign}{zone.zero_pad(4)}\""
}

pub fn parse_date(edit reader: Reader) -> time.Date {
  date_of(reader.astring().utf8_lossy()) else fail bad("Expected a date, such as 7-Feb-2026")
}

pub fn parse_date_time(edit reader: Reader) -> DateTime {
  date_time_of(reader.astring().utf8_lossy()) else fail bad("Expected a date, a time and a zone")
}

fn date_of(text: Str) -> time.Date? {
  [day, month_name, year] = text.split('-').list() else return none
  if day.size > 2 or year.size != 4 { return none }
  month = try time.month_names.find_where(name => name[..3].equals_no_case_ascii(month_name))
  time.Date.of(try year.parse_digits(10), month + 1, try day.parse_digits(10))
}

fn date_time_of(text: Str) -> DateTime? {
  [date, clock, zone] = text.words().list() else return none
  if clock.size != "00:00:00".size { return none }

  // A leap second counts as the second before it.
  is_leap = clock.ends_with(":60")
  time_of_day = try time.TimeOfDay.parse(if is_leap { clock[..6] + "59" } else { clock })
  parsed = DateTime {
    date: try date_of(date),
    second_of_day: time_of_day.ms_since_midnight() / 1000,
    zone_minutes: try zone_minutes_of(zone),
  }

  if is_leap and not parsed.ends_a_day() { none } else { parsed }
}

// Whether it's 23:59:59, as it's written or in UTC.
fn DateTime.ends_a_day(self) -> Bool {
  @second_of_day == 86_399 or (@second_of_day - @zone_minutes * 60).floor_mod(86_400) == 86_399
}

fn zone_minutes_of(zone: [u8]) -> time.Offset? {
  if zone.size != "+0000".size or zone[0] is not '+' | '-' { return none }
  (hours, minutes) = (try zone[1..3].parse_digits(10), try zone[3..].parse_digits(10))
  if hours > 23 or minutes > 59 { return none }
  if zone[0] == '-' { -(hours * 60 + minutes) } else { hours * 60 + minutes }
}
