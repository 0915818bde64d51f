// The TIME of `--keep-trash`. A Duration on a command line would also accept `1.5h` and `1h30m`.

const max_seconds = 3_650 * 86_400

pub data KeepTime { duration: Duration }

pub KeepTime is Shown, FromText {
  misfit = "must be a whole number followed by s, m, h or d, from 1s to 3650d"

  fn text(self) -> Text { "{@duration.seconds()}s" }

  fn read(text: Str) -> KeepTime? {
    unit = try seconds_in(try text.bytes.last())
    count = try text.bytes[..text.size - 1].to_u64()
    if count < 1 or count > max_seconds / unit { return none }
    KeepTime { duration: Duration.from_seconds(Int(count) * unit) }
  }
}

table seconds_in(unit: u8) -> Int? {
  's'  => 1
  'm'  => 60
  'h'  => 3_600
  'd'  => 86_400
  else => none
}
