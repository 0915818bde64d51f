expect KeepTime.read("1s")?.duration == 1s
expect KeepTime.read("90m")?.duration == 1.5h
expect KeepTime.read("030d")?.duration == 720h

test "the longest time is 3,650 days, in any unit" {
  (count, unit) = each((315_360_000, "s"), (5_256_000, "m"), (87_600, "h"), (3_650, "d"))
  expect KeepTime.read("{count}{unit}")?.duration == 24h * 3_650
  expect KeepTime.read("{count + 1}{unit}") is none
}

test "anything but digits and one unit is refused" {
  expect KeepTime.read(each("", "s", "0d", "30", "+1s", "-1s", " 1s", "1s ", "1 s", "1S")) is none
  expect KeepTime.read(each("1.5h", "1h30m", "1000ms", "1w", "1_0s", "1e3s", "1é", "١s")) is none
  expect KeepTime.read(each("18446744073709551615d", "18446744073709551617s")) is none
}
