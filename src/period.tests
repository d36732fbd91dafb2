fn shown(start: Str, minutes: Int) -> Text? {
  "{try Period.lasting(try parse_time(start), minutes)}"
}

test "a period is printed by the clock that it was written in" {
  expect shown("2026-06-01T06:30", 45) == "2026-06-01 06:30 to 2026-06-01 07:15"
  expect shown("2028-02-28T23:00", 120) == "2028-02-28 23:00 to 2028-02-29 01:00"
  expect shown("1969-12-31T23:59", 1) == "1969-12-31 23:59 to 1970-01-01 00:00"
}

test "a time has to exist, and be given to the minute with no zone" {
  word =
    each("2026-02-29T00:00", "2026-06-01T24:00", "2026-06-01T06:30:15", "2026-06-01T06:30Z", "")
  expect parse_time(word) is none
}

test "a period isn't empty, and ends within the calendar" {
  expect shown("9999-12-31T23:58", 1) == "9999-12-31 23:58 to 9999-12-31 23:59"
  expect shown("9999-12-31T23:58", each(2, 0, -1, Int.max_value())) is none
}

test "a length is written in days, hours and minutes" {
  expect [0m, 59m, 1h, 48h, 24h + 1m, 54h + 30m].map(length => length_text(length))
    == ["0m", "59m", "1h", "2d", "1d 1m", "2d 6h 30m"]
}
