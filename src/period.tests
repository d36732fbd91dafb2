fn shown(start: Str, minutes: Int) -> Text? {
  "{try Period.lasting(try parse_time(start), minutes)}"
}

test "a period is printed by the clock that it was written in" {
  expect shown("2026-06-01T06:30", 45) == "2026-06-01 06:30 to 2026-06-01 07:15"
  expect shown("2028-02-28T23:00", 120) == "2028-02-28 23:00 to 2028-02-29 01:00"
  expect shown("1969-12-31T23:59", 1) == "1969-12-31 23:59 to 1970-01-01 00:00"
}

test "a time has to exist, and be given to the minute with no zone" {
  word =
    each("2026-02-29T00:00", "2026-06-01T24:00", "2026-06-01T06:30:15", "2026-06-01T06:30Z", "")
  expect parse_time(word) is none
}

test "a period isn't empty, and ends within the calendar" {
  expect shown("9999-12-31T23:58", 1) == "9999-12-31 23:58 to 9999-12-31 23:59"
  expect shown("9999-12-31T23:58", each(2, 0, -1, Int.max_value())) is none
}

test "a length is written in days, hours and minutes" {
  expect [0m, 59m, 1h, 48h, 24h + 1m, 54h + 30m].map(length => length_text(length))
    == ["0m", "59m", "1h", "2d", "1d 1m", "2d 6h 30m"]
}

type Year = Int where 0 <= it <= 9999
type Month = Int where 0 <= it <= 13
type Day = Int where 0 <= it <= 32

fn days_in(year: Int, month: Int) -> Int {
  is_leap = year % 4 == 0 and (year % 100 != 0 or year % 400 == 0)
  [31, if is_leap { 29 } else { 28 }, 31, 30, 31, 30, 31, 31, 30, 31, 30, 31][month - 1]
}

// The claims about records take parse_time at its word, so these two tests check it.
test "a date is read if it exists, and is printed as it was written" (
  year: Year,
  month: Month,
  day: Day,
) {
  date = "{year.zero_pad(4)}-{month.zero_pad(2)}-{day.zero_pad(2)}"
  exists = 1 <= month <= 12 and 1 <= day <= days_in(year, month)
  expect shown("{date}T00:00", 1) == if exists { "{date} 00:00 to {date} 00:01" } else { none }
}

test "each time of day is read as that many minutes, and is printed as it was written" {
  for hour in 0..100 {
    for minute in 0..100 {
      clock = "{hour.zero_pad(2)}:{minute.zero_pad(2)}"
      moment = parse_time("1970-01-01T{clock}")
      if hour < 24 and minute < 60 {
        expect moment == Moment.epoch() + 1h * hour + 1m * minute
        expect moment.map(found => time_text(found)) == "1970-01-01 {clock}"
      } else {
        expect moment is none
      }
    }
  }
}
