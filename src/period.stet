// Times as a logger's clock shows them. That clock has no zone, so a time is held as if it were
// UTC, and is printed just as it was written.
import time

pub type WholeMinutes = Duration
  where it >= 0s and it.round_down(1m) == it, "has to be 0 or more whole minutes"

// Includes `start`, but not `end`.
pub data Period { start: Moment, end: Moment } where start < end

pub fn Period.length(self) -> Duration {
  claim result.micros() == @end.micros() - @start.micros()

  @end - @start
}

pub spec fn Period.includes(self, moment: Moment) -> Bool { @start <= moment < @end }

pub spec fn Period.overlaps(self, other: Period) -> Bool {
  @start < other.end and other.start < @end
}

pub fn Period.covers(self, other: Period) -> Bool { @start <= other.start and other.end <= @end }

// Returns the part of the period that's before `end`.
pub fn Period.until(self, end: Moment) -> Period {
  require @start < end

  Period { start: @start, end: min(@end, end) }
}

// Returns the part of the period from `start` on.
pub fn Period.since(self, start: Moment) -> Period {
  require start < @end

  Period { start: max(@start, start), end: @end }
}

// Returns the time that's in both.
pub fn Period.shared_with(self, other: Period) -> Period {
  require @start < other.end and other.start < @end

  Period { start: max(@start, other.start), end: min(@end, other.end) }
}

// Returns the shortest period that includes both.
pub fn Period.spanning(self, other: Period) -> Period {
  Period { start: min(@start, other.start), end: max(@end, other.end) }
}

pub Period is Shown {
  fn text(self) -> Text { "{time_text(@start)} to {time_text(@end)}" }
}

// The time, in microseconds since 1970, is no later than the last millisecond of the year 9999.
pub spec fn is_in_calendar(micros: Int) -> Bool { micros <= 253_402_300_799_999_000 }

// Returns none if the period would be empty, or would end after the calendar does, in the year
// 9999.
pub fn Period.lasting(start: Moment, minutes: Int) -> Period? {
  claim (result is not none)
    == (minutes >= 1 and is_in_calendar(start.micros() + minutes * 1m.micros()))
  claim if result is some(period) {
    period.start == start and period.length().micros() == 1m.micros() * minutes
  }

  minutes_left = (Moment.from_ms(time.max_millis) - start) / 1m
  if not (1 <= minutes <= minutes_left) { return none }
  Period { start, end: start + 1m * minutes }
}

// Reads a time such as 2026-06-01T06:30.
pub fn parse_time(word: Str) -> Moment? {
  (date, some(clock)) = word.cut('T') else return none
  if clock.size != "HH:MM".size { return none }
  (try time.Date.parse(date)).at(try time.TimeOfDay.parse(clock))
}

pub fn time_text(moment: Moment) -> Text {
  clock = time.time_of_day(moment)
  "{time.date(moment)} {clock.hour.zero_pad(2)}:{clock.minute.zero_pad(2)}"
}

// Writes whole minutes as in "2d 6h 30m", without the units that are zero.
pub fn length_text(length: Duration) -> Text {
  counts = [(length / 24h, "d"), (length / 1h % 24, "h"), (length / 1m % 60, "m")]
  parts = counts.filter(((count, _)) => count > 0).map(((count, unit)) => "{count}{unit}")
  if parts.is_empty() { "0m" } else { parts.join(" ") }
}
