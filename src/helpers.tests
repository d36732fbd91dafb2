import crc
import time
import ./period { Period }

// Adds the checksum, as a logger does.
pub fn sealed(body: Str) -> Text { "{body} *{crc.crc32(0, "{body} ").hex(8)}" }

pub fn trace_of(bodies: [Str]) -> Text { bodies.map(body => "{sealed(body)}\n").join("") }

// Counts from the start of 2026-06-01.
pub fn hour(count: Int) -> Moment {
  time.Date { year: 2026, month: 6, day: 1 }.start_of_day() + 1h * count
}

pub fn hours(start: Int, end: Int) -> Period { Period { start: hour(start), end: hour(end) } }
