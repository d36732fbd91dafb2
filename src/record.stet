// Reads one line of a trace. README.md describes the format. A record takes nothing from the lines
// before it, not even the time, so losing one can't shift or stretch what the others say.
import crc
import ./period { Period, parse_time }
import ./sample { Depth, GateState, Position, Sample }

pub data Record { field: Text, content: Content }

pub type Content = depths(List<Sample<Depth>>) | gate(name: Text, List<Sample<GateState>>)

// Readings and runs are numbered from 1 within their record.
pub type Damage =
  | no_checksum
  | wrong_checksum
  | not_text
  | too_short
  | bad_kind
  | bad_time
  | bad_step
  | bad_reading(number: Int)
  | bad_run(number: Int)
  | ends_too_late

pub table explain(damage: Damage) -> Text {
  :no_checksum    => "it doesn't end in a checksum, and may have been cut short"
  :wrong_checksum => "its checksum doesn't match"
  :not_text       => "it isn't printable UTF-8 text"
  :too_short      => "it has too few parts"
  :bad_kind       => "it doesn't begin with D or G"
  :bad_time       => "its start isn't a time such as 2026-06-01T06:30"
  :bad_step       => "its step isn't a positive number of minutes"
  :bad_reading(n) => "reading {n} is neither a whole number nor ?"
  :bad_run(n)     => "run {n} isn't o, c or ? followed by a positive number of minutes"
  :ends_too_late  => "it ends after the year 9999"
}

pub fn parse(line: [u8], position: Position) -> Record {
  text = checked_body(line).utf8() else fail Damage.not_text
  if text.chars.any(char => char.is_unsafe_to_print()) { fail Damage.not_text }

  words = text.words().list()
  [kind, field, start_word, step_or_gate, _, ..] = words else fail Damage.too_short
  start = parse_time(start_word) else fail Damage.bad_time
  content: Content = match kind {
    "D" => {
      step = parse_minutes(step_or_gate) else fail Damage.bad_step
      :depths(parse_readings(words[4..], start, step, position))
    }
    "G" => :gate(step_or_gate, parse_runs(words[4..], start, position))
    else => fail Damage.bad_kind
  }

  Record { field, content }
}

// Returns the bytes before the last `*`, if the eight hex digits after it are their CRC-32.
fn checked_body(line: [u8]) -> [u8] {
  (body, some(digits)) = line.trim_end().cut_last('*') else fail Damage.no_checksum
  if digits.size != 8 { fail Damage.no_checksum }
  checksum = digits.parse_digits(16) else fail Damage.no_checksum
  if checksum != Int(crc.crc32(0, body)) { fail Damage.wrong_checksum }
  body
}

fn parse_minutes(digits: [u8]) -> Int? {
  minutes = try digits.parse_digits(10)
  if minutes > 0 { minutes } else { none }
}

// The marker never becomes a depth, and anything else is kept as the number that it spells.
spec fn is_reading_of(word: Str, value: Depth?) -> Bool {
  if word == "?" { value is none } else { value is some(depth) and parsed_int(word) == depth }
}

spec fn is_step(period: Period, start: Moment, step_minutes: Int, index: Int) -> Bool {
  step = step_minutes * 1m.micros()
  period.start.micros() == start.micros() + index * step
    and period.end.micros() == period.start.micros() + step
}

fn parse_readings(
  words: [Str],
  start: Moment,
  step_minutes: Int,
  position: Position,
) -> List<Sample<Depth>> {
  // Each word becomes one sample, in its own step of time.
  claim if succeeds { result.size == words.size }
  claim if succeeds {
    every at, reading in result { is_reading_of(words[at], reading.value) }
  }

  claim if succeeds {
    every at, reading in result { is_step(reading.period, start, step_minutes, at) }
  }

  // No number is refused as a reading, and nor is the marker.
  claim if fails Damage.bad_reading(_) {
    any word in words { word != "?" and word.to_int() is none }
  }

  var samples = List<Sample<Depth>>(), next = start
  for at, word in words {
    value = word.to_int()
    if value is none and word != "?" { fail Damage.bad_reading(at + 1) }
    period = Period.lasting(next, step_minutes) else fail Damage.ends_too_late
    samples.push(Sample { period, value, position })
    next = period.end
  }

  samples
}

fn parse_runs(words: [Str], start: Moment, position: Position) -> List<Sample<GateState>> {
  var samples = List<Sample<GateState>>(), next = start
  for at, word in words {
    value: GateState? = match word[0] {
      'o' => :open
      'c' => :closed
      '?' => none
      else => fail Damage.bad_run(at + 1)
    }

    minutes = parse_minutes(word.bytes[1..]) else fail Damage.bad_run(at + 1)
    period = Period.lasting(next, minutes) else fail Damage.ends_too_late
    samples.push(Sample { period, value, position })
    next = period.end
  }

  samples
}
