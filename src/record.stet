// Reads one line of a trace. README.md describes the format. A record takes nothing from the lines
// before it, not even the time, so losing one can't shift or stretch what the others say.
import crc
import ./period { Period, is_in_calendar, parse_time }
import ./printable
import ./sample { Depth, GateState, Position, Sample }

pub data Record { field: Text, content: Content }

pub type Content = depths(List<Sample<Depth>>) | gate(name: Text, List<Sample<GateState>>)

// Readings and runs are numbered from 1 within their record.
pub type Damage =
  | no_checksum
  | wrong_checksum
  | not_text
  | too_short
  | bad_kind
  | bad_time
  | bad_step
  | bad_reading(number: Int)
  | bad_run(number: Int)
  | ends_too_late

pub table explain(damage: Damage) -> Text {
  :no_checksum    => "it doesn't end in a checksum, and may have been cut short"
  :wrong_checksum => "its checksum doesn't match"
  :not_text       => "it isn't printable UTF-8 text"
  :too_short      => "it has too few parts"
  :bad_kind       => "it doesn't begin with D or G"
  :bad_time       => "its start isn't a time such as 2026-06-01T06:30"
  :bad_step       => "its step isn't a positive number of minutes"
  :bad_reading(n) => "reading {n} is neither a whole number nor ?"
  :bad_run(n)     => "run {n} isn't o, c or ? followed by a positive number of minutes"
  :ends_too_late  => "it ends after the year 9999"
}

// The line's last nine bytes, before any spaces, are a `*` and eight hex digits. This is their
// value.
spec fn checksum_of(line: [u8]) -> Int? {
  bytes = line.trim_end()
  if bytes.size < 9 or bytes[bytes.size - 9] != '*' { return none }
  bytes[bytes.size - 8..].parse_digits(16)
}

spec fn body_of(line: [u8]) -> [u8] { line[..max(line.trim_end().size - 9, 0)] }

spec fn is_sealed(line: [u8]) -> Bool { checksum_of(line) == Int(crc.crc32(0, body_of(line))) }

spec fn is_printable(text: Str) -> Bool {
  every char in text.chars { not char.is_unsafe_to_print() }
}

spec fn is_well_formed(words: [Str]) -> Bool {
  if words.size < 5 { return false }
  start = parse_time(words[2]) else return false
  rest = words[4..]
  if words[0] == "G" {
    return (every word in rest { is_run(word) }) and is_in_calendar(end_of_runs(rest, start))
  }

  words[0] == "D"
    and words[3].parse_digits(10) is some(step)
    and step > 0
    and (every word in rest { is_reading(word) })
    and readings_fit(rest, start, step)
}

// The record has the field, the gate, the times and the values that the words give.
spec fn spells_record(words: [Str], record: Record, position: Position) -> Bool {
  if words.size < 5 { return false }
  start = parse_time(words[2]) else return false
  record.field == words[1] and match record.content {
    :depths(samples) => words[0] == "D"
      and words[3].parse_digits(10) is some(step)
      and are_readings_of(samples, words[4..], start, step, position)
    :gate(name, samples) =>
      words[0] == "G" and name == words[3] and are_runs_of(samples, words[4..], start, position)
  }
}

pub fn parse(line: [u8], position: Position) -> Record {
  claim succeeds
    == (is_sealed(line)
      and body_of(line).utf8() is some(text)
      and is_printable(text)
      and is_well_formed(text.words().list()))
  claim if succeeds {
    body_of(line).utf8() is some(text) and spells_record(text.words().list(), result, position)
  }

  text = printable.text_of(checked_body(line)) else fail Damage.not_text
  parse_words(text.words().list(), position)
}

fn parse_words(words: [Str], position: Position) -> Record {
  claim succeeds == is_well_formed(words)
  claim if succeeds { spells_record(words, result, position) }

  [kind, field, start_word, step_or_gate, _, ..] = words else fail Damage.too_short
  start = parse_time(start_word) else fail Damage.bad_time
  content: Content = match kind {
    "D" => {
      step = parse_minutes(step_or_gate) else fail Damage.bad_step
      :depths(parse_readings(words[4..], start, step, position))
    }
    "G" => :gate(step_or_gate, parse_runs(words[4..], start, position))
    else => fail Damage.bad_kind
  }

  Record { field, content }
}

// Returns the bytes before the last `*`, if the eight hex digits after it are their CRC-32.
fn checked_body(line: [u8]) -> [u8] {
  claim succeeds == is_sealed(line)
  claim if succeeds { result == body_of(line) }
  claim if fails damage {
    damage == if checksum_of(line) is none { Damage.no_checksum } else { Damage.wrong_checksum }
  }

  (body, some(digits)) = line.trim_end().cut_last('*') else fail Damage.no_checksum
  if digits.size != 8 { fail Damage.no_checksum }
  checksum = digits.parse_digits(16) else fail Damage.no_checksum
  if checksum != Int(crc.crc32(0, body)) { fail Damage.wrong_checksum }
  body
}

fn parse_minutes(digits: [u8]) -> Int? {
  minutes = try digits.parse_digits(10)
  if minutes > 0 { minutes } else { none }
}

// The marker never becomes a depth, and anything else is kept as the number that it spells.
spec fn is_reading_of(word: Str, value: Depth?) -> Bool {
  if word == "?" { value is none } else { value is some(depth) and parsed_int(word) == depth }
}

spec fn is_step(period: Period, start: Moment, step_minutes: Int, index: Int) -> Bool {
  step = step_minutes * 1m.micros()
  period.start.micros() == start.micros() + index * step
    and period.end.micros() == period.start.micros() + step
}

spec fn is_reading(word: Str) -> Bool { word == "?" or word.to_int() is not none }

spec fn readings_fit(words: [Str], start: Moment, step_minutes: Int) -> Bool {
  is_in_calendar(start.micros() + words.size * (step_minutes * 1m.micros()))
}

// Each word is one sample, in its own step of time.
spec fn are_readings_of(
  samples: [Sample<Depth>],
  words: [Str],
  start: Moment,
  step_minutes: Int,
  position: Position,
) -> Bool {
  samples.size == words.size and every at, reading in samples {
    is_reading_of(words[at], reading.value)
      and is_step(reading.period, start, step_minutes, at)
      and reading.position == position
  }
}

fn parse_readings(
  words: [Str],
  start: Moment,
  step_minutes: Int,
  position: Position,
) -> List<Sample<Depth>> {
  proved require words.size > 0 and step_minutes > 0

  claim if succeeds {
    are_readings_of(result, words, start, step_minutes, position)
  }

  // Good readings are never refused, and the damage that's reported is really there.
  claim succeeds
    == ((every word in words { is_reading(word) }) and readings_fit(words, start, step_minutes))
  claim if fails damage {
    match damage {
      :bad_reading(number) => 1 <= number <= words.size and not is_reading(words[number - 1])
      :ends_too_late => not readings_fit(words, start, step_minutes)
      else => false
    }
  }

  var samples = List<Sample<Depth>>(), next = start
  for at, word in words {
    invariant next.micros() == start.micros() + at * (step_minutes * 1m.micros())
    invariant at == 0 or is_in_calendar(next.micros())

    value = word.to_int()
    if value is none and word != "?" { fail Damage.bad_reading(at + 1) }
    period = Period.lasting(next, step_minutes) else fail Damage.ends_too_late
    samples.push(Sample { period, value, position })
    next = period.end
  }

  samples
}

// The number after a run's letter, or 0 if there isn't one.
spec fn run_minutes(word: Str) -> Int {
  claim result >= 0

  if word.size == 0 { 0 } else { word.bytes[1..].parse_digits(10) else 0 }
}

spec fn is_run(word: Str) -> Bool { run_minutes(word) > 0 and word[0] is 'o' | 'c' | '?' }

// When the last of the runs ends, in microseconds since 1970.
spec fn end_of_runs(words: [Str], start: Moment) -> Int {
  start.micros() + words.sum(word => run_minutes(word)) * 1m.micros()
}

spec fn is_state_of(word: Str, value: GateState?) -> Bool {
  word.size > 0 and match value {
    some(:open) => word[0] == 'o'
    some(:closed) => word[0] == 'c'
    none => word[0] == '?'
  }
}

// Each word is one sample, which begins when the runs before it have ended.
spec fn are_runs_of(
  samples: [Sample<GateState>],
  words: [Str],
  start: Moment,
  position: Position,
) -> Bool {
  samples.size == words.size and every at, run in samples {
    is_state_of(words[at], run.value)
      and run.period.start.micros() == end_of_runs(words[..at], start)
      and run.period.length().micros() == run_minutes(words[at]) * 1m.micros()
      and run.position == position
  }
}

fn parse_runs(words: [Str], start: Moment, position: Position) -> List<Sample<GateState>> {
  proved require words.size > 0

  claim if succeeds { are_runs_of(result, words, start, position) }

  // Good runs are never refused, and the damage that's reported is really there.
  claim succeeds
    == ((every word in words { is_run(word) }) and is_in_calendar(end_of_runs(words, start)))
  claim if fails damage {
    match damage {
      :bad_run(number) => 1 <= number <= words.size and not is_run(words[number - 1])
      :ends_too_late => not is_in_calendar(end_of_runs(words, start))
      else => false
    }
  }

  var samples = List<Sample<GateState>>(), next = start
  for at, word in words {
    invariant next.micros() == end_of_runs(words[..at], start)
    invariant at == 0 or is_in_calendar(next.micros())

    value: GateState? = match word[0] {
      'o' => :open
      'c' => :closed
      '?' => none
      else => fail Damage.bad_run(at + 1)
    }

    minutes = parse_minutes(word.bytes[1..]) else fail Damage.bad_run(at + 1)
    period = Period.lasting(next, minutes) else fail Damage.ends_too_late
    samples.push(Sample { period, value, position })
    next = period.end
  }

  samples
}
