// Reads one line of a plan. README.md describes the format.
import cli
import ./dryness { Limit, Stage }
import ./period { Period, WholeMinutes, parse_time }
import ./printable

// Why a line is refused. All but `overlaps`, which the Plan finds, can be told from the line alone.
pub table Fault    | reason: Str {
  not_text         | "it isn't printable UTF-8 text"
  invisible_edge   | "its FIELD has an invisible character at its start or end"
  wrong_part_count | "it doesn't have the six parts FIELD STAGE START END LIMIT MAX-DRY"
  bad_start        | "its START isn't a time such as 2026-06-01T06:30"
  bad_end          | "its END isn't a time such as 2026-06-01T06:30"
  bad_limit        | "its LIMIT isn't a whole number of millimeters, such as -150"
  bad_max_dry      | "its MAX-DRY isn't 0 or more whole minutes, such as 36h or 2d"
  ends_too_early   | "its END isn't after its START"
  overlaps         | "it overlaps a stage of the same field on an earlier line"
}

const byte_order_mark = "\u{feff}"

// Each plan that was joined into the file may have left its mark, even an empty one.
pub fn without_marks(line: [u8]) -> [u8] {
  var rest = line
  while rest.strip_prefix(byte_order_mark) is some(after) { rest = after }
  rest
}

pub data Entry { field: Text, stage: Stage }

pub fn parse(line: [u8]) -> Entry {
  content = line.trim_end()

  // This comes first because some invisible characters, such as U+2028, are also unprintable, and
  // this fault tells the grower where to look.
  if has_invisible_edge(content) { fail Fault.invisible_edge }
  text = printable.text_of(content) else fail Fault.not_text
  parse_words(text.words().list())
}

// Such a FIELD looks like another field's name, but would be judged without that field's readings.
fn has_invisible_edge(line: [u8]) -> Bool {
  text = line.utf8() else return false
  field = text.words().first() else return false
  chars = field.char_list()
  is_invisible(chars[0]) or is_invisible(chars[chars.size - 1])
}

fn is_invisible(char: Char) -> Bool {
  char.is_space() or char is '\u{200b}' | '\u{2060}' | '\u{feff}'
}

fn parse_words(words: [Str]) -> Entry {
  [field, name, start_word, end_word, depth_word, max_dry_word] =
    words else fail Fault.wrong_part_count
  start = parse_time(start_word) else fail Fault.bad_start
  end = parse_time(end_word) else fail Fault.bad_end
  depth = depth_word.to_int() else fail Fault.bad_limit
  max_dry = parse_max_dry(max_dry_word) else fail Fault.bad_max_dry
  if end <= start { fail Fault.ends_too_early }
  stage = Stage { name, period: Period { start, end }, limit: Limit { depth, max_dry } }
  Entry { field, stage }
}

data MaxDryOption { max_dry: WholeMinutes }

MaxDryOption is cli.Cli

// Reads the word as the command line does. `time.parse_duration` would accept more, since it
// rounds.
fn parse_max_dry(word: Str) -> Duration? {
  option = cli.parse<MaxDryOption>("paddy", ["--max-dry={word}"]) catch _ { return none }
  option.max_dry
}
