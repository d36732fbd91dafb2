import ./helpers { hours }
import ./sample { Position }

const position = Position { trace: 0, line: 1 }

// In these tests, a field is drawn with one character for each hour's readings.
table depths_of(symbol: u8) -> List<Depth?> {
  '~'  => [30]
  '='  => [-150]
  'd'  => [-151]
  '!'  => [-200, 30]
  else => [none]
}

fn verdict_on(picture: Str, max_dry: Duration = 3h) -> Verdict {
  var readings = List<Sample<Depth>>()
  for at, symbol in picture.bytes {
    for value in depths_of(symbol) {
      readings.push(Sample { period: hours(at, at + 1), value, position })
    }
  }

  judge(readings, hours(0, picture.size), Limit { depth: -150, max_dry })
}

fn doubt(
  start: Int,
  end: Int,
  measured_dry: Duration,
  earlier: Bool = false,
  later: Bool = false,
) -> Doubt {
  Doubt {
    period: hours(start, end),
    measured_dry,
    may_begin_earlier: earlier,
    may_end_later: later,
  }
}

test "reaching the limit's depth or its time isn't passing it" {
  expect verdict_on("~=====~") == :within_limit(none)
  expect verdict_on("~ddd=dd~") == :within_limit(3h)
  expect verdict_on("~ddd~", max_dry: 179m) == :too_long([hours(1, 4)])
}

test "a measured spell settles the answer, whatever the gaps hold" {
  expect verdict_on("dddd?????ddddd") == :too_long([hours(0, 4), hours(9, 14)])
}

test "a YES lists just the spells that are too long, and a NO gives the longest" {
  expect verdict_on("dd~dddd?ddd~ddddd") == :too_long([hours(3, 7), hours(12, 17)])
  expect verdict_on("~d~ddd~dd~") == :within_limit(3h)
}

test "a gap neither joins two spells nor parts them" {
  expect verdict_on(each("~dd?dd~", "~dd!dd~")) == :open([doubt(1, 6, 4h)])
}

test "a gap leaves the answer open only if it could hide a spell that's too long" {
  expect verdict_on("~???~d?d~") == :within_limit(1h)
  expect verdict_on("~????~") == :open([doubt(1, 5, 0s)])
  expect verdict_on("~ddd?~") == :open([doubt(1, 5, 3h)])
}

test "a spell that may reach past the records is open" {
  expect verdict_on("d~") == :open([doubt(0, 1, 1h, earlier: true)])
  expect verdict_on("~d?") == :open([doubt(1, 3, 1h, later: true)])
  expect verdict_on("?~?") == :open([doubt(0, 1, 0s, earlier: true), doubt(2, 3, 0s, later: true)])
}

// Returns every picture that the gaps could be hiding.
fn fillings(picture: Str) -> List<Text> {
  (before, some(after)) = picture.cut('?') else return [picture]
  fillings(after).flat_map(rest => ["{before}d{rest}", "{before}~{rest}"])
}

test "the answer is open just when it depends on what the gaps and the time outside hold" {
  edge = each("~", "")
  for number in 0..3.pow(7) {
    var picture = copy edge
    for place in 0..7 { picture.push("d~?"[number / 3.pow(place) % 3]) }
    picture += edge

    // Three more hours are too few for a spell of their own, but enough to finish any other.
    answers = fillings(picture)
      .flat_map(filled => ["ddd{filled}ddd", filled])
      .map(whole => whole.contains("dddd"))
    verdict = verdict_on(picture)
    expect (verdict is :too_long(_)) == not answers.has(false)
    expect (verdict is :within_limit(_)) == not answers.has(true)
  }
}
