import ./helpers { hour, hours }
import ./sample { Position }

const position = Position { trace: 0, line: 1 }

// In these tests, a field is drawn with one character for each hour's readings.
table depths_of(symbol: u8) -> List<Depth?> {
  '~'  => [30]
  '='  => [-150]
  'd'  => [-151]
  '!'  => [-200, 30]
  else => [none]
}

fn readings_in(picture: Str) -> List<Sample<Depth>> {
  var readings = List<Sample<Depth>>()
  for at, symbol in picture.bytes {
    for value in depths_of(symbol) {
      readings.push(Sample { period: hours(at, at + 1), value, position })
    }
  }

  readings
}

fn verdict_on(picture: Str, max_dry: Duration = 3h, since: Int = 0) -> Verdict {
  judge(readings_in(picture), hours(0, picture.size), hour(since), Limit { depth: -150, max_dry })
}

fn doubt(
  start: Int,
  end: Int,
  measured_dry: Duration,
  earlier: Bool = false,
  later: Bool = false,
) -> Doubt {
  Doubt {
    period: hours(start, end),
    measured_dry,
    may_begin_earlier: earlier,
    may_end_later: later,
  }
}

test "reaching the limit's depth or its time isn't passing it" {
  expect verdict_on("~=====~") == :within_limit(:never_measured)
  expect verdict_on("~ddd=dd~") == :within_limit(:longest_spell(3h))
  expect verdict_on("~ddd~", max_dry: 179m) == :too_long([hours(1, 4)])
}

test "a measured spell settles the answer, whatever the gaps hold" {
  expect verdict_on("dddd?????ddddd") == :too_long([hours(0, 4), hours(9, 14)])
}

test "a YES lists just the spells that are too long, and a NO gives the longest" {
  expect verdict_on("dd~dddd?ddd~ddddd") == :too_long([hours(3, 7), hours(12, 17)])
  expect verdict_on("~d~ddd~dd~") == :within_limit(:longest_spell(3h))
}

test "a gap neither joins two spells nor parts them" {
  expect verdict_on(each("~dd?dd~", "~dd!dd~")) == :open([doubt(1, 6, 4h)])
}

test "a gap leaves the answer open only if it could hide a spell that's too long" {
  expect verdict_on("~???~d?d~") == :within_limit(:longest_spell(1h))
  expect verdict_on("~????~") == :open([doubt(1, 5, 0s)])
  expect verdict_on("~ddd?~") == :open([doubt(1, 5, 3h)])
}

test "a spell that may reach past the records is open" {
  expect verdict_on("d~") == :open([doubt(0, 1, 1h, earlier: true)])
  expect verdict_on("~d?") == :open([doubt(1, 3, 1h, later: true)])
  expect verdict_on("?~?") == :open([doubt(0, 1, 0s, earlier: true), doubt(2, 3, 0s, later: true)])
}

test "a spell or a gap that has ended by the time asked about doesn't count" {
  expect verdict_on(each("~dddd~", "~????~", "ddddd~", "d~dd?~"), since: 5)
    == :within_limit(:never_measured)
  expect verdict_on("~ddd~d~", since: 4) == :within_limit(:longest_spell(1h))
  expect verdict_on("dddd~dddd", since: 4) == :too_long([hours(5, 9)])
  expect verdict_on("dddd~????~", since: 4) == :open([doubt(5, 9, 0s)])
}

test "a spell that's under way at the time asked about counts from its own beginning" {
  expect verdict_on("~dddd~", since: 4) == :too_long([hours(1, 5)])
  expect verdict_on("~???d~", since: 4) == :open([doubt(1, 5, 1h)])
  expect verdict_on("~ddd~", since: 3) == :within_limit(:longest_spell(3h))
  expect verdict_on("dd~", since: 1) == :open([doubt(0, 2, 2h, earlier: true)])
}

test "a gap that could hide the end of an old spell leaves the answer open" {
  expect verdict_on("~dddd?~", since: 5) == :open([doubt(1, 6, 4h)])
}

test "a NO tells of a dispute only if it's in the time asked about, and there's no spell" {
  expect verdict_on("~!!~", since: each(0, 2)) == :within_limit(:only_disputed)
  expect verdict_on("~!!~", since: 3) == :within_limit(:never_measured)
  expect verdict_on("~d!~") == :within_limit(:longest_spell(1h))
  expect verdict_on("~d!~", since: 2) == :within_limit(:only_disputed)
}

// Returns every picture that the gaps could be hiding.
fn fillings(picture: Str) -> List<Text> {
  (before, some(after)) = picture.cut('?') else return [picture]
  fillings(after).flat_map(rest => ["{before}d{rest}", "{before}~{rest}"])
}

test "the answer is open just when it depends on what the gaps and the time outside hold" {
  edge = each("~", "")
  for number in 0..3.pow(7) {
    var picture = copy edge
    for place in 0..7 { picture.push("d~?"[number / 3.pow(place) % 3]) }
    picture += edge

    // Three more hours are too few for a spell of their own, but enough to finish any other.
    answers = fillings(picture)
      .flat_map(filled => ["ddd{filled}ddd", filled])
      .map(whole => whole.contains("dddd"))
    verdict = verdict_on(picture)
    expect (verdict is :too_long(_)) == not answers.has(false)
    expect (verdict is :within_limit(_)) == not answers.has(true)
  }
}

fn stage_of(start: Int, end: Int, max_dry: Duration = 3h, depth: Depth = -150) -> Stage {
  Stage { name: "stage", period: hours(start, end), limit: Limit { depth, max_dry } }
}

fn verdicts_on(picture: Str, stages: [Stage], since: Moment? = none) -> List<Verdict> {
  judge_stages_since(readings_in(picture), stages, since).map(finding => finding.verdict)
}

test "a spell counts from its own beginning to its end or the stage's" {
  expect verdicts_on("~dddddd~", [stage_of(0, 3), stage_of(3, 5), stage_of(5, 8)])
    == [:within_limit(:longest_spell(2h)), :too_long([hours(1, 5)]), :too_long([hours(1, 7)])]
  expect verdicts_on("~?d?dd~", [stage_of(0, 3), stage_of(3, 5), stage_of(5, 7)])
    == [:within_limit(:longest_spell(1h)), :open([doubt(1, 5, 2h)]), :open([doubt(1, 6, 3h)])]
}

test "a spell that ends as a stage begins isn't that stage's" {
  expect verdicts_on("dddd~", [stage_of(0, 4), stage_of(4, 5)])
    == [:too_long([hours(0, 4)]), :within_limit(:never_measured)]
  expect verdicts_on("dddd?", [stage_of(0, 4), stage_of(4, 5)])
    == [:too_long([hours(0, 4)]), :open([doubt(0, 5, 4h)])]
}

test "time in no stage ends a spell" {
  expect verdicts_on("ddddddddd", [stage_of(1, 4), stage_of(5, 8)])
    == [:within_limit(:longest_spell(3h)), :within_limit(:longest_spell(3h))]
}

test "each hour is judged by its own stage's depth, and a spell by the stage that it reaches" {
  expect verdicts_on("=d====", [stage_of(0, 2), stage_of(2, 6, depth: 0)])
    == [:within_limit(:longest_spell(1h)), :too_long([hours(1, 6)])]
  expect verdicts_on("ddd", [stage_of(0, 2, max_dry: 2h), stage_of(2, 3, max_dry: 179m)])
    == [:within_limit(:longest_spell(2h)), :too_long([hours(0, 3)])]
  expect verdicts_on("!!!!", [stage_of(0, 2, max_dry: 1h), stage_of(2, 4, max_dry: 1h, depth: 31)])
    == [:open([doubt(0, 2, 0s)]), :too_long([hours(2, 4)])]
}

test "time outside the records is a gap, and their ends leave no other doubt" {
  expect verdicts_on("d~d", [stage_of(-2, 5)]) == [:within_limit(:longest_spell(1h))]
  expect verdicts_on("d~d", [stage_of(-3, 6)]) == [:open([doubt(-3, 1, 1h), doubt(2, 6, 1h)])]
  expect verdicts_on("", [stage_of(0, 3), stage_of(3, 4)])
    == [:within_limit(:never_measured), :open([doubt(0, 4, 0s)])]
}

test "one long reading serves each stage that it reaches, whatever was read after it" {
  readings = [
    Sample<Depth> { period: hours(1, 2), value: -200, position },
    Sample<Depth> { period: hours(0, 9), value: -200, position },
  ]
  expect judge_stages(readings, [stage_of(0, 2), stage_of(3, 4), stage_of(4, 8)])
      .map(finding => finding.verdict)
    == [
      :within_limit(:longest_spell(2h)),
      :within_limit(:longest_spell(1h)),
      :too_long([hours(3, 8)]),
    ]
}

fn periods_since(since: Int) -> List<Period> {
  judge_stages_since([], [stage_of(0, 2), stage_of(2, 4), stage_of(6, 8)], hour(since))
    .map(finding => finding.stage.period)
}

test "a stage that has ended is left out, and one that's under way begins at the time asked about" {
  expect periods_since(each(-1, 0)) == [hours(0, 2), hours(2, 4), hours(6, 8)]
  expect periods_since(2) == [hours(2, 4), hours(6, 8)]
  expect periods_since(3) == [hours(3, 4), hours(6, 8)]
  expect periods_since(each(4, 5, 6)) == [hours(6, 8)]
  expect periods_since(each(8, 9)).is_empty()
}

test "what's left of a stage is judged by the spells that reach into it, whole" {
  stages = [stage_of(0, 2), stage_of(2, 7)]
  expect verdicts_on(each("~dddd~~", "~????~~"), stages, hour(5))
    == [:within_limit(:never_measured)]
  expect verdicts_on("~dddd~~", stages, hour(each(2, 4))) == [:too_long([hours(1, 5)])]
  expect verdicts_on("~???d~~", stages, hour(4)) == [:open([doubt(1, 5, 1h)])]
  expect verdicts_on("~~ddd~~", stages, hour(4)) == [:within_limit(:longest_spell(3h))]
}
