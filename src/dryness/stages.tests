import ../helpers { hour, hours }

fn stage_of(start: Int, end: Int, max_dry: Duration = 3h, depth: Depth = -150) -> Stage {
  Stage { name: "stage", period: hours(start, end), limit: Limit { depth, max_dry } }
}

fn verdicts_on(picture: Str, stages: [Stage], since: Moment? = none) -> List<Verdict> {
  judge_stages_since(readings_in(picture), stages, since).map(finding => finding.verdict)
}

test "a spell counts from its own beginning to its end or the stage's" {
  expect verdicts_on("~dddddd~", [stage_of(0, 3), stage_of(3, 5), stage_of(5, 8)])
    == [:within_limit(:longest_spell(2h)), :too_long([hours(1, 5)]), :too_long([hours(1, 7)])]
  expect verdicts_on("~?d?dd~", [stage_of(0, 3), stage_of(3, 5), stage_of(5, 7)])
    == [:within_limit(:longest_spell(1h)), :open([doubt(1, 5, 2h)]), :open([doubt(1, 6, 3h)])]
}

test "a spell that ends as a stage begins isn't that stage's" {
  expect verdicts_on("dddd~", [stage_of(0, 4), stage_of(4, 5)])
    == [:too_long([hours(0, 4)]), :within_limit(:never_measured)]
  expect verdicts_on("dddd?", [stage_of(0, 4), stage_of(4, 5)])
    == [:too_long([hours(0, 4)]), :open([doubt(0, 5, 4h)])]
}

test "time in no stage ends a spell" {
  expect verdicts_on("ddddddddd", [stage_of(1, 4), stage_of(5, 8)])
    == [:within_limit(:longest_spell(3h)), :within_limit(:longest_spell(3h))]
}

test "each hour is judged by its own stage's depth, and a spell by the stage that it reaches" {
  expect verdicts_on("=d====", [stage_of(0, 2), stage_of(2, 6, depth: 0)])
    == [:within_limit(:longest_spell(1h)), :too_long([hours(1, 6)])]
  expect verdicts_on("ddd", [stage_of(0, 2, max_dry: 2h), stage_of(2, 3, max_dry: 179m)])
    == [:within_limit(:longest_spell(2h)), :too_long([hours(0, 3)])]
  expect verdicts_on("!!!!", [stage_of(0, 2, max_dry: 1h), stage_of(2, 4, max_dry: 1h, depth: 31)])
    == [:open([doubt(0, 2, 0s)]), :too_long([hours(2, 4)])]
}

test "time outside the records is a gap, and their ends leave no other doubt" {
  expect verdicts_on("d~d", [stage_of(-2, 5)]) == [:within_limit(:longest_spell(1h))]
  expect verdicts_on("d~d", [stage_of(-3, 6)]) == [:open([doubt(-3, 1, 1h), doubt(2, 6, 1h)])]
  expect verdicts_on("", [stage_of(0, 3), stage_of(3, 4)])
    == [:within_limit(:never_measured), :open([doubt(0, 4, 0s)])]
}

test "one long reading serves each stage that it reaches, whatever was read after it" {
  readings = [
    Sample<Depth> { period: hours(1, 2), value: -200, position },
    Sample<Depth> { period: hours(0, 9), value: -200, position },
  ]
  expect judge_stages(readings, [stage_of(0, 2), stage_of(3, 4), stage_of(4, 8)])
      .map(finding => finding.verdict)
    == [
      :within_limit(:longest_spell(2h)),
      :within_limit(:longest_spell(1h)),
      :too_long([hours(3, 8)]),
    ]
}

fn periods_since(since: Int) -> List<Period> {
  judge_stages_since([], [stage_of(0, 2), stage_of(2, 4), stage_of(6, 8)], hour(since))
    .map(finding => finding.stage.period)
}

test "a stage that has ended is left out, and one that's under way begins at the time asked about" {
  expect periods_since(each(-1, 0)) == [hours(0, 2), hours(2, 4), hours(6, 8)]
  expect periods_since(2) == [hours(2, 4), hours(6, 8)]
  expect periods_since(3) == [hours(3, 4), hours(6, 8)]
  expect periods_since(each(4, 5, 6)) == [hours(6, 8)]
  expect periods_since(each(8, 9)).is_empty()
}

test "what's left of a stage is judged by the spells that reach into it, whole" {
  stages = [stage_of(0, 2), stage_of(2, 7)]
  expect verdicts_on(each("~dddd~~", "~????~~"), stages, hour(5))
    == [:within_limit(:never_measured)]
  expect verdicts_on("~dddd~~", stages, hour(each(2, 4))) == [:too_long([hours(1, 5)])]
  expect verdicts_on("~???d~~", stages, hour(4)) == [:open([doubt(1, 5, 1h)])]
  expect verdicts_on("~~ddd~~", stages, hour(4)) == [:within_limit(:longest_spell(3h))]
}
