import ../helpers { hour, hours }

fn verdict_on(picture: Str, max_dry: Duration = 3h, since: Int = 0) -> Verdict {
  judge(readings_in(picture), hours(0, picture.size), hour(since), Limit { depth: -150, max_dry })
}

test "reaching the limit's depth or its time isn't passing it" {
  expect verdict_on("~=====~") == :within_limit(:never_measured)
  expect verdict_on("~ddd=dd~") == :within_limit(:longest_spell(3h))
  expect verdict_on("~ddd~", max_dry: 179m) == :too_long([hours(1, 4)])
}

test "a measured spell settles the answer, whatever the gaps hold" {
  expect verdict_on("dddd?????ddddd") == :too_long([hours(0, 4), hours(9, 14)])
}

test "a YES lists just the spells that are too long, and a NO gives the longest" {
  expect verdict_on("dd~dddd?ddd~ddddd") == :too_long([hours(3, 7), hours(12, 17)])
  expect verdict_on("~d~ddd~dd~") == :within_limit(:longest_spell(3h))
}

test "a gap neither joins two spells nor parts them" {
  expect verdict_on(each("~dd?dd~", "~dd!dd~")) == :open([doubt(1, 6, 4h)])
}

test "a gap leaves the answer open only if it could hide a spell that's too long" {
  expect verdict_on("~???~d?d~") == :within_limit(:longest_spell(1h))
  expect verdict_on("~????~") == :open([doubt(1, 5, 0s)])
  expect verdict_on("~ddd?~") == :open([doubt(1, 5, 3h)])
}

test "a spell that may reach past the records is open" {
  expect verdict_on("d~") == :open([doubt(0, 1, 1h, earlier: true)])
  expect verdict_on("~d?") == :open([doubt(1, 3, 1h, later: true)])
  expect verdict_on("?~?") == :open([doubt(0, 1, 0s, earlier: true), doubt(2, 3, 0s, later: true)])
}

test "a spell or a gap that has ended by the time asked about doesn't count" {
  expect verdict_on(each("~dddd~", "~????~", "ddddd~", "d~dd?~"), since: 5)
    == :within_limit(:never_measured)
  expect verdict_on("~ddd~d~", since: 4) == :within_limit(:longest_spell(1h))
  expect verdict_on("dddd~dddd", since: 4) == :too_long([hours(5, 9)])
  expect verdict_on("dddd~????~", since: 4) == :open([doubt(5, 9, 0s)])
}

test "a spell that's under way at the time asked about counts from its own beginning" {
  expect verdict_on("~dddd~", since: 4) == :too_long([hours(1, 5)])
  expect verdict_on("~???d~", since: 4) == :open([doubt(1, 5, 1h)])
  expect verdict_on("~ddd~", since: 3) == :within_limit(:longest_spell(3h))
  expect verdict_on("dd~", since: 1) == :open([doubt(0, 2, 2h, earlier: true)])
}

test "a gap that could hide the end of an old spell leaves the answer open" {
  expect verdict_on("~dddd?~", since: 5) == :open([doubt(1, 6, 4h)])
}

test "a NO tells of a dispute only if it's in the time asked about, and there's no spell" {
  expect verdict_on("~!!~", since: each(0, 2)) == :within_limit(:only_disputed)
  expect verdict_on("~!!~", since: 3) == :within_limit(:never_measured)
  expect verdict_on("~d!~") == :within_limit(:longest_spell(1h))
  expect verdict_on("~d!~", since: 2) == :within_limit(:only_disputed)
}

// Returns every picture that the gaps could be hiding.
fn fillings(picture: Str) -> List<Text> {
  (before, some(after)) = picture.cut('?') else return [picture]
  fillings(after).flat_map(rest => ["{before}d{rest}", "{before}~{rest}"])
}

test "the answer is open just when it depends on what the gaps and the time outside hold" {
  edge = each("~", "")
  for number in 0..3.pow(7) {
    var picture = copy edge
    for place in 0..7 { picture.push("d~?"[number / 3.pow(place) % 3]) }
    picture += edge

    // Three more hours are too few for a spell of their own, but enough to finish any other.
    answers = fillings(picture)
      .flat_map(filled => ["ddd{filled}ddd", filled])
      .map(whole => whole.contains("dddd"))
    verdict = verdict_on(picture)
    expect (verdict is :too_long(_)) == not answers.has(false)
    expect (verdict is :within_limit(_)) == not answers.has(true)
  }
}
