// Judges a field's whole period by the one limit that --limit and --max-dry give.
part of dryness

// Judges the spells that end after `since`, each from its own beginning. Cutting one there could
// pass off a spell that was too long as a short one.
pub fn judge(readings: [Sample<Depth>], whole: Period, since: Moment, limit: Limit) -> Verdict {
  proved require whole.includes(since)
  proved require every reading in readings { whole.covers(reading.period) }

  // Rules 4 and 5 of NOTES.md, from the readings to the answer, with no word about stretches.
  claim (result is :too_long(_)) == has_long_spell(readings, since, limit)
  claim if result is :too_long(spells) { are_long_spells(spells, readings, since, limit) }
  claim (result is :within_limit(_)) == rules_out_long_spell(readings, whole, since, limit)

  // Rule 6 of NOTES.md.
  claim if result is :within_limit(dry_time) {
    (dry_time is :never_measured) == not has_dry_reading_in(readings, whole.since(since), limit)
  }

  // So the figures that judge_timeline claims are the ones that callers get.
  claim if moisture_timeline(readings, whole, limit) returns water {
    result == judge_timeline(water, since, limit.max_dry)
  }

  water = moisture_timeline(readings, whole, limit)
  proof timeline_agrees_with_readings(readings, water, whole, since, limit)
  proof dry_readings_are_shown(readings, water, whole, since, limit)
  judge_timeline(water, since, limit.max_dry)
}

fn judge_timeline(water: [Stretch<Moisture>], since: Moment, max_dry: Duration) -> Verdict {
  proved require timeline.is_unbroken(water)

  claim (result is :too_long(_)) == shows_long_spell(water, since, max_dry)
  claim (result is :within_limit(_))
    == not (allows_long_spell(water, since, max_dry) or may_be_dry_at_edge(water, since))

  claim if result is :too_long(spells) { lists_spells(spells, water, since, max_dry) }
  claim if result is :open(doubts) { lists_doubts(doubts, water, since, max_dry) }
  claim if result is :within_limit(dry_time) { is_longest_spell(dry_time, water, since) }
  claim if result is :within_limit(dry_time) {
    (dry_time is :never_measured) == not shows_dry_reading(water, since)
  }

  spells = measured_spells(water, since, max_dry)
  long_spells = spells.filter(spell => spell.length() > max_dry)
  if not long_spells.is_empty() { return :too_long(long_spells) }

  doubtful = doubtful_runs(water, since, max_dry)
  if not doubtful.is_empty() { return :open(doubtful.map(run => doubt_about(run, water))) }

  :within_limit(dry_time_of(spells.map(spell => spell.length()).max(), water, since))
}

fn measured_spells(water: [Stretch<Moisture>], since: Moment, max_dry: Duration) -> List<Period> {
  proved require is_ascending(water)

  claim (any spell in result { spell.length() > max_dry })
    == shows_long_spell(water, since, max_dry)
  claim lists_spells(result, water, since, 0s)
  claim if result.size == 0 {
    every stretch in water { stretch.period.end <= since or not reads_dry(stretch) }
  }

  runs = runs_since(water.map(stretch => is_dry(stretch)), water, since)
  runs.map(run => run.period(water))
}

fn doubtful_runs(water: [Stretch<Moisture>], since: Moment, max_dry: Duration) -> List<Run> {
  proved require is_ascending(water)

  claim (result.size > 0)
    == (allows_long_spell(water, since, max_dry) or may_be_dry_at_edge(water, since))
  claim are_apart(result)
  claim every run in result { is_doubtful(water, run.first, run.last, since, max_dry) }
  claim every first: Int, last: Int {
    if is_doubtful(water, first, last, since, max_dry) { result.has(Run { first, last }) }
  }

  runs = runs_since(water.map(stretch => may_be_dry(stretch)), water, since)

  // A time with no wet reading lies within one run.
  prove every first: Int, last: Int {
    if 0 <= first <= last and ends_after(water, last, since) and never_wet(water, first, last) {
      any run in runs { run.first <= first and last <= run.last }
    }
  }

  runs.filter(run => leaves_doubt(run, water, max_dry))
}

// Returns the runs of flagged stretches that end after `since`, each from its own beginning.
fn runs_since(flags: [Bool], water: [Stretch<Moisture>], since: Moment) -> List<Run> {
  proved require flags.size == water.size, is_ascending(water)

  claim are_apart(result)
  claim every run in result { run.is_whole(flags) and ends_after(water, run.last, since) }
  claim every at, flag in flags {
    if flag and ends_after(water, at, since) { is_in_a_run(result, at) }
  }

  runs_of(flags).filter(run => since < water[run.last].period.end)
}

fn Run.period(self, water: [Stretch<Moisture>]) -> Period {
  Period { start: water[@first].period.start, end: water[@last].period.end }
}

// A spell that may reach past either end of the records could be of any length, whether it was
// measured there or lies in a gap.
fn leaves_doubt(run: Run, water: [Stretch<Moisture>], max_dry: Duration) -> Bool {
  run.first == 0 or run.last == water.size - 1 or run.period(water).length() > max_dry
}

fn doubt_about(run: Run, water: [Stretch<Moisture>]) -> Doubt {
  proved require timeline.is_unbroken(water)
  proved require 0 <= run.first <= run.last < water.size and never_wet(water, run.first, run.last)

  claim describes(result, water, run.first, run.last)

  stretches = water[run.first..run.last + 1]
  var measured_dry = 0s
  for at, stretch in stretches {
    invariant measured_dry.micros() == micros_dry(stretches[..at])
    invariant measured_dry >= 0s and micros_in_gaps(stretches[..at]) >= 0
    invariant at == 0
      or measured_dry.micros() + micros_in_gaps(stretches[..at])
        == stretches[at - 1].period.end.micros() - stretches[0].period.start.micros()

    if is_dry(stretch) { measured_dry += stretch.period.length() }
  }

  Doubt {
    period: run.period(water),
    measured_dry,
    may_begin_earlier: run.first == 0,
    may_end_later: run.last == water.size - 1,
  }
}
