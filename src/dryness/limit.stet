// Judges a field's whole period by the one limit that --limit and --max-dry give.
part of dryness

// Judges the spells that end after `since`, each from its own beginning. Cutting one there could
// pass off a spell that was too long as a short one.
pub fn judge(readings: [Sample<Depth>], whole: Period, since: Moment, limit: Limit) -> Verdict {
  proved require whole.includes(since)
  proved require every reading in readings { whole.covers(reading.period) }

  // Rules 4 and 5 of NOTES.md, from the readings to the answer, with no word about stretches.
  claim (result is :too_long(_)) == has_long_spell(readings, since, limit)
  claim if result is :too_long(spells) { are_long_spells(spells, readings, since, limit) }
  claim (result is :within_limit(_)) == rules_out_long_spell(readings, whole, since, limit)

  // Rule 6 of NOTES.md.
  claim if result is :within_limit(dry_time) {
    (dry_time is :never_measured) == not has_dry_reading_in(readings, whole.since(since), limit)
  }

  // So the figures that judge_timeline claims are the ones that callers get.
  claim if moisture_timeline(readings, whole, limit) returns water {
    result == judge_timeline(water, since, limit.max_dry)
  }

  water = moisture_timeline(readings, whole, limit)
  proof timeline_agrees_with_readings(readings, water, whole, since, limit)
  proof dry_readings_are_shown(readings, water, whole, since, limit)
  judge_timeline(water, since, limit.max_dry)
}

fn judge_timeline(water: [Stretch<Moisture>], since: Moment, max_dry: Duration) -> Verdict {
  proved require timeline.is_unbroken(water)

  claim (result is :too_long(_)) == shows_long_spell(water, since, max_dry)
  claim (result is :within_limit(_))
    == not (allows_long_spell(water, since, max_dry) or may_be_dry_at_edge(water, since))

  claim if result is :too_long(spells) { lists_spells(spells, water, since, max_dry) }
  claim if result is :open(doubts) { lists_doubts(doubts, water, since, max_dry) }
  claim if result is :within_limit(dry_time) { is_longest_spell(dry_time, water, since) }
  claim if result is :within_limit(dry_time) {
    (dry_time is :never_measured) == not shows_dry_reading(water, since)
  }

  measured = measured_spells(water, since, max_dry)
  proof long_spells_are_listed(measured, water, since, max_dry)
  decide(measured, water, since, max_dry, () => doubts_in(water, since, max_dry))
}

fn measured_spells(water: [Stretch<Moisture>], since: Moment, max_dry: Duration) -> List<Spell> {
  proved require timeline.is_unbroken(water)

  claim (any spell in result { spell.period.length() > max_dry })
    == shows_long_spell(water, since, max_dry)
  claim are_apart(result)
  claim lists_spells(result.map(spell => spell.period), water, since, 0s)
  claim if result.size == 0 {
    every stretch in water { stretch.period.end <= since or not reads_dry(stretch) }
  }

  spells = spells_since(water, since, :measured)
  proof spells_cover_runs(spells, water, since, :measured)
  spells
}

fn doubts_in(water: [Stretch<Moisture>], since: Moment, max_dry: Duration) -> List<Doubt> {
  proved require timeline.is_unbroken(water)

  claim (result.size > 0)
    == (allows_long_spell(water, since, max_dry) or may_be_dry_at_edge(water, since))
  claim lists_doubts(result, water, since, max_dry)

  prove is_ascending(water)
  possible = spells_since(water, since, :possible)
  proof doubtful_spells_are_runs(possible, water, since, max_dry)
  proof long_times_leave_doubt(possible, water, since, max_dry)
  doubtful = possible.filter(spell => leaves_doubt(spell, water, max_dry))
  prove are_apart(doubtful)
  prove are_doubtful_runs(doubtful, water, since, max_dry)
  doubts = doubtful.map(spell => doubt_about(spell, water))
  proof doubts_are_listed(doubts, doubtful, water, since, max_dry)
  doubts
}

// A spell that may reach past either end of the records could be of any length, whether it was
// measured there or lies in a gap.
fn leaves_doubt(spell: Spell, water: [Stretch<Moisture>], max_dry: Duration) -> Bool {
  is_at_start(spell, water) or is_at_end(spell, water) or spell.period.length() > max_dry
}

fn is_at_start(spell: Spell, water: [Stretch<Moisture>]) -> Bool {
  water.first()?.period.start == spell.period.start
}

fn is_at_end(spell: Spell, water: [Stretch<Moisture>]) -> Bool {
  water.last()?.period.end == spell.period.end
}

fn doubt_about(spell: Spell, water: [Stretch<Moisture>]) -> Doubt {
  proved require is_ascending(water)

  claim describes_spell(result, spell, water)

  Doubt {
    period: spell.period,
    measured_dry: spell.measured_dry,
    may_begin_earlier: is_at_start(spell, water),
    may_end_later: is_at_end(spell, water),
  }
}
