// The lemmas that tie the answer for --limit to the readings: first the readings to a timeline's
// stretches, and then those stretches to the spells.
part of dryness

proof fn timeline_agrees_with_readings(
  readings: [Sample<Depth>],
  water: [Stretch<Moisture>],
  whole: Period,
  since: Moment,
  limit: Limit,
) {
  require whole.includes(since)
  require every reading in readings { whole.covers(reading.period) }
  require timeline.fills(water, whole.start, whole.end), follows_readings(water, readings, limit)

  claim every first: Int, last: Int, spell: Period {
    if is_span(spell, water, first, last) and always_dry(water, first, last) {
      is_measured_spell(readings, spell, limit)
    }
  }

  claim shows_long_spell(water, since, limit.max_dry) == has_long_spell(readings, since, limit)
  claim (allows_long_spell(water, since, limit.max_dry) or may_be_dry_at_edge(water, since))
    == not rules_out_long_spell(readings, whole, since, limit)

  prove is_ascending(water)
  prove every first: Int, last: Int {
    if is_long(water, first, last, limit.max_dry) and ends_after(water, last, since) {
      (if always_dry(water, first, last) { has_long_spell(readings, since, limit) })
        and (if never_wet(water, first, last) {
          not rules_out_long_spell(readings, whole, since, limit)
        })
    }
  } by {
    spec spell = Period { start: water[first].period.start, end: water[last].period.end }
    span_was_read(readings, water, first, last, spell, limit)
  }

  prove every spell: Period {
    if since < spell.end
        and spell.length() > limit.max_dry
        and is_measured_spell(readings, spell, limit) {
      shows_long_spell(water, since, limit.max_dry)
    }
  } by {
    // Both of its ends have readings, so it lies within the period.
    prove is_measured_dry(readings, spell.start, limit)
      and is_measured_dry(readings, spell.end - 1us, limit)
    long_spell_is_shown(readings, water, whole, since, spell, limit)
  }

  prove every spell: Period {
    if whole.covers(spell)
        and since < spell.end
        and spell.length() > limit.max_dry
        and is_possible_spell(readings, spell, limit) {
      allows_long_spell(water, since, limit.max_dry)
    }
  } by {
    // The same argument serves for a spell that's only possible.
    long_spell_is_shown(readings, water, whole, since, spell, limit)
  }

  beginning_was_read(readings, water, whole, since, limit)

  // The last stretch says what was measured at the period's end.
  prove water[water.size - 1].period.includes(whole.end - 1us)
}

proof fn beginning_was_read(
  readings: [Sample<Depth>],
  water: [Stretch<Moisture>],
  whole: Period,
  since: Moment,
  limit: Limit,
) {
  require timeline.fills(water, whole.start, whole.end), follows_readings(water, readings, limit)
  require whole.includes(since)

  claim (any last: Int { ends_after(water, last, since) and never_wet(water, 0, last) })
    == not any moment: Moment {
      whole.start <= moment <= since and is_measured_wet(readings, moment, limit)
    }

  prove is_ascending(water)

  spec current = index_at(water, since)
  prove ends_after(water, current, since)
  prove every at in 0..=current {
    whole.start <= water[at].period.start <= since
      and reads_wet(water[at]) == is_measured_wet(readings, water[at].period.start, limit)
  }

  prove every moment: Moment {
    if whole.start <= moment <= since and never_wet(water, 0, current) {
      not is_measured_wet(readings, moment, limit)
    }
  } by {
    spec at = index_at(water, moment)
    prove at <= current and water[at].period.includes(moment)
  }
}

proof fn span_was_read(
  readings: [Sample<Depth>],
  water: [Stretch<Moisture>],
  first: Int,
  last: Int,
  spell: Period,
  limit: Limit,
) {
  require timeline.is_unbroken(water), follows_readings(water, readings, limit)
  require is_span(spell, water, first, last)

  claim if always_dry(water, first, last) { is_measured_spell(readings, spell, limit) }
  claim if never_wet(water, first, last) { is_possible_spell(readings, spell, limit) }

  prove is_ascending(water)
  prove every moment: Moment {
    if spell.includes(moment) {
      (if always_dry(water, first, last) { is_measured_dry(readings, moment, limit) })
        and (if never_wet(water, first, last) { not is_measured_wet(readings, moment, limit) })
    }
  } by {
    spec at = index_at(water, moment)
    prove first <= at <= last and water[at].period.includes(moment)
  }
}

proof fn long_spell_is_shown(
  readings: [Sample<Depth>],
  water: [Stretch<Moisture>],
  whole: Period,
  since: Moment,
  spell: Period,
  limit: Limit,
) {
  require timeline.fills(water, whole.start, whole.end), follows_readings(water, readings, limit)
  require whole.covers(spell), since < spell.end, spell.length() > limit.max_dry

  claim if is_measured_spell(readings, spell, limit) {
    shows_long_spell(water, since, limit.max_dry)
  }

  claim if is_possible_spell(readings, spell, limit) {
    allows_long_spell(water, since, limit.max_dry)
  }

  spec first = index_at(water, spell.start)
  spec last = index_at(water, spell.end - 1us)
  prove every at in first..=last {
    (if is_measured_spell(readings, spell, limit) { reads_dry(water[at]) })
      and (if is_possible_spell(readings, spell, limit) { not reads_wet(water[at]) })
  } by {
    spec moment = max(spell.start, water[at].period.start)
    prove spell.includes(moment) and water[at].period.includes(moment)
  }

  // The stretches that the spell touches last at least as long as it does.
  long_time_counts(water, first, last, since, limit.max_dry)
}

// Names the positions that each `any` asks for, which saves a long search.
proof fn long_time_counts(
  water: [Stretch<Moisture>],
  first: Int,
  last: Int,
  since: Moment,
  max_dry: Duration,
) {
  require is_long(water, first, last, max_dry), ends_after(water, last, since)

  claim if never_wet(water, first, last) { allows_long_spell(water, since, max_dry) }
  claim if always_dry(water, first, last) { shows_long_spell(water, since, max_dry) }
}

spec fn has_each_run(
  spells: [Spell],
  water: [Stretch<Moisture>],
  since: Moment,
  kind: SpellKind,
) -> Bool {
  every first: Int, last: Int {
    if is_run(water, first, last, kind) and ends_after(water, last, since) {
      any spell in spells { is_span(spell.period, water, first, last) }
    }
  }
}

proof fn spells_cover_runs(
  spells: [Spell],
  water: [Stretch<Moisture>],
  since: Moment,
  kind: SpellKind,
) {
  require timeline.is_unbroken(water), are_spells_since(spells, water, since, kind)

  claim every first: Int, last: Int {
    if 0 <= first <= last
        and ends_after(water, last, since)
        and (every at, stretch in water {
          if first <= at <= last { reads_as(stretch, kind) }
        }) {
      any spell in spells {
        spell.period.start <= water[first].period.start
          and water[last].period.end <= spell.period.end
      }
    }
  }

  claim has_each_run(spells, water, since, kind)

  prove is_ascending(water)
}

proof fn doubtful_spells_are_runs(
  spells: [Spell],
  water: [Stretch<Moisture>],
  since: Moment,
  max_dry: Duration,
) {
  require timeline.is_unbroken(water), are_spells_since(spells, water, since, :possible)

  claim every spell in spells {
    if leaves_doubt(spell, water, max_dry) {
      any first: Int, last: Int {
        is_doubtful(water, first, last, since, max_dry) and sums_up(spell, water, first, last)
      }
    }
  }

  claim every first: Int, last: Int {
    if is_doubtful(water, first, last, since, max_dry) {
      any spell in spells {
        is_span(spell.period, water, first, last) and leaves_doubt(spell, water, max_dry)
      }
    }
  }

  prove is_ascending(water)
}

proof fn long_times_leave_doubt(
  spells: [Spell],
  water: [Stretch<Moisture>],
  since: Moment,
  max_dry: Duration,
) {
  require timeline.is_unbroken(water), are_spells_since(spells, water, since, :possible)

  claim allows_long_spell(water, since, max_dry)
    == any spell in spells { spell.period.length() > max_dry }
  claim may_be_dry_at_edge(water, since)
    == any spell in spells { is_at_start(spell, water) or is_at_end(spell, water) }

  prove is_ascending(water)

  spells_cover_runs(spells, water, since, :possible)
}

proof fn long_spells_are_listed(
  spells: [Spell],
  water: [Stretch<Moisture>],
  since: Moment,
  max_dry: Duration,
) {
  require is_ascending(water), lists_spells(spells.map(spell => spell.period), water, since, 0s)

  claim every periods: List<Period> {
    if are_the_long_ones(periods, spells, max_dry) { lists_spells(periods, water, since, max_dry) }
  }
}

// The spells sum up all of the doubtful times, and no others.
spec fn are_doubtful_runs(
  spells: [Spell],
  water: [Stretch<Moisture>],
  since: Moment,
  max_dry: Duration,
) -> Bool {
  (every spell in spells {
    any first: Int, last: Int {
      is_doubtful(water, first, last, since, max_dry) and sums_up(spell, water, first, last)
    }
  })
    and every first: Int, last: Int {
      if is_doubtful(water, first, last, since, max_dry) {
        any spell in spells { is_span(spell.period, water, first, last) }
      }
    }
}

spec fn describes_spell(doubt: Doubt, spell: Spell, water: [Stretch<Moisture>]) -> Bool {
  doubt.period == spell.period and every first: Int, last: Int {
    if sums_up(spell, water, first, last) { describes(doubt, water, first, last) }
  }
}

proof fn doubts_are_listed(
  doubts: [Doubt],
  spells: [Spell],
  water: [Stretch<Moisture>],
  since: Moment,
  max_dry: Duration,
) {
  require are_apart(spells), are_doubtful_runs(spells, water, since, max_dry)
  require doubts.size == spells.size,
    every at, doubt in doubts { describes_spell(doubt, spells[at], water) }

  claim lists_doubts(doubts, water, since, max_dry)
}
