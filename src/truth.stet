// Compares the answers with what the water really did, and with the readings themselves.
part of dryness

// The real depth at every instant. It may change at any time, and any number of times in a gap.
pub spec data Truth { depths: SpecMap<Moment, Depth>, otherwise: Depth }

spec fn Truth.depth_at(self, moment: Moment) -> Int { @depths.get(moment) else @otherwise }

spec fn was_dry(period: Period, truth: Truth, limit: Limit) -> Bool {
  every moment: Moment {
    if period.includes(moment) { truth.depth_at(moment) < limit.depth }
  }
}

spec fn has_dry_reading(readings: [Sample<Depth>], moment: Moment, limit: Limit) -> Bool {
  any reading in readings {
    reading.period.includes(moment) and reading.value is some(depth) and depth < limit.depth
  }
}

spec fn has_dry_reading_in(readings: [Sample<Depth>], period: Period, limit: Limit) -> Bool {
  any moment: Moment {
    period.includes(moment) and has_dry_reading(readings, moment, limit)
  }
}

spec fn has_wet_reading(readings: [Sample<Depth>], moment: Moment, limit: Limit) -> Bool {
  any reading in readings {
    reading.period.includes(moment) and reading.value is some(depth) and depth >= limit.depth
  }
}

// The water was dry at the moment, whichever of its readings is right.
spec fn is_measured_dry(readings: [Sample<Depth>], moment: Moment, limit: Limit) -> Bool {
  has_dry_reading(readings, moment, limit) and not has_wet_reading(readings, moment, limit)
}

spec fn is_measured_wet(readings: [Sample<Depth>], moment: Moment, limit: Limit) -> Bool {
  has_wet_reading(readings, moment, limit) and not has_dry_reading(readings, moment, limit)
}

spec fn is_measured_spell(readings: [Sample<Depth>], spell: Period, limit: Limit) -> Bool {
  every moment: Moment {
    if spell.includes(moment) { is_measured_dry(readings, moment, limit) }
  }
}

spec fn is_possible_spell(readings: [Sample<Depth>], spell: Period, limit: Limit) -> Bool {
  every moment: Moment {
    if spell.includes(moment) { not is_measured_wet(readings, moment, limit) }
  }
}

spec fn has_long_spell(readings: [Sample<Depth>], since: Moment, limit: Limit) -> Bool {
  any spell: Period {
    since < spell.end
      and spell.length() > limit.max_dry
      and is_measured_spell(readings, spell, limit)
  }
}

spec fn are_long_spells(
  spells: [Period],
  readings: [Sample<Depth>],
  since: Moment,
  limit: Limit,
) -> Bool {
  spells.size > 0 and every spell in spells {
    since < spell.end
      and spell.length() > limit.max_dry
      and is_measured_spell(readings, spell, limit)
  }
}

// The water was measured wet by `since`, at the period's end, and often enough in between.
spec fn rules_out_long_spell(
  readings: [Sample<Depth>],
  whole: Period,
  since: Moment,
  limit: Limit,
) -> Bool {
  (any moment: Moment {
    whole.start <= moment <= since and is_measured_wet(readings, moment, limit)
  })
    and is_measured_wet(readings, whole.end - 1us, limit)
    and every spell: Period {
      if whole.covers(spell) and since < spell.end and is_possible_spell(readings, spell, limit) {
        spell.length() <= limit.max_dry
      }
    }
}

// Whenever any readings give a depth, at least one of them is right.
spec fn is_true_where_read(readings: [Sample<Depth>], truth: Truth) -> Bool {
  every reading in readings {
    every moment: Moment {
      if reading.period.includes(moment) and reading.value is not none {
        any other in readings {
          other.period.includes(moment) and other.value == truth.depth_at(moment)
        }
      }
    }
  }
}

// Whatever the water did in the gaps and outside the period, each spell under a YES happened, and
// a NO missed none that reaches into the period from `since` on.
pub proof fn no_gap_overturns_an_answer(
  readings: [Sample<Depth>],
  whole: Period,
  since: Moment,
  truth: Truth,
  limit: Limit,
) {
  require whole.includes(since)
  require every reading in readings { whole.covers(reading.period) }
  require is_true_where_read(readings, truth)

  claim if judge(readings, whole, since, limit) is :too_long(spells) {
    spells.size > 0 and every spell in spells {
      since < spell.end and spell.length() > limit.max_dry and was_dry(spell, truth, limit)
    }
  }

  claim if judge(readings, whole, since, limit) is :within_limit(_) {
    every spell: Period {
      if whole.overlaps(spell) and since < spell.end and was_dry(spell, truth, limit) {
        spell.length() <= limit.max_dry
      }
    }
  }
}

// The timeline is dry just where the water was measured dry, wet just where it was measured wet,
// and disputed just where it has readings of both kinds.
spec fn follows_readings(
  water: [Stretch<Moisture>],
  readings: [Sample<Depth>],
  limit: Limit,
) -> Bool {
  every stretch in water {
    every moment: Moment {
      if stretch.period.includes(moment) {
        reads_dry(stretch) == is_measured_dry(readings, moment, limit)
          and reads_wet(stretch) == is_measured_wet(readings, moment, limit)
          and reads_both(stretch)
            == (has_dry_reading(readings, moment, limit)
              and has_wet_reading(readings, moment, limit))
      }
    }
  }
}

proof fn timeline_agrees_with_readings(
  readings: [Sample<Depth>],
  water: [Stretch<Moisture>],
  whole: Period,
  since: Moment,
  limit: Limit,
) {
  require whole.includes(since)
  require every reading in readings { whole.covers(reading.period) }
  require timeline.fills(water, whole.start, whole.end), follows_readings(water, readings, limit)

  claim every first: Int, last: Int, spell: Period {
    if is_span(spell, water, first, last) and always_dry(water, first, last) {
      is_measured_spell(readings, spell, limit)
    }
  }

  claim shows_long_spell(water, since, limit.max_dry) == has_long_spell(readings, since, limit)
  claim (allows_long_spell(water, since, limit.max_dry) or may_be_dry_at_edge(water, since))
    == not rules_out_long_spell(readings, whole, since, limit)

  prove is_ascending(water)
  prove every first: Int, last: Int {
    if is_long(water, first, last, limit.max_dry) and ends_after(water, last, since) {
      (if always_dry(water, first, last) { has_long_spell(readings, since, limit) })
        and (if never_wet(water, first, last) {
          not rules_out_long_spell(readings, whole, since, limit)
        })
    }
  } by {
    spec spell = Period { start: water[first].period.start, end: water[last].period.end }
    span_was_read(readings, water, first, last, spell, limit)
  }

  prove every spell: Period {
    if since < spell.end
        and spell.length() > limit.max_dry
        and is_measured_spell(readings, spell, limit) {
      shows_long_spell(water, since, limit.max_dry)
    }
  } by {
    // Both of its ends have readings, so it lies within the period.
    prove is_measured_dry(readings, spell.start, limit)
      and is_measured_dry(readings, spell.end - 1us, limit)
    long_spell_is_shown(readings, water, whole, since, spell, limit)
  }

  prove every spell: Period {
    if whole.covers(spell)
        and since < spell.end
        and spell.length() > limit.max_dry
        and is_possible_spell(readings, spell, limit) {
      allows_long_spell(water, since, limit.max_dry)
    }
  } by {
    // The same argument serves for a spell that's only possible.
    long_spell_is_shown(readings, water, whole, since, spell, limit)
  }

  beginning_was_read(readings, water, whole, since, limit)

  // The last stretch says what was measured at the period's end.
  prove water[water.size - 1].period.includes(whole.end - 1us)
}

proof fn dry_readings_are_shown(
  readings: [Sample<Depth>],
  water: [Stretch<Moisture>],
  whole: Period,
  since: Moment,
  limit: Limit,
) {
  require timeline.fills(water, whole.start, whole.end), follows_readings(water, readings, limit)
  require whole.includes(since)

  claim shows_dry_reading(water, since) == has_dry_reading_in(readings, whole.since(since), limit)

  prove is_ascending(water)
  prove every stretch in water {
    if since < stretch.period.end and (reads_dry(stretch) or reads_both(stretch)) {
      has_dry_reading_in(readings, whole.since(since), limit)
    }
  } by {
    spec moment = max(since, stretch.period.start)
    prove whole.since(since).includes(moment) and stretch.period.includes(moment)
  }

  prove every moment: Moment {
    if whole.since(since).includes(moment) and has_dry_reading(readings, moment, limit) {
      shows_dry_reading(water, since)
    }
  } by {
    spec at = index_at(water, moment)
    prove at < water.size and water[at].period.includes(moment)
  }
}

proof fn beginning_was_read(
  readings: [Sample<Depth>],
  water: [Stretch<Moisture>],
  whole: Period,
  since: Moment,
  limit: Limit,
) {
  require timeline.fills(water, whole.start, whole.end), follows_readings(water, readings, limit)
  require whole.includes(since)

  claim (any last: Int { ends_after(water, last, since) and never_wet(water, 0, last) })
    == not any moment: Moment {
      whole.start <= moment <= since and is_measured_wet(readings, moment, limit)
    }

  prove is_ascending(water)

  spec current = index_at(water, since)
  prove ends_after(water, current, since)
  prove every at in 0..=current {
    whole.start <= water[at].period.start <= since
      and reads_wet(water[at]) == is_measured_wet(readings, water[at].period.start, limit)
  }

  prove every moment: Moment {
    if whole.start <= moment <= since and never_wet(water, 0, current) {
      not is_measured_wet(readings, moment, limit)
    }
  } by {
    spec at = index_at(water, moment)
    prove at <= current and water[at].period.includes(moment)
  }
}

proof fn span_was_read(
  readings: [Sample<Depth>],
  water: [Stretch<Moisture>],
  first: Int,
  last: Int,
  spell: Period,
  limit: Limit,
) {
  require timeline.is_unbroken(water), follows_readings(water, readings, limit)
  require is_span(spell, water, first, last)

  claim if always_dry(water, first, last) { is_measured_spell(readings, spell, limit) }
  claim if never_wet(water, first, last) { is_possible_spell(readings, spell, limit) }

  prove is_ascending(water)
  prove every moment: Moment {
    if spell.includes(moment) {
      (if always_dry(water, first, last) { is_measured_dry(readings, moment, limit) })
        and (if never_wet(water, first, last) { not is_measured_wet(readings, moment, limit) })
    }
  } by {
    spec at = index_at(water, moment)
    prove first <= at <= last and water[at].period.includes(moment)
  }
}

proof fn long_spell_is_shown(
  readings: [Sample<Depth>],
  water: [Stretch<Moisture>],
  whole: Period,
  since: Moment,
  spell: Period,
  limit: Limit,
) {
  require timeline.fills(water, whole.start, whole.end), follows_readings(water, readings, limit)
  require whole.covers(spell), since < spell.end, spell.length() > limit.max_dry

  claim if is_measured_spell(readings, spell, limit) {
    shows_long_spell(water, since, limit.max_dry)
  }

  claim if is_possible_spell(readings, spell, limit) {
    allows_long_spell(water, since, limit.max_dry)
  }

  spec first = index_at(water, spell.start)
  spec last = index_at(water, spell.end - 1us)
  prove every at in first..=last {
    (if is_measured_spell(readings, spell, limit) { reads_dry(water[at]) })
      and (if is_possible_spell(readings, spell, limit) { not reads_wet(water[at]) })
  } by {
    spec moment = max(spell.start, water[at].period.start)
    prove spell.includes(moment) and water[at].period.includes(moment)
  }

  // The stretches that the spell touches last at least as long as it does.
  long_time_counts(water, first, last, since, limit.max_dry)
}

// The first stretch that ends after the moment, or the size if there's none.
spec fn index_at(water: [Stretch<Moisture>], moment: Moment) -> Int {
  opaque

  claim 0 <= result <= water.size
  claim every at in 0..result { water[at].period.end <= moment }
  claim result == water.size or moment < water[result].period.end

  water.find_where(stretch => moment < stretch.period.end) else water.size
}

// Names the positions that each `any` asks for, which saves a long search.
proof fn long_time_counts(
  water: [Stretch<Moisture>],
  first: Int,
  last: Int,
  since: Moment,
  max_dry: Duration,
) {
  require is_long(water, first, last, max_dry), ends_after(water, last, since)

  claim if never_wet(water, first, last) { allows_long_spell(water, since, max_dry) }
  claim if always_dry(water, first, last) { shows_long_spell(water, since, max_dry) }
}
