// Compares the answers with what the water really did, and with the readings themselves.
part of dryness

// The real depth at every instant. It may change at any time, and any number of times in a gap.
pub spec data Truth { depths: SpecMap<Moment, Depth>, otherwise: Depth }

spec fn Truth.depth_at(self, moment: Moment) -> Int { @depths.get(moment) else @otherwise }

spec fn was_dry(period: Period, truth: Truth, limit: Limit) -> Bool {
  every moment: Moment {
    if period.includes(moment) { truth.depth_at(moment) < limit.depth }
  }
}

spec fn is_true_where_known(water: [Stretch<Depth>], truth: Truth) -> Bool {
  every stretch in water {
    every moment: Moment {
      if stretch.period.includes(moment) and stretch.state is :known(depth) {
        truth.depth_at(moment) == depth
      }
    }
  }
}

// Whatever the water did in the gaps and outside the period, each spell under a YES happened, and
// a NO missed none that reaches into the period.
pub proof fn no_gap_overturns_an_answer(
  water: [Stretch<Depth>],
  whole: Period,
  truth: Truth,
  limit: Limit,
) {
  require timeline.fills(water, whole.start, whole.end), is_true_where_known(water, truth)

  claim if judge(water, limit) is :too_long(spells) {
    spells.size > 0 and every spell in spells {
      spell.length() > limit.max_dry and was_dry(spell, truth, limit)
    }
  }

  claim if judge(water, limit) is :within_limit(_) {
    every spell: Period {
      if whole.overlaps(spell) and was_dry(spell, truth, limit) { spell.length() <= limit.max_dry }
    }
  }

  prove every first: Int, last: Int, spell: Period {
    if is_span(spell, water, first, last) and always_dry(water, first, last, limit) {
      was_dry(spell, truth, limit)
    }
  } by {
    measured_spell_happened(water, first, last, spell, truth, limit)
  }

  prove every spell: Period {
    if whole.overlaps(spell) and was_dry(spell, truth, limit) and spell.length() > limit.max_dry {
      allows_long_spell(water, limit) or may_be_dry_at_edge(water, limit)
    }
  } by {
    real_spell_is_allowed(water, whole, spell, truth, limit)
  }
}

spec fn has_dry_reading(readings: [Sample<Depth>], moment: Moment, limit: Limit) -> Bool {
  any reading in readings {
    reading.period.includes(moment) and reading.value is some(depth) and depth < limit.depth
  }
}

spec fn has_wet_reading(readings: [Sample<Depth>], moment: Moment, limit: Limit) -> Bool {
  any reading in readings {
    reading.period.includes(moment) and reading.value is some(depth) and depth >= limit.depth
  }
}

// The water was dry at the moment, whichever of its readings is right.
spec fn is_measured_dry(readings: [Sample<Depth>], moment: Moment, limit: Limit) -> Bool {
  has_dry_reading(readings, moment, limit) and not has_wet_reading(readings, moment, limit)
}

spec fn is_measured_spell(readings: [Sample<Depth>], spell: Period, limit: Limit) -> Bool {
  every moment: Moment {
    if spell.includes(moment) { is_measured_dry(readings, moment, limit) }
  }
}

// Whenever any readings give a depth, at least one of them is right.
spec fn is_true_where_read(readings: [Sample<Depth>], truth: Truth) -> Bool {
  every reading in readings {
    every moment: Moment {
      if reading.period.includes(moment) and reading.value is not none {
        any other in readings {
          other.period.includes(moment) and other.value == truth.depth_at(moment)
        }
      }
    }
  }
}

// Rules 4 and 5 of NOTES.md, from a field's readings to its answer, with no word about stretches.
pub proof fn answers_follow_from_the_readings(
  readings: [Sample<Depth>],
  whole: Period,
  truth: Truth,
  limit: Limit,
) {
  require every reading in readings { whole.covers(reading.period) }

  claim if timeline.build(readings, whole) returns water and judge(water, limit) returns verdict {
    (verdict is :too_long(_)) == any spell: Period {
      spell.length() > limit.max_dry and is_measured_spell(readings, spell, limit)
    }
  }

  claim if timeline.build(readings, whole) returns water and judge(water, limit) returns verdict {
    if verdict is :within_limit(_) and is_true_where_read(readings, truth) {
      every spell: Period {
        if whole.overlaps(spell) and was_dry(spell, truth, limit) {
          spell.length() <= limit.max_dry
        }
      }
    }
  }

  if timeline.build(readings, whole) returns water {
    prove every first: Int, last: Int, spell: Period {
      if is_span(spell, water, first, last) and always_dry(water, first, last, limit) {
        is_measured_spell(readings, spell, limit)
      }
    } by {
      shown_spell_was_measured(readings, water, first, last, spell, limit)
    }

    prove every spell: Period {
      if spell.length() > limit.max_dry and is_measured_spell(readings, spell, limit) {
        shows_long_spell(water, limit)
      }
    } by {
      measured_spell_is_shown(readings, water, whole, spell, limit)
    }

    // The first spell that's listed is the one that the claim says exists.
    prove if judge(water, limit) is :too_long(spells) {
      spells.size > 0
        and spells[0].length() > limit.max_dry
        and is_measured_spell(readings, spells[0], limit)
    }

    if is_true_where_read(readings, truth) {
      no_gap_overturns_an_answer(water, whole, truth, limit)
    }
  }
}

proof fn shown_spell_was_measured(
  readings: [Sample<Depth>],
  water: [Stretch<Depth>],
  first: Int,
  last: Int,
  spell: Period,
  limit: Limit,
) {
  require timeline.is_unbroken(water),
    every stretch in water { timeline.is_faithful(stretch, readings) }
  require is_span(spell, water, first, last), always_dry(water, first, last, limit)

  claim is_measured_spell(readings, spell, limit)

  prove is_ascending(water)
  prove every moment: Moment {
    if spell.includes(moment) { is_measured_dry(readings, moment, limit) }
  } by {
    spec at = index_at(water, moment)
    prove first <= at <= last and water[at].period.includes(moment)
  }
}

proof fn measured_spell_is_shown(
  readings: [Sample<Depth>],
  water: [Stretch<Depth>],
  whole: Period,
  spell: Period,
  limit: Limit,
) {
  require every reading in readings { whole.covers(reading.period) }
  require timeline.fills(water, whole.start, whole.end),
    every stretch in water { timeline.is_faithful(stretch, readings) }
  require spell.length() > limit.max_dry, is_measured_spell(readings, spell, limit)

  claim shows_long_spell(water, limit)

  prove is_ascending(water)
  prove is_measured_dry(readings, spell.start, limit)
    and is_measured_dry(readings, spell.end - 1us, limit)
  prove whole.covers(spell)

  spec first = index_at(water, spell.start)
  spec last = index_at(water, spell.end - 1us)
  prove every at in first..=last { reads_dry(water[at], limit) } by {
    spec moment = max(spell.start, water[at].period.start)
    prove spell.includes(moment) and water[at].period.includes(moment)
  }

  // The stretches that the spell touches last at least as long as it does.
  long_time_counts(water, first, last, limit)
}

// The first stretch that ends after the moment, or the size if there's none.
spec fn index_at(water: [Stretch<Depth>], moment: Moment) -> Int {
  opaque

  claim 0 <= result <= water.size
  claim every at in 0..result { water[at].period.end <= moment }
  claim result == water.size or moment < water[result].period.end

  water.find_where(stretch => moment < stretch.period.end) else water.size
}

proof fn measured_spell_happened(
  water: [Stretch<Depth>],
  first: Int,
  last: Int,
  spell: Period,
  truth: Truth,
  limit: Limit,
) {
  require timeline.is_unbroken(water), is_true_where_known(water, truth)
  require is_span(spell, water, first, last), always_dry(water, first, last, limit)

  claim was_dry(spell, truth, limit)

  prove is_ascending(water)
  prove every moment: Moment {
    if spell.includes(moment) { truth.depth_at(moment) < limit.depth }
  } by {
    spec at = index_at(water, moment)
    prove first <= at <= last and water[at].period.includes(moment)
  }
}

proof fn real_spell_is_allowed(
  water: [Stretch<Depth>],
  whole: Period,
  spell: Period,
  truth: Truth,
  limit: Limit,
) {
  require timeline.fills(water, whole.start, whole.end), is_true_where_known(water, truth)
  require whole.overlaps(spell), was_dry(spell, truth, limit), spell.length() > limit.max_dry

  claim allows_long_spell(water, limit) or may_be_dry_at_edge(water, limit)

  if spell.start < whole.start {
    prove water[0].period.includes(whole.start) and spell.includes(whole.start)
    return
  }

  if whole.end < spell.end {
    prove water[water.size - 1].period.includes(whole.end - 1us) and spell.includes(whole.end - 1us)
    return
  }

  spec first = index_at(water, spell.start)
  spec last = index_at(water, spell.end - 1us)
  prove every at in first..=last { not reads_wet(water[at], limit) } by {
    spec moment = max(spell.start, water[at].period.start)
    prove spell.includes(moment) and water[at].period.includes(moment)
  }

  // The stretches that the spell touches last at least as long as it does.
  long_time_counts(water, first, last, limit)
}

// Names the positions that each `any` asks for, which saves a long search.
proof fn long_time_counts(water: [Stretch<Depth>], first: Int, last: Int, limit: Limit) {
  require is_long(water, first, last, limit)

  claim if never_wet(water, first, last, limit) { allows_long_spell(water, limit) }
  claim if always_dry(water, first, last, limit) { shows_long_spell(water, limit) }
}
