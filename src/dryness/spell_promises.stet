// The terms that both kinds of promise share. They call none of the code that they check.
part of dryness

spec fn has_dry_reading(readings: [Sample<Depth>], moment: Moment, limit: Limit) -> Bool {
  any reading in readings {
    reading.period.includes(moment) and reading.value is some(depth) and depth < limit.depth
  }
}

spec fn has_dry_reading_in(readings: [Sample<Depth>], period: Period, limit: Limit) -> Bool {
  any moment: Moment {
    period.includes(moment) and has_dry_reading(readings, moment, limit)
  }
}

spec fn has_wet_reading(readings: [Sample<Depth>], moment: Moment, limit: Limit) -> Bool {
  any reading in readings {
    reading.period.includes(moment) and reading.value is some(depth) and depth >= limit.depth
  }
}

// The water was dry at the moment, whichever of its readings is right.
spec fn is_measured_dry(readings: [Sample<Depth>], moment: Moment, limit: Limit) -> Bool {
  has_dry_reading(readings, moment, limit) and not has_wet_reading(readings, moment, limit)
}

spec fn is_measured_wet(readings: [Sample<Depth>], moment: Moment, limit: Limit) -> Bool {
  has_wet_reading(readings, moment, limit) and not has_dry_reading(readings, moment, limit)
}

// The real depth at every instant. It may change at any time, and any number of times in a gap.
pub spec data Truth { depths: SpecMap<Moment, Depth>, otherwise: Depth }

spec fn Truth.depth_at(self, moment: Moment) -> Int { @depths.get(moment) else @otherwise }

// Whenever any readings give a depth, at least one of them is right.
spec fn is_true_where_read(readings: [Sample<Depth>], truth: Truth) -> Bool {
  every reading in readings {
    every moment: Moment {
      if reading.period.includes(moment) and reading.value is not none {
        any other in readings {
          other.period.includes(moment) and other.value == truth.depth_at(moment)
        }
      }
    }
  }
}

spec fn reads_dry(stretch: Stretch<Moisture>) -> Bool { stretch.state is :known(:dry) }

spec fn reads_wet(stretch: Stretch<Moisture>) -> Bool { stretch.state is :known(:wet) }

spec fn reads_both(stretch: Stretch<Moisture>) -> Bool { stretch.state is :disputed(_, _) }

// The timeline is dry just where the water was measured dry, wet just where it was measured wet,
// and disputed just where it has readings of both kinds.
spec fn follows_readings(
  water: [Stretch<Moisture>],
  readings: [Sample<Depth>],
  limit: Limit,
) -> Bool {
  every stretch in water {
    every moment: Moment {
      if stretch.period.includes(moment) {
        reads_dry(stretch) == is_measured_dry(readings, moment, limit)
          and reads_wet(stretch) == is_measured_wet(readings, moment, limit)
          and reads_both(stretch)
            == (has_dry_reading(readings, moment, limit)
              and has_wet_reading(readings, moment, limit))
      }
    }
  }
}

spec fn shows_dry_reading(water: [Stretch<Moisture>], since: Moment) -> Bool {
  any stretch in water {
    since < stretch.period.end and (reads_dry(stretch) or reads_both(stretch))
  }
}

spec fn is_in_order(periods: [Period]) -> Bool {
  every later in 0..periods.size {
    every at in 0..later { periods[at].end <= periods[later].start }
  }
}

spec fn is_span(period: Period, water: [Stretch<Moisture>], first: Int, last: Int) -> Bool {
  0 <= first <= last < water.size
    and period.start == water[first].period.start
    and period.end == water[last].period.end
}

spec fn micros_in(stretch: Stretch<Moisture>) -> Int {
  stretch.period.end.micros() - stretch.period.start.micros()
}

spec fn micros_dry(stretches: [Stretch<Moisture>]) -> Int {
  stretches.sum(stretch => if reads_dry(stretch) { micros_in(stretch) } else { 0 })
}

spec fn micros_in_gaps(stretches: [Stretch<Moisture>]) -> Int {
  stretches.sum(stretch => if stretch.state is :known(_) { 0 } else { micros_in(stretch) })
}

spec fn reads_as(stretch: Stretch<Moisture>, kind: SpellKind) -> Bool {
  match kind {
    :measured => reads_dry(stretch)
    :possible => not reads_wet(stretch)
  }
}

// These stretches are all dry enough for this kind of spell, and those on either side aren't.
spec fn is_run(water: [Stretch<Moisture>], first: Int, last: Int, kind: SpellKind) -> Bool {
  0 <= first <= last < water.size
    and (every at, stretch in water {
      if first <= at <= last { reads_as(stretch, kind) }
    })
    and (first == 0 or not reads_as(water[first - 1], kind))
    and (last == water.size - 1 or not reads_as(water[last + 1], kind))
}

spec fn sums_up(spell: Spell, water: [Stretch<Moisture>], first: Int, last: Int) -> Bool {
  is_span(spell.period, water, first, last)
    and spell.measured_dry.micros() == micros_dry(water[first..last + 1])
    and (spell.period.length() - spell.measured_dry).micros()
      == micros_in_gaps(water[first..last + 1])
}

spec fn is_spell_since(
  spell: Spell,
  water: [Stretch<Moisture>],
  since: Moment,
  kind: SpellKind,
) -> Bool {
  since < spell.period.end and any first: Int, last: Int {
    is_run(water, first, last, kind) and sums_up(spell, water, first, last)
  }
}

spec fn is_in_a_spell(stretch: Stretch<Moisture>, spells: [Spell]) -> Bool {
  any spell in spells { spell.period.covers(stretch.period) }
}

spec fn are_apart(spells: [Spell]) -> Bool {
  every later in 0..spells.size {
    every at in 0..later { spells[at].period.end < spells[later].period.start }
  }
}

// These are all of the timeline's spells that end after `since`, whole, once each and in order.
spec fn are_spells_since(
  spells: [Spell],
  water: [Stretch<Moisture>],
  since: Moment,
  kind: SpellKind,
) -> Bool {
  are_apart(spells)
    and (every spell in spells { is_spell_since(spell, water, since, kind) })
    and every stretch in water {
      if reads_as(stretch, kind) and since < stretch.period.end { is_in_a_spell(stretch, spells) }
    }
}

// These are the periods of just those spells that are longer than `over`, in order.
spec fn are_the_long_ones(periods: [Period], spells: [Spell], over: Duration) -> Bool {
  is_in_order(periods)
    and (every period in periods {
      period.length() > over and any spell in spells { spell.period == period }
    })
    and every spell in spells {
      if spell.period.length() > over { periods.has(spell.period) }
    }
}
