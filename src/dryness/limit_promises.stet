// What's claimed of the answer for --limit, in terms that call none of the code that they check.
part of dryness

spec fn is_measured_spell(readings: [Sample<Depth>], spell: Period, limit: Limit) -> Bool {
  every moment: Moment {
    if spell.includes(moment) { is_measured_dry(readings, moment, limit) }
  }
}

spec fn is_possible_spell(readings: [Sample<Depth>], spell: Period, limit: Limit) -> Bool {
  every moment: Moment {
    if spell.includes(moment) { not is_measured_wet(readings, moment, limit) }
  }
}

spec fn has_long_spell(readings: [Sample<Depth>], since: Moment, limit: Limit) -> Bool {
  any spell: Period {
    since < spell.end
      and spell.length() > limit.max_dry
      and is_measured_spell(readings, spell, limit)
  }
}

spec fn are_long_spells(
  spells: [Period],
  readings: [Sample<Depth>],
  since: Moment,
  limit: Limit,
) -> Bool {
  spells.size > 0 and every spell in spells {
    since < spell.end
      and spell.length() > limit.max_dry
      and is_measured_spell(readings, spell, limit)
  }
}

// The water was measured wet by `since`, at the period's end, and often enough in between.
spec fn rules_out_long_spell(
  readings: [Sample<Depth>],
  whole: Period,
  since: Moment,
  limit: Limit,
) -> Bool {
  (any moment: Moment {
    whole.start <= moment <= since and is_measured_wet(readings, moment, limit)
  })
    and is_measured_wet(readings, whole.end - 1us, limit)
    and every spell: Period {
      if whole.covers(spell) and since < spell.end and is_possible_spell(readings, spell, limit) {
        spell.length() <= limit.max_dry
      }
    }
}

spec fn was_dry(period: Period, truth: Truth, limit: Limit) -> Bool {
  every moment: Moment {
    if period.includes(moment) { truth.depth_at(moment) < limit.depth }
  }
}

// Whatever the water did in the gaps and outside the period, each spell under a YES happened, and
// a NO missed none that reaches into the period from `since` on.
pub proof fn no_gap_overturns_an_answer(
  readings: [Sample<Depth>],
  whole: Period,
  since: Moment,
  truth: Truth,
  limit: Limit,
) {
  require whole.includes(since)
  require every reading in readings { whole.covers(reading.period) }
  require is_true_where_read(readings, truth)

  claim if judge(readings, whole, since, limit) is :too_long(spells) {
    spells.size > 0 and every spell in spells {
      since < spell.end and spell.length() > limit.max_dry and was_dry(spell, truth, limit)
    }
  }

  claim if judge(readings, whole, since, limit) is :within_limit(_) {
    every spell: Period {
      if whole.overlaps(spell) and since < spell.end and was_dry(spell, truth, limit) {
        spell.length() <= limit.max_dry
      }
    }
  }
}

// The rest describe the answer's figures, by the stretches of a timeline that follows the readings.
spec fn ends_after(water: [Stretch<Moisture>], last: Int, since: Moment) -> Bool {
  0 <= last < water.size and since < water[last].period.end
}

spec fn is_long(water: [Stretch<Moisture>], first: Int, last: Int, max_dry: Duration) -> Bool {
  0 <= first <= last < water.size and water[last].period.end - water[first].period.start > max_dry
}

spec fn always_dry(water: [Stretch<Moisture>], first: Int, last: Int) -> Bool {
  every at, stretch in water {
    if first <= at <= last { reads_dry(stretch) }
  }
}

spec fn never_wet(water: [Stretch<Moisture>], first: Int, last: Int) -> Bool {
  every at, stretch in water {
    if first <= at <= last { not reads_wet(stretch) }
  }
}

spec fn shows_long_spell(water: [Stretch<Moisture>], since: Moment, max_dry: Duration) -> Bool {
  any first: Int, last: Int {
    is_long(water, first, last, max_dry)
      and ends_after(water, last, since)
      and always_dry(water, first, last)
  }
}

spec fn allows_long_spell(water: [Stretch<Moisture>], since: Moment, max_dry: Duration) -> Bool {
  any first: Int, last: Int {
    is_long(water, first, last, max_dry)
      and ends_after(water, last, since)
      and never_wet(water, first, last)
  }
}

// It may be dry from the beginning of the records until after `since`, or where they end.
spec fn may_be_dry_at_edge(water: [Stretch<Moisture>], since: Moment) -> Bool {
  (any last: Int { ends_after(water, last, since) and never_wet(water, 0, last) })
    or (ends_after(water, water.size - 1, since) and not reads_wet(water[water.size - 1]))
}

// These stretches all read dry, and those on either side of them don't.
spec fn is_spell(water: [Stretch<Moisture>], first: Int, last: Int) -> Bool {
  0 <= first <= last < water.size
    and always_dry(water, first, last)
    and (first == 0 or not reads_dry(water[first - 1]))
    and (last == water.size - 1 or not reads_dry(water[last + 1]))
}

// Each of the periods is a whole spell that ends after `since` and is longer than `over`, and each
// such spell is there once, in order of time.
spec fn lists_spells(
  spells: [Period],
  water: [Stretch<Moisture>],
  since: Moment,
  over: Duration,
) -> Bool {
  is_in_order(spells)
    and (every spell in spells {
      since < spell.end and spell.end - spell.start > over and any first: Int, last: Int {
        is_spell(water, first, last) and is_span(spell, water, first, last)
      }
    })
    and every first: Int, last: Int {
      if is_spell(water, first, last)
          and ends_after(water, last, since)
          and water[last].period.end - water[first].period.start > over {
        any spell in spells { is_span(spell, water, first, last) }
      }
    }
}

// Of the spells that end after `since`, one lasts just this long and none lasts longer. Or no
// length is given, and nothing reads dry from then on.
spec fn is_longest_spell(dry_time: DryTime, water: [Stretch<Moisture>], since: Moment) -> Bool {
  :longest_spell(length) = dry_time
    else return every stretch in water { stretch.period.end <= since or not reads_dry(stretch) }
  (any first: Int, last: Int {
    is_spell(water, first, last)
      and ends_after(water, last, since)
      and water[last].period.end - water[first].period.start == length
  })
    and every first: Int, last: Int {
      if is_spell(water, first, last) and ends_after(water, last, since) {
        water[last].period.end - water[first].period.start <= length
      }
    }
}

// None of these stretches is wet, the ones on either side are, and either they last too long
// or they reach an end of the records. They end after `since`.
spec fn is_doubtful(
  water: [Stretch<Moisture>],
  first: Int,
  last: Int,
  since: Moment,
  max_dry: Duration,
) -> Bool {
  0 <= first <= last < water.size
    and ends_after(water, last, since)
    and never_wet(water, first, last)
    and (first == 0 or reads_wet(water[first - 1]))
    and (last == water.size - 1 or reads_wet(water[last + 1]))
    and (is_long(water, first, last, max_dry) or first == 0 or last == water.size - 1)
}

spec fn describes(doubt: Doubt, water: [Stretch<Moisture>], first: Int, last: Int) -> Bool {
  is_span(doubt.period, water, first, last)
    and doubt.measured_dry.micros() == micros_dry(water[first..last + 1])
    and doubt.in_gaps().micros() == micros_in_gaps(water[first..last + 1])
    and doubt.may_begin_earlier == (first == 0)
    and doubt.may_end_later == (last == water.size - 1)
}

// Each doubt describes a doubtful time, and each such time is there once, in order.
spec fn lists_doubts(
  doubts: [Doubt],
  water: [Stretch<Moisture>],
  since: Moment,
  max_dry: Duration,
) -> Bool {
  is_in_order(doubts.map(doubt => doubt.period))
    and (every doubt in doubts {
      any first: Int, last: Int {
        is_doubtful(water, first, last, since, max_dry) and describes(doubt, water, first, last)
      }
    })
    and every first: Int, last: Int {
      if is_doubtful(water, first, last, since, max_dry) {
        any doubt in doubts { is_span(doubt.period, water, first, last) }
      }
    }
}
