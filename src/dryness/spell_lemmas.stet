// The invariants and lemmas that both kinds of judging share.
part of dryness

spec fn is_ascending(water: [Stretch<Moisture>]) -> Bool {
  every later in 0..water.size {
    every at in 0..later { water[at].period.end <= water[later].period.start }
  }
}

// The first stretch that ends after the moment, or the size if there's none.
spec fn index_at(water: [Stretch<Moisture>], moment: Moment) -> Int {
  opaque

  claim 0 <= result <= water.size
  claim every at in 0..result { water[at].period.end <= moment }
  claim result == water.size or moment < water[result].period.end

  water.find_where(stretch => moment < stretch.period.end) else water.size
}

spec fn goes_on(water: [Stretch<Moisture>], at: Int, kind: SpellKind) -> Bool {
  0 <= at < water.size and reads_as(water[at], kind)
}

// The spell touches none that's still to be found, when stretches from `first` up to `at` are dry.
spec fn ends_before_the_next(
  spell: Spell,
  water: [Stretch<Moisture>],
  first: Int,
  at: Int,
  kind: SpellKind,
) -> Bool {
  every later, stretch in water {
    if first <= later and reads_as(stretch, kind) and (at <= later or goes_on(water, at, kind)) {
      spell.period.end < stretch.period.start
    }
  }
}

// This much of the stretches from `first` up to `end` reads dry, and the rest is in gaps.
spec fn is_dry_total(total: Duration, water: [Stretch<Moisture>], first: Int, end: Int) -> Bool {
  if not (0 <= first <= end <= water.size) { return false }
  in_gaps = micros_in_gaps(water[first..end])
  total.micros() == micros_dry(water[first..end])
    and total >= 0s
    and in_gaps >= 0
    and (first == end
      or total.micros() + in_gaps
        == water[end - 1].period.end.micros() - water[first].period.start.micros())
}

proof fn totals_grow(water: [Stretch<Moisture>], first: Int, at: Int) {
  require 0 <= first <= at < water.size

  claim micros_dry(water[first..at + 1]) == micros_dry(water[first..at]) + micros_dry([water[at]])
  claim micros_in_gaps(water[first..at + 1])
    == micros_in_gaps(water[first..at]) + micros_in_gaps([water[at]])
}

proof fn dry_readings_are_shown(
  readings: [Sample<Depth>],
  water: [Stretch<Moisture>],
  whole: Period,
  since: Moment,
  limit: Limit,
) {
  require timeline.fills(water, whole.start, whole.end), follows_readings(water, readings, limit)
  require whole.includes(since)

  claim shows_dry_reading(water, since) == has_dry_reading_in(readings, whole.since(since), limit)

  prove is_ascending(water)
  prove every stretch in water {
    if since < stretch.period.end and (reads_dry(stretch) or reads_both(stretch)) {
      has_dry_reading_in(readings, whole.since(since), limit)
    }
  } by {
    spec moment = max(since, stretch.period.start)
    prove whole.since(since).includes(moment) and stretch.period.includes(moment)
  }

  prove every moment: Moment {
    if whole.since(since).includes(moment) and has_dry_reading(readings, moment, limit) {
      shows_dry_reading(water, since)
    }
  } by {
    spec at = index_at(water, moment)
    prove at < water.size and water[at].period.includes(moment)
  }
}
