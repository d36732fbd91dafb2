// The lemmas that both kinds of judging share.
part of dryness

spec fn is_ascending(water: [Stretch<Moisture>]) -> Bool {
  every later in 0..water.size {
    every at in 0..later { water[at].period.end <= water[later].period.start }
  }
}

// The first stretch that ends after the moment, or the size if there's none.
spec fn index_at(water: [Stretch<Moisture>], moment: Moment) -> Int {
  opaque

  claim 0 <= result <= water.size
  claim every at in 0..result { water[at].period.end <= moment }
  claim result == water.size or moment < water[result].period.end

  water.find_where(stretch => moment < stretch.period.end) else water.size
}

proof fn dry_readings_are_shown(
  readings: [Sample<Depth>],
  water: [Stretch<Moisture>],
  whole: Period,
  since: Moment,
  limit: Limit,
) {
  require timeline.fills(water, whole.start, whole.end), follows_readings(water, readings, limit)
  require whole.includes(since)

  claim shows_dry_reading(water, since) == has_dry_reading_in(readings, whole.since(since), limit)

  prove is_ascending(water)
  prove every stretch in water {
    if since < stretch.period.end and (reads_dry(stretch) or reads_both(stretch)) {
      has_dry_reading_in(readings, whole.since(since), limit)
    }
  } by {
    spec moment = max(since, stretch.period.start)
    prove whole.since(since).includes(moment) and stretch.period.includes(moment)
  }

  prove every moment: Moment {
    if whole.since(since).includes(moment) and has_dry_reading(readings, moment, limit) {
      shows_dry_reading(water, since)
    }
  } by {
    spec at = index_at(water, moment)
    prove at < water.size and water[at].period.includes(moment)
  }
}
