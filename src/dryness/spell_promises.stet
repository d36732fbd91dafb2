// The terms that both kinds of promise share. They call none of the code that they check.
part of dryness

spec fn has_dry_reading(readings: [Sample<Depth>], moment: Moment, limit: Limit) -> Bool {
  any reading in readings {
    reading.period.includes(moment) and reading.value is some(depth) and depth < limit.depth
  }
}

spec fn has_dry_reading_in(readings: [Sample<Depth>], period: Period, limit: Limit) -> Bool {
  any moment: Moment {
    period.includes(moment) and has_dry_reading(readings, moment, limit)
  }
}

spec fn has_wet_reading(readings: [Sample<Depth>], moment: Moment, limit: Limit) -> Bool {
  any reading in readings {
    reading.period.includes(moment) and reading.value is some(depth) and depth >= limit.depth
  }
}

// The water was dry at the moment, whichever of its readings is right.
spec fn is_measured_dry(readings: [Sample<Depth>], moment: Moment, limit: Limit) -> Bool {
  has_dry_reading(readings, moment, limit) and not has_wet_reading(readings, moment, limit)
}

spec fn is_measured_wet(readings: [Sample<Depth>], moment: Moment, limit: Limit) -> Bool {
  has_wet_reading(readings, moment, limit) and not has_dry_reading(readings, moment, limit)
}

// The real depth at every instant. It may change at any time, and any number of times in a gap.
pub spec data Truth { depths: SpecMap<Moment, Depth>, otherwise: Depth }

spec fn Truth.depth_at(self, moment: Moment) -> Int { @depths.get(moment) else @otherwise }

// Whenever any readings give a depth, at least one of them is right.
spec fn is_true_where_read(readings: [Sample<Depth>], truth: Truth) -> Bool {
  every reading in readings {
    every moment: Moment {
      if reading.period.includes(moment) and reading.value is not none {
        any other in readings {
          other.period.includes(moment) and other.value == truth.depth_at(moment)
        }
      }
    }
  }
}

spec fn reads_dry(stretch: Stretch<Moisture>) -> Bool { stretch.state is :known(:dry) }

spec fn reads_wet(stretch: Stretch<Moisture>) -> Bool { stretch.state is :known(:wet) }

spec fn reads_both(stretch: Stretch<Moisture>) -> Bool { stretch.state is :disputed(_, _) }

// The timeline is dry just where the water was measured dry, wet just where it was measured wet,
// and disputed just where it has readings of both kinds.
spec fn follows_readings(
  water: [Stretch<Moisture>],
  readings: [Sample<Depth>],
  limit: Limit,
) -> Bool {
  every stretch in water {
    every moment: Moment {
      if stretch.period.includes(moment) {
        reads_dry(stretch) == is_measured_dry(readings, moment, limit)
          and reads_wet(stretch) == is_measured_wet(readings, moment, limit)
          and reads_both(stretch)
            == (has_dry_reading(readings, moment, limit)
              and has_wet_reading(readings, moment, limit))
      }
    }
  }
}

spec fn shows_dry_reading(water: [Stretch<Moisture>], since: Moment) -> Bool {
  any stretch in water {
    since < stretch.period.end and (reads_dry(stretch) or reads_both(stretch))
  }
}

spec fn is_in_order(periods: [Period]) -> Bool {
  every later in 0..periods.size {
    every at in 0..later { periods[at].end <= periods[later].start }
  }
}
