// The code that both kinds of judging share.
part of dryness

// Which side of the limit the water is on.
type Moisture = dry | wet

fn Limit.moisture_at(self, depth: Depth) -> Moisture {
  if depth < @depth { :dry } else { :wet }
}

// Readings that differ are only in dispute here if they're on opposite sides of the limit.
fn moisture_timeline(
  readings: [Sample<Depth>],
  whole: Period,
  limit: Limit,
) -> List<Stretch<Moisture>> {
  proved require every reading in readings { whole.covers(reading.period) }

  claim timeline.fills(result, whole.start, whole.end)
  claim follows_readings(result, readings, limit)

  samples = readings.map(reading => Sample<Moisture> {
    period: reading.period,
    value: reading.value.map(depth => limit.moisture_at(depth)),
    position: reading.position,
  })

  timeline.build(samples, whole)
}

fn is_dry(stretch: Stretch<Moisture>) -> Bool { stretch.state is :known(:dry) }

fn may_be_dry(stretch: Stretch<Moisture>) -> Bool {
  stretch.state is :unknown | :disputed(_, _) or is_dry(stretch)
}

fn dry_time_of(longest: Duration?, water: [Stretch<Moisture>], since: Moment) -> DryTime {
  if longest is some(length) { return :longest_spell(length) }
  is_disputed =
    water.any(stretch => since < stretch.period.end and stretch.state is :disputed(_, _))
  if is_disputed { :only_disputed } else { :never_measured }
}
