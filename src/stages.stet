// Judges each of a field's stages by its own limit.
part of dryness

pub data Finding { stage: Stage, verdict: Verdict }

// The stages have to be in order of time, and mustn't overlap.
pub fn judge_stages(readings: [Sample<Depth>], stages: [Stage]) -> List<Finding> {
  var findings = List<Finding>(), window = Window.new(readings)
  var measured = List<Spell>(), possible = List<Spell>()
  for stage in stages {
    water = moisture_timeline(window.advance(stage.period), stage.period, stage.limit)
    carry_on(edit measured, water, stage.period, :measured)
    carry_on(edit possible, water, stage.period, :possible)
    findings.push(Finding {
      stage,
      verdict: stage_verdict(measured, possible, stage.limit.max_dry),
    })
  }

  findings
}

// Moves forward through a field's readings, so that a stage doesn't have to look at them all.
type Window {
  by_start: List<Sample<Depth>>,
  begun_count: Int = 0,
  current: List<Sample<Depth>> = [],  // those that have begun, and may not have ended
}

fn Window.new(readings: [Sample<Depth>]) -> Window {
  Window { by_start: readings.sorted_by(reading => reading.period.start) }
}

// Returns the readings, cut down to a period that's later than the last one.
fn Window.advance(edit self, period: Period) -> List<Sample<Depth>> {
  while @by_start.get(@begun_count) is some(next) and next.period.start < period.end {
    @current.push(next)
    @begun_count += 1
  }

  @current.retain(reading => reading.period.overlaps(period))
  @current.map(reading => Sample { ..reading, period: reading.period.shared_with(period) })
}

// A measured spell has no gaps, and a possible one takes them all to be dry.
type SpellKind = measured | possible

data Spell { period: Period, measured_dry: Duration }

fn SpellKind.admits(self, stretch: Stretch<Moisture>) -> Bool {
  match self {
    :measured => is_dry(stretch)
    :possible => may_be_dry(stretch)
  }
}

// Replaces the previous stage's spells with those that reach into this one. A spell only grows by
// time that touches it, so it ends where there's time in no stage.
fn carry_on(edit spells: List<Spell>, water: [Stretch<Moisture>], stage: Period, kind: SpellKind) {
  for stretch in water {
    if not kind.admits(stretch) { continue }
    measured_dry = if is_dry(stretch) { stretch.period.length() } else { 0s }
    if edit spells.last() is some(last) and last.period.end == stretch.period.start {
      last.period = last.period.spanning(stretch.period)
      last.measured_dry += measured_dry
    } else {
      spells.push(Spell { period: stretch.period, measured_dry })
    }
  }

  spells.retain(spell => spell.period.end > stage.start)
}

fn stage_verdict(measured: [Spell], possible: [Spell], max_dry: Duration) -> Verdict {
  long_spells = measured.filter(spell => spell.period.length() > max_dry)
  if not long_spells.is_empty() { return :too_long(long_spells.map(spell => spell.period)) }

  doubtful = possible.filter(spell => spell.period.length() > max_dry)
  if not doubtful.is_empty() { return :open(doubtful.map(spell => spell.doubt())) }

  :within_limit(measured.map(spell => spell.period.length()).max())
}

// Under a plan, time outside the records is a gap like any other, and is part of the spell.
fn Spell.doubt(self) -> Doubt {
  Doubt {
    period: @period,
    measured_dry: @measured_dry,
    may_begin_earlier: false,
    may_end_later: false,
  }
}
