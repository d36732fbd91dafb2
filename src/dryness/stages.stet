// Judges each of a field's stages by its own limit. Unlike --limit, that takes a timeline for each
// stage, so a spell has to be carried from one into the next.
part of dryness

// Leaves out the time before `since`. The earlier stages are still followed, because a spell that's
// under way by then counts from its own beginning.
pub fn judge_stages_since(
  readings: [Sample<Depth>],
  stages: [Stage],
  since: Moment?,
) -> List<Finding> {
  proved require are_in_sequence(stages)

  claim are_remaining(result, stages, since)
  claim every finding in result {
    Season { readings, stages }.decides(finding.verdict, finding.stage)
      and Season { readings, stages }.explains(finding.verdict, finding.stage)
  }

  // Rule 6 of NOTES.md.
  claim every finding in result { tells_of_dry_readings(finding, readings) }

  since_time = since else return judge_stages(readings, stages)
  pieces = cut_at(stages, since_time)
  proof cutting_keeps_the_spells(Season { readings, stages }, Season { readings, stages: pieces })
  judge_stages(readings, pieces).filter(finding => since_time < finding.stage.period.end)
}

// Cuts the stage that spans `since` in two, if there is one.
fn cut_at(stages: [Stage], since: Moment) -> List<Stage> {
  proved require are_in_sequence(stages)

  claim are_in_sequence(result)
  claim result == stages or any at: Int { is_cut(stages, result, at) }
  claim if (every stage in stages { since <= stage.period.start }) { result == stages }
  claim every piece in result {
    if since < piece.period.end {
      any stage in stages { is_rest_of(piece, stage, since) }
    }
  }

  claim every stage in stages {
    if since < stage.period.end {
      any piece in result { is_rest_of(piece, stage, since) }
    }
  }

  at = stages.find_where(stage => stage.period.start < since < stage.period.end) else return stages
  stage = stages[at]
  earlier = Stage { ..stage, period: stage.period.until(since) }
  later = Stage { ..stage, period: stage.period.since(since) }
  stages[..at] + [earlier, later] + stages[at + 1..]
}

fn judge_stages(readings: [Sample<Depth>], stages: [Stage]) -> List<Finding> {
  proved require are_in_sequence(stages)

  claim result.size == stages.size
  claim every at, finding in result {
    finding.stage == stages[at]
      and Season { readings, stages }.decides(finding.verdict, stages[at])
      and Season { readings, stages }.explains(finding.verdict, stages[at])
  }

  claim every finding in result { tells_of_dry_readings(finding, readings) }

  season: ProofOnly<Season> = proof_only(Season { readings, stages })
  var findings = List<Finding>(), window = Window.new(readings)
  var measured = List<Spell>(), possible = List<Spell>()
  for at, stage in stages {
    invariant findings.size == at and window.holds(readings)
    invariant at == stages.size or window.can_advance_to(stages[at].period.start)
    invariant at == stages.size or season.lead_up_to(measured, stages[at].period.start, :measured)
    invariant at == stages.size or season.lead_up_to(possible, stages[at].period.start, :possible)

    water = moisture_timeline(window.advance(stage.period), stage.period, stage.limit)
    prove follows_readings(water, readings, stage.limit)
    proof stage_follows_season(season, water, at)
    proof dry_readings_are_shown(readings, water, stage.period, stage.period.start, stage.limit)
    measured = carry_on(measured, water, stage.period, :measured, season)
    possible = carry_on(possible, water, stage.period, :possible, season)
    proof spells_lead_to_next_stage(season, measured, at, :measured)
    proof spells_lead_to_next_stage(season, possible, at, :possible)
    verdict = stage_verdict(measured, possible, water, stage, season)
    findings.push(Finding { stage, verdict })
  }

  findings
}

// Moves forward through a field's readings, so that a stage doesn't have to look at them all.
type Window {
  by_start: List<Sample<Depth>>,
  begun_count: Int = 0,
  current: List<Sample<Depth>> = [],  // those that have begun, and may not have ended
}

spec fn Window.holds(self, readings: [Sample<Depth>]) -> Bool {
  (every reading in readings { @by_start.has(reading) })
    and every reading in @by_start { readings.has(reading) }
}

spec fn Window.can_advance_to(self, start: Moment) -> Bool {
  0 <= @begun_count <= @by_start.size
    and (every later in 0..@by_start.size {
      every at in 0..later { @by_start[at].period.start <= @by_start[later].period.start }
    })
    and (every reading in @current { @by_start.has(reading) and reading.period.start < start })
    and every at in 0..@begun_count {
      @by_start[at].period.end <= start or @current.has(@by_start[at])
    }
}

fn Window.new(readings: [Sample<Depth>]) -> Window {
  claim result.holds(readings) and every start: Moment { result.can_advance_to(start) }

  Window { by_start: readings.sorted_by(reading => reading.period.start) }
}

// Returns the readings, cut down to a period that's later than the last one.
fn Window.advance(edit self, period: Period) -> List<Sample<Depth>> {
  proved require @can_advance_to(period.start)

  claim @by_start == old @by_start and @can_advance_to(period.end)
  claim every reading in result { period.covers(reading.period) }
  claim every moment: Moment, limit: Limit {
    if period.includes(moment) {
      has_dry_reading(result, moment, limit) == has_dry_reading(@by_start, moment, limit)
        and has_wet_reading(result, moment, limit) == has_wet_reading(@by_start, moment, limit)
    }
  }

  while @by_start.get(@begun_count) is some(next) and next.period.start < period.end {
    invariant 0 <= @begun_count <= @by_start.size

    invariant every at in 0..@begun_count {
      @by_start[at].period.end <= period.start or @current.has(@by_start[at])
    }

    @current.push(next)
    @begun_count += 1
  }

  @current.retain(reading => reading.period.end > period.start)
  @current.map(reading => Sample { ..reading, period: reading.period.shared_with(period) })
}

// Returns the spells that reach into the stage. The first continues the last of the previous
// stage's if the two touch, so a spell ends where there's time in no stage.
fn carry_on(
  previous: [Spell],
  water: [Stretch<Moisture>],
  stage: Period,
  kind: SpellKind,
  season: ProofOnly<Season>,
) -> List<Spell> {
  proved require timeline.fills(water, stage.start, stage.end), season.agrees_with(water, kind)
  proved require season.lead_up_to(previous, stage.start, kind)

  claim season.are_stage_spells(result, stage, kind) and season.lead_up_to(result, stage.end, kind)

  var spells = spells_since(water, stage.start, kind)
  proof spells_follow_season(season, spells, water, stage, kind)
  if previous.last() is some(last)
      and edit spells.first() is some(first)
      and last.period.end == first.period.start {
    first.period = last.period.spanning(first.period)
    first.measured_dry += last.measured_dry
  }

  spells
}

fn stage_verdict(
  measured: [Spell],
  possible: [Spell],
  water: [Stretch<Moisture>],
  stage: Stage,
  season: ProofOnly<Season>,
) -> Verdict {
  proved require season.are_stage_spells(measured, stage.period, :measured)
  proved require season.are_stage_spells(possible, stage.period, :possible)
  proved require timeline.fills(water, stage.period.start, stage.period.end)
  proved require season.agrees_with(water, :measured)

  claim season.decides(result, stage)
  claim season.explains(result, stage)
  claim if result is :within_limit(dry_time) {
    (dry_time is :never_measured) == not shows_dry_reading(water, stage.period.start)
  }

  proof spells_are_complete(season, measured, stage, :measured)
  proof spells_are_complete(season, possible, stage, :possible)
  proof measured_spells_are_possible(season, stage)

  // The stretch that has a spell's last moment reads dry.
  prove if measured.size > 0 { shows_dry_reading(water, stage.period.start) } by {
    spec moment = measured[0].period.end - 1us
    prove stage.period.includes(moment) and season.is_dry(moment, :measured)
    spec at = index_at(water, moment)
    prove at < water.size and water[at].period.includes(moment)
  }

  max_dry = stage.limit.max_dry
  decide(measured, water, stage.period.start, max_dry, () => stage_doubts(possible, max_dry))
}

// Under a plan, time outside the records is a gap like any other, and is part of the spell.
fn stage_doubts(possible: [Spell], max_dry: Duration) -> List<Doubt> {
  proved require are_apart(possible)

  claim (result.size > 0) == any spell in possible { spell.period.length() > max_dry }
  claim are_the_long_ones(result.map(doubt => doubt.period), possible, max_dry)

  possible.filter(spell => spell.period.length() > max_dry).map(spell => Doubt {
    period: spell.period,
    measured_dry: spell.measured_dry,
    may_begin_earlier: false,
    may_end_later: false,
  })
}
