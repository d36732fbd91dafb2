// What's claimed of a stage's answer, in terms that call none of the code that they check.
part of dryness

pub spec fn are_in_sequence(stages: [Stage]) -> Bool {
  every later in 0..stages.size {
    every at in 0..later { stages[at].period.end <= stages[later].period.start }
  }
}

// All that a field is judged from.
spec data Season { readings: List<Sample<Depth>>, stages: List<Stage> }

// The moment is in a stage, and is dry enough by that stage's limit for this kind of spell.
spec fn Season.is_dry(self, moment: Moment, kind: SpellKind) -> Bool {
  opaque

  any stage in @stages {
    stage.period.includes(moment) and match kind {
      :measured => is_measured_dry(@readings, moment, stage.limit)
      :possible => not is_measured_wet(@readings, moment, stage.limit)
    }
  }
}

spec fn Season.is_dry_just_before(self, moment: Moment, kind: SpellKind) -> Bool {
  moment - 1us < moment and @is_dry(moment - 1us, kind)
}

spec fn Season.is_dry_throughout(self, period: Period, kind: SpellKind) -> Bool {
  every moment: Moment {
    if period.includes(moment) { @is_dry(moment, kind) }
  }
}

// The period runs from a spell's own beginning to its end or `until`, whichever comes first.
spec fn Season.is_spell(self, period: Period, until: Moment, kind: SpellKind) -> Bool {
  @is_dry_throughout(period, kind)
    and not @is_dry_just_before(period.start, kind)
    and period.end <= until
    and (period.end == until or not @is_dry(period.end, kind))
}

spec fn Season.is_stage_spell(self, period: Period, stage: Period, kind: SpellKind) -> Bool {
  stage.start < period.end and @is_spell(period, stage.end, kind)
}

// Some dry time that ends within the stage lasts longer than the stage allows.
spec fn Season.has_long_spell(self, stage: Stage, kind: SpellKind) -> Bool {
  any spell: Period {
    stage.period.start < spell.end <= stage.period.end
      and spell.length() > stage.limit.max_dry
      and @is_dry_throughout(spell, kind)
  }
}

// These are the stage's spells that are longer than `over`, once each and in order.
spec fn Season.lists(
  self,
  periods: [Period],
  stage: Period,
  over: Duration,
  kind: SpellKind,
) -> Bool {
  is_in_order(periods)
    and (every period in periods {
      period.length() > over and @is_stage_spell(period, stage, kind)
    })
    and every period: Period {
      if period.length() > over and @is_stage_spell(period, stage, kind) { periods.has(period) }
    }
}

// One of the stage's measured spells lasts just this long and none lasts longer, or no length is
// given and no moment of the stage is measured dry.
spec fn Season.is_longest(self, dry_time: DryTime, stage: Period) -> Bool {
  :longest_spell(length) = dry_time else return every moment: Moment {
    if stage.includes(moment) { not @is_dry(moment, :measured) }
  }

  (any period: Period {
    @is_stage_spell(period, stage, :measured) and period.length() == length
  })
    and every period: Period {
      if @is_stage_spell(period, stage, :measured) { period.length() <= length }
    }
}

spec fn Season.decides(self, verdict: Verdict, stage: Stage) -> Bool {
  (verdict is :too_long(_)) == @has_long_spell(stage, :measured)
    and (verdict is :within_limit(_)) == not @has_long_spell(stage, :possible)
}

spec fn Season.explains(self, verdict: Verdict, stage: Stage) -> Bool {
  max_dry = stage.limit.max_dry
  match verdict {
    :too_long(spells) => spells.size > 0 and @lists(spells, stage.period, max_dry, :measured)
    :open(doubts) => @lists(doubts.map(doubt => doubt.period), stage.period, max_dry, :possible)
    :within_limit(dry_time) => @is_longest(dry_time, stage.period)
  }
}

// A NO says "never measured" just when no reading in its stage is below the limit.
spec fn tells_of_dry_readings(finding: Finding, readings: [Sample<Depth>]) -> Bool {
  stage = finding.stage
  if finding.verdict is :within_limit(dry_time) {
    (dry_time is :never_measured) == not has_dry_reading_in(readings, stage.period, stage.limit)
  }
}

// `rest` is the part of the stage from `since` on, or all of it if that's none.
spec fn is_rest_of(rest: Stage, stage: Stage, since: Moment?) -> Bool {
  rest.name == stage.name
    and rest.limit == stage.limit
    and rest.period.start == max(stage.period.start, since else stage.period.start)
    and rest.period.end == stage.period.end
}

// The findings are about what's left of each stage that ends after `since`, once each and in order.
spec fn are_remaining(findings: [Finding], stages: [Stage], since: Moment?) -> Bool {
  (every later in 0..findings.size {
    every at in 0..later {
      findings[at].stage.period.end <= findings[later].stage.period.start
    }
  })
    and (every finding in findings {
      any stage in stages { is_rest_of(finding.stage, stage, since) }
    })
    and every stage in stages {
      (since is some(since_time) and stage.period.end <= since_time)
        or any finding in findings { is_rest_of(finding.stage, stage, since) }
    }
}

// Each moment of the period is in a stage, and the water was really below that stage's limit.
spec fn was_dry_in_stages(period: Period, truth: Truth, stages: [Stage]) -> Bool {
  every moment: Moment {
    if period.includes(moment) {
      any stage in stages {
        stage.period.includes(moment) and truth.depth_at(moment) < stage.limit.depth
      }
    }
  }
}

spec fn was_too_long(spell: Period, truth: Truth, stages: [Stage], stage: Stage) -> Bool {
  stage.period.start < spell.end <= stage.period.end
    and spell.length() > stage.limit.max_dry
    and was_dry_in_stages(spell, truth, stages)
}

// Rule 5 of NOTES.md. Whatever the water did in the gaps, each spell under a stage's YES happened,
// and under a NO none was too long by the stage's end.
pub proof fn no_gap_overturns_a_stage(
  readings: [Sample<Depth>],
  stages: [Stage],
  since: Moment?,
  truth: Truth,
) {
  require are_in_sequence(stages), is_true_where_read(readings, truth)

  claim if judge_stages_since(readings, stages, since) returns findings {
    every finding in findings {
      if finding.verdict is :too_long(spells) {
        spells.size > 0
          and every spell in spells { was_too_long(spell, truth, stages, finding.stage) }
      }
    }
  }

  claim if judge_stages_since(readings, stages, since) returns findings {
    every finding in findings {
      if finding.verdict is :within_limit(_) {
        every spell: Period { not was_too_long(spell, truth, stages, finding.stage) }
      }
    }
  }

  spec season = Season { readings, stages }
  prove every spell: Period {
    if season.is_dry_throughout(spell, :measured) { was_dry_in_stages(spell, truth, stages) }
  }

  // So a real spell lies between what was measured and what's possible.
  prove every spell: Period {
    if was_dry_in_stages(spell, truth, stages) { season.is_dry_throughout(spell, :possible) }
  }
}

// `after` is `before` with the stage at this position cut in two, and both halves have its limit.
pub spec fn is_cut(before: [Stage], after: [Stage], at: Int) -> Bool {
  0 <= at < before.size
    and after.size == before.size + 1
    and (every other in 0..at { after[other] == before[other] })
    and (every other in at + 1..before.size { after[other + 1] == before[other] })
    and after[at].period.start == before[at].period.start
    and after[at].period.end == after[at + 1].period.start
    and after[at + 1].period.end == before[at].period.end
    and after[at].limit == before[at].limit
    and after[at + 1].limit == before[at].limit
}

pub spec fn has_yes(findings: [Finding]) -> Bool {
  any finding in findings { finding.verdict is :too_long(_) }
}

pub spec fn is_all_no(findings: [Finding]) -> Bool {
  every finding in findings { finding.verdict is :within_limit(_) }
}

pub proof fn cutting_keeps_the_verdicts(
  readings: [Sample<Depth>],
  before: [Stage],
  after: [Stage],
  at: Int,
  since: Moment?,
) {
  require are_in_sequence(before), are_in_sequence(after), is_cut(before, after, at)

  claim if judge_stages_since(readings, before, since) returns was
      and judge_stages_since(readings, after, since) returns now {
    has_yes(was) == has_yes(now) and is_all_no(was) == is_all_no(now)
  }

  spec whole = Season { readings, stages: before }
  spec cut = Season { readings, stages: after }
  findings_show_long_spells(whole, since)
  findings_show_long_spells(cut, since)
  cutting_keeps_long_spells(whole, cut, at, since, :measured)
  cutting_keeps_long_spells(whole, cut, at, since, :possible)
}

// Rule 9 of NOTES.md, for a field's stages.
pub proof fn an_early_time_changes_no_finding(
  readings: [Sample<Depth>],
  stages: [Stage],
  since: Moment,
) {
  require are_in_sequence(stages), every stage in stages { since <= stage.period.start }

  claim if judge_stages_since(readings, stages, none) returns was
      and judge_stages_since(readings, stages, since) returns now {
    now == was
  }
}
