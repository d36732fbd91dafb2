// The lemmas about cutting a stage in two, as `judge_stages_since` does at its time, and as a
// grower may in `cutting_keeps_the_verdicts`.
part of dryness

proof fn cutting_keeps_the_spells(whole: Season, cut: Season) {
  require whole.readings == cut.readings
  require cut.stages == whole.stages or any at: Int { is_cut(whole.stages, cut.stages, at) }

  claim every verdict: Verdict, stage: Stage {
    if cut.decides(verdict, stage) { whole.decides(verdict, stage) }
  }

  claim every verdict: Verdict, stage: Stage {
    if cut.explains(verdict, stage) { whole.explains(verdict, stage) }
  }

  prove every moment: Moment, kind: SpellKind {
    whole.is_dry(moment, kind) == cut.is_dry(moment, kind)
  }
}

// The spell ends within the stage and after `since`, and is longer than the stage allows.
spec fn counts_against(spell: Period, stage: Stage, since: Moment?) -> Bool {
  stage.period.start < spell.end <= stage.period.end
    and (if since is some(since_time) { since_time < spell.end })
    and spell.length() > stage.limit.max_dry
}

spec fn Season.has_any_long_spell(self, since: Moment?, kind: SpellKind) -> Bool {
  opaque

  any spell: Period {
    @is_dry_throughout(spell, kind) and any stage in @stages { counts_against(spell, stage, since) }
  }
}

proof fn findings_show_long_spells(season: Season, since: Moment?) {
  claim every findings: List<Finding> {
    if are_remaining(findings, season.stages, since)
        and (every finding in findings { season.decides(finding.verdict, finding.stage) }) {
      has_yes(findings) == season.has_any_long_spell(since, :measured)
        and is_all_no(findings) == not season.has_any_long_spell(since, :possible)
    }
  }
}

proof fn cutting_keeps_long_spells(
  whole: Season,
  cut: Season,
  at: Int,
  since: Moment?,
  kind: SpellKind,
) {
  require whole.readings == cut.readings, is_cut(whole.stages, cut.stages, at)

  claim whole.has_any_long_spell(since, kind) == cut.has_any_long_spell(since, kind)

  prove every moment: Moment { whole.is_dry(moment, kind) == cut.is_dry(moment, kind) }

  // A spell ends within the stage just when it ends within one of the halves.
  prove every spell: Period {
    (any stage in whole.stages { counts_against(spell, stage, since) })
      == any stage in cut.stages { counts_against(spell, stage, since) }
  }
}
