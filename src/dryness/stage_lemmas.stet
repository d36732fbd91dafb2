// The invariants and lemmas that prove the claims of `judge_stages`.
part of dryness

spec fn Season.agrees_with(self, water: [Stretch<Moisture>], kind: SpellKind) -> Bool {
  every stretch in water {
    every moment: Moment {
      if stretch.period.includes(moment) { @is_dry(moment, kind) == reads_as(stretch, kind) }
    }
  }
}

spec fn Season.are_spells(self, spells: [Spell], until: Moment, kind: SpellKind) -> Bool {
  (every spell in spells { @is_spell(spell.period, until, kind) }) and are_apart(spells)
}

// If a spell is under way at `now`, it's the last of these.
spec fn Season.lead_up_to(self, spells: [Spell], now: Moment, kind: SpellKind) -> Bool {
  @are_spells(spells, now, kind)
    and if @is_dry_just_before(now, kind) {
      spells.size > 0 and spells[spells.size - 1].period.end == now
    }
}

// Each spell reaches into the stage, and each of the stage's dry moments is in one of them.
spec fn Season.are_stage_spells(self, spells: [Spell], stage: Period, kind: SpellKind) -> Bool {
  @are_spells(spells, stage.end, kind)
    and (every spell in spells { stage.start < spell.period.end })
    and every moment: Moment {
      if stage.includes(moment) and @is_dry(moment, kind) {
        any spell in spells { spell.period.includes(moment) }
      }
    }
}

// The period is a spell, or the part of one that's in the stage.
spec fn Season.is_spell_within(self, period: Period, stage: Period, kind: SpellKind) -> Bool {
  stage.covers(period)
    and @is_dry_throughout(period, kind)
    and (period.start == stage.start or not @is_dry_just_before(period.start, kind))
    and (period.end == stage.end or not @is_dry(period.end, kind))
}

proof fn stage_follows_season(season: Season, water: [Stretch<Moisture>], at: Int) {
  require are_in_sequence(season.stages), 0 <= at < season.stages.size
  require timeline.fills(water, season.stages[at].period.start, season.stages[at].period.end)
  require follows_readings(water, season.readings, season.stages[at].limit)

  claim season.agrees_with(water, :measured) and season.agrees_with(water, :possible)

  prove is_ascending(water)
}

// Each spell of the stage's own timeline is one of the season's, except that the first may have
// begun before the stage did.
proof fn spells_follow_season(
  season: Season,
  spells: [Spell],
  water: [Stretch<Moisture>],
  stage: Period,
  kind: SpellKind,
) {
  require timeline.fills(water, stage.start, stage.end), season.agrees_with(water, kind)
  require are_spells_since(spells, water, stage.start, kind)

  claim every spell in spells { season.is_spell_within(spell.period, stage, kind) }
  claim every moment: Moment {
    if stage.includes(moment) and season.is_dry(moment, kind) {
      any spell in spells { spell.period.includes(moment) }
    }
  }

  prove every first: Int, last: Int, period: Period {
    if is_run(water, first, last, kind) and is_span(period, water, first, last) {
      season.is_spell_within(period, stage, kind)
    }
  } by {
    run_follows_season(season, water, first, last, period, stage, kind)
  }

  prove every moment: Moment {
    if stage.includes(moment) and season.is_dry(moment, kind) {
      any spell in spells { spell.period.includes(moment) }
    }
  } by {
    spec at = index_at(water, moment)
    prove at < water.size and water[at].period.includes(moment)
  }
}

proof fn run_follows_season(
  season: Season,
  water: [Stretch<Moisture>],
  first: Int,
  last: Int,
  period: Period,
  stage: Period,
  kind: SpellKind,
) {
  require timeline.fills(water, stage.start, stage.end), season.agrees_with(water, kind)
  require is_run(water, first, last, kind), is_span(period, water, first, last)

  claim season.is_spell_within(period, stage, kind)

  prove is_ascending(water)
  prove if first > 0 { water[first - 1].period.includes(period.start - 1us) }
  prove if last + 1 < water.size { water[last + 1].period.includes(period.end) }
  prove every moment: Moment {
    if period.includes(moment) { season.is_dry(moment, kind) }
  } by {
    spec at = index_at(water, moment)
    prove first <= at <= last and water[at].period.includes(moment)
  }
}

proof fn spells_lead_to_next_stage(season: Season, spells: [Spell], at: Int, kind: SpellKind) {
  require are_in_sequence(season.stages), 0 <= at < season.stages.size
  require season.lead_up_to(spells, season.stages[at].period.end, kind)

  claim if at + 1 < season.stages.size {
    season.lead_up_to(spells, season.stages[at + 1].period.start, kind)
  }
}

proof fn spells_are_complete(season: Season, spells: [Spell], stage: Stage, kind: SpellKind) {
  require season.are_stage_spells(spells, stage.period, kind)

  claim season.has_long_spell(stage, kind)
    == any spell in spells { spell.period.length() > stage.limit.max_dry }
  claim every period: Period {
    if season.is_stage_spell(period, stage.period, kind) {
      any spell in spells { spell.period == period }
    }
  }

  // Dry time that ends within the stage is part of the spell that has its last moment.
  prove every period: Period {
    if stage.period.start < period.end <= stage.period.end
        and season.is_dry_throughout(period, kind) {
      any spell in spells { spell.period.covers(period) }
    }
  }
}

proof fn measured_spells_are_possible(season: Season, stage: Stage) {
  claim if season.has_long_spell(stage, :measured) { season.has_long_spell(stage, :possible) }
}
