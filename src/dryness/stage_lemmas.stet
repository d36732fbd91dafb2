// The invariants and lemmas that prove the claims of `judge_stages`.
part of dryness

spec fn Season.agrees_with(self, water: [Stretch<Moisture>], kind: SpellKind) -> Bool {
  every stretch in water {
    every moment: Moment {
      if stretch.period.includes(moment) { @is_dry(moment, kind) == kind.admits(stretch) }
    }
  }
}

// Where the first `count` stretches end.
spec fn reached(water: [Stretch<Moisture>], count: Int, stage: Period) -> Moment {
  if 0 <= count < water.size { water[count].period.start } else { stage.end }
}

spec fn Season.are_spells(self, spells: [Spell], until: Moment, kind: SpellKind) -> Bool {
  (every spell in spells { @is_spell(spell.period, until, kind) })
    and every later in 0..spells.size {
      every at in 0..later { spells[at].period.end < spells[later].period.start }
    }
}

// If a spell is under way at `now`, it's the last of these.
spec fn Season.lead_up_to(self, spells: [Spell], now: Moment, kind: SpellKind) -> Bool {
  @are_spells(spells, now, kind)
    and if @is_dry_just_before(now, kind) {
      spells.size > 0 and spells[spells.size - 1].period.end == now
    }
}

// Each spell reaches into the stage, and each of the stage's dry moments is in one of them.
spec fn Season.are_stage_spells(self, spells: [Spell], stage: Period, kind: SpellKind) -> Bool {
  @are_spells(spells, stage.end, kind)
    and (every spell in spells { stage.start < spell.period.end })
    and every moment: Moment {
      if stage.includes(moment) and @is_dry(moment, kind) {
        any spell in spells { spell.period.includes(moment) }
      }
    }
}

proof fn stage_follows_season(season: Season, water: [Stretch<Moisture>], at: Int) {
  require are_in_sequence(season.stages), 0 <= at < season.stages.size
  require timeline.fills(water, season.stages[at].period.start, season.stages[at].period.end)
  require follows_readings(water, season.readings, season.stages[at].limit)

  claim season.agrees_with(water, :measured) and season.agrees_with(water, :possible)

  prove is_ascending(water)
}

proof fn spells_lead_to_next_stage(season: Season, spells: [Spell], at: Int, kind: SpellKind) {
  require are_in_sequence(season.stages), 0 <= at < season.stages.size
  require season.lead_up_to(spells, season.stages[at].period.end, kind)

  claim if at + 1 < season.stages.size {
    season.lead_up_to(spells, season.stages[at + 1].period.start, kind)
  }
}

proof fn spells_are_complete(season: Season, spells: [Spell], stage: Stage, kind: SpellKind) {
  require season.are_stage_spells(spells, stage.period, kind)

  claim season.has_long_spell(stage, kind)
    == any spell in spells { spell.period.length() > stage.limit.max_dry }
  claim every period: Period {
    if season.is_stage_spell(period, stage.period, kind) {
      any spell in spells { spell.period == period }
    }
  }

  // Dry time that ends within the stage is part of the spell that has its last moment.
  prove every period: Period {
    if stage.period.start < period.end <= stage.period.end
        and season.is_dry_throughout(period, kind) {
      any spell in spells { spell.period.covers(period) }
    }
  }
}

proof fn measured_spells_are_possible(season: Season, stage: Stage) {
  claim if season.has_long_spell(stage, :measured) { season.has_long_spell(stage, :possible) }
}
