// The code that both kinds of judging share.
part of dryness

// Which side of the limit the water is on.
type Moisture = dry | wet

fn Limit.moisture_at(self, depth: Depth) -> Moisture {
  if depth < @depth { :dry } else { :wet }
}

// Readings that differ are only in dispute here if they're on opposite sides of the limit.
fn moisture_timeline(
  readings: [Sample<Depth>],
  whole: Period,
  limit: Limit,
) -> List<Stretch<Moisture>> {
  proved require every reading in readings { whole.covers(reading.period) }

  claim timeline.fills(result, whole.start, whole.end)
  claim follows_readings(result, readings, limit)

  samples = readings.map(reading => Sample<Moisture> {
    period: reading.period,
    value: reading.value.map(depth => limit.moisture_at(depth)),
    position: reading.position,
  })

  timeline.build(samples, whole)
}

fn is_dry(stretch: Stretch<Moisture>) -> Bool { stretch.state is :known(:dry) }

// A measured spell has no gaps, and a possible one takes them all to be dry.
type SpellKind = measured | possible

fn SpellKind.admits(self, stretch: Stretch<Moisture>) -> Bool {
  match self {
    :measured => is_dry(stretch)
    :possible => is_dry(stretch) or stretch.state is :unknown | :disputed(_, _)
  }
}

data Spell { period: Period, measured_dry: Duration }

// Returns the timeline's spells that end after `since`, each from its own beginning.
fn spells_since(water: [Stretch<Moisture>], since: Moment, kind: SpellKind) -> List<Spell> {
  proved require timeline.is_unbroken(water)

  claim are_spells_since(result, water, since, kind)

  prove is_ascending(water)
  var spells = List<Spell>(), first = 0, measured_dry = 0s
  for at, stretch in water {
    // A spell that's under way began at `first`, and those that have ended are in `spells`.
    invariant 0 <= first <= at and (first == 0 or not reads_as(water[first - 1], kind))
    invariant every done in first..at { reads_as(water[done], kind) }
    invariant is_dry_total(measured_dry, water, first, at)
    invariant are_apart(spells)
    invariant every spell in spells { is_spell_since(spell, water, since, kind) }
    invariant every spell in spells { ends_before_the_next(spell, water, first, at, kind) }
    invariant every done in 0..at {
      if reads_as(water[done], kind)
          and since < water[done].period.end
          and (done < first or not goes_on(water, at, kind)) {
        is_in_a_spell(water[done], spells)
      }
    }

    if not kind.admits(stretch) {
      first = at + 1
      measured_dry = 0s
      continue
    }

    proof totals_grow(water, first, at)
    if is_dry(stretch) { measured_dry += stretch.period.length() }
    is_last = at + 1 == water.size or not kind.admits(water[at + 1])
    if is_last and since < stretch.period.end {
      spells.push(Spell { period: water[first].period.spanning(stretch.period), measured_dry })
    }
  }

  spells
}

// YES comes before OPEN, and OPEN before NO. Each kind of judging has its own `find_doubts`, since
// an end of the records leaves doubt under --limit, but is just a gap under a plan.
fn decide(
  measured: [Spell],
  water: [Stretch<Moisture>],
  since: Moment,
  max_dry: Duration,
  find_doubts: fn() -> List<Doubt>,
) -> Verdict {
  proved require are_apart(measured)

  claim (result is :too_long(_)) == any spell in measured { spell.period.length() > max_dry }
  claim if result is :too_long(periods) { are_the_long_ones(periods, measured, max_dry) }

  long_spells = measured.filter(spell => spell.period.length() > max_dry)
  if not long_spells.is_empty() { return :too_long(long_spells.map(spell => spell.period)) }

  doubts = find_doubts()
  if not doubts.is_empty() { return :open(doubts) }

  :within_limit(dry_time_of(measured, water, since))
}

fn dry_time_of(measured: [Spell], water: [Stretch<Moisture>], since: Moment) -> DryTime {
  longest = measured.map(spell => spell.period.length()).max()
  if longest is some(length) { return :longest_spell(length) }
  is_disputed =
    water.any(stretch => since < stretch.period.end and stretch.state is :disputed(_, _))
  if is_disputed { :only_disputed } else { :never_measured }
}
