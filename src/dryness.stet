// Decides whether a field stayed drier than the grower's limit for too long.
import ./period { Period }
import ./sample { Depth }
import ./timeline { Stretch }

// The water may stay lower than `depth` for up to `max_dry` at a time.
pub data Limit { depth: Depth, max_dry: Duration }

pub type Verdict =
  | too_long(spells: List<Period>)
  | open(List<Doubt>)
  | within_limit(longest_spell: Duration?)

// A time in which no reading shows the water at or above the limit.
pub data Doubt {
  period: Period,
  measured_dry: Duration,
  may_begin_earlier: Bool,
  may_end_later: Bool,
}

pub fn judge(water: [Stretch<Depth>], limit: Limit) -> Verdict {
  spells = runs_of(water.map(stretch => is_dry(stretch, limit))).map(run => run.period(water))
  long_spells = spells.filter(spell => spell.length() > limit.max_dry)
  if not long_spells.is_empty() { return :too_long(long_spells) }

  doubts = runs_of(water.map(stretch => may_be_dry(stretch, limit)))
    .filter(run => leaves_doubt(run, water, limit))
    .map(run => doubt_about(run, water, limit))
  if not doubts.is_empty() { return :open(doubts) }

  :within_limit(spells.map(spell => spell.length()).max())
}

fn is_dry(stretch: Stretch<Depth>, limit: Limit) -> Bool {
  stretch.state is :known(depth) and depth < limit.depth
}

fn may_be_dry(stretch: Stretch<Depth>, limit: Limit) -> Bool {
  stretch.state is :unknown | :disputed(_, _) or is_dry(stretch, limit)
}

// A dry spell that may reach past either end of the records could be of any length.
fn leaves_doubt(run: Run, water: [Stretch<Depth>], limit: Limit) -> Bool {
  if run.period(water).length() > limit.max_dry { return true }
  is_at_edge = run.first == 0 or run.last == water.size - 1
  is_at_edge and water[run.first..run.last + 1].any(stretch => is_dry(stretch, limit))
}

fn doubt_about(run: Run, water: [Stretch<Depth>], limit: Limit) -> Doubt {
  var measured_dry = 0s
  for stretch in water[run.first..run.last + 1] {
    if is_dry(stretch, limit) { measured_dry += stretch.period.length() }
  }

  Doubt {
    period: run.period(water),
    measured_dry,
    may_begin_earlier: run.first == 0,
    may_end_later: run.last == water.size - 1,
  }
}

// Neighboring positions in a list, including both of these.
data Run { first: Int, last: Int }

fn Run.period(self, water: [Stretch<Depth>]) -> Period {
  Period { start: water[@first].period.start, end: water[@last].period.end }
}

// Returns the runs of true flags, each as long as it can be.
fn runs_of(flags: [Bool]) -> List<Run> {
  var runs = List<Run>(), first = 0
  for at, flag in flags {
    if not flag {
      first = at + 1
    } else if at + 1 == flags.size or not flags[at + 1] {
      runs.push(Run { first, last: at })
    }
  }

  runs
}
