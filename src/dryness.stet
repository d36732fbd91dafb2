// Decides whether a field stayed drier than the grower's limit for too long.
part truth

import ./period { Period }
import ./sample { Depth, Sample }
import ./timeline { Stretch }

// The water may stay lower than `depth` for up to `max_dry` at a time.
pub data Limit { depth: Depth, max_dry: Duration }

pub type Verdict =
  | too_long(spells: List<Period>)
  | open(List<Doubt>)
  | within_limit(longest_spell: Duration?)

// A time in which no reading shows the water at or above the limit.
pub data Doubt {
  period: Period,
  measured_dry: Duration,
  may_begin_earlier: Bool,
  may_end_later: Bool,
}

pub fn Doubt.in_gaps(self) -> Duration { @period.length() - @measured_dry }

// The claims are worded in these terms, which call none of the code that they check.
spec fn reads_dry(stretch: Stretch<Depth>, limit: Limit) -> Bool {
  stretch.state is :known(depth) and depth < limit.depth
}

spec fn reads_wet(stretch: Stretch<Depth>, limit: Limit) -> Bool {
  stretch.state is :known(depth) and depth >= limit.depth
}

spec fn is_long(water: [Stretch<Depth>], first: Int, last: Int, limit: Limit) -> Bool {
  0 <= first <= last < water.size
    and water[last].period.end - water[first].period.start > limit.max_dry
}

spec fn always_dry(water: [Stretch<Depth>], first: Int, last: Int, limit: Limit) -> Bool {
  every at, stretch in water {
    if first <= at <= last { reads_dry(stretch, limit) }
  }
}

spec fn never_wet(water: [Stretch<Depth>], first: Int, last: Int, limit: Limit) -> Bool {
  every at, stretch in water {
    if first <= at <= last { not reads_wet(stretch, limit) }
  }
}

spec fn shows_long_spell(water: [Stretch<Depth>], limit: Limit) -> Bool {
  any first: Int, last: Int {
    is_long(water, first, last, limit) and always_dry(water, first, last, limit)
  }
}

spec fn allows_long_spell(water: [Stretch<Depth>], limit: Limit) -> Bool {
  any first: Int, last: Int {
    is_long(water, first, last, limit) and never_wet(water, first, last, limit)
  }
}

spec fn may_be_dry_at_edge(water: [Stretch<Depth>], limit: Limit) -> Bool {
  water.size > 0 and not (reads_wet(water[0], limit) and reads_wet(water[water.size - 1], limit))
}

spec fn is_span(period: Period, water: [Stretch<Depth>], first: Int, last: Int) -> Bool {
  0 <= first <= last < water.size
    and period.start == water[first].period.start
    and period.end == water[last].period.end
}

// These stretches all read dry, and those on either side of them don't.
spec fn is_spell(water: [Stretch<Depth>], first: Int, last: Int, limit: Limit) -> Bool {
  0 <= first <= last < water.size
    and always_dry(water, first, last, limit)
    and (first == 0 or not reads_dry(water[first - 1], limit))
    and (last == water.size - 1 or not reads_dry(water[last + 1], limit))
}

// Each of the periods is a whole spell that's longer than `over`, and each such spell is there
// once, in order of time.
spec fn lists_spells(
  spells: [Period],
  water: [Stretch<Depth>],
  limit: Limit,
  over: Duration,
) -> Bool {
  is_in_order(spells)
    and (every spell in spells {
      spell.end - spell.start > over and any first: Int, last: Int {
        is_spell(water, first, last, limit) and is_span(spell, water, first, last)
      }
    })
    and every first: Int, last: Int {
      if is_spell(water, first, last, limit)
          and water[last].period.end - water[first].period.start > over {
        any spell in spells { is_span(spell, water, first, last) }
      }
    }
}

spec fn is_in_order(periods: [Period]) -> Bool {
  every later in 0..periods.size {
    every at in 0..later { periods[at].end <= periods[later].start }
  }
}

// Some spell lasts just this long and none lasts longer, or it's none and nothing reads dry.
spec fn is_longest_spell(longest: Duration?, water: [Stretch<Depth>], limit: Limit) -> Bool {
  length = longest else return every stretch in water { not reads_dry(stretch, limit) }
  (any first: Int, last: Int {
    is_spell(water, first, last, limit)
      and water[last].period.end - water[first].period.start == length
  })
    and every first: Int, last: Int {
      if is_spell(water, first, last, limit) {
        water[last].period.end - water[first].period.start <= length
      }
    }
}

// No reading in these stretches is wet, the ones on either side are, and either they last too long
// or they reach an end of the records.
spec fn is_doubtful(water: [Stretch<Depth>], first: Int, last: Int, limit: Limit) -> Bool {
  0 <= first <= last < water.size
    and never_wet(water, first, last, limit)
    and (first == 0 or reads_wet(water[first - 1], limit))
    and (last == water.size - 1 or reads_wet(water[last + 1], limit))
    and (is_long(water, first, last, limit) or first == 0 or last == water.size - 1)
}

spec fn micros_in(stretch: Stretch<Depth>) -> Int {
  stretch.period.end.micros() - stretch.period.start.micros()
}

spec fn micros_dry(stretches: [Stretch<Depth>], limit: Limit) -> Int {
  stretches.sum(stretch => if reads_dry(stretch, limit) { micros_in(stretch) } else { 0 })
}

spec fn micros_in_gaps(stretches: [Stretch<Depth>]) -> Int {
  stretches.sum(stretch => if stretch.state is :known(_) { 0 } else { micros_in(stretch) })
}

spec fn describes(
  doubt: Doubt,
  water: [Stretch<Depth>],
  first: Int,
  last: Int,
  limit: Limit,
) -> Bool {
  is_span(doubt.period, water, first, last)
    and doubt.measured_dry.micros() == micros_dry(water[first..last + 1], limit)
    and doubt.in_gaps().micros() == micros_in_gaps(water[first..last + 1])
    and doubt.may_begin_earlier == (first == 0)
    and doubt.may_end_later == (last == water.size - 1)
}

// Each doubt describes a doubtful time, and each such time is there once, in order.
spec fn lists_doubts(doubts: [Doubt], water: [Stretch<Depth>], limit: Limit) -> Bool {
  is_in_order(doubts.map(doubt => doubt.period))
    and (every doubt in doubts {
      any first: Int, last: Int {
        is_doubtful(water, first, last, limit) and describes(doubt, water, first, last, limit)
      }
    })
    and every first: Int, last: Int {
      if is_doubtful(water, first, last, limit) {
        any doubt in doubts { is_span(doubt.period, water, first, last) }
      }
    }
}

pub fn judge(water: [Stretch<Depth>], limit: Limit) -> Verdict {
  proved require timeline.is_unbroken(water)

  claim (result is :too_long(_)) == shows_long_spell(water, limit)
  claim (result is :within_limit(_))
    == not (allows_long_spell(water, limit) or may_be_dry_at_edge(water, limit))

  claim if result is :too_long(spells) { lists_spells(spells, water, limit, limit.max_dry) }
  claim if result is :open(doubts) { lists_doubts(doubts, water, limit) }
  claim if result is :within_limit(longest) { is_longest_spell(longest, water, limit) }

  spells = measured_spells(water, limit)
  long_spells = spells.filter(spell => spell.length() > limit.max_dry)
  if not long_spells.is_empty() { return :too_long(long_spells) }

  doubtful = doubtful_runs(water, limit)
  if not doubtful.is_empty() {
    return :open(doubtful.map(run => doubt_about(run, water, limit)))
  }

  :within_limit(spells.map(spell => spell.length()).max())
}

spec fn is_ascending(water: [Stretch<Depth>]) -> Bool {
  every later in 0..water.size {
    every at in 0..later { water[at].period.end <= water[later].period.start }
  }
}

fn measured_spells(water: [Stretch<Depth>], limit: Limit) -> List<Period> {
  proved require is_ascending(water)

  claim (any spell in result { spell.length() > limit.max_dry }) == shows_long_spell(water, limit)
  claim lists_spells(result, water, limit, 0s)
  claim if result.size == 0 {
    every stretch in water { not reads_dry(stretch, limit) }
  }

  runs = runs_of(water.map(stretch => is_dry(stretch, limit)))
  runs.map(run => run.period(water))
}

fn doubtful_runs(water: [Stretch<Depth>], limit: Limit) -> List<Run> {
  proved require is_ascending(water)

  claim (result.size > 0) == (allows_long_spell(water, limit) or may_be_dry_at_edge(water, limit))
  claim are_apart(result)
  claim every run in result { is_doubtful(water, run.first, run.last, limit) }
  claim every first: Int, last: Int {
    if is_doubtful(water, first, last, limit) { result.has(Run { first, last }) }
  }

  runs = runs_of(water.map(stretch => may_be_dry(stretch, limit)))
  prove every run in runs { never_wet(water, run.first, run.last, limit) }

  // A time with no wet reading lies within one run.
  prove every first: Int, last: Int {
    if 0 <= first <= last < water.size and never_wet(water, first, last, limit) {
      any run in runs { run.first <= first and last <= run.last }
    }
  }

  runs.filter(run => leaves_doubt(run, water, limit))
}

fn is_dry(stretch: Stretch<Depth>, limit: Limit) -> Bool {
  stretch.state is :known(depth) and depth < limit.depth
}

fn may_be_dry(stretch: Stretch<Depth>, limit: Limit) -> Bool {
  stretch.state is :unknown | :disputed(_, _) or is_dry(stretch, limit)
}

// A spell that may reach past either end of the records could be of any length, whether it was
// measured there or lies in a gap.
fn leaves_doubt(run: Run, water: [Stretch<Depth>], limit: Limit) -> Bool {
  run.first == 0 or run.last == water.size - 1 or run.period(water).length() > limit.max_dry
}

fn doubt_about(run: Run, water: [Stretch<Depth>], limit: Limit) -> Doubt {
  proved require timeline.is_unbroken(water)
  proved require 0 <= run.first <= run.last < water.size
    and never_wet(water, run.first, run.last, limit)

  claim describes(result, water, run.first, run.last, limit)

  stretches = water[run.first..run.last + 1]
  var measured_dry = 0s
  for at, stretch in stretches {
    invariant measured_dry.micros() == micros_dry(stretches[..at], limit)
    invariant measured_dry >= 0s and micros_in_gaps(stretches[..at]) >= 0
    invariant at == 0
      or measured_dry.micros() + micros_in_gaps(stretches[..at])
        == stretches[at - 1].period.end.micros() - stretches[0].period.start.micros()

    if is_dry(stretch, limit) { measured_dry += stretch.period.length() }
  }

  Doubt {
    period: run.period(water),
    measured_dry,
    may_begin_earlier: run.first == 0,
    may_end_later: run.last == water.size - 1,
  }
}

// Neighboring positions in a list, including both of these.
data Run { first: Int, last: Int }

fn Run.period(self, water: [Stretch<Depth>]) -> Period {
  Period { start: water[@first].period.start, end: water[@last].period.end }
}

spec fn Run.is_whole(self, flags: [Bool]) -> Bool {
  0 <= @first <= @last < flags.size
    and (every at, flag in flags {
      if @first <= at <= @last { flag }
    })
    and (@first == 0 or not flags[@first - 1])
    and (@last == flags.size - 1 or not flags[@last + 1])
}

spec fn is_in_a_run(runs: [Run], at: Int) -> Bool {
  any run in runs { run.first <= at <= run.last }
}

spec fn are_apart(runs: [Run]) -> Bool {
  every later in 0..runs.size {
    every at in 0..later { runs[at].last < runs[later].first }
  }
}

// Returns the runs of true flags, each as long as it can be.
fn runs_of(flags: [Bool]) -> List<Run> {
  claim are_apart(result)
  claim every run in result { run.is_whole(flags) }
  claim every at, flag in flags {
    if flag { is_in_a_run(result, at) }
  }

  var runs = List<Run>(), first = 0
  for at, flag in flags {
    invariant 0 <= first <= at and (first == 0 or not flags[first - 1])
    invariant every done in first..at { flags[done] }

    invariant every done in 0..at {
      if flags[done] and (done < first or at == flags.size or not flags[at]) {
        is_in_a_run(runs, done)
      }
    }

    if not flag {
      first = at + 1
    } else if at + 1 == flags.size or not flags[at + 1] {
      runs.push(Run { first, last: at })
    }
  }

  runs
}
