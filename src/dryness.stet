// Decides whether a field stayed drier than the grower's limit for too long.
part stage_proof, stage_truth, stages, truth

import ./period { Period }
import ./sample { Depth, Sample }
import ./timeline { Stretch }

// The water may stay lower than `depth` for up to `max_dry` at a time.
pub data Limit { depth: Depth, max_dry: Duration }

// A part of a crop's growth, which has its own limit.
pub data Stage { name: Text, period: Period, limit: Limit }

pub spec fn are_in_sequence(stages: [Stage]) -> Bool {
  every later in 0..stages.size {
    every at in 0..later { stages[at].period.end <= stages[later].period.start }
  }
}

// Which side of the limit the water is on.
type Moisture = dry | wet

fn Limit.moisture_at(self, depth: Depth) -> Moisture {
  if depth < @depth { :dry } else { :wet }
}

pub type Verdict = too_long(spells: List<Period>) | open(List<Doubt>) | within_limit(DryTime)

// What the readings show of water below the limit, when no spell was too long.
pub type DryTime = never_measured | only_disputed | longest_spell(Duration)

// A time in which the water was never measured wet.
pub data Doubt {
  period: Period,
  measured_dry: Duration,
  may_begin_earlier: Bool,
  may_end_later: Bool,
}

pub fn Doubt.in_gaps(self) -> Duration { @period.length() - @measured_dry }

// The claims are worded in these terms, which call none of the code that they check.
spec fn reads_dry(stretch: Stretch<Moisture>) -> Bool { stretch.state is :known(:dry) }

spec fn reads_wet(stretch: Stretch<Moisture>) -> Bool { stretch.state is :known(:wet) }

spec fn reads_both(stretch: Stretch<Moisture>) -> Bool { stretch.state is :disputed(_, _) }

spec fn ends_after(water: [Stretch<Moisture>], last: Int, since: Moment) -> Bool {
  0 <= last < water.size and since < water[last].period.end
}

spec fn is_long(water: [Stretch<Moisture>], first: Int, last: Int, max_dry: Duration) -> Bool {
  0 <= first <= last < water.size and water[last].period.end - water[first].period.start > max_dry
}

spec fn always_dry(water: [Stretch<Moisture>], first: Int, last: Int) -> Bool {
  every at, stretch in water {
    if first <= at <= last { reads_dry(stretch) }
  }
}

spec fn never_wet(water: [Stretch<Moisture>], first: Int, last: Int) -> Bool {
  every at, stretch in water {
    if first <= at <= last { not reads_wet(stretch) }
  }
}

spec fn shows_long_spell(water: [Stretch<Moisture>], since: Moment, max_dry: Duration) -> Bool {
  any first: Int, last: Int {
    is_long(water, first, last, max_dry)
      and ends_after(water, last, since)
      and always_dry(water, first, last)
  }
}

spec fn allows_long_spell(water: [Stretch<Moisture>], since: Moment, max_dry: Duration) -> Bool {
  any first: Int, last: Int {
    is_long(water, first, last, max_dry)
      and ends_after(water, last, since)
      and never_wet(water, first, last)
  }
}

spec fn shows_dry_reading(water: [Stretch<Moisture>], since: Moment) -> Bool {
  any stretch in water {
    since < stretch.period.end and (reads_dry(stretch) or reads_both(stretch))
  }
}

// It may be dry from the beginning of the records until after `since`, or where they end.
spec fn may_be_dry_at_edge(water: [Stretch<Moisture>], since: Moment) -> Bool {
  (any last: Int { ends_after(water, last, since) and never_wet(water, 0, last) })
    or (ends_after(water, water.size - 1, since) and not reads_wet(water[water.size - 1]))
}

spec fn is_span(period: Period, water: [Stretch<Moisture>], first: Int, last: Int) -> Bool {
  0 <= first <= last < water.size
    and period.start == water[first].period.start
    and period.end == water[last].period.end
}

// These stretches all read dry, and those on either side of them don't.
spec fn is_spell(water: [Stretch<Moisture>], first: Int, last: Int) -> Bool {
  0 <= first <= last < water.size
    and always_dry(water, first, last)
    and (first == 0 or not reads_dry(water[first - 1]))
    and (last == water.size - 1 or not reads_dry(water[last + 1]))
}

// Each of the periods is a whole spell that ends after `since` and is longer than `over`, and each
// such spell is there once, in order of time.
spec fn lists_spells(
  spells: [Period],
  water: [Stretch<Moisture>],
  since: Moment,
  over: Duration,
) -> Bool {
  is_in_order(spells)
    and (every spell in spells {
      since < spell.end and spell.end - spell.start > over and any first: Int, last: Int {
        is_spell(water, first, last) and is_span(spell, water, first, last)
      }
    })
    and every first: Int, last: Int {
      if is_spell(water, first, last)
          and ends_after(water, last, since)
          and water[last].period.end - water[first].period.start > over {
        any spell in spells { is_span(spell, water, first, last) }
      }
    }
}

spec fn is_in_order(periods: [Period]) -> Bool {
  every later in 0..periods.size {
    every at in 0..later { periods[at].end <= periods[later].start }
  }
}

// Of the spells that end after `since`, one lasts just this long and none lasts longer. Or no
// length is given, and nothing reads dry from then on.
spec fn is_longest_spell(dry_time: DryTime, water: [Stretch<Moisture>], since: Moment) -> Bool {
  :longest_spell(length) = dry_time
    else return every stretch in water { stretch.period.end <= since or not reads_dry(stretch) }
  (any first: Int, last: Int {
    is_spell(water, first, last)
      and ends_after(water, last, since)
      and water[last].period.end - water[first].period.start == length
  })
    and every first: Int, last: Int {
      if is_spell(water, first, last) and ends_after(water, last, since) {
        water[last].period.end - water[first].period.start <= length
      }
    }
}

// None of these stretches is wet, the ones on either side are, and either they last too long
// or they reach an end of the records. They end after `since`.
spec fn is_doubtful(
  water: [Stretch<Moisture>],
  first: Int,
  last: Int,
  since: Moment,
  max_dry: Duration,
) -> Bool {
  0 <= first <= last < water.size
    and ends_after(water, last, since)
    and never_wet(water, first, last)
    and (first == 0 or reads_wet(water[first - 1]))
    and (last == water.size - 1 or reads_wet(water[last + 1]))
    and (is_long(water, first, last, max_dry) or first == 0 or last == water.size - 1)
}

spec fn micros_in(stretch: Stretch<Moisture>) -> Int {
  stretch.period.end.micros() - stretch.period.start.micros()
}

spec fn micros_dry(stretches: [Stretch<Moisture>]) -> Int {
  stretches.sum(stretch => if reads_dry(stretch) { micros_in(stretch) } else { 0 })
}

spec fn micros_in_gaps(stretches: [Stretch<Moisture>]) -> Int {
  stretches.sum(stretch => if stretch.state is :known(_) { 0 } else { micros_in(stretch) })
}

spec fn describes(doubt: Doubt, water: [Stretch<Moisture>], first: Int, last: Int) -> Bool {
  is_span(doubt.period, water, first, last)
    and doubt.measured_dry.micros() == micros_dry(water[first..last + 1])
    and doubt.in_gaps().micros() == micros_in_gaps(water[first..last + 1])
    and doubt.may_begin_earlier == (first == 0)
    and doubt.may_end_later == (last == water.size - 1)
}

// Each doubt describes a doubtful time, and each such time is there once, in order.
spec fn lists_doubts(
  doubts: [Doubt],
  water: [Stretch<Moisture>],
  since: Moment,
  max_dry: Duration,
) -> Bool {
  is_in_order(doubts.map(doubt => doubt.period))
    and (every doubt in doubts {
      any first: Int, last: Int {
        is_doubtful(water, first, last, since, max_dry) and describes(doubt, water, first, last)
      }
    })
    and every first: Int, last: Int {
      if is_doubtful(water, first, last, since, max_dry) {
        any doubt in doubts { is_span(doubt.period, water, first, last) }
      }
    }
}

// Judges the spells that end after `since`, each from its own beginning. Cutting one there could
// pass off a spell that was too long as a short one.
pub fn judge(readings: [Sample<Depth>], whole: Period, since: Moment, limit: Limit) -> Verdict {
  proved require whole.includes(since)
  proved require every reading in readings { whole.covers(reading.period) }

  // Rules 4 and 5 of NOTES.md, from the readings to the answer, with no word about stretches.
  claim (result is :too_long(_)) == has_long_spell(readings, since, limit)
  claim if result is :too_long(spells) { are_long_spells(spells, readings, since, limit) }
  claim (result is :within_limit(_)) == rules_out_long_spell(readings, whole, since, limit)

  // Rule 6 of NOTES.md.
  claim if result is :within_limit(dry_time) {
    (dry_time is :never_measured) == not has_dry_reading_in(readings, whole.since(since), limit)
  }

  // So the figures that judge_timeline claims are the ones that callers get.
  claim if moisture_timeline(readings, whole, limit) returns water {
    result == judge_timeline(water, since, limit.max_dry)
  }

  water = moisture_timeline(readings, whole, limit)
  proof timeline_agrees_with_readings(readings, water, whole, since, limit)
  proof dry_readings_are_shown(readings, water, whole, since, limit)
  judge_timeline(water, since, limit.max_dry)
}

// Readings that differ are only in dispute here if they're on opposite sides of the limit.
fn moisture_timeline(
  readings: [Sample<Depth>],
  whole: Period,
  limit: Limit,
) -> List<Stretch<Moisture>> {
  proved require every reading in readings { whole.covers(reading.period) }

  claim timeline.fills(result, whole.start, whole.end)
  claim follows_readings(result, readings, limit)

  samples = readings.map(reading => Sample<Moisture> {
    period: reading.period,
    value: reading.value.map(depth => limit.moisture_at(depth)),
    position: reading.position,
  })

  timeline.build(samples, whole)
}

fn judge_timeline(water: [Stretch<Moisture>], since: Moment, max_dry: Duration) -> Verdict {
  proved require timeline.is_unbroken(water)

  claim (result is :too_long(_)) == shows_long_spell(water, since, max_dry)
  claim (result is :within_limit(_))
    == not (allows_long_spell(water, since, max_dry) or may_be_dry_at_edge(water, since))

  claim if result is :too_long(spells) { lists_spells(spells, water, since, max_dry) }
  claim if result is :open(doubts) { lists_doubts(doubts, water, since, max_dry) }
  claim if result is :within_limit(dry_time) { is_longest_spell(dry_time, water, since) }
  claim if result is :within_limit(dry_time) {
    (dry_time is :never_measured) == not shows_dry_reading(water, since)
  }

  spells = measured_spells(water, since, max_dry)
  long_spells = spells.filter(spell => spell.length() > max_dry)
  if not long_spells.is_empty() { return :too_long(long_spells) }

  doubtful = doubtful_runs(water, since, max_dry)
  if not doubtful.is_empty() { return :open(doubtful.map(run => doubt_about(run, water))) }

  :within_limit(dry_time_of(spells.map(spell => spell.length()).max(), water, since))
}

fn dry_time_of(longest: Duration?, water: [Stretch<Moisture>], since: Moment) -> DryTime {
  if longest is some(length) { return :longest_spell(length) }
  is_disputed =
    water.any(stretch => since < stretch.period.end and stretch.state is :disputed(_, _))
  if is_disputed { :only_disputed } else { :never_measured }
}

spec fn is_ascending(water: [Stretch<Moisture>]) -> Bool {
  every later in 0..water.size {
    every at in 0..later { water[at].period.end <= water[later].period.start }
  }
}

fn measured_spells(water: [Stretch<Moisture>], since: Moment, max_dry: Duration) -> List<Period> {
  proved require is_ascending(water)

  claim (any spell in result { spell.length() > max_dry })
    == shows_long_spell(water, since, max_dry)
  claim lists_spells(result, water, since, 0s)
  claim if result.size == 0 {
    every stretch in water { stretch.period.end <= since or not reads_dry(stretch) }
  }

  runs = runs_since(water.map(stretch => is_dry(stretch)), water, since)
  runs.map(run => run.period(water))
}

fn doubtful_runs(water: [Stretch<Moisture>], since: Moment, max_dry: Duration) -> List<Run> {
  proved require is_ascending(water)

  claim (result.size > 0)
    == (allows_long_spell(water, since, max_dry) or may_be_dry_at_edge(water, since))
  claim are_apart(result)
  claim every run in result { is_doubtful(water, run.first, run.last, since, max_dry) }
  claim every first: Int, last: Int {
    if is_doubtful(water, first, last, since, max_dry) { result.has(Run { first, last }) }
  }

  runs = runs_since(water.map(stretch => may_be_dry(stretch)), water, since)

  // A time with no wet reading lies within one run.
  prove every first: Int, last: Int {
    if 0 <= first <= last and ends_after(water, last, since) and never_wet(water, first, last) {
      any run in runs { run.first <= first and last <= run.last }
    }
  }

  runs.filter(run => leaves_doubt(run, water, max_dry))
}

fn is_dry(stretch: Stretch<Moisture>) -> Bool { stretch.state is :known(:dry) }

fn may_be_dry(stretch: Stretch<Moisture>) -> Bool {
  stretch.state is :unknown | :disputed(_, _) or is_dry(stretch)
}

// A spell that may reach past either end of the records could be of any length, whether it was
// measured there or lies in a gap.
fn leaves_doubt(run: Run, water: [Stretch<Moisture>], max_dry: Duration) -> Bool {
  run.first == 0 or run.last == water.size - 1 or run.period(water).length() > max_dry
}

fn doubt_about(run: Run, water: [Stretch<Moisture>]) -> Doubt {
  proved require timeline.is_unbroken(water)
  proved require 0 <= run.first <= run.last < water.size and never_wet(water, run.first, run.last)

  claim describes(result, water, run.first, run.last)

  stretches = water[run.first..run.last + 1]
  var measured_dry = 0s
  for at, stretch in stretches {
    invariant measured_dry.micros() == micros_dry(stretches[..at])
    invariant measured_dry >= 0s and micros_in_gaps(stretches[..at]) >= 0
    invariant at == 0
      or measured_dry.micros() + micros_in_gaps(stretches[..at])
        == stretches[at - 1].period.end.micros() - stretches[0].period.start.micros()

    if is_dry(stretch) { measured_dry += stretch.period.length() }
  }

  Doubt {
    period: run.period(water),
    measured_dry,
    may_begin_earlier: run.first == 0,
    may_end_later: run.last == water.size - 1,
  }
}

// Neighboring positions in a list, including both of these.
data Run { first: Int, last: Int }

fn Run.period(self, water: [Stretch<Moisture>]) -> Period {
  Period { start: water[@first].period.start, end: water[@last].period.end }
}

spec fn Run.is_whole(self, flags: [Bool]) -> Bool {
  0 <= @first <= @last < flags.size
    and (every at, flag in flags {
      if @first <= at <= @last { flag }
    })
    and (@first == 0 or not flags[@first - 1])
    and (@last == flags.size - 1 or not flags[@last + 1])
}

spec fn is_in_a_run(runs: [Run], at: Int) -> Bool {
  any run in runs { run.first <= at <= run.last }
}

spec fn are_apart(runs: [Run]) -> Bool {
  every later in 0..runs.size {
    every at in 0..later { runs[at].last < runs[later].first }
  }
}

// Returns the runs of flagged stretches that end after `since`, each from its own beginning.
fn runs_since(flags: [Bool], water: [Stretch<Moisture>], since: Moment) -> List<Run> {
  proved require flags.size == water.size, is_ascending(water)

  claim are_apart(result)
  claim every run in result { run.is_whole(flags) and ends_after(water, run.last, since) }
  claim every at, flag in flags {
    if flag and ends_after(water, at, since) { is_in_a_run(result, at) }
  }

  runs_of(flags).filter(run => since < water[run.last].period.end)
}

// Returns the runs of true flags, each as long as it can be.
fn runs_of(flags: [Bool]) -> List<Run> {
  claim are_apart(result)
  claim every run in result { run.is_whole(flags) }
  claim every at, flag in flags {
    if flag { is_in_a_run(result, at) }
  }

  var runs = List<Run>(), first = 0
  for at, flag in flags {
    invariant 0 <= first <= at and (first == 0 or not flags[first - 1])
    invariant every done in first..at { flags[done] }

    invariant every done in 0..at {
      if flags[done] and (done < first or at == flags.size or not flags[at]) {
        is_in_a_run(runs, done)
      }
    }

    if not flag {
      first = at + 1
    } else if at + 1 == flags.size or not flags[at + 1] {
      runs.push(Run { first, last: at })
    }
  }

  runs
}
