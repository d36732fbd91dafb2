// Decides whether a field stayed drier than the grower's limit for too long. This file has the
// questions and the answers, and the rest is in dryness/:
//
//                  code     promises         lemmas
//   for --limit    limit    limit_promises   limit_lemmas
//   under a plan   stages   stage_promises   stage_lemmas, cut_lemmas
//   for both       spells   spell_promises   spell_lemmas
//
// The promises are the terms in which the code's claims are worded, and the rules that follow from
// those claims. The lemmas only help the prover, so you can know what's proved without them.
part dryness/limit, dryness/limit_promises, dryness/limit_lemmas
part dryness/stages, dryness/stage_promises, dryness/stage_lemmas, dryness/cut_lemmas
part dryness/spells, dryness/spell_promises, dryness/spell_lemmas

import ./period { Period }
import ./sample { Depth, Sample }
import ./timeline { Stretch }

// The water may stay lower than `depth` for up to `max_dry` at a time.
pub data Limit { depth: Depth, max_dry: Duration }

// A part of a crop's growth, which has its own limit.
pub data Stage { name: Text, period: Period, limit: Limit }

pub type Verdict = too_long(spells: List<Period>) | open(List<Doubt>) | within_limit(DryTime)

// What the readings show of water below the limit, when no spell was too long.
pub type DryTime = never_measured | only_disputed | longest_spell(Duration)

// A time in which the water was never measured wet.
pub data Doubt {
  period: Period,
  measured_dry: Duration,
  may_begin_earlier: Bool,
  may_end_later: Bool,
}

pub fn Doubt.in_gaps(self) -> Duration { @period.length() - @measured_dry }

pub data Finding { stage: Stage, verdict: Verdict }
