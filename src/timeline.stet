// Lays samples out along a period. They may come in any order, and may overlap.
import ./period { Period }
import ./sample { Position, Sample }

pub type State<T> = known(T) | unknown | disputed(Witness<T>, Witness<T>)

// One side of a dispute.
pub data Witness<T> { value: T, position: Position }

// The record that was read first comes first, so that the same dispute is always the same state.
fn dispute<T: Copy>(a: Witness<T>, b: Witness<T>) -> State<T> {
  if a.position <= b.position { :disputed(a, b) } else { :disputed(b, a) }
}

pub data Stretch<T> { period: Period, state: State<T> }

// Each stretch begins where the one before it ends.
pub spec fn is_unbroken<T>(stretches: [Stretch<T>]) -> Bool {
  every at in 1..stretches.size { stretches[at - 1].period.end == stretches[at].period.start }
}

pub spec fn fills<T>(stretches: [Stretch<T>], start: Moment, end: Moment) -> Bool {
  if stretches.size == 0 { return start == end }
  is_unbroken(stretches)
    and stretches[0].period.start == start
    and stretches[stretches.size - 1].period.end == end
}

// Some sample gives this value for all of the period.
spec fn is_attested<T: Equal + Copy>(samples: [Sample<T>], period: Period, value: T) -> Bool {
  any source in samples {
    source.period.start <= period.start
      and period.end <= source.period.end
      and source.value == value
  }
}

// The record that's named gives this value for all of the period.
spec fn is_witnessed<T: Equal + Copy>(
  samples: [Sample<T>],
  period: Period,
  witness: Witness<T>,
) -> Bool {
  any source in samples {
    source.position == witness.position
      and source.period.start <= period.start
      and period.end <= source.period.end
      and source.value == witness.value
  }
}

// No sample gives any other value for any part of the period.
spec fn is_unopposed<T: Equal + Copy>(samples: [Sample<T>], period: Period, value: T?) -> Bool {
  every source in samples {
    if source.period.start < period.end and period.start < source.period.end {
      source.value is none or source.value == value
    }
  }
}

pub spec fn is_faithful<T: Equal + Copy>(stretch: Stretch<T>, samples: [Sample<T>]) -> Bool {
  period = stretch.period
  match stretch.state {
    :known(value) => is_attested(samples, period, value) and is_unopposed(samples, period, value)
    :unknown => is_unopposed(samples, period, none)
    :disputed(a, b) =>
      a.value != b.value and is_witnessed(samples, period, a) and is_witnessed(samples, period, b)
  }
}

pub fn build<T: Equal + Copy + Owned>(samples: [Sample<T>], whole: Period) -> List<Stretch<T>> {
  proved require every source in samples { whole.covers(source.period) }

  // Every instant is shown once, no value is made up, none is lost, and a dispute names the
  // records that disagree.
  claim fills(result, whole.start, whole.end)
  claim every stretch in result { is_faithful(stretch, samples) }

  sweep(samples.sorted_by(each => each.period.start), whole)
}

// Lays out all of the period before it cuts, so that a dispute names the same records as in
// `build`.
pub fn build_since<T: Equal + Copy + Owned>(
  samples: [Sample<T>],
  whole: Period,
  since: Moment,
) -> List<Stretch<T>> {
  proved require whole.includes(since)
  proved require every source in samples { whole.covers(source.period) }

  claim fills(result, since, whole.end)
  claim every stretch in result { is_faithful(stretch, samples) }

  // Rule 9 of NOTES.md, for the labels.
  claim if build(samples, whole) returns uncut {
    every stretch in result {
      any original in uncut {
        original.period.covers(stretch.period) and original.state == stretch.state
      }
    }
  }

  var stretches = build(samples, whole)
  first = stretches.find_where(stretch => since < stretch.period.end)
    else panic("the stretches fill the period")
  stretches.remove_range(0, first)
  stretches[0].period = Period { start: since, end: stretches[0].period.end }
  stretches
}

fn sweep<T: Equal + Copy + Owned>(samples: [Sample<T>], whole: Period) -> List<Stretch<T>> {
  proved require every source in samples { whole.covers(source.period) }
  proved require every later in 0..samples.size {
    every at in 0..later { samples[at].period.start <= samples[later].period.start }
  }

  claim fills(result, whole.start, whole.end)
  claim every stretch in result { is_faithful(stretch, samples) }

  var stretches = List<Stretch<T>>(), front = Front<T> {}, now = whole.start
  for at, next in samples {
    // The stretches so far reach `now`, and the front says what follows.
    invariant now < whole.end and fills(stretches, whole.start, now)
    invariant front.sums_up(samples[..at]) and has_begun(samples, at, now, now)
    invariant every stretch in stretches { is_faithful(stretch, samples) }

    if next.value is none { continue }
    front.lay_out(edit stretches, now, next.period.start)
    now = next.period.start
    front.admit(next)
  }

  front.lay_out(edit stretches, now, whole.end)
  stretches
}

// The first `count` samples are missing or begin by `start`, and no other begins before `end`.
spec fn has_begun<T>(samples: [Sample<T>], count: Int, start: Moment, end: Moment) -> Bool {
  every at, source in samples {
    if at < count {
      source.value is none or source.period.start <= start
    } else {
      end <= source.period.start
    }
  }
}

// Of the samples that have begun, two are enough to tell what follows: it's disputed until the
// rival ends, known until the leader ends, and unknown after that.
type Front<T: Equal + Copy + Owned> {
  leader: Sample<T>? = none,  // the one that ends last
  rival: Sample<T>? = none,   // the one that ends last, of those that disagree with the leader
}

spec fn Front.sums_up(self, begun: [Sample<T>]) -> Bool {
  leader = @leader else return @rival is none and every source in begun { source.value is none }
  begun.has(leader)
    and leader.value is not none
    and (if @rival is some(rival) {
      begun.has(rival)
        and rival.value is not none
        and rival.value != leader.value
        and rival.period.end <= leader.period.end
    })
    and every source in begun {
      source.value is none
        or (source.value == leader.value and source.period.end <= leader.period.end)
        or (@rival is some(rival) and source.period.end <= rival.period.end)
    }
}

fn Front.admit(edit self, next: Sample<T>) {
  leader = @leader else {
    @leader = next
    return
  }

  if next.period.end > leader.period.end {
    if next.value != leader.value { @rival = leader }
    @leader = next
  } else if next.value != leader.value {
    if @rival is some(rival) and rival.period.end >= next.period.end { return }
    @rival = next
  }
}

// The stretch lies between `start` and `end`, and is what the front says of all of its period.
spec fn Front.explains(self, stretch: Stretch<T>, start: Moment, end: Moment) -> Bool {
  start <= stretch.period.start
    and stretch.period.end <= end
    and stretch == @first_stretch(stretch.period)
}

// Adds the stretches from `start` to `end`, between which no other sample begins.
fn Front.lay_out(self, edit stretches: List<Stretch<T>>, start: Moment, end: Moment) {
  proved require start <= end

  claim every origin: Moment {
    if fills(old stretches, origin, start) { fills(stretches, origin, end) }
  }

  claim every stretch in stretches {
    (old stretches).has(stretch) or @explains(stretch, start, end)
  }

  var now = start
  while now < end {
    invariant start <= now <= end

    stretch = @first_stretch(Period { start: now, end })
    now = stretch.period.end
    stretches.push(stretch)
  }
}

fn Front.first_stretch(self, rest: Period) -> Stretch<T> {
  if @leader is some(leader) and leader.value is some(value) and rest.start < leader.period.end {
    if @rival is some(rival) and rival.value is some(other) and rest.start < rival.period.end {
      first = Witness { value, position: leader.position }
      second = Witness { value: other, position: rival.position }
      return Stretch { period: rest.until(rival.period.end), state: dispute(first, second) }
    }

    return Stretch { period: rest.until(leader.period.end), state: :known(value) }
  }

  Stretch { period: rest, state: :unknown }
}
