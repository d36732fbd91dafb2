// Lays samples out along a period. They may come in any order, and may overlap.
import ./period { Period }
import ./sample { Position, Sample }

pub type State<T> = known(T) | unknown | disputed(Witness<T>, Witness<T>)

// One side of a dispute.
pub data Witness<T> { value: T, position: Position }

pub data Stretch<T> { period: Period, state: State<T> }

pub fn build<T: Equal + Copy + Owned>(samples: [Sample<T>], whole: Period) -> List<Stretch<T>> {
  require samples.all(each => whole.covers(each.period))

  var stretches = List<Stretch<T>>(), front = Front<T> {}, now = whole.start
  for next in samples.sorted_by(each => each.period.start) {
    if next.value is none { continue }
    front.lay_out(edit stretches, now, next.period.start)
    now = next.period.start
    front.admit(next)
  }

  front.lay_out(edit stretches, now, whole.end)
  stretches
}

// Of the samples that have begun, two are enough to tell what follows: it's disputed until the
// rival ends, known until the leader ends, and unknown after that.
type Front<T: Equal + Copy + Owned> {
  leader: Sample<T>? = none,  // the one that ends last
  rival: Sample<T>? = none,   // the one that ends last, of those that disagree with the leader
}

fn Front.admit(edit self, next: Sample<T>) {
  leader = @leader else {
    @leader = next
    return
  }

  if next.period.end > leader.period.end {
    if next.value != leader.value { @rival = leader }
    @leader = next
  } else if next.value != leader.value {
    if @rival is some(rival) and rival.period.end >= next.period.end { return }
    @rival = next
  }
}

// Adds the stretches from `start` to `end`, between which no other sample begins.
fn Front.lay_out(self, edit stretches: List<Stretch<T>>, start: Moment, end: Moment) {
  var now = start
  while now < end {
    stretch = @first_stretch(Period { start: now, end })
    now = stretch.period.end
    stretches.push(stretch)
  }
}

fn Front.first_stretch(self, rest: Period) -> Stretch<T> {
  if @leader is some(leader) and leader.value is some(value) and rest.start < leader.period.end {
    if @rival is some(rival) and rival.value is some(other) and rest.start < rival.period.end {
      first = Witness { value, position: leader.position }
      second = Witness { value: other, position: rival.position }
      return Stretch { period: rest.until(rival.period.end), state: :disputed(first, second) }
    }

    return Stretch { period: rest.until(leader.period.end), state: :known(value) }
  }

  Stretch { period: rest, state: :unknown }
}
