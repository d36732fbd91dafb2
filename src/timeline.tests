import ./helpers { hour, hours }

const position = Position { trace: 0, line: 1 }

fn reading(start: Int, end: Int, value: Int?) -> Sample<Int> {
  Sample { period: hours(start, end), value, position }
}

fn stretch(start: Int, end: Int, state: State<Int>) -> Stretch<Int> {
  Stretch { period: hours(start, end), state }
}

test "a depth isn't carried into a missing reading, or into time with no record" {
  expect build([reading(5, 6, -7), reading(1, 2, -7), reading(2, 3, none)], hours(0, 8)) == [
    stretch(0, 1, :unknown),
    stretch(1, 2, :known(-7)),
    stretch(2, 5, :unknown),
    stretch(5, 6, :known(-7)),
    stretch(6, 8, :unknown),
  ]
}

test "a missing reading doesn't hide a depth from another record" {
  expect build([reading(0, 2, none), reading(0, 2, -7), reading(1, 2, none)], hours(0, 2))
    == [stretch(0, 2, :known(-7))]
}

test "only the time on which records disagree is disputed" {
  expect build([reading(2, 3, 40), reading(0, 6, -7)], hours(0, 6)) == [
    stretch(0, 2, :known(-7)),
    stretch(2, 3, :disputed(Witness { value: -7, position }, Witness { value: 40, position })),
    stretch(3, 6, :known(-7)),
  ]
}

fn on_line(line: Int, source: Sample<Int>) -> Sample<Int> {
  Sample { ..source, position: Position { trace: 0, line } }
}

fn witness(line: Int, value: Int) -> Witness<Int> {
  Witness { value, position: Position { trace: 0, line } }
}

test "a dispute names the records that disagree at that time, and not one that has ended" {
  samples = [
    on_line(1, reading(0, 2, 40)),
    on_line(2, reading(0, 5, -7)),
    on_line(3, reading(1, 4, 40)),
  ]
  expect build(samples, hours(0, 5)) == [
    stretch(0, 1, :disputed(witness(1, 40), witness(2, -7))),
    stretch(1, 4, :disputed(witness(2, -7), witness(3, 40))),
    stretch(4, 5, :known(-7)),
  ]
}

test "a timeline since a time begins there, with what's left of the stretch that spans it" {
  samples = [reading(0, 2, 40), reading(2, 5, -7)]
  expect build_since(samples, hours(0, 7), hour(0)) == build(samples, hours(0, 7))
  expect build_since(samples, hours(0, 7), hour(6)) == [stretch(6, 7, :unknown)]

  start = each(2, 3)
  expect build_since(samples, hours(0, 7), hour(start))
    == [stretch(start, 5, :known(-7)), stretch(5, 7, :unknown)]
}

test "a dispute names the same records, whatever time it's shown from" {
  samples = [
    on_line(1, reading(2, 5, 1)),
    on_line(2, reading(1, 5, 2)),
    on_line(3, reading(0, 5, 3)),
  ]
  expect build_since(samples, hours(0, 5), hour(each(0..5))).last()?.state
    == :disputed(witness(2, 2), witness(3, 3))
}

type StartHour = Int where 0 <= it <= 7
type HourCount = Int where 1 <= it <= 5
type SmallDepth = Int where -1 <= it <= 1

test "each hour is what a search of all the samples finds" (
  drawn: List<(StartHour, HourCount, SmallDepth?)>,
) {
  samples = drawn.map(((start, count, value)) => reading(start, start + count, value))
  stretches = build(samples, hours(0, 12))
  for at in 0..12 {
    slot = hours(at, at + 1)
    values = Set.of(samples.filter(s => s.period.covers(slot)).filter_map(s => s.value))
    found = stretches.filter(s => s.period.covers(slot))
    expect found.size == 1
    match found[0].state {
      :known(value) => expect values.keys() == [value]
      :unknown => expect values.size == 0
      :disputed(_, _) => expect values.size > 1
    }
  }
}
