import ./dryness { Limit }
import ./helpers { hours }

pub fn plan_of(lines: [Str]) -> Plan {
  var plan = Plan.new()
  for line in lines { plan.add_line(line) }
  plan
}

test "a field's stages come in order of time, and may touch, leave time or share a name" {
  plan = plan_of([
    "a dry 2026-06-01T09:00 2026-06-01T10:00 +5 0",
    "",
    "b other 2026-06-01T00:00 2026-06-01T10:00 0 1h",
    " \t",
    "  a  dry 2026-06-01T00:00 2026-06-01T02:00 -150 1d12h \t",
    "a trổ-bông 2026-06-01T02:00 2026-06-01T05:00 0 1.5h",
  ])
  expect plan.field_names() == ["a", "b"]
  expect plan.stages_of("A").is_empty()
  expect plan.stages_of("a") == [
    Stage { name: "dry", period: hours(0, 2), limit: Limit { depth: -150, max_dry: 36h } },
    Stage { name: "trổ-bông", period: hours(2, 5), limit: Limit { depth: 0, max_dry: 90m } },
    Stage { name: "dry", period: hours(9, 10), limit: Limit { depth: 5, max_dry: 0s } },
  ]
}

type Hour = Int where 0 <= it <= 12
type Length = Int where 1 <= it <= 6

data Planned { is_east: Bool, start: Hour, length: Length }

test "a stage is refused just when it shares an hour with one of its field" (lines: List<Planned>) {
  var plan = Plan.new(), taken = Set<(Bool, Int)>()
  for planned in lines {
    field = if planned.is_east { "east" } else { "west" }
    end = planned.start + planned.length
    line =
      "{field} s 2026-06-01T{planned.start.zero_pad(2)}:00 2026-06-01T{end.zero_pad(2)}:00 0 1h"
    wanted = List.filled_by(planned.length, offset => (planned.is_east, planned.start + offset))
    if wanted.any(each => taken.has(each)) {
      expect plan.add_line(line) fails :overlaps
    } else {
      plan.add_line(line)
      taken.extend(wanted)
      expect plan.stages_of(field).any(stage => stage.period == hours(planned.start, end))
    }

    expect plan.stages_of(field).map(stage => stage.period.start).is_sorted()
  }
}
