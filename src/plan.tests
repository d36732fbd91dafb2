import ./helpers { hours }

pub fn plan_of(lines: [Str]) -> Plan {
  var plan = Plan.new()
  for line in lines { plan.add_line(line) }
  plan
}

test "a field's stages come in order of time, and may touch, leave time or share a name" {
  plan = plan_of([
    "a dry 2026-06-01T09:00 2026-06-01T10:00 +5 0",
    "",
    "b other 2026-06-01T00:00 2026-06-01T10:00 0 1h",
    " \t",
    "  a  dry 2026-06-01T00:00 2026-06-01T02:00 -150 1d12h \t",
    "a trổ-bông 2026-06-01T02:00 2026-06-01T05:00 0 1.5h",
  ])
  expect plan.field_names() == ["a", "b"]
  expect plan.stages_of("A").is_empty()
  expect plan.stages_of("a") == [
    Stage { name: "dry", period: hours(0, 2), limit: Limit { depth: -150, max_dry: 36h } },
    Stage { name: "trổ-bông", period: hours(2, 5), limit: Limit { depth: 0, max_dry: 90m } },
    Stage { name: "dry", period: hours(9, 10), limit: Limit { depth: 5, max_dry: 0s } },
  ]
}

fn fault_in(line: [u8]) -> Fault? {
  var plan = Plan.new()
  plan.add_line(line) catch fault { return fault }
  none
}

test fault_in {
  "a s 2026-06-01T00:00 2026-06-01T00:01 0 1h"  => none
  "a s 0000-01-01T00:00 9999-12-31T23:59 0 30000y" => none
  "a\ts 2026-06-01T00:00 2026-06-02T00:00 0 1h" => :not_text
  [0xff]                                        => :not_text
  "a s 2026-06-01T00:00 2026-06-02T00:00 0"     => :wrong_part_count
  "a s 2026-06-01T00:00 2026-06-02T00:00 0 1d 12h" => :wrong_part_count
  "a s 2026-06-01 2026-06-02T00:00 0 1h"        => :bad_start
  "a s 2026-06-01T00:00 2026-06-31T00:00 0 1h"  => :bad_end
  "a s 2026-06-01T00:00 2026-06-02T00:00 -1.5 1h" => :bad_limit
  "a s 2026-06-01T00:00 2026-06-02T00:00 ? 1h"  => :bad_limit
  "a s 2026-06-01T00:00 2026-06-02T00:00 0 60"  => :bad_max_dry
  "a s 2026-06-01T00:00 2026-06-02T00:00 0 90s" => :bad_max_dry
  "a s 2026-06-01T00:00 2026-06-02T00:00 0 -1h" => :bad_max_dry
  "a s 2026-06-01T00:00 2026-06-02T00:00 0 60.0000001s" => :bad_max_dry
  "a s 2026-06-01T00:00 2026-06-01T00:00 0 1h"  => :ends_too_early
  "a s 2026-06-02T00:00 2026-06-01T00:00 0 1h"  => :ends_too_early
}

// Unicode's spaces, other than those that part a line's words, and three that have no width.
table is_listed_invisible(code: Int) -> Bool {
  0x0b or 0x85 or 0xa0 or 0x1680 => true
  0x2000..=0x200a                => true
  0x2028 or 0x2029 or 0x202f or 0x205f or 0x3000 => true
  0x200b or 0x2060 or 0xfeff     => true
  else                           => false
}

// The line is indented, so that a byte-order mark isn't at its start.
fn fault_in_field(field: Str) -> Fault? {
  fault_in(" {field} s 2026-06-01T00:00 2026-06-02T00:00 0 1h")
}

test "a printable FIELD is refused just when it begins or ends with an invisible character" {
  for code in 0..=0xffff {
    char = Char.of(u32(code)) else continue
    if char is ' ' | '\t' | '\n' | '\u{c}' | '\r' { continue }
    inside: Fault? = if char.is_unsafe_to_print() { :not_text } else { none }
    at_edge: Fault? = if is_listed_invisible(code) { :invisible_edge } else { inside }
    expect fault_in_field("ổ{char}ổ") == inside
    expect fault_in_field("{char}ổ") == at_edge
    expect fault_in_field("ổ{char}") == at_edge
    expect fault_in_field("{char}") == at_edge
  }
}

type Hour = Int where 0 <= it <= 12
type Length = Int where 1 <= it <= 6

data Planned { is_east: Bool, start: Hour, length: Length }

test "a stage is refused just when it shares an hour with one of its field" (lines: List<Planned>) {
  var plan = Plan.new(), taken = Set<(Bool, Int)>()
  for planned in lines {
    field = if planned.is_east { "east" } else { "west" }
    end = planned.start + planned.length
    line =
      "{field} s 2026-06-01T{planned.start.zero_pad(2)}:00 2026-06-01T{end.zero_pad(2)}:00 0 1h"
    wanted = List.filled_by(planned.length, offset => (planned.is_east, planned.start + offset))
    if wanted.any(each => taken.has(each)) {
      expect plan.add_line(line) fails :overlaps
    } else {
      plan.add_line(line)
      taken.extend(wanted)
      expect plan.stages_of(field).any(stage => stage.period == hours(planned.start, end))
    }

    expect plan.stages_of(field).map(stage => stage.period.start).is_sorted()
  }
}
