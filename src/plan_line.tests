import ./plan { Plan }

fn fault_in(line: [u8]) -> Fault? {
  var plan = Plan.new()
  plan.add_line(line) catch fault { return fault }
  none
}

test fault_in {
  "a s 2026-06-01T00:00 2026-06-01T00:01 0 1h"  => none
  "a s 0000-01-01T00:00 9999-12-31T23:59 0 30000y" => none
  "a\ts 2026-06-01T00:00 2026-06-02T00:00 0 1h" => :not_text
  [0xff]                                        => :not_text
  "a s 2026-06-01T00:00 2026-06-02T00:00 0"     => :wrong_part_count
  "a s 2026-06-01T00:00 2026-06-02T00:00 0 1d 12h" => :wrong_part_count
  "a s 2026-06-01 2026-06-02T00:00 0 1h"        => :bad_start
  "a s 2026-06-01T00:00 2026-06-31T00:00 0 1h"  => :bad_end
  "a s 2026-06-01T00:00 2026-06-02T00:00 -1.5 1h" => :bad_limit
  "a s 2026-06-01T00:00 2026-06-02T00:00 ? 1h"  => :bad_limit
  "a s 2026-06-01T00:00 2026-06-02T00:00 0 60"  => :bad_max_dry
  "a s 2026-06-01T00:00 2026-06-02T00:00 0 90s" => :bad_max_dry
  "a s 2026-06-01T00:00 2026-06-02T00:00 0 -1h" => :bad_max_dry
  "a s 2026-06-01T00:00 2026-06-02T00:00 0 60.0000001s" => :bad_max_dry
  "a s 2026-06-01T00:00 2026-06-01T00:00 0 1h"  => :ends_too_early
  "a s 2026-06-02T00:00 2026-06-01T00:00 0 1h"  => :ends_too_early
}

// Unicode's spaces, other than those that part a line's words, and three that have no width.
table is_listed_invisible(code: Int) -> Bool {
  0x0b or 0x85 or 0xa0 or 0x1680 => true
  0x2000..=0x200a                => true
  0x2028 or 0x2029 or 0x202f or 0x205f or 0x3000 => true
  0x200b or 0x2060 or 0xfeff     => true
  else                           => false
}

// The line is indented, so that a byte-order mark isn't at its start.
fn fault_in_field(field: Str) -> Fault? {
  fault_in(" {field} s 2026-06-01T00:00 2026-06-02T00:00 0 1h")
}

test "a printable FIELD is refused just when it begins or ends with an invisible character" {
  for code in 0..=0xffff {
    char = Char.of(u32(code)) else continue
    if char is ' ' | '\t' | '\n' | '\u{c}' | '\r' { continue }
    inside: Fault? = if char.is_unsafe_to_print() { :not_text } else { none }
    at_edge: Fault? = if is_listed_invisible(code) { :invisible_edge } else { inside }
    expect fault_in_field("ổ{char}ổ") == inside
    expect fault_in_field("{char}ổ") == at_edge
    expect fault_in_field("ổ{char}") == at_edge
    expect fault_in_field("{char}") == at_edge
  }
}
