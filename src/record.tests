import ./helpers { hours, sealed }

const position = Position { trace: 0, line: 7 }

fn depths_in(line: Str) -> List<Depth?> {
  :depths(samples) = parse(line, position).content else panic("not a depth record")
  samples.map(reading => reading.value)
}

// This checksum was worked out with zlib.
const depth_line = "D north 2026-06-01T06:00 120 12 ? -35 *4534c911"

test "each reading covers one step, and so does a missing one" {
  expect parse(depth_line, position) == Record {
    field: "north",
    content: :depths([
      Sample { period: hours(6, 8), value: 12, position },
      Sample { period: hours(8, 10), value: none, position },
      Sample { period: hours(10, 12), value: -35, position },
    ]),
  }
}

test "a gate's runs follow one another" {
  expect parse(sealed("G ruộng-1 2026-06-01T06:00 inlet o60 ?120 c180"), position) == Record {
    field: "ruộng-1",
    content: :gate("inlet", [
      Sample { period: hours(6, 7), value: :open, position },
      Sample { period: hours(7, 9), value: none, position },
      Sample { period: hours(9, 12), value: :closed, position },
    ]),
  }
}

test "the numbers that other formats use for missing are depths here" {
  depth = each(0, -1, -99, -128, -999, -9999, -32768, 255, 65535, Int.min_value())
  expect depths_in(sealed("D a 2026-06-01T00:00 60 ? {depth}")) == [none, depth]
}

test "a record with a good checksum can still be malformed" {
  cases: List<(Str, Damage)> = [
    ("D a 2026-06-01T00:00 60", :too_short),
    ("", :too_short),
    ("X a 2026-06-01T00:00 60 1", :bad_kind),
    ("D a\u{1b}[2J 2026-06-01T00:00 60 1", :not_text),
    ("D a 2026-06-31T00:00 60 1", :bad_time),
    ("D a 2026-06-01T00:00 0 1", :bad_step),
    ("D a 2026-06-01T00:00 -60 1", :bad_step),
    ("D a 2026-06-01T00:00 60 1 - 2", :bad_reading(2)),
    ("D a 2026-06-01T00:00 60 -?", :bad_reading(1)),
    ("D a 2026-06-01T00:00 60 1.5", :bad_reading(1)),
    ("D a 2026-06-01T00:00 60 -99999999999999999999", :bad_reading(1)),
    ("D a 9999-12-31T22:00 60 1 2 3", :ends_too_late),
    ("G a 2026-06-01T00:00 inlet o5 é5", :bad_run(2)),
    ("G a 2026-06-01T00:00 inlet o0", :bad_run(1)),
    ("G a 2026-06-01T00:00 inlet ?", :bad_run(1)),
    ("G a 2026-06-01T00:00 inlet c9000000000000000000", :ends_too_late),
  ]
  for (body, damage) in cases { expect damage_in(sealed(body)) == damage }
}

test "a record may end in the last minute of the calendar, and no later" {
  expect damage_in(sealed(each("D a 9999-12-31T23:57 1 5 ?", "G a 9999-12-31T23:57 inlet o1 ?1")))
    is none
  expect damage_in(sealed(each("D a 9999-12-31T23:58 1 5 ?", "G a 9999-12-31T23:58 inlet o1 ?1")))
    == :ends_too_late
}

test "a record with a good checksum still has to be UTF-8" {
  expect damage_in(concat(["D ", [0xff], " 2026-06-01T00:00 60 1 *74f76c8b"])) == :not_text
}

fn damage_in(line: [u8]) -> Damage? {
  _ = parse(line, position) catch damage { return damage }
  none
}

test "a record that's cut short anywhere is damaged" {
  for size in 0..depth_line.size { expect damage_in(depth_line[..size]) == :no_checksum }
}

test "a record that loses any byte, such as a minus sign, is damaged" {
  for at in 0..depth_line.size {
    expect damage_in(depth_line[..at] + depth_line[at + 1..]) is not none
  }
}

test "a record is damaged by any change to one byte, except to the case of its checksum" {
  for at, original in depth_line.bytes {
    for byte in 0..=255 {
      is_in_checksum = at >= depth_line.size - 8
      is_harmless = byte == original or (is_in_checksum and u8(byte).lower_ascii() == original)
      changed = concat([depth_line[..at], [u8(byte)], depth_line[at + 1..]])
      expect (damage_in(changed) is none) == is_harmless
    }
  }
}
