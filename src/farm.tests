import ./helpers { hours, sealed }

fn farm_of(lines: [Text]) -> Farm {
  var farm = Farm.new()
  for at, line in lines {
    farm.add_line(line, Position { trace: 0, line: at + 1 }) catch _ {}
  }

  farm
}

test "a field's period covers its own gates and missing readings, and no other field's" {
  farm = farm_of([
    sealed("D a 2026-06-01T05:00 60 1 ? ?"),
    sealed("D b 2026-06-01T20:00 60 1"),
    sealed("G a 2026-06-01T02:00 inlet o60"),
  ])
  expect farm.fields["a"].period() == hours(2, 8)
  expect farm.fields["b"].period() == hours(20, 21)
}

test "gates that share a name or a field are kept apart" {
  farm = farm_of([
    sealed("G a 2026-06-01T00:00 inlet o60"),
    sealed("G b 2026-06-01T00:00 inlet c60"),
    sealed("G a 2026-06-01T00:00 Inlet ?60"),
    sealed("G a 2026-06-01T01:00 inlet c60"),
  ])
  expect farm.fields["a"].gates["inlet"].map(run => run.position.line) == [1, 4]
  expect farm.fields["b"].gates["inlet"].map(run => run.position.line) == [2]
  expect farm.fields["a"].gates["Inlet"].map(run => run.position.line) == [3]
}

test "a damaged record is counted and adds nothing, not even its good readings" {
  farm = farm_of([sealed("D a 2026-06-01T05:00 60 1 2 x"), "", " \t", "# a comment"])
  expect farm.fields.is_empty()
  expect farm.damaged_count == 2
}
