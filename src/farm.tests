import ./helpers { hours, trace_of }

pub fn farm_of(traces: [Text]) -> Farm {
  var farm = Farm.new()
  for trace, text in traces {
    for at, line in text.lines() {
      farm.add_line(line, Position { trace, line: at + 1 }) catch _ {}
    }

    farm.end_trace() catch _ {}
  }

  farm
}

test "a field's period covers its own gates and missing readings, and no other field's" {
  trace = trace_of([
    "D a 2026-06-01T05:00 60 1 ? ?",
    "D b 2026-06-01T20:00 60 1",
    "G a 2026-06-01T02:00 inlet o60",
  ])
  farm = farm_of([trace])
  expect farm.fields["a"].period() == hours(2, 8)
  expect farm.fields["b"].period() == hours(20, 21)
}

test "gates that share a name or a field are kept apart" {
  trace = trace_of([
    "G a 2026-06-01T00:00 inlet o60",
    "G b 2026-06-01T00:00 inlet c60",
    "G a 2026-06-01T00:00 Inlet ?60",
    "G a 2026-06-01T01:00 inlet c60",
  ])
  farm = farm_of([trace])
  expect farm.fields["a"].gates["inlet"].map(run => run.position.line) == [1, 4]
  expect farm.fields["b"].gates["inlet"].map(run => run.position.line) == [2]
  expect farm.fields["a"].gates["Inlet"].map(run => run.position.line) == [3]
}

test "a damaged record is counted and adds nothing, not even its good readings" {
  farm = farm_of([trace_of(["D a 2026-06-01T05:00 60 1 2 x"]) + "\n \t\n# a comment"])
  expect farm.fields.is_empty()
  expect farm.damaged_count == 2
}

test "a trace is empty if it has only blank lines, whatever came before it" {
  good = trace_of(["D a 2026-06-01T05:00 60 1"])
  expect farm_of(["", good, " \t\n\n", "damaged\n\n"]).empty_trace_count == 2
  expect farm_of([good, each("", "damaged")]).has_bad_input()
  expect not farm_of([good, "\n{good}\n"]).has_bad_input()
}
