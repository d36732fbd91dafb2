// What --since leaves out, alone, with a limit and with a plan.
import server/scenarios { CommandResult }
import ../helpers { trace_of }
import ./command { run }

test "each timeline begins at --since, with the depths of what's left" with scenarios {
  trace = trace_of([
    "D a 2026-06-01T00:00 120 ? 50 40 30 -10 ?",
    "G a 2026-06-01T00:00 inlet o180 c540",
    "G a 2026-06-01T00:00 outlet c120",
  ])
  stdout = """
    Field a, 2026-06-01 05:00 to 2026-06-01 12:00
      Water
        2026-06-01 05:00 to 2026-06-01 08:00          3h  flooded      between 30 and 40 mm
        2026-06-01 08:00 to 2026-06-01 10:00          2h  underground  -10 mm
        2026-06-01 10:00 to 2026-06-01 12:00          2h  unknown
      Gate inlet
        2026-06-01 05:00 to 2026-06-01 12:00          7h  closed
      Gate outlet
        2026-06-01 05:00 to 2026-06-01 12:00          7h  unknown

    """
  expect run("t.trace --since 2026-06-01T05:00", trace) == CommandResult { stdout }
}

test "an old spell or an old gap no longer counts against a field" with scenarios {
  trace = trace_of([
    "D east 2026-06-01T00:00 1440 30 -160 -200 -220 40 20 -160 30 20 10",
    "D north 2026-06-01T00:00 1440 30 ? ? ? 40 20 10 30 20 10",
    "D west 2026-06-01T00:00 1440 30 -160 -200 -220 40 20 -160 -180 -200 10",
  ])
  stdout = """
    Field east, 2026-06-05 00:00 to 2026-06-11 00:00
      Water
        2026-06-05 00:00 to 2026-06-07 00:00          2d  flooded      between 20 and 40 mm
        2026-06-07 00:00 to 2026-06-08 00:00          1d  underground  -160 mm
        2026-06-08 00:00 to 2026-06-11 00:00          3d  flooded      between 10 and 30 mm
      Drier than -150 mm (below the surface) for over 2d? NO, the longest measured spell was 1d

    Field north, 2026-06-05 00:00 to 2026-06-11 00:00
      Water
        2026-06-05 00:00 to 2026-06-11 00:00          6d  flooded      between 10 and 40 mm
      Drier than -150 mm (below the surface) for over 2d? NO, it was never measured that dry

    Field west, 2026-06-05 00:00 to 2026-06-11 00:00
      Water
        2026-06-05 00:00 to 2026-06-07 00:00          2d  flooded      between 20 and 40 mm
        2026-06-07 00:00 to 2026-06-10 00:00          3d  underground  between -200 and -160 mm
        2026-06-10 00:00 to 2026-06-11 00:00          1d  flooded      10 mm
      Drier than -150 mm (below the surface) for over 2d? YES
        2026-06-07 00:00 to 2026-06-10 00:00          3d  too dry      all measured

    """
  expect run("t.trace --since 2026-06-05T00:00 --limit -150 --max-dry 2d", trace)
    == CommandResult { stdout }
}

test "a field whose records have ended has just a heading, and a later one is whole"
    with scenarios {
  trace = trace_of(["D a 2026-06-01T00:00 60 -200 -200 5", "D b 2026-06-01T05:00 60 5 -200 ? 5"])
  stdout = """
    Field a, no records since 2026-06-01 03:00

    Field b, 2026-06-01 05:00 to 2026-06-01 09:00
      Water
        2026-06-01 05:00 to 2026-06-01 06:00          1h  flooded      5 mm
        2026-06-01 06:00 to 2026-06-01 07:00          1h  underground  -200 mm
        2026-06-01 07:00 to 2026-06-01 08:00          1h  unknown
        2026-06-01 08:00 to 2026-06-01 09:00          1h  flooded      5 mm
      Drier than -150 mm (below the surface) for over 1h? OPEN
        2026-06-01 06:00 to 2026-06-01 08:00          2h  can't tell   1h measured dry, 1h in gaps

    """
  expect run("t.trace --since 2026-06-01T03:00 --limit -150 --max-dry 1h", trace)
    == CommandResult { stdout }
}

test "old damage is still reported, and a NO's warning gives the period shown" with scenarios {
  trace = trace_of(["D a 2026-06-01T02:00 60 5 6 -200 7"])
  damaged_line = "D a 2026-06-01T00:00 60 5 200 *89540e35\n"
  stderr = "t.trace:1: damaged record: its checksum doesn't match\n"
  stdout = """
    Field a, 2026-06-01 03:00 to 2026-06-01 06:00
      Water
        2026-06-01 03:00 to 2026-06-01 04:00          1h  flooded      6 mm
        2026-06-01 04:00 to 2026-06-01 05:00          1h  underground  -200 mm
        2026-06-01 05:00 to 2026-06-01 06:00          1h  flooded      7 mm
      Drier than -150 mm (below the surface) for over 2h? NO, the longest measured spell was 1h
        That covers only 2026-06-01 03:00 to 2026-06-01 06:00. A damaged record may hide a spell outside it.

    Left out: 1 damaged record, which may be about fields or times not shown here.

    """
  expect run("t.trace --since 2026-06-01T03:00 --limit -150 --max-dry 2h", damaged_line + trace)
    == CommandResult { exit_code: 1, stdout, stderr }
}

test "a time before the records leaves the doubt about their beginning" with scenarios {
  trace = trace_of(["D a 2026-06-01T00:00 60 -200 5 5"])
  stdout = """
    Field a, 2026-06-01 00:00 to 2026-06-01 03:00
      Water
        2026-06-01 00:00 to 2026-06-01 01:00          1h  underground  -200 mm
        2026-06-01 01:00 to 2026-06-01 03:00          2h  flooded      5 mm
      Drier than -150 mm (below the surface) for over 2h? OPEN
        2026-06-01 00:00 to 2026-06-01 01:00          1h  can't tell   1h measured dry, no records before it

    """
  expect run("t.trace --since 2026-05-31T00:00 --limit -150 --max-dry 2h", trace)
    == CommandResult { stdout }
}

test "a spell under way at --since counts whole in a NO, a YES and an OPEN" with scenarios {
  trace = trace_of([
    "D east 2026-06-01T00:00 1440 5 5 -200 -200 5",
    "D north 2026-06-01T00:00 1440 5 -200 -200 -200 5",
    "D west 2026-06-01T00:00 1440 5 ? ? -200 5",
  ])
  stdout = """
    Field east, 2026-06-04 12:00 to 2026-06-06 00:00
      Water
        2026-06-04 12:00 to 2026-06-05 00:00         12h  underground  -200 mm
        2026-06-05 00:00 to 2026-06-06 00:00          1d  flooded      5 mm
      Drier than -150 mm (below the surface) for over 2d? NO, the longest measured spell was 2d

    Field north, 2026-06-04 12:00 to 2026-06-06 00:00
      Water
        2026-06-04 12:00 to 2026-06-05 00:00         12h  underground  -200 mm
        2026-06-05 00:00 to 2026-06-06 00:00          1d  flooded      5 mm
      Drier than -150 mm (below the surface) for over 2d? YES
        2026-06-02 00:00 to 2026-06-05 00:00          3d  too dry      all measured

    Field west, 2026-06-04 12:00 to 2026-06-06 00:00
      Water
        2026-06-04 12:00 to 2026-06-05 00:00         12h  underground  -200 mm
        2026-06-05 00:00 to 2026-06-06 00:00          1d  flooded      5 mm
      Drier than -150 mm (below the surface) for over 2d? OPEN
        2026-06-02 00:00 to 2026-06-05 00:00          3d  can't tell   1d measured dry, 2d in gaps

    """
  expect run("t.trace --since 2026-06-04T12:00 --limit -150 --max-dry 2d", trace)
    == CommandResult { stdout }
}

test "a spell that spans --since is told whole, with or without a plan" with scenarios {
  options = each("--limit -150 --max-dry 2d", "--plan crop.plan")
  answer = """
      Drier than -150 mm (below the surface) for over 2d? YES
        2026-06-02 00:00 to 2026-06-05 00:00          3d  too dry      all measured

    """
  trace = trace_of(["D a 2026-06-01T00:00 1440 5 -200 -200 -200 5"])
  plan = ["a tillering 2026-06-01T00:00 2026-06-06T00:00 -150 2d"]
  expect run("t.trace --since 2026-06-03T12:00 {options}", trace, plan).stdout.contains(answer)
}

test "an old stage is left out, and one that's under way begins at --since" with scenarios {
  trace = trace_of([
    "D east 2026-06-01T00:00 1440 -160 -200 -220 40 -10 30 20 30 20 10",
    "D west 2026-06-01T00:00 1440 -160 -200 -220 40 30 30 20 10 -40 10",
  ])
  plan = [
    "east tillering 2026-06-01T00:00 2026-06-05T00:00 -150 2d",
    "east flowering 2026-06-05T00:00 2026-06-11T00:00 0 6h",
    "west tillering 2026-06-01T00:00 2026-06-05T00:00 -150 2d",
    "west flowering 2026-06-05T00:00 2026-06-11T00:00 0 6h",
  ]
  stdout = """
    Field east, 2026-06-07 00:00 to 2026-06-11 00:00
      Water
        2026-06-07 00:00 to 2026-06-11 00:00          4d  flooded      between 10 and 30 mm
      Stage flowering, 2026-06-07 00:00 to 2026-06-11 00:00
      Drier than 0 mm (at the surface) for over 6h? NO, it was never measured that dry

    Field west, 2026-06-07 00:00 to 2026-06-11 00:00
      Water
        2026-06-07 00:00 to 2026-06-09 00:00          2d  flooded      between 10 and 20 mm
        2026-06-09 00:00 to 2026-06-10 00:00          1d  underground  -40 mm
        2026-06-10 00:00 to 2026-06-11 00:00          1d  flooded      10 mm
      Stage flowering, 2026-06-07 00:00 to 2026-06-11 00:00
      Drier than 0 mm (at the surface) for over 6h? YES
        2026-06-09 00:00 to 2026-06-10 00:00          1d  too dry      all measured

    Too dry under the plan?
      west: YES in flowering
      east: NO

    """
  expect run("t.trace --since 2026-06-07T00:00 --plan crop.plan", trace, plan)
    == CommandResult { stdout }
}

test "a spell counts from its beginning in a stage that's left out" with scenarios {
  trace = trace_of(["D a 2026-06-01T00:00 1440 30 -100 -200 -40 10"])
  plan = [
    "a tillering 2026-06-01T00:00 2026-06-04T00:00 -150 2d",
    "a flowering 2026-06-04T00:00 2026-06-06T00:00 0 6h",
  ]
  stdout = """
    Field a, 2026-06-04 22:00 to 2026-06-06 00:00
      Water
        2026-06-04 22:00 to 2026-06-05 00:00          2h  underground  -40 mm
        2026-06-05 00:00 to 2026-06-06 00:00          1d  flooded      10 mm
      Stage flowering, 2026-06-04 22:00 to 2026-06-06 00:00
      Drier than 0 mm (at the surface) for over 6h? YES
        2026-06-03 00:00 to 2026-06-05 00:00          2d  too dry      all measured

    Too dry under the plan?
      a: YES in flowering

    """
  expect run("t.trace --plan crop.plan --since 2026-06-04T22:00", trace, plan)
    == CommandResult { stdout }
}

test "a field with no stages left comes between the NOs and the unplanned" with scenarios {
  trace = trace_of([
    "D a 2026-06-01T00:00 60 5 5",
    "D b 2026-06-01T00:00 60 -200 -200 5 5",
    "D c 2026-06-01T00:00 60 5 5 6 7",
    "D d 2026-06-01T00:00 60 5 5",
  ])
  plan = [
    "b early 2026-06-01T00:00 2026-06-01T02:00 -150 1h",
    "c early 2026-06-01T00:00 2026-06-01T04:00 -150 1h",
    "d early 2026-06-01T00:00 2026-06-01T02:00 -150 1h",
    "d late 2026-06-01T03:00 2026-06-01T05:00 -150 1h",
    "e early 2026-06-01T00:00 2026-06-01T01:00 -150 1h",
  ]
  stdout = """
    Field a, no records since 2026-06-01 02:00

    Field b, 2026-06-01 02:00 to 2026-06-01 04:00
      Water
        2026-06-01 02:00 to 2026-06-01 04:00          2h  flooded      5 mm

    Field c, 2026-06-01 02:00 to 2026-06-01 04:00
      Water
        2026-06-01 02:00 to 2026-06-01 04:00          2h  flooded      between 6 and 7 mm
      Stage early, 2026-06-01 02:00 to 2026-06-01 04:00
      Drier than -150 mm (below the surface) for over 1h? NO, it was never measured that dry

    Field d, no records since 2026-06-01 02:00
      Stage late, 2026-06-01 03:00 to 2026-06-01 05:00
      Drier than -150 mm (below the surface) for over 1h? OPEN
        2026-06-01 03:00 to 2026-06-01 05:00          2h  can't tell   0m measured dry, 2h in gaps

    Field e, no records

    Too dry under the plan?
      d: OPEN in late
      c: NO
      b: no stages left
      e: no stages left
      a: not in the plan

    """
  expect run("t.trace --since 2026-06-01T02:00 --plan crop.plan", trace, plan)
    == CommandResult { stdout }
}

test "a disputed dry reading counts only in its own stage, as that's shown" with scenarios {
  trace = trace_of([
    "D a 2026-06-01T00:00 60 5 5 5 5 5 5 5 5",
    "D a 2026-06-01T01:00 60 -200 ? -150 ? ? -20",
  ])
  plan = [
    "a tillering 2026-06-01T00:00 2026-06-01T05:00 -150 2h",
    "a flowering 2026-06-01T05:00 2026-06-01T08:00 0 2h",
  ]
  stdout = """
    Field a, 2026-06-01 02:00 to 2026-06-01 08:00
      Water
        2026-06-01 02:00 to 2026-06-01 03:00          1h  flooded      5 mm
        2026-06-01 03:00 to 2026-06-01 04:00          1h  disputed     t.trace:1 says 5 mm, but t.trace:2 says -150 mm
        2026-06-01 04:00 to 2026-06-01 06:00          2h  flooded      5 mm
        2026-06-01 06:00 to 2026-06-01 07:00          1h  disputed     t.trace:1 says 5 mm, but t.trace:2 says -20 mm
        2026-06-01 07:00 to 2026-06-01 08:00          1h  flooded      5 mm
      Stage tillering, 2026-06-01 02:00 to 2026-06-01 05:00
      Drier than -150 mm (below the surface) for over 2h? NO, it was never measured that dry
      Stage flowering, 2026-06-01 05:00 to 2026-06-01 08:00
      Drier than 0 mm (at the surface) for over 2h? NO, it was measured that dry only where records disagree

    Too dry under the plan?
      a: NO

    """
  expect run("t.trace --since 2026-06-01T02:00 --plan crop.plan", trace, plan)
    == CommandResult { stdout }
}
