// The answers under a plan, and their summary.
import server/scenarios { CommandResult }
import ../helpers { trace_of }
import ../model
import ./command { files_of, run }

test "each stage is answered after its field's timelines, even with no records" with scenarios {
  plan = [
    "b late 2026-06-01T02:00 2026-06-01T03:00 0 1h\r",
    "b early 2026-06-01T00:00 2026-06-01T02:00 -150 1h\r",
    "a only 2026-06-01T00:00 2026-06-01T02:00 10 1h",
  ]
  stdout = """
    Field a, no records
      Stage only, 2026-06-01 00:00 to 2026-06-01 02:00
      Drier than 10 mm (above the surface) for over 1h? OPEN
        2026-06-01 00:00 to 2026-06-01 02:00          2h  can't tell   0m measured dry, 2h in gaps

    Field b, 2026-06-01 01:00 to 2026-06-01 04:00
      Water
        2026-06-01 01:00 to 2026-06-01 04:00          3h  underground  between -200 and -5 mm
      Stage early, 2026-06-01 00:00 to 2026-06-01 02:00
      Drier than -150 mm (below the surface) for over 1h? OPEN
        2026-06-01 00:00 to 2026-06-01 02:00          2h  can't tell   1h measured dry, 1h in gaps
      Stage late, 2026-06-01 02:00 to 2026-06-01 03:00
      Drier than 0 mm (at the surface) for over 1h? YES
        2026-06-01 01:00 to 2026-06-01 03:00          2h  too dry      all measured

    Too dry under the plan?
      b: YES in late; OPEN in early
      a: OPEN in only

    """
  expect run("t.trace --plan crop.plan", trace_of(["D b 2026-06-01T01:00 60 -200 -5 -5"]), plan)
    == CommandResult { stdout }
}

test "drying out at flowering is a YES, and the drain for harvest isn't judged" with scenarios {
  trace = trace_of([
    "D east 2026-06-01T00:00 1440 30 -90 -160 40 50 30 20 -160 -200 -250",
    "D west 2026-06-01T00:00 1440 30 -90 -160 40 10 -40 20 -160 -200 -250",
  ])
  plan = [
    "east tillering 2026-06-01T00:00 2026-06-05T00:00 -150 2d",
    "east flowering 2026-06-05T00:00 2026-06-08T00:00 0 6h",
    "west tillering 2026-06-01T00:00 2026-06-05T00:00 -150 2d",
    "west flowering 2026-06-05T00:00 2026-06-08T00:00 0 6h",
  ]
  stdout = """
    Field east, 2026-06-01 00:00 to 2026-06-11 00:00
      Water
        2026-06-01 00:00 to 2026-06-02 00:00          1d  flooded      30 mm
        2026-06-02 00:00 to 2026-06-04 00:00          2d  underground  between -160 and -90 mm
        2026-06-04 00:00 to 2026-06-08 00:00          4d  flooded      between 20 and 50 mm
        2026-06-08 00:00 to 2026-06-11 00:00          3d  underground  between -250 and -160 mm
      Stage tillering, 2026-06-01 00:00 to 2026-06-05 00:00
      Drier than -150 mm (below the surface) for over 2d? NO, the longest measured spell was 1d
      Stage flowering, 2026-06-05 00:00 to 2026-06-08 00:00
      Drier than 0 mm (at the surface) for over 6h? NO, it was never measured that dry

    Field west, 2026-06-01 00:00 to 2026-06-11 00:00
      Water
        2026-06-01 00:00 to 2026-06-02 00:00          1d  flooded      30 mm
        2026-06-02 00:00 to 2026-06-04 00:00          2d  underground  between -160 and -90 mm
        2026-06-04 00:00 to 2026-06-06 00:00          2d  flooded      between 10 and 40 mm
        2026-06-06 00:00 to 2026-06-07 00:00          1d  underground  -40 mm
        2026-06-07 00:00 to 2026-06-08 00:00          1d  flooded      20 mm
        2026-06-08 00:00 to 2026-06-11 00:00          3d  underground  between -250 and -160 mm
      Stage tillering, 2026-06-01 00:00 to 2026-06-05 00:00
      Drier than -150 mm (below the surface) for over 2d? NO, the longest measured spell was 1d
      Stage flowering, 2026-06-05 00:00 to 2026-06-08 00:00
      Drier than 0 mm (at the surface) for over 6h? YES
        2026-06-06 00:00 to 2026-06-07 00:00          1d  too dry      all measured

    Too dry under the plan?
      west: YES in flowering
      east: NO

    """
  expect run("t.trace --plan crop.plan", trace, plan) == CommandResult { stdout }
}

test "a spell carries on only into a stage that touches" with scenarios {
  trace = trace_of([
    "D a 2026-06-01T00:00 60 5 -200 -200 -200 -200 -200 5",
    "D b 2026-06-01T00:00 60 5 -200 -200 -200 -200 -200 5",
  ])
  plan = [
    "b late 2026-06-01T04:00 2026-06-01T07:00 -150 3h",
    "a late 2026-06-01T03:00 2026-06-01T07:00 -150 3h",
    "",
    "b early 2026-06-01T00:00 2026-06-01T03:00 -150 3h",
    "a early 2026-06-01T00:00 2026-06-01T03:00 -150 3h",
  ]
  stdout = """
    Field a, 2026-06-01 00:00 to 2026-06-01 07:00
      Water
        2026-06-01 00:00 to 2026-06-01 01:00          1h  flooded      5 mm
        2026-06-01 01:00 to 2026-06-01 06:00          5h  underground  -200 mm
        2026-06-01 06:00 to 2026-06-01 07:00          1h  flooded      5 mm
      Stage early, 2026-06-01 00:00 to 2026-06-01 03:00
      Drier than -150 mm (below the surface) for over 3h? NO, the longest measured spell was 2h
      Stage late, 2026-06-01 03:00 to 2026-06-01 07:00
      Drier than -150 mm (below the surface) for over 3h? YES
        2026-06-01 01:00 to 2026-06-01 06:00          5h  too dry      all measured

    Field b, 2026-06-01 00:00 to 2026-06-01 07:00
      Water
        2026-06-01 00:00 to 2026-06-01 01:00          1h  flooded      5 mm
        2026-06-01 01:00 to 2026-06-01 06:00          5h  underground  -200 mm
        2026-06-01 06:00 to 2026-06-01 07:00          1h  flooded      5 mm
      Stage early, 2026-06-01 00:00 to 2026-06-01 03:00
      Drier than -150 mm (below the surface) for over 3h? NO, the longest measured spell was 2h
      Stage late, 2026-06-01 04:00 to 2026-06-01 07:00
      Drier than -150 mm (below the surface) for over 3h? NO, the longest measured spell was 2h

    Too dry under the plan?
      a: YES in late
      b: NO

    """
  expect run("t.trace --plan crop.plan", trace, plan) == CommandResult { stdout }
}

test "a spell begins where the water was too dry for the stage that it was in" with scenarios {
  trace =
    trace_of(["D a 2026-06-01T00:00 120 5 -100 -100 5", "D b 2026-06-01T00:00 120 5 -200 -100 5"])
  plan = [
    "a tillering 2026-06-01T00:00 2026-06-01T03:00 -150 2h",
    "a flowering 2026-06-01T03:00 2026-06-01T08:00 0 3h",
    "b tillering 2026-06-01T00:00 2026-06-01T03:00 -150 2h",
    "b flowering 2026-06-01T03:00 2026-06-01T08:00 0 3h",
  ]
  stdout = """
    Field a, 2026-06-01 00:00 to 2026-06-01 08:00
      Water
        2026-06-01 00:00 to 2026-06-01 02:00          2h  flooded      5 mm
        2026-06-01 02:00 to 2026-06-01 06:00          4h  underground  -100 mm
        2026-06-01 06:00 to 2026-06-01 08:00          2h  flooded      5 mm
      Stage tillering, 2026-06-01 00:00 to 2026-06-01 03:00
      Drier than -150 mm (below the surface) for over 2h? NO, it was never measured that dry
      Stage flowering, 2026-06-01 03:00 to 2026-06-01 08:00
      Drier than 0 mm (at the surface) for over 3h? NO, the longest measured spell was 3h

    Field b, 2026-06-01 00:00 to 2026-06-01 08:00
      Water
        2026-06-01 00:00 to 2026-06-01 02:00          2h  flooded      5 mm
        2026-06-01 02:00 to 2026-06-01 06:00          4h  underground  between -200 and -100 mm
        2026-06-01 06:00 to 2026-06-01 08:00          2h  flooded      5 mm
      Stage tillering, 2026-06-01 00:00 to 2026-06-01 03:00
      Drier than -150 mm (below the surface) for over 2h? NO, the longest measured spell was 1h
      Stage flowering, 2026-06-01 03:00 to 2026-06-01 08:00
      Drier than 0 mm (at the surface) for over 3h? YES
        2026-06-01 02:00 to 2026-06-01 06:00          4h  too dry      all measured

    Too dry under the plan?
      b: YES in flowering
      a: NO

    """
  expect run("t.trace --plan crop.plan", trace, plan) == CommandResult { stdout }
}

test "a gap counts toward the next stage's spell, and the records' end leaves no doubt"
    with scenarios {
  trace = trace_of(["D a 2026-06-01T00:00 60 5 ? -200 -200 5 5", "G a 2026-06-01T00:00 inlet c365"])
  plan = [
    "a early 2026-06-01T00:00 2026-06-01T02:00 -150 2h",
    "a middle 2026-06-01T02:00 2026-06-01T05:00 -150 2h",
    "a late 2026-06-01T05:00 2026-06-01T07:00 -150 2h",
  ]
  stdout = """
    Field a, 2026-06-01 00:00 to 2026-06-01 06:05
      Water
        2026-06-01 00:00 to 2026-06-01 01:00          1h  flooded      5 mm
        2026-06-01 01:00 to 2026-06-01 02:00          1h  unknown
        2026-06-01 02:00 to 2026-06-01 04:00          2h  underground  -200 mm
        2026-06-01 04:00 to 2026-06-01 06:00          2h  flooded      5 mm
        2026-06-01 06:00 to 2026-06-01 06:05          5m  unknown
      Gate inlet
        2026-06-01 00:00 to 2026-06-01 06:05       6h 5m  closed
      Stage early, 2026-06-01 00:00 to 2026-06-01 02:00
      Drier than -150 mm (below the surface) for over 2h? NO, it was never measured that dry
      Stage middle, 2026-06-01 02:00 to 2026-06-01 05:00
      Drier than -150 mm (below the surface) for over 2h? OPEN
        2026-06-01 01:00 to 2026-06-01 04:00          3h  can't tell   2h measured dry, 1h in gaps
      Stage late, 2026-06-01 05:00 to 2026-06-01 07:00
      Drier than -150 mm (below the surface) for over 2h? NO, it was never measured that dry

    Too dry under the plan?
      a: OPEN in middle

    """
  expect run("t.trace --plan crop.plan", trace, plan) == CommandResult { stdout }
}

test "a dispute is a gap only in a stage whose limit lies between its depths" with scenarios {
  trace = trace_of(["D a 2026-06-01T00:00 60 5 -20 -20 -20 -20 5", "D a 2026-06-01T01:00 240 -200"])
  plan = [
    "a tillering 2026-06-01T00:00 2026-06-01T03:00 -150 1h",
    "a flowering 2026-06-01T03:00 2026-06-01T06:00 0 1h",
  ]
  stdout = """
    Field a, 2026-06-01 00:00 to 2026-06-01 06:00
      Water
        2026-06-01 00:00 to 2026-06-01 01:00          1h  flooded      5 mm
        2026-06-01 01:00 to 2026-06-01 05:00          4h  disputed     t.trace:1 says -20 mm, but t.trace:2 says -200 mm
        2026-06-01 05:00 to 2026-06-01 06:00          1h  flooded      5 mm
      Stage tillering, 2026-06-01 00:00 to 2026-06-01 03:00
      Drier than -150 mm (below the surface) for over 1h? OPEN
        2026-06-01 01:00 to 2026-06-01 03:00          2h  can't tell   0m measured dry, 2h in gaps
      Stage flowering, 2026-06-01 03:00 to 2026-06-01 06:00
      Drier than 0 mm (at the surface) for over 1h? YES
        2026-06-01 03:00 to 2026-06-01 05:00          2h  too dry      all measured

    Too dry under the plan?
      a: YES in flowering; OPEN in tillering

    """
  expect run("t.trace --plan crop.plan", trace, plan) == CommandResult { stdout }
}

test "a field whose only record is damaged is still judged, and a NO has no warning"
    with scenarios {
  trace = trace_of(["D a 2026-06-01T00:00 60 -200 -200", "D c 2026-06-01T00:00 60 5 5"])
  plan = [
    "b early 2026-06-01T00:00 2026-06-01T02:00 -150 1h",
    "b late 2026-06-01T02:00 2026-06-01T04:00 -150 1h",
    "c early 2026-06-01T00:00 2026-06-01T02:00 -150 1h",
  ]
  stdout = """
    Field a, 2026-06-01 00:00 to 2026-06-01 02:00
      Water
        2026-06-01 00:00 to 2026-06-01 02:00          2h  underground  -200 mm

    Field b, no records
      Stage early, 2026-06-01 00:00 to 2026-06-01 02:00
      Drier than -150 mm (below the surface) for over 1h? OPEN
        2026-06-01 00:00 to 2026-06-01 02:00          2h  can't tell   0m measured dry, 2h in gaps
      Stage late, 2026-06-01 02:00 to 2026-06-01 04:00
      Drier than -150 mm (below the surface) for over 1h? OPEN
        2026-06-01 00:00 to 2026-06-01 04:00          4h  can't tell   0m measured dry, 4h in gaps

    Field c, 2026-06-01 00:00 to 2026-06-01 02:00
      Water
        2026-06-01 00:00 to 2026-06-01 02:00          2h  flooded      5 mm
      Stage early, 2026-06-01 00:00 to 2026-06-01 02:00
      Drier than -150 mm (below the surface) for over 1h? NO, it was never measured that dry

    Too dry under the plan?
      b: OPEN in early, late
      c: NO
      a: not in the plan

    Left out: 1 damaged record, which may be about fields or times not shown here.

    """
  stderr = "t.trace:3: damaged record: its checksum doesn't match\n"
  damaged_line = "D b 2026-06-01T00:00 60 -200 200 *81e0ed13"
  expect run("t.trace --plan crop.plan", trace + damaged_line, plan)
    == CommandResult { exit_code: 1, stdout, stderr }
}

test "the summary is in order of answer and then of name, with stages in order" with scenarios {
  bodies = ["z", "Z", "n", "y", "x"].map(field => "D {field} 2026-06-01T00:00 60 -9 ? -9")
  trace = trace_of(bodies.map(body => body[..]))
  plan = [
    "y b 2026-06-01T02:00 2026-06-01T03:00 0 0m",
    "y a 2026-06-01T01:00 2026-06-01T02:00 0 0m",
    "y c 2026-06-01T00:00 2026-06-01T01:00 0 0m",
    "x twice 2026-06-01T00:00 2026-06-01T01:00 0 0m",
    "x twice 2026-06-01T02:00 2026-06-01T03:00 0 0m",
    "n wet 2026-06-01T00:00 2026-06-01T03:00 -9 1h",
    "o fine 2026-06-01T00:00 2026-06-01T01:00 0 1h",
    "o lost 2026-06-01T01:00 2026-06-01T02:00 0 1h",
    "m short 2026-06-01T00:00 2026-06-01T01:00 0 1h",
  ]
  expect run("t.trace --plan crop.plan", trace, plan).stdout
      .cut_text("\n\nToo dry under the plan?\n").1
    == """
        x: YES in twice, twice
        y: YES in c, b; OPEN in a
        o: OPEN in lost
        m: NO
        n: NO
        Z: not in the plan
        z: not in the plan

      """
}

test "there are said to be no readable records only if there's no field to print" with scenarios {
  expect run("t.trace --plan crop.plan", "", []) == CommandResult {
    exit_code: 1,
    stdout: "There are no readable records.\n",
    stderr: "t.trace: no records\n",
  }

  expect run("t.trace --plan crop.plan", trace_of(["damaged"]), [""]).stdout == """
    There are no readable records.

    Left out: 1 damaged record, which may be about fields or times not shown here.

    """
  expect run("t.trace --plan crop.plan", "", ["a s 2026-06-01T00:00 2026-06-01T01:00 0 1h"]).stdout
    == """
      Field a, no records
        Stage s, 2026-06-01 00:00 to 2026-06-01 01:00
        Drier than 0 mm (at the surface) for over 1h? NO, it was never measured that dry

      Too dry under the plan?
        a: NO

      """
  expect run("t.trace --plan crop.plan", trace_of(["G a 2026-06-01T00:00 inlet o60"]), []).stdout
    .ends_with("1h  open\n\nToo dry under the plan?\n  a: not in the plan\n")
}

test "the command prints the model's report under a plan" (
  records: model.Records,
  crops: model.Crops,
) with scenarios {
  files = files_of(records)
  outcome = run("one two --plan crop.plan", plan: [model.plan_text(crops)], files: files)
  expect model.with_disputes_checked(outcome.stdout, records)
    == model.expected_plan_report(records, crops)
  expect outcome.exit_code == if model.complaints(records).is_empty() { 0 } else { 1 }
}
