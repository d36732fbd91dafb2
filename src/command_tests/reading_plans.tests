// Which plans are refused, and which slips in a plan do no harm.
import server/scenarios { CommandResult }
import ../helpers { trace_of }
import ../model
import ./command { files_of, flowering, north_record, run, tillering }

type MarkCount = Int where 0 <= it <= 3
type MarkCounts = List<MarkCount> where 1 <= it.size <= 8
type Pause = Int where 0 <= it <= 3
type StageMinutes = Int where 1 <= it <= 2

// A stage follows its field's last one after a pause. The plan's lines are in order of rank.
data ShortStage { is_west: Bool, pause: Pause, minutes: StageMinutes, rank: u8 }

type ShortStages = List<ShortStage> where it.size <= 10

test "a plan that can't be read stops the report" with scenarios {
  expect run("- --plan x", input: trace_of(["D a 2026-06-01T00:00 60 1"]))
    == CommandResult { exit_code: 2, stderr: "paddy: \"x\": no such file or folder\n" }
}

test "only a plan's first bad line is reported, and there's no report" with scenarios {
  plan = [
    "a late 2026-06-10T00:00 2026-06-20T00:00 0 6h",
    "b early 2026-06-01T00:00 2026-06-15T00:00 -150 2d",
    "",
    "a early 2026-06-01T00:00 2026-06-10T00:01 -150 2d",
    "malformed",
  ]
  expect run("t.trace --plan crop.plan", trace_of(["D a 2026-06-01T00:00 60 5 5", "damaged"]), plan)
    == CommandResult {
      exit_code: 2,
      stderr: "crop.plan:4: bad stage: it overlaps a stage of the same field on an earlier line\n",
    }

  expect run("t.trace --plan crop.plan", "", ["a s 2026-06-01T00:00 2026-06-01T00:00 0 6h"])
    == CommandResult {
      exit_code: 2,
      stderr: "crop.plan:1: bad stage: its END isn't after its START\n",
    }
}

test "a no-break space after a plan's FIELD is refused" with scenarios {
  stderr = "crop.plan:2: bad stage: its FIELD has an invisible character at its start or end\n"
  plan = ["north {tillering}", "north\u{a0} {flowering}"]
  expect run("t.trace --plan crop.plan", trace_of([north_record]), plan)
    == CommandResult { exit_code: 2, stderr }
}

test "joined plans keep their YES, though each has a byte-order mark" with scenarios {
  plan = ["\u{feff}north {tillering}\r", "\u{feff}north {flowering}\r\n"]
  stdout = """
    Field north, 2026-06-01 00:00 to 2026-06-06 00:00
      Water
        2026-06-01 00:00 to 2026-06-03 00:00          2d  flooded      between 20 and 30 mm
        2026-06-03 00:00 to 2026-06-05 00:00          2d  underground  between -60 and -40 mm
        2026-06-05 00:00 to 2026-06-06 00:00          1d  flooded      10 mm
      Stage tillering, 2026-06-01 00:00 to 2026-06-03 00:00
      Drier than -150 mm (below the surface) for over 2d? NO, it was never measured that dry
      Stage flowering, 2026-06-03 00:00 to 2026-06-06 00:00
      Drier than 0 mm (at the surface) for over 6h? YES
        2026-06-03 00:00 to 2026-06-05 00:00          2d  too dry      all measured

    Too dry under the plan?
      north: YES in flowering

    """
  expect run("t.trace --plan crop.plan", trace_of([north_record]), plan) == CommandResult { stdout }
}

// An empty plan is just its mark, so joining can put several on one line, or on a blank one.
test "byte-order marks at the start of a plan's lines change nothing" (
  records: model.Records,
  crops: model.Crops,
  counts: MarkCounts,
  has_bad_line: Bool,
) with scenarios {
  plain = " \r\n\n{model.plan_text(crops)}{if has_bad_line { " malformed" } else { "" }}"
  var marked = List<Text>()
  for at, line in plain.split('\n').list() {
    marked.push("\u{feff}".repeat(counts[at % counts.size]) + line)
  }

  files = files_of(records)
  expected = run("one two --plan crop.plan", plan: [plain], files: files)
  expect (expected.exit_code == 2) == has_bad_line
  expect run("one two --plan crop.plan", plan: [marked.join("\n")], files: files) == expected
}

test "a stage that ends a minute before the next is refused, whatever --since says" with scenarios {
  since = each("", "--since 2026-06-04T00:00", "--since 2027-01-01T00:00")
  stderr = "crop.plan: field a has one minute in no stage, from 2026-06-02 23:59. "
    + "A stage should end when the next starts.\n"
  trace = trace_of(["D a 2026-06-01T00:00 1440 -200 -200 -200 -200", "damaged"])
  plan = [
    "a early 2026-06-01T00:00 2026-06-02T23:59 -150 2d",
    "a late 2026-06-03T00:00 2026-06-05T00:00 -150 2d",
  ]
  expect run("t.trace --plan crop.plan {since}", trace, plan)
    == CommandResult { exit_code: 2, stderr }
}

test "a later line can fill that minute, and two minutes still end a spell" with scenarios {
  trace = trace_of([
    "D a 2026-06-01T00:00 1440 -200 -200 -200 -200",
    "D b 2026-06-01T00:00 1440 -200 -200 -200 -200",
  ])
  plan = [
    "a early 2026-06-01T00:00 2026-06-02T23:59 -150 2d",
    "a late 2026-06-03T00:00 2026-06-05T00:00 -150 2d",
    "a between 2026-06-02T23:59 2026-06-03T00:00 -150 2d",
    "b early 2026-06-01T00:00 2026-06-02T23:58 -150 2d",
    "b late 2026-06-03T00:00 2026-06-05T00:00 -150 2d",
  ]
  stdout = """
    Field a, 2026-06-01 00:00 to 2026-06-05 00:00
      Water
        2026-06-01 00:00 to 2026-06-05 00:00          4d  underground  -200 mm
      Stage early, 2026-06-01 00:00 to 2026-06-02 23:59
      Drier than -150 mm (below the surface) for over 2d? NO, the longest measured spell was 1d 23h 59m
      Stage between, 2026-06-02 23:59 to 2026-06-03 00:00
      Drier than -150 mm (below the surface) for over 2d? NO, the longest measured spell was 2d
      Stage late, 2026-06-03 00:00 to 2026-06-05 00:00
      Drier than -150 mm (below the surface) for over 2d? YES
        2026-06-01 00:00 to 2026-06-05 00:00          4d  too dry      all measured

    Field b, 2026-06-01 00:00 to 2026-06-05 00:00
      Water
        2026-06-01 00:00 to 2026-06-05 00:00          4d  underground  -200 mm
      Stage early, 2026-06-01 00:00 to 2026-06-02 23:58
      Drier than -150 mm (below the surface) for over 2d? NO, the longest measured spell was 1d 23h 58m
      Stage late, 2026-06-03 00:00 to 2026-06-05 00:00
      Drier than -150 mm (below the surface) for over 2d? NO, the longest measured spell was 2d

    Too dry under the plan?
      a: YES in late
      b: NO

    """
  expect run("t.trace --plan crop.plan", trace, plan) == CommandResult { stdout }
}

test "a plan is refused just when it has a stray minute, and the first by name and time is given" (
  stages: ShortStages,
) with scenarios {
  var ends = Map<Text, Int>(), lines = List<(u8, Text)>(), strays = List<(Text, Int)>()
  for stage in stages {
    field = if stage.is_west { "West" } else { "east" }
    if ends.get(field) is some(last) and stage.pause == 1 { strays.push((field, last)) }
    start = (ends.get(field) else 0) + stage.pause
    ends[field] = start + stage.minutes
    times = [start, ends[field]].map(minute => "2026-06-01T00:{minute.zero_pad(2)}")
    lines.push((stage.rank, "{field} s {times.join(" ")} 0 1h"))
  }

  listed = lines.sorted().map(line => line.1).join("\n")
  expect run("t.trace --plan crop.plan", trace_of([north_record]), [listed, "malformed"]).stderr
    .contains(": bad stage: ")

  outcome = run("t.trace --plan crop.plan", trace_of([north_record]), [listed])
  if strays.min() is some((field, minute)) {
    stderr = "crop.plan: field {field} has one minute in no stage, "
      + "from 2026-06-01 00:{minute.zero_pad(2)}. A stage should end when the next starts.\n"
    expect outcome == CommandResult { exit_code: 2, stderr }
  } else {
    expect (outcome.exit_code, outcome.stderr) == (0, "")
  }
}
