// These tests run the real main on a simulated machine.
import server/scenarios { CommandResult }
import ./helpers { sealed }
import ./model

data File { name: Text, contents: List<u8> }

fn file(name: Str, contents: [u8]) -> File { File { name, contents } }

// Runs the command on a new machine, which has `trace` in t.trace, the lines of `plan` in
// crop.plan, and any other `files`.
fn run(
  arguments: Str,
  trace: [u8]? = none,
  plan: [Str]? = none,
  files: [File] = [],
  input: [u8] = [],
) -> CommandResult {
  var outcome = CommandResult {}
  scenarios.run(main, autostart: false, () => {
    if trace is some(contents) { scenarios.write_file("t.trace", contents) }
    if plan is some(lines) { scenarios.write_file("crop.plan", lines.join("\n")) }
    for other in files { scenarios.write_file(other.name, other.contents) }
    outcome = scenarios.run_command(arguments, input)
  })

  outcome
}

fn trace_of(bodies: [Str]) -> Text { bodies.map(body => "{sealed(body)}\n").join("") }

test "each field has a timeline for its water and for each gate" with scenarios {
  input = trace_of([
    "G south 2026-06-01T00:00 inlet c60",
    "G north 2026-06-01T01:00 inlet c30 c60 o45 ?15 c60",
    "D north 2026-06-01T00:00 60 12 0 -1 -40 ? -9999",
  ])
  stdout = """
    Field north, 2026-06-01 00:00 to 2026-06-01 06:00
      Water
        2026-06-01 00:00 to 2026-06-01 02:00          2h  flooded      between 0 and 12 mm
        2026-06-01 02:00 to 2026-06-01 04:00          2h  underground  between -40 and -1 mm
        2026-06-01 04:00 to 2026-06-01 05:00          1h  unknown
        2026-06-01 05:00 to 2026-06-01 06:00          1h  underground  -9999 mm
      Gate inlet
        2026-06-01 00:00 to 2026-06-01 01:00          1h  unknown
        2026-06-01 01:00 to 2026-06-01 02:30      1h 30m  closed
        2026-06-01 02:30 to 2026-06-01 03:15         45m  open
        2026-06-01 03:15 to 2026-06-01 03:30         15m  unknown
        2026-06-01 03:30 to 2026-06-01 04:30          1h  closed
        2026-06-01 04:30 to 2026-06-01 06:00      1h 30m  unknown

    Field south, 2026-06-01 00:00 to 2026-06-01 01:00
      Water
        2026-06-01 00:00 to 2026-06-01 01:00          1h  unknown
      Gate inlet
        2026-06-01 00:00 to 2026-06-01 01:00          1h  closed

    """
  expect run("-", input: input) == CommandResult { stdout }
}

test "a damaged record is reported by file and line, and leaves a gap" with scenarios {
  lost_sign = sealed("D a 2026-06-01T01:00 60 -20").replace("-20", "20")
  stdout = """
    Field a, 2026-06-01 00:00 to 2026-06-01 03:00
      Water
        2026-06-01 00:00 to 2026-06-01 01:00          1h  underground  -10 mm
        2026-06-01 01:00 to 2026-06-01 02:00          1h  unknown
        2026-06-01 02:00 to 2026-06-01 03:00          1h  underground  -30 mm

    Left out: 2 damaged records, which may be about fields or times not shown here.

    """
  stderr = """
    two:2: damaged record: its checksum doesn't match
    two:3: damaged record: it doesn't end in a checksum, and may have been cut short

    """
  one = trace_of(["D a 2026-06-01T00:00 60 -10"])
  two = concat(["\r\n{lost_sign}\r\n", [0xff, 0, '\n'], sealed("D a 2026-06-01T02:00 60 -30")])
  expect run("one two", files: [file("one", one), file("two", two)])
    == CommandResult { exit_code: 1, stdout, stderr }
}

test "each kind of damage is explained" with scenarios {
  input = trace_of([
    "D a\t2026-06-01T00:00 60 1",
    "D a 2026-06-01T00:00 60",
    "d a 2026-06-01T00:00 60 1",
    "D a 2026-06-01 60 1",
    "D a 2026-06-01T00:00 0 1",
    "D a 2026-06-01T00:00 60 1 ? ERR",
    "G a 2026-06-01T00:00 inlet o5 x5",
    "G a 9999-12-31T23:00 inlet o60",
  ])
  stdout = """
    There are no readable records.

    Left out: 8 damaged records, which may be about fields or times not shown here.

    """
  stderr = """
    -:1: damaged record: it isn't printable UTF-8 text
    -:2: damaged record: it has too few parts
    -:3: damaged record: it doesn't begin with D or G
    -:4: damaged record: its start isn't a time such as 2026-06-01T06:30
    -:5: damaged record: its step isn't a positive number of minutes
    -:6: damaged record: reading 3 is neither a whole number nor ?
    -:7: damaged record: run 2 isn't o, c or ? followed by a positive number of minutes
    -:8: damaged record: it ends after the year 9999

    """
  expect run("-", input: input) == CommandResult { exit_code: 1, stdout, stderr }
}

test "traces that overlap are merged, and a disagreement names both records" with scenarios {
  stdout = """
    Field a, 2026-06-01 00:00 to 2026-06-01 03:00
      Water
        2026-06-01 00:00 to 2026-06-01 02:00          2h  underground  between -2 and -1 mm
        2026-06-01 02:00 to 2026-06-01 03:00          1h  disputed     one:1 says -3 mm, but two:2 says 3 mm
      Gate drain
        2026-06-01 00:00 to 2026-06-01 02:00          2h  closed
        2026-06-01 02:00 to 2026-06-01 03:00          1h  disputed     one:2 says open, but two:1 says closed

    """
  one = trace_of(["D a 2026-06-01T00:00 60 -1 ? -3", "G a 2026-06-01T02:00 drain o60"])
  two = trace_of(["G a 2026-06-01T00:00 drain c180", "D a 2026-06-01T00:00 60 -1 -2 3"])
  files = [file("one", one), file("two", two)]
  expect run("one two", files: files) == CommandResult { stdout }
  expect run("one one", files: files) == run("one", files: files)
}

test "a dispute gets a new row when other records take it over" with scenarios {
  input = trace_of([
    "G a 2026-06-01T00:00 inlet c120",
    "G a 2026-06-01T00:00 inlet o60",
    "G a 2026-06-01T01:00 inlet o60",
  ])
  ending = """
      Gate inlet
        2026-06-01 00:00 to 2026-06-01 01:00          1h  disputed     -:1 says closed, but -:2 says open
        2026-06-01 01:00 to 2026-06-01 02:00          1h  disputed     -:1 says closed, but -:3 says open

    """
  expect run("-", input: input).stdout.ends_with(ending)
}

test "one dispute is one row, even if the records' steps are staggered" with scenarios {
  input = trace_of([
    "D a 2026-06-01T00:00 120 1 1 1",
    "D a 2026-06-01T01:00 120 2 2 2",
    "G a 2026-06-01T00:00 inlet c120 c120 c120",
    "G a 2026-06-01T01:00 inlet o120 o120 o120",
  ])
  stdout = """
    Field a, 2026-06-01 00:00 to 2026-06-01 07:00
      Water
        2026-06-01 00:00 to 2026-06-01 01:00          1h  flooded      1 mm
        2026-06-01 01:00 to 2026-06-01 06:00          5h  disputed     -:1 says 1 mm, but -:2 says 2 mm
        2026-06-01 06:00 to 2026-06-01 07:00          1h  flooded      2 mm
      Gate inlet
        2026-06-01 00:00 to 2026-06-01 01:00          1h  closed
        2026-06-01 01:00 to 2026-06-01 06:00          5h  disputed     -:3 says closed, but -:4 says open
        2026-06-01 06:00 to 2026-06-01 07:00          1h  open

    """
  expect run("-", input: input) == CommandResult { stdout }
}

test "an empty trace says so, and one that can't be read stops the report" with scenarios {
  expect run("-") == CommandResult {
    exit_code: 1,
    stdout: "There are no readable records.\n",
    stderr: "-: no records\n",
  }

  expect run("- x", input: trace_of(["D a 2026-06-01T00:00 60 1"]))
    == CommandResult { exit_code: 2, stderr: "paddy: \"x\": no such file or folder\n" }
  expect run("").exit_code == 2
}

const north_record = "D north 2026-06-01T00:00 1440 30 20 -40 -60 10"

test "an empty trace among others is reported, and the report is unchanged" with scenarios {
  stdout = """
    Field north, 2026-06-01 00:00 to 2026-06-06 00:00
      Water
        2026-06-01 00:00 to 2026-06-03 00:00          2d  flooded      between 20 and 30 mm
        2026-06-03 00:00 to 2026-06-05 00:00          2d  underground  between -60 and -40 mm
        2026-06-05 00:00 to 2026-06-06 00:00          1d  flooded      10 mm

    """
  expect run("t.trace south.trace", trace_of([north_record]), files: [file("south.trace", "")])
    == CommandResult { exit_code: 1, stdout, stderr: "south.trace: no records\n" }
}

test "each trace with only blank lines is reported, wherever it comes" with scenarios {
  blank = each("", "\n", " \t\r\n\n ", "\u{feff}", "\u{feff}\r\n")
  traces = each("blank - t.trace", "blank t.trace -", "t.trace blank -")
  trace = "\n{trace_of([north_record])}\n"
  stdout = run("t.trace", trace).stdout
  expect run(traces, trace, files: [file("blank", blank)], input: blank)
    == CommandResult { exit_code: 1, stdout, stderr: "blank: no records\n-: no records\n" }
}

// Returns what follows the question, for hourly readings and any from a second logger.
fn answer_for(readings: Str, second: Str = "?") -> Text {
  input = trace_of(["D a 2026-06-01T00:00 60 {readings}", "D a 2026-06-01T00:00 60 {second}"])
  outcome = run("- --limit -150 --max-dry 2h", input: input)
  expect outcome.exit_code == 0
  question = "  Drier than -150 mm (below the surface) for over 2h? "
  outcome.stdout.cut_text(question).1 else panic("the question wasn't printed")
}

test "the answer about the limit comes with its reasons" with scenarios {
  expect answer_for("0 -151 -160 -170 0") == """
    YES
        2026-06-01 01:00 to 2026-06-01 04:00          3h  too dry      all measured

    """
  expect answer_for("-151 0 -151 ? -170 0 -151") == """
    OPEN
        2026-06-01 00:00 to 2026-06-01 01:00          1h  can't tell   1h measured dry, no records before it
        2026-06-01 02:00 to 2026-06-01 05:00          3h  can't tell   2h measured dry, 1h in gaps
        2026-06-01 06:00 to 2026-06-01 07:00          1h  can't tell   1h measured dry, no records after it

    """
  expect answer_for("0 -151 ? 0") == "NO, the longest measured spell was 1h\n"
  expect answer_for("0 -150 ? 0") == "NO, it was never measured that dry\n"
}

test "a gap at either end of the records leaves the answer open" with scenarios {
  expect answer_for("? 0 ?") == """
    OPEN
        2026-06-01 00:00 to 2026-06-01 01:00          1h  can't tell   0m measured dry, 1h in gaps, no records before it
        2026-06-01 02:00 to 2026-06-01 03:00          1h  can't tell   0m measured dry, 1h in gaps, no records after it

    """
  expect answer_for("? ?") == """
    OPEN
        2026-06-01 00:00 to 2026-06-01 02:00          2h  can't tell   0m measured dry, 2h in gaps, no records before it, no records after it

    """
}

test "readings that differ still count if they're on the same side of the limit" with scenarios {
  expect answer_for("0 -200 -200 -200 0", second: "0 -201 -201 -201 0") == """
    YES
        2026-06-01 01:00 to 2026-06-01 04:00          3h  too dry      all measured

    """
  expect answer_for("0 -200 0", second: "0 -201 0") == "NO, the longest measured spell was 1h\n"
  expect answer_for("9 9 9", second: "-150 8 8") == "NO, it was never measured that dry\n"
  expect answer_for("0 -151 -151 -151 0", second: "0 -160 -150 -160 0") == """
    OPEN
        2026-06-01 01:00 to 2026-06-01 04:00          3h  can't tell   2h measured dry, 1h in gaps

    """
}

test "a NO doesn't deny a dry reading that's disputed" with scenarios {
  trace = trace_of(["D a 2026-06-01T00:00 60 5 6 5", "D a 2026-06-01T01:00 60 -200"])
  stdout = """
    Field a, 2026-06-01 00:00 to 2026-06-01 03:00
      Water
        2026-06-01 00:00 to 2026-06-01 01:00          1h  flooded      5 mm
        2026-06-01 01:00 to 2026-06-01 02:00          1h  disputed     t.trace:1 says 6 mm, but t.trace:2 says -200 mm
        2026-06-01 02:00 to 2026-06-01 03:00          1h  flooded      5 mm
      Drier than -150 mm (below the surface) for over 2h? NO, it was measured that dry only where records disagree

    """
  expect run("t.trace --limit -150 --max-dry 2h", trace) == CommandResult { stdout }
}

test "a dry reading counts even if the dispute's row doesn't name it" with scenarios {
  input = trace_of([
    "D a 2026-06-01T00:00 60 5 6 5",
    "D a 2026-06-01T01:00 60 7",
    "D a 2026-06-01T01:00 60 -200",
  ])
  printed = run("- --limit -150 --max-dry 2h", input: input).stdout
  expect not printed.contains("-200")
  expect printed.ends_with("NO, it was measured that dry only where records disagree\n")
}

test "a NO warns that a damaged record may lie outside the field's period" with scenarios {
  input = trace_of(["D a 2026-06-01T00:00 60 5"]) + "D a 2026-06-01T01:00 60 -200 -200 -2"
  ending = """
    NO, it was never measured that dry
        That covers only 2026-06-01 00:00 to 2026-06-01 01:00. A damaged record may hide a spell outside it.

    Left out: 1 damaged record, which may be about fields or times not shown here.

    """
  expect run("- --limit -150 --max-dry 1h", input: input).stdout.ends_with(ending)
}

test "a limit with no minus sign is said to be above the surface" with scenarios {
  expect run("- --limit 150 --max-dry 1d12h", input: sealed("D a 2026-06-01T00:00 60 1")).stdout
    .contains("Drier than 150 mm (above the surface) for over 1d 12h?")
}

test "a limit needs a depth, and a time in whole minutes" with scenarios {
  options = each(
    "--limit -150",
    "--max-dry 2d",
    "--limit -1 --max-dry 90s",
    "--limit -1 --max-dry -1h",
    "--limit -1.5 --max-dry 1h",
  )
  outcome = run("- {options}")
  expect (outcome.exit_code, outcome.stdout) == (2, "")
}

test "each stage is answered after its field's timelines, even with no records" with scenarios {
  plan = [
    "b late 2026-06-01T02:00 2026-06-01T03:00 0 1h\r",
    "b early 2026-06-01T00:00 2026-06-01T02:00 -150 1h\r",
    "a only 2026-06-01T00:00 2026-06-01T02:00 10 1h",
  ]
  stdout = """
    Field a, no records
      Stage only, 2026-06-01 00:00 to 2026-06-01 02:00
      Drier than 10 mm (above the surface) for over 1h? OPEN
        2026-06-01 00:00 to 2026-06-01 02:00          2h  can't tell   0m measured dry, 2h in gaps

    Field b, 2026-06-01 01:00 to 2026-06-01 04:00
      Water
        2026-06-01 01:00 to 2026-06-01 04:00          3h  underground  between -200 and -5 mm
      Stage early, 2026-06-01 00:00 to 2026-06-01 02:00
      Drier than -150 mm (below the surface) for over 1h? OPEN
        2026-06-01 00:00 to 2026-06-01 02:00          2h  can't tell   1h measured dry, 1h in gaps
      Stage late, 2026-06-01 02:00 to 2026-06-01 03:00
      Drier than 0 mm (at the surface) for over 1h? YES
        2026-06-01 01:00 to 2026-06-01 03:00          2h  too dry      all measured

    Too dry under the plan?
      b: YES in late; OPEN in early
      a: OPEN in only

    """
  expect run("t.trace --plan crop.plan", trace_of(["D b 2026-06-01T01:00 60 -200 -5 -5"]), plan)
    == CommandResult { stdout }
}

test "drying out at flowering is a YES, and the drain for harvest isn't judged" with scenarios {
  trace = trace_of([
    "D east 2026-06-01T00:00 1440 30 -90 -160 40 50 30 20 -160 -200 -250",
    "D west 2026-06-01T00:00 1440 30 -90 -160 40 10 -40 20 -160 -200 -250",
  ])
  plan = [
    "east tillering 2026-06-01T00:00 2026-06-05T00:00 -150 2d",
    "east flowering 2026-06-05T00:00 2026-06-08T00:00 0 6h",
    "west tillering 2026-06-01T00:00 2026-06-05T00:00 -150 2d",
    "west flowering 2026-06-05T00:00 2026-06-08T00:00 0 6h",
  ]
  stdout = """
    Field east, 2026-06-01 00:00 to 2026-06-11 00:00
      Water
        2026-06-01 00:00 to 2026-06-02 00:00          1d  flooded      30 mm
        2026-06-02 00:00 to 2026-06-04 00:00          2d  underground  between -160 and -90 mm
        2026-06-04 00:00 to 2026-06-08 00:00          4d  flooded      between 20 and 50 mm
        2026-06-08 00:00 to 2026-06-11 00:00          3d  underground  between -250 and -160 mm
      Stage tillering, 2026-06-01 00:00 to 2026-06-05 00:00
      Drier than -150 mm (below the surface) for over 2d? NO, the longest measured spell was 1d
      Stage flowering, 2026-06-05 00:00 to 2026-06-08 00:00
      Drier than 0 mm (at the surface) for over 6h? NO, it was never measured that dry

    Field west, 2026-06-01 00:00 to 2026-06-11 00:00
      Water
        2026-06-01 00:00 to 2026-06-02 00:00          1d  flooded      30 mm
        2026-06-02 00:00 to 2026-06-04 00:00          2d  underground  between -160 and -90 mm
        2026-06-04 00:00 to 2026-06-06 00:00          2d  flooded      between 10 and 40 mm
        2026-06-06 00:00 to 2026-06-07 00:00          1d  underground  -40 mm
        2026-06-07 00:00 to 2026-06-08 00:00          1d  flooded      20 mm
        2026-06-08 00:00 to 2026-06-11 00:00          3d  underground  between -250 and -160 mm
      Stage tillering, 2026-06-01 00:00 to 2026-06-05 00:00
      Drier than -150 mm (below the surface) for over 2d? NO, the longest measured spell was 1d
      Stage flowering, 2026-06-05 00:00 to 2026-06-08 00:00
      Drier than 0 mm (at the surface) for over 6h? YES
        2026-06-06 00:00 to 2026-06-07 00:00          1d  too dry      all measured

    Too dry under the plan?
      west: YES in flowering
      east: NO

    """
  expect run("t.trace --plan crop.plan", trace, plan) == CommandResult { stdout }
}

test "a spell carries on only into a stage that touches" with scenarios {
  trace = trace_of([
    "D a 2026-06-01T00:00 60 5 -200 -200 -200 -200 -200 5",
    "D b 2026-06-01T00:00 60 5 -200 -200 -200 -200 -200 5",
  ])
  plan = [
    "b late 2026-06-01T04:00 2026-06-01T07:00 -150 3h",
    "a late 2026-06-01T03:00 2026-06-01T07:00 -150 3h",
    "",
    "b early 2026-06-01T00:00 2026-06-01T03:00 -150 3h",
    "a early 2026-06-01T00:00 2026-06-01T03:00 -150 3h",
  ]
  stdout = """
    Field a, 2026-06-01 00:00 to 2026-06-01 07:00
      Water
        2026-06-01 00:00 to 2026-06-01 01:00          1h  flooded      5 mm
        2026-06-01 01:00 to 2026-06-01 06:00          5h  underground  -200 mm
        2026-06-01 06:00 to 2026-06-01 07:00          1h  flooded      5 mm
      Stage early, 2026-06-01 00:00 to 2026-06-01 03:00
      Drier than -150 mm (below the surface) for over 3h? NO, the longest measured spell was 2h
      Stage late, 2026-06-01 03:00 to 2026-06-01 07:00
      Drier than -150 mm (below the surface) for over 3h? YES
        2026-06-01 01:00 to 2026-06-01 06:00          5h  too dry      all measured

    Field b, 2026-06-01 00:00 to 2026-06-01 07:00
      Water
        2026-06-01 00:00 to 2026-06-01 01:00          1h  flooded      5 mm
        2026-06-01 01:00 to 2026-06-01 06:00          5h  underground  -200 mm
        2026-06-01 06:00 to 2026-06-01 07:00          1h  flooded      5 mm
      Stage early, 2026-06-01 00:00 to 2026-06-01 03:00
      Drier than -150 mm (below the surface) for over 3h? NO, the longest measured spell was 2h
      Stage late, 2026-06-01 04:00 to 2026-06-01 07:00
      Drier than -150 mm (below the surface) for over 3h? NO, the longest measured spell was 2h

    Too dry under the plan?
      a: YES in late
      b: NO

    """
  expect run("t.trace --plan crop.plan", trace, plan) == CommandResult { stdout }
}

test "a spell begins where the water was too dry for the stage that it was in" with scenarios {
  trace =
    trace_of(["D a 2026-06-01T00:00 120 5 -100 -100 5", "D b 2026-06-01T00:00 120 5 -200 -100 5"])
  plan = [
    "a tillering 2026-06-01T00:00 2026-06-01T03:00 -150 2h",
    "a flowering 2026-06-01T03:00 2026-06-01T08:00 0 3h",
    "b tillering 2026-06-01T00:00 2026-06-01T03:00 -150 2h",
    "b flowering 2026-06-01T03:00 2026-06-01T08:00 0 3h",
  ]
  stdout = """
    Field a, 2026-06-01 00:00 to 2026-06-01 08:00
      Water
        2026-06-01 00:00 to 2026-06-01 02:00          2h  flooded      5 mm
        2026-06-01 02:00 to 2026-06-01 06:00          4h  underground  -100 mm
        2026-06-01 06:00 to 2026-06-01 08:00          2h  flooded      5 mm
      Stage tillering, 2026-06-01 00:00 to 2026-06-01 03:00
      Drier than -150 mm (below the surface) for over 2h? NO, it was never measured that dry
      Stage flowering, 2026-06-01 03:00 to 2026-06-01 08:00
      Drier than 0 mm (at the surface) for over 3h? NO, the longest measured spell was 3h

    Field b, 2026-06-01 00:00 to 2026-06-01 08:00
      Water
        2026-06-01 00:00 to 2026-06-01 02:00          2h  flooded      5 mm
        2026-06-01 02:00 to 2026-06-01 06:00          4h  underground  between -200 and -100 mm
        2026-06-01 06:00 to 2026-06-01 08:00          2h  flooded      5 mm
      Stage tillering, 2026-06-01 00:00 to 2026-06-01 03:00
      Drier than -150 mm (below the surface) for over 2h? NO, the longest measured spell was 1h
      Stage flowering, 2026-06-01 03:00 to 2026-06-01 08:00
      Drier than 0 mm (at the surface) for over 3h? YES
        2026-06-01 02:00 to 2026-06-01 06:00          4h  too dry      all measured

    Too dry under the plan?
      b: YES in flowering
      a: NO

    """
  expect run("t.trace --plan crop.plan", trace, plan) == CommandResult { stdout }
}

test "a gap counts toward the next stage's spell, and the records' end leaves no doubt"
    with scenarios {
  trace = trace_of(["D a 2026-06-01T00:00 60 5 ? -200 -200 5 5", "G a 2026-06-01T00:00 inlet c365"])
  plan = [
    "a early 2026-06-01T00:00 2026-06-01T02:00 -150 2h",
    "a middle 2026-06-01T02:00 2026-06-01T05:00 -150 2h",
    "a late 2026-06-01T05:00 2026-06-01T07:00 -150 2h",
  ]
  stdout = """
    Field a, 2026-06-01 00:00 to 2026-06-01 06:05
      Water
        2026-06-01 00:00 to 2026-06-01 01:00          1h  flooded      5 mm
        2026-06-01 01:00 to 2026-06-01 02:00          1h  unknown
        2026-06-01 02:00 to 2026-06-01 04:00          2h  underground  -200 mm
        2026-06-01 04:00 to 2026-06-01 06:00          2h  flooded      5 mm
        2026-06-01 06:00 to 2026-06-01 06:05          5m  unknown
      Gate inlet
        2026-06-01 00:00 to 2026-06-01 06:05       6h 5m  closed
      Stage early, 2026-06-01 00:00 to 2026-06-01 02:00
      Drier than -150 mm (below the surface) for over 2h? NO, it was never measured that dry
      Stage middle, 2026-06-01 02:00 to 2026-06-01 05:00
      Drier than -150 mm (below the surface) for over 2h? OPEN
        2026-06-01 01:00 to 2026-06-01 04:00          3h  can't tell   2h measured dry, 1h in gaps
      Stage late, 2026-06-01 05:00 to 2026-06-01 07:00
      Drier than -150 mm (below the surface) for over 2h? NO, it was never measured that dry

    Too dry under the plan?
      a: OPEN in middle

    """
  expect run("t.trace --plan crop.plan", trace, plan) == CommandResult { stdout }
}

test "a dispute is a gap only in a stage whose limit lies between its depths" with scenarios {
  trace = trace_of(["D a 2026-06-01T00:00 60 5 -20 -20 -20 -20 5", "D a 2026-06-01T01:00 240 -200"])
  plan = [
    "a tillering 2026-06-01T00:00 2026-06-01T03:00 -150 1h",
    "a flowering 2026-06-01T03:00 2026-06-01T06:00 0 1h",
  ]
  stdout = """
    Field a, 2026-06-01 00:00 to 2026-06-01 06:00
      Water
        2026-06-01 00:00 to 2026-06-01 01:00          1h  flooded      5 mm
        2026-06-01 01:00 to 2026-06-01 05:00          4h  disputed     t.trace:1 says -20 mm, but t.trace:2 says -200 mm
        2026-06-01 05:00 to 2026-06-01 06:00          1h  flooded      5 mm
      Stage tillering, 2026-06-01 00:00 to 2026-06-01 03:00
      Drier than -150 mm (below the surface) for over 1h? OPEN
        2026-06-01 01:00 to 2026-06-01 03:00          2h  can't tell   0m measured dry, 2h in gaps
      Stage flowering, 2026-06-01 03:00 to 2026-06-01 06:00
      Drier than 0 mm (at the surface) for over 1h? YES
        2026-06-01 03:00 to 2026-06-01 05:00          2h  too dry      all measured

    Too dry under the plan?
      a: YES in flowering; OPEN in tillering

    """
  expect run("t.trace --plan crop.plan", trace, plan) == CommandResult { stdout }
}

test "a field whose only record is damaged is still judged, and a NO has no warning"
    with scenarios {
  trace = trace_of(["D a 2026-06-01T00:00 60 -200 -200", "D c 2026-06-01T00:00 60 5 5"])
  plan = [
    "b early 2026-06-01T00:00 2026-06-01T02:00 -150 1h",
    "b late 2026-06-01T02:00 2026-06-01T04:00 -150 1h",
    "c early 2026-06-01T00:00 2026-06-01T02:00 -150 1h",
  ]
  stdout = """
    Field a, 2026-06-01 00:00 to 2026-06-01 02:00
      Water
        2026-06-01 00:00 to 2026-06-01 02:00          2h  underground  -200 mm

    Field b, no records
      Stage early, 2026-06-01 00:00 to 2026-06-01 02:00
      Drier than -150 mm (below the surface) for over 1h? OPEN
        2026-06-01 00:00 to 2026-06-01 02:00          2h  can't tell   0m measured dry, 2h in gaps
      Stage late, 2026-06-01 02:00 to 2026-06-01 04:00
      Drier than -150 mm (below the surface) for over 1h? OPEN
        2026-06-01 00:00 to 2026-06-01 04:00          4h  can't tell   0m measured dry, 4h in gaps

    Field c, 2026-06-01 00:00 to 2026-06-01 02:00
      Water
        2026-06-01 00:00 to 2026-06-01 02:00          2h  flooded      5 mm
      Stage early, 2026-06-01 00:00 to 2026-06-01 02:00
      Drier than -150 mm (below the surface) for over 1h? NO, it was never measured that dry

    Too dry under the plan?
      b: OPEN in early, late
      c: NO
      a: not in the plan

    Left out: 1 damaged record, which may be about fields or times not shown here.

    """
  stderr = "t.trace:3: damaged record: its checksum doesn't match\n"
  damaged_line = "D b 2026-06-01T00:00 60 -200 200 *81e0ed13"
  expect run("t.trace --plan crop.plan", trace + damaged_line, plan)
    == CommandResult { exit_code: 1, stdout, stderr }
}

test "the summary is in order of answer and then of name, with stages in order" with scenarios {
  bodies = ["z", "Z", "n", "y", "x"].map(field => "D {field} 2026-06-01T00:00 60 -9 ? -9")
  trace = trace_of(bodies.map(body => body[..]))
  plan = [
    "y b 2026-06-01T02:00 2026-06-01T03:00 0 0m",
    "y a 2026-06-01T01:00 2026-06-01T02:00 0 0m",
    "y c 2026-06-01T00:00 2026-06-01T01:00 0 0m",
    "x twice 2026-06-01T00:00 2026-06-01T01:00 0 0m",
    "x twice 2026-06-01T02:00 2026-06-01T03:00 0 0m",
    "n wet 2026-06-01T00:00 2026-06-01T03:00 -9 1h",
    "o fine 2026-06-01T00:00 2026-06-01T01:00 0 1h",
    "o lost 2026-06-01T01:00 2026-06-01T02:00 0 1h",
    "m short 2026-06-01T00:00 2026-06-01T01:00 0 1h",
  ]
  expect run("t.trace --plan crop.plan", trace, plan).stdout
      .cut_text("\n\nToo dry under the plan?\n").1
    == """
        x: YES in twice, twice
        y: YES in c, b; OPEN in a
        o: OPEN in lost
        m: NO
        n: NO
        Z: not in the plan
        z: not in the plan

      """
}

test "there are said to be no readable records only if there's no field to print" with scenarios {
  expect run("t.trace --plan crop.plan", "", []) == CommandResult {
    exit_code: 1,
    stdout: "There are no readable records.\n",
    stderr: "t.trace: no records\n",
  }

  expect run("t.trace --plan crop.plan", trace_of(["damaged"]), [""]).stdout == """
    There are no readable records.

    Left out: 1 damaged record, which may be about fields or times not shown here.

    """
  expect run("t.trace --plan crop.plan", "", ["a s 2026-06-01T00:00 2026-06-01T01:00 0 1h"]).stdout
    == """
      Field a, no records
        Stage s, 2026-06-01 00:00 to 2026-06-01 01:00
        Drier than 0 mm (at the surface) for over 1h? NO, it was never measured that dry

      Too dry under the plan?
        a: NO

      """
  expect run("t.trace --plan crop.plan", trace_of(["G a 2026-06-01T00:00 inlet o60"]), []).stdout
    .ends_with("1h  open\n\nToo dry under the plan?\n  a: not in the plan\n")
}

test "only a plan's first bad line is reported, and there's no report" with scenarios {
  plan = [
    "a late 2026-06-10T00:00 2026-06-20T00:00 0 6h",
    "b early 2026-06-01T00:00 2026-06-15T00:00 -150 2d",
    "",
    "a early 2026-06-01T00:00 2026-06-10T00:01 -150 2d",
    "malformed",
  ]
  expect run("t.trace --plan crop.plan", trace_of(["D a 2026-06-01T00:00 60 5 5", "damaged"]), plan)
    == CommandResult {
      exit_code: 2,
      stderr: "crop.plan:4: bad stage: it overlaps a stage of the same field on an earlier line\n",
    }

  expect run("t.trace --plan crop.plan", "", ["a s 2026-06-01T00:00 2026-06-01T00:00 0 6h"])
    == CommandResult {
      exit_code: 2,
      stderr: "crop.plan:1: bad stage: its END isn't after its START\n",
    }
}

const tillering = "tillering 2026-06-01T00:00 2026-06-03T00:00 -150 2d"
const flowering = "flowering 2026-06-03T00:00 2026-06-06T00:00 0 6h"

test "joined plans keep their YES, though each has a byte-order mark" with scenarios {
  plan = ["\u{feff}north {tillering}\r", "\u{feff}north {flowering}\r\n"]
  stdout = """
    Field north, 2026-06-01 00:00 to 2026-06-06 00:00
      Water
        2026-06-01 00:00 to 2026-06-03 00:00          2d  flooded      between 20 and 30 mm
        2026-06-03 00:00 to 2026-06-05 00:00          2d  underground  between -60 and -40 mm
        2026-06-05 00:00 to 2026-06-06 00:00          1d  flooded      10 mm
      Stage tillering, 2026-06-01 00:00 to 2026-06-03 00:00
      Drier than -150 mm (below the surface) for over 2d? NO, it was never measured that dry
      Stage flowering, 2026-06-03 00:00 to 2026-06-06 00:00
      Drier than 0 mm (at the surface) for over 6h? YES
        2026-06-03 00:00 to 2026-06-05 00:00          2d  too dry      all measured

    Too dry under the plan?
      north: YES in flowering

    """
  expect run("t.trace --plan crop.plan", trace_of([north_record]), plan) == CommandResult { stdout }
}

test "a no-break space after a plan's FIELD is refused" with scenarios {
  stderr = "crop.plan:2: bad stage: its FIELD has an invisible character at its start or end\n"
  expect run("t.trace --plan crop.plan", trace_of([north_record]), [
    "north {tillering}",
    "north\u{a0} {flowering}",
  ]) == CommandResult { exit_code: 2, stderr }
}

test "a stage that ends a minute before the next is refused, whatever --since says" with scenarios {
  since = each("", "--since 2026-06-04T00:00", "--since 2027-01-01T00:00")
  stderr = "crop.plan: field a has one minute in no stage, from 2026-06-02 23:59. "
    + "A stage should end when the next starts.\n"
  trace = trace_of(["D a 2026-06-01T00:00 1440 -200 -200 -200 -200", "damaged"])
  plan = [
    "a early 2026-06-01T00:00 2026-06-02T23:59 -150 2d",
    "a late 2026-06-03T00:00 2026-06-05T00:00 -150 2d",
  ]
  expect run("t.trace --plan crop.plan {since}", trace, plan)
    == CommandResult { exit_code: 2, stderr }
}

test "a later line can fill that minute, and two minutes still end a spell" with scenarios {
  trace = trace_of([
    "D a 2026-06-01T00:00 1440 -200 -200 -200 -200",
    "D b 2026-06-01T00:00 1440 -200 -200 -200 -200",
  ])
  plan = [
    "a early 2026-06-01T00:00 2026-06-02T23:59 -150 2d",
    "a late 2026-06-03T00:00 2026-06-05T00:00 -150 2d",
    "a between 2026-06-02T23:59 2026-06-03T00:00 -150 2d",
    "b early 2026-06-01T00:00 2026-06-02T23:58 -150 2d",
    "b late 2026-06-03T00:00 2026-06-05T00:00 -150 2d",
  ]
  stdout = """
    Field a, 2026-06-01 00:00 to 2026-06-05 00:00
      Water
        2026-06-01 00:00 to 2026-06-05 00:00          4d  underground  -200 mm
      Stage early, 2026-06-01 00:00 to 2026-06-02 23:59
      Drier than -150 mm (below the surface) for over 2d? NO, the longest measured spell was 1d 23h 59m
      Stage between, 2026-06-02 23:59 to 2026-06-03 00:00
      Drier than -150 mm (below the surface) for over 2d? NO, the longest measured spell was 2d
      Stage late, 2026-06-03 00:00 to 2026-06-05 00:00
      Drier than -150 mm (below the surface) for over 2d? YES
        2026-06-01 00:00 to 2026-06-05 00:00          4d  too dry      all measured

    Field b, 2026-06-01 00:00 to 2026-06-05 00:00
      Water
        2026-06-01 00:00 to 2026-06-05 00:00          4d  underground  -200 mm
      Stage early, 2026-06-01 00:00 to 2026-06-02 23:58
      Drier than -150 mm (below the surface) for over 2d? NO, the longest measured spell was 1d 23h 58m
      Stage late, 2026-06-03 00:00 to 2026-06-05 00:00
      Drier than -150 mm (below the surface) for over 2d? NO, the longest measured spell was 2d

    Too dry under the plan?
      a: YES in late
      b: NO

    """
  expect run("t.trace --plan crop.plan", trace, plan) == CommandResult { stdout }
}

test "a plan that can't be read stops the report" with scenarios {
  expect run("- --plan x", input: trace_of(["D a 2026-06-01T00:00 60 1"]))
    == CommandResult { exit_code: 2, stderr: "paddy: \"x\": no such file or folder\n" }
}

test "a plan can't be given with a limit, or with half of one" with scenarios {
  options = each("--limit -150 --max-dry 2d", "--limit -150", "--max-dry 2d")
  stderr = "paddy: --plan can't be given with --limit or --max-dry (see --help)\n"
  plan = ["a early 2026-06-01T00:00 2026-06-10T00:00 -150 2d\n"]
  expect run("- --plan crop.plan {options}", plan: plan) == CommandResult { exit_code: 2, stderr }
}

test "an option that's given twice is refused by name, even with the same value" with scenarios {
  (name, options) = each(
    ("--plan", "--plan b.plan --plan a.plan"),
    ("--plan", "--plan a.plan --plan=a.plan"),
    ("--limit", "--limit -150 --max-dry 2d --limit -150"),
    ("--max-dry", "--max-dry=2d --limit -150 --max-dry 2d"),
    ("--since", "--since 2026-06-02T00:00 --since 2026-06-02T00:00"),
  )
  stderr = "paddy: {name} was given twice (see --help)\n"
  (a, b) = ("north {tillering}\n", "north {flowering}\n")
  expect run("t.trace {options}", trace_of([north_record]), files: [
    file("a.plan", a),
    file("b.plan", b),
  ]) == CommandResult { exit_code: 2, stderr }
}

test "each timeline begins at --since, with the depths of what's left" with scenarios {
  trace = trace_of([
    "D a 2026-06-01T00:00 120 ? 50 40 30 -10 ?",
    "G a 2026-06-01T00:00 inlet o180 c540",
    "G a 2026-06-01T00:00 outlet c120",
  ])
  stdout = """
    Field a, 2026-06-01 05:00 to 2026-06-01 12:00
      Water
        2026-06-01 05:00 to 2026-06-01 08:00          3h  flooded      between 30 and 40 mm
        2026-06-01 08:00 to 2026-06-01 10:00          2h  underground  -10 mm
        2026-06-01 10:00 to 2026-06-01 12:00          2h  unknown
      Gate inlet
        2026-06-01 05:00 to 2026-06-01 12:00          7h  closed
      Gate outlet
        2026-06-01 05:00 to 2026-06-01 12:00          7h  unknown

    """
  expect run("t.trace --since 2026-06-01T05:00", trace) == CommandResult { stdout }
}

test "an old spell or an old gap no longer counts against a field" with scenarios {
  trace = trace_of([
    "D east 2026-06-01T00:00 1440 30 -160 -200 -220 40 20 -160 30 20 10",
    "D north 2026-06-01T00:00 1440 30 ? ? ? 40 20 10 30 20 10",
    "D west 2026-06-01T00:00 1440 30 -160 -200 -220 40 20 -160 -180 -200 10",
  ])
  stdout = """
    Field east, 2026-06-05 00:00 to 2026-06-11 00:00
      Water
        2026-06-05 00:00 to 2026-06-07 00:00          2d  flooded      between 20 and 40 mm
        2026-06-07 00:00 to 2026-06-08 00:00          1d  underground  -160 mm
        2026-06-08 00:00 to 2026-06-11 00:00          3d  flooded      between 10 and 30 mm
      Drier than -150 mm (below the surface) for over 2d? NO, the longest measured spell was 1d

    Field north, 2026-06-05 00:00 to 2026-06-11 00:00
      Water
        2026-06-05 00:00 to 2026-06-11 00:00          6d  flooded      between 10 and 40 mm
      Drier than -150 mm (below the surface) for over 2d? NO, it was never measured that dry

    Field west, 2026-06-05 00:00 to 2026-06-11 00:00
      Water
        2026-06-05 00:00 to 2026-06-07 00:00          2d  flooded      between 20 and 40 mm
        2026-06-07 00:00 to 2026-06-10 00:00          3d  underground  between -200 and -160 mm
        2026-06-10 00:00 to 2026-06-11 00:00          1d  flooded      10 mm
      Drier than -150 mm (below the surface) for over 2d? YES
        2026-06-07 00:00 to 2026-06-10 00:00          3d  too dry      all measured

    """
  expect run("t.trace --since 2026-06-05T00:00 --limit -150 --max-dry 2d", trace)
    == CommandResult { stdout }
}

test "a field whose records have ended has just a heading, and a later one is whole"
    with scenarios {
  trace = trace_of(["D a 2026-06-01T00:00 60 -200 -200 5", "D b 2026-06-01T05:00 60 5 -200 ? 5"])
  stdout = """
    Field a, no records since 2026-06-01 03:00

    Field b, 2026-06-01 05:00 to 2026-06-01 09:00
      Water
        2026-06-01 05:00 to 2026-06-01 06:00          1h  flooded      5 mm
        2026-06-01 06:00 to 2026-06-01 07:00          1h  underground  -200 mm
        2026-06-01 07:00 to 2026-06-01 08:00          1h  unknown
        2026-06-01 08:00 to 2026-06-01 09:00          1h  flooded      5 mm
      Drier than -150 mm (below the surface) for over 1h? OPEN
        2026-06-01 06:00 to 2026-06-01 08:00          2h  can't tell   1h measured dry, 1h in gaps

    """
  expect run("t.trace --since 2026-06-01T03:00 --limit -150 --max-dry 1h", trace)
    == CommandResult { stdout }
}

test "an old stage is left out, and one that's under way begins at --since" with scenarios {
  trace = trace_of([
    "D east 2026-06-01T00:00 1440 -160 -200 -220 40 -10 30 20 30 20 10",
    "D west 2026-06-01T00:00 1440 -160 -200 -220 40 30 30 20 10 -40 10",
  ])
  plan = [
    "east tillering 2026-06-01T00:00 2026-06-05T00:00 -150 2d",
    "east flowering 2026-06-05T00:00 2026-06-11T00:00 0 6h",
    "west tillering 2026-06-01T00:00 2026-06-05T00:00 -150 2d",
    "west flowering 2026-06-05T00:00 2026-06-11T00:00 0 6h",
  ]
  stdout = """
    Field east, 2026-06-07 00:00 to 2026-06-11 00:00
      Water
        2026-06-07 00:00 to 2026-06-11 00:00          4d  flooded      between 10 and 30 mm
      Stage flowering, 2026-06-07 00:00 to 2026-06-11 00:00
      Drier than 0 mm (at the surface) for over 6h? NO, it was never measured that dry

    Field west, 2026-06-07 00:00 to 2026-06-11 00:00
      Water
        2026-06-07 00:00 to 2026-06-09 00:00          2d  flooded      between 10 and 20 mm
        2026-06-09 00:00 to 2026-06-10 00:00          1d  underground  -40 mm
        2026-06-10 00:00 to 2026-06-11 00:00          1d  flooded      10 mm
      Stage flowering, 2026-06-07 00:00 to 2026-06-11 00:00
      Drier than 0 mm (at the surface) for over 6h? YES
        2026-06-09 00:00 to 2026-06-10 00:00          1d  too dry      all measured

    Too dry under the plan?
      west: YES in flowering
      east: NO

    """
  expect run("t.trace --since 2026-06-07T00:00 --plan crop.plan", trace, plan)
    == CommandResult { stdout }
}

test "a field with no stages left comes between the NOs and the unplanned" with scenarios {
  trace = trace_of([
    "D a 2026-06-01T00:00 60 5 5",
    "D b 2026-06-01T00:00 60 -200 -200 5 5",
    "D c 2026-06-01T00:00 60 5 5 6 7",
    "D d 2026-06-01T00:00 60 5 5",
  ])
  plan = [
    "b early 2026-06-01T00:00 2026-06-01T02:00 -150 1h",
    "c early 2026-06-01T00:00 2026-06-01T04:00 -150 1h",
    "d early 2026-06-01T00:00 2026-06-01T02:00 -150 1h",
    "d late 2026-06-01T03:00 2026-06-01T05:00 -150 1h",
    "e early 2026-06-01T00:00 2026-06-01T01:00 -150 1h",
  ]
  stdout = """
    Field a, no records since 2026-06-01 02:00

    Field b, 2026-06-01 02:00 to 2026-06-01 04:00
      Water
        2026-06-01 02:00 to 2026-06-01 04:00          2h  flooded      5 mm

    Field c, 2026-06-01 02:00 to 2026-06-01 04:00
      Water
        2026-06-01 02:00 to 2026-06-01 04:00          2h  flooded      between 6 and 7 mm
      Stage early, 2026-06-01 02:00 to 2026-06-01 04:00
      Drier than -150 mm (below the surface) for over 1h? NO, it was never measured that dry

    Field d, no records since 2026-06-01 02:00
      Stage late, 2026-06-01 03:00 to 2026-06-01 05:00
      Drier than -150 mm (below the surface) for over 1h? OPEN
        2026-06-01 03:00 to 2026-06-01 05:00          2h  can't tell   0m measured dry, 2h in gaps

    Field e, no records

    Too dry under the plan?
      d: OPEN in late
      c: NO
      b: no stages left
      e: no stages left
      a: not in the plan

    """
  expect run("t.trace --since 2026-06-01T02:00 --plan crop.plan", trace, plan)
    == CommandResult { stdout }
}

test "old damage is still reported, and a NO's warning gives the period shown" with scenarios {
  trace = trace_of(["D a 2026-06-01T02:00 60 5 6 -200 7"])
  damaged_line = "D a 2026-06-01T00:00 60 5 200 *89540e35\n"
  stderr = "t.trace:1: damaged record: its checksum doesn't match\n"
  stdout = """
    Field a, 2026-06-01 03:00 to 2026-06-01 06:00
      Water
        2026-06-01 03:00 to 2026-06-01 04:00          1h  flooded      6 mm
        2026-06-01 04:00 to 2026-06-01 05:00          1h  underground  -200 mm
        2026-06-01 05:00 to 2026-06-01 06:00          1h  flooded      7 mm
      Drier than -150 mm (below the surface) for over 2h? NO, the longest measured spell was 1h
        That covers only 2026-06-01 03:00 to 2026-06-01 06:00. A damaged record may hide a spell outside it.

    Left out: 1 damaged record, which may be about fields or times not shown here.

    """
  expect run("t.trace --since 2026-06-01T03:00 --limit -150 --max-dry 2h", damaged_line + trace)
    == CommandResult { exit_code: 1, stdout, stderr }
}

test "a time before the records leaves the doubt about their beginning" with scenarios {
  trace = trace_of(["D a 2026-06-01T00:00 60 -200 5 5"])
  stdout = """
    Field a, 2026-06-01 00:00 to 2026-06-01 03:00
      Water
        2026-06-01 00:00 to 2026-06-01 01:00          1h  underground  -200 mm
        2026-06-01 01:00 to 2026-06-01 03:00          2h  flooded      5 mm
      Drier than -150 mm (below the surface) for over 2h? OPEN
        2026-06-01 00:00 to 2026-06-01 01:00          1h  can't tell   1h measured dry, no records before it

    """
  expect run("t.trace --since 2026-05-31T00:00 --limit -150 --max-dry 2h", trace)
    == CommandResult { stdout }
}

test "a spell that spans --since is told whole, with or without a plan" with scenarios {
  options = each("--limit -150 --max-dry 2d", "--plan crop.plan")
  answer = """
      Drier than -150 mm (below the surface) for over 2d? YES
        2026-06-02 00:00 to 2026-06-05 00:00          3d  too dry      all measured

    """
  trace = trace_of(["D a 2026-06-01T00:00 1440 5 -200 -200 -200 5"])
  plan = ["a tillering 2026-06-01T00:00 2026-06-06T00:00 -150 2d"]
  expect run("t.trace --since 2026-06-03T12:00 {options}", trace, plan).stdout.contains(answer)
}

test "a disputed dry reading counts only in its own stage, as that's shown" with scenarios {
  trace = trace_of([
    "D a 2026-06-01T00:00 60 5 5 5 5 5 5 5 5",
    "D a 2026-06-01T01:00 60 -200 ? -150 ? ? -20",
  ])
  plan = [
    "a tillering 2026-06-01T00:00 2026-06-01T05:00 -150 2h",
    "a flowering 2026-06-01T05:00 2026-06-01T08:00 0 2h",
  ]
  stdout = """
    Field a, 2026-06-01 02:00 to 2026-06-01 08:00
      Water
        2026-06-01 02:00 to 2026-06-01 03:00          1h  flooded      5 mm
        2026-06-01 03:00 to 2026-06-01 04:00          1h  disputed     t.trace:1 says 5 mm, but t.trace:2 says -150 mm
        2026-06-01 04:00 to 2026-06-01 06:00          2h  flooded      5 mm
        2026-06-01 06:00 to 2026-06-01 07:00          1h  disputed     t.trace:1 says 5 mm, but t.trace:2 says -20 mm
        2026-06-01 07:00 to 2026-06-01 08:00          1h  flooded      5 mm
      Stage tillering, 2026-06-01 02:00 to 2026-06-01 05:00
      Drier than -150 mm (below the surface) for over 2h? NO, it was never measured that dry
      Stage flowering, 2026-06-01 05:00 to 2026-06-01 08:00
      Drier than 0 mm (at the surface) for over 2h? NO, it was measured that dry only where records disagree

    Too dry under the plan?
      a: NO

    """
  expect run("t.trace --since 2026-06-01T02:00 --plan crop.plan", trace, plan)
    == CommandResult { stdout }
}

test "--since has to be written as a record's START is" with scenarios {
  since = each("2026-06-31T00:00", "2026-06-01", "2026-06-01T00:00:00", "2026-06-01T00:00Z", "")
  outcome = run("t.trace --since {since}", trace_of(["D a 2026-06-01T00:00 60 5 5"]))
  expect (outcome.exit_code, outcome.stdout) == (2, "")
  expect outcome.stderr.contains("--since")
}

const three_fields: [u8] = embed "../samples/three-fields.trace"
const damaged: [u8] = embed "../samples/damaged.trace"
const three_fields_plan: [u8] = embed "../samples/three-fields.plan"

test "the sample traces show each answer, and three kinds of damage" with scenarios {
  outcome = run("good bad --limit -150 --max-dry 2d", files: [
    file("good", three_fields),
    file("bad", damaged),
  ])
  expect outcome.stdout.lines().filter_map(line => line.cut_text("? ").1)
    == ["NO, the longest measured spell was 12h", "YES", "OPEN", "OPEN"]
  expect outcome.stderr.lines().map(line => line.cut(' ').0) == ["bad:3:", "bad:5:", "bad:7:"]
}

test "the sample plan shows each answer" with scenarios {
  expect run("t.trace --plan plan", three_fields, files: [file("plan", three_fields_plan)]).stdout
    .ends_with("  north: YES in flowering\n  west: OPEN in tillering\n  east: NO\n")
}

fn files_of(records: [model.Logged]) -> List<File> {
  List.filled_by(
    model.trace_names.size,
    at => file(model.trace_names[at], model.trace_text(records, at)),
  )
}

test "the command prints the model's report, and where each damaged record is" (
  records: model.Records,
  question: model.Question,
) with scenarios {
  files = files_of(records)
  outcome = run("one two --limit {question.depth} --max-dry {question.minutes()}m", files: files)
  expect model.with_disputes_checked(outcome.stdout, records)
    == model.expected_report(records, question)

  complaints = model.complaints(records)
  expect outcome.stderr.lines().map(line => copy line.cut_text(": damaged record: ").0)
    == complaints
  expect outcome.exit_code == if complaints.is_empty() { 0 } else { 1 }
}

test "the command prints the model's report under a plan" (
  records: model.Records,
  crops: model.Crops,
) with scenarios {
  files = files_of(records)
  outcome = run("one two --plan crop.plan", plan: [model.plan_text(crops)], files: files)
  expect model.with_disputes_checked(outcome.stdout, records)
    == model.expected_plan_report(records, crops)
  expect outcome.exit_code == if model.complaints(records).is_empty() { 0 } else { 1 }
}

type MarkCount = Int where 0 <= it <= 3
type MarkCounts = List<MarkCount> where 1 <= it.size <= 8

// An empty plan is just its mark, so joining can put several on one line, or on a blank one.
test "byte-order marks at the start of a plan's lines change nothing" (
  records: model.Records,
  crops: model.Crops,
  counts: MarkCounts,
  has_bad_line: Bool,
) with scenarios {
  plain = " \r\n\n{model.plan_text(crops)}{if has_bad_line { " malformed" } else { "" }}"
  var marked = List<Text>()
  for at, line in plain.split('\n').list() {
    marked.push("\u{feff}".repeat(counts[at % counts.size]) + line)
  }

  files = files_of(records)
  expected = run("one two --plan crop.plan", plan: [plain], files: files)
  expect (expected.exit_code == 2) == has_bad_line
  expect run("one two --plan crop.plan", plan: [marked.join("\n")], files: files) == expected
}

type Pause = Int where 0 <= it <= 3
type StageMinutes = Int where 1 <= it <= 2

// A stage follows its field's last one after a pause. The plan's lines are in order of rank.
data ShortStage { is_west: Bool, pause: Pause, minutes: StageMinutes, rank: u8 }

type ShortStages = List<ShortStage> where it.size <= 10

test "a plan is refused just when it has a stray minute, and the first by name and time is given" (
  stages: ShortStages,
) with scenarios {
  var ends = Map<Text, Int>(), lines = List<(u8, Text)>(), strays = List<(Text, Int)>()
  for stage in stages {
    field = if stage.is_west { "West" } else { "east" }
    if ends.get(field) is some(last) and stage.pause == 1 { strays.push((field, last)) }
    start = (ends.get(field) else 0) + stage.pause
    ends[field] = start + stage.minutes
    times = [start, ends[field]].map(minute => "2026-06-01T00:{minute.zero_pad(2)}")
    lines.push((stage.rank, "{field} s {times.join(" ")} 0 1h"))
  }

  listed = lines.sorted().map(line => line.1).join("\n")
  expect run("t.trace --plan crop.plan", trace_of([north_record]), [listed, "malformed"]).stderr
    .contains(": bad stage: ")

  outcome = run("t.trace --plan crop.plan", trace_of([north_record]), [listed])
  if strays.min() is some((field, minute)) {
    stderr = "crop.plan: field {field} has one minute in no stage, "
      + "from 2026-06-01 00:{minute.zero_pad(2)}. A stage should end when the next starts.\n"
    expect outcome == CommandResult { exit_code: 2, stderr }
  } else {
    expect (outcome.exit_code, outcome.stderr) == (0, "")
  }
}
