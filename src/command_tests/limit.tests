// The answer for --limit and --max-dry.
import server/scenarios { CommandResult }
import ../helpers { sealed, trace_of }
import ../model
import ./command { file, files_of, run }

// Returns what follows the question, for hourly readings and any from a second logger.
fn answer_for(readings: Str, second: Str = "?") -> Text {
  input = trace_of(["D a 2026-06-01T00:00 60 {readings}", "D a 2026-06-01T00:00 60 {second}"])
  outcome = run("- --limit -150 --max-dry 2h", input: input)
  expect outcome.exit_code == 0
  question = "  Drier than -150 mm (below the surface) for over 2h? "
  outcome.stdout.cut_text(question).1 else panic("the question wasn't printed")
}

test "the answer about the limit comes with its reasons" with scenarios {
  expect answer_for("0 -151 -160 -170 0") == """
    YES
        2026-06-01 01:00 to 2026-06-01 04:00          3h  too dry      all measured

    """
  expect answer_for("-151 0 -151 ? -170 0 -151") == """
    OPEN
        2026-06-01 00:00 to 2026-06-01 01:00          1h  can't tell   1h measured dry, no records before it
        2026-06-01 02:00 to 2026-06-01 05:00          3h  can't tell   2h measured dry, 1h in gaps
        2026-06-01 06:00 to 2026-06-01 07:00          1h  can't tell   1h measured dry, no records after it

    """
  expect answer_for("0 -151 ? 0") == "NO, the longest measured spell was 1h\n"
  expect answer_for("0 -150 ? 0") == "NO, it was never measured that dry\n"
}

test "a gap at either end of the records leaves the answer open" with scenarios {
  expect answer_for("? 0 ?") == """
    OPEN
        2026-06-01 00:00 to 2026-06-01 01:00          1h  can't tell   0m measured dry, 1h in gaps, no records before it
        2026-06-01 02:00 to 2026-06-01 03:00          1h  can't tell   0m measured dry, 1h in gaps, no records after it

    """
  expect answer_for("? ?") == """
    OPEN
        2026-06-01 00:00 to 2026-06-01 02:00          2h  can't tell   0m measured dry, 2h in gaps, no records before it, no records after it

    """
}

test "a gate record that outlasts the depths leaves the answer open" with scenarios {
  trace = trace_of(["D a 2026-06-01T00:00 60 5 6", "G a 2026-06-01T00:00 inlet c125"])
  stdout = """
    Field a, 2026-06-01 00:00 to 2026-06-01 02:05
      Water
        2026-06-01 00:00 to 2026-06-01 02:00          2h  flooded      between 5 and 6 mm
        2026-06-01 02:00 to 2026-06-01 02:05          5m  unknown
      Gate inlet
        2026-06-01 00:00 to 2026-06-01 02:05       2h 5m  closed
      Drier than -150 mm (below the surface) for over 2d? OPEN
        2026-06-01 02:00 to 2026-06-01 02:05          5m  can't tell   0m measured dry, 5m in gaps, no records after it

    """
  expect run("t.trace --limit -150 --max-dry 2d", trace) == CommandResult { stdout }
}

test "readings that differ still count if they're on the same side of the limit" with scenarios {
  expect answer_for("0 -200 -200 -200 0", second: "0 -201 -201 -201 0") == """
    YES
        2026-06-01 01:00 to 2026-06-01 04:00          3h  too dry      all measured

    """
  expect answer_for("0 -200 0", second: "0 -201 0") == "NO, the longest measured spell was 1h\n"
  expect answer_for("9 9 9", second: "-150 8 8") == "NO, it was never measured that dry\n"
  expect answer_for("0 -151 -151 -151 0", second: "0 -160 -150 -160 0") == """
    OPEN
        2026-06-01 01:00 to 2026-06-01 04:00          3h  can't tell   2h measured dry, 1h in gaps

    """
}

test "two loggers' dispute is shown, though both make it a YES" with scenarios {
  one = trace_of([
    "D a 2026-06-01T00:00 60 5 -200 -200 -200 5",
    "G a 2026-06-01T00:00 inlet c240 o60",
  ])
  two = trace_of(["G a 2026-06-01T03:00 inlet o120", "D a 2026-06-01T00:00 60 ? -201 -201 -201 ?"])
  files = [file("one.trace", one), file("two.trace", two)]
  stdout = """
    Field a, 2026-06-01 00:00 to 2026-06-01 05:00
      Water
        2026-06-01 00:00 to 2026-06-01 01:00          1h  flooded      5 mm
        2026-06-01 01:00 to 2026-06-01 04:00          3h  disputed     one.trace:1 says -200 mm, but two.trace:2 says -201 mm
        2026-06-01 04:00 to 2026-06-01 05:00          1h  flooded      5 mm
      Gate inlet
        2026-06-01 00:00 to 2026-06-01 03:00          3h  closed
        2026-06-01 03:00 to 2026-06-01 04:00          1h  disputed     one.trace:2 says closed, but two.trace:1 says open
        2026-06-01 04:00 to 2026-06-01 05:00          1h  open
      Drier than -150 mm (below the surface) for over 2h? YES
        2026-06-01 01:00 to 2026-06-01 04:00          3h  too dry      all measured

    """
  expect run("one.trace two.trace --limit -150 --max-dry 2h", files: files)
    == CommandResult { stdout }
}

test "a NO doesn't deny a dry reading that's disputed" with scenarios {
  trace = trace_of(["D a 2026-06-01T00:00 60 5 6 5", "D a 2026-06-01T01:00 60 -200"])
  stdout = """
    Field a, 2026-06-01 00:00 to 2026-06-01 03:00
      Water
        2026-06-01 00:00 to 2026-06-01 01:00          1h  flooded      5 mm
        2026-06-01 01:00 to 2026-06-01 02:00          1h  disputed     t.trace:1 says 6 mm, but t.trace:2 says -200 mm
        2026-06-01 02:00 to 2026-06-01 03:00          1h  flooded      5 mm
      Drier than -150 mm (below the surface) for over 2h? NO, it was measured that dry only where records disagree

    """
  expect run("t.trace --limit -150 --max-dry 2h", trace) == CommandResult { stdout }
}

test "a dry reading counts even if the dispute's row doesn't name it" with scenarios {
  input = trace_of([
    "D a 2026-06-01T00:00 60 5 6 5",
    "D a 2026-06-01T01:00 60 7",
    "D a 2026-06-01T01:00 60 -200",
  ])
  printed = run("- --limit -150 --max-dry 2h", input: input).stdout
  expect not printed.contains("-200")
  expect printed.ends_with("NO, it was measured that dry only where records disagree\n")
}

test "a NO warns that a damaged record may lie outside the field's period" with scenarios {
  input = trace_of(["D a 2026-06-01T00:00 60 5"]) + "D a 2026-06-01T01:00 60 -200 -200 -2"
  ending = """
    NO, it was never measured that dry
        That covers only 2026-06-01 00:00 to 2026-06-01 01:00. A damaged record may hide a spell outside it.

    Left out: 1 damaged record, which may be about fields or times not shown here.

    """
  expect run("- --limit -150 --max-dry 1h", input: input).stdout.ends_with(ending)
}

test "a limit with no minus sign is said to be above the surface" with scenarios {
  expect run("- --limit 150 --max-dry 1d12h", input: sealed("D a 2026-06-01T00:00 60 1")).stdout
    .contains("Drier than 150 mm (above the surface) for over 1d 12h?")
}

test "shallow water is too dry for a limit above the surface" with scenarios {
  trace = trace_of(["D a 2026-06-01T00:00 60 30 20 19 19 20 30"])
  stdout = """
    Field a, 2026-06-01 00:00 to 2026-06-01 06:00
      Water
        2026-06-01 00:00 to 2026-06-01 06:00          6h  flooded      between 19 and 30 mm
      Drier than 20 mm (above the surface) for over 2h? NO, the longest measured spell was 2h

    """
  expect run("t.trace --limit 20 --max-dry 2h", trace) == CommandResult { stdout }
}

test "the command prints the model's report, and where each damaged record is" (
  records: model.Records,
  question: model.Question,
) with scenarios {
  files = files_of(records)
  outcome = run("one two --limit {question.depth} --max-dry {question.minutes()}m", files: files)
  expect model.with_disputes_checked(outcome.stdout, records)
    == model.expected_report(records, question)

  complaints = model.complaints(records)
  expect outcome.stderr.lines().map(line => copy line.cut_text(": damaged record: ").0)
    == complaints
  expect outcome.exit_code == if complaints.is_empty() { 0 } else { 1 }
}
