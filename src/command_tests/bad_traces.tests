// Traces that are damaged or empty, or can't be read.
import server/scenarios { CommandResult }
import ../helpers { sealed, trace_of }
import ./command { file, north_record, run }

test "a damaged record is reported by file and line, and leaves a gap" with scenarios {
  lost_sign = sealed("D a 2026-06-01T01:00 60 -20").replace("-20", "20")
  stdout = """
    Field a, 2026-06-01 00:00 to 2026-06-01 03:00
      Water
        2026-06-01 00:00 to 2026-06-01 01:00          1h  underground  -10 mm
        2026-06-01 01:00 to 2026-06-01 02:00          1h  unknown
        2026-06-01 02:00 to 2026-06-01 03:00          1h  underground  -30 mm

    Left out: 2 damaged records, which may be about fields or times not shown here.

    """
  stderr = """
    two:2: damaged record: its checksum doesn't match
    two:3: damaged record: it doesn't end in a checksum, and may have been cut short

    """
  one = trace_of(["D a 2026-06-01T00:00 60 -10"])
  two = concat(["\r\n{lost_sign}\r\n", [0xff, 0, '\n'], sealed("D a 2026-06-01T02:00 60 -30")])
  expect run("one two", files: [file("one", one), file("two", two)])
    == CommandResult { exit_code: 1, stdout, stderr }
}

test "each kind of damage is explained" with scenarios {
  input = trace_of([
    "D a\t2026-06-01T00:00 60 1",
    "D a 2026-06-01T00:00 60",
    "d a 2026-06-01T00:00 60 1",
    "D a 2026-06-01 60 1",
    "D a 2026-06-01T00:00 0 1",
    "D a 2026-06-01T00:00 60 1 ? ERR",
    "G a 2026-06-01T00:00 inlet o5 x5",
    "G a 9999-12-31T23:00 inlet o60",
  ])
  stdout = """
    There are no readable records.

    Left out: 8 damaged records, which may be about fields or times not shown here.

    """
  stderr = """
    -:1: damaged record: it isn't printable UTF-8 text
    -:2: damaged record: it has too few parts
    -:3: damaged record: it doesn't begin with D or G
    -:4: damaged record: its start isn't a time such as 2026-06-01T06:30
    -:5: damaged record: its step isn't a positive number of minutes
    -:6: damaged record: reading 3 is neither a whole number nor ?
    -:7: damaged record: run 2 isn't o, c or ? followed by a positive number of minutes
    -:8: damaged record: it ends after the year 9999

    """
  expect run("-", input: input) == CommandResult { exit_code: 1, stdout, stderr }
}

test "a whole record isn't rescued from the line of one that was cut off" with scenarios {
  trace = """

    D a 2026-06-01T00:00 60 5 -2D a 2026-06-01T02:00 60 5 *448c9d0b
    D a 2026-06-01T03:00 60 5 ERR *08178dc9

    """
  stdout = """
    There are no readable records.

    Left out: 2 damaged records, which may be about fields or times not shown here.

    """
  stderr = """
    t.trace:2: damaged record: its checksum doesn't match
    t.trace:3: damaged record: reading 2 is neither a whole number nor ?

    """
  expect run("t.trace", trace) == CommandResult { exit_code: 1, stdout, stderr }
}

test "an empty trace says so, and one that can't be read stops the report" with scenarios {
  expect run("-") == CommandResult {
    exit_code: 1,
    stdout: "There are no readable records.\n",
    stderr: "-: no records\n",
  }

  expect run("- x", input: trace_of(["D a 2026-06-01T00:00 60 1"]))
    == CommandResult { exit_code: 2, stderr: "paddy: \"x\": no such file or folder\n" }
}

test "an empty trace among others is reported, and the report is unchanged" with scenarios {
  stdout = """
    Field north, 2026-06-01 00:00 to 2026-06-06 00:00
      Water
        2026-06-01 00:00 to 2026-06-03 00:00          2d  flooded      between 20 and 30 mm
        2026-06-03 00:00 to 2026-06-05 00:00          2d  underground  between -60 and -40 mm
        2026-06-05 00:00 to 2026-06-06 00:00          1d  flooded      10 mm

    """
  expect run("t.trace south.trace", trace_of([north_record]), files: [file("south.trace", "")])
    == CommandResult { exit_code: 1, stdout, stderr: "south.trace: no records\n" }
}

test "each trace with only blank lines is reported, wherever it comes" with scenarios {
  blank = each("", "\n", " \t\r\n\n ", "\u{feff}", "\u{feff}\r\n")
  traces = each("blank - t.trace", "blank t.trace -", "t.trace blank -")
  trace = "\n{trace_of([north_record])}\n"
  stdout = run("t.trace", trace).stdout
  expect run(traces, trace, files: [file("blank", blank)], input: blank)
    == CommandResult { exit_code: 1, stdout, stderr: "blank: no records\n-: no records\n" }
}

test "a missing trace stops the report, though the file before it was read" with scenarios {
  trace = trace_of(["D a 2026-06-01T00:00 60 5"])
  stderr = "paddy: \"lost.trace\": no such file or folder\n"
  expect run("t.trace lost.trace", trace) == CommandResult { exit_code: 2, stderr }
}
