// A field's timelines, and records that overlap or disagree.
import server/scenarios { CommandResult }
import ../helpers { trace_of }
import ./command { file, run }

test "each field has a timeline for its water and for each gate" with scenarios {
  input = trace_of([
    "G south 2026-06-01T00:00 inlet c60",
    "G north 2026-06-01T01:00 inlet c30 c60 o45 ?15 c60",
    "D north 2026-06-01T00:00 60 12 0 -1 -40 ? -9999",
  ])
  stdout = """
    Field north, 2026-06-01 00:00 to 2026-06-01 06:00
      Water
        2026-06-01 00:00 to 2026-06-01 02:00          2h  flooded      between 0 and 12 mm
        2026-06-01 02:00 to 2026-06-01 04:00          2h  underground  between -40 and -1 mm
        2026-06-01 04:00 to 2026-06-01 05:00          1h  unknown
        2026-06-01 05:00 to 2026-06-01 06:00          1h  underground  -9999 mm
      Gate inlet
        2026-06-01 00:00 to 2026-06-01 01:00          1h  unknown
        2026-06-01 01:00 to 2026-06-01 02:30      1h 30m  closed
        2026-06-01 02:30 to 2026-06-01 03:15         45m  open
        2026-06-01 03:15 to 2026-06-01 03:30         15m  unknown
        2026-06-01 03:30 to 2026-06-01 04:30          1h  closed
        2026-06-01 04:30 to 2026-06-01 06:00      1h 30m  unknown

    Field south, 2026-06-01 00:00 to 2026-06-01 01:00
      Water
        2026-06-01 00:00 to 2026-06-01 01:00          1h  unknown
      Gate inlet
        2026-06-01 00:00 to 2026-06-01 01:00          1h  closed

    """
  expect run("-", input: input) == CommandResult { stdout }
}

test "0 is flooded, -1 and -9999 are underground, and only ? is unknown" with scenarios {
  input = trace_of([
    "G a 2026-06-01T01:00 inlet c30 c60 o45 ?15 c60",
    "D a 2026-06-01T00:00 60 12 0 -1 ? -9999",
  ])
  stdout = """
    Field a, 2026-06-01 00:00 to 2026-06-01 05:00
      Water
        2026-06-01 00:00 to 2026-06-01 02:00          2h  flooded      between 0 and 12 mm
        2026-06-01 02:00 to 2026-06-01 03:00          1h  underground  -1 mm
        2026-06-01 03:00 to 2026-06-01 04:00          1h  unknown
        2026-06-01 04:00 to 2026-06-01 05:00          1h  underground  -9999 mm
      Gate inlet
        2026-06-01 00:00 to 2026-06-01 01:00          1h  unknown
        2026-06-01 01:00 to 2026-06-01 02:30      1h 30m  closed
        2026-06-01 02:30 to 2026-06-01 03:15         45m  open
        2026-06-01 03:15 to 2026-06-01 03:30         15m  unknown
        2026-06-01 03:30 to 2026-06-01 04:30          1h  closed
        2026-06-01 04:30 to 2026-06-01 05:00         30m  unknown

    """
  expect run("-", input: input) == CommandResult { stdout }
}

test "traces that overlap are merged, and a disagreement names both records" with scenarios {
  stdout = """
    Field a, 2026-06-01 00:00 to 2026-06-01 03:00
      Water
        2026-06-01 00:00 to 2026-06-01 02:00          2h  underground  between -2 and -1 mm
        2026-06-01 02:00 to 2026-06-01 03:00          1h  disputed     one:1 says -3 mm, but two:2 says 3 mm
      Gate drain
        2026-06-01 00:00 to 2026-06-01 02:00          2h  closed
        2026-06-01 02:00 to 2026-06-01 03:00          1h  disputed     one:2 says open, but two:1 says closed

    """
  one = trace_of(["D a 2026-06-01T00:00 60 -1 ? -3", "G a 2026-06-01T02:00 drain o60"])
  two = trace_of(["G a 2026-06-01T00:00 drain c180", "D a 2026-06-01T00:00 60 -1 -2 3"])
  files = [file("one", one), file("two", two)]
  expect run("one two", files: files) == CommandResult { stdout }
  expect run("one one", files: files) == run("one", files: files)
}

test "a dispute gets a new row when other records take it over" with scenarios {
  input = trace_of([
    "G a 2026-06-01T00:00 inlet c120",
    "G a 2026-06-01T00:00 inlet o60",
    "G a 2026-06-01T01:00 inlet o60",
  ])
  ending = """
      Gate inlet
        2026-06-01 00:00 to 2026-06-01 01:00          1h  disputed     -:1 says closed, but -:2 says open
        2026-06-01 01:00 to 2026-06-01 02:00          1h  disputed     -:1 says closed, but -:3 says open

    """
  expect run("-", input: input).stdout.ends_with(ending)
}

test "one dispute is one row, even if the records' steps are staggered" with scenarios {
  input = trace_of([
    "D a 2026-06-01T00:00 120 1 1 1",
    "D a 2026-06-01T01:00 120 2 2 2",
    "G a 2026-06-01T00:00 inlet c120 c120 c120",
    "G a 2026-06-01T01:00 inlet o120 o120 o120",
  ])
  stdout = """
    Field a, 2026-06-01 00:00 to 2026-06-01 07:00
      Water
        2026-06-01 00:00 to 2026-06-01 01:00          1h  flooded      1 mm
        2026-06-01 01:00 to 2026-06-01 06:00          5h  disputed     -:1 says 1 mm, but -:2 says 2 mm
        2026-06-01 06:00 to 2026-06-01 07:00          1h  flooded      2 mm
      Gate inlet
        2026-06-01 00:00 to 2026-06-01 01:00          1h  closed
        2026-06-01 01:00 to 2026-06-01 06:00          5h  disputed     -:3 says closed, but -:4 says open
        2026-06-01 06:00 to 2026-06-01 07:00          1h  open

    """
  expect run("-", input: input) == CommandResult { stdout }
}
