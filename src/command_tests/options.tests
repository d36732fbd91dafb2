// Command lines that are refused.
import server/scenarios { CommandResult }
import ../helpers { trace_of }
import ./command { file, flowering, north_record, run, tillering }

test "at least one trace has to be named" with scenarios { expect run("").exit_code == 2 }

test "a limit needs a depth, and a time in whole minutes" with scenarios {
  options = each(
    "--limit -150",
    "--max-dry 2d",
    "--limit -1 --max-dry 90s",
    "--limit -1 --max-dry -1h",
    "--limit -1.5 --max-dry 1h",
  )
  outcome = run("- {options}")
  expect (outcome.exit_code, outcome.stdout) == (2, "")
}

test "a plan can't be given with a limit, or with half of one" with scenarios {
  options = each("--limit -150 --max-dry 2d", "--limit -150", "--max-dry 2d")
  stderr = "paddy: --plan can't be given with --limit or --max-dry (see --help)\n"
  plan = ["a early 2026-06-01T00:00 2026-06-10T00:00 -150 2d\n"]
  expect run("- --plan crop.plan {options}", plan: plan) == CommandResult { exit_code: 2, stderr }
}

test "--since has to be written as a record's START is" with scenarios {
  since = each("2026-06-31T00:00", "2026-06-01", "2026-06-01T00:00:00", "2026-06-01T00:00Z", "")
  outcome = run("t.trace --since {since}", trace_of(["D a 2026-06-01T00:00 60 5 5"]))
  expect (outcome.exit_code, outcome.stdout) == (2, "")
  expect outcome.stderr.contains("--since")
}

test "an option that's given twice is refused by name, even with the same value" with scenarios {
  (name, options) = each(
    ("--plan", "--plan b.plan --plan a.plan"),
    ("--plan", "--plan a.plan --plan=a.plan"),
    ("--limit", "--limit -150 --max-dry 2d --limit -150"),
    ("--max-dry", "--max-dry=2d --limit -150 --max-dry 2d"),
    ("--since", "--since 2026-06-02T00:00 --since 2026-06-02T00:00"),
  )
  stderr = "paddy: {name} was given twice (see --help)\n"
  files = [file("a.plan", "north {tillering}\n"), file("b.plan", "north {flowering}\n")]
  expect run("t.trace {options}", trace_of([north_record]), files: files)
    == CommandResult { exit_code: 2, stderr }
}
