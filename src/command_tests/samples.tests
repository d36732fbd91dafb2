// The files in samples/.
import server/scenarios
import ./command { file, run }

const readme: [u8] = embed "../../README.md"
const two_fields: [u8] = embed "../../samples/two-fields.trace"
const three_fields: [u8] = embed "../../samples/three-fields.trace"
const damaged: [u8] = embed "../../samples/damaged.trace"
const three_fields_plan: [u8] = embed "../../samples/three-fields.plan"

fn as_code_block(text: Str) -> Text {
  lines = text.lines().map(line => if line.is_empty() { "" } else { "    {line}" })
  "\n\n{lines.join("\n")}\n\n"
}

test "README.md's first example has its records and its whole output" with scenarios {
  outcome = run("t.trace --limit -150 --max-dry 2d", two_fields)
  expect (outcome.exit_code, outcome.stderr) == (0, "")
  expect readme.contains(as_code_block(two_fields.utf8_lossy()))
  expect readme.contains(as_code_block(outcome.stdout))
}

test "the sample traces show each answer, and three kinds of damage" with scenarios {
  outcome = run("good bad --limit -150 --max-dry 2d", files: [
    file("good", three_fields),
    file("bad", damaged),
  ])
  expect outcome.stdout.lines().filter_map(line => line.cut_text("? ").1)
    == ["NO, the longest measured spell was 12h", "YES", "OPEN", "OPEN"]
  expect outcome.stderr.lines().map(line => line.cut(' ').0) == ["bad:3:", "bad:5:", "bad:7:"]
}

test "the sample plan shows each answer" with scenarios {
  expect run("t.trace --plan plan", three_fields, files: [file("plan", three_fields_plan)]).stdout
    .ends_with("  north: YES in flowering\n  west: OPEN in tillering\n  east: NO\n")
}
