// The files in samples/.
import server/scenarios
import ./command { file, run }

const three_fields: [u8] = embed "../../samples/three-fields.trace"
const damaged: [u8] = embed "../../samples/damaged.trace"
const three_fields_plan: [u8] = embed "../../samples/three-fields.plan"

test "the sample traces show each answer, and three kinds of damage" with scenarios {
  outcome = run("good bad --limit -150 --max-dry 2d", files: [
    file("good", three_fields),
    file("bad", damaged),
  ])
  expect outcome.stdout.lines().filter_map(line => line.cut_text("? ").1)
    == ["NO, the longest measured spell was 12h", "YES", "OPEN", "OPEN"]
  expect outcome.stderr.lines().map(line => line.cut(' ').0) == ["bad:3:", "bad:5:", "bad:7:"]
}

test "the sample plan shows each answer" with scenarios {
  expect run("t.trace --plan plan", three_fields, files: [file("plan", three_fields_plan)]).stdout
    .ends_with("  north: YES in flowering\n  west: OPEN in tillering\n  east: NO\n")
}
