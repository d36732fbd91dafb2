// The tests in this folder run the real main on a simulated machine, always by `run`. Each of the
// other files has the tests of one subject.
import server/scenarios { CommandResult }
import ../main as tool
import ../model

// A field that dries out while it's flowering, and its two stages without their FIELD.
pub const north_record = "D north 2026-06-01T00:00 1440 30 20 -40 -60 10"
pub const tillering = "tillering 2026-06-01T00:00 2026-06-03T00:00 -150 2d"
pub const flowering = "flowering 2026-06-03T00:00 2026-06-06T00:00 0 6h"

pub data File { name: Text, contents: List<u8> }

pub fn file(name: Str, contents: [u8]) -> File { File { name, contents } }

// Returns the model's traces, which are named one and two.
pub fn files_of(records: [model.Logged]) -> List<File> {
  List.filled_by(
    model.trace_names.size,
    at => file(model.trace_names[at], model.trace_text(records, at)),
  )
}

// Runs the command on a new machine, which has `trace` in t.trace, the lines of `plan` in
// crop.plan, and any other `files`.
pub fn run(
  arguments: Str,
  trace: [u8]? = none,
  plan: [Str]? = none,
  files: [File] = [],
  input: [u8] = [],
) -> CommandResult {
  var outcome = CommandResult {}
  scenarios.run(tool.main, autostart: false, () => {
    if trace is some(contents) { scenarios.write_file("t.trace", contents) }
    if plan is some(lines) { scenarios.write_file("crop.plan", lines.join("\n")) }
    for other in files { scenarios.write_file(other.name, other.contents) }
    outcome = scenarios.run_command(arguments, input)
  })

  outcome
}
