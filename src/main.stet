import cli
import io
import printf
import ./dryness { Limit }
import ./farm { EmptyTrace, Farm }
import ./period { WholeMinutes, parse_time, time_text }
import ./plan { Plan }
import ./record
import ./report { Report }
import ./sample { Depth, Position }

// Prints each paddy field's timeline of water and gates.
data Options {
  traces: Traces,          // the traces to read, or - for standard input
  limit: Depth?,           // the lowest safe depth in mm, such as -150 for 150 mm below the surface
  max_dry: WholeMinutes?,  // how long the water may stay below that, such as 36h or 2d
  plan: cli.File?,         // gives each growth stage its own limit, in place of those two
  since: TimeWord?,        // shows only what happened from then on, such as 2026-06-08T00:00
}
  where plan is none or (limit is none and max_dry is none),
    "--plan can't be given with --limit or --max-dry",
    (limit is none) == (max_dry is none), "--limit and --max-dry have to be given together"

type Traces = List<cli.FileOrDash> where it.size > 0
type TimeWord = Text where parse_time(it) is not none, "has to be a time such as 2026-06-01T06:30"

Options is cli.Cli {
  traces as "TRACE", limit as "--limit MM", plan as "--plan FILE", since as "--since TIME"
}

fn Options.dry_limit(self) -> Limit? { Limit { depth: try @limit, max_dry: try @max_dry } }

fn Options.since_time(self) -> Moment? { parse_time(try @since) }

type RefusedPlan { message: Text }

// Stops at the first line that's refused. A stray minute has to wait until the end, since any line
// may fill it.
fn read_plan(file: cli.File) -> Plan {
  name = printf.replace_control_chars(file.text())
  var crop_plan = Plan.new(), number = 0
  io.reader(file.path()).each_line(line => {
    number += 1
    crop_plan.add_line(line) catch fault {
      fail RefusedPlan { message: "{name}:{number}: bad stage: {fault.reason}" }
    }
  })

  if crop_plan.first_stray_minute() is some(stray) {
    problem = "field {stray.field} has one minute in no stage, from {time_text(stray.start)}"
    fail RefusedPlan { message: "{name}: {problem}. A stage should end when the next starts." }
  }

  crop_plan
}

// Reports each damaged record and each empty trace on standard error, and carries on.
fn read_traces(traces: [cli.FileOrDash], names: [Text]) -> Farm {
  var farm = Farm.new()
  for index, file in traces {
    var position = Position { trace: index, line: 0 }
    io.reader_or_stdin(file.path()).each_line(line => {
      position.line += 1
      farm.add_line(line, position) catch damage {
        io.print_error("{position.text(names)}: damaged record: {record.explain(damage)}")
      }
    })

    farm.end_trace() catch EmptyTrace {} { io.print_error("{names[index]}: no records") }
  }

  farm
}

pub fn main() -> u8 {
  options = cli.read<Options>("paddy", reject_repeats: true) catch e { return cli.report(e) }
  crop_plan = options.plan.map(file => read_plan(file)) catch e {
    match e {
      RefusedPlan(refused) => io.print_error(refused.message)
      io.Error(reason) => return io.report(2, "paddy: {reason}")
    }

    return 2
  }

  names = options.traces.map(file => printf.replace_control_chars(file.text()))
  farm = read_traces(options.traces, names) catch e { return io.report(2, "paddy: {e}") }

  report = Report { farm, since: options.since_time(), trace_names: names }
  output = match crop_plan {
    some(given) => report.text_under_plan(given)
    none => report.text(options.dry_limit())
  }

  io.with_stdout(add => add(output)) catch e {
    return io.report(3, "paddy: the output is incomplete: {e}")
  }

  if farm.has_bad_input() { 1 } else { 0 }
}
