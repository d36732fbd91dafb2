import ./helpers { hour, sealed }
import ./model
import ./period { parse_time }
import ./sample { Position }

type StartHour = Int where 0 <= it <= 9
type SmallDepth = Int where -2 <= it <= 1

// A record of three hourly readings.
data Logged { start: StartHour, readings: [SmallDepth?; 3], is_cut_short: Bool }

fn Logged.line(self) -> Text {
  words = @readings.map(reading => if reading is some(depth) { "{depth}" } else { "?" })
  var line = sealed("D a 2026-06-01T{@start.zero_pad(2)}:00 60 {words.join(" ")}")
  if @is_cut_short { line.truncate(line.size - 1) }
  line
}

// This follows README.md, and calls none of the program's code.
fn expected_label(records: [Logged], hour: Int) -> Text? {
  intact = records.filter(logged => not logged.is_cut_short)
  if intact.all(logged => hour < logged.start) { return none }
  if intact.all(logged => hour >= logged.start + 3) { return none }

  depths = intact
    .filter(logged => logged.start <= hour < logged.start + 3)
    .filter_map(logged => logged.readings[hour - logged.start])
  depth = depths.first() else return "unknown"
  if depths.any(other => other != depth) { return "disputed" }
  if depth >= 0 { "flooded" } else { "underground" }
}

fn printed_labels(printed: Str, hour: Int) -> List<Text> {
  clock = "{hour.zero_pad(2)}:00"
  var labels = List<Text>()
  for line in printed.lines() {
    words = line.words().list()
    if words is [_, start, "to", _, end, _, label, ..] and start <= clock < end {
      labels.push(label)
    }
  }

  labels
}

test "each hour is printed once, as the intact records describe it" (records: List<Logged>) {
  var logged_farm = Farm.new()
  for at, logged in records {
    logged_farm.add_line(logged.line(), Position { trace: 0, line: at + 1 }) catch _ {}
  }

  expect logged_farm.damaged_count == records.count(logged => logged.is_cut_short)
  printed = text(logged_farm, none, none, ["trace"])
  for hour in 0..13 {
    labels = printed_labels(printed, hour)
    expect labels.size <= 1
    expect labels.first() == expected_label(records, hour)
  }
}

fn farm_of(records: [model.Logged]) -> Farm {
  var drawn_farm = Farm.new()
  for trace in 0..model.trace_names.size {
    for at, line in model.trace_text(records, trace).lines() {
      drawn_farm.add_line(line, Position { trace, line: at + 1 }) catch _ {}
    }
  }

  drawn_farm
}

fn limit_of(asked: model.Question) -> Limit {
  Limit { depth: asked.depth, max_dry: 1m * asked.minutes() }
}

test "the whole report is the model's, for several fields, steps and gates" (
  drawn: model.Records,
  question: model.Question?,
) {
  records = if each(false, true) { model.crowded(drawn) } else { drawn }
  limit = question.map(asked => limit_of(asked))
  printed = text(farm_of(records), limit, none, model.trace_names)
  expect model.with_disputes_checked(printed, records) == model.expected_report(records, question)
}

fn plan_of(crops: model.Crops) -> Plan {
  var drawn_plan = Plan.new()
  for line in model.plan_text(crops).lines() { drawn_plan.add_line(line) }
  drawn_plan
}

test "the whole report under a plan is the model's" (drawn: model.Records, crops: model.Crops) {
  records = if each(false, true) { model.crowded(drawn) } else { drawn }
  printed = text_under_plan(farm_of(records), plan_of(crops), none, model.trace_names)
  expect model.with_disputes_checked(printed, records) == model.expected_plan_report(records, crops)
}

test "the whole report since a time is the model's" (
  drawn: model.Records,
  question: model.Question?,
  since: model.SinceSlot,
) {
  records = if each(false, true) { model.crowded(drawn) } else { drawn }
  limit = question.map(asked => limit_of(asked))
  printed = text(farm_of(records), limit, parse_time(model.time_word(since)), model.trace_names)
  expect model.with_disputes_checked(printed, records)
    == model.expected_report(records, question, since)
}

test "the whole report under a plan since a time is the model's" (
  drawn: model.Records,
  crops: model.Crops,
  since: model.SinceSlot,
) {
  records = if each(false, true) { model.crowded(drawn) } else { drawn }
  cutoff = parse_time(model.time_word(since))
  printed = text_under_plan(farm_of(records), plan_of(crops), cutoff, model.trace_names)
  expect model.with_disputes_checked(printed, records)
    == model.expected_plan_report(records, crops, since)
}

test "a time before every record and stage changes no byte of the report" (
  records: model.Records,
  question: model.Question?,
  crops: model.Crops,
) {
  early = hour(0) - 1m
  drawn_farm = farm_of(records)
  limit = question.map(asked => limit_of(asked))
  expect text(drawn_farm, limit, early, model.trace_names)
    == text(drawn_farm, limit, none, model.trace_names)
  expect text_under_plan(drawn_farm, plan_of(crops), early, model.trace_names)
    == text_under_plan(drawn_farm, plan_of(crops), none, model.trace_names)
}
