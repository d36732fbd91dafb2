import ./farm { farm_of }
import ./helpers { hour, sealed }
import ./model
import ./period { parse_time }
import ./plan { plan_of }

fn traces_of(records: [model.Logged]) -> List<Text> {
  List.filled_by(model.trace_names.size, trace => model.trace_text(records, trace))
}

fn limit_of(question: model.Question?) -> Limit? {
  question.map(asked => Limit { depth: asked.depth, max_dry: 1m * asked.minutes() })
}

fn report_on(farm: Farm, since: Moment?) -> Report {
  Report { farm, since, trace_names: model.trace_names }
}

// A farm and a time to report on, both as the model and as the program take them.
data Case { records: List<model.Logged>, since_slot: Int, farm: Farm, since: Moment? }

// Tries the records as drawn and crowded, each with and without --since.
fn each_case(drawn: model.Records, slot: model.SinceSlot) -> Case {
  records = if each(false, true) { model.crowded(drawn) } else { drawn }
  whole = Case { records, since_slot: 0, farm: farm_of(traces_of(records)), since: none }
  if each(false, true) {
    Case { ..whole, since_slot: slot, since: parse_time(model.time_word(slot)) }
  } else {
    whole
  }
}

test "the whole report is the model's, with a limit or without" (
  drawn: model.Records,
  slot: model.SinceSlot,
  question: model.Question?,
) {
  case = each_case(drawn, slot)
  printed = report_on(case.farm, case.since).text(limit_of(question))
  expect model.with_disputes_checked(printed, case.records)
    == model.expected_report(case.records, question, case.since_slot)
}

test "the whole report under a plan is the model's" (
  drawn: model.Records,
  slot: model.SinceSlot,
  crops: model.Crops,
) {
  case = each_case(drawn, slot)
  drawn_plan = plan_of(model.plan_text(crops).lines())
  printed = report_on(case.farm, case.since).text_under_plan(drawn_plan)
  expect model.with_disputes_checked(printed, case.records)
    == model.expected_plan_report(case.records, crops, case.since_slot)
}

test "a time before every record and stage changes no byte of the report" (
  records: model.Records,
  question: model.Question?,
  crops: model.Crops,
) {
  drawn_farm = farm_of(traces_of(records))
  drawn_plan = plan_of(model.plan_text(crops).lines())
  early = report_on(drawn_farm, hour(0) - 1m)
  uncut = report_on(drawn_farm, none)
  expect early.text(limit_of(question)) == uncut.text(limit_of(question))
  expect early.text_under_plan(drawn_plan) == uncut.text_under_plan(drawn_plan)
}

type StartHour = Int where 0 <= it <= 9
type SmallDepth = Int where -2 <= it <= 1

// A record of three hourly readings.
data HourlyRecord { start: StartHour, readings: [SmallDepth?; 3], is_cut_short: Bool }

fn HourlyRecord.line(self) -> Text {
  words = @readings.map(reading => if reading is some(depth) { "{depth}" } else { "?" })
  var line = sealed("D a 2026-06-01T{@start.zero_pad(2)}:00 60 {words.join(" ")}")
  if @is_cut_short { line.truncate(line.size - 1) }
  line
}

// This follows README.md, and calls none of the program's code.
fn expected_label(records: [HourlyRecord], hour: Int) -> Text? {
  intact = records.filter(hourly => not hourly.is_cut_short)
  if intact.all(hourly => hour < hourly.start) { return none }
  if intact.all(hourly => hour >= hourly.start + 3) { return none }

  depths = intact
    .filter(hourly => hourly.start <= hour < hourly.start + 3)
    .filter_map(hourly => hourly.readings[hour - hourly.start])
  depth = depths.first() else return "unknown"
  if depths.any(other => other != depth) { return "disputed" }
  if depth >= 0 { "flooded" } else { "underground" }
}

fn printed_labels(printed: Str, hour: Int) -> List<Text> {
  clock = "{hour.zero_pad(2)}:00"
  var labels = List<Text>()
  for line in printed.lines() {
    words = line.words().list()
    if words is [_, start, "to", _, end, _, label, ..] and start <= clock < end {
      labels.push(label)
    }
  }

  labels
}

// The model draws at most seven records, and damages none once they're crowded. This test piles any
// number on the same twelve hours, damaged or not, and so checks only the labels.
test "each hour is printed once, as the intact records describe it" (records: List<HourlyRecord>) {
  drawn_farm = farm_of([records.map(hourly => hourly.line()).join("\n")])
  expect drawn_farm.damaged_count == records.count(hourly => hourly.is_cut_short)
  printed = report_on(drawn_farm, since: none).text(limit: none)
  for hour in 0..13 {
    labels = printed_labels(printed, hour)
    expect labels.size <= 1
    expect labels.first() == expected_label(records, hour)
  }
}
