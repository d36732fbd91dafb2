// Writes the text that a grower reads.
import ./assessment { Assessment }
import ./dryness { Doubt, Limit, Verdict }
import ./excerpt { Coverage, Excerpt, coverage_of }
import ./farm { Farm }
import ./period { Period, length_text, time_text }
import ./plan { Plan }
import ./sample { Depth, GateState }
import ./timeline { State, Stretch, Witness }

pub data Report { farm: read Farm, since: Moment?, trace_names: [Text] }

pub fn Report.text(self, limit: Limit?) -> Text {
  @whole_text(@farm.fields.keys().sorted().map(name => @field_text(name, limit)))
}

pub fn Report.text_under_plan(self, plan: Plan) -> Text {
  proved require every field: Text, start: Moment { not plan.has_stray_minute(field, start) }

  assessments = assessment.assess(@farm, plan, @since)
  var parts = assessments.map(assessed => @assessed_text(assessed))
  if not assessments.is_empty() { parts.push(summary_text(assessments)) }
  @whole_text(parts)
}

fn Report.whole_text(self, take parts: List<Text>) -> Text {
  if parts.is_empty() { parts.push("There are no readable records.\n") }
  if @farm.damaged_count > 0 {
    records = @farm.damaged_count.with_noun("damaged record", "damaged records")
    parts.push("Left out: {records}, which may be about fields or times not shown here.\n")
  }

  parts.join("\n")
}

fn Report.field_text(self, name: Str, limit: Limit?) -> Text {
  coverage = coverage_of(@farm, name, @since)
  var output = @records_text(name, coverage)
  if limit is some(given) and coverage is :shown(excerpt) {
    finding = assessment.assess_limit(@farm, excerpt, given)
    output += verdict_text(finding.verdict, given)
    if finding.may_miss_a_spell {
      output += "    That covers only {excerpt.shown}. A damaged record may hide a spell outside it.\n"
    }
  }

  output
}

fn Report.assessed_text(self, assessed: Assessment) -> Text {
  var output = @records_text(assessed.field, coverage_of(@farm, assessed.field, @since))
  for finding in assessed.findings {
    output += heading("Stage {finding.stage.name}, {finding.stage.period}")
    output += verdict_text(finding.verdict, finding.stage.limit)
  }

  output
}

fn Report.records_text(self, name: Str, coverage: Coverage) -> Text {
  match coverage {
    :no_records => "Field {name}, no records\n"
    :none_since(since) => "Field {name}, no records since {time_text(since)}\n"
    :shown(excerpt) => @excerpt_text(name, excerpt)
  }
}

fn Report.excerpt_text(self, name: Str, excerpt: Excerpt) -> Text {
  var output = "Field {name}, {excerpt.shown}\n" + section("Water", @water_rows(excerpt.water()))
  for gate in excerpt.gate_names() {
    output += section("Gate {gate}", @gate_rows(excerpt.gate(gate)))
  }

  output
}

// Rule 9 of NOTES.md, for a field's heading, its timelines and its answer for a limit.
pub proof fn an_early_time_changes_no_field(
  farm: Farm,
  name: Text,
  limit: Limit?,
  since: Moment,
  trace_names: [Text],
) {
  require farm.fields.has(name)

  spec cut = Report { farm, since, trace_names }
  spec uncut = Report { farm, since: none, trace_names }
  claim if since <= farm.fields[name].period().start {
    cut.field_text(name, limit) == uncut.field_text(name, limit)
  }

  // This is what comes before its stages under a plan.
  claim if since <= farm.fields[name].period().start {
    cut.records_text(name, coverage_of(farm, name, since))
      == uncut.records_text(name, coverage_of(farm, name, none))
  }
}

fn summary_text(assessments: [Assessment]) -> Text {
  var output = "Too dry under the plan?\n"
  for assessed in assessment.in_summary_order(assessments) {
    output += "  {assessed.field}: {answer_text(assessed)}\n"
  }

  output
}

fn answer_text(assessed: Assessment) -> Text {
  too_dry = stage_names(assessed, verdict => verdict is :too_long(_))
  in_doubt = stage_names(assessed, verdict => verdict is :open(_))
  match assessed.answer() {
    :yes if in_doubt.is_empty() => "YES in {too_dry}"
    :yes => "YES in {too_dry}; OPEN in {in_doubt}"
    :open => "OPEN in {in_doubt}"
    :no => "NO"
    :no_stages_left => "no stages left"
    :not_in_plan => "not in the plan"
  }
}

fn stage_names(assessed: Assessment, is_wanted: fn(Verdict) -> Bool) -> Text {
  assessed.findings
    .filter(finding => is_wanted(finding.verdict))
    .map(finding => finding.stage.name)
    .join(", ")
}

data Row { period: Period, label: Text, detail: Text = "" }

fn heading(title: Str) -> Text { "  {title}\n" }

fn section(title: Str, rows: [Row]) -> Text {
  var output = heading(title)
  for row in rows {
    length = length_text(row.period.length()).pad_start("10d 23h 59m".size)
    line = "    {row.period} {length}  {row.label.pad_end("underground".size)}  {row.detail}"
    output += "{line.trim_end()}\n"
  }

  output
}

type Water = flooded | underground

fn water_at(depth: Depth) -> Water {
  if depth < 0 { :underground } else { :flooded }
}

// Neighboring stretches share a row if they have the same key.
type WaterKey = measured(Water) | other(State<Depth>)

fn water_key(state: State<Depth>) -> WaterKey {
  if state is :known(depth) { :measured(water_at(depth)) } else { :other(state) }
}

fn Report.water_rows(self, stretches: [Stretch<Depth>]) -> List<Row> {
  stretches.chunks_by(stretch => water_key(stretch.state)).map(run => {
    period = period_of(run)
    match run[0].state {
      :known(depth) => Row { period, label: water_at(depth).name, detail: depth_range(run) }
      :unknown => Row { period, label: "unknown" }
      :disputed(a, b) => @dispute_row(period, [a, b], depth => "{depth} mm")
    }
  })
}

fn Report.gate_rows(self, stretches: [Stretch<GateState>]) -> List<Row> {
  stretches.chunks_by(stretch => stretch.state).map(run => {
    period = period_of(run)
    match run[0].state {
      :known(state) => Row { period, label: state.name }
      :unknown => Row { period, label: "unknown" }
      :disputed(a, b) => @dispute_row(period, [a, b], state => state.name)
    }
  })
}

fn period_of<T>(run: [Stretch<T>]) -> Period { run[0].period.spanning(run[run.size - 1].period) }

fn depth_range(run: [Stretch<Depth>]) -> Text {
  depths = run.filter_map(stretch => if stretch.state is :known(depth) { depth } else { none })
  (some(lowest), some(highest)) = (depths.min(), depths.max()) else panic("the run is measured")
  if lowest == highest { "{lowest} mm" } else { "between {lowest} and {highest} mm" }
}

fn Report.dispute_row<T>(
  self,
  period: Period,
  witnesses: [Witness<T>],
  describe: fn(T) -> Text,
) -> Row {
  sides =
    witnesses.map(witness => "{witness.position.text(@trace_names)} says {describe(witness.value)}")
  Row { period, label: "disputed", detail: sides.join(", but ") }
}

fn verdict_text(verdict: Verdict, limit: Limit) -> Text {
  // This is spelled out so that a grower who left off the minus sign will notice.
  side = if limit.depth < 0 { "below" } else if limit.depth == 0 { "at" } else { "above" }
  question =
    "Drier than {limit.depth} mm ({side} the surface) for over {length_text(limit.max_dry)}?"
  match verdict {
    :too_long(spells) => section("{question} YES", spells.map(period => Row {
      period,
      label: "too dry",
      detail: "all measured",
    }))
    :open(doubts) => section("{question} OPEN", doubts.map(doubt => doubt_row(doubt)))
    :within_limit(:longest_spell(longest)) =>
      heading("{question} NO, the longest measured spell was {length_text(longest)}")
    :within_limit(:only_disputed) =>
      heading("{question} NO, it was measured that dry only where records disagree")
    :within_limit(:never_measured) => heading("{question} NO, it was never measured that dry")
  }
}

fn doubt_row(doubt: Doubt) -> Row {
  var detail = "{length_text(doubt.measured_dry)} measured dry"
  in_gaps = doubt.in_gaps()
  if in_gaps > 0s { detail += ", {length_text(in_gaps)} in gaps" }
  if doubt.may_begin_earlier { detail += ", no records before it" }
  if doubt.may_end_later { detail += ", no records after it" }
  Row { period: doubt.period, label: "can't tell", detail }
}
