// Judges a field by one limit, or a whole farm under a plan.
import ./dryness { Finding, Limit, Stage, Verdict }
import ./excerpt { Excerpt }
import ./farm { Farm }
import ./plan { Plan }
import ./sample { Depth, Sample }

pub data LimitFinding { verdict: Verdict, may_miss_a_spell: Bool }

pub fn assess_limit(farm: Farm, excerpt: Excerpt, limit: Limit) -> LimitFinding {
  verdict = dryness.judge(excerpt.field.depths, excerpt.whole, excerpt.shown.start, limit)

  // Losing a field's first or last records shortens its period, and so leaves no gap to see.
  LimitFinding { verdict, may_miss_a_spell: verdict is :within_limit(_) and farm.damaged_count > 0 }
}

// A field has no findings if it isn't in the plan, or has no stages left.
pub data Assessment { field: Text, is_planned: Bool, findings: List<Finding> }

// Each field that's in the plan or has a record is there once, and no other is.
spec fn has_each_field_once(assessments: [Assessment], farm: Farm, plan: Plan) -> Bool {
  every name: Text {
    assessments.count(assessed => assessed.field == name)
      == if farm.fields.has(name) or plan.has_field(name) { 1 } else { 0 }
  }
}

// Returns the fields in order of name.
pub fn assess(farm: Farm, plan: Plan, since: Moment?) -> List<Assessment> {
  claim has_each_field_once(result, farm, plan)
  claim every assessed in result { assessed == assess_field(farm, plan, since, assessed.field) }

  names = field_names(farm, plan)
  assessments = names.map(name => assess_field(farm, plan, since, name))
  prove every name: Text {
    assessments.count(assessed => assessed.field == name) == names.count_of(name)
  }

  assessments
}

fn field_names(farm: Farm, plan: Plan) -> List<Text> {
  claim every name: Text {
    result.count_of(name) == if farm.fields.has(name) or plan.has_field(name) { 1 } else { 0 }
  }

  recorded = farm.fields.keys()
  unrecorded = plan.field_names().filter(name => not farm.fields.has(name))
  prove every name: Text {
    recorded.count_of(name) == if farm.fields.has(name) { 1 } else { 0 }
  }

  prove every name: Text {
    unrecorded.count_of(name)
      == if plan.has_field(name) and not farm.fields.has(name) { 1 } else { 0 }
  }

  (recorded + unrecorded).sorted()
}

fn assess_field(farm: Farm, plan: Plan, since: Moment?, name: Str) -> Assessment {
  claim result.field == name and result.is_planned == plan.has_field(name)
  claim result.findings
    == dryness.judge_stages_since(farm.depths_of(name), plan.stages_of(name), since)

  readings = if farm.fields.get(name) is some(found) { found.depths[..] } else { [] }
  stages = plan.stages_of(name)
  findings = dryness.judge_stages_since(readings, stages, since)
  Assessment { field: name, is_planned: not stages.is_empty(), findings }
}

// These are in the summary's order.
pub type Answer = yes | open | no | no_stages_left | not_in_plan

pub fn Assessment.answer(self) -> Answer {
  claim (result == :yes) == dryness.has_yes(@findings)
  claim (result == :no) == (@findings.size > 0 and dryness.is_all_no(@findings))
  claim (result == :no_stages_left) == (@findings.size == 0 and @is_planned)
  claim (result == :not_in_plan) == (@findings.size == 0 and not @is_planned)

  if @findings.is_empty() {
    return if @is_planned { :no_stages_left } else { :not_in_plan }
  }

  if @findings.any(finding => finding.verdict is :too_long(_)) { return :yes }
  if @findings.any(finding => finding.verdict is :open(_)) { :open } else { :no }
}

// The sort is stable, so fields with the same answer stay in order of name.
pub fn in_summary_order(assessments: [Assessment]) -> List<Assessment> {
  claim is_permutation(result, assessments)

  assessments.sorted_by(assessed => Int(assessed.answer()))
}

// Rule 8 of NOTES.md.
pub proof fn summary_has_each_field_once(farm: Farm, plan: Plan, since: Moment?) {
  claim if assess(farm, plan, since) returns assessments {
    has_each_field_once(in_summary_order(assessments), farm, plan)
  }
}

// Rule 7 of NOTES.md.
pub proof fn cutting_a_stage_keeps_the_answer(
  field: Text,
  readings: [Sample<Depth>],
  before: [Stage],
  after: [Stage],
  at: Int,
  since: Moment?,
) {
  require dryness.are_in_sequence(before), dryness.are_in_sequence(after)
  require dryness.is_cut(before, after, at)

  claim if dryness.judge_stages_since(readings, before, since) returns was
      and dryness.judge_stages_since(readings, after, since) returns now {
    Assessment { field, is_planned: true, findings: was }.answer()
      == Assessment { field, is_planned: true, findings: now }.answer()
  }

  dryness.cutting_keeps_the_verdicts(readings, before, after, at, since)
}
