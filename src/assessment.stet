// Judges a whole farm under a plan.
import ./dryness { Finding, Stage }
import ./farm { Farm }
import ./plan { Plan }
import ./sample { Depth, Sample }

// A field that isn't in the plan has no findings.
pub data Assessment { field: Text, findings: List<Finding> }

// Covers each field that's in the plan or has a record, in order of name.
pub fn assess(farm: Farm, plan: Plan) -> List<Assessment> {
  names = farm.fields.keys() + plan.field_names().filter(name => not farm.fields.has(name))
  names.sorted().map(name => assess_field(farm, plan, name))
}

fn assess_field(farm: Farm, plan: Plan, name: Str) -> Assessment {
  readings = if farm.fields.get(name) is some(found) { found.depths[..] } else { [] }
  Assessment { field: name, findings: dryness.judge_stages(readings, plan.stages_of(name)) }
}

// These are in the summary's order.
pub type Answer = yes | open | no | not_in_plan

pub fn Assessment.answer(self) -> Answer {
  claim (result == :yes) == dryness.has_yes(@findings)
  claim (result == :no) == (@findings.size > 0 and dryness.is_all_no(@findings))
  claim (result == :not_in_plan) == (@findings.size == 0)

  if @findings.is_empty() { return :not_in_plan }
  if @findings.any(finding => finding.verdict is :too_long(_)) { return :yes }
  if @findings.any(finding => finding.verdict is :open(_)) { :open } else { :no }
}

// Rule 8 of NOTES.md.
pub proof fn cutting_a_stage_keeps_the_answer(
  field: Text,
  readings: [Sample<Depth>],
  before: [Stage],
  after: [Stage],
  at: Int,
) {
  require dryness.are_in_sequence(before), dryness.are_in_sequence(after)
  require dryness.is_cut(before, after, at)

  claim if dryness.judge_stages(readings, before) returns was
      and dryness.judge_stages(readings, after) returns now {
    Assessment { field, findings: was }.answer() == Assessment { field, findings: now }.answer()
  }

  dryness.cutting_keeps_the_verdicts(readings, before, after, at)
}
