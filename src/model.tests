// Draws traces, and works out their report a slot at a time from README.md and NOTES.md. It calls
// none of the program's code.
import ./helpers { sealed }

// Everything begins and ends at a slot's edge. With this size, lengths have days, hours and
// minutes.
const slot_minutes = 450

// There are few of each thing, so that records often meet. Both lists of names are in byte order.
const field_names: List<Text> = ["West", "east"]
const gate_names: List<Text> = ["10", "9"]
pub const trace_names: List<Text> = ["one", "two"]

type OneOfTwo = Int where 0 <= it <= 1
type StartSlot = Int where 0 <= it <= 7
type SlotCount = Int where 1 <= it <= 3
type SmallDepth = Int where -3 <= it <= 1
type Readings = List<SmallDepth?> where 1 <= it.size <= 5
type Standing = open | closed
type Runs = List<(Standing?, SlotCount)> where 1 <= it.size <= 3
type Subject = water(step: SlotCount, Readings) | gate(OneOfTwo, Runs)
type Flaw = cut_short | altered | bad_last_word

pub data Logged {
  trace: OneOfTwo,
  field: OneOfTwo,
  start: StartSlot,
  subject: Subject,
  flaw: Flaw?,
  follows_blank_line: Bool,
}

pub type Records = List<Logged> where it.size <= 7

// Makes the records intact, and about one field and one gate. As drawn, they seldom pile up three
// deep, or give a field enough readings for a NO.
pub fn crowded(records: [Logged]) -> List<Logged> {
  records.map(logged => {
    subject: Subject = if logged.subject is :gate(_, runs) {
      :gate(0, runs)
    } else {
      logged.subject
    }

    Logged { ..logged, field: 0, subject, flaw: none }
  })
}

fn Logged.line(self) -> Text {
  head = "{field_names[@field]} {time_word(@start)}"
  body = match @subject {
    :water(step, readings) => "D {head} {step * slot_minutes} "
      + readings.map(reading => if reading is some(depth) { "{depth}" } else { "?" }).join(" ")
    :gate(gate, runs) => "G {head} {gate_names[gate]} "
      + runs
        .map(((state, slots)) => "{(state?.name else "?")[..1]}{slots * slot_minutes}")
        .join(" ")
  }

  match @flaw {
    none => sealed(body)
    some(:cut_short) => body
    some(:altered) => sealed(body).replace("2026", "2027")
    some(:bad_last_word) => sealed("{body} ERR")
  }
}

pub fn trace_text(records: [Logged], trace: Int) -> Text {
  records
    .filter(logged => logged.trace == trace)
    .map(logged => "{if logged.follows_blank_line { "\n" } else { "" }}{logged.line()}\n")
    .join("")
}

// Returns a record's file and line, as in "two:3".
fn place_of(records: [Logged], at: Int) -> Text {
  trace = records[at].trace
  "{trace_names[trace]}:{trace_text(records[..at + 1], trace).count("\n")}"
}

// The place of each damaged record and the message for each empty trace, in the order in which
// they're read.
pub fn complaints(records: [Logged]) -> List<Text> {
  var found = List<Text>()
  for trace, name in trace_names {
    if not records.any(logged => logged.trace == trace) { found.push("{name}: no records") }
    for at, logged in records {
      if logged.trace == trace and logged.flaw is not none { found.push(place_of(records, at)) }
    }
  }

  found
}

// What an intact record says of one slot, about the water if it has no gate.
data Fact { field: Text, gate: Text?, slot: Int, value: Text?, place: Text }

fn facts_in(records: [Logged]) -> List<Fact> {
  var facts = List<Fact>()
  for at, logged in records {
    if logged.flaw is not none { continue }
    var gate: Text? = none, values = List<Text?>()
    match logged.subject {
      :water(step, readings) => for reading in readings {
        values.grow_by(step, reading.map(depth => "{depth}"))
      }
      :gate(which, runs) => {
        gate = gate_names[which]
        for (state, slots) in runs { values.grow_by(slots, state.map(known => "{known.name}")) }
      }
    }

    place = place_of(records, at)
    for offset, value in values {
      facts.push(Fact {
        field: field_names[logged.field],
        gate,
        slot: logged.start + offset,
        value,
        place,
      })
    }
  }

  facts
}

data Slot { number: Int, label: Text, values: List<Text> }

fn slots_of(facts: [Fact], gate: Text?, start: Int, end: Int) -> List<Slot> {
  List.filled_by(end - start, offset => {
    number = start + offset
    values =
      facts.filter(fact => fact.gate == gate and fact.slot == number).filter_map(fact => fact.value)
    value = values.first() else return Slot { number, label: "unknown", values }
    if values.any(other => other != value) { return Slot { number, label: "disputed", values } }
    label: Text = if gate is not none {
      value
    } else if value.starts_with("-") {
      "underground"
    } else {
      "flooded"
    }

    Slot { number, label, values }
  })
}

fn Slot.depths(self) -> List<Int> { @values.filter_map(value => value.to_int()) }

fn time_text(slot: Int) -> Text {
  minutes = slot * slot_minutes
  "2026-06-{(1 + minutes / 1440).zero_pad(2)} {(minutes % 1440 / 60).zero_pad(2)}:{(minutes % 60).zero_pad(2)}"
}

// The first slot that's shown. At 0 that's all of them, as if there were no --since.
pub type SinceSlot = Int where 0 <= it <= 16

pub fn time_word(slot: Int) -> Text { time_text(slot).replace(" ", "T") }

fn reaches(run: [Slot], since: Int) -> Bool { run.any(slot => slot.number >= since) }

fn minutes_text(minutes: Int) -> Text {
  if minutes == 0 { return "0m" }
  var parts = List<Text>()
  if minutes >= 1440 { parts.push("{minutes / 1440}d") }
  if minutes % 1440 >= 60 { parts.push("{minutes % 1440 / 60}h") }
  if minutes % 60 > 0 { parts.push("{minutes % 60}m") }
  parts.join(" ")
}

fn slots_text(count: Int) -> Text { minutes_text(count * slot_minutes) }

fn row(start: Int, count: Int, rest: Str) -> Text {
  "{time_text(start)} to {time_text(start + count)} {slots_text(count)} {rest}"
}

// A dispute has a row for each slot here. See `with_disputes_checked`.
fn timeline_rows(slots: [Slot]) -> List<Text> {
  slots.chunks_by(slot => slot.label).flat_map(run => {
    label = run[0].label
    if label == "disputed" { return run.map(slot => row(slot.number, 1, label)) }
    depths = run.flat_map(slot => slot.depths())
    range: Text = match (depths.min(), depths.max()) {
      (some(low), some(high)) if low < high => " between {low} and {high} mm"
      (some(only), _) => " {only} mm"
      else => ""
    }

    [row(run[0].number, run.size, "{label}{range}")]
  })
}

type LimitDepth = Int where -2 <= it <= 1
type LimitSlots = Int where 0 <= it <= 4

// The time allowed is a whole number of slots, or a minute less.
pub data Question { depth: LimitDepth, slots: LimitSlots, is_minute_short: Bool }

pub fn Question.minutes(self) -> Int { max(@slots * slot_minutes - Int(@is_minute_short), 0) }

fn Question.is_too_long(self, run: [Slot]) -> Bool { run.size * slot_minutes > @minutes() }
fn Question.is_dry(self, slot: Slot) -> Bool { slot.depths().max() is some(most) and most < @depth }

fn Question.is_wet(self, slot: Slot) -> Bool {
  slot.depths().min() is some(least) and least >= @depth
}

fn doubt_rows(water: [Slot], since: Int, question: Question) -> List<Text> {
  water.split_where(slot => question.is_wet(slot)).filter_map(run => {
    if not reaches(run, since) { return none }
    dry_count = run.count(slot => question.is_dry(slot))
    is_first = run.first() == water.first()
    is_last = run.last() == water.last()
    if not (question.is_too_long(run) or is_first or is_last) { return none }

    var reasons: List<Text> = ["{slots_text(dry_count)} measured dry"]
    if dry_count < run.size { reasons.push("{slots_text(run.size - dry_count)} in gaps") }
    if is_first { reasons.push("no records before it") }
    if is_last { reasons.push("no records after it") }
    row(run[0].number, run.size, "can't tell {reasons.join(", ")}")
  })
}

fn Question.text(self) -> Text {
  side = ["below", "at", "above"][@depth.sign() + 1]
  "Drier than {@depth} mm ({side} the surface) for over {minutes_text(@minutes())}?"
}

fn reason_for_no(spell_sizes: [Int], shown: [Slot], question: Question) -> Text {
  if spell_sizes.max() is some(longest) {
    return "the longest measured spell was {slots_text(longest)}"
  }

  if shown.flat_map(slot => slot.depths()).any(depth => depth < question.depth) {
    "it was measured that dry only where records disagree"
  } else {
    "it was never measured that dry"
  }
}

// `warning` is what follows a NO.
fn answer_lines(water: [Slot], since: Int, question: Question, warning: [Text]) -> List<Text> {
  asked = question.text()
  spells =
    water.split_where(slot => not question.is_dry(slot)).filter(spell => reaches(spell, since))
  too_dry = spells
    .filter(spell => question.is_too_long(spell))
    .map(spell => row(spell[0].number, spell.size, "too dry all measured"))
  if not too_dry.is_empty() { return ["{asked} YES"] + too_dry }

  doubts = doubt_rows(water, since, question)
  if not doubts.is_empty() { return ["{asked} OPEN"] + doubts }

  shown = water.filter(slot => slot.number >= since)
  reason = reason_for_no(spells.map(spell => spell.size), shown, question)
  ["{asked} NO, {reason}"] + warning
}

// The first slot of a field's period, and the one after its last.
fn span_of(facts: [Fact]) -> (Int, Int)? {
  numbers = facts.map(fact => fact.slot)
  (try numbers.min(), (try numbers.max()) + 1)
}

fn field_lines(field: Str, facts: [Fact], start: Int, end: Int) -> List<Text> {
  if end <= start {
    return ["Field {field}, no records since {time_text(start)}"]
  }

  var lines: List<Text> = ["Field {field}, {time_text(start)} to {time_text(end)}", "Water"]
  lines += timeline_rows(slots_of(facts, none, start, end))
  for gate in gate_names {
    if not facts.any(fact => fact.gate == gate) { continue }
    lines.push("Gate {gate}")
    lines += timeline_rows(slots_of(facts, gate, start, end))
  }

  lines
}

pub fn expected_report(records: [Logged], question: Question?, since: Int = 0) -> List<Text> {
  all_facts = facts_in(records)
  var parts = List<List<Text>>()
  for field in field_names {
    facts = all_facts.filter(fact => fact.field == field)
    (start, end) = span_of(facts) else continue
    var lines = field_lines(field, facts, max(start, since), end)
    if question is some(asked) and since < end {
      var warning = List<Text>()
      if records.any(logged => logged.flaw is not none) {
        period = "{time_text(max(start, since))} to {time_text(end)}"
        warning.push("That covers only {period}. A damaged record may hide a spell outside it.")
      }

      lines += answer_lines(slots_of(facts, none, start, end), since, asked, warning)
    }

    parts.push(lines)
  }

  whole_report(parts, records)
}

fn whole_report(take parts: List<List<Text>>, records: [Logged]) -> List<Text> {
  damaged_count = records.count(logged => logged.flaw is not none)
  if parts.is_empty() { parts.push(["There are no readable records."]) }
  if damaged_count > 0 {
    noun = if damaged_count == 1 { "record" } else { "records" }
    parts.push([
      "Left out: {damaged_count} damaged {noun}, which may be about fields or times not shown here.",
    ])
  }

  parts.join([""])
}

// These are in byte order, and no record is about the middle one.
const planned_names: List<Text> = ["West", "dry", "east"]

type StageSlots = Int where 1 <= it <= 6

// A stage follows the one before it, at once or after a slot.
data Growth { name: OneOfTwo, pause: OneOfTwo, slots: StageSlots, question: Question }

type Growths = List<Growth> where it.size <= 5

pub data Crops { fields: [Growths; 3], is_listed_backward: Bool }

data Stage { name: Text, start: Int, end: Int, question: Question }

fn Crops.stages_of(self, field: Int) -> List<Stage> {
  var stages = List<Stage>()
  for growth in @fields[field] {
    start = (stages.last()?.end else 0) + growth.pause
    name = ["tillering", "flowering"][growth.name]
    stages.push(Stage { name, start, end: start + growth.slots, question: growth.question })
  }

  stages
}

pub fn plan_text(crops: Crops) -> Text {
  var lines = List<Text>()
  for at, field in planned_names {
    for stage in crops.stages_of(at) {
      times = [stage.start, stage.end].map(slot => time_word(slot)).join(" ")
      lines.push(
        "{field} {stage.name} {times} {stage.question.depth} {stage.question.minutes()}m\n"
      )
    }
  }

  if crops.is_listed_backward { lines.reverse() }
  lines.join("")
}

type Judged = dry | wet | gap | in_no_stage

fn judged(slot: Slot, stages: [Stage]) -> Judged {
  stage = stages.first_where(each => each.start <= slot.number < each.end) else return :in_no_stage
  if stage.question.is_dry(slot) { :dry } else if stage.question.is_wet(slot) { :wet } else { :gap }
}

// Returns the answer's word, and the lines that give it.
fn stage_answer(facts: [Fact], stages: [Stage], stage: Stage) -> (Text, List<Text>) {
  question = stage.question
  so_far = slots_of(facts, none, 0, stage.end)
  spells = so_far
    .split_where(slot => judged(slot, stages) != :dry)
    .filter(spell => spell.any(slot => slot.number >= stage.start))
  too_dry = spells
    .filter(spell => question.is_too_long(spell))
    .map(spell => row(spell[0].number, spell.size, "too dry all measured"))
  if not too_dry.is_empty() { return ("YES", ["{question.text()} YES"] + too_dry) }

  doubts = so_far
    .split_where(slot => judged(slot, stages) is :wet | :in_no_stage)
    .filter(run => run.any(slot => slot.number >= stage.start) and question.is_too_long(run))
    .map(run => {
      gap_count = run.count(slot => judged(slot, stages) == :gap)
      totals = "{slots_text(run.size - gap_count)} measured dry, {slots_text(gap_count)} in gaps"
      row(run[0].number, run.size, "can't tell {totals}")
    })

  if not doubts.is_empty() { return ("OPEN", ["{question.text()} OPEN"] + doubts) }

  reason = reason_for_no(spells.map(spell => spell.size), so_far[stage.start..], question)
  ("NO", ["{question.text()} NO, {reason}"])
}

// Each answer is a word and its stage's name.
fn summary_of(answers: [(Text, Text)], stages: [Stage]) -> Text {
  if stages.is_empty() { return "not in the plan" }
  if answers.is_empty() { return "no stages left" }
  var lists = List<Text>()
  for word in ["YES", "OPEN"] {
    names = answers.filter(answer => answer.0 == word).map(answer => answer.1)
    if not names.is_empty() { lists.push("{word} in {names.join(", ")}") }
  }

  if lists.is_empty() { "NO" } else { lists.join("; ") }
}

pub fn expected_plan_report(records: [Logged], crops: Crops, since: Int = 0) -> List<Text> {
  all_facts = facts_in(records)
  var parts = List<List<Text>>(), summaries = List<Text>()
  for at, field in planned_names {
    facts = all_facts.filter(fact => fact.field == field)
    stages = crops.stages_of(at)
    if facts.is_empty() and stages.is_empty() { continue }
    var lines: List<Text> = match span_of(facts) {
      some((start, end)) => field_lines(field, facts, max(start, since), end)
      none => ["Field {field}, no records"]
    }

    var answers = List<(Text, Text)>()
    for planned in stages {
      if planned.end <= since { continue }
      stage = Stage { ..planned, start: max(planned.start, since) }
      (word, answer) = stage_answer(facts, stages, stage)
      lines += ["Stage {stage.name}, {time_text(stage.start)} to {time_text(stage.end)}"] + answer
      answers.push((word, stage.name))
    }

    parts.push(lines)
    summaries.push("{field}: {summary_of(answers, stages)}")
  }

  ranked = [": YES", ": OPEN", ": NO", ": no stages", ": not"].flat_map(
    answer => summaries.filter(summary => summary.contains(answer))
  )
  if not parts.is_empty() { parts.push(["Too dry under the plan?"] + ranked) }
  whole_report(parts, records)
}

fn slot_at(date: Str, clock: Str) -> Int {
  for slot in 0..30 {
    if time_text(slot) == "{date} {clock}" { return slot }
  }

  panic("no record begins or ends at {date} {clock}")
}

// Returns the report's lines with single spaces. A dispute may name any two records that disagree,
// so this checks the two that it names, and puts a row for each slot in its place.
pub fn with_disputes_checked(printed: Str, records: [Logged]) -> List<Text> {
  facts = facts_in(records)
  var lines = List<Text>(), field = "", gate: Text? = none, sides_above = ""
  for spaced in printed.lines() {
    words = spaced.words().list()
    line = words.join(" ")
    if words is ["Field", name, ..] { field = name.trim_suffix(",") }
    if words is ["Water"] { gate = none }
    if words is ["Gate", name] { gate = name }
    (_, some(sides)) = line.cut_text(" disputed ") else {
      lines.push(line)
      sides_above = ""
      continue
    }

    // A row lasts until there's something else to say.
    expect sides != sides_above
    sides_above = sides

    start = slot_at(words[0], words[1])
    end = slot_at(words[3], words[4])
    expect start < end and line == row(start, end - start, "disputed {sides}")

    (first, some(second)) = sides.cut_text(", but ") else panic("a dispute has two sides")
    expect first.cut_text(" says ").1 != second.cut_text(" says ").1
    unit = if gate is none { " mm" } else { "" }
    for slot in start..end {
      said = facts
        .filter(fact => fact.field == field and fact.gate == gate and fact.slot == slot)
        .filter_map(fact => fact.value.map(value => "{fact.place} says {value}{unit}"))
      expect said.has(first) and said.has(second)
      lines.push(row(slot, 1, "disputed"))
    }
  }

  lines
}
