// Keeps each field's stages, in order of time and with none overlapping.
import sorted { SortedMap }
import ./dryness { Stage }
import ./plan_line { Fault }

pub type Plan { fields: Map<Text, Schedule> }
  claim every _, schedule in @fields { schedule.by_end.entries().size > 0 }

pub fn Plan.new() -> Plan { Plan { fields: Map() } }

pub spec fn Plan.has_field(self, field: Str) -> Bool { @fields.has(field) }

pub spec fn Plan.has(self, field: Str, stage: Stage) -> Bool {
  @fields.get(field) is some(schedule) and schedule.has(stage)
}

// One of the field's stages ends at `start`, another begins a minute later, and none lies between.
pub spec fn Plan.has_stray_minute(self, field: Str, start: Moment) -> Bool {
  (any stage: Stage { @has(field, stage) and stage.period.end == start })
    and (any stage: Stage { @has(field, stage) and stage.period.start - start == 1m })
    and every stage: Stage {
      if @has(field, stage) {
        stage.period.end <= start or stage.period.start - start >= 1m
      }
    }
}

pub fn Plan.field_names(self) -> List<Text> {
  claim every field: Text {
    result.count_of(field) == if @has_field(field) { 1 } else { 0 }
  }

  @fields.keys()
}

// Returns the field's stages in order of time, which are none if it isn't in the plan.
pub fn Plan.stages_of(self, field: Str) -> List<Stage> {
  claim dryness.are_in_sequence(result)
  claim every stage: Stage { result.has(stage) == @has(field, stage) }
  claim (result.size > 0) == @has_field(field)

  if @fields.get(field) is some(schedule) { schedule.by_end.values() } else { [] }
}

pub data StrayMinute { field: Text, start: Moment }

// Ending a stage at 23:59 leaves such a minute, which would cut a spell in two. Returns the
// earliest of the first field by name.
pub fn Plan.first_stray_minute(self) -> StrayMinute? {
  claim match result {
    some(stray) => @has_stray_minute(stray.field, stray.start)
    none => every field: Text, start: Moment { not @has_stray_minute(field, start) }
  }

  for field in @field_names().sorted() {
    if @stray_minute_of(field) is some(start) { return StrayMinute { field, start } }
  }

  none
}

fn Plan.stray_minute_of(self, field: Str) -> Moment? {
  claim match result {
    some(start) => @has_stray_minute(field, start)
    none => every start: Moment { not @has_stray_minute(field, start) }
  }

  stages = @stages_of(field)
  for at in 1..stages.size {
    end = stages[at - 1].period.end
    if stages[at].period.start - end == 1m { return end }
  }

  none
}

// Fails with a Fault if the line is neither blank nor a stage that fits beside the others.
pub fn Plan.add_line(edit self, line: [u8]) {
  spec content = plan_line.without_marks(line)
  spec is_blank = content.trim().size == 0
  claim succeeds
    == (is_blank
      or (plan_line.parse(content) returns entry and not any other: Stage {
        (old self).has(entry.field, other) and other.period.overlaps(entry.stage.period)
      }))

  // The stage is added to its own field, and nothing else is added or lost.
  claim if is_blank { identical(self, old self) }
  claim if succeeds and not is_blank and plan_line.parse(content) returns entry {
    every field: Text, stage: Stage {
      @has(field, stage)
        == ((old self).has(field, stage) or (field == entry.field and stage == entry.stage))
    }
  }

  unmarked = plan_line.without_marks(line)
  if unmarked.trim().is_empty() { return }
  entry = plan_line.parse(unmarked)
  @fields.get_or_insert(entry.field, Schedule { by_end: SortedMap.new() }).add(entry.stage)
}

// One field's stages.
type Schedule { by_end: SortedMap<Moment, Stage> }
  claim @by_end.is_valid()
  claim every entry in @by_end.entries() { entry.key == entry.value.period.end }
  claim every entry in @by_end.entries() {
    every other in @by_end.entries() {
      if entry.key < other.key { entry.key <= other.value.period.start }
    }
  }

spec fn Schedule.has(self, stage: Stage) -> Bool {
  any entry in @by_end.entries() { entry.value == stage }
}

fn Schedule.add(edit self, take stage: Stage) {
  claim fails
    == any entry in (old self).by_end.entries() { entry.value.period.overlaps((old stage).period) }
  claim if fails { identical(self, old self) }
  claim if succeeds {
    every other: Stage { @has(other) == ((old self).has(other) or other == old stage) }
  }

  claim if succeeds { @by_end.entries().size > 0 }

  // Of the stages that end after this one starts, the first is the one that begins earliest.
  var later = @by_end.iter().greater_than(stage.period.start)
  if later.next() is some(next) and next.value.period.start < stage.period.end {
    fail Fault.overlaps
  }

  _ = @by_end.put(stage.period.end, stage)
}
