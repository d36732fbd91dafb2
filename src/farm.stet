// Gathers the records of any number of traces by field.
import ./period { Period }
import ./record { Record }
import ./sample { Depth, GateState, Position, Sample }

// A field always has at least one sample, since it comes from a record.
pub type Field {
  pub readonly depths: List<Sample<Depth>> = [],
  pub readonly gates: Map<Text, List<Sample<GateState>>> = Map(),
}

pub type Farm {
  pub readonly fields: Map<Text, Field> = Map(),
  pub readonly damaged_count: Int = 0,
  empty_trace_count: Int = 0,
  is_trace_empty: Bool = true,  // the trace that's being read has had only blank lines so far
}

pub fn Farm.new() -> Farm { Farm {} }

pub fn Farm.has_bad_input(self) -> Bool { @damaged_count > 0 or @empty_trace_count > 0 }

pub spec fn Farm.depths_of(self, field: Text) -> [Sample<Depth>] {
  if @fields.get(field) is some(found) { found.depths } else { [] }
}

spec fn Farm.has_gate(self, field: Text, gate: Text) -> Bool {
  @fields.get(field) is some(found) and found.gates.has(gate)
}

spec fn Farm.runs_of(self, field: Text, gate: Text) -> [Sample<GateState>] {
  if @fields.get(field) is some(found) and found.gates.get(gate) is some(runs) { runs } else { [] }
}

// The record's samples follow those of its own field or gate, and nothing else is added or lost.
spec fn Farm.adds(self, before: Farm, added: Record) -> Bool {
  (every field: Text {
    @fields.has(field) == (before.fields.has(field) or field == added.field)
  })
    and (every field: Text {
      if field == added.field and added.content is :depths(samples) {
        @depths_of(field) == before.depths_of(field) + samples
      } else {
        @depths_of(field) == before.depths_of(field)
      }
    })
    and every field: Text, gate: Text {
      if field == added.field and added.content is :gate(name, samples) and gate == name {
        @has_gate(field, gate) and @runs_of(field, gate) == before.runs_of(field, gate) + samples
      } else {
        @has_gate(field, gate) == before.has_gate(field, gate)
          and @runs_of(field, gate) == before.runs_of(field, gate)
      }
    }
}

// Fails with the damage, after counting it, if the line is neither blank nor a good record.
pub fn Farm.add_line(edit self, line: [u8], position: Position) {
  spec is_blank = line.trim().size == 0
  claim succeeds == (is_blank or record.parse(line, position) succeeds)
  claim if fails damage { record.parse(line, position) fails damage }
  claim @damaged_count == old @damaged_count + if fails { 1 } else { 0 }
  claim @is_trace_empty == (old @is_trace_empty and is_blank)

  // A damaged record adds nothing, and spoils nothing that was read before it.
  claim if fails or is_blank { identical(@fields, old @fields) }
  claim if succeeds and not is_blank {
    record.parse(line, position) returns parsed and @adds(old self, parsed)
  }

  if line.trim().is_empty() { return }
  @is_trace_empty = false
  parsed = record.parse(line, position) catch damage {
    @damaged_count += 1
    fail damage
  }

  edit field = @fields.get_or_insert(parsed.field, Field {})
  match parsed.content {
    :depths(samples) => field.depths.extend(samples)
    :gate(name, samples) => field.gates.get_or_insert(name, []).extend(samples)
  }
}

pub type EmptyTrace {}

// Follows each trace's last line. Fails, after counting the trace, if all of its lines were blank.
pub fn Farm.end_trace(edit self) {
  claim fails == old @is_trace_empty and @is_trace_empty
  claim @empty_trace_count == old @empty_trace_count + if fails { 1 } else { 0 }
  claim identical(@fields, old @fields) and @damaged_count == old @damaged_count

  if @is_trace_empty {
    @empty_trace_count += 1
    fail EmptyTrace {}
  }

  @is_trace_empty = true
}

spec fn is_within<T>(samples: [Sample<T>], whole: Period) -> Bool {
  every source in samples {
    whole.start <= source.period.start and source.period.end <= whole.end
  }
}

pub spec fn Field.lies_within(self, whole: Period) -> Bool {
  is_within(@depths, whole) and every _, runs in @gates { is_within(runs, whole) }
}

spec fn has_start<T>(samples: [Sample<T>], start: Moment) -> Bool {
  any source in samples { source.period.start == start }
}

spec fn has_end<T>(samples: [Sample<T>], end: Moment) -> Bool {
  any source in samples { source.period.end == end }
}

// Runs from the start of the field's earliest record to the end of its latest, whether they're
// about water or gates, and even if all of their readings are missing.
pub fn Field.period(self) -> Period {
  claim @lies_within(result)
  claim has_start(@depths, result.start) or any _, runs in @gates { has_start(runs, result.start) }
  claim has_end(@depths, result.end) or any _, runs in @gates { has_end(runs, result.end) }

  var whole: Period? = none
  widen(edit whole, @depths)
  for _, samples in @gates { widen(edit whole, samples) }
  whole else panic("a field has at least one sample")
}

fn widen<T>(edit whole: Period?, samples: [Sample<T>]) {
  claim (whole is none) == (old whole is none and samples.size == 0)
  claim if whole is some(now) {
    is_within(samples, now)
      and (if old whole is some(was) { now.start <= was.start and was.end <= now.end })
      and (has_start(samples, now.start) or (old whole is some(was) and was.start == now.start))
      and (has_end(samples, now.end) or (old whole is some(was) and was.end == now.end))
  }

  for next in samples { whole = (whole else next.period).spanning(next.period) }
}
