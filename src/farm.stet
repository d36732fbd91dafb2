// Gathers the records of any number of traces by field.
import ./period { Period }
import ./record
import ./sample { Depth, GateState, Position, Sample }

// A field always has at least one sample, since it comes from a record.
pub type Field {
  pub readonly depths: List<Sample<Depth>> = [],
  pub readonly gates: Map<Text, List<Sample<GateState>>> = Map(),
}

pub type Farm { pub readonly fields: Map<Text, Field>, pub readonly damaged_count: Int }

pub fn Farm.new() -> Farm { Farm { fields: Map(), damaged_count: 0 } }

// Fails with the damage, after counting it, if the line is neither blank nor a good record.
pub fn Farm.add_line(edit self, line: [u8], position: Position) {
  if line.trim().is_empty() { return }
  parsed = record.parse(line, position) catch damage {
    @damaged_count += 1
    fail damage
  }

  edit field = @fields.get_or_insert(parsed.field, Field {})
  match parsed.content {
    :depths(samples) => field.depths.extend(samples)
    :gate(name, samples) => field.gates.get_or_insert(name, []).extend(samples)
  }
}

// Runs from the start of the field's earliest record to the end of its latest, whether they're
// about water or gates, and even if all of their readings are missing.
pub fn Field.period(self) -> Period {
  var whole: Period? = none
  widen(edit whole, @depths)
  for _, samples in @gates { widen(edit whole, samples) }
  whole else panic("a field has at least one sample")
}

fn widen<T>(edit whole: Period?, samples: [Sample<T>]) {
  for next in samples { whole = (whole else next.period).spanning(next.period) }
}
