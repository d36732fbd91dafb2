// Cuts a field's period at --since, and lays out its timelines from there on.
import ./farm { Farm, Field }
import ./period { Period }
import ./sample { Depth, GateState }
import ./timeline { Stretch }

// How much of a field's records there is to show.
pub type Coverage = no_records | none_since(Moment) | shown(Excerpt)

// `shown` is the end of the field's `whole` period, or all of it.
pub type Excerpt {
  pub readonly field: read Field,
  pub readonly whole: Period,
  pub readonly shown: Period,
}
  claim @field.lies_within(@whole) and @whole.includes(@shown.start) and @shown.end == @whole.end

pub fn coverage_of(farm: Farm, name: Str, since: Moment?) -> Coverage {
  from farm

  field = farm.fields.get(name) else return :no_records
  whole = field.period()
  if since is some(since_time) and whole.end <= since_time { return :none_since(since_time) }
  :shown(Excerpt { field, whole, shown: whole.since(since else whole.start) })
}

pub fn Excerpt.water(self) -> List<Stretch<Depth>> {
  timeline.build_since(@field.depths, @whole, @shown.start)
}

pub fn Excerpt.gate_names(self) -> List<Text> { @field.gates.keys().sorted() }

pub fn Excerpt.gate(self, name: Str) -> List<Stretch<GateState>> {
  timeline.build_since(@field.gates[name], @whole, @shown.start)
}
