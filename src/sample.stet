import ./period { Period }

// Where a record is: which of the traces it's in, from 0, and on which line, from 1.
pub data Position { trace: Int, line: Int }

pub Position is Ordered

pub fn Position.text(self, trace_names: [Text]) -> Text { "{trace_names[@trace]}:{@line}" }

// What one record says of the water or of a gate during one period. `value` is none where the
// logger didn't know, so that no depth has to stand for "missing".
pub data Sample<T> { period: Period, value: T?, position: Position }

// Millimeters of water above the soil surface. Water that's below the surface has a negative depth.
pub type Depth = Int

pub type GateState = open | closed
