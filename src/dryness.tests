// The helpers that the tests in dryness/ share.
import ./helpers { hour, hours }
import ./sample { Position }

const position = Position { trace: 0, line: 1 }

// In these tests, a field is drawn with one character for each hour's readings.
table depths_of(symbol: u8) -> List<Depth?> {
  '~'  => [30]
  '='  => [-150]
  'd'  => [-151]
  '!'  => [-200, 30]
  else => [none]
}

fn readings_in(picture: Str) -> List<Sample<Depth>> {
  var readings = List<Sample<Depth>>()
  for at, symbol in picture.bytes {
    for value in depths_of(symbol) {
      readings.push(Sample { period: hours(at, at + 1), value, position })
    }
  }

  readings
}

fn doubt(
  start: Int,
  end: Int,
  measured_dry: Duration,
  earlier: Bool = false,
  later: Bool = false,
) -> Doubt {
  Doubt {
    period: hours(start, end),
    measured_dry,
    may_begin_earlier: earlier,
    may_end_later: later,
  }
}
