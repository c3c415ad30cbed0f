// A slow and obvious readout for the tests to compare with. It calls none of the real one's code.

import ./hits { Hit, Span }
import ./trigger { Position, Rule }

// Sensors on one vertical line, 10 m apart.
pub fn line_of(count: Size) -> List<Position> {
  List.filled_by(count, i => Position { x: 0.0, y: 0.0, z: 10.0 * F64(i) })
}

fn distance(a: Position, b: Position) -> F64 {
  ((a.x - b.x).powi(2) + (a.y - b.y).powi(2) + (a.z - b.z).powi(2)).sqrt()
}

// Returns a window for each hit at which the rule fires.
pub fn pins(rule: Rule, positions: [Position], hits: [Hit]) -> List<Span> {
  bright = hits.filter(hit => hit.charge >= rule.min_charge)
  var windows = List<Span>()
  for hit in bright {
    lately = bright.filter(other => hit.time - rule.within_ns <= other.time <= hit.time)
    fired = Set.of(lately.map(other => other.sensor)).keys()
    fires = fired.any(center => {
      group = fired.filter(other => distance(positions[center], positions[other]) <= rule.radius)
      group.size >= rule.min_sensors and group.has(hit.sensor)
    })

    first = max(hit.time - rule.within_ns - rule.before_ns, 0)
    if fires { windows.push(Span { first, last: hit.time + rule.after_ns }) }
  }

  windows
}

// Joins windows that share a nanosecond until none do, and returns them in order.
pub fn merged(windows: [Span]) -> List<Span> {
  var done = List<Span>()
  for window in windows {
    touched = done.filter(other => max(other.first, window.first) <= min(other.last, window.last))
    done.retain(other => not touched.has(other))
    var (first, last) = (window.first, window.last)
    for other in touched {
      (first, last) = (min(first, other.first), max(last, other.last))
    }

    done.push(Span { first, last })
  }

  done.sorted_by(window => window.first)
}
