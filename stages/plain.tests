// A slow and obvious readout for the tests to compare with. It calls none of the real one's code.

import ./hits { BlindSpan, Hit, Span }
import ./meter { Veto }
import ./trigger { Position, Rule }

// Sensors on one vertical line, 10 m apart.
pub fn line_of(count: Size) -> List<Position> {
  List.filled_by(count, i => Position { x: 0.0, y: 0.0, z: 10.0 * F64(i) })
}

fn distance(a: Position, b: Position) -> F64 {
  ((a.x - b.x).powi(2) + (a.y - b.y).powi(2) + (a.z - b.z).powi(2)).sqrt()
}

// Returns a window for each hit at which the rule fires.
pub fn pins(rule: Rule, positions: [Position], hits: [Hit]) -> List<Span> {
  bright = hits.filter(hit => hit.charge >= rule.min_charge)
  var windows = List<Span>()
  for hit in bright {
    lately = bright.filter(other => hit.time - rule.within_ns <= other.time <= hit.time)
    fired = Set.of(lately.map(other => other.sensor)).keys()
    fires = fired.any(center => {
      group = fired.filter(other => distance(positions[center], positions[other]) <= rule.radius)
      group.size >= rule.min_sensors and group.has(hit.sensor)
    })

    first = max(hit.time - rule.within_ns - rule.before_ns, 0)
    if fires { windows.push(Span { first, last: hit.time + rule.after_ns }) }
  }

  windows
}

// Joins windows that share a nanosecond until none do, and returns them in order.
pub fn merged(windows: [Span]) -> List<Span> {
  var done = List<Span>()
  for window in windows {
    touched = done.filter(other => max(other.first, window.first) <= min(other.last, window.last))
    done.retain(other => not touched.has(other))
    var (first, last) = (window.first, window.last)
    for other in touched {
      (first, last) = (min(first, other.first), max(last, other.last))
    }

    done.push(Span { first, last })
  }

  done.sorted_by(window => window.first)
}

// Returns the first of a rule's candidates, and every `prescale`th after it.
pub fn one_in(prescale: Int, candidates: [Span]) -> List<Span> {
  candidates.chunks(prescale).map(group => group[0])
}

// Returns one sensor's vetoes, as far as they go before `until`.
pub fn vetoes(
  veto: Veto,
  sensor: u32,
  hits: [Hit],
  until: Int = Int.max_value(),
) -> List<BlindSpan> {
  times = hits.filter(hit => hit.sensor == sensor).map(hit => hit.time)
  var found = List<BlindSpan>(), free_from = 0
  for time in times {
    var slice = time / veto.slice_ns
    count = times.count(other => other / veto.slice_ns == slice and other <= time)
    if time < free_from or count < veto.limit { continue }

    slice += 1
    while times.count(other => other / veto.slice_ns == slice) > veto.quiet { slice += 1 }
    free_from = (slice + 1) * veto.slice_ns
    if time + 1 >= until { continue }
    span = Span { first: time + 1, last: min(free_from, until) - 1 }
    vetoed = times.count(other => span.first <= other <= span.last)
    found.push(BlindSpan { sensor, span, lost: 0, is_veto: true, vetoed })
  }

  found
}

pub fn is_vetoed(hit: Hit, all: [BlindSpan]) -> Bool {
  all.any(run => run.sensor == hit.sensor and run.span.first <= hit.time <= run.span.last)
}
