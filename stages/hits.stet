// The values that every stage of the readout shares.

// Nanoseconds from a start of the caller's choice. The limit, some 146 years, leaves room in an Int
// for a window around any time.
pub type Time = Int where 0 <= it < 1 << 62

// A position in the list of the telescope's sensors.
pub type SensorId = u32

// One flash of light at one sensor. The charge says how bright it was, in any unit.
pub data Hit { time: Time, sensor: SensorId, charge: u32 }

// A stretch of time in nanoseconds, which includes both of its ends.
pub data Span { first: Int, last: Int } where 0 <= first <= last

pub fn Span.has(self, time: Int) -> Bool { @first <= time <= @last }

pub fn span_around(spans: [Span]) -> Span {
  require not spans.is_empty()
  claim every span in spans { result.first <= span.first and span.last <= result.last }

  var whole = spans[0]
  for span in spans {
    whole = Span { first: min(whole.first, span.first), last: max(whole.last, span.last) }
  }

  whole
}

// An unbroken run of hits that one sensor lost, from the first to the last. Its ring was full for
// all of that time.
//
// If `is_veto` is set, it's one of the sensor's vetoes instead. That has no lost hits, and any
// number of vetoed ones.
pub data BlindSpan {
  sensor: SensorId,
  span: Span,
  lost: Int,
  is_veto: Bool = false,
  vetoed: Int = 0,
}

// Claims are written in these terms.

pub spec fn contains(outer: Span, inner: Span) -> Bool {
  outer.first <= inner.first and inner.last <= outer.last
}

pub spec fn on_sensor(hits: [Hit], sensor: Int) -> List<Hit> {
  hits.filter(hit => hit.sensor == sensor)
}

pub spec fn at_least(hits: [Hit], charge: Int) -> List<Hit> {
  hits.filter(hit => hit.charge >= charge)
}

pub spec fn are_in_time_order(hits: [Hit]) -> Bool {
  every later in 0..hits.size {
    every earlier in 0..later { hits[earlier].time <= hits[later].time }
  }
}

pub spec fn in_windows(hits: [Hit], windows: [Span]) -> List<Hit> {
  hits.filter(hit => is_in_windows(hit.time, windows))
}

pub spec fn is_in_windows(time: Int, windows: [Span]) -> Bool {
  any window in windows { window.first <= time <= window.last }
}

pub spec fn spans_of(runs: [BlindSpan], sensor: Int) -> List<BlindSpan> {
  runs.filter(run => run.sensor == sensor)
}

pub proof fn counts_in_windows(hits: [Hit], windows: [Span]) {
  claim every hit: Hit {
    in_windows(hits, windows).count_of(hit)
      == if is_in_windows(hit.time, windows) { hits.count_of(hit) } else { 0 }
  }
}
