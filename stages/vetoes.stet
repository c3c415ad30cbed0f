// The vetoes of one reader's sensors. They take the vetoed hits out of each batch before the rings
// see it, so nothing that the rings do can affect them.

import ./hits { BlindSpan, Hit, SensorId, Span }
import ./meter { Meter, Veto }
import ./reader { BadInput, Share }

pub type Vetoes {
  pub readonly veto: Veto,
  pub readonly share: Share,
  pub readonly meters: List<Meter>,
  // Every hit from before this time has been counted.
  pub readonly until: Int = 0,
  // The vetoes that ended before this time have been handed over.
  pub readonly horizon: Int = 0,
}

pub fn Vetoes.new(veto: Veto, share: Share) -> Vetoes {
  Vetoes { veto, share, meters: List.filled(Int(share.end - share.first), Meter()) }
}

// Counts a batch that ends at `until`, and leaves just the hits that aren't vetoed in `admitted`.
// None of a bad batch is counted.
pub fn Vetoes.sift(edit self, hits: [Hit], until: Int, edit admitted: List<Hit>) fails BadInput {
  reader.check(@share, hits, @until, until)
  admitted.clear()
  for hit in hits {
    if not @meters[hit.sensor - @share.first].add(@veto, hit) { admitted.push(hit) }
  }

  @until = until
}

// Returns the vetoes that ended before `horizon`, and that no earlier call has.
pub fn Vetoes.release(edit self, horizon: Int) -> List<BlindSpan> {
  var ended = List<BlindSpan>()
  if min(horizon, @until) <= @horizon { return ended }
  @horizon = min(horizon, @until)
  for edit meter in @meters { meter.release(@horizon, edit ended) }
  ended
}

// Returns the sensors whose vetoes touch a window, in rising order.
pub fn Vetoes.sensors_in(self, window: Span) -> List<SensorId> {
  var sensors = List<SensorId>()
  for ring, meter in @meters {
    if meter.is_vetoed_in(window) { sensors.push(@share.first + u32(ring)) }
  }

  sensors
}

// Returns the vetoes that `release` hasn't, as far as they've been read.
pub fn Vetoes.unreported(self) -> List<BlindSpan> {
  @meters.flat_map(meter => meter.unreported(@until))
}
