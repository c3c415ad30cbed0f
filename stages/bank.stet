// The rings of one reader's sensors, and the events that are built from all the readers' rings.

import ./board { Window }
import ./hits { BlindSpan, Hit, SensorId, Span }
import ./reader { Share }
import ./ring { Ring, Tally }

// What one reader's rings hold of a window.
pub data Fragment { hits: List<Hit>, blind_sensors: List<SensorId> }

// All that was stored in one merged window.
pub data Event {
  number: Int,  // Events are numbered from 0, in time order.
  window: Span,
  triggers: List<Int>,            // The positions of the rules that fired, in rising order.
  hits: List<Hit>,                // These are in order of time, and then of sensor.
  blind_sensors: List<SensorId>,  // The sensors that may have lost hits in the window.
}

// Whether the event is sure to have every hit that the sensors had in its window.
pub fn Event.is_complete(self) -> Bool { @blind_sensors.is_empty() }

pub type Bank { first: SensorId, rings: List<Ring> }

pub fn Bank.new(share: Share, ring_size: Size) -> Bank {
  rings = List.filled_by(Int(share.end - share.first), _ => Ring(ring_size))
  Bank { first: share.first, rings }
}

// Frees what's before `horizon` in every ring, and returns the blind spans that ended before it.
pub fn Bank.release(edit self, horizon: Int) -> List<BlindSpan> {
  var ended = List<BlindSpan>()
  for edit ring in @rings { ring.release(horizon, edit ended) }
  ended
}

// Stores a batch that a Reader has checked.
pub fn Bank.store(edit self, hits: [Hit]) {
  for hit in hits { @rings[hit.sensor - @first].push(hit) }
}

pub fn Bank.gather(self, window: Span) -> Fragment {
  var fragment = Fragment { hits: [], blind_sensors: [] }
  for index, ring in @rings {
    ring.gather(window, edit fragment.hits)
    if ring.was_blind_in(window) { fragment.blind_sensors.push(@first + u32(index)) }
  }

  fragment
}

pub fn Bank.tallies(self) -> List<Tally> { @rings.map(ring => ring.tally()) }

// Builds a window's event from each reader's fragment of it, which come in the readers' order.
pub fn assemble(take window: Window, fragments: [Fragment]) -> Event {
  var hits = List<Hit>(), blind_sensors = List<SensorId>()
  for fragment in fragments {
    hits.extend(fragment.hits)
    blind_sensors.extend(fragment.blind_sensors)
  }

  hits.sort_by_int(hit => hit.time)  // The sort is stable, so ties stay in the sensors' order.
  Event {
    number: window.number,
    window: window.span,
    triggers: window.triggers,
    hits,
    blind_sensors,
  }
}
