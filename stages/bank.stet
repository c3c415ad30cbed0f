// The rings of one reader's sensors, and the events that are built from all the readers' rings.

import ./board { Window }
import ./hits { BlindSpan, Hit, SensorId, Span }
import ./reader { Share }
import ./rings { Rings, Tally }

// What one reader's rings hold of a window.
pub data Fragment { hits: List<Hit>, blind_sensors: List<SensorId> }

// All that was stored in one merged window.
pub data Event {
  number: Int,  // Events are numbered from 0, in time order.
  window: Span,
  triggers: List<Int>,            // The positions of the rules that fired, in rising order.
  hits: List<Hit>,                // These are in order of time, and then of sensor.
  blind_sensors: List<SensorId>,  // The sensors that may have lost hits in the window.
}

// Whether the event is sure to have every hit that the sensors had in its window.
pub fn Event.is_complete(self) -> Bool { @blind_sensors.is_empty() }

pub type Bank { rings: Rings }

pub fn Bank.new(share: Share, ring_size: Size) -> Bank { Bank { rings: Rings(share, ring_size) } }

// Frees what's before `horizon` in every ring, and returns the blind spans that ended before it.
pub fn Bank.release(edit self, horizon: Int) -> List<BlindSpan> { @rings.release(horizon) }

// Stores a batch that a Reader has checked.
pub fn Bank.store(edit self, hits: [Hit]) {
  for hit in hits { @rings.push(hit) }
}

// Returns a fragment for each window. They have to be in order and apart. Another core wrote the
// rings, so reaching one costs more than reading it, and each is visited once for all the windows.
pub fn Bank.gather(self, windows: [Span]) -> List<Fragment> {
  var fragments = List.filled_by(windows.size, _ => Fragment { hits: [], blind_sensors: [] })
  for ring in 0..@rings.count() {
    var skip = 0
    for at, edit fragment in fragments {
      skip = @rings.gather(ring, windows[at], skip, edit fragment.hits)
      if @rings.was_blind_in(ring, windows[at]) {
        fragment.blind_sensors.push(@rings.first + u32(ring))
      }
    }
  }

  fragments
}

pub fn Bank.tallies(self) -> List<Tally> {
  List.filled_by(@rings.count(), ring => @rings.tally(ring))
}

// Builds the event of the window at `index` from what was gathered from each reader, in their
// order.
pub fn assemble(take window: Window, index: Int, gathered: [List<Fragment>]) -> Event {
  var hits = List<Hit>(), blind_sensors = List<SensorId>()
  for fragments in gathered {
    fragment = fragments[index]
    hits.extend(fragment.hits)
    blind_sensors.extend(fragment.blind_sensors)
  }

  hits.sort_by_int(hit => hit.time)  // The sort is stable, so ties stay in the sensors' order.
  Event {
    number: window.number,
    window: window.span,
    triggers: window.triggers,
    hits,
    blind_sensors,
  }
}
