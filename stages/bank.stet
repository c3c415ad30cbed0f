// The rings of one reader's sensors, and the events that are built from all the readers' rings.

import ./board { Window }
import ./hits { BlindSpan, Hit, SensorId, Span }
import ./order
import ./reader { Share }
import ./rings { Rings, Tally }

// What one reader's rings hold of some windows.
pub data Fragment {
  hits: List<Hit>,  // These go sensor by sensor, and a few are outside the windows.
  blind_sensors: List<List<SensorId>>,  // There's a list for each window.
}

// All that was stored in one merged window.
pub data Event {
  number: Int,  // Events are numbered from 0, in time order.
  window: Span,
  triggers: List<Int>,            // The positions of the rules that fired, in rising order.
  hits: List<Hit>,                // These are in order of time, and then of sensor.
  blind_sensors: List<SensorId>,  // The sensors that may have lost hits in the window.
}

// Whether the event is sure to have every hit that the sensors had in its window.
pub fn Event.is_complete(self) -> Bool { @blind_sensors.is_empty() }

pub type Bank { rings: Rings }

pub fn Bank.new(share: Share, ring_size: Size) -> Bank { Bank { rings: Rings(share, ring_size) } }

// Frees what's before `horizon` in every ring, and returns the blind spans that ended before it.
pub fn Bank.release(edit self, horizon: Int) -> List<BlindSpan> { @rings.release(horizon) }

// Stores a batch that a Reader has checked.
pub fn Bank.store(edit self, hits: [Hit]) {
  for hit in hits { @rings.push(hit) }
}

// The windows have to be in order and apart.
pub fn Bank.gather(self, windows: [Span]) -> Fragment {
  Fragment {
    hits: @rings.gather(windows),
    blind_sensors: windows.map(window => @rings.blind_in(window)),
  }
}

pub fn Bank.tallies(self) -> List<Tally> { @rings.tallies() }

// Builds the windows' events from each reader's fragment, in the readers' order.
pub fn assemble(windows: [Window], fragments: [Fragment]) -> List<Event> {
  var gathered = List<Hit>()
  for fragment in fragments { gathered.extend(fragment.hits) }
  hits = order.by_time(gathered)  // Ties stay in the sensors' order.

  List.filled_by(windows.size, index => {
    window = windows[index]
    first = hits.partition_point(hit => hit.time < window.span.first)
    end = hits.partition_point(hit => hit.time <= window.span.last)
    var blind_sensors = List<SensorId>()
    for fragment in fragments { blind_sensors.extend(fragment.blind_sensors[index]) }
    Event {
      number: window.number,
      window: window.span,
      triggers: window.triggers,
      hits: copy hits[first..end],
      blind_sensors,
    }
  })
}
