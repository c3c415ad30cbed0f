// The rings of one reader's sensors, and the events that are built from all the readers' rings.

import ./board { Window }
import ./hits { BlindSpan, Hit, SensorId, Span }
import ./loans
import ./order { Sorter }
import ./reader { BadInput, Share }
import ./rings { Rings, Tally }
import ./trigger { Summary }

// What one reader's rings hold of some windows.
pub data Fragment {
  hits: Frozen<List<Hit>>,  // These go sensor by sensor, and a few are outside the windows.
  has_blind_spans: Bool,
}

// All that was stored in one merged window.
pub data Event {
  number: Int,  // Events are numbered from 0, in time order.
  window: Span,
  triggers: List<Int>,            // The positions of the rules that fired, in rising order.
  hits: List<Hit>,                // These are in order of time, and then of sensor.
  blind_sensors: List<SensorId>,  // The sensors that may have lost hits in the window.
}

// Whether the event is sure to have every hit that the sensors had in its window.
pub fn Event.is_complete(self) -> Bool { @blind_sensors.is_empty() }

// What came of storing a batch.
pub data Stored {
  summary: Summary?,       // This covers every batch since the last one.
  ended: List<BlindSpan>,  // The blind spans that ended before the horizon.
  is_filling: Bool,        // The rings need a release sooner than the lead alone would bring one.
}

pub type Bank {
  rings: Rings,
  // The least charge that any trigger looks at.
  min_charge: u32,
  // Every hit from before this time has been read.
  until: Int = 0,
  // The hits since `summed_until` that are bright enough for a trigger. That includes any that
  // didn't fit in their rings, so that a burst in blind time is still seen.
  bright: List<Hit> = [],
  summed_until: Int = 0,
  // Whether a trigger has come for a summary, and so is waiting for the next.
  is_watched: Bool = false,
  horizon: Int = 0,
  // The blind spans that have left the rings. They stay here only if a batch is then refused.
  ended: List<BlindSpan> = [],
  // The fullest ring's room at the last release, or when the bank last said that it was filling.
  earlier_room: Int,
  has_filled: Bool = false,  // Whether it has said so since the last release.
}

pub fn Bank.new(share: Share, ring_size: Size, min_charge: u32) -> Bank {
  Bank { rings: Rings(share, ring_size), min_charge, earlier_room: ring_size }
}

// Frees what's before `horizon` in every ring, and stores a batch that ends at `until`. None of a
// bad batch is stored. The summary is held back until `summary_due`, unless it's needed sooner.
pub fn Bank.store(edit self, horizon: Int, hits: [Hit], until: Int, summary_due: Int) -> Stored
    fails BadInput {
  if horizon > @horizon {
    @ended += @rings.release(horizon, @until)
    (@horizon, @earlier_room, @has_filled) = (horizon, @rings.least_room(), false)
  }

  @rings.store(hits, @until, until, @min_charge, edit @bright)
  @until = until

  room = @rings.least_room()
  is_filling = 2 * room <= @earlier_room
  if is_filling { (@earlier_room, @has_filled) = (room, true) }

  summary = if until >= summary_due or @has_filled or @is_watched { @sum_up() } else { none }
  if summary is not none { @is_watched = false }
  Stored { summary, ended: @ended.take(), is_filling }
}

// Returns what has been held back, for a trigger that has waited long enough. The next batch that
// moves time on won't be held back.
pub fn Bank.fetch_summary(edit self) -> Summary? {
  @is_watched = true
  @sum_up()
}

fn Bank.sum_up(edit self) -> Summary? {
  if @until == @summed_until { return none }
  var hits = loans.list_for<Hit>(@bright.size)
  hits.extend(@bright)
  summary = Summary { hits: Frozen.of(hits), since: @summed_until, until: @until }
  @bright.clear()
  @summed_until = @until
  summary
}

// The windows have to be in order and apart.
pub fn Bank.gather(self, windows: [Span]) -> Fragment {
  Fragment {
    hits: Frozen.of(@rings.gather(windows, @until)),
    has_blind_spans: @rings.has_blind_spans,
  }
}

// Returns the sensors that may have lost hits in each window.
pub fn Bank.blind_in(edit self, windows: [Span]) -> List<List<SensorId>> {
  windows.map(window => @rings.blind_in(window))
}

// Returns the blind spans that `store` hasn't. They stay in the rings, where a builder may need
// them.
pub fn Bank.unreported(self) -> List<BlindSpan> { @ended + @rings.blind_spans() }

pub fn Bank.tallies(self) -> List<Tally> { @rings.tallies() }

// Events in the making, and each reader's hits for them.
pub type Gathered { events: List<Event>, parts: List<Frozen<List<Hit>>> = [] }

pub fn Gathered.new(windows: [Window]) -> Gathered {
  Gathered {
    events: windows.map(window => Event {
      number: window.number,
      window: window.span,
      triggers: window.triggers,
      hits: [],
      blind_sensors: [],
    }),
  }
}

// Adds one reader's hits, and its blind sensors for each window if it has any. The readers have to
// come in order.
pub fn Gathered.add(edit self, take hits: Frozen<List<Hit>>, blind_sensors: [List<SensorId>]) {
  @parts.push(hits)
  for index, sensors in blind_sensors { @events[index].blind_sensors.extend(sensors) }
}

// A builder keeps one of these, to use its memory again.
pub type Assembler { hits: List<Hit> = [], sorter: Sorter = Sorter() }

pub fn Assembler.new() -> Assembler { Assembler {} }

// Gives each event its hits just before it's delivered, so that only one need be in memory.
pub fn Assembler.deliver<E>(edit self, take gathered: Gathered, on_event: fn(take Event) fails E)
    fails E {
  Gathered { events, parts } = take gathered
  @hits.clear()
  for part in take parts { @hits.extend(part.value) }
  @sorter.sort(edit @hits)  // Ties stay in the sensors' order.

  for event in take events {
    first = @hits.partition_point(hit => hit.time < event.window.first)
    end = @hits.partition_point(hit => hit.time <= event.window.last)
    on_event(Event { ..event, hits: copy @hits[first..end] })
  }
}
