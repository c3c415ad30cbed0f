// Builds events from the fragments that the readers' banks give.

import ./bank { Fragment, listed_at }
import ./board { Window }
import ./hits { Hit, SensorId, Span, are_in_time_order }
import ./order { Sorter }

// All that was stored in one merged window.
pub data Event {
  number: Int,  // Events are numbered from 0, in time order.
  window: Span,
  triggers: List<Int>,                  // The rules that kept part of it, by rising position.
  hits: List<Hit>,                      // These are in order of time, and then of sensor.
  blind_sensors: List<SensorId>,        // The sensors that may have lost hits in the window.
  vetoed_sensors: List<SensorId> = [],  // The sensors whose vetoes touch it, in rising order.
}

// Whether the event is sure to have every hit that the sensors had in its window.
pub fn Event.is_complete(self) -> Bool {
  claim result == (@blind_sensors.size == 0 and @vetoed_sensors.size == 0)

  @blind_sensors.is_empty() and @vetoed_sensors.is_empty()
}

// Events in the making, and each reader's hits for them.
pub type Gathered {
  pub readonly events: List<Event>,
  pub readonly parts: List<Frozen<List<Hit>>> = [],
}

pub fn Gathered.new(windows: [Window]) -> Gathered {
  claim result.is_for(windows) and result.parts.is_empty()
  claim every event in result.events {
    event.blind_sensors.is_empty() and event.vetoed_sensors.is_empty()
  }

  Gathered {
    events: windows.map(window => Event {
      number: window.number,
      window: window.span,
      triggers: window.triggers,
      hits: [],
      blind_sensors: [],
    }),
  }
}

// Adds one reader's fragment, and its blind sensors for each window if it has any. The readers have
// to come in order.
pub fn Gathered.add(edit self, fragment: Fragment, blind_sensors: [List<SensorId>]) {
  claim @parts == old @parts + [fragment.hits]
  claim @has_marked(old self, blind_sensors, fragment.vetoed_sensors)

  @parts.push(fragment.hits)
  for index, sensors in blind_sensors { @events[index].blind_sensors.extend(sensors) }
  for index, sensors in fragment.vetoed_sensors { @events[index].vetoed_sensors.extend(sensors) }
}

// A builder keeps one of these, to use its memory again.
pub type Assembler { hits: List<Hit> = [], sorter: Sorter = Sorter() }

pub fn Assembler.new() -> Assembler { Assembler {} }

// Gives each event its hits just before it's delivered, so that only one need be in memory.
pub fn Assembler.deliver<E>(edit self, take gathered: Gathered, on_event: fn(take Event) fails E)
    fails E {
  // Each event is delivered once, in order, with just the hits in its window.
  claim before hand_over(event, _) {
    gathered.events.get(hand_over.calls.size) is some(draft)
      and event.is_made_from(draft, gathered.all_hits())
  }

  claim if succeeds { hand_over.calls.size == gathered.events.size }

  Gathered { events, parts } = take gathered
  @load(parts)
  for draft in take events { hand_over(@fill(draft), on_event) }
}

// A claim can count this function's calls, and not a callback's.
fn hand_over<E>(take event: Event, on_event: fn(take Event) fails E) fails E { on_event(event) }

fn Assembler.load(edit self, take parts: List<Frozen<List<Hit>>>) {
  claim are_in_time_order(@hits)
  claim every hit: Hit {
    @hits.count_of(hit) == parts.flat_map(part => part.value).count_of(hit)
  }

  @hits.clear()
  for part in take parts { @hits.extend(part.value) }

  @sorter.sort(edit @hits)  // Ties stay in the sensors' order.
}

fn Assembler.fill(self, take draft: Event) -> Event {
  proved require are_in_time_order(@hits)
  claim result.is_made_from(draft, @hits)

  first = @hits.partition_point(hit => hit.time < draft.window.first)
  end = @hits.partition_point(hit => hit.time <= draft.window.last)

  Event { ..draft, hits: copy @hits[first..end] }
}

// The claims above are written in these terms.

// It has each of the hits in its window as often as they do, in time order, and has no others.
pub spec fn Event.is_made_from(self, draft: Event, hits: [Hit]) -> Bool {
  @has_heading_of(draft)
    and @blind_sensors == draft.blind_sensors
    and @vetoed_sensors == draft.vetoed_sensors
    and are_in_time_order(@hits)
    and every hit: Hit {
      @hits.count_of(hit) == if @window.has(hit.time) { hits.count_of(hit) } else { 0 }
    }
}

spec fn Event.has_heading_of(self, other: Event) -> Bool {
  @number == other.number and @window == other.window and @triggers == other.triggers
}

pub spec fn Gathered.all_hits(self) -> List<Hit> { @parts.flat_map(part => part.value) }

pub spec fn Gathered.is_for(self, windows: [Window]) -> Bool {
  @events.size == windows.size and every index, event in @events {
    window = windows[index]
    event.number == window.number
      and event.window == window.span
      and event.triggers == window.triggers
  }
}

// Each event names all of the sensors that are listed for it.
pub spec fn Gathered.names(self, sensors: [List<SensorId>]) -> Bool {
  sensors.size <= @events.size and every index, listed in sensors {
    every sensor in listed { @events[index].blind_sensors.has(sensor) }
  }
}

// Each event lists all of the sensors that are vetoed in its window.
pub spec fn Gathered.lists_vetoed(self, sensors: [List<SensorId>]) -> Bool {
  sensors.size <= @events.size and every index, listed in sensors {
    every sensor in listed { @events[index].vetoed_sensors.has(sensor) }
  }
}

spec fn Gathered.has_marked(
  self,
  before: Gathered,
  blind: [List<SensorId>],
  vetoed: [List<SensorId>],
) -> Bool {
  max(blind.size, vetoed.size) <= @events.size
    and @events.size == before.events.size
    and every index, event in @events {
      earlier = before.events[index]
      event.has_heading_of(earlier)
        and event.blind_sensors == earlier.blind_sensors + listed_at(blind, index)
        and event.vetoed_sensors == earlier.vetoed_sensors + listed_at(vetoed, index)
    }
}
