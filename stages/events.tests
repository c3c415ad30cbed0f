import ./bank { Bank, filled_banks, hit, usual_veto, vetoing_bank }
import ./reader { Share }

fn events_of(take banks: List<Bank>, bounds: [(Int, Int)]) -> List<Event> {
  spans = bounds.map(((first, last)) => Span { first, last })
  var gathered = Gathered(spans.map(span => Window { number: 5, span, triggers: [1] }))
  for edit bank in banks { gathered.add(bank.gather(spans), bank.blind_in(spans)) }
  var assembler = Assembler(), events = List<Event>()
  assembler.deliver(gathered, event => events.push(event))
  events
}

fn event_of(first: Int, last: Int) -> Event { events_of(filled_banks(), [(first, last)])[0] }

test "an event has every reader's hits, in order of time and then of sensor" {
  event = event_of(10, 13)
  expect event.hits == [hit(3, 10), hit(1, 11), hit(2, 11), hit(0, 12), hit(3, 13)]
  expect event.is_complete() and event.number == 5 and event.triggers == [1]
}

test "an event that's missing a hit names the sensor" {
  event = event_of(13, 14)
  expect event.hits == [hit(3, 13)] and event.blind_sensors == [3] and not event.is_complete()
}

test "windows that are gathered together each get their own hits and blind sensors" {
  events = events_of(filled_banks()[1..], [(0, 9), (10, 10), (11, 13), (14, 20)])
  expect events.map(event => (event.hits, event.blind_sensors))
    == [([], []), ([hit(3, 10)], []), ([hit(2, 11), hit(3, 13)], []), ([], [3])]
}

test "an event lists the sensors whose vetoes touch its window, and is then incomplete" {
  var low = Bank(Share { reader: 0, first: 0, end: 4 }, 8, 3, usual_veto), high = vetoing_bank()
  _ = low.store(0, List.filled(4, hit(3, 45)) + List.filled(4, hit(1, 199)), 201, 0)
  _ = high.store(0, [], 201, 0)
  events = events_of([low, high], [(0, 40), (41, 41), (42, 46), (199, 199), (200, 200)])
  expect events.map(event => event.vetoed_sensors) == [[], [4], [3, 4], [3, 4], [1]]
  expect events.map(event => event.is_complete()) == [true, false, false, false, false]
  expect events.all(event => event.blind_sensors.is_empty())
}
