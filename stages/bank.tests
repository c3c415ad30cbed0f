fn hit(sensor: u32, time: Int) -> Hit { Hit { time, sensor, charge: 1 } }

// Two readers with two sensors each. Sensor 3 has lost its hit at time 14.
fn filled_banks() -> List<Bank> {
  var low = Bank(Share { reader: 0, first: 0, end: 2 }, 2)
  var high = Bank(Share { reader: 1, first: 2, end: 4 }, 2)
  _ = low.store(0, [hit(1, 11), hit(0, 9), hit(0, 12)])
  _ = high.store(0, [hit(3, 10), hit(2, 11), hit(3, 13), hit(3, 14)])
  [low, high]
}

fn events_of(banks: [Bank], bounds: [(Int, Int)]) -> List<Event> {
  spans = bounds.map(((first, last)) => Span { first, last })
  var gathered = Gathered(spans.map(span => Window { number: 5, span, triggers: [1] }))
  for bank in banks { gathered.add(bank.gather(spans).hits, bank.blind_in(spans)) }
  gathered.finish()
}

fn event_of(first: Int, last: Int) -> Event { events_of(filled_banks(), [(first, last)])[0] }

test "an event has every reader's hits, in order of time and then of sensor" {
  event = event_of(10, 13)
  expect event.hits == [hit(3, 10), hit(1, 11), hit(2, 11), hit(0, 12), hit(3, 13)]
  expect event.is_complete() and event.number == 5 and event.triggers == [1]
}

test "an event that's missing a hit names the sensor" {
  event = event_of(13, 14)
  expect event.hits == [hit(3, 13)] and event.blind_sensors == [3] and not event.is_complete()
}

test "windows that are gathered together each get their own hits and blind sensors" {
  events = events_of(filled_banks()[1..], [(0, 9), (10, 10), (11, 13), (14, 20)])
  expect events.map(event => (event.hits, event.blind_sensors))
    == [([], []), ([hit(3, 10)], []), ([hit(2, 11), hit(3, 13)], []), ([], [3])]
}

test "a release reaches every ring, and reports the blind spans that it passes" {
  var bank = copy filled_banks()[1]
  expect bank.store(15, []).ended
    == [BlindSpan { sensor: 3, span: Span { first: 14, last: 14 }, lost: 1 }]
  expect bank.gather([Span { first: 0, last: 99 }]) == Fragment { hits: [], has_blind_spans: false }
  expect bank.tallies().map(tally => (tally.stored, tally.lost)) == [(1, 0), (2, 1)]
}

test "a bank says that it's filling each time that its fullest ring's room halves" {
  var bank = Bank(Share { reader: 0, first: 0, end: 2 }, 8)
  answers = List.filled_by(9, time => bank.store(0, [hit(1, time)]).is_filling)
  expect answers == [false, false, false, true, false, true, true, true, true]
  expect not bank.store(9, [hit(1, 9)]).is_filling
}
