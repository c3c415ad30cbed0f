import ./stages/plain

// Collects what a run delivers from all of its threads.
type Output { events: List<Event> = [], blind: List<BlindSpan> = [] }

fn Output.add_event(edit self, take event: Event) { @events.push(event) }

fn Output.add_blind(edit self, span: BlindSpan) { @blind.push(span) }

fn Output.all(self) -> Output { self }

locked port Delivered = Output { add_event, add_blind, all }

data Outcome { events: List<Event>, blind: List<BlindSpan>, account: Account }
data Replay { share: Share, until: Int = 0 }

// Plays hits that are in time order. Reader i's batches are `step + i` long, and it ends after its
// own last hit, so the readers don't keep in step.
fn Replay.read(edit self, all: [Hit], step: Int, edit batch: List<Hit>) -> Time? {
  left = all.filter(hit => @share.first <= hit.sensor < @share.end and hit.time >= @until)
  @until += step + @share.reader
  batch.extend(left.filter(hit => hit.time < @until))
  if batch.size == left.size { none } else { @until }
}

fn replay(setup: Setup, all: [Hit], step: Int) -> Outcome {
  with Delivered = Output {} {
    account = run(
      setup,
      share => Replay { share },
      (edit source, edit batch) => source.read(all, step, edit batch),
      event => Delivered.add_event(event),
      span => Delivered.add_blind(span),
    )

    output = Delivered.all()
    Outcome { events: output.events, blind: output.blind, account }
  }
}

fn hit(sensor: u32, time: Int, charge: u32 = 1) -> Hit { Hit { time, sensor, charge } }

const pair = Rule { min_sensors: 2, radius: 10.0, within_ns: 3, min_charge: 5, after_ns: 4 }
const flash = Rule { min_sensors: 1, radius: 0.0, within_ns: 0, min_charge: 9, before_ns: 8 }

fn small_setup(ring_size: Size) -> Setup {
  Setup {
    sensors: plain.line_of(4),
    triggers: [pair, flash],
    ring_size,
    readers: 2,
    builders: 2,
    max_lead_ns: 0,
  }
}

test "two triggers' windows become one event, with the dim hits around them" {
  kept = [hit(1, 20, 5), hit(2, 21, 5), hit(0, 24), hit(3, 33, 9)]
  outcome = replay(small_setup(8), [hit(0, 17)].list() + kept + [hit(0, 34)], 5)
  expect outcome.events == [
    Event {
      number: 0,
      window: Span { first: 18, last: 33 },
      triggers: [0, 1],
      hits: kept,
      blind_sensors: [],
    },
  ]

  expect outcome.account.stored() == 6 and outcome.account.lost() == 0 and outcome.blind.is_empty()
}

test "a lost hit still triggers, and its event is marked incomplete" {
  outcome = replay(small_setup(1), [hit(3, 10), hit(3, 11, 9), hit(3, 12), hit(0, 90, 9)], 20)
  events = outcome.events.sorted_by(event => event.number)
  expect events.map(event => event.hits) == [[hit(3, 10)], [hit(0, 90, 9)]]
  expect events.map(event => event.is_complete()) == [false, true]
  expect outcome.blind == [BlindSpan { sensor: 3, span: Span { first: 11, last: 12 }, lost: 2 }]
  expect outcome.account.sensors[3] == Tally { stored: 1, lost: 2, blind_ns: 2, peak: 1 }
}

test "a run with no hits ends with no events" {
  outcome = replay(small_setup(1), [], 5)
  expect outcome.events.is_empty() and outcome.account.stored() == 0
}
