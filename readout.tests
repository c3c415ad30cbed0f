// The plainest runs, and those that are refused. tests/ has the rest, by subject.

import sim
import tasks
import ./tests/harness {
  Delivered, Output, counts_in, outcome_so_far, replay, run_and_peek, run_threads,
}
import ./tests/samples { DiskFull, hit, small_setup, three_sensors }

test "two triggers' windows become one event, with the dim hits around them" {
  kept = [hit(1, 20, 5), hit(2, 21, 5), hit(0, 24), hit(3, 33, 9)]
  outcome = replay(small_setup(8), [hit(0, 17)].list() + kept + [hit(0, 34)], 5)
  expect outcome.events == [
    Event {
      number: 0,
      window: Span { first: 18, last: 33 },
      triggers: [0, 1],
      hits: kept,
      blind_sensors: [],
    },
  ]

  expect outcome.account.stored() == 6 and outcome.account.lost() == 0 and outcome.blind.is_empty()
}

test "a run with no hits ends with no events" {
  outcome = replay(small_setup(1), [], 5)
  expect outcome.events.is_empty() and outcome.account.stored() == 0
}

test "a run with no sensors ends with no events" {
  outcome = replay(Setup { ..three_sensors(), sensors: [], readers: 2 }, [], 5)
  expect outcome.events.is_empty() and outcome.account.sensors.is_empty()
  expect counts_in(outcome.account) == [(0, 0)]
}

fn first_event(first: Int, last: Int, hits: [Hit]) -> Event {
  Event { number: 0, window: Span { first, last }, triggers: [0], hits, blind_sensors: [] }
}

test "identical hits are two hits, but one sensor" {
  kept = [hit(0, 200, 2), hit(0, 200, 2), hit(1, 205, 2)]
  outcome = replay(three_sensors(), List.filled(2, hit(0, 100, 2)) + kept, 1000)
  expect outcome.events == [first_event(190, 210, kept)] and outcome.account.stored() == 5
}

test "times can be since 1970, whether or not an empty batch comes first" {
  (setup, start) = (three_sensors(), 1_800_000_000_000_000_000)
  (all, has_empty_batch) = ([hit(0, start + 100, 2), hit(1, start + 105, 2)], each(false, true))
  with Delivered = Output {}, Running = Readout(setup) {
    run_threads(setup.thread_count(), (edit source, edit batch) => {
      source.read(all, if has_empty_batch { start } else { start + 1000 }, edit batch)
    })

    expect Delivered.all().events == [first_event(start + 90, start + 110, all)]
  }
}

test "an event is delivered soon, even while its readers are held up by their sources" {
  sim.set_max_delay(0ms)
  setup = Setup { ..small_setup(30), builders: 1, max_lead_ns: 1_000_000 }
  all = [hit(0, 10, 9), hit(3, 11), hit(0, 900), hit(3, 900)]
  pause = each(0us, 100us, 1s)
  (early, _) = run_and_peek(setup, pause + 2ms, (edit source, edit batch) => {
    _ = tasks.sleep(if source.until == 0 { pause } else { 10s })
    source.read(all, 500, edit batch)
  })

  expect early.events.map(event => event.hits) == [[hit(0, 10, 9)]]
}

test "a position that isn't finite is refused" {
  var setup = small_setup(1)
  setup.sensors[2].y = 0.0 / 0.0
  expect replay(setup, [], 5) fails BadPosition { sensor: 2 }
}

// Returns what a run fails with, if this batch comes after an empty one that ends before 100.
fn complaint_about(hits: [Hit], until: Time) -> Text {
  setup = three_sensors()
  var complaint = ""
  with Delivered = Output {}, Running = Readout(setup) {
    run_threads(setup.thread_count(), (edit source, edit batch) => {
      if source.until > 0 { batch.extend(hits) }
      source.until = if source.until == 0 { 100 } else { until }
      source.until
    }) catch BadInput(problem) {
      complaint = "{problem}"
    }

    expect account().stored() == 0
  }

  complaint
}

test "a bad batch's failure says what was wrong, and none of it is stored" {
  expect complaint_about([hit(3, 150)], 200)
    == "the hit on sensor 3 at 150 ns came from a reader that doesn't have that sensor"
  expect complaint_about([hit(0, 151), hit(0, 150)], 200)
    == "the hit on sensor 0 at 150 ns came after a later one"
  expect complaint_about([hit(0, 200)], 200)
    == "the hit on sensor 0 at 200 ns is outside the time that its batch covers"
  expect complaint_about([], 99) == "a batch ends at 99 ns, which is before the last one did"
}

// Starts threads for the current run, whose sources have one bright hit between them.
fn start_threads(count: Int) {
  run_threads(count, (edit source, edit batch) => source.read([hit(0, 10, 9)], 5, edit batch))
}

test "a thread too many is refused, and doesn't become another builder" {
  setup = Setup { ..small_setup(4), builders: 1 }
  with Delivered = Output {}, Running = Readout(setup) {
    expect start_threads(setup.thread_count() + 1) fails TooManyThreads {}
  }
}

test "a second run on one readout is refused, and doesn't pass for a quiet one" {
  setup = small_setup(4)
  with Delivered = Output {}, Running = Readout(setup) {
    start_threads(setup.thread_count())
    expect start_threads(setup.thread_count()) fails TooManyThreads {}
    expect account().stored() == 1
  }
}

test "a retry of a failed run is refused, and doesn't hang" {
  setup = Setup { ..small_setup(4), readers: 1 }
  with Delivered = Output {}, Running = Readout(setup) {
    expect run_threads(setup.thread_count(), (edit _, edit _) => fail DiskFull {}) fails DiskFull {}
    expect start_threads(setup.thread_count()) fails TooManyThreads {}
  }
}
