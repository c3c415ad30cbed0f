// The plainest runs, and those that are refused. tests/ has the rest, by subject.

import sim
import tasks
import ./tests/harness { Delivered, Output, replay, run_and_peek, run_threads }
import ./tests/samples { DiskFull, hit, small_setup }

test "two triggers' windows become one event, with the dim hits around them" {
  kept = [hit(1, 20, 5), hit(2, 21, 5), hit(0, 24), hit(3, 33, 9)]
  outcome = replay(small_setup(8), [hit(0, 17)].list() + kept + [hit(0, 34)], 5)
  expect outcome.events == [
    Event {
      number: 0,
      window: Span { first: 18, last: 33 },
      triggers: [0, 1],
      hits: kept,
      blind_sensors: [],
    },
  ]

  expect outcome.account.stored() == 6 and outcome.account.lost() == 0 and outcome.blind.is_empty()
}

test "a run with no hits ends with no events" {
  outcome = replay(small_setup(1), [], 5)
  expect outcome.events.is_empty() and outcome.account.stored() == 0
}

test "an event is delivered soon, even while its readers are held up by their sources" {
  sim.set_max_delay(0ms)
  setup = Setup { ..small_setup(30), builders: 1, max_lead_ns: 1_000_000 }
  all = [hit(0, 10, 9), hit(3, 11), hit(0, 900), hit(3, 900)]
  pause = each(0us, 100us, 1s)
  (early, _) = run_and_peek(setup, pause + 2ms, (edit source, edit batch) => {
    _ = tasks.sleep(if source.until == 0 { pause } else { 10s })
    source.read(all, 500, edit batch)
  })

  expect early.events.map(event => event.hits) == [[hit(0, 10, 9)]]
}

test "a position that isn't finite is refused" {
  var setup = small_setup(1)
  setup.sensors[2].y = 0.0 / 0.0
  expect replay(setup, [], 5) fails BadPosition { sensor: 2 }
}

// Starts threads for the current run, whose sources have one bright hit between them.
fn start_threads(count: Int) {
  run_threads(count, (edit source, edit batch) => source.read([hit(0, 10, 9)], 5, edit batch))
}

test "a thread too many is refused, and doesn't become another builder" {
  setup = Setup { ..small_setup(4), builders: 1 }
  with Delivered = Output {}, Running = Readout(setup) {
    expect start_threads(setup.thread_count() + 1) fails TooManyThreads {}
  }
}

test "a second run on one readout is refused, and doesn't pass for a quiet one" {
  setup = small_setup(4)
  with Delivered = Output {}, Running = Readout(setup) {
    start_threads(setup.thread_count())
    expect start_threads(setup.thread_count()) fails TooManyThreads {}
    expect account().stored() == 1
  }
}

test "a retry of a failed run is refused, and doesn't hang" {
  setup = Setup { ..small_setup(4), readers: 1 }
  with Delivered = Output {}, Running = Readout(setup) {
    expect run_threads(setup.thread_count(), (edit _, edit _) => fail DiskFull {}) fails DiskFull {}
    expect start_threads(setup.thread_count()) fails TooManyThreads {}
  }
}
