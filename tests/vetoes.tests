// Whole runs with a veto.

import readout { BlindSpan, Readout, Running, SensorId, Setup, Span, Tally, Veto, account }
import sim
import tasks
import ./harness { Delivered, Outcome, Output, replay, replay_and_linger, run_threads }
import ./samples { dim_at, glow_setup, hit, usual_veto, veto_of }

// Each event's window, and its vetoed sensors.
fn Outcome.marks(self) -> List<(Int, Int, List<SensorId>)> {
  @events.map(event => (event.window.first, event.window.last, event.vetoed_sensors))
}

test "a veto and its account don't depend on the batches or the readers" {
  all = dim_at([10, 20, 30, 40, 40, 41, 150, 160, 250, 300])
  outcome = replay(glow_setup(each(1, 3)), all, each(1, 70, 1000))
  expect outcome.blind == [veto_of(41, 299, 4)] and outcome.account.vetoed() == 4
  tally = outcome.account.sensors[0]
  expect (tally.stored, tally.lost, tally.vetoed, tally.vetoed_ns) == (6, 0, 4, 259)
}

test "the limit has to be reached in one slice, and a veto may have no hits" {
  expect replay(glow_setup(), dim_at([70, 80, 99, 100, 110, 120]), 1000).blind.is_empty()
  outcome = replay(glow_setup(), dim_at([70, 80, 90, 99]), each(100, 1000))
  expect outcome.blind == [veto_of(100, 199, 0)] and outcome.account.sensors[0].vetoed_ns == 100
}

test "a steady sensor stays vetoed until a slice is quiet" {
  all = dim_at([10, 20, 30, 40].list() + List.filled_by(18, k => 110 + 50 * k) + [1010, 1110])
  (quiet, veto, stored) = each((1, veto_of(41, 1099, 19), 5), (2, veto_of(41, 199, 2), 22))
  outcome = replay(Setup { ..glow_setup(), veto: Veto { ..usual_veto, quiet } }, all, each(7, 2000))
  expect outcome.blind == [veto] and outcome.account.stored() == stored
}

test "a veto can run past the end of the data" {
  (setup, all) = (glow_setup(), dim_at([10, 20, 30, 40, 100, 101]))
  with Delivered = Output {}, Running = Readout(setup) {
    run_threads(setup.thread_count(), (edit source, edit batch) => {
      if source.until > 0 { return none }
      _ = source.read(all, 102, edit batch)
      source.until
    })

    expect Delivered.all().blind == [veto_of(41, 299, 2)] and account().sensors[0].vetoed_ns == 259
  }
}

test "a veto is reported before the run ends, without another hit on its sensor" {
  sim.set_max_delay(0ms)
  (readers, lingering) = each((1, 0), (3, 0), (3, 2))
  early = replay_and_linger(glow_setup(readers), dim_at([70, 80, 90, 99]), 100, lingering)
  expect early.blind == [veto_of(100, 199, 0)]
}

test "a vetoed hit counts toward no trigger, and the hits before it still do" {
  kept = [hit(0, 30), hit(0, 40, 2), hit(1, 45, 2)]
  all = dim_at([10, 20]) + kept + [hit(0, 150, 2), hit(1, 152, 2)]
  step = each(1, 1000)
  outcome = replay(glow_setup(), all, step)
  expect outcome.blind == [veto_of(41, 199, 1)] and outcome.marks() == [(30, 50, [0])]
  event = outcome.events[0]
  expect event.hits == kept and event.blind_sensors.is_empty() and not event.is_complete()

  unvetoed = replay(Setup { ..glow_setup(), veto: none }, all, step)
  expect unvetoed.marks() == [(30, 50, []), (137, 157, [])]
  expect unvetoed.events.all(each_event => each_event.is_complete())
}

fn pairs_around_a_veto(early: Int, late: Int) -> Outcome {
  pairs = [hit(1, early, 2), hit(2, early, 2), hit(1, late, 2), hit(2, late, 2)]
  replay(glow_setup(), (dim_at([10, 20, 30, 40]) + pairs).sorted_by(one => one.time), 7)
}

test "an event lists a sensor only if they share a nanosecond" {
  beside = pairs_around_a_veto(35, 215)
  expect beside.marks() == [(20, 40, []), (200, 220, [])]
  expect beside.events.all(event => event.is_complete())
  expect pairs_around_a_veto(36, 214).marks() == [(21, 41, [0]), (199, 219, [0])]
}

test "none of a sensor's time is both blind and vetoed" {
  outcome =
    replay(Setup { ..glow_setup(), ring_size: 2 }, dim_at([10, 20, 30, 40, 50, 210, 220]), 1000)
  expect outcome.blind == [
    BlindSpan { sensor: 0, span: Span { first: 30, last: 40 }, lost: 2 },
    veto_of(41, 199, 1),
    BlindSpan { sensor: 0, span: Span { first: 210, last: 220 }, lost: 2 },
  ]

  expect outcome.account.sensors[0]
    == Tally { stored: 2, lost: 4, blind_ns: 22, peak: 2, vetoed: 1, vetoed_ns: 159 }
}

test "after a bad batch, an unfinished veto is reported as far as the last stored batch" {
  setup = glow_setup()
  with Delivered = Output {}, Running = Readout(setup) {
    expect run_threads(setup.thread_count(), (edit source, edit batch) => {
      batch.extend(dim_at(if source.until == 0 { [10, 20, 30, 40, 50] } else { [90, 80] }))
      source.until += 70
      source.until
    }) fails :out_of_order(_)

    expect Delivered.all().blind == [veto_of(41, 69, 1)]
    expect account().sensors[0] == Tally { stored: 4, peak: 4, vetoed: 1, vetoed_ns: 29 }
  }
}

test "an event doesn't wait for a veto to end" {
  setup = glow_setup()
  bright = [hit(1, 5000, 2), hit(2, 5000, 2)]
  with Delivered = Output {}, Running = Readout(setup) {
    run_threads(setup.thread_count(), (edit source, edit batch) => {
      _ = tasks.sleep(100us)
      if not Delivered.all().events.is_empty() { return none }
      batch.extend(List.filled_by(10, k => hit(0, source.until + 10 * k)))
      if source.until == 5000 { batch.extend(bright) }
      source.until += 100
      source.until
    })

    output = Delivered.all()
    expect output.events.map(event => (event.window, event.hits, event.vetoed_sensors))
      == [(Span { first: 4985, last: 5005 }, bright.list(), [0])]
    expect output.blind.map(run => (run.sensor, run.is_veto, run.span.first)) == [(0, true, 31)]
    expect account().sensors[0].stored == 4
  }
}

test "a veto with a bad setting is refused" {
  sim.allow_panics(1)
  (slice_ns, limit, quiet) =
    each((0, 4, 1), (-1, 4, 1), (9, 0, 0), (9, 0, -1), (9, 4, -1), (9, 4, 4), (9, 4, 5))
  expect tasks.isolated(() => Veto { slice_ns, limit, quiet }) fails tasks.StopReport(_)
}
