import random
import sim
import tasks
import ./stages/plain
import ./tests/harness {
  Delivered, Outcome, Output, counts_in, outcome_so_far, replay, replay_and_linger, run_and_peek,
  run_threads,
}
import ./tests/rules { expect_rules, noise, noise_setup }
import ./tests/samples {
  DiskFull, Few, Lead, dim_at, flash, glow_setup, hit, neighbors, small_setup, three_sensors,
  usual_veto, veto_of,
}

test "two triggers' windows become one event, with the dim hits around them" {
  kept = [hit(1, 20, 5), hit(2, 21, 5), hit(0, 24), hit(3, 33, 9)]
  outcome = replay(small_setup(8), [hit(0, 17)].list() + kept + [hit(0, 34)], 5)
  expect outcome.events == [
    Event {
      number: 0,
      window: Span { first: 18, last: 33 },
      triggers: [0, 1],
      hits: kept,
      blind_sensors: [],
    },
  ]

  expect outcome.account.stored() == 6 and outcome.account.lost() == 0 and outcome.blind.is_empty()
}

test "a lost hit still triggers, and its event is marked incomplete" {
  outcome = replay(small_setup(1), [hit(3, 10), hit(3, 11, 9), hit(3, 12), hit(0, 90, 9)], 20)
  events = outcome.events.sorted_by(event => event.number)
  expect events.map(event => event.hits) == [[hit(3, 10)], [hit(0, 90, 9)]]
  expect events.map(event => event.is_complete()) == [false, true]
  expect outcome.blind == [BlindSpan { sensor: 3, span: Span { first: 11, last: 12 }, lost: 2 }]
  expect outcome.account.sensors[3] == Tally { stored: 1, lost: 2, blind_ns: 2, peak: 1 }
}

test "a run with no hits ends with no events" {
  outcome = replay(small_setup(1), [], 5)
  expect outcome.events.is_empty() and outcome.account.stored() == 0
}

test "background is released in time, so a small ring loses none of it" {
  // A ring has to hold the lead, a batch and the longest lookback, which are 2 + 6 + 8 ns.
  all = List.filled_by(60, time => hit(3, time))
  outcome = simulate(only: [], () => replay(Setup { ..small_setup(16), max_lead_ns: 2 }, all, 5))
  expect outcome.account.stored() == 60 and outcome.events.is_empty()
}

test "a ring that holds the lead loses nothing, though its reader holds summaries back" {
  // That's 64 ns of lead, a batch of 2 and a lookback of 8.
  all = List.filled_by(160, time => hit(3, time))
  outcome = simulate(only: [], () => replay(Setup { ..small_setup(74), max_lead_ns: 64 }, all, 1))
  expect outcome.account.stored() == 160
}

// One sensor's batch, which lasts 20 ns and has its hits at the start. The first may be bright.
data Batch { count: Int where 0 <= it <= 8, is_bright: Bool = false, is_late: Bool = false }

// Returns how many hits of each batch a ring of eight lost. The source takes a second over a late
// batch, and no time over any other. An event takes 10 ms to deliver.
fn losses_in(batches: [Batch], max_lead_ns: Nanoseconds) -> List<Int> {
  setup = Setup { ..small_setup(8), readers: 1, max_lead_ns }
  with Delivered = Output {}, Running = Readout(setup) {
    run_threads(
      setup.thread_count(),
      (edit source, edit batch) => {
        next = try batches.get(source.until / 20)
        if next.is_late { _ = tasks.sleep(1s) }
        for k in 0..next.count {
          batch.push(hit(0, source.until + k, if k == 0 and next.is_bright { 9 } else { 1 }))
        }

        source.until += 20
        source.until
      },
      on_event: _ => { _ = tasks.sleep(10ms) },
    )

    var losses = List.filled(batches.size, 0)
    for run in Delivered.all().blind { losses[run.span.first / 20] += run.lost }
    losses
  }
}

test "a ring loses no hit for the sake of background that every trigger passed long ago" {
  sim.set_max_delay(0ms)
  batches = [Batch { count: 0 }, Batch { count: 3 }, Batch { count: 8, is_late: true }]
  expect simulate(only: [], () => losses_in(batches, 10_000_000)) == [0, 0, 0]
}

type Batches = List<Batch> where it.size <= 12

test "once the triggers and builders have caught up, a batch has the whole ring" (
  batches: Batches,
) {
  sim.set_max_delay(0ms)
  for index, lost in losses_in(batches, each(0, 30, 700, 10_000_000)) {
    expect lost == 0 or not batches[index].is_late
  }
}

test "a burst that outlasts the rings is one incomplete event, and the readout recovers" {
  all = List.filled_by(100, time => hit(0, time, 9)) + [hit(0, 200, 9)]
  outcome = replay(Setup { ..small_setup(10), builders: 1 }, all, 5)
  expect outcome.events.map(event => (event.window.last, event.hits.size, event.is_complete()))
    == [(99, 10, false), (200, 1, true)]

  expect outcome.blind == [BlindSpan { sensor: 0, span: Span { first: 10, last: 99 }, lost: 90 }]
}

test "a blind span doesn't grow across an event that's already built" {
  // The first window keeps sensor 0's ring full, and the second falls between two of its losses.
  setup = Setup { ..small_setup(1), readers: 1, builders: 1, max_lead_ns: each(60, 1000) }
  all = [hit(0, 1, 9), hit(0, 2), hit(1, 30, 9), hit(0, 70), hit(0, 130), hit(0, 190)]
  pause = each(0us, nap / 2)
  expect_rules(setup, all, simulate(only: [], () => replay(setup, all, 60, pause)))
}

// One sensor has a hit every nanosecond, and each tenth one triggers. Every event takes a second to
// deliver. Returns whether each event was complete, and the account halfway through the first.
fn run_slowly(max_lead_ns: Nanoseconds) -> (List<Bool>, Account) {
  all = List.filled_by(200, time => hit(0, time, if time % 10 == 0 { 9 } else { 1 }))
  setup = Setup { ..small_setup(30), readers: 1, builders: 1, max_lead_ns }
  (early, whole) = run_and_peek(
    setup,
    900ms,
    (edit source, edit batch) => {
      _ = tasks.sleep(10ms)
      source.read(all, 5, edit batch)
    },
    on_event: _ => { _ = tasks.sleep(1s) },
  )

  (whole.events.map(event => event.is_complete()), early.account)
}

test "a slow builder holds readers back if the lead is short, and costs hits if it's long" {
  sim.set_max_delay(0ms)
  (completes, early) = run_slowly(5)
  expect completes == List.filled(20, true) and early.lost() == 0 and 10 < early.stored() <= 40

  (long_completes, long_early) = run_slowly(1000)
  expect long_completes.size == 20 and long_completes.has(false)
  expect long_early.lost() > 0 and long_early.stored() + long_early.lost() == 200
}

test "an event is delivered soon, even while its readers are held up by their sources" {
  sim.set_max_delay(0ms)
  setup = Setup { ..small_setup(30), builders: 1, max_lead_ns: 1_000_000 }
  all = [hit(0, 10, 9), hit(3, 11), hit(0, 900), hit(3, 900)]
  pause = each(0us, 100us, 1s)
  (early, _) = run_and_peek(setup, pause + 2ms, (edit source, edit batch) => {
    _ = tasks.sleep(if source.until == 0 { pause } else { 10s })
    source.read(all, 500, edit batch)
  })

  expect early.events.map(event => event.hits) == [[hit(0, 10, 9)]]
}

test "a reader whose source has ended reports its blind spans while the others go on" {
  sim.set_max_delay(0ms)
  all = [hit(0, 1), hit(0, 2), hit(0, 3)]
  early = simulate(only: [], () => replay_and_linger(small_setup(1), all, 5, 1))
  expect early.blind == [BlindSpan { sensor: 0, span: Span { first: 2, last: 3 }, lost: 2 }]
}

// Its sources never end. Reader 0 has a bright hit on `sensor` in every batch.
fn run_forever<E: Copy>(setup: Setup, sensor: u32, on_event: concurrent fn(Event) fails E)
    fails E | BadPosition | BadInput | TooManyThreads | tasks.CancelReason {
  with Delivered = Output {}, Running = Readout(setup) {
    run_threads(setup.thread_count(), (edit source, edit batch) => {
      _ = tasks.sleep(1ms)
      if source.share.reader == 0 { batch.push(hit(sensor, source.until, 9)) }
      source.until += 100
      source.until
    }, on_event)
  }
}

test "a failure to deliver an event stops every thread, and reaches the caller" {
  simulate(only: [], () => {
    expect run_forever(small_setup(4), 0, _ => fail DiskFull {}) fails DiskFull {}
  })
}

test "bad input stops every thread, and reaches the caller" {
  expect run_forever(small_setup(4), 3, _ => {}) fails :wrong_sensor(_)
}

test "a canceled run fails, so that it can't be taken for a whole one" {
  _ = tasks.within(20ms, () => {
    expect run_forever(small_setup(4), 0, _ => {}) fails tasks.CancelReason(_)
  })
}

type Mishap = bad_batch | source_fails | on_event_fails | on_blind_fails | cancel

// Each sensor has nine hits for its ring of four, and then the run is stopped. Returns the blind
// spans that were reported, and the account.
fn lose_and_stop(
  mishap: Mishap,
  max_lead_ns: Nanoseconds,
  veto: Veto? = none,
) -> (List<BlindSpan>, Account) {
  setup = Setup { ..small_setup(4), builders: 1, max_lead_ns, veto }
  all = List.filled_by(36, k => hit(u32(k % 4), 10 + k / 4, if k == 0 { 9 } else { 1 }))
  with Delivered = Output {}, Running = Readout(setup) {
    _ = tasks.within(20ms, () => {
      expect run_threads(
        setup.thread_count(),
        (edit source, edit batch) => {
          if source.until > 0 {
            _ = tasks.sleep(5ms)
            if mishap is :source_fails { fail DiskFull {} }
            if mishap is :bad_batch { batch.push(hit(0, 0)) }
          }

          _ = source.read(all, 100, edit batch)
          source.until
        },
        on_event: _ => if mishap is :on_event_fails { fail DiskFull {} },
        on_blind: _ => {
          // Saving a span takes a wait, which has to work after a cancel too.
          expect tasks.sleep(100us) is :woke
          if mishap is :on_blind_fails { fail DiskFull {} }
        },
      ) fails _
    })

    (Delivered.all().blind.sorted_by(run => run.sensor), account())
  }
}

test "every lost hit is in a reported span, however a run is stopped" {
  sim.set_max_delay(0ms)
  (mishap, max_lead_ns) = (each(Mishap.all), each(0, 1000))
  (blind, totals) = simulate(only: [], () => lose_and_stop(mishap, max_lead_ns))
  span = Span { first: 14, last: 18 }
  expect totals.lost() == 20
  expect blind == List.filled_by(4, sensor => BlindSpan { sensor: u32(sensor), span, lost: 5 })
}

test "every vetoed hit is in a reported veto, however a run is stopped" {
  sim.set_max_delay(0ms)
  (mishap, max_lead_ns, slice_ns) = (each(Mishap.all), each(0, 1000), each(20, 10_000))
  veto = Veto { slice_ns, limit: 6, quiet: 0 }
  (reports, totals) = simulate(only: [], () => lose_and_stop(mishap, max_lead_ns, veto))
  expect reports.size == 8 and totals.lost() == 8 and totals.vetoed() == 12
  for sensor, tally in totals.sensors {
    blind = BlindSpan { sensor: u32(sensor), span: Span { first: 14, last: 15 }, lost: 2 }
    last = 15 + tally.vetoed_ns
    expect reports[2 * sensor..2 * sensor + 2]
      == [blind, BlindSpan { ..veto_of(16, last, 3), sensor: u32(sensor) }]

    // A long veto is cut short at the end of a batch.
    expect if slice_ns == 20 {
      last == 39
    } else {
      last < 1000 and (last + 1) % (100 + sensor / 2) == 0
    }
  }
}

test "a position that isn't finite is refused" {
  var setup = small_setup(1)
  setup.sensors[2].y = 0.0 / 0.0
  expect replay(setup, [], 5) fails BadPosition { sensor: 2 }
}

// Starts threads for the current run, whose sources have one bright hit between them.
fn start_threads(count: Int) {
  run_threads(count, (edit source, edit batch) => source.read([hit(0, 10, 9)], 5, edit batch))
}

test "a thread too many is refused, and doesn't become another builder" {
  setup = Setup { ..small_setup(4), builders: 1 }
  with Delivered = Output {}, Running = Readout(setup) {
    expect start_threads(setup.thread_count() + 1) fails TooManyThreads {}
  }
}

test "a second run on one readout is refused, and doesn't pass for a quiet one" {
  setup = small_setup(4)
  with Delivered = Output {}, Running = Readout(setup) {
    start_threads(setup.thread_count())
    expect start_threads(setup.thread_count()) fails TooManyThreads {}
    expect account().stored() == 1
  }
}

test "a retry of a failed run is refused, and doesn't hang" {
  setup = Setup { ..small_setup(4), readers: 1 }
  with Delivered = Output {}, Running = Readout(setup) {
    expect run_threads(setup.thread_count(), (edit _, edit _) => fail DiskFull {}) fails DiskFull {}
    expect start_threads(setup.thread_count()) fails TooManyThreads {}
  }
}

// Each event's window, and its vetoed sensors.
fn Outcome.marks(self) -> List<(Int, Int, List<SensorId>)> {
  @events.map(event => (event.window.first, event.window.last, event.vetoed_sensors))
}

test "a veto and its account don't depend on the batches or the readers" {
  all = dim_at([10, 20, 30, 40, 40, 41, 150, 160, 250, 300])
  outcome = replay(glow_setup(each(1, 3)), all, each(1, 70, 1000))
  expect outcome.blind == [veto_of(41, 299, 4)] and outcome.account.vetoed() == 4
  tally = outcome.account.sensors[0]
  expect (tally.stored, tally.lost, tally.vetoed, tally.vetoed_ns) == (6, 0, 4, 259)
}

test "the limit has to be reached in one slice, and a veto may have no hits" {
  expect replay(glow_setup(), dim_at([70, 80, 99, 100, 110, 120]), 1000).blind.is_empty()
  outcome = replay(glow_setup(), dim_at([70, 80, 90, 99]), each(100, 1000))
  expect outcome.blind == [veto_of(100, 199, 0)] and outcome.account.sensors[0].vetoed_ns == 100
}

test "a veto is reported before the run ends, without another hit on its sensor" {
  sim.set_max_delay(0ms)
  (readers, lingering) = each((1, 0), (3, 0), (3, 2))
  early = replay_and_linger(glow_setup(readers), dim_at([70, 80, 90, 99]), 100, lingering)
  expect early.blind == [veto_of(100, 199, 0)]
}

test "a vetoed hit counts toward no trigger, and the hits before it still do" {
  kept = [hit(0, 30), hit(0, 40, 2), hit(1, 45, 2)]
  all = dim_at([10, 20]) + kept + [hit(0, 150, 2), hit(1, 152, 2)]
  step = each(1, 1000)
  outcome = replay(glow_setup(), all, step)
  expect outcome.blind == [veto_of(41, 199, 1)] and outcome.marks() == [(30, 50, [0])]
  event = outcome.events[0]
  expect event.hits == kept and event.blind_sensors.is_empty() and not event.is_complete()

  unvetoed = replay(Setup { ..glow_setup(), veto: none }, all, step)
  expect unvetoed.marks() == [(30, 50, []), (137, 157, [])]
  expect unvetoed.events.all(each_event => each_event.is_complete())
}

fn pairs_around_a_veto(early: Int, late: Int) -> Outcome {
  pairs = [hit(1, early, 2), hit(2, early, 2), hit(1, late, 2), hit(2, late, 2)]
  replay(glow_setup(), (dim_at([10, 20, 30, 40]) + pairs).sorted_by(one => one.time), 7)
}

test "an event lists a sensor only if they share a nanosecond" {
  beside = pairs_around_a_veto(35, 215)
  expect beside.marks() == [(20, 40, []), (200, 220, [])]
  expect beside.events.all(event => event.is_complete())
  expect pairs_around_a_veto(36, 214).marks() == [(21, 41, [0]), (199, 219, [0])]
}

test "none of a sensor's time is both blind and vetoed" {
  outcome =
    replay(Setup { ..glow_setup(), ring_size: 2 }, dim_at([10, 20, 30, 40, 50, 210, 220]), 1000)
  expect outcome.blind == [
    BlindSpan { sensor: 0, span: Span { first: 30, last: 40 }, lost: 2 },
    veto_of(41, 199, 1),
    BlindSpan { sensor: 0, span: Span { first: 210, last: 220 }, lost: 2 },
  ]

  expect outcome.account.sensors[0]
    == Tally { stored: 2, lost: 4, blind_ns: 22, peak: 2, vetoed: 1, vetoed_ns: 159 }
}

test "after a bad batch, an unfinished veto is reported as far as the last stored batch" {
  setup = glow_setup()
  with Delivered = Output {}, Running = Readout(setup) {
    expect run_threads(setup.thread_count(), (edit source, edit batch) => {
      batch.extend(dim_at(if source.until == 0 { [10, 20, 30, 40, 50] } else { [90, 80] }))
      source.until += 70
      source.until
    }) fails :out_of_order(_)

    expect Delivered.all().blind == [veto_of(41, 69, 1)]
    expect account().sensors[0] == Tally { stored: 4, peak: 4, vetoed: 1, vetoed_ns: 29 }
  }
}

test "an event doesn't wait for a veto to end" {
  setup = glow_setup()
  bright = [hit(1, 5000, 2), hit(2, 5000, 2)]
  with Delivered = Output {}, Running = Readout(setup) {
    run_threads(setup.thread_count(), (edit source, edit batch) => {
      _ = tasks.sleep(100us)
      if not Delivered.all().events.is_empty() { return none }
      batch.extend(List.filled_by(10, k => hit(0, source.until + 10 * k)))
      if source.until == 5000 { batch.extend(bright) }
      source.until += 100
      source.until
    })

    output = Delivered.all()
    expect output.events.map(event => (event.window, event.hits, event.vetoed_sensors))
      == [(Span { first: 4985, last: 5005 }, bright.list(), [0])]
    expect output.blind.map(run => (run.sensor, run.is_veto, run.span.first)) == [(0, true, 31)]
    expect account().sensors[0].stored == 4
  }
}

test "a veto with a bad setting is refused" {
  sim.allow_panics(1)
  (slice_ns, limit, quiet) =
    each((0, 4, 1), (-1, 4, 1), (9, 0, 0), (9, 0, -1), (9, 4, -1), (9, 4, 4), (9, 4, 5))
  expect tasks.isolated(() => Veto { slice_ns, limit, quiet }) fails tasks.StopReport(_)
}

// The prescale's tests have the same three sensors, and a second rule for one very bright hit.
const lone = Rule { ..flash, min_charge: 5, before_ns: 2, after_ns: 20 }

fn one_pair_in(prescale: Prescale) -> Rule { Rule { ..neighbors, prescale } }

fn pairs_at(times: [Int]) -> List<Hit> {
  times.flat_map(time => [hit(0, time, 2), hit(1, time, 2)])
}

fn flashes_at(times: [Int]) -> List<Hit> { times.map(time => hit(2, time, 5)) }

const seven_pairs = pairs_at([100, 200, 300, 400, 500, 600, 700])

fn in_one_batch(triggers: [Rule], all: [Hit], veto: Veto? = none) -> Outcome {
  replay(Setup { ..three_sensors(triggers), veto }, all.sorted_by(one => one.time), 1000)
}

// Each event's window, and the rules that it lists.
fn Outcome.listings(self) -> List<(Int, Int, List<Int>)> {
  @events.map(event => (event.window.first, event.window.last, event.triggers))
}

test "a rule keeps its first candidate and every Nth after it" {
  third = in_one_batch([one_pair_in(3)], seven_pairs)
  expect third.listings() == [(85, 105, [0]), (385, 405, [0]), (685, 705, [0])]
  expect third.events.map(event => (event.number, event.is_complete(), event.hits.size))
    == [(0, true, 2), (1, true, 2), (2, true, 2)]
  expect counts_in(third.account) == [(7, 3)] and third.account.stored() == 14

  rare = in_one_batch([one_pair_in(1000)], seven_pairs)
  expect rare.events == third.events[..1] and counts_in(rare.account) == [(7, 1)]
}

test "a prescale of 1 keeps everything, and is the default" {
  outcome = in_one_batch([each(one_pair_in(1), neighbors)], seven_pairs)
  expect outcome.listings() == List.filled_by(7, k => (85 + 100 * k, 105 + 100 * k, [0].list()))
  expect counts_in(outcome.account) == [(7, 7)]
}

test "a rule's windows are one candidate only if they share a nanosecond" {
  joined = in_one_batch([one_pair_in(2)], pairs_at([100, 120, 200, 300]))
  expect joined.listings() == [(85, 125, [0]), (285, 305, [0])]
  expect joined.events[0].hits == pairs_at([100, 120]) and counts_in(joined.account) == [(3, 2)]

  apart = in_one_batch([one_pair_in(2)], pairs_at([100, 121, 200, 300]))
  expect apart.listings() == [(85, 105, [0]), (185, 205, [0])]
  expect counts_in(apart.account) == [(4, 2)]
}

test "each rule numbers its own candidates" {
  outcome = in_one_batch([one_pair_in(2), one_pair_in(3)], seven_pairs)
  expect outcome.listings()
    == [(85, 105, [0, 1]), (285, 305, [0]), (385, 405, [1]), (485, 505, [0]), (685, 705, [0, 1])]
  expect counts_in(outcome.account) == [(7, 4), (7, 3)]
}

test "a skipped candidate's hits are in another rule's event, which doesn't list its rule" {
  outcome = in_one_batch([one_pair_in(2), lone], pairs_at([100, 200, 300]) + flashes_at([198, 303]))
  expect outcome.listings() == [(85, 105, [0]), (196, 218, [1]), (285, 323, [0, 1])]
  expect outcome.events[1].hits == flashes_at([198]) + pairs_at([200])
  expect counts_in(outcome.account) == [(3, 2), (2, 2)]
}

test "another rule's window doesn't join two candidates, and a skipped one lengthens no event" {
  all = flashes_at([90]) + pairs_at([100, 125])
  halved = in_one_batch([one_pair_in(2), lone], all)
  expect halved.listings() == [(85, 110, [0, 1])] and halved.events[0].hits == all[..3]
  expect counts_in(halved.account) == [(2, 1), (1, 1)]

  whole = in_one_batch([neighbors, lone], all)
  expect whole.listings() == [(85, 130, [0, 1])] and whole.events[0].hits == all
  expect counts_in(whole.account) == [(2, 2), (1, 1)]
}

test "a pair with a vetoed hit is no candidate" {
  all = dim_at([10, 20, 30, 40]) + pairs_at([150, 250, 350, 450])
  outcome = in_one_batch([one_pair_in(2)], all, usual_veto)
  expect outcome.blind == [veto_of(41, 199, 1)]
  expect outcome.listings() == [(235, 255, [0]), (435, 455, [0])]
  expect counts_in(outcome.account) == [(3, 2)]
}

test "a prescale below 1 is refused" {
  sim.allow_panics(1)
  prescale = each(0, -1)
  expect tasks.isolated(() => Rule { ..neighbors, prescale }) fails tasks.StopReport(_)
}

test "a rule with no hits has found and kept nothing" {
  outcome = in_one_batch([one_pair_in(3)], [])
  expect outcome.events.is_empty() and counts_in(outcome.account) == [(0, 0)]
}

test "during a run, the account has the candidates so far, including each event's own" {
  sim.set_max_delay(0ms)
  setup = three_sensors([one_pair_in(3)])
  simulate(only: [], () => with Delivered = Output {}, Running = Readout(setup) {
    expect counts_in(account()) == [(0, 0)]
    run_threads(
      setup.thread_count(),
      (edit source, edit batch) => {
        _ = tasks.sleep(1s)
        source.read(seven_pairs, if source.until == 0 { 150 } else { 100 }, edit batch)
      },
      on_event: event => {
        expect counts_in(account()) == [(3 * event.number + 1, event.number + 1)]
      },
    )

    expect counts_in(account()) == [(7, 3)]
  })
}

test "after a failure or a cancel, the account has the candidates so far, even an unfinished one" {
  sim.set_max_delay(0ms)
  mishap = each(Mishap.bad_batch, :source_fails, :on_event_fails, :cancel)
  setup = three_sensors([one_pair_in(3), lone])
  simulate(only: [], () => with Delivered = Output {}, Running = Readout(setup) {
    _ = tasks.within(20ms, () => {
      expect run_threads(
        setup.thread_count(),
        (edit source, edit batch) => {
          if source.until == 0 { return source.read(seven_pairs, 401, edit batch) }
          _ = tasks.sleep(5ms)
          if mishap is :source_fails { fail DiskFull {} }
          if mishap is not :bad_batch { return source.until }
          batch.extend(pairs_at([600, 500]))
          1000
        },
        on_event: _ => if mishap is :on_event_fails { fail DiskFull {} },
      ) fails _
    })

    expect counts_in(account()) == [(4, 2), (0, 0)]
  })
}

test "a skipped burst that outlasts the rings doesn't fill them" {
  setup = Setup { ..three_sensors([Rule { ..lone, prescale: 2 }]), ring_size: 10, max_lead_ns: 0 }
  all = flashes_at([10].list() + List.filled_by(100, k => 100 + k) + [300])
  outcome = replay(setup, all, 5)
  expect outcome.listings() == [(8, 30, [0]), (298, 320, [0])] and outcome.account.lost() == 0
}

// The tests of stopping have one sensor, whose every hit is an event.
fn lone_sensor(builders: Size, max_lead_ns: Nanoseconds = 10_000_000) -> Setup {
  rule = Rule { min_sensors: 1, radius: 0.0, within_ns: 0 }
  Setup { sensors: plain.line_of(1), triggers: [rule], ring_size: 4096, builders, max_lead_ns }
}

// A cancel doesn't cut short a call that computes. Real computing takes no simulated time, so it's
// left to test/stopping.stet.
type Effort = computes | waits

fn Effort.spend(self, time: Duration) {
  if self is :waits { _ = tasks.sleep(time) } else { _ = as_cleanup(() => tasks.sleep(time)) }
}

// The hits come in one batch. Each event takes `time` to deliver, and event `bad` then fails.
fn deliver_slowly(setup: Setup, count: Int, effort: Effort, time: Duration, bad: Int? = none) {
  all = List.filled_by(count, k => hit(0, 100 * k))
  run_threads(
    setup.thread_count(),
    (edit source, edit batch) => source.read(all, 100 * count, edit batch),
    on_event: event => {
      effort.spend(time)
      if event.number == bad { fail DiskFull {} }
    },
  )
}

test "the events that are waiting when one fails aren't delivered" {
  sim.set_max_delay(0ms)
  (setup, start) = (lone_sensor(2), Clock.monotonic())
  with Delivered = Output {}, Running = Readout(setup) {
    expect deliver_slowly(setup, 3000, each(Effort.all), 10ms, 0) fails DiskFull {}
    expect Delivered.all().events.size <= 6 and Clock.monotonic() - start <= 500ms
  }
}

test "the events that are waiting at a deadline aren't delivered" {
  sim.set_max_delay(0ms)
  (setup, start) = (lone_sensor(1), Clock.monotonic())
  with Delivered = Output {}, Running = Readout(setup) {
    expect tasks.within(
      200ms,
      () => deliver_slowly(setup, 120, each(Effort.all), 50ms),
    ) fails :timed_out

    numbers = Delivered.all().events.map(event => event.number)
    expect 1 <= numbers.size <= 6 and numbers == List.filled_by(numbers.size, k => k)
    expect account().stored() == 120 and Clock.monotonic() - start <= 500ms
  }
}

// When each call of the caller's functions began, and when one of them went wrong.
type Diary { calls: List<(Callback, MonotonicTime)> = [], mishap_at: MonotonicTime? = none }
type Callback = opens | reads | delivers | reports

// Returns how many such calls came before this one.
fn Diary.begin(edit self, callback: Callback, now: MonotonicTime) -> Int {
  @calls.push((callback, now))
  @calls.count(call => call.0 == callback) - 1
}

fn Diary.note_mishap(edit self, now: MonotonicTime) { @mishap_at = now }

fn Diary.all(self) -> Diary { self }

locked port Calls = Diary { begin, note_mishap, all }

table Mishap.callback(self) -> Callback? {
  :bad_batch or :source_fails => :reads
  :on_event_fails             => :delivers
  :on_blind_fails             => :reports
  :cancel                     => none
}

// The mishap comes in the call that has `good_calls` of its kind before it, unless the deadline has
// passed by then. Each kind of call has its own effort.
data Story {
  mishap: Mishap,
  good_calls: Int where 0 <= it <= 5,
  deadline_ms: Int where 0 <= it <= 200,
  efforts: [Effort; 4],
}

// No call ends just at the deadline.
fn Story.deadline(self) -> Duration { 1ms * @deadline_ms + 250us }

// Spends 10 ms on a call, and returns whether it goes wrong.
fn Story.spoils(self, callback: Callback, start: MonotonicTime) -> Bool {
  earlier = Calls.begin(callback, Clock.monotonic())
  @efforts[Int(callback)].spend(10ms)
  now = Clock.monotonic()
  is_due = @mishap.callback() == callback and earlier == @good_calls and now < start + @deadline()
  if is_due { Calls.note_mishap(now) }
  is_due
}

fn Story.play(self, setup: Setup, all: [Hit], start: MonotonicTime) {
  run_threads(
    setup.thread_count(),
    (edit source, edit batch) => {
      if @spoils(:reads, start) {
        if @mishap is :source_fails { fail DiskFull {} }
        batch.push(hit(99, 0))
      }

      source.read(all, 40, edit batch)
    },
    on_event: _ => if @spoils(:delivers, start) { fail DiskFull {} },
    on_blind: _ => if @spoils(:reports, start) { fail DiskFull {} },
    on_open: _ => { _ = @spoils(:opens, start) },
  )
}

// Checks what README.md and NOTES.md say of a run that's stopped.
fn expect_prompt_stop(setup: Setup, all: [Hit], story: Story) {
  with Delivered = Output {}, Calls = Diary {}, Running = Readout(setup) {
    start = Clock.monotonic()
    var cause: Text? = none
    tasks.limit_waits(story.deadline(), () => story.play(setup, all, start)) catch failure {
      cause = match failure {
        BadInput(_) => "bad input"
        else => "{failure}"
      }
    }

    (diary, outcome) = (Calls.all(), outcome_so_far())
    if diary.mishap_at is not none {
      expect cause == if story.mishap is :bad_batch { "bad input" } else { "DiskFull" }
    } else if cause is none {
      expect_rules(setup, all, outcome)
    } else {
      expect cause == "timed_out"
    }

    stopped_at = diary.mishap_at else (start + story.deadline())
    expect diary.calls.all(((callback, at)) => callback is :reports or at <= stopped_at + 2ms)

    expect Set.of(outcome.blind).size == outcome.blind.size
    for sensor, tally in outcome.account.sensors {
      runs = outcome.blind.filter(run => run.sensor == sensor)
      expect runs.sum(run => run.lost) == tally.lost and runs.sum(run => run.vetoed) == tally.vetoed
      expect runs.sum(run => run.span.last + 1 - run.span.first) == tally.blind_ns + tally.vetoed_ns
    }
  }
}

// Its rings lose hits and its sensors are vetoed, so a reader that's stopped has much to report.
fn stormy_setup(readers: Size, builders: Size, max_lead_ns: Nanoseconds) -> Setup {
  veto = Veto { slice_ns: 8, limit: 2, quiet: 1 }
  Setup { ..noise_setup(max_lead_ns), readers, builders, veto }
}

test "whatever stops a run, and whenever, it stops at once and fails with that cause" (
  seed: Int,
  story: Story,
  readers: Few,
  builders: Few,
  is_in_step: Bool,
) {
  sim.set_max_delay(0ms)

  // A bad batch goes unseen while its reader waits for the others, which would blur the time.
  max_lead_ns = if is_in_step and story.mishap is not :bad_batch { 0 } else { 1_000_000 }
  expect_prompt_stop(stormy_setup(readers, builders, max_lead_ns), noise(seed, 90, 4), story)
}

test "a run stops at once while a reader reports, and a later deadline doesn't hide the cause" {
  sim.set_max_delay(0ms)
  mishap = each(Mishap.bad_batch, :source_fails, :on_blind_fails)
  story = Story { mishap, good_calls: 2, deadline_ms: each(55, 200), efforts: [:waits; 4] }
  simulate(
    only: [],
    () => expect_prompt_stop(stormy_setup(2, 1, 1_000_000), noise(3, 90, 4), story),
  )
}

// The first reader's second batch is dropped. Either it's waiting for the other reader when that
// fails, or its read is still going on.
test "a batch that isn't stored when a run stops is in no count, even of a veto" {
  sim.set_max_delay(0ms)
  (max_lead_ns, delay) = each((0, 0ms), (1_000_000, 101ms))
  setup = Setup { ..glow_setup(2), max_lead_ns }
  all = dim_at([10, 20, 30, 40, 50, 80, 90, 120, 500])
  with Delivered = Output {}, Running = Readout(setup) {
    expect run_threads(setup.thread_count(), (edit source, edit batch) => {
      if source.share.reader == 1 {
        _ = tasks.sleep(100ms)
        fail DiskFull {}
      }

      if source.until == 0 { return source.read(all, 70, edit batch) }
      Effort.computes.spend(delay)
      source.read(all, 80, edit batch)
    }) fails DiskFull {}

    expect Delivered.all().blind == [veto_of(41, 69, 1)]
    expect account().sensors[0] == Tally { stored: 4, peak: 4, vetoed: 1, vetoed_ns: 29 }
  }
}

// README.md's size for rings that have to hold `held_ns`, if `ties` hits can share a nanosecond.
fn advised_ring_size(veto: Veto, held_ns: Int, ties: Int = 1) -> Int {
  (veto.limit + ties - 1) * (held_ns.ceil_div(veto.slice_ns) + 1)
}

test "a ring of the advised size loses nothing to a glow that flickers" {
  veto = Veto { slice_ns: 1_000_000, limit: 250, quiet: 125 }
  flashes = List.filled_by(1500, k => 500_000 + 2_000_000 * (k / 300) + 100 * (k % 300))
  all = dim_at((List.filled_by(600, k => 16_667 * k) + flashes).sorted())
  ring_size = advised_ring_size(veto, 10_000_000)
  never_fires = Rule { ..flash, before_ns: 0 }
  setup = Setup {
    sensors: plain.line_of(1),
    triggers: [never_fires],
    ring_size,
    max_lead_ns: 0,
    veto,
  }

  totals = replay(setup, all, 10_000_000).account
  expect (totals.stored(), totals.vetoed(), totals.lost()) == (1250, 850, 0)
}

// Each slice is empty, quiet, just under the limit, at it or flooded. Its hits are at its start, at
// its end or anywhere, and `ties` of them can share a nanosecond. A few are bright.
fn any_glow(edit rng: random.Rng, veto: Veto, ties: Int) -> List<Hit> {
  counts = [0, veto.quiet, veto.limit - 1, veto.limit, veto.slice_ns * ties]
  usual = counts[rng.below(counts.size)]
  var all = List<Hit>()
  for slice in 0..12 {
    var times = List.filled_by(veto.slice_ns * ties, k => slice * veto.slice_ns + k / ties)
    match rng.below(3) {
      0 => times.reverse()
      1 => rng.shuffle(edit times)
      else => {}
    }

    count = if rng.chance(0.7) { usual } else { counts[rng.below(counts.size)] }
    for time in times[..count].sorted() {
      all.push(hit(0, time, if rng.chance(0.05) { 9 } else { 1 }))
    }
  }

  all
}

test "a ring of the advised size loses nothing, whatever its sensor does" (
  seed: Int,
  ties: Few,
  max_lead_ns: Lead,
) {
  var rng = random.new(seed)
  (limit, batch_ns) = (sim.one_of([1, 4, 7]), 1 + rng.below(30))
  veto = Veto { slice_ns: limit + rng.below(8), limit, quiet: rng.below(limit) }
  rule = Rule { ..flash, within_ns: rng.below(5), before_ns: rng.below(9), after_ns: rng.below(3) }
  all = any_glow(edit rng, veto, ties)
  roomy = Setup { sensors: plain.line_of(1), triggers: [rule], ring_size: 999, max_lead_ns, veto }
  lengths =
    replay(roomy, all, batch_ns).events.map(event => event.window.last + 1 - event.window.first)
  held_ns = max_lead_ns + batch_ns + rule.within_ns + rule.before_ns + (lengths.max() else 0)

  ring_size = advised_ring_size(veto, held_ns, ties)
  expect replay(Setup { ..roomy, ring_size }, all, batch_ns).account.lost() == 0
}
