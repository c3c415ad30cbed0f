// When the rings lose hits and when they must not, including the sizes that README.md advises.

import random
import readout {
  Account, BlindSpan, Hit, Nanoseconds, Readout, Rule, Running, Setup, Span, Tally, Veto, account,
}
import sim
import tasks
import ../stages/exchange { nap }
import ../stages/plain
import ./harness { Delivered, Output, replay, replay_and_linger, run_and_peek, run_threads }
import ./rules { expect_rules }
import ./samples { Few, Lead, dim_at, flash, hit, small_setup }

test "a lost hit still triggers, and its event is marked incomplete" {
  outcome = replay(small_setup(1), [hit(3, 10), hit(3, 11, 9), hit(3, 12), hit(0, 90, 9)], 20)
  events = outcome.events.sorted_by(event => event.number)
  expect events.map(event => event.hits) == [[hit(3, 10)], [hit(0, 90, 9)]]
  expect events.map(event => event.is_complete()) == [false, true]
  expect outcome.blind == [BlindSpan { sensor: 3, span: Span { first: 11, last: 12 }, lost: 2 }]
  expect outcome.account.sensors[3] == Tally { stored: 1, lost: 2, blind_ns: 2, peak: 1 }
}

test "background is released in time, so a small ring loses none of it" {
  // A ring has to hold the lead, a batch and the longest lookback, which are 2 + 6 + 8 ns.
  all = List.filled_by(60, time => hit(3, time))
  outcome = simulate(only: [], () => replay(Setup { ..small_setup(16), max_lead_ns: 2 }, all, 5))
  expect outcome.account.stored() == 60 and outcome.events.is_empty()
}

test "a ring that holds the lead loses nothing, though its reader holds summaries back" {
  // That's 64 ns of lead, a batch of 2 and a lookback of 8.
  all = List.filled_by(160, time => hit(3, time))
  outcome = simulate(only: [], () => replay(Setup { ..small_setup(74), max_lead_ns: 64 }, all, 1))
  expect outcome.account.stored() == 160
}

// One sensor's batch, which lasts 20 ns and has its hits at the start. The first may be bright.
data Batch { count: Int where 0 <= it <= 8, is_bright: Bool = false, is_late: Bool = false }

// Returns how many hits of each batch a ring of eight lost. The source takes a second over a late
// batch, and no time over any other. An event takes 10 ms to deliver.
fn losses_in(batches: [Batch], max_lead_ns: Nanoseconds) -> List<Int> {
  setup = Setup { ..small_setup(8), readers: 1, max_lead_ns }
  with Delivered = Output {}, Running = Readout(setup) {
    run_threads(
      setup.thread_count(),
      (edit source, edit batch) => {
        next = try batches.get(source.until / 20)
        if next.is_late { _ = tasks.sleep(1s) }
        for k in 0..next.count {
          batch.push(hit(0, source.until + k, if k == 0 and next.is_bright { 9 } else { 1 }))
        }

        source.until += 20
        source.until
      },
      on_event: _ => { _ = tasks.sleep(10ms) },
    )

    var losses = List.filled(batches.size, 0)
    for run in Delivered.all().blind { losses[run.span.first / 20] += run.lost }
    losses
  }
}

test "a ring loses no hit for the sake of background that every trigger passed long ago" {
  sim.set_max_delay(0ms)
  batches = [Batch { count: 0 }, Batch { count: 3 }, Batch { count: 8, is_late: true }]
  expect simulate(only: [], () => losses_in(batches, 10_000_000)) == [0, 0, 0]
}

type Batches = List<Batch> where it.size <= 12

test "once the triggers and builders have caught up, a batch has the whole ring" (
  batches: Batches,
) {
  sim.set_max_delay(0ms)
  for index, lost in losses_in(batches, each(0, 30, 700, 10_000_000)) {
    expect lost == 0 or not batches[index].is_late
  }
}

test "a burst that outlasts the rings is one incomplete event, and the readout recovers" {
  all = List.filled_by(100, time => hit(0, time, 9)) + [hit(0, 200, 9)]
  outcome = replay(Setup { ..small_setup(10), builders: 1 }, all, 5)
  expect outcome.events.map(event => (event.window.last, event.hits.size, event.is_complete()))
    == [(99, 10, false), (200, 1, true)]

  expect outcome.blind == [BlindSpan { sensor: 0, span: Span { first: 10, last: 99 }, lost: 90 }]
}

test "a blind span doesn't grow across an event that's already built" {
  // The first window keeps sensor 0's ring full, and the second falls between two of its losses.
  setup = Setup { ..small_setup(1), readers: 1, builders: 1, max_lead_ns: each(60, 1000) }
  all = [hit(0, 1, 9), hit(0, 2), hit(1, 30, 9), hit(0, 70), hit(0, 130), hit(0, 190)]
  pause = each(0us, nap / 2)
  expect_rules(setup, all, simulate(only: [], () => replay(setup, all, 60, pause)))
}

// One sensor has a hit every nanosecond, and each tenth one triggers. Every event takes a second to
// deliver. Returns whether each event was complete, and the account halfway through the first.
fn run_slowly(max_lead_ns: Nanoseconds) -> (List<Bool>, Account) {
  all = List.filled_by(200, time => hit(0, time, if time % 10 == 0 { 9 } else { 1 }))
  setup = Setup { ..small_setup(30), readers: 1, builders: 1, max_lead_ns }
  (early, whole) = run_and_peek(
    setup,
    900ms,
    (edit source, edit batch) => {
      _ = tasks.sleep(10ms)
      source.read(all, 5, edit batch)
    },
    on_event: _ => { _ = tasks.sleep(1s) },
  )

  (whole.events.map(event => event.is_complete()), early.account)
}

test "a slow builder holds readers back if the lead is short, and costs hits if it's long" {
  sim.set_max_delay(0ms)
  (completes, early) = run_slowly(5)
  expect completes == List.filled(20, true) and early.lost() == 0 and 10 < early.stored() <= 40

  (long_completes, long_early) = run_slowly(1000)
  expect long_completes.size == 20 and long_completes.has(false)
  expect long_early.lost() > 0 and long_early.stored() + long_early.lost() == 200
}

test "a reader whose source has ended reports its blind spans while the others go on" {
  sim.set_max_delay(0ms)
  all = [hit(0, 1), hit(0, 2), hit(0, 3)]
  early = simulate(only: [], () => replay_and_linger(small_setup(1), all, 5, 1))
  expect early.blind == [BlindSpan { sensor: 0, span: Span { first: 2, last: 3 }, lost: 2 }]
}

// README.md's size for rings that have to hold `held_ns`, if `ties` hits can share a nanosecond.
fn advised_ring_size(veto: Veto, held_ns: Int, ties: Int = 1) -> Int {
  (veto.limit + ties - 1) * (held_ns.ceil_div(veto.slice_ns) + 1)
}

test "a ring of the advised size loses nothing to a glow that flickers" {
  veto = Veto { slice_ns: 1_000_000, limit: 250, quiet: 125 }
  flashes = List.filled_by(1500, k => 500_000 + 2_000_000 * (k / 300) + 100 * (k % 300))
  all = dim_at((List.filled_by(600, k => 16_667 * k) + flashes).sorted())
  ring_size = advised_ring_size(veto, 10_000_000)
  never_fires = Rule { ..flash, before_ns: 0 }
  setup = Setup {
    sensors: plain.line_of(1),
    triggers: [never_fires],
    ring_size,
    max_lead_ns: 0,
    veto,
  }

  totals = replay(setup, all, 10_000_000).account
  expect (totals.stored(), totals.vetoed(), totals.lost()) == (1250, 850, 0)
}

// Each slice is empty, quiet, just under the limit, at it or flooded. Its hits are at its start, at
// its end or anywhere, and `ties` of them can share a nanosecond. A few are bright.
fn any_glow(edit rng: random.Rng, veto: Veto, ties: Int) -> List<Hit> {
  counts = [0, veto.quiet, veto.limit - 1, veto.limit, veto.slice_ns * ties]
  usual = counts[rng.below(counts.size)]
  var all = List<Hit>()
  for slice in 0..12 {
    var times = List.filled_by(veto.slice_ns * ties, k => slice * veto.slice_ns + k / ties)
    match rng.below(3) {
      0 => times.reverse()
      1 => rng.shuffle(edit times)
      else => {}
    }

    count = if rng.chance(0.7) { usual } else { counts[rng.below(counts.size)] }
    for time in times[..count].sorted() {
      all.push(hit(0, time, if rng.chance(0.05) { 9 } else { 1 }))
    }
  }

  all
}

test "a ring of the advised size loses nothing, whatever its sensor does" (
  seed: Int,
  ties: Few,
  max_lead_ns: Lead,
) {
  var rng = random.new(seed)
  (limit, batch_ns) = (sim.one_of([1, 4, 7]), 1 + rng.below(30))
  veto = Veto { slice_ns: limit + rng.below(8), limit, quiet: rng.below(limit) }
  rule = Rule { ..flash, within_ns: rng.below(5), before_ns: rng.below(9), after_ns: rng.below(3) }
  all = any_glow(edit rng, veto, ties)
  roomy = Setup { sensors: plain.line_of(1), triggers: [rule], ring_size: 999, max_lead_ns, veto }
  lengths =
    replay(roomy, all, batch_ns).events.map(event => event.window.last + 1 - event.window.first)
  held_ns = max_lead_ns + batch_ns + rule.within_ns + rule.before_ns + (lengths.max() else 0)

  ring_size = advised_ring_size(veto, held_ns, ties)
  expect replay(Setup { ..roomy, ring_size }, all, batch_ns).account.lost() == 0
}
