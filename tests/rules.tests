// Checks whole runs against the rules in NOTES.md, by comparing them with a slow, plain readout.

import random
import readout { BlindSpan, Hit, Nanoseconds, Rule, SensorId, Setup, Span, Veto }
import sim
import ../stages/exchange { nap }
import ../stages/plain
import ./harness { Outcome, counts_in, replay, replay_and_linger }
import ./samples { Few, Lead, flash, hit, pair, small_setup }

// Checks the rules in NOTES.md, whatever the threads' timing caused to be lost.
pub fn expect_rules(setup: Setup, all: [Hit], outcome: Outcome) {
  events = outcome.events.sorted_by(event => event.number)
  vetoes = plain_vetoes(setup, all)
  admitted = all.filter(one => not plain.is_vetoed(one, vetoes))
  blind = outcome.blind.filter(run => not run.is_veto)
  expect outcome.blind.filter(run => run.is_veto).sorted_by(run => run.sensor) == vetoes

  candidates = setup.triggers.map(rule => plain.merged(plain.pins(rule, setup.sensors, admitted)))
  pins =
    List.filled_by(candidates.size, k => plain.one_in(setup.triggers[k].prescale, candidates[k]))
  expect events.map(event => event.window) == plain.merged(pins.flatten())
  expect counts_in(outcome.account)
    == List.filled_by(pins.size, k => (candidates[k].size, pins[k].size))

  for number, event in events {
    (first, last) = (event.window.first, event.window.last)
    fired =
      List.filled_by(pins.size, k => k).filter(k => pins[k].any(p => first <= p.first <= last))
    expect event.number == number and event.triggers == fired

    wanted =
      admitted.filter(one => first <= one.time <= last).sorted_by(one => (one.time, one.sensor))
    expect event.hits == wanted.filter(one => event.hits.has(one))

    // A hit can be missing only if its sensor was blind at that time, and the event says so.
    expect event.blind_sensors == sensors_touching(event.window, blind)
    for missing in wanted.filter(one => not event.hits.has(one)) {
      expect not event.is_complete()
      expect blind.any(run => run.sensor == missing.sensor and run.span.has(missing.time))
    }

    expect event.vetoed_sensors == sensors_touching(event.window, vetoes)
    expect event.is_complete() == sensors_touching(event.window, outcome.blind).is_empty()
  }

  for sensor, tally in outcome.account.sensors {
    own = admitted.filter(one => one.sensor == sensor)
    runs = outcome.blind.filter(run => run.sensor == sensor)
    expect tally.stored + tally.lost == own.size and tally.lost == runs.sum(run => run.lost)
    expect tally.peak <= setup.ring_size and (tally.lost == 0 or tally.peak == setup.ring_size)

    own_vetoes = vetoes.filter(run => run.sensor == sensor)
    expect tally.vetoed == all.count(one => one.sensor == sensor) - own.size
    expect tally.vetoed_ns == own_vetoes.sum(run => run.span.last + 1 - run.span.first)

    // The reports come in time order, and a veto shares no time with another or with a blind span.
    for later in 1..runs.size {
      gap = Int(runs[later - 1].is_veto or runs[later].is_veto)
      expect runs[later - 1].span.last + gap <= runs[later].span.first
    }

    // A hit that's in a window was either delivered or counted as lost.
    delivered = events.sum(event => event.hits.count(one => one.sensor == sensor))
    unwanted = own.count(one => not events.any(event => event.window.has(one.time)))
    expect delivered <= tally.stored <= delivered + unwanted
  }
}

fn plain_vetoes(setup: Setup, all: [Hit]) -> List<BlindSpan> {
  veto = setup.veto else return []
  List.filled_by(setup.sensors.size, sensor => plain.vetoes(veto, u32(sensor), all)).flatten()
}

// Returns the sensors of the spans that touch a window, in rising order.
fn sensors_touching(window: Span, runs: [BlindSpan]) -> List<SensorId> {
  touching = runs.filter(run => run.span.first <= window.last and window.first <= run.span.last)
  Set.of(touching.map(run => run.sensor)).keys().sorted()
}

// No two of these hits are alike, since each has a charge of its own.
pub fn noise(seed: Int, count: Int, sensor_count: Int) -> List<Hit> {
  var rng = random.new(seed), time = 0
  List.filled_by(count, index => {
    time += rng.below(if rng.chance(0.2) { 16 } else { 3 })
    hit(u32(rng.below(sensor_count)), time, u32(1000 * rng.below(10) + index))
  })
}

const noise_rules: List<Rule> = [
  Rule { ..pair, min_charge: 5000 },
  Rule { ..flash, min_charge: 9000 },
]

fn prescaled_noise_rules(prescales: [Few; 2]) -> List<Rule> {
  List.filled_by(2, k => Rule { ..noise_rules[k], prescale: prescales[k] })
}

pub fn noise_setup(max_lead_ns: Nanoseconds, ring_size: Size = 2) -> Setup {
  Setup { ..small_setup(ring_size), triggers: noise_rules, max_lead_ns }
}

fn any_veto() -> Veto {
  quiet = sim.one_of([0, 1, 2])
  Veto { slice_ns: sim.one_of([1, 8, 27]), limit: quiet + sim.one_of([1, 2, 3]), quiet }
}

// Reads out some noise with any number of threads and any size of ring, and checks the rules. Each
// test has its own allowance of runs, so one test for all the features would try fewer.
fn expect_rules_for_any_threads(setup: Setup, all: [Hit], batch_lengths: [Int]) {
  drawn = Setup {
    ..setup,
    ring_size: sim.one_of([1, 4, 9]),
    readers: sim.one_of([1, 3, 5]),
    builders: sim.one_of([1, 2, 3]),
  }

  expect_rules(drawn, all, replay(drawn, all, sim.one_of(batch_lengths)))
}

test "the rules hold for any number of threads and any size of ring" (seed: Int, lead: Lead) {
  expect_rules_for_any_threads(noise_setup(lead), noise(seed, 60, 4), [4, 8, 12])
}

test "they hold with any veto too" (seed: Int, lead: Lead) {
  setup = Setup { ..noise_setup(lead), veto: any_veto() }
  expect_rules_for_any_threads(setup, noise(seed, 60, 4), [1, 16, 81])
}

test "they hold with any prescales too, with or without a veto" (
  seed: Int,
  lead: Lead,
  prescales: [Few; 2],
) {
  veto = sim.one_of([none, any_veto()])
  setup = Setup { ..noise_setup(lead), triggers: prescaled_noise_rules(prescales), veto }
  expect_rules_for_any_threads(setup, noise(seed, 90, 4), [1, 16, 81])
}

// Reads out some noise in each order of the threads that the simulation tries, and checks the
// rules. `pause` is as for `replay`.
fn expect_rules_in_any_order(setup: Setup, hit_count: Int, pause: Duration = 0s) -> Outcome {
  all = noise(3, hit_count, 4)
  outcome = simulate(only: [], () => replay(setup, all, 15, pause))
  expect_rules(setup, all, outcome)
  outcome
}

test "the rules hold in whatever order the threads run" {
  setup = noise_setup(each(0, 1000), ring_size: each(2, 30))
  outcome = expect_rules_in_any_order(setup, 30)
  expect outcome.events.size >= 2 and (outcome.account.lost() > 0) == (setup.ring_size == 2)
}

test "they hold when naps run out, so that other threads do the readers' chores" {
  setup = noise_setup(each(40, 1000), ring_size: each(3, 30))
  outcome = expect_rules_in_any_order(setup, 30, each(nap / 2, 3 * nap))
  expect outcome.events.size >= 2 and (outcome.account.lost() == 0 or setup.ring_size == 3)
}

test "they hold with a veto in any order, whoever copies the hits" {
  setup = Setup { ..noise_setup(each(0, 1000)), veto: Veto { slice_ns: 8, limit: 2, quiet: 1 } }
  outcome = expect_rules_in_any_order(setup, 30, each(0us, 3 * nap))
  expect outcome.events.any(event => not event.vetoed_sensors.is_empty())
  expect outcome.account.vetoed() > 0 and outcome.account.lost() > 0
}

test "they hold with prescales in any order" {
  setup = Setup { ..noise_setup(each(0, 1000)), triggers: prescaled_noise_rules([2, 3]) }
  _ = expect_rules_in_any_order(setup, 50, each(0us, 3 * nap))
}

// Checks the rules on what has been delivered while one source is still going on.
fn expect_rules_before_the_end(seed: Int, lead: Lead, veto: Veto?) {
  sim.set_max_delay(0ms)
  setup = Setup { ..noise_setup(lead, ring_size: sim.one_of([1, 2, 3])), readers: 3, veto }
  all = noise(seed, 40, 4)
  (batch_ns, lingering) = (sim.one_of([4, 8, 12]), sim.one_of([0, 1, 2]))
  expect_rules(setup, all, replay_and_linger(setup, all, batch_ns, lingering))
}

test "no event or blind span waits for the end of a run, whichever sources end first" (
  seed: Int,
  lead: Lead,
) {
  expect_rules_before_the_end(seed, lead, none)
}

test "no veto waits for the end of a run either" (seed: Int, lead: Lead) {
  expect_rules_before_the_end(seed, lead, any_veto())
}

test "the latest time and the longest windows don't overflow" {
  (latest, longest) = ((1 << 62) - 1, 1 << 60)
  rule = Rule { ..flash, within_ns: longest, before_ns: longest, after_ns: longest }
  setup = Setup { ..small_setup(1), triggers: [rule], max_lead_ns: longest }
  all = [hit(0, latest, 9)]
  outcome = replay(setup, all, 1 << 62)
  expect outcome.events.map(event => (event.window.first, event.window.last, event.hits.size))
    == [(latest - 2 * longest, latest + longest, 1)]
}

test "a veto at the latest time, with the longest slices and windows, doesn't overflow" {
  (latest, longest) = ((1 << 62) - 1, 1 << 60)
  rule = Rule { ..flash, within_ns: longest, before_ns: longest, after_ns: longest }

  // With the last of these, a slice begins at the latest time.
  veto = Veto { slice_ns: each(1, longest, longest - 1, latest / 715_827_883), limit: 1, quiet: 0 }
  setup = Setup { ..small_setup(1), triggers: [rule], max_lead_ns: longest, veto }
  all = [hit(0, latest, 9)]
  outcome = replay(setup, all, 1 << 62)
  expect outcome.blind.size == 1 and outcome.events.size == 1
  expect_rules(setup, all, outcome)
}
