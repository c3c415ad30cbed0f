// Whole runs whose rules have prescales.

import readout { Hit, Prescale, Readout, Rule, Running, Setup, Veto, account }
import sim
import tasks
import ./harness { Delivered, Outcome, Output, counts_in, replay, run_threads }
import ./samples {
  DiskFull, Mishap, dim_at, flash, hit, neighbors, three_sensors, usual_veto, veto_of,
}

// A second rule, for one very bright hit.
const lone = Rule { ..flash, min_charge: 5, before_ns: 2, after_ns: 20 }

fn one_pair_in(prescale: Prescale) -> Rule { Rule { ..neighbors, prescale } }

fn pairs_at(times: [Int]) -> List<Hit> {
  times.flat_map(time => [hit(0, time, 2), hit(1, time, 2)])
}

fn flashes_at(times: [Int]) -> List<Hit> { times.map(time => hit(2, time, 5)) }

const seven_pairs = pairs_at([100, 200, 300, 400, 500, 600, 700])

fn in_one_batch(triggers: [Rule], all: [Hit], veto: Veto? = none) -> Outcome {
  replay(Setup { ..three_sensors(triggers), veto }, all.sorted_by(one => one.time), 1000)
}

// Each event's window, and the rules that it lists.
fn Outcome.listings(self) -> List<(Int, Int, List<Int>)> {
  @events.map(event => (event.window.first, event.window.last, event.triggers))
}

test "a rule keeps its first candidate and every Nth after it" {
  third = in_one_batch([one_pair_in(3)], seven_pairs)
  expect third.listings() == [(85, 105, [0]), (385, 405, [0]), (685, 705, [0])]
  expect third.events.map(event => (event.number, event.is_complete(), event.hits.size))
    == [(0, true, 2), (1, true, 2), (2, true, 2)]
  expect counts_in(third.account) == [(7, 3)] and third.account.stored() == 14

  rare = in_one_batch([one_pair_in(1000)], seven_pairs)
  expect rare.events == third.events[..1] and counts_in(rare.account) == [(7, 1)]
}

test "a prescale of 1 keeps everything, and is the default" {
  outcome = in_one_batch([each(one_pair_in(1), neighbors)], seven_pairs)
  expect outcome.listings() == List.filled_by(7, k => (85 + 100 * k, 105 + 100 * k, [0].list()))
  expect counts_in(outcome.account) == [(7, 7)]
}

test "a rule's windows are one candidate only if they share a nanosecond" {
  joined = in_one_batch([one_pair_in(2)], pairs_at([100, 120, 200, 300]))
  expect joined.listings() == [(85, 125, [0]), (285, 305, [0])]
  expect joined.events[0].hits == pairs_at([100, 120]) and counts_in(joined.account) == [(3, 2)]

  apart = in_one_batch([one_pair_in(2)], pairs_at([100, 121, 200, 300]))
  expect apart.listings() == [(85, 105, [0]), (185, 205, [0])]
  expect counts_in(apart.account) == [(4, 2)]
}

test "each rule numbers its own candidates" {
  outcome = in_one_batch([one_pair_in(2), one_pair_in(3)], seven_pairs)
  expect outcome.listings()
    == [(85, 105, [0, 1]), (285, 305, [0]), (385, 405, [1]), (485, 505, [0]), (685, 705, [0, 1])]
  expect counts_in(outcome.account) == [(7, 4), (7, 3)]
}

test "a skipped candidate's hits are in another rule's event, which doesn't list its rule" {
  outcome = in_one_batch([one_pair_in(2), lone], pairs_at([100, 200, 300]) + flashes_at([198, 303]))
  expect outcome.listings() == [(85, 105, [0]), (196, 218, [1]), (285, 323, [0, 1])]
  expect outcome.events[1].hits == flashes_at([198]) + pairs_at([200])
  expect counts_in(outcome.account) == [(3, 2), (2, 2)]
}

test "another rule's window doesn't join two candidates, and a skipped one lengthens no event" {
  all = flashes_at([90]) + pairs_at([100, 125])
  halved = in_one_batch([one_pair_in(2), lone], all)
  expect halved.listings() == [(85, 110, [0, 1])] and halved.events[0].hits == all[..3]
  expect counts_in(halved.account) == [(2, 1), (1, 1)]

  whole = in_one_batch([neighbors, lone], all)
  expect whole.listings() == [(85, 130, [0, 1])] and whole.events[0].hits == all
  expect counts_in(whole.account) == [(2, 2), (1, 1)]
}

test "a pair with a vetoed hit is no candidate" {
  all = dim_at([10, 20, 30, 40]) + pairs_at([150, 250, 350, 450])
  outcome = in_one_batch([one_pair_in(2)], all, usual_veto)
  expect outcome.blind == [veto_of(41, 199, 1)]
  expect outcome.listings() == [(235, 255, [0]), (435, 455, [0])]
  expect counts_in(outcome.account) == [(3, 2)]
}

test "a prescale below 1 is refused" {
  sim.allow_panics(1)
  prescale = each(0, -1)
  expect tasks.isolated(() => Rule { ..neighbors, prescale }) fails tasks.StopReport(_)
}

test "a rule with no hits has found and kept nothing" {
  outcome = in_one_batch([one_pair_in(3)], [])
  expect outcome.events.is_empty() and counts_in(outcome.account) == [(0, 0)]
}

test "during a run, the account has the candidates so far, including each event's own" {
  sim.set_max_delay(0ms)
  setup = three_sensors([one_pair_in(3)])
  simulate(only: [], () => with Delivered = Output {}, Running = Readout(setup) {
    expect counts_in(account()) == [(0, 0)]
    run_threads(
      setup.thread_count(),
      (edit source, edit batch) => {
        _ = tasks.sleep(1s)
        source.read(seven_pairs, if source.until == 0 { 150 } else { 100 }, edit batch)
      },
      on_event: event => {
        expect counts_in(account()) == [(3 * event.number + 1, event.number + 1)]
      },
    )

    expect counts_in(account()) == [(7, 3)]
  })
}

test "after a failure or a cancel, the account has the candidates so far, even an unfinished one" {
  sim.set_max_delay(0ms)
  mishap = each(Mishap.bad_batch, :source_fails, :on_event_fails, :cancel)
  setup = three_sensors([one_pair_in(3), lone])
  simulate(only: [], () => with Delivered = Output {}, Running = Readout(setup) {
    _ = tasks.within(20ms, () => {
      expect run_threads(
        setup.thread_count(),
        (edit source, edit batch) => {
          if source.until == 0 { return source.read(seven_pairs, 401, edit batch) }
          _ = tasks.sleep(5ms)
          if mishap is :source_fails { fail DiskFull {} }
          if mishap is not :bad_batch { return source.until }
          batch.extend(pairs_at([600, 500]))
          1000
        },
        on_event: _ => if mishap is :on_event_fails { fail DiskFull {} },
      ) fails _
    })

    expect counts_in(account()) == [(4, 2), (0, 0)]
  })
}

test "a skipped burst that outlasts the rings doesn't fill them" {
  setup = Setup { ..three_sensors([Rule { ..lone, prescale: 2 }]), ring_size: 10, max_lead_ns: 0 }
  all = flashes_at([10].list() + List.filled_by(100, k => 100 + k) + [300])
  outcome = replay(setup, all, 5)
  expect outcome.listings() == [(8, 30, [0]), (298, 320, [0])] and outcome.account.lost() == 0
}
