// Reads out 900 sensors on real threads, with roomy rings and with overloaded ones. Then it replays
// the sea on one thread, to check every event and the account against the hits that there were.
import readout { BlindSpan, Hit, Rule, SensorId, Setup, Span }
import readout/simulator { Sea }
import /support/checks { check }
import /support/seas { Outcome, each_hit, read_out }
import /support/telescope { strict }

const sea = Sea { duration_ns: 500_000_000, burst_hz: 2000 }
const cluster = Rule { ..strict, before_ns: 0, after_ns: 900 }
const bright = Rule { min_sensors: 1, radius: 0.0, within_ns: 0, min_charge: 4, before_ns: 5000 }

// How many hits each sensor had, and all the hits in each window.
data Truth { counts: List<Int>, hits: List<List<Hit>> }

fn replay(setup: Setup, windows: [Span]) -> Truth {
  var truth = Truth { counts: List.filled(setup.sensors.size, 0), hits: windows.map(_ => []) }
  each_hit(sea, setup.sensors, hit => {
    truth.counts[hit.sensor] += 1
    index = windows.partition_point(window => window.last < hit.time)
    if index < windows.size and windows[index].first <= hit.time { truth.hits[index].push(hit) }
  })

  for edit hits in truth.hits { hits.sort_by(hit => (hit.time, hit.sensor)) }
  truth
}

// Returns the sensors whose blind spans touch each window, in rising order.
fn sensors_touching(windows: [Span], blind: [BlindSpan]) -> List<List<SensorId>> {
  var sensors = windows.map(_ => List<SensorId>())
  for run in blind.sorted_by(each => each.sensor) {
    first = windows.partition_point(window => window.last < run.span.first)
    end = windows.partition_point(window => window.first <= run.span.last)
    for index in first..end { sensors[index].push_unique(run.sensor) }
  }

  sensors
}

fn compare(outcome: Outcome, windows: [Span], truth: Truth) {
  check(outcome.events.map(event => event.window) == windows, "the windows are always the same")
  for index, event in outcome.events {
    seeing = event.hits.filter(hit => not event.blind_sensors.has(hit.sensor))
    wanted = truth.hits[index].filter(hit => not event.blind_sensors.has(hit.sensor))
    check(seeing == wanted, "an event has just the hits of each sensor that wasn't blind")
  }

  marks = outcome.events.map(event => event.blind_sensors)
  check(marks == sensors_touching(windows, outcome.reports), "events name just the blind sensors")

  counts = outcome.account.sensors.map(tally => tally.stored + tally.lost)
  check(counts == truth.counts, "every hit is stored or lost")
  check(
    outcome.reports.sum(run => run.lost) == outcome.account.lost(),
    "every lost hit is in a blind span",
  )
}

fn main() {
  sensors = telescope.sensors()
  setup = Setup { sensors, triggers: [cluster, bright], ring_size: 1024, readers: 3, builders: 2 }
  roomy = read_out(setup, sea)
  tight =
    read_out(Setup { ..setup, ring_size: 80, readers: 7, builders: 3, max_lead_ns: 1_000_000 }, sea)

  windows = roomy.events.map(event => event.window)
  for index in 1..windows.size {
    check(windows[index - 1].last < windows[index].first, "events don't overlap")
  }

  for burst in sea.bursts(sensors) {
    check(windows.any(window => window.has(burst.time)), "every burst is kept")
  }

  truth = replay(setup, windows)
  compare(roomy, windows, truth)
  compare(tight, windows, truth)

  // Short batches in time order take the other quick loop, and long ones need wide rings.
  mixed = read_out(setup, Sea { ..sea, batch_ns: 100_000 }, is_mixed: true)
  wide = read_out(Setup { ..setup, ring_size: 4096 }, Sea { ..sea, batch_ns: 20_000_000 })
  compare(mixed, windows, truth)
  compare(wide, windows, truth)
  check(mixed.events == roomy.events and wide.events == roomy.events, "batches don't change events")
  check(roomy.account.lost() == 0, "rings that hold the lead, a batch and a window lose nothing")
  check(roomy.events.all(event => event.is_complete()), "without a loss, every event is complete")
  check(tight.account.lost() > 0, "the tight rings are overloaded")
  Console.print("{truth.counts.sum()} hits, {windows.size} events, {tight.account.lost()} lost")
}
