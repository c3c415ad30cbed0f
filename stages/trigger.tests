import random
import tasks
import ./plain

const triple = Rule {
  min_sensors: 3,
  radius: 10.0,
  within_ns: 20,
  min_charge: 2,
  before_ns: 5,
  after_ns: 7,
}

fn summary_of(hits: [Hit]) -> Summary {
  times = hits.map(hit => Int(hit.time))
  Summary {
    hits: Frozen.of(hits.reversed()),
    since: times.min() else 0,
    until: (times.max() else 0) + 1,
  }
}

// Each flash is a sensor and a time.
fn windows_of(flashes: [(u32, Int)], charge: u32 = 2) -> List<(Int, Int)> {
  var trigger = Trigger(triple, plain.line_of(8))
  summary = summary_of(flashes.map(((sensor, time)) => Hit { time, sensor, charge }))
  trigger.search([summary], 1000).map(window => (window.first, window.last))
}

test "three neighbors fire the trigger in any order" {
  [a, b, c] = each([0, 1, 2], [1, 0, 2], [0, 2, 1], [2, 1, 0])
  expect windows_of([(u32(a), 100), (u32(b), 110), (u32(c), 120)]) == [(95, 127)]
}

test "hits that are too slow, too far apart, too dim or from too few sensors don't" {
  expect windows_of([(0, 100), (1, 110), (2, 121)]).is_empty()
  expect windows_of([(0, 100), (1, 110), (3, 120)]).is_empty()
  expect windows_of([(0, 100), (1, 110), (2, 120)], charge: 1).is_empty()
  expect windows_of([(0, 100), (1, 110), (1, 115), (0, 120)]).is_empty()
}

test "a hit far from a group doesn't lengthen its window" {
  expect windows_of([(0, 100), (1, 100), (2, 100), (7, 110)]) == [(75, 107)]
}

test "a window doesn't begin before time 0" {
  expect windows_of([(0, 0), (1, 0), (2, 1)]) == [(0, 8)]
}

// Whether two sensors at these places fire a trigger together.
fn fire_together(radius: F64, one: F64, other: F64) -> Bool {
  positions = [one, other].map(at => Position { x: at, y: at, z: at })
  var trigger = Trigger(Rule { min_sensors: 2, radius, within_ns: 0 }, positions)
  summary = summary_of([0, 1].map(sensor => Hit { time: 5, sensor: u32(sensor), charge: 0 }))
  not trigger.search([summary], 10).is_empty()
}

// The sensors are 1.73 times as far apart as their places.
test fire_together {
  1e200, 0.0, 1e300             => false
  1.7e200, 0.0, 1e200           => false
  1.8e200, 0.0, 1e200           => true
  1.0, 0.0, 1e300               => false
  1.7e308, -1e308, 1e308        => false
  F64.infinity(), -1e308, 1e308 => true
  0.0, 0.0, 1e-200              => false
  1.7e-200, 0.0, 1e-200         => false
  1.8e-200, 0.0, 1e-200         => true
  0.0, 1e300, 1e300             => true
}

test "a long summary isn't read again by each short search" {
  count = 200_000
  long = summary_of(List.filled_by(count, time => Hit { time, sensor: u32(time % 3), charge: 2 }))
  var trigger = Trigger(triple, plain.line_of(3))
  var found = trigger.search([long], 1).size
  for until in 2..=count { found += trigger.search([], until).size }
  expect found == count - 2 and trigger.remainders.is_empty()
}

type Small = Int where 0 <= it <= 5
data Flash { delay: Small, sensor: Small, charge: Small, is_searched: Bool }

test "a trigger agrees with the plain one, however its input is cut up" (
  flashes: List<Flash>,
  sizes: [Small; 6],
) {
  rule = Rule {
    min_sensors: 1 + sizes[0] % 4,
    radius: 5.0 * F64(sizes[1]),
    within_ns: 2 * sizes[2],
    min_charge: u32(sizes[3] / 2),
    before_ns: sizes[4],
    after_ns: sizes[5],
  }

  positions =
    List.filled_by(6, i => Position { x: 10.0 * F64(i % 2), y: 7.0 * F64(i % 3), z: 3.0 * F64(i) })

  var trigger = Trigger(rule, positions), hits = List<Hit>(), windows = List<Span>(), time = 0
  var summaries = List<Summary>()
  for flash in flashes {
    time += flash.delay
    hit = Hit { time, sensor: u32(flash.sensor), charge: u32(flash.charge) }
    hits.push(hit)
    summaries.push(summary_of([hit].list()))
    if flash.is_searched { windows.append(trigger.search(summaries.take(), time)) }
  }

  windows.append(trigger.search(summaries.take(), time + 1))
  expect plain.merged(windows) == plain.merged(plain.pins(rule, positions, hits))
}

test "a trigger agrees with the plain one on long bursts, in summaries that overlap" (seed: Int) {
  var rng = random.new(seed), time = 0
  rule = Rule {
    min_sensors: 1 + rng.below(6),
    radius: 10.0 * F64(rng.below(5)),
    within_ns: rng.below(25),
    min_charge: u32(rng.below(2)),
    before_ns: rng.below(10),
    after_ns: rng.below(10),
  }

  hits = List.filled_by(120, _ => {
    time += rng.below(if rng.chance(0.1) { 40 } else { 2 })
    Hit { time, sensor: u32(rng.below(12)), charge: u32(rng.below(4)) }
  })

  var trigger = Trigger(rule, plain.line_of(12)), windows = List<Span>(), until = 0
  var summaries = List<Summary>()
  for reader in 0..3 {
    for batch in hits.filter(hit => hit.sensor % 3 == reader).chunks(1 + rng.below(30)) {
      summaries.push(summary_of(batch))
    }
  }

  while until <= time {
    until += 1 + rng.below(150)
    windows.append(trigger.search(summaries.take(), until))
  }

  expect plain.merged(windows) == plain.merged(plain.pins(rule, plain.line_of(12), hits))
}

test "a search that has many distances to measure fails if it's canceled" {
  count = 500
  var trigger =
    Trigger(Rule { min_sensors: count, radius: 2000.0, within_ns: 0 }, plain.line_of(count))
  summary = summary_of(List.filled_by(count, k => Hit { time: 0, sensor: u32(k), charge: 0 }))
  expect tasks.within(0s, () => trigger.search([summary], 1)) fails :timed_out
}
