const only_7 = Share { reader: 0, first: 7, end: 8 }

fn hit_at(time: Int) -> Hit { Hit { time, sensor: 7, charge: 1 } }

fn ring_with(capacity: Size, times: [Int]) -> Rings {
  var ring = Rings(only_7, capacity)
  for time in times { ring.push(hit_at(time)) }
  ring
}

fn Rings.hits_between(self, first: Int, last: Int) -> List<Hit> {
  @gather([Span { first, last }], last).filter(hit => first <= hit.time <= last)
}

fn Rings.times_in(self, first: Int, last: Int) -> List<Int> {
  @hits_between(first, last).map(hit => Int(hit.time))
}

test "a window includes both of its ends" {
  expect ring_with(8, [1, 2, 2, 3, 4, 4, 5]).times_in(2, 4) == [2, 2, 3, 4, 4]
}

test "a full ring keeps its old hits, and counts the new ones as lost" {
  var ring = ring_with(2, [10, 20, 30, 35])
  expect ring.times_in(0, 99) == [10, 20]
  expect ring.tally(0) == Tally { stored: 2, lost: 2, blind_ns: 6, peak: 2 }
  expect ring.blind_in(Span { first: 0, last: 30 }) == [7]
  expect ring.blind_in(Span { first: 35, last: 99 }) == [7]
  expect ring.blind_in(Span { first: 0, last: 29 }).is_empty()
  expect ring.blind_in(Span { first: 36, last: 99 }).is_empty()
}

test "a blind span is kept until the horizon has passed its end" {
  var ring = ring_with(1, [10, 30, 35]), ended = List<BlindSpan>()
  ended += ring.release(35, 0)
  expect ended.is_empty() and ring.blind_in(Span { first: 35, last: 40 }) == [7]
  ended += ring.release(36, 0)
  expect ended == [BlindSpan { sensor: 7, span: Span { first: 30, last: 35 }, lost: 2 }]
}

test "a run of losses ends at a window that's been found clear, and goes on through a blind one" {
  var ring = ring_with(1, [1, 10])
  expect ring.blind_in(Span { first: 10, last: 12 }) == [7]
  ring.push(hit_at(19))
  expect ring.blind_in(Span { first: 20, last: 30 }).is_empty()
  for time in [40, 41] { ring.push(hit_at(time)) }
  expect ring.blind_spans().map(run => (run.span.first, run.span.last, run.lost))
    == [(10, 19, 2), (40, 41, 2)]
  expect ring.tally(0).blind_ns == 12
}

test "a nanosecond that two blind spans share is counted once" {
  var ring = ring_with(1, [10, 30]), ended = List<BlindSpan>()
  ended += ring.release(11, 0)
  ring.push(hit_at(30))
  ring.push(hit_at(30))
  expect ring.tally(0) == Tally { stored: 2, lost: 2, blind_ns: 1, peak: 1 }
}

type Small = Int where 0 <= it <= 5

// A push is this long after the last one, and a release is this long before the last push.
type Step = push(Small) | burst(Small) | release(Small)

test "a ring agrees with a plain list" (spare: Small, steps: List<Step>) {
  capacity = spare + 1
  var ring = Rings(only_7, capacity), ended = List<BlindSpan>(), now = 0
  var held = List<Int>(), runs = List<List<Int>>(), was_lost = false, stored = 0, peak = 0
  for step in steps {
    delays: List<Int> = match step {
      :push(delay) => [delay]
      :burst(count) => List.filled(count, 1)
      :release(age) => {
        ended += ring.release(now - age, now)
        held.retain(time => time >= now - age)
        []
      }
    }

    for delay in delays {
      now += delay
      ring.push(hit_at(now))
      is_lost = held.size == capacity
      if is_lost and not was_lost { runs.push([]) }
      if is_lost { runs[runs.size - 1].push(now) } else { held.push(now) }
      was_lost = is_lost
      stored += Int(not is_lost)
      peak = max(peak, held.size)
    }

    expect ring.times_in(0, now) == held
    expect ring.times_in(now / 2, now * 3 / 4) == held.filter(t => now / 2 <= t <= now * 3 / 4)
  }

  ended += ring.release(now + 1, now)
  expect ended.map(run => (run.span.first, run.span.last, run.lost))
    == runs.map(run => (run[0], run[run.size - 1], run.size))

  var blind_ns = 0
  for time in 0..=now { blind_ns += Int(ended.any(run => run.span.has(time))) }
  expect ring.tally(0) == Tally { stored, lost: runs.sum(run => run.size), blind_ns, peak }
}

// Each of these is at or beside a limit of what a slot can hold.
const odd_delays = [0, 1, 700, time_limit / 2, time_limit - 1, time_limit, time_limit + 1, 1 << 50]
const odd_charges: [u32; 8] = [0, 1, 1, 2, 255, 255, 256, 0xffff_ffff]

type Choice = Int where 0 <= it < 8
type WideStep = push(Choice, Choice, Bool) | release(Choice)

test "hits come back whole, whatever their times and charges" (steps: List<WideStep>) {
  var rings = Rings(Share { reader: 0, first: 7, end: 9 }, 3), held = List<Hit>(), now = 0
  for step in steps {
    match step {
      :push(delay, charge, is_second) => {
        now += odd_delays[delay]
        hit = Hit { time: now, sensor: 7 + u32(Int(is_second)), charge: odd_charges[charge] }
        rings.push(hit)
        if held.count(other => other.sensor == hit.sensor) < 3 { held.push(hit) }
      }
      :release(age) => {
        _ = rings.release(now - odd_delays[age], now)
        held.retain(hit => hit.time >= now - odd_delays[age])
      }
    }

    expect rings.hits_between(0, now) == held.sorted_by(hit => hit.sensor)
  }
}

test "the rings are wide only until a hit that didn't fit has been released" {
  var rings = ring_with(4, [5, time_limit - 1])
  expect not rings.is_wide
  rings.push(Hit { time: time_limit - 1, sensor: 7, charge: 256 })
  rings.push(hit_at(time_limit + 9))
  _ = rings.release(time_limit, 0)
  rings.push(hit_at(time_limit + 10))
  expect rings.is_wide
  _ = rings.release(time_limit + 10, 0)
  expect not rings.is_wide and rings.times_in(0, 1 << 40) == [time_limit + 10]
}

test "a ring of many blocks releases and gathers exactly, wherever it has wrapped" (
  counts: [u16; 3],
  cuts: [u8; 3],
  pause_at: u8,
) {
  set_time_limit(120s)
  var ring = Rings(only_7, 700), held = List<Int>(), now = 0
  gap = each(300, 40_000)
  for round in 0..3 {
    times = List.filled_by(
      Int(counts[round]) % (701 - held.size),
      index => now + (index / 2 + Int(index >= pause_at) * 500) * gap,
    )
    for time in times { ring.push(hit_at(time)) }
    held += times
    now = held.last() else now
    cut = held.get(held.size * Int(cuts[round]) / 255) else now + 1
    expect ring.times_in(cut, cut + 90 * gap) == held.filter(time => cut <= time <= cut + 90 * gap)
    _ = ring.release(cut, now)
    held.retain(time => time >= cut)
    expect ring.times_in(0, now) == held
  }
}
