import random
import tasks

fn in_order(hits: [Hit]) -> List<Hit> { hits.sorted_by(hit => (hit.time, hit.sensor, hit.charge)) }

fn hits_of(summaries: [Summary]) -> List<Hit> { summaries.flat_map(summary => summary.hits.value) }

// Returns one reader's summaries of the time before 2,000. Its hits come in clumps, with no ties.
fn summaries_from(edit rng: random.Rng, sensor: u32) -> List<Summary> {
  var summaries = List<Summary>(), since = 0
  while since < 2000 {
    until = min(since + 1 + rng.below(if rng.chance(0.2) { 2000 } else { 30 }), 2000)
    var hits = List<Hit>(), time = since
    while time < until {
      hits.push(Hit { time, sensor, charge: u32(rng.below(4)) })
      time += 1 + rng.below(if rng.chance(0.05) { 500 } else { 2 })
    }

    rng.shuffle(edit hits)
    summaries.push(Summary { hits: Frozen.of(hits), since, until })
    since = until
  }

  summaries
}

test "each stretch is small, and completes its time, however far ahead each reader is" (seed: Int) {
  var rng = random.new(seed)
  (readers, size) = (1 + rng.below(4), 4 + rng.below(20))
  var posted = List.filled_by(readers, reader => summaries_from(edit rng, u32(reader))).flatten()
  bright = hits_of(posted).filter(hit => hit.charge >= 1)
  var backlog = Backlog(1, readers, size), dealt = List<Hit>(), searched = 0
  for until in [1 + rng.below(1999), 2000] {
    ahead = until + rng.below(1000)
    backlog.add(Delivery { summaries: posted.filter(summary => summary.since < ahead), until })
    posted.retain(summary => summary.since >= ahead)
    while backlog.next() is some(stretch) {
      dealt += hits_of(stretch.summaries).filter(hit => hit.charge >= 1)
      wanted = bright.filter(hit => searched <= hit.time < stretch.until)
      expect in_order(dealt.filter(hit => hit.time < stretch.until)) == in_order(wanted)
      expect wanted.size <= 4 * size
      expect stretch.summaries.all(summary => summary.since < stretch.until)
      dealt.retain(hit => hit.time >= stretch.until)
      searched = stretch.until
    }

    expect searched == until
  }
}

fn delivery_at(times: [Int]) -> Delivery {
  hits = Frozen.of(times.map(time => Hit { time, sensor: 0, charge: 1 }))
  Delivery {
    summaries: [Summary { hits, since: 0, until: Int.max_value() }],
    until: Int.max_value(),
  }
}

test "hits with the same time stay together, even at the ends of time" {
  latest = (1 << 62) - 1
  var backlog = Backlog(0, 1, 1), times = List<List<Int>>()
  backlog.add(delivery_at([latest, 0, 1, latest, 0, latest - 1]))
  while backlog.next() is some(stretch) {
    times.push(hits_of(stretch.summaries).map(hit => Int(hit.time)))
  }

  expect times == [[0, 0], [1], [latest - 1], [latest, latest]]
}

test "splitting a large summary fails if it's canceled" {
  var backlog = Backlog(0, 1, 1)
  expect tasks.within(0s, () => backlog.add(delivery_at([0, 1]))) fails :timed_out
}
