import random

pub fn hit(sensor: u32, time: Int, charge: u32 = 1) -> Hit { Hit { time, sensor, charge } }

// Two readers with two sensors each. Sensor 3 has lost its hit at time 14.
pub fn filled_banks() -> List<Bank> {
  var low = Bank(Share { reader: 0, first: 0, end: 2 }, 2, 3)
  var high = Bank(Share { reader: 1, first: 2, end: 4 }, 2, 3)
  _ = low.store(0, [hit(1, 11), hit(0, 9), hit(0, 12)], 15, 0)
  _ = high.store(0, [hit(3, 10), hit(2, 11), hit(3, 13), hit(3, 14)], 15, 0)
  [low, high]
}

test "a release reaches every ring, and reports the blind spans that it passes" {
  var bank = copy filled_banks()[1]
  expect bank.store(15, [], 15, 0).reports
    == [BlindSpan { sensor: 3, span: Span { first: 14, last: 14 }, lost: 1 }]
  expect bank.gather([Span { first: 0, last: 99 }])
    == Fragment { hits: Frozen.of([]), has_blind_spans: false }
  expect bank.tallies().map(tally => (tally.stored, tally.lost)) == [(1, 0), (2, 1)]
}

test "a bank says that it's filling each time that its fullest ring's room halves" {
  var bank = Bank(Share { reader: 0, first: 0, end: 2 }, 8, 3)
  answers = List.filled_by(9, time => bank.store(0, [hit(1, time)], time + 1, 0).is_filling)
  expect answers == [false, false, false, true, false, true, true, true, true]
  expect not bank.store(9, [hit(1, 9)], 10, 0).is_filling
}

fn Stored.bright(self) -> List<Hit> { (@summary else panic("a summary was due")).hits.value }

// It has sensors 4 and 5, and has read up to time 100.
fn started_bank() -> Bank {
  var bank = Bank(Share { reader: 1, first: 4, end: 6 }, 8, 3)
  _ = bank.store(0, [], 100, 0)
  bank
}

test "a bank can gather only the time that it has read and not released" {
  var bank = started_bank()
  _ = bank.store(40, [], 100, 0)
  answers =
    [(40, 99), (39, 50), (50, 100)].map(((first, last)) => bank.can_gather([Span { first, last }]))
  expect answers == [true, false, false]
}

test "a summary has just the bright hits" {
  var bank = started_bank()
  hits = [hit(5, 199, 3), hit(4, 100, 2), hit(4, 100, 9)]
  expect bank.store(0, hits, 200, 0).bright() == [hit(5, 199, 3), hit(4, 100, 9)]
  expect bank.store(0, [], 300, 0).bright().is_empty()
}

test "a summary is held back until it's due, or a trigger comes for it" {
  var bank = started_bank()
  expect bank.store(0, [hit(4, 100, 3)], 110, 120).summary is none
  expect bank.store(0, [hit(5, 110, 3)], 120, 120).bright() == [hit(4, 100, 3), hit(5, 110, 3)]
  expect bank.store(0, [], 130, 999).summary is none
  expect bank.fetch_summary().map(summary => (summary.since, summary.until)) == (120, 130)
  expect bank.store(0, [], 130, 999).summary is none
  expect bank.store(0, [], 140, 999).summary is not none
  expect bank.store(0, [], 150, 999).summary is none
}

test "a large summary isn't held back" {
  var bank = Bank(Share { reader: 0, first: 0, end: 1 }, 4 * most_held_back, 3)
  expect bank.store(0, List.filled(most_held_back - 1, hit(0, 5, 3)), 10, 999).summary is none
  expect bank.store(0, [hit(0, 10, 3)], 20, 999).bright().size == most_held_back
}

test "another reader's sensor is refused" {
  var bank = started_bank()
  expect bank.store(0, [hit(each(3, 6), 150)], 200, 0) fails :wrong_sensor(_)
}

test "a hit outside its batch's time is refused" {
  var bank = started_bank()
  expect bank.store(0, [hit(4, each(99, 200))], 200, 0) fails :outside_batch(_)
}

test "time can't go back, for a sensor or for a reader" {
  var bank = started_bank()
  expect bank.store(0, [], 99, 0) fails :time_went_back(99)
  expect bank.store(0, [hit(4, 151), hit(4, 150)], 200, 0) fails :out_of_order(_)
}

// Makes a batch for sensors 4 to 6, in time order, by sensor or as from two cables. Now and then a
// hit is too bright for a slot, or is spoiled.
fn any_batch(edit rng: random.Rng, since: Int, until: Int) -> List<Hit> {
  var hits = List.filled_by(rng.below(if rng.chance(0.2) { 120 } else { 40 }), _ => {
    charge = if rng.chance(0.01) { 255 + rng.below(2) } else { rng.below(4) }
    hit(u32(4 + rng.below(3)), since + rng.below(until - since), u32(charge))
  })

  hits.sort_by(one => one.time)
  match rng.below(5) {
    0 | 1 => hits.sort_by(one => one.sensor)
    2 => hits.sort_by(one => one.sensor % 2)
    else => {}
  }

  if not hits.is_empty() and rng.chance(0.3) {
    edit spoiled = hits[rng.below(hits.size)]
    match rng.below(3) {
      0 => spoiled.sensor = u32(3 + rng.below(5))
      1 => spoiled.time = if rng.chance(0.5) { max(since - 1, 0) } else { until }
      else => spoiled.time = since + rng.below(until - since)
    }
  }

  hits
}

test "a bank stores and refuses just what a check and a push of each hit would" (seed: Int) {
  var rng = random.new(seed)
  (share, ring_size) = (Share { reader: 1, first: 4, end: 7 }, 1 + rng.below(70))
  min_charge = u32(if rng.chance(0.8) { rng.below(4) } else { 255 + rng.below(3) })
  var bank = Bank(share, ring_size, min_charge), plain = Rings(share, ring_size)
  var since = 0, horizon = 0, ended = List<BlindSpan>()
  for _ in 0..10 {
    until = since + 1 + rng.below(if rng.chance(0.1) { 30_000_000 } else { 60 })
    hits = any_batch(edit rng, since, until)
    horizon = max(horizon, since - rng.below(40))
    ended += plain.release(horizon, since)

    var problem: BadInput? = none
    reader.check(share, hits, since, until) catch found { problem = found }
    if problem is some(expected) {
      _ = bank.store(horizon, hits, until, 0) catch found {
        expect found == expected
        problem = none
      }

      expect problem is none
    } else {
      stored = bank.store(horizon, hits, until, 0)
      for one in hits { plain.push(one) }
      expect stored.bright() == hits.filter(one => one.charge >= min_charge)
        and stored.reports == ended.take()
      since = until
    }

    always = [Span { first: 0, last: 1 << 40 }]
    expect bank.gather(always).hits.value == plain.gather(always, since)
      and bank.tallies() == plain.tallies()
  }
}

pub const usual_veto = Veto { slice_ns: 100, limit: 4, quiet: 1 }

// Sensor 4 is vetoed from 41 on, and the time before 70 has been read.
pub fn vetoing_bank() -> Bank {
  var bank = Bank(Share { reader: 1, first: 4, end: 6 }, 8, 3, usual_veto)
  _ = bank.store(0, [10, 20, 30, 40, 50].map(time => hit(4, time)).list(), 70, 0)
  bank
}

fn veto_until(last: Int, vetoed: Int) -> BlindSpan {
  BlindSpan { sensor: 4, span: Span { first: 41, last }, lost: 0, is_veto: true, vetoed }
}

test "a vetoed hit is counted, and is neither stored nor sent to the triggers" {
  var bank = vetoing_bank()
  expect bank.store(0, [hit(4, 80, 9), hit(5, 80, 9)], 90, 0).bright() == [hit(5, 80, 9)]
  expect bank.gather([Span { first: 40, last: 89 }]).hits.value.filter(one => one.time >= 40)
    == [hit(4, 40), hit(5, 80, 9)]
  expect bank.tallies()
    == [Tally { stored: 4, peak: 4, vetoed: 2, vetoed_ns: 49 }, Tally { stored: 1, peak: 1 }]
}

test "a veto is handed over once, when the horizon has passed its end" {
  var bank = vetoing_bank()
  expect bank.store(199, [], 300, 0).reports.is_empty()
  expect bank.unreported() == [veto_until(199, 1)]
  expect bank.store(200, [], 300, 0).reports == [veto_until(199, 1)]
  expect bank.store(300, [], 300, 0).reports.is_empty() and bank.unreported().is_empty()
  expect bank.tallies()[0].vetoed_ns == 159
}

test "vetoed hits have to obey the rules for batches, and none of a bad batch is counted" {
  var bank = vetoing_bank()
  before = bank.tallies()
  expect bank.store(0, [hit(4, 90), hit(4, 80)], 100, 0) fails :out_of_order(_)
  expect bank.store(0, [hit(4, 90), hit(4, each(69, 100))], 100, 0) fails :outside_batch(_)
  expect bank.store(0, [hit(4, 110), hit(4, 120), hit(6, 130)], 200, 0) fails :wrong_sensor(_)
  expect bank.store(0, [], 69, 0) fails :time_went_back(69)
  expect bank.tallies() == before and bank.unreported() == [veto_until(69, 1)]
  expect bank.store(300, [], 300, 0).reports == [veto_until(199, 1)]
}

test "a veto breaks a run of losses, in a batch or between two, even if it has no hits" {
  var bank = Bank(Share { reader: 1, first: 4, end: 6 }, 2, 3, usual_veto)
  hits = [10, 20, 30, 40, 40, 200, 220].map(time => hit(4, time))
  cut = each(0, 35, 41, 100, 200, 201)
  _ = bank.store(0, hits.filter(one => one.time < cut), cut, 0)
  _ = bank.store(0, hits.filter(one => one.time >= cut), 300, 0)
  expect bank.unreported().map(run => (run.span.first, run.span.last, run.lost))
    == [(30, 40, 3), (200, 220, 2), (41, 199, 0)]
  expect bank.tallies()[0] == Tally { stored: 2, lost: 5, blind_ns: 32, peak: 2, vetoed_ns: 159 }
}
