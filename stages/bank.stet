// One reader's storage. It puts each batch through the vetoes and into the rings, sums up the
// bright hits for the triggers, and gives out fragments and reports.

import ./hits {
  BlindSpan, Hit, SensorId, Span, at_least, counts_in_windows, in_windows, is_in_windows, on_sensor,
  spans_of,
}
import ./loans
import ./meter { Veto, reports_all, total_length }
import ./reader { BadInput, Share, are_valid }
import ./rings { Rings, Tally }
import ./summaries { Summary }
import ./vetoes { Vetoes, admits_unvetoed }

// What one reader's rings hold of some windows.
pub data Fragment {
  hits: Frozen<List<Hit>>,  // These go sensor by sensor, and a few are outside the windows.
  has_blind_spans: Bool,
  // The sensors that are vetoed in each window, if the setup has a veto. Unlike the blind ones,
  // they can't change once a window's time has been read.
  vetoed_sensors: List<List<SensorId>> = [],
}

// What came of storing a batch.
pub data Stored {
  summary: Summary?,         // This covers every batch since the last one.
  reports: List<BlindSpan>,  // The blind spans that ended before the horizon, and then the vetoes.
  is_filling: Bool,          // The rings need a release sooner than the lead alone would bring one.
  room: Int,                 // How many more hits the fullest ring can take.
}

// Once this many bright hits are waiting for a summary, they get one. Nothing can interrupt the
// making of it, and with a long lead and roomy rings it could otherwise take seconds.
const most_held_back = 1 << 16

pub type Bank {
  rings: Rings,
  vetoes: Vetoes?,
  // What the vetoes left of the last batch. It's kept only so that its memory is used again.
  sifted: List<Hit> = [],
  // The least charge that any trigger looks at.
  min_charge: u32,
  // Every hit from before this time has been read.
  until: Int = 0,
  // The hits since `summed_until` that are bright enough for a trigger. That includes any that
  // didn't fit in their rings, so that a burst in blind time is still seen.
  bright: List<Hit> = [],
  summed_until: Int = 0,
  // Whether a trigger has come for a summary, and so is waiting for the next.
  is_watched: Bool = false,
  horizon: Int = 0,
  // The blind spans that have left the rings. They stay here only if a batch is then refused.
  ended_blind: List<BlindSpan> = [],
  // The fullest ring's room at the last release, or when the bank last said that it was filling.
  earlier_room: Int,
  has_filled: Bool = false,  // Whether it has said so since the last release.
  // Every hit of every good batch, those that weren't vetoed, and all that has been returned of the
  // bright hits, the blind spans and the vetoes.
  pub readonly accepted: ProofOnly<List<Hit>> = proof_only([]),
  admitted: ProofOnly<List<Hit>> = proof_only([]),
  summed: ProofOnly<List<Hit>> = proof_only([]),
  reported_blind: ProofOnly<List<BlindSpan>> = proof_only([]),
  reported_vetoes: ProofOnly<List<BlindSpan>> = proof_only([]),
}
  claim @rings.is_sound() and @rings.is_in_order(@until) and @rings.horizon == @horizon
  // Just the hits whose times are vetoed are kept from the rings and the triggers.
  claim every hit: Hit {
    @admitted.count_of(hit) == if @is_vetoed(hit) { 0 } else { @accepted.count_of(hit) }
  }
  claim @has_true_meters()
  claim every pub method { @veto() == (old self).veto() }
  // From the horizon on, each hit that was admitted is either held or lost, and no other is held.
  claim every hit: Hit {
    if hit.time >= @horizon {
      @admitted.count_of(hit) == @rings.held_count(hit) + @rings.lost_count(hit)
    }
  }
  claim every ring, losses in @rings.losses {
    sensor = @rings.share.first + ring
    on_sensor(@admitted, sensor).size == @rings.stored_count(ring) + losses.lost
      and spans_of(@reported_blind + @ended_blind, sensor) == losses.ended
  }
  // The triggers get each bright hit once, whether it was stored or lost.
  claim @summed + @bright == at_least(@admitted, @min_charge) and @summed_until <= @until
  claim every hit in @bright { @summed_until <= hit.time < @until }

pub fn Bank.new(share: Share, ring_size: Size, min_charge: u32, veto: Veto? = none) -> Bank {
  claim result.accepted.is_empty() and result.reported_blind.is_empty() and result.summed_until == 0
  claim result.rings.share == share and result.rings.capacity == ring_size
  claim result.min_charge == min_charge
    and result.veto() == veto
    and result.reported_vetoes.is_empty()

  vetoes = veto.map(setting => Vetoes(setting, share))
  Bank { rings: Rings(share, ring_size), vetoes, min_charge, earlier_room: ring_size }
}

// Frees what's before `horizon` in every ring, and stores a batch that ends at `until`. None of a
// bad batch is stored. The summary is held back until `summary_due`, unless it's needed sooner.
pub fn Bank.store(edit self, horizon: Int, hits: [Hit], until: Int, summary_due: Int) -> Stored
    fails BadInput {
  claim succeeds == (old @until <= until and are_valid(@rings.share, hits, old @until, until))
  claim @horizon == max(old @horizon, horizon)
  claim if succeeds {
    @accepted == old @accepted + hits
      and @until == until
      and @has_reported(old self, result.reports)
      and @has_summed(old self, result.summary)
  } else {
    @accepted == old @accepted
      and @reported_blind == old @reported_blind
      and @reported_vetoes == old @reported_vetoes
      and @has_summed(old self, none)
  }

  if horizon > @horizon { @release(horizon) }
  @accept(hits, until)

  room = @rings.least_room()
  is_filling = 2 * room <= @earlier_room
  if is_filling { (@earlier_room, @has_filled) = (room, true) }

  is_needed = @has_filled or @is_watched or @bright.size >= most_held_back
  summary = if until >= summary_due or is_needed { @sum_up() } else { none }
  if summary is not none { @is_watched = false }
  @reported_blind = proof_only(@reported_blind + @ended_blind)
  Stored { summary, reports: @ended_blind.take() + @release_vetoes(), is_filling, room }
}

// Vetoes take no room in the rings, so they can wait until a batch has been accepted.
fn Bank.release_vetoes(edit self) -> List<BlindSpan> {
  claim @reported_vetoes == old @reported_vetoes + result and @veto() == (old self).veto()

  ended: List<BlindSpan> = if edit @vetoes is some(vetoes) { vetoes.release(@horizon) } else { [] }
  @reported_vetoes = proof_only(@reported_vetoes + ended)
  ended
}

fn Bank.release(edit self, horizon: Int) {
  proved require horizon > @horizon
  claim @horizon == horizon

  ended = @rings.release(horizon, @until)
  proof rings.splits_ended_spans(old @rings, horizon)
  prove every hit: Hit {
    if hit.time >= horizon { @rings.held_count(hit) == (old @rings).held_count(hit) }
  }

  @ended_blind += ended
  (@horizon, @earlier_room, @has_filled) = (horizon, @rings.least_room(), false)
}

inline fn Bank.accept(edit self, hits: [Hit], until: Int) fails BadInput {
  claim succeeds == (old @until <= until and are_valid(@rings.share, hits, old @until, until))
  claim if succeeds {
    @accepted == old @accepted + hits and @until == until
  } else {
    @accepted == old @accepted
  }

  claim @veto() == (old self).veto()

  if edit @vetoes is some(vetoes) {
    vetoes.sift(hits, until, edit @sifted)
    @rings.store(@sifted, @until, until, @min_charge, edit @bright, vetoes.meters)
    proof rings.takes_each_hit(@rings, old @rings, @sifted, @until)
    @admitted = proof_only(@admitted + @sifted)
    spec all = @accepted + hits
    prove every hit: Hit {
      @admitted.count_of(hit)
        == if vetoes.veto.covers(on_sensor(all, hit.sensor), hit.time) {
          0
        } else {
          all.count_of(hit)
        }
    } by {
      admits_unvetoed(vetoes, all, @admitted, hit)
    }
  } else {
    @rings.store(hits, @until, until, @min_charge, edit @bright)
    proof rings.takes_each_hit(@rings, old @rings, hits, @until)
    @admitted = proof_only(@admitted + hits)
  }

  @until = until
  @accepted = proof_only(@accepted + hits)
}

// Returns what has been held back, for a trigger that has waited long enough. The next batch that
// moves time on won't be held back.
pub fn Bank.fetch_summary(edit self) -> Summary? {
  claim @has_summed(old self, result)

  @is_watched = true
  @sum_up()
}

fn Bank.sum_up(edit self) -> Summary? {
  claim @has_summed(old self, result)

  if @until == @summed_until { return none }
  var hits = loans.list_for<Hit>(@bright.size)
  hits.extend(@bright)
  summary = Summary { hits: Frozen.of(hits), since: @summed_until, until: @until }
  @summed = proof_only(@summed + @bright)
  @bright.clear()
  @summed_until = @until
  summary
}

// Whether all of the windows' time has been read, and none of it has been released.
pub fn Bank.can_gather(self, windows: [Span]) -> Bool {
  windows.all(window => @horizon <= window.first and window.last < @until)
}

pub fn Bank.gather(self, windows: [Span]) -> Fragment {
  claim in_windows(result.hits.value, windows) == in_windows(@rings.all_held(), windows)

  // It has each accepted hit in the windows that wasn't vetoed or lost, once, and it says so if any
  // was lost.
  claim every hit: Hit {
    if is_in_windows(hit.time, windows) and hit.time >= @horizon {
      result.hits.value.count_of(hit) == @stored_count(hit)
        and (@lost_count(hit) == 0 or result.has_blind_spans)
    }
  }

  claim every index, window in windows {
    if window.first >= @horizon {
      @are_vetoed_in(listed_at(result.vetoed_sensors, index), window)
    }
  }

  proof rings.counts_all_held(@rings)
  proof rings.loses_only_when_blind(@rings)
  hits = @rings.gather(windows, @until)
  proof counts_in_windows(hits, windows)
  Fragment {
    hits: Frozen.of(hits),
    has_blind_spans: @rings.has_blind_spans,
    vetoed_sensors: if @vetoes is some(vetoes) {
      windows.map(window => vetoes.sensors_in(window))
    } else {
      []
    },
  }
}

// Returns the sensors that may have lost hits in each window.
pub fn Bank.blind_in(edit self, windows: [Span]) -> List<List<SensorId>> {
  claim result.size == windows.size and @has_same_spans(old self)
  claim every index, window in windows {
    (old self).are_blind_in(result[index], window) and @is_sealed(window)
  }

  var answers = List<List<SensorId>>()
  for index, window in windows {
    invariant answers.size == index and @has_same_spans(old self)
    invariant every done in 0..index {
      (old @rings).are_blind_in(answers[done], windows[done]) and @is_sealed(windows[done])
    }

    answers.push(@mark(window))
  }

  proof rings.loses_only_when_blind(old @rings)
  answers
}

fn Bank.mark(edit self, window: Span) -> List<SensorId> {
  claim (old @rings).are_blind_in(result, window)
    and @has_same_spans(old self)
    and @is_sealed(window)

  @rings.blind_in(window)
}

// Returns the blind spans that `store` hasn't, and then the vetoes. They stay here, where a builder
// may need them.
pub fn Bank.unreported(self) -> List<BlindSpan> { @unreported_blind() + @unreported_vetoes() }

fn Bank.unreported_blind(self) -> List<BlindSpan> {
  // With those that were returned before, they cover every lost hit, and count each once.
  claim every ring, losses in @rings.losses {
    runs = spans_of(@reported_blind + result, @rings.share.first + ring)
    runs.sum(run => run.lost) == losses.lost and every hit in losses.missed {
      any run in runs { run.span.has(hit.time) }
    }
  }

  unreported = @ended_blind + @rings.blind_spans()
  prove every ring, losses in @rings.losses {
    spans_of(@reported_blind + unreported, @rings.share.first + ring) == losses.ended + losses.blind
  }

  unreported
}

// These go as far as the last batch that was stored.
fn Bank.unreported_vetoes(self) -> List<BlindSpan> {
  // With those that were returned before, they give each veto once, with its time and its hits.
  claim if @vetoes is some(vetoes) {
    every ring, meter in vetoes.meters {
      sensor = @rings.share.first + ring
      runs = spans_of(@reported_vetoes + result, sensor)
      vetoes.veto.is_reported(runs, sensor, on_sensor(@accepted, sensor), @until)
        and runs.sum(run => run.vetoed) == meter.vetoed
    }
  } else {
    result.is_empty()
  }

  vetoes = @vetoes else return []
  unreported = vetoes.unreported()
  prove every ring, meter in vetoes.meters {
    runs = meter.ended + meter.cut_at(@until)
    spans_of(@reported_vetoes + unreported, vetoes.share.first + ring) == runs
      and vetoes.veto.is_reported(runs, vetoes.share.first + ring, meter.hits, @until)
      and runs.sum(run => run.vetoed) == meter.vetoed
  } by {
    reports_all(meter, vetoes.veto, vetoes.share.first + ring, @until)
  }

  unreported
}

pub fn Bank.tallies(self) -> List<Tally> {
  // Every accepted hit is counted as stored, lost or vetoed.
  claim result.size == @rings.share.end - @rings.share.first and every ring, tally in result {
    tally.lost == @rings.losses[ring].missed.size
      and tally.stored + tally.lost == on_sensor(@admitted, @rings.share.first + ring).size
      and tally.stored + tally.lost + tally.vetoed
        == on_sensor(@accepted, @rings.share.first + ring).size
  }

  // The vetoed hits and time are those of the vetoes that have been reported, or would be now.
  claim if @vetoes is some(vetoes) {
    every ring, meter in vetoes.meters {
      result[ring].vetoed == meter.vetoed
        and result[ring].vetoed_ns == total_length(meter.ended + meter.cut_at(@until))
    }
  }

  var tallies = @rings.tallies()
  if @vetoes is some(vetoes) {
    for ring, meter in vetoes.meters {
      (tallies[ring].vetoed, tallies[ring].vetoed_ns) = (meter.vetoed, meter.vetoed_ns(@until))
    }
  }

  tallies
}

// The claims above are written in these terms.

pub spec fn Bank.lost_count(self, hit: Hit) -> Int { @rings.lost_count(hit) }

pub spec fn Bank.veto(self) -> Veto? { @vetoes?.veto }

// This depends only on the setting and on the hits of the same sensor.
pub spec fn Bank.is_vetoed(self, hit: Hit) -> Bool {
  @veto() is some(veto) and veto.covers(on_sensor(@accepted, hit.sensor), hit.time)
}

// How many hits just like this one were neither vetoed nor lost.
pub spec fn Bank.stored_count(self, hit: Hit) -> Int {
  if @is_vetoed(hit) { 0 } else { @accepted.count_of(hit) - @lost_count(hit) }
}

// These are just the sensors whose vetoes touch a window, in rising order.
pub spec fn Bank.are_vetoed_in(self, sensors: [SensorId], window: Span) -> Bool {
  (every index in 1..sensors.size { sensors[index - 1] < sensors[index] })
    and every sensor: SensorId {
      sensors.has(sensor)
        == (@rings.share.first <= sensor < @rings.share.end
          and @veto() is some(veto)
          and veto.touches(on_sensor(@accepted, sensor), window))
    }
}

// Each meter has had just its own sensor's hits, and all that it has handed over was returned.
spec fn Bank.has_true_meters(self) -> Bool {
  vetoes = @vetoes else return @admitted == @accepted and @reported_vetoes.is_empty()
  vetoes.share == @rings.share
    and vetoes.until == @until
    and vetoes.horizon <= @horizon
    and (every hit in @accepted { vetoes.share.first <= hit.sensor < vetoes.share.end })
    and (every hit in @admitted { vetoes.share.first <= hit.sensor < vetoes.share.end })
    and every ring, meter in vetoes.meters {
      sensor = vetoes.share.first + ring
      meter.hits == on_sensor(@accepted, sensor)
        and meter.admitted == on_sensor(@admitted, sensor)
        and meter.ended == spans_of(@reported_vetoes, sensor)
    }
}

// The reports are just the blind spans and vetoes that have been handed over since `before`.
spec fn Bank.has_reported(self, before: Bank, reports: [BlindSpan]) -> Bool {
  before.reported_blind.is_prefix_of(@reported_blind)
    and before.reported_vetoes.is_prefix_of(@reported_vetoes)
    and reports
      == @reported_blind[before.reported_blind.size..]
        + @reported_vetoes[before.reported_vetoes.size..]
}

// A summary has the bright hits since the last one, and begins where that ended.
spec fn Bank.has_summed(self, before: Bank, summary: Summary?) -> Bool {
  made = summary else return @summed == before.summed and @summed_until == before.summed_until
  @summed == before.summed + made.hits.value
    and @bright.is_empty()
    and before.summed_until == made.since
    and made.since < made.until
    and made.until == @summed_until == @until
    and every hit in made.hits.value { made.since <= hit.time < made.until }
}

// These are just the sensors whose blind spans touch a window, which include all that lost a hit in
// it.
pub spec fn Bank.are_blind_in(self, sensors: [SensorId], window: Span) -> Bool {
  @rings.are_blind_in(sensors, window) and every hit: Hit {
    if window.has(hit.time) and hit.time >= @horizon and @lost_count(hit) > 0 {
      sensors.has(hit.sensor)
    }
  }
}

// No blind span that ends before this window can grow any more.
spec fn Bank.is_sealed(self, window: Span) -> Bool {
  every losses in @rings.losses {
    losses.blind.is_empty() or losses.sealed_until >= window.first
  }
}

spec fn Bank.has_same_spans(self, before: Bank) -> Bool {
  @rings.losses.size == before.rings.losses.size and every ring, losses in @rings.losses {
    earlier = before.rings.losses[ring]
    losses.is_sealed(earlier, earlier.sealed_until)
  }
}

pub spec fn listed_at(sensors: [List<SensorId>], index: Int) -> List<SensorId> {
  if 0 <= index < sensors.size { sensors[index] } else { [] }
}
