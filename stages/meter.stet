// Counts one sensor's hits in each slice of time, and keeps the record of its vetoes.

part meter_terms, proofs/slicing

import ./hits { BlindSpan, Hit, Span }
import ./runs { ended_before, has_run_in, is_in_runs, move_ended, touches }
import ./trigger { Nanoseconds }

// When to set a sensor aside. Time is cut into slices from 0, and all of a sensor's hits are
// counted in each. Its veto begins 1 ns after the count reaches `limit`, and ends with the first
// later slice that has at most `quiet` hits.
pub data Veto { slice_ns: Nanoseconds where it >= 1, limit: Int, quiet: Int }
  where 0 <= quiet < limit

pub type Meter {
  // The latest hit's slice ends just before this time, and has had `count` hits.
  slice_end: Int = 0,
  count: Int = 0,
  // The vetoes that a window may still touch, oldest first. The last runs to where it would end if
  // no more hits came, so time can pass with nothing to do.
  pub readonly vetoes: List<BlindSpan> = [],
  pub readonly vetoed: Int = 0,
  // The length of the vetoes that releases have handed over.
  ended_ns: Int = 0,
  // Every hit that was counted, those that weren't vetoed, and the vetoes that were handed over.
  pub readonly hits: ProofOnly<List<Hit>> = proof_only([]),
  pub readonly admitted: ProofOnly<List<Hit>> = proof_only([]),
  pub readonly ended: ProofOnly<List<BlindSpan>> = proof_only([]),
}
  claim are_apart(@vetoes)

pub fn Meter.new() -> Meter {
  claim result.hits.is_empty() and result.admitted.is_empty() and result.ended.is_empty()
  claim every veto: Veto {
    every sensor: Int { result.is_sound(veto, sensor) }
  }

  Meter {}
}

// Counts the sensor's next hit, and returns whether it's vetoed.
pub inline fn Meter.add(edit self, veto: Veto, hit: Hit) -> Bool {
  proved require @is_sound(veto, hit.sensor) and @is_ready_at(hit.time)
  claim @is_sound(veto, hit.sensor) and @hits == old @hits + [hit] and @ended == old @ended
  claim result == veto.covers(old @hits, hit.time)
  claim @admitted == old @admitted + if result { [] } else { [hit] }

  // No hit changes whether its own time, or any earlier, was vetoed.
  claim every time: Int {
    if time <= hit.time { veto.covers(@hits, time) == veto.covers(old @hits, time) }
  }

  @tick(veto, hit)
  is_vetoed = @follow(veto, hit)
  @hits = proof_only(@hits + [hit])
  @admitted = proof_only(@admitted + if is_vetoed { [] } else { [hit] })
  proof stays_sound(self, old self, veto, hit, is_vetoed)
  is_vetoed
}

inline fn Meter.tick(edit self, veto: Veto, hit: Hit) {
  proved require @is_counting(veto) and every earlier in @hits { earlier.time <= hit.time }
  claim @has_ticked(old self, veto, hit)

  if hit.time >= @slice_end {
    (@slice_end, @count) = ((hit.time / veto.slice_ns + 1) * veto.slice_ns, 0)
  }

  @count += 1
}

// Begins or lengthens a veto if the count calls for it, and returns whether the hit is in one.
inline fn Meter.follow(edit self, veto: Veto, hit: Hit) -> Bool {
  proved require hit.time < @slice_end and every earlier in @hits { earlier.time <= hit.time }
  proved require every run in @vetoes {
    is_veto_of(run, hit.sensor, @hits)
      and run.span.first <= hit.time + 1
      and run.span.last < @slice_end + veto.slice_ns
  }

  claim result == is_in_runs(hit.time, old @vetoes) and @has_followed(old self, veto, hit)

  if edit @vetoes.last() is some(latest) and hit.time <= latest.span.last {
    if @count > veto.quiet {
      latest.span = Span { first: latest.span.first, last: @slice_end + veto.slice_ns - 1 }
    }

    if hit.time < latest.span.first { return false }
    latest.vetoed += 1
    @vetoed += 1
    return true
  }

  if @count >= veto.limit {
    span = Span { first: hit.time + 1, last: @slice_end + veto.slice_ns - 1 }
    @vetoes.push(BlindSpan { sensor: hit.sensor, span, lost: 0, is_veto: true })
  }

  false
}

// Moves the vetoes that ended before `horizon` to `ended`. All the hits before it have to have been
// counted.
pub fn Meter.release(edit self, horizon: Int, edit ended: List<BlindSpan>) {
  claim ended == old ended + ended_before(old @vetoes, horizon) and @is_released(old self, horizon)

  if @vetoes.is_empty() { return }
  earlier_count = ended.size
  @ended = proof_only(@ended + ended_before(@vetoes, horizon))
  move_ended(edit @vetoes, horizon, edit ended)
  @ended_ns += length_of(ended[earlier_count..])
}

// Whether a veto that hasn't been handed over has any of a span's time. The answer can't change
// once all the hits from before the span's end have been counted.
pub fn Meter.is_vetoed_in(self, span: Span) -> Bool {
  claim result == touches(@vetoes, span)

  has_run_in(@vetoes, span)
}

// Returns the vetoes that no release has handed over, as far as they go before `until`. All the
// hits so far have to be from before it.
pub fn Meter.unreported(self, until: Int) -> List<BlindSpan> {
  claim result == @cut_at(until)

  var vetoes = copy @vetoes
  if vetoes.last() is some(latest) and latest.span.last >= until {
    _ = vetoes.pop()
    if latest.span.first < until {
      vetoes.push(BlindSpan { ..latest, span: Span { first: latest.span.first, last: until - 1 } })
    }
  }

  vetoes
}

pub fn Meter.vetoed_ns(self, until: Int) -> Int {
  claim result == @ended_ns + total_length(@cut_at(until))

  @ended_ns + length_of(@unreported(until))
}

fn length_of(vetoes: [BlindSpan]) -> Int {
  claim result == total_length(vetoes)

  vetoes.sum(run => run.span.last - run.span.first + 1)
}
