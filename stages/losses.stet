// The record of the hits that didn't fit in one sensor's ring.

import ./hits { BlindSpan, Hit, SensorId, Span }
import ./meter { Meter }
import ./runs { are_in_order, ended_before, has_run_in, is_in_runs, move_ended, touches }

pub type Losses {
  // The blind spans that a window may still touch, oldest first.
  pub readonly blind: List<BlindSpan> = [],
  pub readonly lost: Int = 0,
  pub readonly blind_ns: Int = 0,
  pub readonly latest_loss: Int = -1,
  // How many hits the ring had stored by the latest loss. A run of losses lasts until it stores
  // one.
  stored: Int = 0,
  // A span that ends before this time can't grow, since an event from then has been marked.
  pub readonly sealed_until: Int = 0,
  // Every hit that was lost, and the spans that releases have handed over.
  pub readonly missed: ProofOnly<List<Hit>> = proof_only([]),
  pub readonly ended: ProofOnly<List<BlindSpan>> = proof_only([]),
}
  // Every lost hit is counted, in the total and in the spans, and its time is in one of them.
  claim @lost == @missed.size and @lost == @ended.sum(run => run.lost) + @blind.sum(run => run.lost)
  claim every hit in @missed { is_in_runs(hit.time, @ended) or is_in_runs(hit.time, @blind) }
  claim are_in_order(@blind) and every run in @blind { run.span.last <= @latest_loss }

pub fn Losses.new() -> Losses {
  claim result.missed.is_empty() and result.blind.is_empty() and result.latest_loss < 0

  Losses {}
}

// Counts a hit that met a full ring, which has stored `stored` in all. If the sensor has a
// meter, a run of losses doesn't grow across any of its vetoes.
pub fn Losses.add(edit self, hit: Hit, stored: Int, meter: read Meter?) {
  proved require hit.time >= @latest_loss
  claim @missed == old @missed + [hit] and @latest_loss == hit.time and @is_blind_at(hit.time)
  claim if (old self).is_about(hit.sensor) { @is_about(hit.sensor) }
  claim every time: Int {
    if (old self).is_blind_at(time) { @is_blind_at(time) }
  }

  claim @keeps_marks(old self, hit.time)

  // No vetoed time becomes blind, as long as this hit's own time isn't vetoed.
  claim if meter is some(own) {
    every time: Int {
      if time != hit.time and is_in_runs(time, own.vetoes) {
        @is_blind_at(time) == (old self).is_blind_at(time)
      }
    }
  }

  @missed = proof_only(@missed + [hit])
  @lost += 1
  if stored == @stored
      and edit @blind.last() is some(run)
      and run.span.last >= @sealed_until
      and not (meter is some(own)
        and own.is_vetoed_in(Span { first: run.span.last, last: hit.time })) {
    @blind_ns += hit.time - @latest_loss
    run.span = Span { first: run.span.first, last: hit.time }
    run.lost += 1
  } else {
    // Two spans can share a nanosecond, which counts once.
    @blind_ns += Int(hit.time > @latest_loss)
    span = Span { first: hit.time, last: hit.time }
    @blind.push(BlindSpan { sensor: hit.sensor, span, lost: 1 })
  }

  @stored = stored
  @latest_loss = hit.time
}

// Moves the blind spans that ended before `horizon` to `ended`.
pub fn Losses.release(edit self, horizon: Int, edit ended: List<BlindSpan>) {
  claim ended == old ended + ended_before(old @blind, horizon) and @is_released(old self, horizon)

  if @blind.is_empty() { return }
  @ended = proof_only(@ended + ended_before(@blind, horizon))
  move_ended(edit @blind, horizon, edit ended)
}

// Ends any run of losses whose last hit is before `time`.
pub fn Losses.seal(edit self, time: Int) { @sealed_until = max(@sealed_until, time) }

pub fn Losses.has_blind_spans(self) -> Bool { not @blind.is_empty() }

pub fn Losses.was_blind_in(self, window: Span) -> Bool {
  claim result == touches(@blind, window)

  has_run_in(@blind, window)
}

// The claims above are written in these terms.

pub spec fn Losses.is_blind_at(self, time: Int) -> Bool { is_in_runs(time, @blind) }

// No span has been handed over, or has grown across an event that was marked, and that ended before
// `now`.
pub spec fn Losses.keeps_marks(self, before: Losses, now: Int) -> Bool {
  @ended == before.ended and @sealed_until == before.sealed_until and every window: Span {
    if window.first <= @sealed_until and window.last < now {
      touches(@blind, window) == touches(before.blind, window)
    }
  }
}

// Nothing has changed, except that no span can grow if it ends before `time`.
pub spec fn Losses.is_sealed(self, before: Losses, time: Int) -> Bool {
  @blind == before.blind
    and @ended == before.ended
    and @missed == before.missed
    and @latest_loss == before.latest_loss
    and @sealed_until >= before.sealed_until
    and (@blind.is_empty() or @sealed_until >= time)
}

pub spec fn Losses.is_about(self, sensor: Int) -> Bool {
  every run in @blind { run.sensor == sensor }
}

// No blind span is dropped, and just those that a window could still touch are kept.
pub spec fn Losses.is_released(self, before: Losses, horizon: Int) -> Bool {
  ended_before(before.blind, horizon) + @blind == before.blind
    and @ended == before.ended + ended_before(before.blind, horizon)
    and @missed == before.missed
    and @latest_loss == before.latest_loss
    and @sealed_until == before.sealed_until
    and @blind_ns == before.blind_ns
    and (every run in @blind { run.span.last >= horizon and before.blind.has(run) })
    and every time: Int {
      if time >= horizon and before.is_blind_at(time) { @is_blind_at(time) }
    }
}
