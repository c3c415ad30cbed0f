// The record of the hits that didn't fit in one sensor's ring.

import ./hits { BlindSpan, Hit, Span }

pub type Losses {
  // The blind spans that a window may still touch, oldest first.
  pub readonly blind: List<BlindSpan> = [],
  pub readonly lost: Int = 0,
  pub readonly blind_ns: Int = 0,
  latest_loss: Int = -1,
  // How many hits the ring had stored by the latest loss. A run of losses lasts until it stores
  // one.
  stored: Int = 0,
  // A span that ends before this time can't grow, since an event from then has been marked.
  sealed_until: Int = 0,
}

pub fn Losses.new() -> Losses {
  claim result.lost == 0 and result.is_in_order(0)

  Losses {}
}

// Counts a hit that met a full ring, which has stored `stored` in all. Hits have to come in time
// order.
pub fn Losses.add(edit self, hit: Hit, stored: Int) {
  claim @lost == old @lost + 1 and @is_blind_at(hit.time)
  claim if (old self).is_in_order(hit.time) {
    @is_in_order(hit.time) and every time: Int {
      if (old self).is_blind_at(time) { @is_blind_at(time) }
    }
  }

  @lost += 1
  if stored == @stored and edit @blind.last() is some(run) and run.span.last >= @sealed_until {
    @blind_ns += hit.time - @latest_loss
    run.span = Span { first: run.span.first, last: hit.time }
    run.lost += 1
  } else {
    // Two spans can share a nanosecond, which counts once.
    @blind_ns += Int(hit.time > @latest_loss)
    span = Span { first: hit.time, last: hit.time }
    @blind.push(BlindSpan { sensor: hit.sensor, span, lost: 1 })
  }

  @stored = stored
  @latest_loss = hit.time
}

// Moves the blind spans that ended before `horizon` to `ended`.
pub fn Losses.release(edit self, horizon: Int, edit ended: List<BlindSpan>) {
  // No blind span is dropped, or moved while a window could still touch it.
  claim ended + @blind == old ended + old @blind and @lost == old @lost
  claim every time: Int {
    if time >= horizon and (old self).is_blind_at(time) { @is_blind_at(time) }
  }

  claim every now: Int {
    if (old self).is_in_order(now) { @is_in_order(now) }
  }

  if @blind.is_empty() { return }
  ended_count = @blind.find_where(run => run.span.last >= horizon) else @blind.size
  ended.extend(@blind[..ended_count])
  @blind.remove_range(0, ended_count)
}

// Ends any run of losses whose last hit is before `time`.
pub fn Losses.seal(edit self, time: Int) { @sealed_until = max(@sealed_until, time) }

pub fn Losses.has_blind_spans(self) -> Bool { not @blind.is_empty() }

pub fn Losses.was_blind_in(self, window: Span) -> Bool {
  claim if @has_sorted_spans() {
    result == any run in @blind {
      run.span.first <= window.last and window.first <= run.span.last
    }
  }

  index = @blind.partition_point(run => run.span.last < window.first)
  index < @blind.size and @blind[index].span.first <= window.last
}

// The claims above are written in these terms.

pub spec fn Losses.is_blind_at(self, time: Int) -> Bool {
  any run in @blind { run.span.first <= time <= run.span.last }
}

spec fn Losses.has_sorted_spans(self) -> Bool {
  every later in 0..@blind.size {
    every earlier in 0..later { @blind[earlier].span.last <= @blind[later].span.first }
  }
}

// What holds as long as hits are added in time order, and none was later than `now`.
pub spec fn Losses.is_in_order(self, now: Int) -> Bool {
  @has_sorted_spans() and every run in @blind { run.span.last <= now }
}
