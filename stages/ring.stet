// One sensor's recent hits, in a fixed amount of memory, and the record of those that didn't fit.

import ./hits { BlindSpan, Hit, Span }

// What became of one sensor's hits. Each was either stored or lost.
pub data Tally {
  stored: Int = 0,
  lost: Int = 0,
  blind_ns: Int = 0,  // The time that its blind spans cover.
  peak: Int = 0,      // The most hits that its ring ever held.
}

pub type Ring {
  slots: List<Hit>,
  head: Size,  // The slot of the oldest hit.
  pub readonly size: Size,
  // The blind spans that a window may still touch, oldest first.
  blind: List<BlindSpan>,
  // Whether the last hit was lost, and no room has been made since.
  is_blind: Bool,
  // The totals are worked out from these, so that storing a hit has nothing to count.
  released: Int,
  earlier_peak: Int,
  pub readonly lost: Int,
  blind_ns: Int,
  latest_loss: Int,
} where head < slots.size and size <= slots.size

pub fn Ring.new(capacity: Size) -> Ring {
  require capacity >= 1

  Ring {
    slots: List.filled(capacity, Hit { time: 0, sensor: 0, charge: 0 }),
    head: 0,
    size: 0,
    blind: [],
    is_blind: false,
    released: 0,
    earlier_peak: 0,
    lost: 0,
    blind_ns: 0,
    latest_loss: -1,
  }
}

// Stores a hit, or counts it as lost if the ring is full. Hits have to come in time order.
pub inline fn Ring.push(edit self, hit: Hit) {
  if @size == @slots.size { return @lose(hit) }
  @slots[@slot_of(@size)] = hit
  @size += 1
}

fn Ring.lose(edit self, hit: Hit) {
  @lost += 1
  if @is_blind and edit @blind.last() is some(run) {
    @blind_ns += hit.time - @latest_loss
    run.span = Span { first: run.span.first, last: hit.time }
    run.lost += 1
  } else {
    // Two spans can share a nanosecond, which counts once.
    @blind_ns += Int(hit.time > @latest_loss)
    span = Span { first: hit.time, last: hit.time }
    @blind.push(BlindSpan { sensor: hit.sensor, span, lost: 1 })
  }

  @is_blind = true
  @latest_loss = hit.time
}

// Frees the hits from before `horizon`, and moves the blind spans that ended before it to `ended`.
pub fn Ring.release(edit self, horizon: Int, edit ended: List<BlindSpan>) {
  count = @first_from(horizon, 0)
  if count > 0 {
    @earlier_peak = max(@earlier_peak, @size)
    @head = @slot_of(count)
    @size -= count
    @released += count
    @is_blind = false
  }

  if @blind.is_empty() { return }
  ended_count = @blind.find_where(run => run.span.last >= horizon) else @blind.size
  ended.extend(@blind[..ended_count])
  @blind.remove_range(0, ended_count)
}

// Adds the hits in a window to `found`, oldest first, leaving out the ring's first `skip` hits.
// Returns how many a later window can skip.
pub inline fn Ring.gather(self, window: Span, skip: Size, edit found: List<Hit>) -> Size {
  var index = @first_from(window.first, skip)
  while index < @size and @hit(index).time <= window.last {
    found.push(@hit(index))
    index += 1
  }

  index
}

pub fn Ring.was_blind_in(self, window: Span) -> Bool {
  @blind.any(run => run.span.overlaps(window))
}

pub fn Ring.tally(self) -> Tally {
  Tally {
    stored: @released + @size,
    lost: @lost,
    blind_ns: @blind_ns,
    peak: max(@earlier_peak, @size),
  }
}

// Returns the slot of the hit that has `index` older ones.
fn Ring.slot_of(self, index: Size) -> Size {
  require index <= @slots.size

  slot = @head + index
  if slot < @slots.size { slot } else { slot - @slots.size }
}

fn Ring.hit(self, index: Size) -> Hit { @slots[@slot_of(index)] }

// Returns the index of the first hit after the first `skip` that isn't before `time`. It's usually
// near, so the search takes doubling strides before it halves.
inline fn Ring.first_from(self, time: Int, skip: Size) -> Size {
  var low: Int = skip, high: Int = skip, stride = 1
  while high < @size and @hit(high).time < time {
    low = high + 1
    high = min(high + stride, @size)
    stride *= 2
  }

  while low < high {
    middle = (low + high) / 2
    if @hit(middle).time < time { low = middle + 1 } else { high = middle }
  }

  low
}
