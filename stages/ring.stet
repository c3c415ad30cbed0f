// One sensor's recent hits, in a fixed amount of memory, and the record of those that didn't fit.

import ./hits { BlindSpan, Hit, Span }

// What became of one sensor's hits. Each was either stored or lost.
pub data Tally {
  stored: Int = 0,
  lost: Int = 0,
  blind_ns: Int = 0,  // The time that its blind spans cover.
  peak: Int = 0,      // The most hits that its ring ever held.
}

pub type Ring {
  slots: List<Hit>,
  head: Size,  // The slot of the oldest hit.
  pub readonly size: Size,
  // The blind spans that a window may still touch, oldest first.
  blind: List<BlindSpan>,
  // Whether the last hit was lost, and no room has been made since.
  is_blind: Bool,
  // The totals are worked out from these, so that storing a hit has nothing to count.
  released: Int,
  earlier_peak: Int,
  pub readonly lost: Int,
  blind_ns: Int,
  latest_loss: Int,
} where head < slots.size and size <= slots.size

pub fn Ring.new(capacity: Size) -> Ring {
  require capacity >= 1
  claim result.size == 0 and result.slots.size == capacity and result.is_in_order(0)

  Ring {
    slots: List.filled(capacity, Hit { time: 0, sensor: 0, charge: 0 }),
    head: 0,
    size: 0,
    blind: [],
    is_blind: false,
    released: 0,
    earlier_peak: 0,
    lost: 0,
    blind_ns: 0,
    latest_loss: -1,
  }
}

// Stores a hit, or counts it as lost if the ring is full. Hits have to come in time order.
pub inline fn Ring.push(edit self, hit: Hit) {
  claim if old @size < old @slots.size {
    @size == old @size + 1 and @at(old @size) == hit and @lost == old @lost
  } else {
    @size == old @size and @lost == old @lost + 1 and @is_blind_at(hit.time)
  }

  claim @slots.size == old @slots.size and @released == old @released
  claim every index in 0..old @size { @at(index) == (old self).at(index) }
  claim if (old self).is_in_order(hit.time) {
    @is_in_order(hit.time) and every time: Int {
      if (old self).is_blind_at(time) { @is_blind_at(time) }
    }
  }

  if @size == @slots.size { return @lose(hit) }
  slot = @slot_of(@size)
  @slots.prefetch(slot + 32)  // The rings are too large to stay in the cache.
  @slots[slot] = hit
  @size += 1
}

fn Ring.lose(edit self, hit: Hit) {
  @lost += 1
  if @is_blind and edit @blind.last() is some(run) {
    @blind_ns += hit.time - @latest_loss
    run.span = Span { first: run.span.first, last: hit.time }
    run.lost += 1
  } else {
    // Two spans can share a nanosecond, which counts once.
    @blind_ns += Int(hit.time > @latest_loss)
    span = Span { first: hit.time, last: hit.time }
    @blind.push(BlindSpan { sensor: hit.sensor, span, lost: 1 })
  }

  @is_blind = true
  @latest_loss = hit.time
}

// Frees the hits from before `horizon`, and moves the blind spans that ended before it to `ended`.
pub fn Ring.release(edit self, horizon: Int, edit ended: List<BlindSpan>) {
  // Just the hits from before the horizon go, and the rest are as they were.
  claim @size <= old @size and @released + @size == old @released + old @size and @lost == old @lost
  claim every index in 0..@size { @at(index) == (old self).at(index + old @size - @size) }
  claim if (old self).has_sorted_hits() {
    every index in 0..old @size {
      (index < old @size - @size) == ((old self).at(index).time < horizon)
    }
  }

  // No blind span is dropped, or moved while a window could still touch it.
  claim ended + @blind == old ended + old @blind
  claim every time: Int {
    if time >= horizon and (old self).is_blind_at(time) { @is_blind_at(time) }
  }

  claim every now: Int {
    if (old self).is_in_order(now) { @is_in_order(now) }
  }

  count = @first_from(horizon, 0)
  if count > 0 {
    @earlier_peak = max(@earlier_peak, @size)
    @head = @slot_of(count)
    @size -= count
    @released += count
    @is_blind = false
  }

  if @blind.is_empty() { return }
  ended_count = @blind.find_where(run => run.span.last >= horizon) else @blind.size
  ended.extend(@blind[..ended_count])
  @blind.remove_range(0, ended_count)
}

// Adds the hits in a window to `found`, oldest first, leaving out the ring's first `skip` hits.
// Returns how many a later window can skip.
pub inline fn Ring.gather(self, window: Span, skip: Size, edit found: List<Hit>) -> Size {
  require skip <= @size

  // It adds one run of the ring's hits, each once, and that run is all that's in the window.
  claim skip <= result <= @size and 0 <= found.size - old found.size <= result - skip
  claim every index in 0..old found.size { found[index] == (old found)[index] }
  claim every index in old found.size..found.size {
    found[index] == @at(result - found.size + index)
  }

  claim if @has_sorted_hits() {
    every index in skip..@size {
      (index < result) == (@at(index).time <= window.last)
        and (index >= result - found.size + old found.size) == (@at(index).time >= window.first)
    }
  }

  var index = @first_from(window.first, skip)
  while index < @size and @hit(index).time <= window.last {
    found.push(@hit(index))
    index += 1
  }

  index
}

pub fn Ring.was_blind_in(self, window: Span) -> Bool {
  claim if @has_sorted_spans() {
    result == any run in @blind {
      run.span.first <= window.last and window.first <= run.span.last
    }
  }

  index = @blind.partition_point(run => run.span.last < window.first)
  index < @blind.size and @blind[index].span.first <= window.last
}

pub fn Ring.tally(self) -> Tally {
  Tally {
    stored: @released + @size,
    lost: @lost,
    blind_ns: @blind_ns,
    peak: max(@earlier_peak, @size),
  }
}

// Returns the slot of the hit that has `index` older ones.
fn Ring.slot_of(self, index: Size) -> Size {
  require index <= @slots.size

  slot = @head + index
  if slot < @slots.size { slot } else { slot - @slots.size }
}

fn Ring.hit(self, index: Size) -> Hit { @slots[@slot_of(index)] }

// Returns the index of the first hit after the first `skip` that isn't before `time`. It's usually
// near, so the search takes doubling strides before it halves.
inline fn Ring.first_from(self, time: Int, skip: Size) -> Size {
  require skip <= @size
  claim skip <= result <= @size
  claim if @has_sorted_hits() {
    every index in skip..@size { (index < result) == (@at(index).time < time) }
  }

  var low: Int = skip, high: Int = skip, stride = 1
  while high < @size and @hit(high).time < time {
    low = high + 1
    high = min(high + stride, @size)
    stride *= 2
  }

  while low < high {
    invariant skip <= low <= high <= @size and (low == skip or @at(low - 1).time < time)

    middle = (low + high) / 2
    if @hit(middle).time < time { low = middle + 1 } else { high = middle }
  }

  low
}

// The claims above are written in these terms.

// The hit that has `index` older ones.
spec fn Ring.at(self, index: Int) -> Hit {
  slot = if @head + index < @slots.size { @head + index } else { @head + index - @slots.size }
  @slots.get(slot) else @slots[0]
}

spec fn Ring.is_blind_at(self, time: Int) -> Bool {
  any run in @blind { run.span.first <= time <= run.span.last }
}

spec fn Ring.has_sorted_hits(self) -> Bool {
  every later in 0..@size {
    every earlier in 0..later { @at(earlier).time <= @at(later).time }
  }
}

spec fn Ring.has_sorted_spans(self) -> Bool {
  every later in 0..@blind.size {
    every earlier in 0..later { @blind[earlier].span.last <= @blind[later].span.first }
  }
}

// What holds as long as hits are pushed in time order, and none was later than `now`.
spec fn Ring.is_in_order(self, now: Int) -> Bool {
  @has_sorted_hits()
    and @has_sorted_spans()
    and (every index in 0..@size { @at(index).time <= now })
    and every run in @blind { run.span.last <= now }
}
