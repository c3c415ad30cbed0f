// A ring for each of one reader's sensors, which holds its recent hits in a fixed amount of memory.
//
// A slot has 32 bits, for the low bits of a hit's time and charge. That's the whole hit as long as
// its charge is small and it's less than 17 ms after the horizon. While any hit isn't, the rings
// are "wide", and keep the other bits of every hit in a second list.

import ./hits { BlindSpan, Hit, SensorId, Span }
import ./losses { Losses }
import ./reader { Share }

const charge_bits = 8
const charge_limit = 1 << charge_bits
const time_bits = 32 - charge_bits
const time_limit = 1 << time_bits

// What became of one sensor's hits. Each was either stored or lost.
pub data Tally {
  stored: Int = 0,
  lost: Int = 0,
  blind_ns: Int = 0,  // The time that its blind spans cover.
  peak: Int = 0,      // The most hits that its ring ever held.
}

pub type Rings {
  pub readonly first: SensorId,
  capacity: Size,
  // The rings lie end to end.
  slots: List<u32>,
  // The other bits of each slot's hit. This is empty until the rings are first wide.
  upper_bits: List<u64> = [],
  is_wide: Bool = false,
  // The time of the latest hit that didn't fit in its slot.
  latest_wide: Int = 0,
  // The latest time that the hits were released up to.
  horizon: Int = 0,
  // For each ring, the slot after its newest hit.
  tails: List<Int>,
  // For each ring, its tail less its size. That's the slot of its oldest hit, less `capacity` if
  // the hits wrap around.
  heads: List<Int>,
  // The totals are worked out from these, so that storing a hit has nothing to count.
  released: List<Int>,
  earlier_peaks: List<Int>,
  losses: List<Losses>,
  // Whether any of those has a blind span, which saves a visit to each.
  has_blind_spans: Bool = false,
}

pub fn Rings.new(share: Share, capacity: Size) -> Rings {
  require capacity >= 1
  tested claim result.is_sound() and every ring in 0..result.count() { result.size(ring) == 0 }

  count = Int(share.end - share.first)

  // The rings begin at different slots, or else their tails would compete for a few cache lines.
  heads = List.filled_by(count, ring => ring * capacity + ring * 16 % capacity)
  Rings {
    first: share.first,
    capacity,
    slots: List.filled(count * capacity, u32(0)),
    tails: heads,
    heads,
    released: List.filled(count, 0),
    earlier_peaks: List.filled(count, 0),
    losses: List.filled(count, Losses()),
  }
}

pub fn Rings.count(self) -> Size { @tails.size }

// Stores a hit, or counts it as lost if its ring is full. Each sensor's have to come in time order.
pub inline fn Rings.push(edit self, hit: Hit) {
  spec own = Int(hit.sensor) - Int(old @first)

  tested claim if (old self).can_take(hit) {
    @is_sound() and @released == old @released and every ring in 0..@count() {
      before = (old self).hits_in(ring)
      lost = @losses[ring].lost - (old @losses)[ring].lost
      if ring != own {
        @hits_in(ring) == before and lost == 0
      } else if before.size < @capacity {
        @hits_in(ring) == before + [hit] and lost == 0
      } else {
        @hits_in(ring) == before and lost == 1 and @losses[ring].is_blind_at(hit.time)
      }
    }
  }

  ring = Int(hit.sensor) - Int(@first)
  if @size(ring) == @capacity { return @lose(ring, hit) }
  if @tails[ring] == (ring + 1) * @capacity {
    @tails[ring] -= @capacity
    @heads[ring] -= @capacity
  }

  if hit.charge >= charge_limit or not (0 <= hit.time - @horizon < time_limit) {
    if not @is_wide { @widen() }
    @latest_wide = max(@latest_wide, hit.time)
  }

  slot = @tails[ring]
  @slots[slot] = lower_bits_of(hit)
  if @is_wide { @upper_bits[slot] = upper_bits_of(hit) }
  @tails[ring] = slot + 1
}

fn Rings.lose(edit self, ring: Int, hit: Hit) {
  @losses[ring].add(hit, @released[ring] + @capacity)
  @has_blind_spans = true
}

// The rings stay wide until all that they hold now has been released, so this is done at most once
// for each hit.
fn Rings.widen(edit self) {
  if @upper_bits.is_empty() { @upper_bits = List.filled(@slots.size, u64(0)) }
  for ring in 0..@count() {
    for index in 0..@size(ring) {
      slot = @slot_of(ring, index)
      hit = @hit_in(ring, slot)
      @upper_bits[slot] = upper_bits_of(hit)
      @latest_wide = max(@latest_wide, hit.time)
    }
  }

  @is_wide = true
}

// Frees the hits from before `horizon`, and returns the blind spans that ended before it.
pub fn Rings.release(edit self, horizon: Int) -> List<BlindSpan> {
  // Just the hits from before the horizon go, and the rest are as they were.
  tested claim if (old self).is_sound() {
    @is_sound() and every ring in 0..@count() {
      @hits_in(ring) == (old self).hits_in(ring).filter(hit => hit.time >= horizon)
        and @tally(ring) == (old self).tally(ring)
    }
  }

  for ring in 0..@count() {
    count = @first_from(ring, horizon, 0)
    @earlier_peaks[ring] = max(@earlier_peaks[ring], @size(ring))
    @heads[ring] += count
    @released[ring] += count
  }

  @horizon = max(@horizon, horizon)
  if horizon > @latest_wide { @is_wide = false }

  var ended = List<BlindSpan>()
  if @has_blind_spans {
    for edit losses in @losses { losses.release(horizon, edit ended) }
    @has_blind_spans = @losses.any(losses => losses.has_blind_spans())
  }

  ended
}

// Adds a ring's hits in a window to `found`, oldest first, leaving out the ring's first `skip`
// hits. Returns how many a later window can skip.
pub inline fn Rings.gather(self, ring: Int, window: Span, skip: Int, edit found: List<Hit>) -> Int {
  tested claim if @is_sound() and 0 <= ring < @count() and 0 <= skip <= @size(ring) {
    found == old found + @hits_in(ring)[skip..].filter(hit => window.has(hit.time))
  }

  var index = @first_from(ring, window.first, skip)
  while index < @size(ring) and @time_at(ring, index) <= window.last {
    found.push(@hit_in(ring, @slot_of(ring, index)))
    index += 1
  }

  index
}

pub fn Rings.was_blind_in(self, ring: Int, window: Span) -> Bool {
  @has_blind_spans and @losses[ring].was_blind_in(window)
}

pub fn Rings.tally(self, ring: Int) -> Tally {
  Tally {
    stored: @released[ring] + @size(ring),
    lost: @losses[ring].lost,
    blind_ns: @losses[ring].blind_ns,
    peak: max(@earlier_peaks[ring], @size(ring)),
  }
}

fn Rings.size(self, ring: Int) -> Int { @tails[ring] - @heads[ring] }

// Returns the slot of the hit that has `index` older ones in its ring.
inline fn Rings.slot_of(self, ring: Int, index: Int) -> Int {
  slot = @heads[ring] + index
  if slot < ring * @capacity { slot + @capacity } else { slot }
}

inline fn lower_bits_of(hit: Hit) -> u32 {
  (u32.wrap(hit.time) <<% charge_bits) | (hit.charge % charge_limit)
}

inline fn upper_bits_of(hit: Hit) -> u64 {
  (u64(hit.time >> time_bits) << time_bits) | u64(hit.charge >> charge_bits)
}

inline fn Rings.time_in(self, slot: Int) -> Int {
  low = Int(@slots[slot] >> charge_bits)
  if @is_wide {
    return Int(@upper_bits[slot] >> time_bits << time_bits) | low
  }

  @horizon + ((low - @horizon) & (time_limit - 1))
}

inline fn Rings.time_at(self, ring: Int, index: Int) -> Int { @time_in(@slot_of(ring, index)) }

inline fn Rings.hit_in(self, ring: Int, slot: Int) -> Hit {
  high = if @is_wide { u32.wrap(@upper_bits[slot]) <<% charge_bits } else { 0 }
  Hit {
    time: @time_in(slot),
    sensor: @first + u32(ring),
    charge: high | (@slots[slot] % charge_limit),
  }
}

// Returns the index of a ring's first hit after the first `skip` that isn't before `time`. It's
// usually near, so the search takes doubling strides before it halves.
inline fn Rings.first_from(self, ring: Int, time: Int, skip: Int) -> Int {
  size = @size(ring)
  var low = skip, high = skip, stride = 1
  while high < size and @time_at(ring, high) < time {
    low = high + 1
    high = min(high + stride, size)
    stride *= 2
  }

  while low < high {
    middle = (low + high) / 2
    if @time_at(ring, middle) < time { low = middle + 1 } else { high = middle }
  }

  low
}

// The claims above are written in these terms.

// A ring's hits, oldest first.
spec fn Rings.hits_in(self, ring: Int) -> List<Hit> {
  List.filled_by(@size(ring), index => @hit_in(ring, @slot_of(ring, index)))
}

// What holds as long as each sensor's hits are pushed in time order.
spec fn Rings.is_sound(self) -> Bool {
  count = @count()
  @capacity >= 1
    and @slots.size == count * @capacity
    and [@heads.size, @released.size, @earlier_peaks.size, @losses.size] == [count; 4]
    and (@upper_bits.size == @slots.size or (@upper_bits.is_empty() and not @is_wide))
    and every ring in 0..count {
      0 <= @tails[ring] - ring * @capacity <= @capacity
        and 0 <= @size(ring) <= @capacity
        and @hits_in(ring).is_sorted_by(hit => hit.time)
    }
}

spec fn Rings.can_take(self, hit: Hit) -> Bool {
  ring = Int(hit.sensor) - Int(@first)
  @is_sound()
    and 0 <= ring < @count()
    and @losses[ring].is_in_order(hit.time)
    and @hits_in(ring).all(held => held.time <= hit.time)
}
