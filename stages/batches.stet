// Checks and stores a batch. Most of a readout's time is spent here.
//
// A usual batch is in time order or goes sensor by sensor, and a quick loop for each of those
// checks and stores it in one pass. They only have to be sure of the hits that they store. They
// stop at anything unusual, such as bad input, a full ring or a hit that needs wide rings, and
// leave that to the plain `check` and `push`.

part of rings

// After a quick loop has stored fewer hits than this, this many are pushed before the next try.
const patience = 32

// A quick loop stores hits from the time `since..until`, and stops to look at any whose charge is
// `dim_limit` or more, since it's either bright or too large for a slot.
data Bounds { since: Int, until: Int, dim_limit: u32 }

// Stores a batch that covers the time `since..until`, and adds its hits with at least `min_charge`
// to `bright`. A bad batch changes nothing. `meters` is as for `push`.
pub fn Rings.store(
  edit self,
  hits: [Hit],
  since: Int,
  until: Int,
  min_charge: u32,
  edit bright: List<Hit>,
  meters: [Meter] = [],
) fails BadInput {
  proved require @is_sound() and @is_in_order(since)
  claim succeeds == (since <= until and are_valid(@share, hits, since, until))
  claim @is_sound() and @has_same_past(old self)
  claim if succeeds {
    @has_taken(old self, hits, since)
      and @is_in_order(until)
      and bright == old bright + at_least(hits, min_charge)
  } else {
    @held == old @held and identical(@losses, old @losses) and bright == old bright
  }

  bounds = Bounds { since, until, dim_limit: min(min_charge, charge_limit) }
  times_fit = since >= @horizon
    and (until - @horizon <= time_limit or hits.all(hit => hit.time - @horizon < time_limit))
  bright_count = bright.size
  var count = if times_fit { @store_quickly(hits, bounds, edit bright) } else { 0 }
  if count < hits.size or since > until {
    reader.check(@share, hits, since, until) catch problem {
      @take_back(hits[..count], proof_only(old @held))
      bright.truncate(bright_count)
      fail problem
    }
  }

  var stored = count
  while count < hits.size {
    // Whichever way each hit went in, the rings are as if all of those so far had been pushed.
    invariant 0 <= count <= hits.size and @is_sound() and @has_taken(old self, hits[..count], since)
    invariant bright == old bright + at_least(hits[..count], min_charge)

    end = min(count + if stored < patience { patience } else { 1 }, hits.size)
    for index in count..end {
      invariant bright == old bright + at_least(hits[..index], min_charge)

      spec unpushed = self
      proof is_ready_for_next(self, old self, hits, index, since, until)
      hit = hits[index]
      @push(hit, meters)
      if hit.charge >= min_charge { bright.push(hit) }
      proof pushed_is_taken(self, unpushed, hit, since)
      proof takes_twice(self, unpushed, old self, hits[..index], [hit], hits[..index + 1], since)
    }

    spec pushed = self
    stored = if times_fit { @store_quickly(hits[end..], bounds, edit bright) } else { 0 }
    count = end + stored
    spec quick = hits[end..][..stored]
    prove at_least(quick, bounds.dim_limit) == at_least(quick, min_charge)
    proof takes_twice(self, pushed, old self, hits[..end], quick, hits[..count], since)
  }

  proof stays_in_order(self, old self, hits, since, until)
}

// Stores hits from the start of a list, and returns how many.
fn Rings.store_quickly(edit self, hits: [Hit], bounds: Bounds, edit bright: List<Hit>) -> Int {
  proved require @is_sound() and bounds.dim_limit <= charge_limit and every hit in hits {
    if bounds.since <= hit.time < bounds.until { 0 <= hit.time - @horizon < time_limit }
  }

  claim 0 <= result <= hits.size and bounds.admit(@share, hits[..result])
  claim @is_sound() and has_added(@held, old @held, @share.first, hits[..result])
  claim bright == old bright + at_least(hits[..result], bounds.dim_limit)

  if @is_wide or hits.is_empty() { return 0 }
  [first, second, .., last] = hits else return @store_in_time_order(hits, bounds, edit bright)
  if first.sensor < hits[hits.size / 2].sensor < last.sensor and first.sensor == second.sensor {
    @store_by_sensor(hits, bounds, edit bright)
  } else {
    @store_in_time_order(hits, bounds, edit bright)
  }
}

// Undoes a quick loop, given the hits that it stored and what the rings held before.
fn Rings.take_back(edit self, hits: [Hit], before: ProofOnly<List<List<Hit>>>) {
  proved require @is_laid_out() and has_added(@held, before, @share.first, hits)
  claim @is_laid_out() and @held == before

  for index, hit in hits {
    invariant @is_laid_out() and every ring, left in @held {
      all = (old @held)[ring]
      left.size == before[ring].size + on_sensor(hits[index..], @share.first + ring).size
        and left.is_prefix_of(all)
    }

    ring = @ring_of(hit)

    if @tails[ring] == ring * @capacity { @turn(ring, @capacity) }
    @drop_newest(ring)
  }
}

inline fn Rings.drop_newest(edit self, ring: Int) {
  spec hits = (old @held)[ring]

  proved require @is_laid_out() and 0 <= ring < @held.size
  proved require not hits.is_empty() and @tails[ring] > ring * @capacity
  claim @is_laid_out() and @held == (old @held).with_item_at(ring, hits[..hits.size - 1])

  @tails[ring] -= 1
  @held = proof_only(@held.with_item_at(ring, hits[..hits.size - 1]))
}

fn Rings.store_in_time_order(
  edit self,
  hits: [Hit],
  bounds: Bounds,
  edit bright: List<Hit>,
) -> Int {
  proved require @is_laid_out() and not @is_wide and bounds.dim_limit <= charge_limit
  claim 0 <= result <= hits.size and bounds.admit(@share, hits[..result])
  claim @is_laid_out() and has_added(@held, old @held, @share.first, hits[..result])
  claim bright == old bright + at_least(hits[..result], bounds.dim_limit)

  bright_count = bright.size
  var count = 0, latest = bounds.since
  loop {
    invariant 0 <= count <= hits.size and are_usual(hits[..count], bounds.since)
    invariant every hit in hits[..count] { @share.first <= hit.sensor < @share.end }
    invariant latest == if count == 0 { bounds.since } else { hits[count - 1].time }
    invariant @is_laid_out() and has_added(@held, old @held, @share.first, hits[..count])
    invariant bright == old bright + at_least(hits[..count], bounds.dim_limit)

    size = @store_scattered(hits[count..], latest, bounds.dim_limit, edit bright)
    count += size
    if size > 0 { latest = hits[count - 1].time }

    // It usually stops because a ring has to wrap around.
    ring = @ring_of(hits.get(count) else break)
    if not (0 <= ring < @count() and @tails[ring] == @stops[ring] and @make_room(ring)) { break }
  }

  if latest < bounds.until { return count }
  @take_back(hits[..count], proof_only(old @held))
  bright.truncate(bright_count)
  0
}

inline fn Rings.store_scattered(
  edit self,
  hits: [Hit],
  since: Int,
  dim_limit: u32,
  edit bright: List<Hit>,
) -> Int {
  proved require @is_laid_out() and not @is_wide and dim_limit <= charge_limit
  claim 0 <= result <= hits.size and are_usual(hits[..result], since)
  claim every hit in hits[..result] { @share.first <= hit.sensor < @share.end }
  claim @is_laid_out() and has_added(@held, old @held, @share.first, hits[..result])
  claim bright == old bright + at_least(hits[..result], dim_limit)

  proof rings_are_apart(@held.size, @capacity)
  size =
    scatter(hits, @share.first, since, dim_limit, edit @tails, @stops, edit @slots, edit bright)
  @held = proof_only(with_added(@held, @share.first, hits[..size]))
  size
}

// Stores hits from the start of a list for as long as they are in time order, and returns how many.
fn scatter(
  hits: [Hit],
  first: SensorId,
  since: Int,
  dim_limit: u32,
  edit tails: [Int],
  stops: [Int],
  edit slots: [u32],
  edit bright: List<Hit>,
) -> Int {
  require stops.size == tails.size
  proved require dim_limit <= charge_limit and first + tails.size < 1 << 32
  proved require every ring, tail in tails {
    0 <= tail <= stops[ring] <= slots.size and every earlier in 0..ring { stops[earlier] <= tail }
  }

  claim 0 <= result <= hits.size and are_usual(hits[..result], since)
  claim every hit in hits[..result] { first <= hit.sensor < first + tails.size }
  claim has_written(slots, tails, old slots, old tails, stops, first, hits[..result])
  claim bright == old bright + at_least(hits[..result], dim_limit)

  var latest = since
  for index, hit in hits {
    invariant latest == if index == 0 { since } else { hits[index - 1].time }

    ring = Int(hit.sensor -% first)  // A sensor before the first wraps to a large number.
    if ring >= tails.size or hit.time < latest { return index }
    tail = tails[ring]
    if tail >= stops[ring] { return index }
    charge = hit.charge
    latest = hit.time
    if charge >= dim_limit {
      if charge >= charge_limit { return index }
      bright.push(hits[index])
    }

    slots[tail] = pack(hit.time, charge)
    tails[ring] = tail + 1
  }

  hits.size
}

fn Rings.store_by_sensor(edit self, hits: [Hit], bounds: Bounds, edit bright: List<Hit>) -> Int {
  proved require @is_laid_out() and not @is_wide and bounds.dim_limit <= charge_limit
  claim 0 <= result <= hits.size and bounds.admit(@share, hits[..result])
  claim @is_laid_out() and has_added(@held, old @held, @share.first, hits[..result])
  claim bright == old bright + at_least(hits[..result], bounds.dim_limit)

  var count = 0, earlier_ring = 0, latest = bounds.since
  while hits.get(count) is some(hit) {
    invariant earlier_ring >= 0 and latest >= bounds.since and every done in hits[..count] {
      done.sensor < @share.first + earlier_ring
        or (done.sensor == @share.first + earlier_ring and done.time <= latest)
    }

    ring = @ring_of(hit)
    if not (earlier_ring <= ring < @count() and @make_room(ring)) { break }
    if ring > earlier_ring { latest = bounds.since }
    size = @store_run(ring, hits[count..], Bounds { ..bounds, since: latest }, edit bright)
    if size == 0 { break }

    count += size
    (earlier_ring, latest) = (ring, hits[count - 1].time)
  }

  count
}

// Stores the hits for one ring that a list starts with, and returns how many.
inline fn Rings.store_run(
  edit self,
  ring: Int,
  hits: [Hit],
  bounds: Bounds,
  edit bright: List<Hit>,
) -> Int {
  proved require @is_laid_out() and not @is_wide and bounds.dim_limit <= charge_limit
  proved require 0 <= ring < @held.size and hits.size > 0 and hits[0].sensor == @share.first + ring
  claim 0 <= result <= hits.size and are_usual(hits[..result], bounds.since)
  claim every hit in hits[..result] {
    hit.sensor == @share.first + ring and hit.time < bounds.until
  }

  claim @is_laid_out() and has_added(@held, old @held, @share.first, hits[..result])
  claim bright == old bright + at_least(hits[..result], bounds.dim_limit)

  proof rings_are_apart(@held.size, @capacity)
  tail = @tails[ring]
  most = min(@stops[ring] - tail, hits.size)
  bright_count = bright.size
  var size = copy_run(
    hits[..most],
    hits[0].sensor,
    bounds.since,
    bounds.dim_limit,
    edit @slots[tail..tail + most],
    edit bright,
  )
  prove hits[..most][..size] == hits[..size]
  if size == 0 or hits[size - 1].time >= bounds.until {
    bright.truncate(bright_count)
    size = 0
  }

  @tails[ring] = tail + size
  @held = proof_only(with_added(@held, @share.first, hits[..size]))
  prove every other in 0..@held.size {
    on_sensor(hits[..size], @share.first + other) == if other == ring { hits[..size] } else { [] }
  }

  proof stays_laid_out(self, old self, hits[..size])
  size
}

// Copies one sensor's hits from the start of a list, and returns how many.
inline fn copy_run(
  hits: [Hit],
  sensor: SensorId,
  since: Int,
  dim_limit: u32,
  edit slots: [u32],
  edit bright: List<Hit>,
) -> Int {
  require slots.size == hits.size
  proved require dim_limit <= charge_limit
  claim 0 <= result <= hits.size and are_usual(hits[..result], since)
  claim every k in 0..result {
    hits[k].sensor == sensor and slots[k] == lower_bits_of(hits[k])
  }

  claim bright == old bright + at_least(hits[..result], dim_limit)

  var latest = since
  for index, hit in hits {
    invariant latest == if index == 0 { since } else { hits[index - 1].time }

    if hit.sensor != sensor or hit.time < latest { return index }
    charge = hit.charge
    latest = hit.time
    if charge >= dim_limit {
      if charge >= charge_limit { return index }
      bright.push(hits[index])
    }

    slots[index] = pack(hit.time, charge)
  }

  hits.size
}

// The quick loops' claims are written in these terms.

// The hits are valid, and their charges fit in a slot.
spec fn Bounds.admit(self, share: Share, hits: [Hit]) -> Bool {
  are_valid(share, hits, @since, @until) and every hit in hits { hit.charge < charge_limit }
}

spec fn are_usual(hits: [Hit], since: Int) -> Bool {
  are_in_time_order(hits) and every hit in hits { hit.time >= since and hit.charge < charge_limit }
}

// Each ring has all of its sensor's hits after those that it had.
spec fn has_added(held: [List<Hit>], before: [List<Hit>], first: Int, hits: [Hit]) -> Bool {
  held.size == before.size
    and every ring in 0..held.size { held[ring] == before[ring] + on_sensor(hits, first + ring) }
}

spec fn with_added(before: [List<Hit>], first: Int, hits: [Hit]) -> List<List<Hit>> {
  opaque

  claim has_added(result, before, first, hits)

  range_list(0, before.size).map(ring => before[ring] + on_sensor(hits, first + ring))
}

// Each sensor's hits are packed from its old tail to its new one, and only free slots have changed.
spec fn has_written(
  slots: [u32],
  tails: [Int],
  old_slots: [u32],
  old_tails: [Int],
  stops: [Int],
  first: Int,
  hits: [Hit],
) -> Bool {
  slots.size == old_slots.size
    and tails.size == old_tails.size == stops.size
    and (every ring, start in old_tails {
      own = on_sensor(hits, first + ring)
      tails[ring] == start + own.size
        and tails[ring] <= stops[ring]
        and every k, hit in own { slots.get(start + k) == lower_bits_of(hit) }
    })
    and every slot in 0..slots.size {
      slots[slot] == old_slots[slot] or any ring, start in old_tails { start <= slot < stops[ring] }
    }
}
