// Checks and stores a batch. Most of a readout's time is spent here.
//
// A usual batch is in time order or goes sensor by sensor, and a quick loop for each of those
// checks and stores it in one pass. They only have to be sure of the hits that they store. They
// stop at anything unusual, such as bad input, a full ring or a hit that needs wide rings, and
// leave that to the plain `check` and `push`.

part of rings

// After a quick loop has stored fewer hits than this, this many are pushed before the next try.
const patience = 32

// A quick loop stores hits from the time `since..until`, and stops to look at any whose charge is
// `dim_limit` or more, since it's either bright or too large for a slot.
data Bounds { since: Int, until: Int, dim_limit: u32 }

// Stores a batch that covers the time `since..until`, and adds its hits with at least `min_charge`
// to `bright`. A bad batch changes nothing.
pub fn Rings.store(
  edit self,
  hits: [Hit],
  since: Int,
  until: Int,
  min_charge: u32,
  edit bright: List<Hit>,
) fails BadInput {
  bounds = Bounds { since, until, dim_limit: min(min_charge, charge_limit) }
  times_fit = since >= @horizon
    and (until - @horizon <= time_limit or hits.all(hit => hit.time - @horizon < time_limit))
  bright_count = bright.size
  var count = if times_fit { @store_quickly(hits, bounds, edit bright) } else { 0 }
  if count == hits.size and since <= until { return }

  reader.check(@share, hits, since, until) catch problem {
    @take_back(hits[..count])
    bright.truncate(bright_count)
    fail problem
  }

  var stored = count
  while count < hits.size {
    end = min(count + if stored < patience { patience } else { 1 }, hits.size)
    for hit in hits[count..end] {
      @push(hit)
      if hit.charge >= min_charge { bright.push(hit) }
    }

    stored = if times_fit { @store_quickly(hits[end..], bounds, edit bright) } else { 0 }
    count = end + stored
  }
}

// Stores hits from the start of a list, and returns how many.
fn Rings.store_quickly(edit self, hits: [Hit], bounds: Bounds, edit bright: List<Hit>) -> Int {
  if @is_wide or hits.is_empty() { return 0 }
  [first, second, .., last] = hits else return @store_in_time_order(hits, bounds, edit bright)
  if first.sensor < hits[hits.size / 2].sensor < last.sensor and first.sensor == second.sensor {
    @store_by_sensor(hits, bounds, edit bright)
  } else {
    @store_in_time_order(hits, bounds, edit bright)
  }
}

// Undoes a quick loop, given the hits that it stored.
fn Rings.take_back(edit self, hits: [Hit]) {
  for hit in hits {
    ring = @ring_of(hit)
    if @tails[ring] == ring * @capacity { @turn(ring, @capacity) }
    @tails[ring] -= 1
  }
}

fn Rings.store_in_time_order(
  edit self,
  hits: [Hit],
  bounds: Bounds,
  edit bright: List<Hit>,
) -> Int {
  bright_count = bright.size
  var count = 0, latest = bounds.since
  loop {
    size = scatter(
      hits[count..],
      @share.first,
      latest,
      bounds.dim_limit,
      edit @tails,
      @stops,
      edit @slots,
      edit bright,
    )
    count += size
    if size > 0 { latest = hits[count - 1].time }

    // It usually stops because a ring has to wrap around.
    ring = @ring_of(hits.get(count) else break)
    if not (0 <= ring < @count() and @tails[ring] == @stops[ring] and @make_room(ring)) { break }
  }

  if latest < bounds.until { return count }
  @take_back(hits[..count])
  bright.truncate(bright_count)
  0
}

// Stores hits from the start of a list for as long as they are in time order, and returns how many.
fn scatter(
  hits: [Hit],
  first: SensorId,
  since: Int,
  dim_limit: u32,
  edit tails: [Int],
  stops: [Int],
  edit slots: [u32],
  edit bright: List<Hit>,
) -> Int {
  require stops.size == tails.size

  var latest = since
  for index, hit in hits {
    ring = Int(hit.sensor -% first)  // A sensor before the first wraps to a large number.
    if ring >= tails.size or hit.time < latest { return index }
    tail = tails[ring]
    if tail >= stops[ring] { return index }
    charge = hit.charge
    latest = hit.time
    if charge >= dim_limit {
      if charge >= charge_limit { return index }
      bright.push(hits[index])
    }

    slots[tail] = pack(hit.time, charge)
    tails[ring] = tail + 1
  }

  hits.size
}

fn Rings.store_by_sensor(edit self, hits: [Hit], bounds: Bounds, edit bright: List<Hit>) -> Int {
  var count = 0, earlier_ring = 0, latest = bounds.since
  while hits.get(count) is some(hit) {
    ring = @ring_of(hit)
    if not (earlier_ring <= ring < @count() and @make_room(ring)) { break }
    if ring > earlier_ring { latest = bounds.since }
    tail = @tails[ring]
    most = min(@stops[ring] - tail, hits.size - count)
    bright_count = bright.size
    size = copy_run(
      hits[count..count + most],
      hit.sensor,
      latest,
      bounds.dim_limit,
      edit @slots[tail..tail + most],
      edit bright,
    )
    if size == 0 or hits[count + size - 1].time >= bounds.until {
      bright.truncate(bright_count)
      break
    }

    count += size
    @tails[ring] = tail + size
    (earlier_ring, latest) = (ring, hits[count - 1].time)
  }

  count
}

// Stores one sensor's hits from the start of a list, and returns how many.
inline fn copy_run(
  hits: [Hit],
  sensor: SensorId,
  since: Int,
  dim_limit: u32,
  edit slots: [u32],
  edit bright: List<Hit>,
) -> Int {
  require slots.size == hits.size

  var latest = since
  for index, hit in hits {
    if hit.sensor != sensor or hit.time < latest { return index }
    charge = hit.charge
    latest = hit.time
    if charge >= dim_limit {
      if charge >= charge_limit { return index }
      bright.push(hits[index])
    }

    slots[index] = pack(hit.time, charge)
  }

  hits.size
}
