// Checks and stores a usual batch in one pass. Most of a readout's time is spent here.
//
// This only has to be sure of the hits that it stores. It stops at anything unusual, such as bad
// input, a full ring or a hit that needs wide rings, and leaves the rest to plainer code.

part of rings

// Stores hits from the start of a batch that covers the time `since..until`, and returns how many.
// It adds those with at least `min_charge` to `bright`.
pub fn Rings.store_quickly(
  edit self,
  hits: [Hit],
  since: Int,
  until: Int,
  min_charge: u32,
  edit bright: List<Hit>,
) -> Int {
  if @is_wide or since < @horizon { return 0 }
  limit = @horizon + min(until - @horizon, time_limit)
  dim_limit = min(min_charge, charge_limit)
  @latest.fill(since)
  if hits.size >= 3
      and hits[0].sensor == hits[1].sensor == hits[2].sensor
      and hits[0].sensor <= hits[hits.size / 2].sensor <= hits[hits.size - 1].sensor {
    @store_by_sensor(hits, limit, dim_limit, edit bright)
  } else {
    @store_mixed(hits, limit, dim_limit, edit bright)
  }
}

// Undoes `store_quickly`, given the hits that it stored.
pub fn Rings.take_back(edit self, hits: [Hit]) {
  for hit in hits {
    ring = Int(hit.sensor - @first)
    if @tails[ring] == ring * @capacity { @turn(ring, @capacity) }
    @tails[ring] -= 1
  }
}

fn Rings.store_mixed(
  edit self,
  hits: [Hit],
  limit: Int,
  dim_limit: u32,
  edit bright: List<Hit>,
) -> Int {
  var count = 0
  while count < hits.size {
    count += scatter(
      hits[count..],
      @first,
      limit,
      dim_limit,
      edit @latest,
      edit @tails,
      @stops,
      edit @slots,
      edit bright,
    )
    hit = hits.get(count) else break
    ring = Int(hit.sensor) - Int(@first)
    if not (0 <= ring < @count() and @tails[ring] == @stops[ring] and @make_room(ring)) { break }
  }

  count
}

fn scatter(
  hits: [Hit],
  first: u32,
  limit: Int,
  dim_limit: u32,
  edit latest: [Int],
  edit tails: [Int],
  stops: [Int],
  edit slots: [u32],
  edit bright: List<Hit>,
) -> Int {
  require stops.size == tails.size, latest.size == tails.size

  hint.no_inline()

  for index, hit in hits {
    ring = Int(hit.sensor -% first)
    if ring >= tails.size or hit.time < latest[ring] or hit.time >= limit { return index }
    tail = tails[ring]
    if tail >= stops[ring] { return index }
    if hit.charge >= dim_limit {
      hint.cold_path()
      if hit.charge >= charge_limit { return index }
      bright.push(hit)
    }

    latest[ring] = hit.time
    slots[tail] = (u32.wrap(hit.time) <<% charge_bits) | hit.charge
    tails[ring] = tail + 1
  }

  hits.size
}

fn Rings.store_by_sensor(
  edit self,
  hits: [Hit],
  limit: Int,
  dim_limit: u32,
  edit bright: List<Hit>,
) -> Int {
  var count = 0
  while hits.get(count) is some(hit) {
    ring = Int(hit.sensor) - Int(@first)
    if not (0 <= ring < @count() and @make_room(ring)) { break }
    tail = @tails[ring]
    most = min(@stops[ring] - tail, hits.size - count)
    bright_before = bright.size
    size = copy_run(
      hits[count..count + most],
      hit.sensor,
      @latest[ring],
      dim_limit,
      edit @slots[tail..tail + most],
      edit bright,
    )
    if size == 0 or hits[count + size - 1].time >= limit {
      bright.truncate(bright_before)
      break
    }

    count += size
    @tails[ring] = tail + size
    @latest[ring] = hits[count - 1].time
  }

  count
}

inline fn copy_run(
  hits: [Hit],
  sensor: u32,
  since: Int,
  dim_limit: u32,
  edit slots: [u32],
  edit bright: List<Hit>,
) -> Int {
  require slots.size == hits.size

  var latest = since
  for index, hit in hits {
    if hit.sensor != sensor or hit.time < latest { return index }
    if hit.charge >= dim_limit {
      hint.cold_path()
      if hit.charge >= charge_limit { return index }
      bright.push(hit)
    }

    latest = hit.time
    slots[index] = (u32.wrap(hit.time) <<% charge_bits) | hit.charge
  }

  hits.size
}
