// The terms that the rings' claims are written in.

part of rings

// What holds between any two calls.
pub spec fn Rings.is_sound(self) -> Bool {
  @is_laid_out() and @is_wide_enough() and @knows_its_losses()
}

// Each ring's slots have the bits of its hits, in order from its head.
spec fn Rings.is_laid_out(self) -> Bool {
  @has_shape() and every ring, hits in @held {
    (every index, hit in hits {
      hit.sensor == @share.first + ring and @slots.get(@place_of(ring, index)) == lower_bits_of(hit)
    }) and (not @is_wide or @has_upper_bits(ring, hits.size))
  }
}

spec fn Rings.has_upper_bits(self, ring: Int, count: Int) -> Bool {
  every index in 0..count {
    @upper_bits.get(@place_of(ring, index)) == upper_bits_of(@held[ring][index])
  }
}

spec fn Rings.has_shape(self) -> Bool {
  count = @held.size
  @capacity >= 1
    and count == @share.end - @share.first
    and count == @tails.size == @heads.size == @stops.size
    and count == @released.size == @earlier_peaks.size == @losses.size
    and @slots.size == count * @capacity + block_size
    and (@upper_bits.size == @slots.size or (@upper_bits.is_empty() and not @is_wide))
    and every ring in 0..count {
      0 <= @tails[ring] - ring * @capacity <= @capacity
        and @tails[ring] - @heads[ring] == @held[ring].size
        and @held[ring].size <= @capacity
        and @stops[ring] == min(@heads[ring], ring * @capacity) + @capacity
    }
}

spec fn Rings.place_of(self, ring: Int, index: Int) -> Int {
  slot = @heads[ring] + index
  if slot < ring * @capacity { slot + @capacity } else { slot }
}

// The bits that are kept are enough to tell each hit's time and charge.
spec fn Rings.is_wide_enough(self) -> Bool {
  every hits in @held {
    every hit in hits {
      fits(hit, @horizon) or (@is_wide and hit.time <= @latest_wide)
    }
  }
}

// `has_blind_spans` is right, each span names its own sensor, and none was handed over too soon.
spec fn Rings.knows_its_losses(self) -> Bool {
  @has_blind_spans == (any losses in @losses { not losses.blind.is_empty() })
    and every ring, losses in @losses {
      losses.is_about(@share.first + ring)
        and every run in losses.ended { run.span.last < @horizon }
    }
}

// Nothing has been released since `before`.
pub spec fn Rings.has_same_past(self, before: Rings) -> Bool {
  @share == before.share
    and @capacity == before.capacity
    and @horizon == before.horizon
    and @released == before.released
    and @earlier_peaks == before.earlier_peaks
}

// Each ring's hits are in time order, and nothing was stored or lost after `now`.
pub spec fn Rings.is_in_order(self, now: Int) -> Bool {
  @is_sorted()
    and (every hits in @held {
      every hit in hits { hit.time <= now }
    })
    and every losses in @losses { losses.latest_loss <= now }
}

pub spec fn Rings.is_sorted(self) -> Bool {
  every hits in @held { are_in_time_order(hits) }
}

// Each ring has stored its sensor's hits until it was full, and has lost all of the rest.
pub spec fn Rings.has_taken(self, before: Rings, hits: [Hit], since: Int) -> Bool {
  opaque

  @held.size == before.held.size == @losses.size == before.losses.size
    and every ring, losses in @losses {
      earlier = before.losses[ring]
      own = on_sensor(hits, @share.first + ring)
      kept = min(own.size, max(@capacity - before.held[ring].size, 0))
      @held[ring] == before.held[ring] + own[..kept]
        and losses.missed == earlier.missed + own[kept..]
        and losses.latest_loss
          == (if kept < own.size { own[own.size - 1].time } else { earlier.latest_loss })
        and losses.keeps_marks(earlier, since)
    }
}

spec fn Rings.has_pushed(self, before: Rings, hit: Hit) -> Bool {
  ring = hit.sensor - @share.first
  0 <= ring < min(before.held.size, before.losses.size)
    and if before.held[ring].size < @capacity {
      @held == before.held.with_item_at(ring, before.held[ring] + [hit])
        and identical(@losses, before.losses)
    } else {
      @held == before.held and has_lost(@losses, before.losses, ring, hit)
    }
}

// The first `count` rings have freed their hits from before `horizon`, and no total has changed.
spec fn Rings.has_freed(self, before: Rings, horizon: Int, count: Int) -> Bool {
  every ring, hits in before.held {
    @held[ring] == (if ring < count { hits[count_earlier(hits, horizon)..] } else { hits })
      and @released[ring] + @held[ring].size == before.released[ring] + hits.size
      and @peak_of(ring) == before.peak_of(ring)
  }
}

spec fn Rings.peak_of(self, ring: Int) -> Int { max(@earlier_peaks[ring], @held[ring].size) }

// How many hits at the start of a list are from before `time`.
spec fn count_earlier(hits: [Hit], time: Int) -> Int {
  opaque

  claim 0 <= result <= hits.size and every index in 0..result { hits[index].time < time }
  claim result == hits.size or hits[result].time >= time

  hits.find_where(hit => hit.time >= time) else hits.size
}

// One ring has lost one more hit.
spec fn has_lost(after: [Losses], before: [Losses], ring: Int, hit: Hit) -> Bool {
  after.size == before.size
    and (every other in 0..after.size { other == ring or identical(after[other], before[other]) })
    and after[ring].missed == before[ring].missed + [hit]
    and after[ring].latest_loss == hit.time
    and after[ring].is_blind_at(hit.time)
    and after[ring].keeps_marks(before[ring], hit.time)
}

// How many hits just like this one are in its ring, and how many have been lost.
pub spec fn Rings.held_count(self, hit: Hit) -> Int {
  if @held.get(hit.sensor - @share.first) is some(hits) { hits.count_of(hit) } else { 0 }
}

pub spec fn Rings.lost_count(self, hit: Hit) -> Int {
  if @losses.get(hit.sensor - @share.first) is some(losses) {
    losses.missed.count_of(hit)
  } else {
    0
  }
}

pub spec fn Rings.stored_count(self, ring: Int) -> Int { @released[ring] + @held[ring].size }

pub spec fn Rings.all_held(self) -> List<Hit> { @held.flat_map(hits => hits) }

pub spec fn Rings.is_blind_in(self, sensor: SensorId, window: Span) -> Bool {
  @losses.get(sensor - @share.first) is some(losses) and touches(losses.blind, window)
}

// These are just the sensors that have a blind span in the window.
pub spec fn Rings.are_blind_in(self, sensors: [SensorId], window: Span) -> Bool {
  every sensor: SensorId { sensors.has(sensor) == @is_blind_in(sensor, window) }
}

// The hits whose bits are set in a mask.
spec fn picked(block: [Hit], mask: u64) -> List<Hit> {
  claim mask != 0 or result.is_empty()

  last = block.last() else return []
  picked(block[..block.size - 1], mask) + if has_bit(mask, block.size - 1) { [last] } else { [] }
}

spec fn Pick.hits(self) -> List<Hit> { picked(@block, @chosen) }

spec fn all_picked(picks: [Pick]) -> List<Hit> { picks.flat_map(pick => pick.hits()) }

spec fn Rings.has_hit(self, ring: Int, slot: Int, hit: Hit) -> Bool {
  hit.sensor == @share.first + ring
    and @slots.get(slot) == lower_bits_of(hit)
    and if @is_wide { @upper_bits.get(slot) == upper_bits_of(hit) } else { fits(hit, @horizon) }
}

spec fn Rings.has_block(self, pick: Pick) -> Bool {
  (every k, hit in pick.block { @has_hit(pick.ring, pick.slot + k, hit) })
    and every k in pick.block.size..64 { not has_bit(pick.chosen, k) }
}

spec fn Rings.can_copy(self, picks: [Pick], total: Int) -> Bool {
  total == all_picked(picks).size and every pick in picks { pick.chosen != 0 and @has_block(pick) }
}
