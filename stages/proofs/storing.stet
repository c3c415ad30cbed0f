// Lemmas for storing hits in the rings.

part of rings

proof fn rings_are_apart(count: Int, capacity: Int) {
  require capacity >= 0
  claim every ring in 0..count {
    0 <= ring * capacity and ring * capacity + capacity <= count * capacity
  }

  claim every later in 0..count {
    every earlier in 0..later { earlier * capacity + capacity <= later * capacity }
  }
}

proof fn adds_twice(
  held: [List<Hit>],
  middle: [List<Hit>],
  before: [List<Hit>],
  first: Int,
  hits: [Hit],
  more: [Hit],
) {
  require has_added(middle, before, first, hits), has_added(held, middle, first, more)
  claim has_added(held, before, first, hits + more)
}

proof fn writes_one_more(
  slots: [u32],
  tails: [Int],
  old_slots: [u32],
  old_tails: [Int],
  stops: [Int],
  first: Int,
  hits: [Hit],
  index: Int,
) {
  require 0 <= index < hits.size

  ring = hits[index].sensor - first

  require has_written(slots, tails, old_slots, old_tails, stops, first, hits[..index])
  require 0 <= ring < tails.size, 0 <= tails[ring] < min(stops[ring], slots.size)
  require every later, tail in old_tails {
    every earlier in 0..later { stops[earlier] <= tail }
  }

  claim has_written(
    slots.with_item_at(tails[ring], lower_bits_of(hits[index])),
    tails.with_item_at(ring, tails[ring] + 1),
    old_slots,
    old_tails,
    stops,
    first,
    hits[..index + 1],
  )

  prove every other in 0..tails.size {
    own = on_sensor(hits[..index], first + other)
    on_sensor(hits[..index + 1], first + other)
      == if other == ring { own + [hits[index]] } else { own }
  }
}

// Writing hits in the free slots after the tails adds them to the rings, and harms no other.
proof fn stays_laid_out(rings: Rings, before: Rings, hits: [Hit]) {
  require before.is_laid_out(), not before.is_wide
  require identical(rings, Rings {
    ..before,
    slots: rings.slots,
    tails: rings.tails,
    held: proof_only(rings.held),
  })

  require has_written(
    rings.slots, rings.tails, before.slots, before.tails, before.stops, before.share.first, hits,
  )
  require has_added(rings.held, before.held, before.share.first, hits)
  claim rings.is_laid_out()

  rings_are_apart(before.held.size, before.capacity)
  prove rings.has_shape()
  prove every ring, old_hits in before.held {
    every index, hit in old_hits {
      rings.slots.get(before.place_of(ring, index)) == lower_bits_of(hit)
    }
  }
}

proof fn added_is_taken(rings: Rings, before: Rings, hits: [Hit], since: Int) {
  require rings.has_shape(), identical(rings.losses, before.losses)
  require has_added(rings.held, before.held, rings.share.first, hits)
  claim rings.has_taken(before, hits, since)

  unfold rings.has_taken(before, hits, since)
}

proof fn pushed_is_taken(rings: Rings, before: Rings, hit: Hit, since: Int) {
  require rings.has_shape(), rings.has_pushed(before, hit), since <= hit.time
  claim rings.has_taken(before, [hit], since)

  unfold rings.has_taken(before, [hit], since)
  prove every ring in 0..rings.held.size {
    on_sensor([hit], rings.share.first + ring)
      == if hit.sensor == rings.share.first + ring { [hit] } else { [] }
  }
}

proof fn takes_twice(
  rings: Rings,
  middle: Rings,
  before: Rings,
  hits: [Hit],
  more: [Hit],
  all: [Hit],
  since: Int,
) {
  require middle.has_taken(before, hits, since), rings.has_taken(middle, more, since)
  require rings.has_same_past(middle), all == hits + more
  claim rings.has_taken(before, all, since)

  unfold middle.has_taken(before, hits, since)
  unfold rings.has_taken(middle, more, since)
  unfold rings.has_taken(before, all, since)
  prove every ring in 0..rings.held.size {
    sensor = rings.share.first + ring
    on_sensor(all, sensor) == on_sensor(hits, sensor) + on_sensor(more, sensor)
  }
}

proof fn is_ready_for_next(
  rings: Rings,
  before: Rings,
  hits: [Hit],
  index: Int,
  since: Int,
  until: Int,
) {
  require 0 <= index < hits.size, are_valid(rings.share, hits, since, until), rings.has_shape()
  require before.is_in_order(since), rings.has_taken(before, hits[..index], since)
  claim rings.losses[hits[index].sensor - rings.share.first].latest_loss <= hits[index].time

  unfold rings.has_taken(before, hits[..index], since)
  prove every hit in on_sensor(hits[..index], hits[index].sensor) { hit.time <= hits[index].time }
}

proof fn stays_in_order(rings: Rings, before: Rings, hits: [Hit], since: Int, until: Int) {
  require since <= until, are_valid(rings.share, hits, since, until)
  require before.is_in_order(since), rings.has_taken(before, hits, since)
  claim rings.is_in_order(until)

  unfold rings.has_taken(before, hits, since)
  prove every ring in 0..rings.held.size {
    own = on_sensor(hits, rings.share.first + ring)
    are_in_time_order(own) and every hit in own { since <= hit.time < until }
  }
}
