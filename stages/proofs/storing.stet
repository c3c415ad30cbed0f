// Lemmas for storing hits in the rings.

part of rings

proof fn rings_are_apart(count: Int, capacity: Int) {
  require capacity >= 0
  claim every ring in 0..count {
    0 <= ring * capacity and ring * capacity + capacity <= count * capacity
  }

  claim every later in 0..count {
    every earlier in 0..later { earlier * capacity + capacity <= later * capacity }
  }
}

// Writing hits in the free slots after the tails adds them to the rings, and harms no other.
proof fn stays_laid_out(rings: Rings, before: Rings, hits: [Hit]) {
  require before.is_laid_out(), not before.is_wide
  require identical(rings, Rings {
    ..before,
    slots: rings.slots,
    tails: rings.tails,
    held: proof_only(rings.held),
  })

  require has_written(
    rings.slots, rings.tails, before.slots, before.tails, before.stops, before.share.first, hits,
  )
  require has_added(rings.held, before.held, before.share.first, hits)
  claim rings.is_laid_out()
}

proof fn pushed_is_taken(rings: Rings, before: Rings, hit: Hit, since: Int) {
  require rings.has_shape(), rings.has_pushed(before, hit), since <= hit.time
  claim rings.has_taken(before, [hit], since)
}

proof fn takes_twice(
  rings: Rings,
  middle: Rings,
  before: Rings,
  hits: [Hit],
  more: [Hit],
  all: [Hit],
  since: Int,
) {
  require middle.has_taken(before, hits, since), rings.has_taken(middle, more, since)
  require rings.has_same_past(middle), all == hits + more
  claim rings.has_taken(before, all, since)
}

proof fn is_ready_for_next(
  rings: Rings,
  before: Rings,
  hits: [Hit],
  index: Int,
  since: Int,
  until: Int,
) {
  require 0 <= index < hits.size, are_valid(rings.share, hits, since, until), rings.has_shape()
  require before.is_in_order(since), rings.has_taken(before, hits[..index], since)
  claim rings.losses[hits[index].sensor - rings.share.first].latest_loss <= hits[index].time
}

proof fn stays_in_order(rings: Rings, before: Rings, hits: [Hit], since: Int, until: Int) {
  require since <= until, are_valid(rings.share, hits, since, until)
  require before.is_in_order(since), rings.has_taken(before, hits, since)
  claim rings.is_in_order(until)
}
