// Lemmas for storing hits in the rings.

part of rings

proof fn rings_are_apart(count: Int, capacity: Int) {
  require capacity >= 0
  claim every ring in 0..count {
    0 <= ring * capacity and ring * capacity + capacity <= count * capacity
  }

  claim every later in 0..count {
    every earlier in 0..later { earlier * capacity + capacity <= later * capacity }
  }
}

proof fn adds_twice(
  held: [List<Hit>],
  middle: [List<Hit>],
  before: [List<Hit>],
  first: Int,
  hits: [Hit],
  more: [Hit],
) {
  require has_added(middle, before, first, hits), has_added(held, middle, first, more)
  claim has_added(held, before, first, hits + more)
}

proof fn writes_one_more(
  slots: [u32],
  tails: [Int],
  old_slots: [u32],
  old_tails: [Int],
  stops: [Int],
  first: Int,
  hits: [Hit],
  index: Int,
) {
  require 0 <= index < hits.size

  ring = hits[index].sensor - first

  require has_written(slots, tails, old_slots, old_tails, stops, first, hits[..index])
  require 0 <= ring < tails.size, 0 <= tails[ring] < min(stops[ring], slots.size)
  require every later, tail in old_tails {
    every earlier in 0..later { stops[earlier] <= tail }
  }

  claim has_written(
    slots.with_item_at(tails[ring], lower_bits_of(hits[index])),
    tails.with_item_at(ring, tails[ring] + 1),
    old_slots,
    old_tails,
    stops,
    first,
    hits[..index + 1],
  )

  prove every other in 0..tails.size {
    own = on_sensor(hits[..index], first + other)
    on_sensor(hits[..index + 1], first + other)
      == if other == ring { own + [hits[index]] } else { own }
  }
}

// Writing hits in the free slots after the tails adds them to the rings, and harms no other.
proof fn stays_laid_out(rings: Rings, before: Rings, hits: [Hit]) {
  require before.is_laid_out(), not before.is_wide
  require identical(rings, Rings {
    ..before,
    slots: rings.slots,
    tails: rings.tails,
    held: proof_only(rings.held),
  })

  require has_written(
    rings.slots, rings.tails, before.slots, before.tails, before.stops, before.share.first, hits,
  )
  require has_added(rings.held, before.held, before.share.first, hits)
  claim rings.is_laid_out()

  rings_are_apart(before.held.size, before.capacity)
  prove rings.has_shape()
  prove every ring, old_hits in before.held {
    every index, hit in old_hits {
      rings.slots.get(before.place_of(ring, index)) == lower_bits_of(hit)
    }
  }
}
