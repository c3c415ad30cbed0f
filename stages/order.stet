// Puts hits in time order.

import sorted/numbers
import ./hits { Hit }

// Returns hits in time order. Those with the same time stay in the order that they had.
pub fn by_time(hits: [Hit]) -> List<Hit> {
  tested claim result == hits.sorted_by(hit => hit.time)

  var earliest = Int.max_value(), latest = 0
  for hit in hits {
    (earliest, latest) = (min(earliest, hit.time), max(latest, hit.time))
  }

  // A time and a position nearly always fit in one number, and a vector sort of those is fastest.
  index_bits = u64(hits.size).bit_width()
  if hits.is_empty() or u64(latest - earliest).bit_width() + index_bits > 64 {
    return hits.sorted_by(hit => hit.time)
  }

  var keys = List.filled_by(
    hits.size,
    index => (u64(hits[index].time - earliest) << index_bits) | u64(index),
  )
  numbers.sort_u64s(edit keys)
  index_mask = (u64(1) << index_bits) - 1
  keys.map(key => hits[Int(key & index_mask)])
}
