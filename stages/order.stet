// Puts hits in time order.

import sorted/numbers
import ./hits { Hit }

// A thread keeps one of these, to use its lists again. The allocator holds on to freed blocks of
// each size, so large lists that come and go would take several times the memory of the rings.
pub type Sorter { keys: List<u64> = [], sorted: List<Hit> = [] }

pub fn Sorter.new() -> Sorter { Sorter {} }

// Hits with the same time stay in the order that they had.
pub fn Sorter.sort(edit self, edit hits: List<Hit>) {
  tested claim hits == (old hits).sorted_by(hit => hit.time)

  if hits.size <= 1 { return }
  var earliest = Int.max_value(), latest = 0
  for hit in hits {
    (earliest, latest) = (min(earliest, hit.time), max(latest, hit.time))
  }

  // A time and a position nearly always fit in one number, and a vector sort of those is fastest.
  index_bits = u64(hits.size).bit_width()
  if u64(latest - earliest).bit_width() + index_bits > 64 {
    return hits.sort_by_int(hit => hit.time)
  }

  var keys = @keys.take(), sorted = @sorted.take()
  keys.clear()
  for index, hit in hits {
    keys.push((u64(hit.time - earliest) << index_bits) | u64(index))
  }

  numbers.sort_u64s(edit keys)

  index_mask = (u64(1) << index_bits) - 1
  sorted.clear()
  for key in keys { sorted.push(hits[Int(key & index_mask)]) }
  (@keys, @sorted) = (keys, replace(edit hits, sorted))
}
