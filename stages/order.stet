// Puts hits in time order.

part proofs/sorting

import sorted/numbers
import ./hits { Hit, are_in_time_order }

// A thread keeps one of these, to use its lists again. The allocator holds on to freed blocks of
// each size, so large lists that come and go would take several times the memory of the rings.
pub type Sorter { keys: List<u64> = [], sorted: List<Hit> = [] }

pub fn Sorter.new() -> Sorter { Sorter {} }

// Hits with the same time stay in the order that they had.
pub fn Sorter.sort(edit self, edit hits: List<Hit>) {
  claim are_in_time_order(hits) and is_permutation(hits, old hits)
  claim hits == (old hits).sorted_by(hit => hit.time) by {
    stable_sorts_agree(
      hits,
      (old hits).sorted_by(hit => hit.time),
      old hits,
      (a, b) => a.time < b.time,
    )
  }

  if hits.size <= 1 { return }
  var earliest = Int.max_value(), latest = 0
  for hit in hits {
    (earliest, latest) = (min(earliest, hit.time), max(latest, hit.time))
  }

  // A time and a position nearly always fit in one number, and a vector sort of those is fastest.
  index_bits = u64(hits.size).bit_width()
  if u64(latest - earliest).bit_width() + index_bits > 64 {
    return hits.sort_by_int(hit => hit.time)
  }

  @sort_by_keys(edit hits, earliest, proof_only(u64(latest - earliest)), index_bits)
}

inline fn Sorter.sort_by_keys(
  edit self,
  edit hits: List<Hit>,
  earliest: Int,
  range: ProofOnly<u64>,
  index_bits: Int,
) {
  proved require index_bits == u64(hits.size).bit_width() and range.bit_width() + index_bits <= 64
  proved require every hit in hits { 0 <= hit.time - earliest <= range }
  claim are_in_time_order(hits) and keeps_ties(hits, old hits, (a, b) => a.time < b.time)

  var keys = @keys.take(), sorted = @sorted.take()
  index_mask = (u64(1) << index_bits) - 1
  keys.clear()
  for index, hit in hits {
    invariant keys.size == index and every k, key in keys {
      key & index_mask == k and key >> index_bits == hits[k].time - earliest
    }

    proof unpacks(u64(hit.time - earliest), u64(index), range, u64(hits.size), index_bits)
    keys.push((u64(hit.time - earliest) << index_bits) | u64(index))
  }

  spec unsorted = keys
  numbers.sort_u64s(edit keys)

  sorted.clear()
  for index, key in keys {
    invariant sorted.size == index
      and every k in 0..index { hits.get(keys[k] & index_mask) == sorted[k] }

    sorted.push(hits[Int(key & index_mask)])
  }

  proof sorts_by_keys(sorted, hits, keys, unsorted, earliest, index_bits, index_mask)
  (@keys, @sorted) = (keys, replace(edit hits, sorted))
}
