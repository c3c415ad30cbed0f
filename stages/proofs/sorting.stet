// Lemmas for sorting hits by keys that hold a time and a position.

part of order

proof fn unpacks(time: u64, index: u64, range: u64, size: u64, bits: Int) {
  require time <= range,
    index < size,
    bits == size.bit_width(),
    bits < 64,
    range.bit_width() + bits <= 64

  key = (time <<% bits) | index
  claim time <<% bits == time << bits
  claim key & ((u64(1) <<% bits) -% 1) == index
  claim key >> bits == time
}

proof fn orders_keys(a: u64, b: u64, bits: Int, mask: u64) {
  require 0 <= bits < 64, mask == (u64(1) <<% bits) -% 1
  claim if a <= b { a >> bits <= b >> bits }
  claim if a >> bits == b >> bits { (a & mask < b & mask) == (a < b) }
}

proof fn sorts_by_keys(
  sorted: [Hit],
  hits: [Hit],
  keys: [u64],
  unsorted: [u64],
  earliest: Int,
  bits: Int,
  mask: u64,
) {
  require 0 <= bits < 64, mask == (u64(1) <<% bits) -% 1
  require is_permutation(keys, unsorted), every k in 1..keys.size { keys[k - 1] <= keys[k] }
  require unsorted.size == hits.size,
    every k, key in unsorted { key & mask == k and key >> bits == hits[k].time - earliest }
  require sorted.size == keys.size, every k, key in keys { hits.get(key & mask) == sorted[k] }
  claim are_in_time_order(sorted) and keeps_ties(sorted, hits, (a, b) => a.time < b.time)

  sources = keys.map(key => Int(key & mask))

  prove keys.sorted((a, b) => a < b)
  prove keys.all_distinct(key => key)
  prove every later in 0..keys.size {
    every earlier in 0..later {
      sorted[earlier].time < sorted[later].time
        or (sorted[earlier].time == sorted[later].time and sources[earlier] < sources[later])
    }
  } by {
    orders_keys(keys[earlier], keys[later], bits, mask)
  }

  keeps_ties_by_indexes(sorted, hits, sources, (a, b) => a.time < b.time)
}
