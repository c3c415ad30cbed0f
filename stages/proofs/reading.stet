// Lemmas for releasing and gathering the rings' hits.

part of rings

proof fn rest_is_later(hits: [Hit], time: Int) {
  require are_in_time_order(hits)
  claim hits[count_earlier(hits, time)..] == hits.filter(hit => hit.time >= time)

  count = count_earlier(hits, time)
  filter_none(hits[..count], hit => hit.time >= time)
  filter_all(hits[count..], hit => hit.time >= time)
  filter_join(hits[..count], hits[count..], hit => hit.time >= time)
}

proof fn counts_low_bits(mask: u64, count: Int) {
  require 0 <= count <= 64, every k in 0..64 { has_bit(mask, k) == (k < count) }
  claim mask.count_ones() == count by bits
}
