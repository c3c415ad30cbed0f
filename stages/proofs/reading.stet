// Lemmas for releasing and gathering the rings' hits.

part of rings

proof fn rest_is_later(hits: [Hit], time: Int) {
  require are_in_time_order(hits)
  claim hits[count_earlier(hits, time)..] == hits.filter(hit => hit.time >= time)
}

proof fn counts_low_bits(mask: u64, count: Int) {
  require 0 <= count <= 64, every k in 0..64 { has_bit(mask, k) == (k < count) }
  claim mask.count_ones() == count by bits
}

proof fn skips_none(hits: [Hit], from: Int, to: Int, windows: [Span]) {
  require 0 <= from <= to <= hits.size
  require every index in from..to { not is_in_windows(hits[index].time, windows) }
  claim in_windows(hits[..to], windows) == in_windows(hits[..from], windows)
}

proof fn picks_all_wanted(block: [Hit], mask: u64, windows: [Span]) {
  require every k, hit in block {
    if is_in_windows(hit.time, windows) { has_bit(mask, k) }
  }

  claim in_windows(picked(block, mask), windows) == in_windows(block, windows)

  if not block.is_empty() { picks_all_wanted(block[..block.size - 1], mask, windows) }
}

proof fn picks_first(block: [Hit], mask: u64) {
  first = masks.first_set_bit(mask)
  rest = picked(block, masks.clear_first_set_bit(mask))

  require mask != 0

  claim if first < block.size {
    picked(block, mask) == [block[first]] + rest
  } else {
    picked(block, mask).is_empty() and rest.is_empty()
  }

  if not block.is_empty() { picks_first(block[..block.size - 1], mask) }
}

proof fn counts_picked(block: [Hit], mask: u64) {
  require every k in block.size..64 { not has_bit(mask, k) }
  claim picked(block, mask).size == mask.count_ones()
  decreases mask

  if mask != 0 {
    picks_first(block, mask)
    counts_picked(block, masks.clear_first_set_bit(mask))
    prove masks.clear_first_set_bit(mask).count_ones() == mask.count_ones() - 1 by bits
  }
}
