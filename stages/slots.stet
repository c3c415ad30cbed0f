// How a hit is packed into a ring's slot, and vector code that tests many slots at once.
//
// A slot has 32 bits, for the low bits of a hit's time and charge. So its time is like that on a
// clock face, which goes round once in 17 ms.

import masks
import cpu/simd
import ./hits { Hit, Span }

pub const charge_bits = 8
pub const charge_limit = 1 << charge_bits
pub const time_bits = 32 - charge_bits
pub const time_limit = 1 << time_bits

// How many slots are tested at once.
pub const block_size = 64

// The charge has to be below `charge_limit`.
pub inline fn pack(time: Int, charge: u32) -> u32 { (u32.wrap(time) <<% charge_bits) | charge }

pub inline fn lower_bits_of(hit: Hit) -> u32 { pack(hit.time, hit.charge % charge_limit) }

pub inline fn upper_bits_of(hit: Hit) -> u64 {
  (u64(hit.time >> time_bits) << time_bits) | u64(hit.charge >> charge_bits)
}

// The hit has to be less than `time_limit` after `horizon`.
pub inline fn narrow_time(lower: u32, horizon: Int) -> Int {
  horizon + ((Int(lower >> charge_bits) - horizon) & (time_limit - 1))
}

pub inline fn wide_time(lower: u32, upper: u64) -> Int {
  Int(upper >> time_bits << time_bits) | Int(lower >> charge_bits)
}

pub inline fn charge_of(lower: u32, upper: u64) -> u32 {
  (u32.wrap(upper) <<% charge_bits) | (lower % charge_limit)
}

// Whether a slot alone can hold a hit.
pub spec fn fits(hit: Hit, horizon: Int) -> Bool {
  hit.charge < charge_limit and 0 <= hit.time - horizon < time_limit
}

// Unpacking undoes packing.
pub proof fn reads_back(hit: Hit, horizon: Int) {
  claim wide_time(lower_bits_of(hit), upper_bits_of(hit)) == hit.time
  claim charge_of(lower_bits_of(hit), upper_bits_of(hit)) == hit.charge
  claim if fits(hit, horizon) {
    narrow_time(lower_bits_of(hit), horizon) == hit.time
      and charge_of(lower_bits_of(hit), 0) == hit.charge
  }
}

const bin_bits = 9
const bin_count = time_limit >> bin_bits

// Picks out the slots whose hits may be in some windows. It has a bit for each 512 ns of the clock
// face, so it also lets through hits that are just beside a window, or whole turns away from one.
pub type Sieve { words: [u32; bin_count / 32] }

pub fn Sieve.new(windows: [Span]) -> Sieve {
  claim every window in windows { result.is_open_in(window) }

  var sieve = Sieve { words: [0; bin_count / 32] }
  for window in windows { sieve.open(window) }

  sieve
}

inline fn Sieve.open(edit self, window: Span) {
  claim @is_open_in(window)
  claim every bin in 0..bin_count {
    if (old self).has_bin(bin) { @has_bin(bin) }
  }

  first = window.first >> bin_bits
  end = min((window.last >> bin_bits) + 1, first + bin_count)
  for bin in first..end {
    invariant every other in 0..bin_count {
      if (old self).has_bin(other) or (other - first).floor_mod(bin_count) < bin - first {
        @has_bin(other)
      }
    }

    @open_bin(bin % bin_count)
  }
}

inline fn Sieve.open_bin(edit self, bin: Int) {
  proved require 0 <= bin < bin_count
  claim every other in 0..bin_count {
    @has_bin(other) == (other == bin or (old self).has_bin(other))
  }

  @words[bin / 32] |= u32(1) <<% (bin % 32)
}

// Returns a bit for each slot of a block that gets through.
pub inline fn Sieve.sift(self, block: [u32]) -> u64 {
  require block.size == block_size
  claim every k in 0..block_size { has_bit(result, k) == @lets_through(block[k]) }

  simd.enable_gathers()
  var found: u64 = 0
  for part in 0..block_size / 16 {
    invariant every k in 0..block_size {
      has_bit(found, k) == (k < 16 * part and @lets_through(block[k]))
    }

    found = with_part(found, part, @sift_16(block[16 * part..16 * part + 16]))
  }

  found
}

inline fn Sieve.sift_16(self, slots: [u32]) -> u16 {
  require slots.size == 16
  claim every k in 0..16 { has_bit(result, k) == @lets_through(slots[k]) }

  var bins = [u32(0); 16], words = [u32(0); 16]
  for k in 0..16 { bins[k] = slots[k] >> (charge_bits + bin_bits) }
  for k in 0..16 { words[k] = @words[Int(bins[k] >> 5)] }
  for k in 0..16 { words[k] = words[k] <<% Int(~bins[k] & 31) }
  prove every k in 0..16 { (i32.wrap(words[k]) < 0) == @lets_through(slots[k]) } by {
    shifts_to_sign(@words[Int(bins[k] >> 5)], bins[k])
  }

  masks.bitmask_x16(k => i32.wrap(words[k]) < 0)
}

// Returns a bit for each slot of a block whose time is less than `length` after `from`.
pub inline fn within(block: [u32], from: Int, length: Int) -> u64 {
  require block.size == block_size and 0 <= length < time_limit
  claim every k in 0..block_size { has_bit(result, k) == is_within(block[k], from, length) }

  (start, limit) = (u32.wrap(from) <<% charge_bits, u32(length << charge_bits))
  var found: u64 = 0
  for part in 0..block_size / 16 {
    invariant every k in 0..block_size {
      has_bit(found, k) == (k < 16 * part and block[k] -% start < limit)
    }

    found = with_part(found, part, masks.bitmask_x16(k => block[16 * part + k] -% start < limit))
  }

  found
}

// Adds the bits for 16 of a block's slots to its mask.
inline fn with_part(mask: u64, part: Int, bits: u16) -> u64 {
  proved require 0 <= part < 4
  claim every k in 0..64 {
    has_bit(result, k)
      == (has_bit(mask, k) or (16 * part <= k < 16 * part + 16 and has_bit(bits, k - 16 * part)))
  }

  mask | (u64(bits) << (16 * part))
}

// The claims above are written in these terms.

pub spec fn is_within(slot: u32, from: Int, length: Int) -> Bool {
  ((Int(slot >> charge_bits) - from) & (time_limit - 1)) < length
}

spec fn Sieve.has_bin(self, bin: Int) -> Bool {
  0 <= bin < bin_count and has_bit32(@words[bin / 32], bin % 32)
}

pub spec fn Sieve.lets_through(self, slot: u32) -> Bool {
  @has_bin(slot >> (charge_bits + bin_bits))
}

pub spec fn Sieve.is_open_in(self, window: Span) -> Bool {
  first = window.first >> bin_bits
  every bin in 0..bin_count {
    if first + (bin - first).floor_mod(bin_count) <= window.last >> bin_bits { @has_bin(bin) }
  }
}

proof fn shifts_to_sign(word: u32, bin: u32) {
  claim (i32.wrap(word <<% Int(~bin & 31)) < 0) == has_bit32(word, bin % 32)
}
