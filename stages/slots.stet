// How a hit is packed into a ring's slot, and vector code that tests many slots at once.
//
// A slot has 32 bits, for the low bits of a hit's time and charge. So its time is like that on a
// clock face, which goes round once in 17 ms.

import masks
import cpu/simd
import ./hits { Hit, Span }

pub const charge_bits = 8
pub const charge_limit = 1 << charge_bits
pub const time_bits = 32 - charge_bits
pub const time_limit = 1 << time_bits

// How many slots are tested at once.
pub const block_size = 64

// The charge has to be below `charge_limit`.
pub inline fn pack(time: Int, charge: u32) -> u32 { (u32.wrap(time) <<% charge_bits) | charge }

pub inline fn lower_bits_of(hit: Hit) -> u32 { pack(hit.time, hit.charge % charge_limit) }

pub inline fn upper_bits_of(hit: Hit) -> u64 {
  (u64(hit.time >> time_bits) << time_bits) | u64(hit.charge >> charge_bits)
}

const bin_bits = 9
const bin_count = time_limit >> bin_bits

// Picks out the slots whose hits may be in some windows. It has a bit for each 512 ns of the clock
// face, so it also lets through hits that are just beside a window, or whole turns away from one.
pub type Sieve { words: [u32; bin_count / 32] }

pub fn Sieve.new(windows: [Span]) -> Sieve {
  var words = [u32(0); bin_count / 32]
  for window in windows {
    first = window.first >> bin_bits
    for bin in first..=min(window.last >> bin_bits, first + bin_count - 1) {
      words[bin % bin_count / 32] |= u32(1) << (bin % 32)
    }
  }

  Sieve { words }
}

// Returns a bit for each slot of a block that gets through.
pub inline fn Sieve.sift(self, block: [u32]) -> u64 {
  require block.size == block_size

  simd.enable_gathers()
  var found: u64 = 0
  for part in 0..block_size / 16 {
    var bins = [u32(0); 16], words = [u32(0); 16]
    for k in 0..16 { bins[k] = block[16 * part + k] >> (charge_bits + bin_bits) }
    for k in 0..16 { words[k] = @words[Int(bins[k] >> 5)] }
    for k in 0..16 { words[k] = words[k] <<% Int(~bins[k] & 31) }
    found |= u64(masks.bitmask_x16(k => i32.wrap(words[k]) < 0)) << (16 * part)
  }

  found
}

// Returns a bit for each slot of a block whose time is less than `length` after `from`.
pub inline fn within(block: [u32], from: Int, length: Int) -> u64 {
  require block.size == block_size and 0 <= length < time_limit

  (start, limit) = (u32.wrap(from) <<% charge_bits, u32(length << charge_bits))
  var found: u64 = 0
  for part in 0..block_size / 16 {
    found |= u64(masks.bitmask_x16(k => block[16 * part + k] -% start < limit)) << (16 * part)
  }

  found
}
