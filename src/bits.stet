// Works on masks, which have a bit for each byte of a block. The first byte has the lowest bit.

pub const block_size = 64
pub const all_bits = u64.max_value()

pub type Bit = Int where 0 <= it < block_size

pub inline fn below(bit: Bit) -> u64 { (u64(1) << bit) - 1 }

// All bits if the given one is set, and otherwise none.
pub inline fn spread(mask: u64, bit: Bit) -> u64 { 0 -% ((mask >> bit) & 1) }

// Each bit of the result says whether an odd number are set, up to and including that one.
pub inline fn running_parity(mask: u64) -> u64 {
  var parity = mask
  parity ^= parity <<% 1
  parity ^= parity <<% 2
  parity ^= parity <<% 4
  parity ^= parity <<% 8
  parity ^= parity <<% 16
  parity ^ (parity <<% 32)
}

// Marks the byte after each marked one. `earlier` is the same mask for the block before.
pub inline fn next(marks: u64, earlier: u64) -> u64 { (marks <<% 1) | (earlier >> 63) }

// For each marked byte, marks the first after it that isn't in `skipped`. The addition carries
// each mark through a run. `is_carried` says whether a mark is still on its way from earlier
// blocks.
pub inline fn next_past(marks: u64, skipped: u64, is_carried: Bool) -> u64 {
  (((marks <<% 1) | u64(is_carried)) +% skipped) & ~skipped
}

// Whether the last byte of a block that isn't in `skipped` is a marked one.
pub inline fn carries(marks: u64, skipped: u64) -> Bool { marks > ~(skipped | marks) }
