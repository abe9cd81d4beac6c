// Works on masks, which have a bit for each byte of a block. The first byte has the lowest bit.

pub const block_size = 64
pub const all_bits = u64.max_value()

pub type Bit = Int where 0 <= it < block_size

pub spec fn is_marked(masks: [u64], at: Int) -> Bool {
  0 <= at < masks.size * block_size and has_bit(masks[at / block_size], at % block_size)
}

pub inline fn below(bit: Bit) -> u64 {
  claim every k in 0..block_size { has_bit(result, k) == (k < bit) }

  (u64(1) << bit) - 1
}

// All bits if the given one is set, and otherwise none.
pub inline fn spread(mask: u64, bit: Bit) -> u64 {
  claim result == if has_bit(mask, bit) { all_bits } else { 0 }

  0 -% ((mask >> bit) & 1)
}

// Each bit of the result says whether an odd number are set, up to and including that one.
pub inline fn running_parity(mask: u64) -> u64 {
  claim every k in 0..block_size {
    has_bit(result, k) == (has_bit(result, k - 1) != has_bit(mask, k))
  }

  var parity = mask
  parity ^= parity <<% 1
  parity ^= parity <<% 2
  parity ^= parity <<% 4
  parity ^= parity <<% 8
  parity ^= parity <<% 16
  parity ^ (parity <<% 32)
}

// Marks the byte after each marked one. `earlier` is the same mask for the block before.
pub inline fn next(marks: u64, earlier: u64) -> u64 {
  claim has_bit(result, 0) == has_bit(earlier, 63)
  claim every k in 1..block_size { has_bit(result, k) == has_bit(marks, k - 1) }

  (marks <<% 1) | (earlier >> 63)
}

// For each marked byte, marks the first after it that isn't in `skipped`. The addition carries
// each mark through a run. `is_carried` says whether a mark is still on its way from earlier
// blocks.
pub inline fn next_past(marks: u64, skipped: u64, is_carried: Bool) -> u64 {
  (((marks <<% 1) | u64(is_carried)) +% skipped) & ~skipped
}

// Whether the last byte of a block that isn't in `skipped` is a marked one.
pub inline fn carries(marks: u64, skipped: u64) -> Bool { marks > ~(skipped | marks) }

// A mark at `from` gets past a run that ends at `to`. They're -1 and 64 for the blocks around it.
pub proof fn passes_run(marks: u64, skipped: u64, is_carried: Bool, from: Int, to: Int) {
  require -1 <= from < to <= block_size, marks & skipped == 0
  require if from < 0 { is_carried } else { has_bit(marks, from) },
    to < block_size or not is_carried
  require (every k in 0..block_size {
    if from < k < to { has_bit(skipped, k) }
  }),
    not has_bit(skipped, to)

  claim if to < block_size {
    has_bit(next_past(marks, skipped, is_carried), to)
  } else {
    carries(marks, skipped)
  }

  pending = on_their_way(marks, skipped, is_carried)
  prove every k in from + 1..min(to + 1, block_size) { has_bit(pending, k) }
}

// The bytes that a mark has reached, having passed only skipped ones.
spec fn on_their_way(marks: u64, skipped: u64, is_carried: Bool) -> u64 {
  opaque

  claim has_bit(result, 0) == is_carried
  claim if marks & skipped == 0 {
    every k in 1..block_size {
      has_bit(result, k)
        == (has_bit(marks, k - 1) or (has_bit(result, k - 1) and has_bit(skipped, k - 1)))
    }
  }

  claim next_past(marks, skipped, is_carried) == result & ~skipped
  claim if marks & skipped == 0 and not is_carried {
    carries(marks, skipped)
      == (has_bit(marks, 63) or (has_bit(result, 63) and has_bit(skipped, 63)))
  }

  (((marks <<% 1) | u64(is_carried)) +% skipped) ^ skipped
}

// Moves the lowest `count` flags to the lowest marks, one to each. It uses up both.
pub inline fn deposit(edit flags: u64, edit marks: u64, count: Size) -> u64 {
  var placed: u64 = 0
  for k in 0..count {
    rest = marks & (marks -% 1)
    placed = if (flags & (u64(1) << k)) != 0 { placed | (marks ^ rest) } else { placed }
    marks = rest
  }

  flags >>= count
  placed
}

// Stores the offsets of the marked bytes, and returns how many there are. It stores `at_once` for
// a block whether it has them or not, so that a block with fewer costs no mispredicted branch.
pub inline fn list_offsets(marked: [u64], at_once: Size, edit offsets: [u16]) -> Size {
  var count: Size = 0
  for block, all_marks in marked {
    start = u16(block * block_size)
    var marks = all_marks, filled = count
    loop {
      edit slots = offsets[filled..filled + at_once]
      for k in 0..at_once {
        slots[k] = start +% u16(marks.trailing_zeros())
        marks &= marks -% 1
      }

      if marks == 0 { break }
      filled += at_once
    }

    count += all_marks.count_ones()
  }

  count
}
