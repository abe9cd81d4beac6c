// Works on masks, which have a bit for each byte of a block. The first byte has the lowest bit.

part proofs/bits

pub const block_size = 64
pub const all_bits = u64.max_value()

pub type Bit = Int where 0 <= it < block_size

pub spec fn is_marked(masks: [u64], at: Int) -> Bool {
  0 <= at < masks.size * block_size and has_bit(masks[at / block_size], at % block_size)
}

pub spec fn marked_between(masks: [u64], from: Int, to: Int) -> [Int] {
  range_list(from, to).filter(at => is_marked(masks, at))
}

// The positions of all the marked bytes, in order.
pub spec fn all_marked(masks: [u64]) -> [Int] {
  claim every at in result { is_marked(masks, at) }
  claim every at in 0..masks.size * block_size {
    if is_marked(masks, at) { result.has(at) }
  }

  marked_between(masks, 0, masks.size * block_size)
}

// Whether the first `count` positions are these.
pub spec fn lists(positions: [u16], wanted: [Int], count: Int) -> Bool {
  0 <= count <= min(positions.size, wanted.size)
    and every index in 0..count { positions[index] == wanted[index] }
}

pub inline fn below(bit: Bit) -> u64 {
  claim every k in 0..block_size { has_bit(result, k) == (k < bit) }

  (u64(1) << bit) - 1
}

// All bits if the given one is set, and otherwise none.
pub inline fn spread(mask: u64, bit: Bit) -> u64 {
  claim result == if has_bit(mask, bit) { all_bits } else { 0 }

  0 -% ((mask >> bit) & 1)
}

// Each bit of the result says whether an odd number are set, up to and including that one.
pub inline fn running_parity(mask: u64) -> u64 {
  claim every k in 0..block_size {
    has_bit(result, k) == (has_bit(result, k - 1) != has_bit(mask, k))
  }

  var parity = mask
  parity ^= parity <<% 1
  parity ^= parity <<% 2
  parity ^= parity <<% 4
  parity ^= parity <<% 8
  parity ^= parity <<% 16
  parity ^ (parity <<% 32)
}

// Marks the byte after each marked one. `earlier` is the same mask for the block before.
pub inline fn next(marks: u64, earlier: u64) -> u64 {
  claim has_bit(result, 0) == has_bit(earlier, 63)
  claim every k in 1..block_size { has_bit(result, k) == has_bit(marks, k - 1) }

  (marks <<% 1) | (earlier >> 63)
}

// For each marked byte, marks the first after it that isn't in `skipped`. The addition carries
// each mark through a run. `is_carried` says whether a mark is still on its way from earlier
// blocks.
pub inline fn next_past(marks: u64, skipped: u64, is_carried: Bool) -> u64 {
  (((marks <<% 1) | u64(is_carried)) +% skipped) & ~skipped
}

// Whether the last byte of a block that isn't in `skipped` is a marked one.
pub inline fn carries(marks: u64, skipped: u64) -> Bool { marks > ~(skipped | marks) }

// Moves the lowest `count` flags to the lowest marks, one to each. It uses up both.
pub inline fn deposit(edit flags: u64, edit marks: u64, count: Size) -> u64 {
  var placed: u64 = 0
  for k in 0..count {
    rest = marks & (marks -% 1)
    placed = if (flags & (u64(1) << k)) != 0 { placed | (marks ^ rest) } else { placed }
    marks = rest
  }

  flags >>= count
  placed
}

// Stores the positions of the marked bytes, and returns how many there are. It stores `at_once` for
// a block whether it has them or not, so that a block with fewer costs no mispredicted branch.
pub inline fn list_positions(marked: [u64], at_once: Size, edit positions: [u16]) -> Size {
  claim result == all_marked(marked).size, lists(positions, all_marked(marked), result)

  var count: Size = 0
  for block, all_marks in marked {
    invariant count == marked_between(marked, 0, block * block_size).size
    invariant lists(positions, marked_between(marked, 0, block * block_size), count)

    start = u16(block * block_size)
    spec wanted = marked_between(marked, 0, (block + 1) * block_size)
    proof one_more_block(marked, block)
    var marks = all_marks, filled = count
    loop {
      invariant is_listed(positions, wanted, filled, marks, start)

      list_some(start, edit marks, edit positions[filled..filled + at_once])

      if marks == 0 { break }
      filled += at_once
    }

    count += all_marks.count_ones()
  }

  count
}

// Fills the slots from the lowest marks, and clears those. Any slots left over get filler.
inline fn list_some(start: u16, edit marks: u64, edit slots: [u16]) {
  proved require start <= u16.max_value() - (block_size - 1)

  spec wanted = positions_in(old marks, start)
  claim is_listed(slots, wanted, slots.size, marks, start)

  for k in 0..slots.size {
    invariant is_listed(slots, wanted, k, marks, start)

    prove if marks != 0 {
      positions_in(marks, start)[0] == start + marks.trailing_zeros()
        and positions_in(marks, start)[1..] == positions_in(marks & (marks -% 1), start)
    }

    slots[k] = start +% u16(marks.trailing_zeros())
    marks &= marks -% 1
  }
}
