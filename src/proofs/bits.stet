// Lemmas about masks.

part of bits

// A mark at `from` gets past a run that ends at `to`. They're -1 and 64 for the blocks around it.
pub proof fn passes_run(marks: u64, skipped: u64, is_carried: Bool, from: Int, to: Int) {
  require -1 <= from < to <= block_size, marks & skipped == 0
  require if from < 0 { is_carried } else { has_bit(marks, from) },
    to < block_size or not is_carried
  require (every k in 0..block_size {
    if from < k < to { has_bit(skipped, k) }
  }),
    not has_bit(skipped, to)

  claim if to < block_size {
    has_bit(next_past(marks, skipped, is_carried), to)
  } else {
    carries(marks, skipped)
  }

  pending = on_their_way(marks, skipped, is_carried)
  prove every k in from + 1..min(to + 1, block_size) { has_bit(pending, k) }
}

// The bytes that a mark has reached, having passed only skipped ones.
pub spec fn on_their_way(marks: u64, skipped: u64, is_carried: Bool) -> u64 {
  opaque

  claim has_bit(result, 0) == is_carried
  claim if marks & skipped == 0 {
    every k in 1..block_size {
      has_bit(result, k)
        == (has_bit(marks, k - 1) or (has_bit(result, k - 1) and has_bit(skipped, k - 1)))
    }
  }

  claim next_past(marks, skipped, is_carried) == result & ~skipped
  claim if marks & skipped == 0 and not is_carried {
    carries(marks, skipped)
      == (has_bit(marks, 63) or (has_bit(result, 63) and has_bit(skipped, 63)))
  }

  (((marks <<% 1) | u64(is_carried)) +% skipped) ^ skipped
}

// The positions of a block's marks, found as the code finds them.
spec fn positions_in(marks: u64, start: Int) -> [Int] {
  decreases marks
  claim result.size == marks.count_ones(), (result.size == 0) == (marks == 0)

  if marks == 0 { return [] }

  rest = marks & (marks -% 1)
  prove rest < marks and rest.count_ones() == marks.count_ones() - 1
  [start + marks.trailing_zeros()] + positions_in(rest, start)
}

// The first `filled` of the wanted positions have been stored, and the rest are still marked.
spec fn is_listed(positions: [u16], wanted: [Int], filled: Int, marks: u64, start: Int) -> Bool {
  done = min(filled, wanted.size)
  lists(positions, wanted, done) and wanted[done..] == positions_in(marks, start)
}

proof fn rest_of_block(masks: [u64], block: Int, from: Int, marks: u64) {
  require 0 <= block < masks.size, 0 <= from <= block_size
  require marks == if from == block_size { 0 } else { masks[block] & ~below(from) }
  decreases block_size - from

  spec start = block * block_size
  claim marked_between(masks, start + from, start + block_size) == positions_in(marks, start)

  if from == block_size { return }
  rest = if from + 1 == block_size { u64(0) } else { masks[block] & ~below(from + 1) }
  rest_of_block(masks, block, from + 1, rest)
  lowest_mark(masks[block], from)
  prove range_list(start + from, start + block_size)
    == [start + from] + range_list(start + from + 1, start + block_size)
  prove is_marked(masks, start + from) == has_bit(masks[block], from)
}

proof fn lowest_mark(mask: u64, from: Bit) {
  spec marks = mask & ~below(from)
  spec rest = if from + 1 == block_size { u64(0) } else { mask & ~below(from + 1) }
  claim if has_bit(mask, from) {
    marks != 0 and marks.trailing_zeros() == from and marks & (marks -% 1) == rest
  } else {
    marks == rest
  } by bits
}

proof fn one_more_block(masks: [u64], block: Int) {
  require 0 <= block < masks.size

  spec start = block * block_size
  claim marked_between(masks, 0, start + block_size)
    == marked_between(masks, 0, start) + positions_in(masks[block], start)

  rest_of_block(masks, block, 0, masks[block])
  prove range_list(0, start + block_size)
    == range_list(0, start) + range_list(start, start + block_size)
}

pub proof fn marks_are_in_order(masks: [u64], end: Int) {
  require end >= 0
  decreases end

  spec marked = marked_between(masks, 0, end)
  claim every at in marked { at < end }
  claim every later in 0..marked.size {
    every earlier in 0..later { marked[earlier] < marked[later] }
  }

  if end > 0 { marks_are_in_order(masks, end - 1) }
}
