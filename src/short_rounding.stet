// Rounds a short length, with no branch, so that a loop over many becomes vector code. It adds half
// of the last place that's kept, and clears the digits after that. Signs are kept apart from the
// digits, so a tie goes away from zero.

import ./digits
import ./rounding { Decimals }
import ./short_lengths { Short }
import ./short_moves { Wide }

// What's to be done to one word of a fraction.
data Cut { half: u64, kept: u64 }

// The count is of the word's digits that are kept, and may be more or less than it can have.
fn cut_after(count: Int) -> Cut {
  if count < 0 { return Cut { half: 0, kept: 0 } }
  if count >= digits.count { return Cut { half: 0, kept: u64.max_value() } }

  Cut { half: u64(5) << (8 * count), kept: (u64(1) << (8 * count)) - 1 }
}

// A count of decimals, as the vector code takes it.
pub type Rounding { high: Cut, low: Cut }

pub fn Rounding.new(decimals: Decimals) -> Rounding {
  Rounding { high: cut_after(decimals), low: cut_after(decimals - digits.count) }
}

pub inline fn Rounding.of_short(self, length: Short) -> Short {
  (rounded, carry) = @with_carry(length)
  Short { ..rounded, lost: rounded.lost | carry }
}

pub inline fn Rounding.of_wide(self, coordinate: Wide) -> Wide {
  (rest, carry) = @with_carry(coordinate.rest)
  (top, excess) = digits.add(coordinate.top, 0, carry)
  Wide { ..coordinate, top, rest: Short { ..rest, lost: rest.lost | excess } }
}

// The carry is 1 if the whole part has come to need a ninth digit, or else 0.
inline fn Rounding.with_carry(self, length: Short) -> (Short, u64) {
  (low, from_low) = digits.add(length.low, @low.half)
  (high, from_high) = digits.add(length.high, @high.half, from_low)
  (whole, carry) = digits.add(length.whole, 0, from_high)
  (Short { whole, high: high & @high.kept, low: low & @low.kept, lost: length.lost }, carry)
}
