// Rounds a short length, with no branch, so that a loop over many becomes vector code. It adds half
// of the last place that's kept, and clears the digits after that. Signs are kept apart from the
// digits, so a tie goes away from zero.

part proofs/short_rounding

import ./amounts { Amount }
import ./digits { are_digits, byte_at, number_in }
import ./rounding { Decimals, equals_round_alike, rounded }
import ./short_lengths { Short }
import ./short_moves { Wide }

// What's to be done to one word of a fraction.
data Cut { half: u64, kept: u64 }

// The count is of the word's digits that are kept, and may be more or less than it can have.
fn cut_after(count: Int) -> Cut {
  if count < 0 { return Cut { half: 0, kept: 0 } }
  if count >= digits.count { return Cut { half: 0, kept: u64.max_value() } }

  Cut { half: u64(5) << (8 * count), kept: (u64(1) << (8 * count)) - 1 }
}

// A count of decimals, as the vector code takes it.
pub type Rounding { high: Cut, low: Cut, pub readonly decimals: ProofOnly<Decimals> }
  claim @high == cut_after(@decimals), @low == cut_after(@decimals - digits.count)

pub fn Rounding.new(decimals: Decimals) -> Rounding {
  claim result.decimals == decimals

  Rounding {
    high: cut_after(decimals),
    low: cut_after(decimals - digits.count),
    decimals: proof_only(decimals),
  }
}

// Takes a size in units of a Short's last place.
pub spec fn Rounding.of_units(self, units: Int) -> Int {
  step = pow10(max(16 - @decimals, 0))
  (units + step / 2) / step * step
}

pub inline fn Rounding.of_short(self, length: Short) -> Short {
  claim if result.lost == 0 { length.lost == 0 }
  claim if result.lost == 0 and length.is_valid() {
    result.is_valid() and result.units() == @of_units(length.units())
  }

  (kept, carry) = @with_carry(length)
  Short { ..kept, lost: kept.lost | carry }
}

pub inline fn Rounding.of_wide(self, coordinate: Wide) -> Wide {
  claim result.is_negative == coordinate.is_negative
  claim if result.rest.lost == 0 { coordinate.rest.lost == 0 }
  claim if result.rest.lost == 0 and coordinate.is_valid() {
    result.is_valid() and result.size() == @of_units(coordinate.size())
  }

  (rest, carry) = @with_carry(coordinate.rest)
  (top, excess) = digits.add(coordinate.top, 0, carry)
  proof top_stays(self, number_in(coordinate.top), coordinate.rest.units())
  Wide { ..coordinate, top, rest: Short { ..rest, lost: rest.lost | excess } }
}

// The carry is 1 if the whole part has come to need a ninth digit, or else 0.
inline fn Rounding.with_carry(self, length: Short) -> (Short, u64) {
  claim result.0.lost == length.lost
  claim if length.is_valid() {
    result.0.is_valid()
      and result.1 <= 1
      and result.1 * pow10(24) + result.0.units() == @of_units(length.units())
  }

  proof cut_is_right(@decimals, 0)
  proof cut_is_right(@decimals - digits.count, 0)
  (low, from_low) = digits.add(length.low, @low.half)
  (high, from_high) = digits.add(length.high, @high.half, from_low)
  (whole, carry) = digits.add(length.whole, 0, from_high)
  proof if length.is_valid() {
    cut_is_right(@decimals, high)
    cut_is_right(@decimals - digits.count, low)
    words_are_cut(
      self,
      length.units(),
      carry * digits.limit + number_in(whole),
      number_in(high),
      number_in(low),
    )
  }

  (Short { whole, high: high & @high.kept, low: low & @low.kept, lost: length.lost }, carry)
}
