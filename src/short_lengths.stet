// Converts a length that fits in three words of digits, with no branch, so that a loop over many
// becomes vector code. Any other is marked as lost, and left to lengths.stet.

import ./digits
import ./lengths { Scale }

// Eight digits, a point and sixteen more. `lost` isn't 0 if any digit didn't fit.
pub data Short { whole: u64, high: u64, low: u64, lost: u64 }

// Takes 24 bytes from the first digit of one of the lexer's numbers or references. Returns its
// value, and its size in bytes unless it's lost.
pub inline fn parse(first: u64, second: u64, third: u64) -> (Short, Int) {
  (start, middle, end) =
    (digits.toggle_text(first), digits.toggle_text(second), digits.toggle_text(third))
  whole_size = digits.leading(start)

  // These are the 16 bytes from where the point would be. A point becomes a 0.
  used = (8 * whole_size - 8) & 63
  var high = ((start >> 8) >> used) | digits.align(middle, whole_size)
  var low = ((middle >> 8) >> used) | digits.align(end, whole_size)
  is_too_large = high & 0xff < 10
  high ^= if high & 0xff == point { point } else { 0 }

  in_high = before_first(digits.non_digits(high))
  in_low = if in_high == all_bits { before_first(digits.non_digits(low)) } else { 0 }
  high &= in_high
  low &= in_low
  length = Short {
    whole: digits.align(start, whole_size),
    high: (high >> 8) | (low <<% 56),
    low: low >> 8,
    lost: if is_too_large { 1 } else { in_low >> 56 },
  }

  (length, whole_size + ((in_high.count_ones() + in_low.count_ones()) >> 3))
}

const all_bits = u64.max_value()
const point = u64('.' ^ '0')

// All the bits of the bytes before the first that has its top bit set.
inline fn before_first(top_bits: u64) -> u64 { ((top_bits & (0 -% top_bits)) >> 7) -% 1 }

type Places = Int where 1 <= it < digits.count
type Multiplier = u32 where it < 10_000

// A scale, with the tens of its multiplier turned into places. A metric one needs no arithmetic.
pub data Steps { places_right: Int, multiplier: Multiplier }

pub fn steps_of(scale: Scale) -> Steps {
  var multiplier = Int(scale.multiplier), places_right = -scale.places
  while multiplier % 10 == 0 {
    (multiplier, places_right) = (multiplier / 10, places_right + 1)
  }

  Steps { places_right, multiplier: u32(multiplier) }
}

pub inline fn Short.move_point_right(self, places: Places) -> Short {
  (out, kept) = (8 * places, 64 - 8 * places)
  Short {
    whole: (@whole >> out) | (@high <<% kept),
    high: (@high >> out) | (@low <<% kept),
    low: @low >> out,
    lost: @lost | (@whole <<% kept),
  }
}

pub inline fn Short.move_point_left(self, places: Places) -> Short {
  (out, kept) = (8 * places, 64 - 8 * places)
  Short {
    whole: @whole <<% out,
    high: (@high <<% out) | (@whole >> kept),
    low: (@low <<% out) | (@high >> kept),
    lost: @lost | (@low >> kept),
  }
}

pub inline fn Short.times(self, multiplier: Multiplier) -> Short {
  (low, from_low) = digits.multiply(@low, multiplier, 0)
  (high, from_high) = digits.multiply(@high, multiplier, from_low)
  (whole, excess) = digits.multiply(@whole, multiplier, from_high)
  Short { whole, high, low, lost: @lost | excess }
}

// The text of a number. The rest of each word is filler.
pub data Spelled { whole: u64, whole_size: Int, high: u64, low: u64, fraction_size: Int, lost: u64 }

// Spells it in its shortest form. The fraction includes its point.
pub inline fn Short.spell(self) -> Spelled {
  unused_bits = (@whole | (u64(1) << 56)).trailing_zeros() & 56
  high = @high <<% 8
  low = (@low <<% 8) | (@high >> 56)
  zero_bits = if low == 0 { 64 + high.leading_zeros() } else { low.leading_zeros() }
  Spelled {
    whole: digits.toggle_text(@whole) >> unused_bits,
    whole_size: 8 - (unused_bits >> 3),
    high: digits.toggle_text(high | point),
    low: digits.toggle_text(low),
    fraction_size: 16 - (zero_bits >> 3),
    lost: @lost | (@low >> 56),
  }
}
