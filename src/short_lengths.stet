// Converts a length that fits in three words of digits, with no branch, so that a loop over many
// becomes vector code. Any other is marked as lost, and left to lengths.stet.

import ./digits
import ./lengths { Scale }

// Eight digits, a point and sixteen more. `lost` isn't 0 if any digit didn't fit.
pub data Short { whole: u64, high: u64, low: u64, lost: u64 }

// Takes 16 bytes from the first digit of one of the lexer's numbers or references. Returns the
// value of its whole part, and the size of that in bytes unless it's lost.
pub inline fn parse_whole(first: u64, second: u64) -> (Short, u64) {
  (start, rest) = (digits.toggle_text(first), digits.toggle_text(second))
  used = digits.leading_bits(start)
  is_too_large = (used == 64) & (rest & 0xff < 10)
  whole = digits.align(start, used)
  (Short { whole, high: 0, low: 0, lost: if is_too_large { 1 } else { 0 } }, used >> 3)
}

// The same for all of a number, from 24 bytes.
pub inline fn parse(first: u64, second: u64, third: u64) -> (Short, u64) {
  start = digits.toggle_text(first)
  middle = digits.toggle_text(second)
  end = digits.toggle_text(third)
  used = digits.leading_bits(start)

  // These are the 16 bytes from where the point would be. A point becomes a 0.
  var high = ((start >> 8) >> Int((used -% 8) & 63)) | digits.align(middle, used)
  var low = ((middle >> 8) >> Int((used -% 8) & 63)) | digits.align(end, used)
  is_too_large = high & 0xff < 10
  high = if high & 0xff == point { high ^ point } else { high }

  in_high = before_first(digits.non_digits(high))
  in_low = if in_high == all_bits { before_first(digits.non_digits(low)) } else { 0 }
  high &= in_high
  low &= in_low
  length = Short {
    whole: digits.align(start, used),
    high: (high >> 8) | (low <<% 56),
    low: low >> 8,
    lost: if is_too_large { all_bits } else { in_low >> 56 },
  }

  (length, (used +% u64(in_high.count_ones()) +% u64(in_low.count_ones())) >> 3)
}

const all_bits = u64.max_value()
const point = u64('.' ^ '0')

// All the bits of the bytes before the first that has its top bit set.
inline fn before_first(top_bits: u64) -> u64 { ((top_bits & (0 -% top_bits)) >> 7) -% 1 }

type Places = Int where 1 <= it < digits.count
type Multiplier = u32 where it < 10_000

// A scale, with the tens of its multiplier turned into places. A metric one needs no arithmetic.
pub data Steps { places_right: Int where -digits.count < it < digits.count, multiplier: Multiplier }

pub fn steps_of(scale: Scale) -> Steps {
  var multiplier = Int(scale.multiplier), places_right = -scale.places
  while multiplier % 10 == 0 {
    (multiplier, places_right) = (multiplier / 10, places_right + 1)
  }

  Steps { places_right, multiplier: u32(multiplier) }
}

pub inline fn Short.move_point_right(self, places: Places) -> Short {
  (out, kept) = (8 * places, 64 - 8 * places)
  Short {
    whole: (@whole >> out) | (@high <<% kept),
    high: (@high >> out) | (@low <<% kept),
    low: @low >> out,
    lost: @lost | (@whole <<% kept),
  }
}

pub inline fn Short.move_point_left(self, places: Places) -> Short {
  (out, kept) = (8 * places, 64 - 8 * places)
  Short {
    whole: @whole <<% out,
    high: (@high <<% out) | (@whole >> kept),
    low: (@low <<% out) | (@high >> kept),
    lost: @lost | (@low >> kept),
  }
}

pub inline fn Short.times(self, multiplier: Multiplier) -> Short {
  (low, from_low) = digits.multiply(@low, multiplier, 0)
  (high, from_high) = digits.multiply(@high, multiplier, from_low)
  (whole, excess) = digits.multiply(@whole, multiplier, from_high)
  Short { whole, high, low, lost: @lost | excess }
}

// The text of a number. The rest of each word is filler.
pub data Spelled { whole: u64, whole_size: u64, high: u64, low: u64, size: u64, lost: u64 }

// Spells it in its shortest form. The fraction includes its point.
pub inline fn Short.spell(self) -> Spelled {
  unused_bits = (@whole | (u64(1) << 56)).trailing_zeros() & 56
  high = @high <<% 8
  low = (@low <<% 8) | (@high >> 56)
  zero_bits = u64(low.leading_zeros()) +% if low == 0 { u64(high.leading_zeros()) } else { 0 }
  Spelled {
    whole: digits.toggle_text(@whole) >> unused_bits,
    whole_size: (64 -% u64(unused_bits)) >> 3,
    high: digits.toggle_text(high | point),
    low: digits.toggle_text(low),
    size: (199 -% u64(unused_bits) -% zero_bits) >> 3,
    lost: @lost | (@low >> 56),
  }
}
