// Converts a length that fits in three words of digits, with no branch, so that a loop over many
// becomes vector code. Any other is marked as lost, and left to lengths.stet.

import ./amounts { Amount }
import ./digits { are_digits, byte_at, leading_count, number_in }
import ./lengths { Scale }

// Eight digits, a point and sixteen more. `lost` isn't 0 if any digit didn't fit.
pub data Short { whole: u64, high: u64, low: u64, lost: u64 }

pub spec fn Short.is_valid(self) -> Bool {
  are_digits(@whole) and are_digits(@high) and are_digits(@low)
}

// Its value, in units of its last place.
pub spec fn Short.units(self) -> Int {
  claim result >= 0

  (number_in(@whole) * digits.limit + number_in(@high)) * digits.limit + number_in(@low)
}

// Counts through three words.
spec fn byte_among(first: u64, second: u64, third: u64, at: Int) -> u8 {
  if 0 <= at < 8 {
    byte_at(first, at)
  } else if 8 <= at < 16 {
    byte_at(second, at - 8)
  } else if 16 <= at < 24 {
    byte_at(third, at - 16)
  } else {
    0
  }
}

spec fn Short.digit(self, at: Int) -> u8 { byte_among(@whole, @high, @low, at) }

// Takes 16 bytes from the first digit of one of the lexer's numbers or references. Returns the
// value of its whole part, and the size of that in bytes unless it's lost.
pub inline fn parse_whole(first: u64, second: u64) -> (Short, u64) {
  (start, rest) = (digits.toggle_text(first), digits.toggle_text(second))
  used = digits.leading_bits(start)
  is_too_large = (used == 64) & (rest & 0xff < 10)
  whole = digits.align(start, used)
  (Short { whole, high: 0, low: 0, lost: if is_too_large { 1 } else { 0 } }, used >> 3)
}

// The same for all of a number, from 24 bytes.
pub inline fn parse(first: u64, second: u64, third: u64) -> (Short, u64) {
  start = digits.toggle_text(first)
  middle = digits.toggle_text(second)
  end = digits.toggle_text(third)
  used = digits.leading_bits(start)

  // These are the 16 bytes from where the point would be. A point becomes a 0.
  var high = ((start >> 8) >> Int((used -% 8) & 63)) | digits.align(middle, used)
  var low = ((middle >> 8) >> Int((used -% 8) & 63)) | digits.align(end, used)
  is_too_large = high & 0xff < 10
  high = if high & 0xff == point { high ^ point } else { high }

  in_high = before_first(digits.non_digits(high))
  in_low = if in_high == all_bits { before_first(digits.non_digits(low)) } else { 0 }
  high &= in_high
  low &= in_low
  length = Short {
    whole: digits.align(start, used),
    high: (high >> 8) | (low <<% 56),
    low: low >> 8,
    lost: if is_too_large { all_bits } else { in_low >> 56 },
  }

  (length, (used +% u64(in_high.count_ones()) +% u64(in_low.count_ones())) >> 3)
}

const all_bits = u64.max_value()
const point = u64('.' ^ '0')

// All the bits of the bytes before the first that has its top bit set.
inline fn before_first(top_bits: u64) -> u64 { ((top_bits & (0 -% top_bits)) >> 7) -% 1 }

type Places = Int where 1 <= it < digits.count
type Multiplier = u32 where it < 10_000

// A scale, with the tens of its multiplier turned into places. A metric one needs no arithmetic.
pub data Steps { places_right: Int where -digits.count < it < digits.count, multiplier: Multiplier }

pub spec fn Steps.are_for(self, scale: Scale) -> Bool {
  @places_right + scale.places >= 0
    and @multiplier * pow10(@places_right + scale.places) == scale.multiplier
}

pub fn steps_of(scale: Scale) -> Steps {
  claim result.are_for(scale)

  var multiplier = Int(scale.multiplier), places_right = -scale.places
  while multiplier % 10 == 0 {
    invariant places_right + scale.places >= 0
    invariant multiplier * pow10(places_right + scale.places) == scale.multiplier

    (multiplier, places_right) = (multiplier / 10, places_right + 1)
  }

  Steps { places_right, multiplier: u32(multiplier) }
}

pub inline fn Short.move_point_right(self, places: Places) -> Short {
  claim if result.lost == 0 { @lost == 0 }
  claim if result.lost == 0 and @is_valid() {
    result.is_valid() and result.units() == @units() * pow10(places)
  }

  (out, kept) = (8 * places, 64 - 8 * places)
  moved = Short {
    whole: (@whole >> out) | (@high <<% kept),
    high: (@high >> out) | (@low <<% kept),
    low: @low >> out,
    lost: @lost | (@whole <<% kept),
  }

  prove every at in 0..24 { moved.digit(at) == @digit(at + places) } by { cases places }
  prove if moved.lost == 0 {
    every at in 0..places { @digit(at) == 0 }
  } by {
    cases places
  }

  proof if moved.lost == 0 { moved_digits(self, moved, places) }
  moved
}

spec fn Short.text(self) -> [u8] {
  digits.text_of(@whole) + digits.text_of(@high) + digits.text_of(@low)
}

proof fn text_reads_back(short: Short) {
  require short.is_valid()

  claim short.text().size == 24, amounts.all_digits(short.text())
  claim every at in 0..24 { short.text()[at] == '0' + short.digit(at) }
  claim value_of_digits(short.text(), 10) == short.units()

  digits.text_reads_back(short.whole)
  digits.text_reads_back(short.high)
  digits.text_reads_back(short.low)
  prove pow10(8) == digits.limit by { unfold pow10(8) 9 }
  amounts.value_of_joined(digits.text_of(short.whole), digits.text_of(short.high))
  amounts.value_of_joined(
    digits.text_of(short.whole) + digits.text_of(short.high),
    digits.text_of(short.low),
  )
}

proof fn moved_digits(lower: Short, higher: Short, places: Places) {
  require every at in 0..24 { higher.digit(at) == lower.digit(at + places) }
  require every at in 0..places { lower.digit(at) == 0 }

  claim higher.is_valid() == lower.is_valid()
  claim if lower.is_valid() { higher.units() == lower.units() * pow10(places) }

  prove higher.is_valid() == lower.is_valid() by { cases places }

  if lower.is_valid() {
    text_reads_back(lower)
    text_reads_back(higher)
    amounts.leading_zeros(lower.text(), places)
    amounts.trailing_zeros(higher.text(), 24 - places)
    prove higher.text()[..24 - places] == lower.text()[places..]
  }
}

pub inline fn Short.move_point_left(self, places: Places) -> Short {
  claim if result.lost == 0 { @lost == 0 }
  claim if result.lost == 0 and @is_valid() {
    result.is_valid() and result.units() * pow10(places) == @units()
  }

  (out, kept) = (8 * places, 64 - 8 * places)
  moved = Short {
    whole: @whole <<% out,
    high: (@high <<% out) | (@whole >> kept),
    low: (@low <<% out) | (@high >> kept),
    lost: @lost | (@low >> kept),
  }

  prove if moved.lost == 0 {
    every at in 0..24 { @digit(at) == moved.digit(at + places) }
  } by {
    cases places
  }

  prove every at in 0..places { moved.digit(at) == 0 } by { cases places }
  proof if moved.lost == 0 { moved_digits(moved, self, places) }
  moved
}

pub inline fn Short.times(self, multiplier: Multiplier) -> Short {
  claim if result.lost == 0 { @lost == 0 }
  claim if result.lost == 0 and @is_valid() {
    result.is_valid() and result.units() == @units() * multiplier
  }

  (low, from_low) = digits.multiply(@low, multiplier, 0)
  (high, from_high) = digits.multiply(@high, multiplier, from_low)
  (whole, excess) = digits.multiply(@whole, multiplier, from_high)
  Short { whole, high, low, lost: @lost | excess }
}

// The text of a number. The rest of each word is filler.
pub data Spelled { whole: u64, whole_size: u64, high: u64, low: u64, size: u64, lost: u64 }

// Spells it in its shortest form. The fraction includes its point.
pub inline fn Short.spell(self) -> Spelled {
  unused_bits = (@whole | (u64(1) << 56)).trailing_zeros() & 56
  high = @high <<% 8
  low = (@low <<% 8) | (@high >> 56)
  zero_bits = u64(low.leading_zeros()) +% if low == 0 { u64(high.leading_zeros()) } else { 0 }
  Spelled {
    whole: digits.toggle_text(@whole) >> unused_bits,
    whole_size: (64 -% u64(unused_bits)) >> 3,
    high: digits.toggle_text(high | point),
    low: digits.toggle_text(low),
    size: (199 -% u64(unused_bits) -% zero_bits) >> 3,
    lost: @lost | (@low >> 56),
  }
}
