// Converts a length that fits in three words of digits, with no branch, so that a loop over many
// becomes vector code. Any other is marked as lost, and left to lengths.stet.

part proofs/short_lengths

import ./amounts { Amount, all_digits, amount_of, is_number, number_at }
import ./digits { are_digits, byte_at, leading_count, number_in }
import ./lengths { Scale }
import ./rounding { Decimals }
import ./short_rounding { Rounding }

// Eight digits, a point and sixteen more. `lost` isn't 0 if any digit didn't fit.
pub data Short { whole: u64, high: u64, low: u64, lost: u64 }

pub spec fn Short.is_valid(self) -> Bool {
  are_digits(@whole) and are_digits(@high) and are_digits(@low)
}

// Its value, in units of its last place.
pub spec fn Short.units(self) -> Int {
  claim result >= 0

  (number_in(@whole) * digits.limit + number_in(@high)) * digits.limit + number_in(@low)
}

// Counts through three words.
spec fn byte_among(first: u64, second: u64, third: u64, at: Int) -> u8 {
  if 0 <= at < 8 {
    byte_at(first, at)
  } else if 8 <= at < 16 {
    byte_at(second, at - 8)
  } else if 16 <= at < 24 {
    byte_at(third, at - 16)
  } else {
    0
  }
}

spec fn Short.digit(self, at: Int) -> u8 { byte_among(@whole, @high, @low, at) }

// Whether it has exactly this value, or is marked as lost.
pub spec fn Short.stands_for(self, amount: Amount) -> Bool {
  @lost != 0 or (@is_valid() and Amount { units: @units(), places: 16 }.equals(amount))
}

// Whether it has the digits of the text's first `size` bytes, of which `whole_size` come before any
// point. The text has been toggled.
spec fn Short.is_read_from(self, text: [u64; 3], whole_size: Int, size: Int) -> Bool {
  every at in 0..24 {
    from = at + whole_size - if at < 8 { 8 } else { 7 }
    @digit(at) == if 0 <= from < size { byte_among(text[0], text[1], text[2], from) } else { 0 }
  }
}

// Takes 16 bytes from the first digit of one of the lexer's numbers or references. Returns the
// value of its whole part, and the size of that in bytes unless it's lost.
pub inline fn parse_whole(first: u64, second: u64) -> (Short, u64) {
  spec text = [digits.toggle_text(first), digits.toggle_text(second), u64(0)]
  claim result.1 == leading_count(text[0])
  claim if result.1 > 0 and result.0.lost == 0 {
    byte_among(text[0], text[1], 0, result.1) > 9
      and result.0.is_read_from(text, result.1, result.1)
  }

  (start, rest) = (digits.toggle_text(first), digits.toggle_text(second))
  used = digits.leading_bits(start)
  is_too_large = (used == 64) & (rest & 0xff < 10)
  whole = digits.align(start, used)
  (Short { whole, high: 0, low: 0, lost: if is_too_large { 1 } else { 0 } }, used >> 3)
}

// The same for all of a number, from 24 bytes.
pub inline fn parse(first: u64, second: u64, third: u64) -> (Short, u64) {
  spec text = [digits.toggle_text(first), digits.toggle_text(second), digits.toggle_text(third)]
  spec whole_size = leading_count(text[0])
  claim if whole_size > 0 and result.0.lost == 0 {
    is_one_number(text, whole_size, result.1) and result.0.is_read_from(text, whole_size, result.1)
  }

  start = digits.toggle_text(first)
  middle = digits.toggle_text(second)
  end = digits.toggle_text(third)
  used = digits.leading_bits(start)

  // These are the 16 bytes from where the point would be.
  high = bytes_from(start, middle, used)
  low = bytes_from(middle, end, used)
  prove if whole_size > 0 {
    every at in 0..8 {
      byte_at(high, at) == byte_among(start, middle, 0, at + whole_size)
        and byte_at(low, at) == byte_among(middle, end, 0, at + whole_size)
    }
  }

  prove if whole_size > 0 {
    every at in 0..16 {
      byte_among(high, low, 0, at) == byte_among(start, middle, end, at + whole_size)
    }
  }

  (fraction, bits) = parse_fraction(high, low)
  length = Short { ..fraction, whole: digits.align(start, used) }

  prove every at in 8..24 { length.digit(at) == fraction.digit(at) }

  (length, (used +% bits) >> 3)
}

// Whether the first `size` bytes are digits, with a point after the whole part if that's there, and
// no digit follows them.
spec fn is_one_number(text: [u64; 3], whole_size: Int, size: Int) -> Bool {
  1 <= whole_size <= size < 24
    and (size > whole_size) == (byte_among(text[0], text[1], text[2], whole_size) == point)
    and byte_among(text[0], text[1], text[2], size) > 9
    and every at in 0..size {
      at == whole_size or byte_among(text[0], text[1], text[2], at) <= 9
    }
}

// The eight bytes that start after the first 8 to 64 bits of two words.
inline fn bytes_from(word: u64, next: u64, bits: u64) -> u64 {
  claim if 8 <= bits <= 64 and bits % 8 == 0 {
    every at in 0..8 {
      byte_at(result, at) == byte_among(word, next, 0, at + bits / 8)
    }
  }

  early = (word >> 8) >> Int((bits -% 8) & 63)
  late = digits.align(next, bits)
  prove if 8 <= bits <= 64 and bits % 8 == 0 {
    every at in 0..8 { byte_at(early, at) == byte_among(word, 0, 0, at + bits / 8) }
  }

  prove every at in 0..8 {
    (byte_at(early, at) != 0 or byte_at(early | late, at) == byte_at(late, at))
      and (byte_at(late, at) != 0 or byte_at(early | late, at) == byte_at(early, at))
  }

  early | late
}

// Reads any point and the digits after it, and returns how many bits they take up.
inline fn parse_fraction(first: u64, second: u64) -> (Short, u64) {
  spec size = result.1 / 8
  claim if result.0.lost == 0 {
    result.1 % 8 == 0
      and size < 16
      and (size > 0) == (byte_at(first, 0) == point)
      and byte_among(first, second, 0, size) > 9
      and (every at in 1..size { byte_among(first, second, 0, at) <= 9 })
      and every at in 8..24 {
        result.0.digit(at) == if at - 7 < size { byte_among(first, second, 0, at - 7) } else { 0 }
      }
  }

  is_too_large = first & 0xff < 10
  pointless = if first & 0xff == point { first ^ point } else { first }  // A point becomes a 0.
  in_high = leading_mask(pointless)
  in_low = if in_high == all_bits { leading_mask(second) } else { 0 }
  high = pointless & in_high
  low = second & in_low

  spec count = leading_count(pointless)
    + if in_high == all_bits { leading_count(second) } else { 0 }
  prove every at in 1..8 { byte_at(pointless, at) == byte_at(first, at) }
  prove if not is_too_large { (byte_at(pointless, 0) <= 9) == (byte_at(first, 0) == point) }
  prove is_too_large == (byte_at(first, 0) <= 9)
  prove u64(in_high.count_ones()) +% u64(in_low.count_ones()) == 8 * count
  prove (in_low >> 56 == 0) == (count < 16)
  prove every at in 0..8 {
    byte_at(high, at) == if at < count { byte_at(pointless, at) } else { 0 }
  }

  prove every at in 0..8 {
    byte_at(low, at) == if at + 8 < count { byte_at(second, at) } else { 0 }
  }

  fraction = Short {
    whole: 0,
    high: (high >> 8) | (low <<% 56),
    low: low >> 8,
    lost: if is_too_large { all_bits } else { in_low >> 56 },
  }

  prove every at in 8..24 { fraction.digit(at) == byte_among(high, low, 0, at - 7) }

  (fraction, u64(in_high.count_ones()) +% u64(in_low.count_ones()))
}

const all_bits = u64.max_value()
const point = u64('.' ^ '0')

// All the bits of the digits at the start of the word.
inline fn leading_mask(word: u64) -> u64 {
  claim result.count_ones() == 8 * leading_count(word)
  claim (result == all_bits) == (leading_count(word) == 8),
    (result >> 56 == 0) == (leading_count(word) < 8)
  claim every at in 0..8 {
    byte_at(word & result, at) == if at < leading_count(word) { byte_at(word, at) } else { 0 }
  }

  top_bits = digits.non_digits(word)
  ((top_bits & (0 -% top_bits)) >> 7) -% 1
}

type Places = Int where 1 <= it < digits.count
type Multiplier = u32 where it < 10_000

// A scale, with the tens of its multiplier turned into places. A metric one needs no arithmetic.
pub type Steps {
  pub readonly places_right: Int where -digits.count < it < digits.count,
  pub readonly multiplier: Multiplier,
  pub readonly rounding: Rounding?,  // It comes last, after any move.
  pub readonly scale: ProofOnly<Scale>,
}
  claim @places_right + @scale.places >= 0
  claim @multiplier * pow10(@places_right + @scale.places) == @scale.multiplier

pub spec fn Steps.decimals(self) -> Decimals? {
  if @rounding is some(wanted) { wanted.decimals } else { none }
}

pub fn steps_of(scale: Scale, decimals: Decimals?) -> Steps {
  claim result.scale == scale, result.decimals() == decimals

  var multiplier = Int(scale.multiplier), places_right = -scale.places
  while multiplier % 10 == 0 {
    (multiplier, places_right) = (multiplier / 10, places_right + 1)
  }

  Steps {
    places_right,
    multiplier: u32(multiplier),
    rounding: decimals.map(count => Rounding.new(count)),
    scale: proof_only(scale),
  }
}

pub spec fn Short.with_point_moved(self, steps: Steps) -> Short {
  right = steps.places_right
  if right > 0 {
    @move_point_right(right)
  } else if right < 0 {
    @move_point_left(-right)
  } else {
    self
  }
}

pub spec fn Short.scaled(self, steps: Steps) -> Short {
  if steps.multiplier == 1 {
    @with_point_moved(steps)
  } else {
    @with_point_moved(steps).times(steps.multiplier)
  }
}

pub spec fn Short.rounded(self, steps: Steps) -> Short {
  if steps.rounding is some(wanted) { wanted.of_short(self) } else { self }
}

pub inline fn Short.move_point_right(self, places: Places) -> Short {
  claim if result.lost == 0 { @lost == 0 }
  claim if result.lost == 0 and @is_valid() {
    result.is_valid() and result.units() == @units() * pow10(places)
  }

  (out, kept) = (8 * places, 64 - 8 * places)
  moved = Short {
    whole: (@whole >> out) | (@high <<% kept),
    high: (@high >> out) | (@low <<% kept),
    low: @low >> out,
    lost: @lost | (@whole <<% kept),
  }

  prove every at in 0..24 { moved.digit(at) == @digit(at + places) } by { cases places }
  prove if moved.lost == 0 {
    every at in 0..places { @digit(at) == 0 }
  } by {
    cases places
  }

  proof if moved.lost == 0 { moved_digits(self, moved, places) }
  moved
}

pub inline fn Short.move_point_left(self, places: Places) -> Short {
  claim if result.lost == 0 { @lost == 0 }
  claim if result.lost == 0 and @is_valid() {
    result.is_valid() and result.units() * pow10(places) == @units()
  }

  (out, kept) = (8 * places, 64 - 8 * places)
  moved = Short {
    whole: @whole <<% out,
    high: (@high <<% out) | (@whole >> kept),
    low: (@low <<% out) | (@high >> kept),
    lost: @lost | (@low >> kept),
  }

  prove if moved.lost == 0 {
    every at in 0..24 { @digit(at) == moved.digit(at + places) }
  } by {
    cases places
  }

  prove every at in 0..places { moved.digit(at) == 0 } by { cases places }
  proof if moved.lost == 0 { moved_digits(moved, self, places) }
  moved
}

pub inline fn Short.times(self, multiplier: Multiplier) -> Short {
  claim if result.lost == 0 { @lost == 0 }
  claim if result.lost == 0 and @is_valid() {
    result.is_valid() and result.units() == @units() * multiplier
  }

  (low, from_low) = digits.multiply(@low, multiplier, 0)
  (high, from_high) = digits.multiply(@high, multiplier, from_low)
  (whole, excess) = digits.multiply(@whole, multiplier, from_high)
  Short { whole, high, low, lost: @lost | excess }
}

// The text of a number. The rest of each word is filler.
pub data Spelled { whole: u64, whole_size: u64, high: u64, low: u64, size: u64, lost: u64 }

pub spec fn Spelled.text(self) -> [u8] { range_list(0, @size).map(at => @byte(at)) }

pub spec fn Spelled.byte(self, at: Int) -> u8 {
  if at < @whole_size {
    byte_among(@whole, 0, 0, at)
  } else {
    byte_among(@high, @low, 0, at - @whole_size)
  }
}

pub spec fn Spelled.fits(self) -> Bool {
  1 <= @whole_size <= 8 and @whole_size <= @size <= @whole_size + 16
}

// Whether it's this number in its shortest form, unless it's empty.
pub spec fn Spelled.spells(self, number: Short) -> Bool {
  @size == 0
    or (number.lost == 0
      and if number.is_valid() { @fits() and @text() == amounts.unsigned(number.units(), 16) })
}

// A Spelled has three words for its text.
const text_bits: u64 = 3 * 64

// The zero bits at the end take in part of the last digit, so the size is rounded up to whole
// bytes.
const partial_byte: u64 = 7

// Spells it in its shortest form. The fraction includes its point.
pub inline fn Short.spell(self) -> Spelled {
  claim if result.lost == 0 { @lost == 0 }
  claim if result.lost == 0 and @is_valid() {
    result.fits() and result.text() == amounts.unsigned(@units(), 16)
  }

  claim if result.lost == 0 and @is_valid() { result.has_fraction_of(self) }

  unused_bits = unused_bits_of(@whole)
  high = @high <<% 8
  low = (@low <<% 8) | (@high >> 56)
  zero_bits = zero_bits_of(high, low)
  spelled = Spelled {
    whole: digits.toggle_text(@whole) >> unused_bits,
    whole_size: (64 -% u64(unused_bits)) >> 3,
    high: digits.toggle_text(high | point),
    low: digits.toggle_text(low),
    size: (text_bits + partial_byte -% u64(unused_bits) -% zero_bits) >> 3,
    lost: @lost | (@low >> 56),
  }

  proof if spelled.lost == 0 and @is_valid() {
    start = unused_bits / 8
    fraction_size = 16 - zero_bits / 8
    prove every at in 1..16 { byte_among(high, low, 0, at) == @digit(at + 7) }
    prove every at in 0..8 - start { byte_at(spelled.whole, at) == '0' + @digit(start + at) }

    spelled_without_zeros(self, spelled, start, max(7 + fraction_size, 8))
  }

  spelled
}

// How many bits the zeros at the start take up, though the last digit always stays.
pub inline fn unused_bits_of(whole: u64) -> Int {
  claim 0 <= result < 64, result % 8 == 0
  claim every at in 0..8 {
    if 8 * at < result { byte_at(whole, at) == 0 }
  }

  claim every at in 0..7 {
    if 8 * at == result { byte_at(whole, at) != 0 }
  }

  (whole | (u64(1) << 56)).trailing_zeros() & 56
}

// How many bits of zeros end two words.
inline fn zero_bits_of(high: u64, low: u64) -> u64 {
  claim result <= 128
  claim if are_digits(high) and are_digits(low) { result == 128 or result % 8 >= 4 }
  claim every at in 0..16 {
    if at >= 16 - result / 8 { byte_among(high, low, 0, at) == 0 }
  }

  claim every at in 0..16 {
    if at == 15 - result / 8 { byte_among(high, low, 0, at) != 0 }
  }

  u64(low.leading_zeros()) +% if low == 0 { u64(high.leading_zeros()) } else { 0 }
}
