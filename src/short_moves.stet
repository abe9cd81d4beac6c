// Adds an offset to a short length, with no branch, so that a loop over many becomes vector code.
// A sum that doesn't fit is marked as lost, and left to offsets.stet.

import ./amounts { Amount }
import ./digits { are_digits, number_in }
import ./offsets { Offset }
import ./short_lengths { Short, Spelled }
import ./exact

// A Short with a sign and eight more digits before it, since a survey grid's origin is far away.
pub data Wide { is_negative: Bool, top: u64, rest: Short }

pub spec fn Wide.is_valid(self) -> Bool { are_digits(@top) and @rest.is_valid() }

// How far it is from zero, in units of its last place.
pub spec fn Wide.size(self) -> Int { number_in(@top) * pow10(24) + @rest.units() }

pub spec fn Wide.amount(self) -> Amount {
  Amount { units: if @is_negative { -@size() } else { @size() }, places: 16 }
}

// Whether it has exactly this value, or is marked as lost.
pub spec fn Wide.stands_for(self, amount: Amount) -> Bool {
  @rest.lost != 0 or (@is_valid() and @amount().equals(amount))
}

pub const lost = Wide {
  is_negative: false,
  top: 0,
  rest: Short { whole: 0, high: 0, low: 0, lost: 1 },
}

pub fn Wide.of(offset: Offset) -> Wide {
  claim result.stands_for(offset.amount())

  more_places = Size.of(16 - offset.size.places) else return lost
  units = exact.times_power_of_ten(offset.size.units, more_places)
  var left = units.abs().to_i128() else return lost
  low = take_word(edit left)
  high = take_word(edit left)
  whole = take_word(edit left)
  top = take_word(edit left)
  if left != 0 { return lost }

  wide = Wide { is_negative: units.negative, top, rest: Short { whole, high, low, lost: 0 } }
  prove wide.amount().units == units.value()
  proof pow10_of_sum(more_places, offset.size.places)
  wide
}

fn take_word(edit units: i128) -> u64 {
  claim are_digits(result), units * digits.limit + number_in(result) == old units

  word = digits.of_value(Int(units % digits.limit))
  units /= digits.limit
  word
}

// If the signs differ, it adds to its own nines' complement. A carry out of that means that the
// other is larger, and the sum is then one short. With none, the sum is the complement of the
// answer.
pub inline fn Wide.plus(self, other: Wide) -> Wide {
  claim if result.rest.lost == 0 { @rest.lost == 0 and other.rest.lost == 0 }
  claim if result.rest.lost == 0 and @is_valid() and other.is_valid() {
    result.is_valid() and result.amount().units == @amount().units + other.amount().units
  }

  subtracts = @is_negative != other.is_negative
  first = @complement_if(subtracts)
  carry = first.add_digits(other, 0).1
  is_larger = subtracts & (carry == 0)
  sum = first.add_digits(other, if subtracts { carry } else { 0 }).0.complement_if(is_larger)
  Wide {
    is_negative: other.is_negative != is_larger,
    top: sum.top,
    rest: Short {
      ..sum.rest,
      lost: @rest.lost | other.rest.lost | if subtracts { 0 } else { carry },
    },
  }
}

inline fn Wide.complement_if(self, is_wanted: Bool) -> Wide {
  claim if @is_valid() {
    result.is_valid() and result.size() == if is_wanted { pow10(32) - 1 - @size() } else { @size() }
  }

  Wide {
    ..self,
    top: digits.complement_if(@top, is_wanted),
    rest: Short {
      ..@rest,
      whole: digits.complement_if(@rest.whole, is_wanted),
      high: digits.complement_if(@rest.high, is_wanted),
      low: digits.complement_if(@rest.low, is_wanted),
    },
  }
}

// Ignores the signs, and returns the carry too.
inline fn Wide.add_digits(self, other: Wide, carry: u64) -> (Wide, u64) {
  claim if @is_valid() and other.is_valid() and carry <= 1 {
    result.0.is_valid()
      and result.1 <= 1
      and result.1 * pow10(32) + result.0.size() == @size() + other.size() + carry
  }

  (low, from_low) = digits.add(@rest.low, other.rest.low, carry)
  (high, from_high) = digits.add(@rest.high, other.rest.high, from_low)
  (whole, from_whole) = digits.add(@rest.whole, other.rest.whole, from_high)
  (top, excess) = digits.add(@top, other.top, from_whole)
  (Wide { is_negative: false, top, rest: Short { whole, high, low, lost: 0 } }, excess)
}

// The text of a Wide: a minus sign or none, the first bytes of `top`, and then the rest.
pub data WideText { sign_size: u64, top: u64, top_size: u64, rest: Spelled }

pub spec fn WideText.text(self) -> [u8] {
  (if @sign_size == 1 { ['-'] } else { [] }) + @top_text() + @rest.text()
}

pub spec fn WideText.top_text(self) -> [u8] {
  range_list(0, min(@top_size, 8)).map(at => digits.byte_at(@top, at))
}

pub spec fn WideText.fits(self) -> Bool { @sign_size <= 1 and @top_size <= 8 and @rest.fits() }

// Spells it in its shortest form.
pub inline fn Wide.spell(self) -> WideText {
  claim if result.rest.lost == 0 { @rest.lost == 0 }
  claim if result.rest.lost == 0 and @is_valid() {
    result.fits() and result.text() == amounts.shortest(@amount())
  }

  has_top = @top != 0
  is_zero = @top | @rest.whole | @rest.high | @rest.low == 0
  unused_bits = short_lengths.unused_bits_of(@top)
  rest = @rest.spell()
  text = WideText {
    sign_size: if @is_negative & (not is_zero) { 1 } else { 0 },
    top: digits.toggle_text(@top) >> unused_bits,
    top_size: if has_top { (64 -% u64(unused_bits)) >> 3 } else { 0 },
    rest: Spelled {
      ..rest,
      whole: if has_top { digits.toggle_text(@rest.whole) } else { rest.whole },
      whole_size: if has_top { 8 } else { rest.whole_size },
      size: if has_top { rest.size +% 8 -% rest.whole_size } else { rest.size },
    },
  }

  proof if rest.lost == 0 and @is_valid() {
    digits.only_zero_is_zero(@top)
    digits.only_zero_is_zero(@rest.whole)
    digits.only_zero_is_zero(@rest.high)
    digits.only_zero_is_zero(@rest.low)
    prove is_zero == (@size() == 0)
    prove text.fits()
    if has_top {
      start = unused_bits / 8
      prove every at in 0..8 - start {
        digits.byte_at(text.top, at) == digits.byte_at(digits.toggle_text(@top), start + at)
      }

      prove text.top_text() == digits.text_of(@top)[start..]
      short_lengths.spelled_after_top(@top, start, @rest, text.rest)
    }

    prove text.top_text() + text.rest.text() == amounts.unsigned(@size(), 16)
  }

  text
}
