// Writes the kinds of token that a join changes.

import ./amounts { amount_of, is_number, number_at }
import ./lengths { Scale }
import ./lexer { max_word_size }
import ./numbering { Number, Renumbering }
import ./offsets { Offset }
import ./problems { Problem }
import ./rounding { Decimals, written }

// Where the reference or the number with this first digit starts, counting its # or minus sign.
pub spec fn token_start(text: [u8], first_digit: Int) -> Int {
  if text.get(first_digit - 1) is some('#' | '-') { first_digit - 1 } else { first_digit }
}

pub spec fn token_end(text: [u8], first_digit: Int) -> Int {
  first_digit + number_at(text, first_digit).size
}

// The number of the entity that the reference with this first digit names.
pub spec fn named_at(text: [u8], first_digit: Int) -> Int {
  value_of_digits(number_at(text, first_digit), 10)
}

// What the joined model has in place of the token with this first digit.
pub spec fn new_token(
  text: [u8],
  first_digit: Int,
  scale: Scale,
  offset: Offset?,
  decimals: Decimals?,
  renumbering: Renumbering,
) -> [u8] {
  match text.get(first_digit - 1) {
    some('#') => ['#'] + signed_decimal(renumbering.target(named_at(text, first_digit)) else 0)
    some('-') => new_length(['-'] + number_at(text, first_digit), scale, offset, decimals)
    else => new_length(number_at(text, first_digit), scale, offset, decimals)
  }
}

// It's converted, then moved, and then rounded.
pub spec fn new_length(number: [u8], scale: Scale, offset: Offset?, decimals: Decimals?) -> [u8] {
  converted = scale.apply(amount_of(number))
  written(if offset is some(by) { converted.plus(by.amount()) } else { converted }, decimals)
}

pub inline fn add_reference(number: Number, edit out: List<u8>) {
  claim out == old out + ['#'] + signed_decimal(number)

  out.push('#')
  out.extend_number(number, 10)
}

// The limit is checked again, so that the joined model can be joined in its turn. That's done
// before any rounding, so that the same joins are refused with it and without.
pub inline fn add_length(length: [u8], scale: Scale, decimals: Decimals?, edit out: List<u8>)
    fails Problem {
  claim if is_number(length) {
    if succeeds {
      out == old out + new_length(length, scale, none, decimals)
    } else {
      out == old out + scale.spelling(length)
    }
  }

  claim if is_number(length) { fails == (scale.spelling(length).size > max_word_size) }

  start = out.size
  scale.add_scaled(length, edit out)
  if out.size - start > max_word_size { fail :converted_too_long }
  proof rounding.text_rounds_as_amount(scale.apply(amount_of(length)), decimals)
  rounding.round(start, decimals, edit out)
}

pub fn add_coordinate(
  number: [u8],
  scale: Scale,
  offset: Offset,
  decimals: Decimals?,
  edit out: List<u8>,
) fails Problem {
  claim if is_number(number) {
    if succeeds {
      out == old out + new_length(number, scale, offset, decimals)
    } else {
      out == old out + offset.spelling(number, scale)
    }
  }

  claim if is_number(number) {
    fails == (offset.spelling(number, scale).size > max_word_size)
  }

  start = out.size
  offset.add_moved(number, scale, edit out)
  if out.size - start > max_word_size { fail :moved_too_long }
  proof rounding.text_rounds_as_amount(
    scale.apply(amount_of(number)).plus(offset.amount()),
    decimals,
  )
  rounding.round(start, decimals, edit out)
}
