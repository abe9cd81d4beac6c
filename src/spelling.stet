// Writes the kinds of token that a join changes.

import ./amounts { Amount, amount_of, is_number, number_at, shortest }
import ./lengths { Scale }
import ./lexer { max_word_size }
import ./moves { Axis }
import ./numbering { Number, Renumbering }
import ./offsets { Offset }
import ./problems { Problem }
import ./rounding { Decimals, written }
import ./transforms { Transform }

// Where the reference or the number with this first digit starts, counting its # or minus sign.
pub spec fn token_start(text: [u8], first_digit: Int) -> Int {
  if text.get(first_digit - 1) is some('#' | '-') { first_digit - 1 } else { first_digit }
}

pub spec fn token_end(text: [u8], first_digit: Int) -> Int {
  first_digit + number_at(text, first_digit).size
}

// The number of the entity that the reference with this first digit names.
pub spec fn named_at(text: [u8], first_digit: Int) -> Int {
  value_of_digits(number_at(text, first_digit), 10)
}

// What the joined model has in place of the token with this first digit.
pub spec fn new_token(
  text: [u8],
  first_digit: Int,
  scale: Scale,
  offset: Offset?,
  decimals: Decimals?,
  renumbering: Renumbering,
) -> [u8] {
  match text.get(first_digit - 1) {
    some('#') => ['#'] + signed_decimal(renumbering.target(named_at(text, first_digit)) else 0)
    some('-') => new_length(['-'] + number_at(text, first_digit), scale, offset, decimals)
    else => new_length(number_at(text, first_digit), scale, offset, decimals)
  }
}

// It's converted, then moved, and then rounded.
pub spec fn new_length(number: [u8], scale: Scale, offset: Offset?, decimals: Decimals?) -> [u8] {
  written(new_amount(number, scale, offset), decimals)
}

spec fn new_amount(number: [u8], scale: Scale, offset: Offset?) -> Amount {
  converted = scale.apply(amount_of(number))
  if offset is some(by) { converted.plus(by.amount()) } else { converted }
}

spec fn offset_of(transform: Transform, axis: Axis?) -> Offset? {
  if transform.move is some(move) and axis is some(known) { move.along(known) } else { none }
}

pub inline fn add_reference(number: Number, edit out: List<u8>) {
  claim out == old out + ['#'] + signed_decimal(number)

  out.push('#')
  out.extend_number(number, 10)
}

// Adds a length as the joined model has it. It has an axis only if it's a coordinate.
pub inline fn add_length(length: [u8], axis: Axis?, transform: Transform, edit out: List<u8>)
    fails Problem {
  spec offset = offset_of(transform, axis)
  spec unrounded = shortest(new_amount(length, transform.scale, offset))
  claim if is_number(length) {
    if succeeds {
      out == old out + new_length(length, transform.scale, offset, transform.decimals)
    } else {
      out == old out + unrounded
    }
  }

  claim if is_number(length) { fails == (unrounded.size > max_word_size) }

  start = out.size
  add_unrounded(length, axis, transform, edit out)
  proof rounding.text_rounds_as_amount(
    new_amount(length, transform.scale, offset),
    transform.decimals,
  )
  rounding.round(start, transform.decimals, edit out)
}

// The limit is checked again, so that the joined model can be joined in its turn. That's done
// before any rounding, so that the same joins are refused with it and without.
pub inline fn add_unrounded(length: [u8], axis: Axis?, transform: Transform, edit out: List<u8>)
    fails Problem {
  spec text = shortest(new_amount(length, transform.scale, offset_of(transform, axis)))
  claim if is_number(length) {
    out == old out + text and fails == (text.size > max_word_size)
  }

  start = out.size
  if transform.offset_along(axis) is some(offset) {
    offset.add_moved(length, transform.scale, edit out)
    if out.size - start > max_word_size { fail :moved_too_long }
  } else {
    transform.scale.add_scaled(length, edit out)
    if out.size - start > max_word_size { fail :converted_too_long }
  }
}
