// Writes the two kinds of token that a join changes.

import ./lengths { Scale }
import ./lexer { max_word_size }
import ./numbering { Number }
import ./problems { Problem }

pub inline fn add_reference(number: Number, edit out: List<u8>) {
  out.push('#')
  out.extend_number(number, 10)
}

// The limit is checked again, so that the joined model can be joined in its turn.
pub inline fn add_length(length: [u8], scale: Scale, edit out: List<u8>) fails Problem {
  start = out.size
  scale.add_scaled(length, edit out)
  if out.size - start > max_word_size { fail :converted_too_long }
}
