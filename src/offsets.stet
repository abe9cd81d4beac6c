// Adds an offset to a coordinate. Nothing is ever rounded.

import ./amounts { Amount, amount_of, is_number, shortest }
import ./exact { Exact }
import ./lengths { Scale }
import ./lexer { max_word_size }

// How far a model moves along one axis, in the output's unit.
pub type Offset { pub readonly size: Exact }

// The number is one of the lexer's.
pub fn Offset.new(number: [u8], scale: Scale) -> Offset {
  claim if is_number(number) { result.amount() == scale.apply(amount_of(number)) }

  Offset { size: Exact.read(number).scaled(scale) }
}

pub spec fn Offset.amount(self) -> Amount { @size.amount() }

pub fn Offset.is_zero(self) -> Bool { @size.units.is_zero() }

// The text that a coordinate gets, on either way.
pub spec fn Offset.spelling(self, number: [u8], scale: Scale) -> [u8] {
  shortest(scale.apply(amount_of(number)).plus(@amount()))
}

// Adds the coordinate, converted and then moved, in its shortest form.
pub fn Offset.add_moved(self, number: [u8], scale: Scale, edit out: List<u8>) {
  require 1 <= number.size <= max_word_size

  claim if is_number(number) { out == old out + @spelling(number, scale) }

  Exact.read(number).scaled(scale).plus(@size).spell(edit out)
}
