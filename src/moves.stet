// Reads the --move options, such as 2=120m,-45.5m,0.

import ./amounts { is_number }
import ./lengths { Unit }
import ./lexer { max_word_size }
import ./offsets { Offset }
import ./schema { Mark, Schema }

// They're in the order of a point's values.
pub table Axis | mark: Mark {
  x            | :x
  y            | :y
  z            | :z
}

// An offset of zero is none, since a coordinate on its axis is written as a length is.
pub data Move { offsets: [Offset?; 3] }

pub fn Move.along(self, axis: Axis) -> read Offset? { @offsets[Int(axis)] }

pub type Mistake =
  | malformed
  | no_such_input
  | repeated
  | inexact_unit(from: Unit, to: Unit)
  | unmarked(Axis)

pub fn Mistake.message(self) -> Text {
  match self {
    :malformed => "expected an input's number and three offsets, such as 2=120m,-45.5m,0"
    :no_such_input => "there's no such input"
    :repeated => "that input already has a move"
    :inexact_unit(from, to) => "lengths in {from.name} can't all be written exactly in {to.name}"
    :unmarked(axis) => "the schema marks no field as {axis.name} or points"
  }
}

pub data BadMove { option: Text, mistake: Mistake }

// Returns each input's move, if it has one.
pub fn parse(options: [Text], input_count: Size, unit: Unit, schema: Schema) -> List<Move?>
    fails BadMove {
  var moves = List<Move?>.filled(input_count, none)
  for option in options {
    {
      (number, move) = parse_move(option, unit)
      if not (1 <= number <= input_count) { fail Mistake.no_such_input }
      if moves[number - 1] is not none { fail Mistake.repeated }
      for axis in Axis.all {
        is_marked = schema.has_mark(axis.mark) or schema.has_mark(:points)
        if move.along(axis) is not none and not is_marked { fail Mistake.unmarked(axis) }
      }

      moves[number - 1] = move
    } catch mistake {
      fail BadMove { option, mistake }
    }
  }

  moves
}

fn parse_move(option: Str, unit: Unit) -> (Int, Move) fails Mistake {
  (input, some(listed)) = option.cut('=') else fail :malformed
  number = input.parse_digits(10) else fail :malformed
  [x, y, z] = listed.split(',').list() else fail :malformed
  (number, Move { offsets: [parse_offset(x, unit), parse_offset(y, unit), parse_offset(z, unit)] })
}

const of_offsets = ascii_set("-0123456789.")

fn parse_offset(text: Str, to: Unit) -> Offset? fails Mistake {
  if text == "0" { return none }

  number = text[..text.skip(0, of_offsets)]
  from = Unit.from_name(text[number.size..]) else fail :malformed
  if number.size > max_word_size or not is_well_spelled(number) { fail :malformed }

  offset = Offset.new(number, lengths.scale_between(from, to) else fail :inexact_unit(from, to))
  if offset.is_zero() { none } else { offset }
}

fn is_well_spelled(number: [u8]) -> Bool {
  claim result == is_number(number)

  (whole, fraction) = (number.strip_prefix("-") else number).cut('.')
  are_digits(whole) and are_digits(fraction else "0")
}

fn are_digits(text: [u8]) -> Bool { not text.is_empty() and text.all(byte => byte.is_digit()) }
