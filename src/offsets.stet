// Adds an offset to a coordinate. Nothing is ever rounded.

import ./amounts { Amount, amount_of, is_number, shortest }
import ./exact { Exact }
import ./lengths { Scale }
import ./lexer { max_word_size }

// How far a model moves along one axis, in the output's unit.
pub type Offset { pub readonly size: Exact, small_units: i128? }
  claim if @small_units is some(units) { units == @size.units.value() }

// The number is one of the lexer's.
pub fn Offset.new(number: [u8], scale: Scale) -> Offset {
  claim if is_number(number) { result.amount() == scale.apply(amount_of(number)) }

  size = Exact.read(number).scaled(scale)
  Offset { size, small_units: size.units.to_i128() }
}

pub spec fn Offset.amount(self) -> Amount { @size.amount() }

pub fn Offset.is_zero(self) -> Bool { @size.units.is_zero() }

// The text that a coordinate gets, on either way.
pub spec fn Offset.spelling(self, number: [u8], scale: Scale) -> [u8] {
  shortest(scale.apply(amount_of(number)).plus(@amount()))
}

// Adds the coordinate, converted and then moved, in its shortest form.
pub fn Offset.add_moved(self, number: [u8], scale: Scale, edit out: List<u8>) {
  require 1 <= number.size <= max_word_size

  claim if is_number(number) { out == old out + @spelling(number, scale) }

  if @small_sum(number, scale) is some((units, places)) and -half * half < units < half * half {
    spell_small(units, places, edit out)
  } else {
    Exact.read(number).scaled(scale).plus(@size).spell(edit out)
  }
}

// Half of the digits that a small sum may have, and as many as fit an Int.
const half_size = 18
const half = powers_of_ten[half_size]
const powers_of_ten: [i128; 2 * half_size + 1] = all_powers_of_ten()

fn all_powers_of_ten() -> [i128; 2 * half_size + 1] {
  var powers = [i128(1); 2 * half_size + 1]
  for exponent in 1..powers.size { powers[exponent] = powers[exponent - 1] * 10 }
  powers
}

// Returns the sum's units and places, if the work fits an i128, which needs no allocation.
inline fn Offset.small_sum(self, number: [u8], scale: Scale) -> (i128, Size)? {
  if number.size > 30 { return none }

  (units, own_places) = read_small(number)
  places = own_places + scale.places
  common = max(places, @size.places)
  coordinate = try with_zeros(units * scale.multiplier, common - places)
  offset = try with_zeros(try @small_units, common - @size.places)
  (try coordinate.checked_add(offset), common)
}

inline fn read_small(number: [u8]) -> (i128, Size) {
  is_negative = number[0] == '-'
  var value: i128 = 0, places = 0
  for at in Int(is_negative)..number.size {
    if number[at] == '.' {
      places = number.size - 1 - at
    } else {
      value = value * 10 + (number[at] - '0')
    }
  }

  (if is_negative { -value } else { value }, places)
}

inline fn with_zeros(units: i128, count: Size) -> i128? {
  units.checked_mul(try powers_of_ten.get(count))
}

inline fn spell_small(units: i128, places: Size, edit out: List<u8>) {
  if units < 0 { out.push('-') }
  start = out.size
  size = units.abs()
  if size < half {
    out.extend_number(Int(size), 10)
  } else {
    // The 1 that's put before the low half keeps its leading zeros.
    out.extend_number(Int(size / half), 10)
    middle = out.size
    out.extend_number(Int(half + size % half), 10)
    out.remove(middle)
  }

  exact.place_point(start, places, edit out, proof_only(size))
}
