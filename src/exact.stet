// Does exact arithmetic on decimal numbers of any size.

import big
import ./amounts { Amount, amount_of, is_number, shortest }
import ./lengths { Scale }
import ./numerals

// It's units / 10^places.
pub data Exact { units: big.Integer, places: Size }

pub spec fn Exact.amount(self) -> Amount { Amount { units: @units.value(), places: @places } }

// The number is one of the lexer's.
pub fn Exact.read(number: [u8]) -> Exact {
  claim if is_number(number) { result.amount() == amount_of(number) }

  digits = number.filter(byte => byte.is_digit()).into_text() else panic("digits are text")
  size = big.Nat.parse_decimal(digits) else panic("a number has digits, and isn't very long")
  Exact {
    units: big.Integer.from_sign_and_magnitude(number[0] == '-', size),
    places: max(number.size - 1 - number.find_or_end('.'), 0),
  }
}

pub fn Exact.scaled(self, scale: Scale) -> Exact {
  claim result.amount() == scale.apply(@amount())

  Exact { units: @units.mul_int(scale.multiplier), places: @places + scale.places }
}

pub fn Exact.plus(self, other: Exact) -> Exact {
  claim result.amount() == @amount().plus(other.amount())

  Exact {
    units: times_power_of_ten(@units, other.places).add(times_power_of_ten(other.units, @places)),
    places: @places + other.places,
  }
}

pub fn Exact.minus(self, other: Exact) -> Exact {
  claim result.amount() == @amount().plus(other.amount().negated())

  @plus(Exact { ..other, units: other.units.neg() })
}

pub fn times_power_of_ten(number: big.Integer, exponent: Size) -> big.Integer {
  claim result.value() == number.value() * pow10(exponent)

  proof pow10_is_a_power(exponent)
  number.mul(big.Integer.from_int(10).pow(exponent))
}

// Adds its shortest form.
pub fn Exact.spell(self, edit out: List<u8>) {
  claim out == old out + shortest(@amount())

  if @units.negative { out.push('-') }
  start = out.size
  out.extend(@units.magnitude.decimal())
  numerals.shorten(start, @places, edit out)
}

proof fn pow10_is_a_power(exponent: Size) {
  decreases exponent

  claim big.power(10, exponent) == pow10(exponent)

  if exponent > 0 { pow10_is_a_power(exponent - 1) }
}
