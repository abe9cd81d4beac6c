// Adds an offset to a coordinate. Nothing is ever rounded.

import ./amounts { Amount, amount_of, digits_in, is_number, shortest }
import ./exact { Exact }
import ./lengths { Scale, Unit, in_micrometers }
import ./lexer { max_word_size }
import ./numerals { max_int_digits }

// How far a model moves along one axis, in the output's unit.
pub type Offset { pub readonly size: Exact, small_units: i128? }
  claim if @small_units is some(units) { units == @size.units.value() }

// The number is one of the lexer's.
pub fn Offset.new(number: [u8], scale: Scale) -> Offset {
  claim if is_number(number) { result.amount() == scale.apply(amount_of(number)) }

  size = Exact.read(number).scaled(scale)
  Offset { size, small_units: size.units.to_i128() }
}

pub spec fn Offset.amount(self) -> Amount { @size.amount() }

pub fn Offset.is_zero(self) -> Bool { @size.units.is_zero() }

// The text that a coordinate gets, on either way, unless it's then rounded.
pub spec fn Offset.spelling(self, number: [u8], scale: Scale) -> [u8] {
  shortest(scale.apply(amount_of(number)).plus(@amount()))
}

// A coordinate ends up exactly where it was plus its offset, whatever their units and the output's.
pub proof fn move_is_exact(
  to: Unit,
  number: [u8],
  unit: Unit,
  scale: Scale,
  by: [u8],
  by_unit: Unit,
  by_scale: Scale,
  offset: Offset,
) {
  require lengths.scale_between(unit, to) == scale, lengths.scale_between(by_unit, to) == by_scale
  require offset.amount() == by_scale.apply(amount_of(by))

  spec moved = offset.spelling(number, scale)
  claim is_number(moved)
  claim in_micrometers(moved, to)
    .equals(in_micrometers(number, unit).plus(in_micrometers(by, by_unit)))

  first = scale.apply(amount_of(number))
  sum = first.plus(offset.amount())
  amounts.shortest_reads_back(sum)
  lengths.scale_keeps_size(number, unit, to, scale)
  lengths.scale_keeps_size(by, by_unit, to, by_scale)
  amounts.equal_sums(
    first.times(to.micrometers),
    in_micrometers(number, unit),
    offset.amount().times(to.micrometers),
    in_micrometers(by, by_unit),
  )
  amounts.equal_to_the_same(
    sum.times(to.micrometers),
    in_micrometers(moved, to),
    in_micrometers(number, unit).plus(in_micrometers(by, by_unit)),
  )
}

// Nothing is stretched or pulled apart: two coordinates on one axis stay as far apart as they were.
pub proof fn move_is_rigid(first: [u8], second: [u8], scale: Scale, offset: Offset) {
  spec start = scale.apply(amount_of(first))
  spec end = scale.apply(amount_of(second))
  spec new_start = amount_of(offset.spelling(first, scale))
  spec new_end = amount_of(offset.spelling(second, scale))
  claim new_end.plus(new_start.negated()).equals(end.plus(start.negated()))

  (exact_start, exact_end) = (start.plus(offset.amount()), end.plus(offset.amount()))
  amounts.shortest_reads_back(exact_start)
  amounts.equal_sums(new_end, exact_end, new_start.negated(), exact_start.negated())
  amounts.same_term_cancels(end, start, offset.amount())
}

// Adds the coordinate, converted and then moved, in its shortest form.
pub fn Offset.add_moved(self, number: [u8], scale: Scale, edit out: List<u8>) {
  require 1 <= number.size <= max_word_size

  claim if is_number(number) { out == old out + @spelling(number, scale) }

  if @small_sum(number, scale) is some((units, places)) and -half * half < units < half * half {
    proof if is_number(number) {
      amounts.one_spelling(Amount { units, places }, scale.apply(amount_of(number)).plus(@amount()))
    }

    spell_small(units, places, edit out)
  } else {
    Exact.read(number).scaled(scale).plus(@size).spell(edit out)
  }
}

// Half of the digits that a small sum may have.
const half_size = max_int_digits
const half = powers_of_ten[half_size]
const powers_of_ten: [i128; 2 * half_size + 1] = all_powers_of_ten()

fn all_powers_of_ten() -> [i128; 2 * half_size + 1] {
  claim every exponent in 0..result.size { result[exponent] == pow10(exponent) }

  var powers = [i128(1); 2 * half_size + 1]
  for exponent in 1..powers.size { powers[exponent] = powers[exponent - 1] * 10 }

  powers
}

// An i128 holds any 38 digits, and a scale's multiplier has up to 8. So a number of this many bytes
// can be read and converted without overflow.
const max_small_size = 38 - 8

// Returns the sum's units and places, if the work fits an i128, which needs no allocation.
inline fn Offset.small_sum(self, number: [u8], scale: Scale) -> (i128, Size)? {
  claim if is_number(number) and result is some((units, places)) {
    Amount { units, places }.equals(scale.apply(amount_of(number)).plus(@amount()))
  }

  if number.size > max_small_size { return none }

  (units, own_places) = read_small(number)
  places = own_places + scale.places
  common = max(places, @size.places)
  coordinate = try with_zeros(units * scale.multiplier, common - places)
  offset = try with_zeros(try @small_units, common - @size.places)
  proof if is_number(number) {
    pow10_of_sum(places, common - places)
    pow10_of_sum(@size.places, common - @size.places)
    amounts.sum_of_equals(
      Amount { units: coordinate, places: common },
      scale.apply(amount_of(number)),
      Amount { units: offset, places: common },
      @amount(),
    )
  }

  (try coordinate.checked_add(offset), common)
}

// Returns its units and places. Reading two parts into Ints is faster than one into an i128.
inline fn read_small(number: [u8]) -> (i128, Size) {
  proved require number.size <= max_small_size

  claim if is_number(number) {
    Amount { units: result.0, places: result.1 } == amount_of(number)
  }

  is_negative = number[0] == '-'
  middle = min(number.size, max_int_digits)
  (high, high_places) = numerals.read_digits(number, Int(is_negative), middle)
  (low, low_places) = numerals.read_digits(number, middle, number.size)
  low_digits = number.size - middle - Int(low_places > 0)
  proof if is_number(number) {
    (first, second) = (digits_in(number[Int(is_negative)..middle]), digits_in(number[middle..]))
    count_of_digits(number, middle)
    prove second.size == low_digits
    prove powers_of_ten[low_digits] == pow10(second.size)
    amounts.value_of_joined(first, second)
  }

  size = high * powers_of_ten[low_digits] + low
  (if is_negative { -size } else { size }, high_places + low_places)
}

proof fn count_of_digits(number: [u8], start: Size) {
  require is_number(number), amounts.sign_size(number) <= start <= number.size
  decreases number.size - start

  spec has_point = start <= number.find_or_end('.') < number.size
  claim digits_in(number[start..]).size == number.size - start - Int(has_point)

  if start < number.size { count_of_digits(number, start + 1) }
}

inline fn with_zeros(units: i128, count: Size) -> i128? {
  claim if result is some(longer) { longer == units * pow10(count) }

  units.checked_mul(try powers_of_ten.get(count))
}

inline fn spell_small(units: i128, places: Size, edit out: List<u8>) {
  proved require -half * half < units < half * half

  claim out == old out + shortest(Amount { units, places })

  if units < 0 { out.push('-') }
  start = out.size
  size = units.abs()
  if size < half {
    out.extend_number(Int(size), 10)
  } else {
    // The 1 that's put before the low half keeps its leading zeros.
    out.extend_number(Int(size / half), 10)
    middle = out.size
    out.extend_number(Int(half + size % half), 10)
    out.remove(middle)
    proof digits_in_two_parts(size, half_size)
  }

  prove out[start..] == decimal(size)
  numerals.shorten(start, places, edit out)
}

proof fn digits_in_two_parts(number: Int, low_size: Size) {
  spec limit = pow10(low_size)

  require number >= limit
  decreases low_size

  claim decimal(limit + number % limit).size == low_size + 1
  claim decimal(number) == decimal(number / limit) + decimal(limit + number % limit)[1..]

  if low_size == 0 { return }
  lower = pow10(low_size - 1)
  digits_in_two_parts(number / 10, low_size - 1)
  prove number / 10 / lower == number / limit
}
