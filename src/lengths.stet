// Converts lengths between units. It works on their decimal digits, so nothing is ever rounded.

import ./amounts { Amount, all_digits, amount_of, digits_in, is_number, shortest }
import ./lexer { max_word_size }
import ./numerals { max_int_digits }

pub table Unit | micrometers: Int {
  mm           | 1_000
  cm           | 10_000
  m            | 1_000_000
  inch         | 25_400
  ft           | 304_800
}

const max_places = 4
const powers_of_ten = [1, 10, 100, 1_000, 10_000]

type Multiplier = Int where 1 <= it <= 10_000_000
type Places = Int where 0 <= it <= max_places

// Multiplies a number, and then moves its point to the left.
pub data Scale { multiplier: Multiplier, places: Places }

pub const unscaled = Scale { multiplier: 1, places: 0 }

// Returns none if some lengths would need endless digits, as 1 mm does in inches.
pub fn scale_between(from: Unit, to: Unit) -> Scale? {
  // A converted length is exactly as long as it was.
  claim if result is some(scale) {
    scale.multiplier * to.micrometers == from.micrometers * powers_of_ten[scale.places]
  }

  // Anything can be written in a metric unit, or in its own.
  claim if to is :mm | :cm | :m or from == to { result is not none }

  places = try powers_of_ten.find_where(power => from.micrometers * power % to.micrometers == 0)
  Scale { multiplier: from.micrometers * powers_of_ten[places] / to.micrometers, places }
}

pub spec fn Scale.apply(self, amount: Amount) -> Amount {
  Amount { units: amount.units * @multiplier, places: amount.places + @places }
}

// The text that a length gets, on either way, unless it's then rounded.
pub spec fn Scale.spelling(self, number: [u8]) -> [u8] { shortest(@apply(amount_of(number))) }

// How long a number of this unit is.
pub spec fn in_micrometers(number: [u8], unit: Unit) -> Amount {
  Amount { ..amount_of(number), units: amount_of(number).units * unit.micrometers }
}

// A converted length is exactly as long as it was.
pub proof fn conversion_is_exact(number: [u8], from: Unit, to: Unit, scale: Scale) {
  require scale_between(from, to) == scale

  claim is_number(scale.spelling(number))
  claim in_micrometers(scale.spelling(number), to).equals(in_micrometers(number, from))

  before = amount_of(number)
  after = amount_of(scale.spelling(number))
  amounts.shortest_reads_back(scale.apply(before))
  pow10_of_sum(before.places, scale.places)
  factor = pow10(scale.places)
  prove factor == powers_of_ten[scale.places]
  prove scale.multiplier * to.micrometers == from.micrometers * factor
  prove after.units * pow10(before.places) * factor
    == before.units * scale.multiplier * pow10(after.places)
  prove after.units * pow10(before.places) * factor * to.micrometers
    == before.units * (from.micrometers * factor) * pow10(after.places)
}

pub proof fn scale_keeps_size(number: [u8], from: Unit, to: Unit, scale: Scale) {
  require scale_between(from, to) == scale

  claim scale.apply(amount_of(number)).times(to.micrometers).equals(in_micrometers(number, from))

  pow10_of_sum(amount_of(number).places, scale.places)
  prove scale.multiplier * to.micrometers == from.micrometers * pow10(scale.places)
}

// Two lengths are converted to the same text exactly when they're equally long.
pub proof fn equal_once_converted(
  to: Unit,
  number: [u8],
  unit: Unit,
  scale: Scale,
  other_number: [u8],
  other_unit: Unit,
  other_scale: Scale,
) {
  require scale_between(unit, to) == scale, scale_between(other_unit, to) == other_scale

  spec first = in_micrometers(number, unit)
  spec second = in_micrometers(other_number, other_unit)
  claim (scale.spelling(number) == other_scale.spelling(other_number)) == first.equals(second)

  (text, other_text) = (scale.spelling(number), other_scale.spelling(other_number))
  (scaled, other_scaled) =
    (scale.apply(amount_of(number)), other_scale.apply(amount_of(other_number)))
  conversion_is_exact(number, unit, to, scale)
  conversion_is_exact(other_number, other_unit, to, other_scale)
  amounts.shortest_reads_back(scaled)
  amounts.shortest_reads_back(other_scaled)
  amounts.one_spelling(scaled, other_scaled)
  amounts.compare_equals(in_micrometers(text, to), first, in_micrometers(other_text, to), second)
  amounts.compare_multiples(amount_of(text), amount_of(other_text), to.micrometers)
}

// There's room for the digits that a multiplier adds.
const product_size = max_word_size + 16

// Adds the scaled number in its shortest form, so that equal values have equal text. The number is
// one of the lexer's: an optional minus sign, digits, and optionally a point and more digits.
pub fn Scale.add_scaled(self, number: [u8], edit out: List<u8>) {
  require 1 <= number.size <= max_word_size

  claim if is_number(number) { out == old out + @spelling(number) }

  if not @add_by_int(number, edit out) { @add_by_digits(number, edit out) }
}

// Returns false, and adds nothing, unless the product fits an Int.
fn Scale.add_by_int(self, number: [u8], edit out: List<u8>) -> Bool {
  claim if not result { out == old out }
  claim if result and is_number(number) { out == old out + @spelling(number) }

  if number.size > max_int_digits { return false }

  is_negative = number[0] == '-'
  (value, own_places) = numerals.read_digits(number, Int(is_negative), number.size)
  product = value.checked_mul(@multiplier) else return false

  // Dropping zeros from the Int is faster than having `numerals.shorten` drop them from the text.
  var units = product, places = own_places + @places
  spec wanted = amounts.unsigned(units, places)
  while places > 0 and units % 10 == 0 {
    invariant amounts.unsigned(units, places) == wanted

    (units, places) = (units / 10, places - 1)
  }

  if is_negative and product != 0 { out.push('-') }
  start = out.size
  out.extend_number(units, 10)
  prove if is_number(number) { out[start..] == decimal(units) }
  numerals.place_point(start, places, edit out)
  true
}

// This is long multiplication, from the last digit. The product is product[first..].
fn Scale.add_by_digits(self, number: [u8], edit out: List<u8>) {
  require 1 <= number.size <= max_word_size

  claim if is_number(number) { out == old out + @spelling(number) }

  var product = [u8('0'); product_size], first = product_size, carry = 0, places = Int(@places)
  is_negative = number[0] == '-'
  spec old_point = number.find_or_end('.')
  for at in reverse Int(is_negative)..number.size {
    invariant is_product(
      product,
      first,
      carry,
      value_of_digits(digits_in(number[at..]), 10) * @multiplier,
    ) or not is_number(number)
    invariant if is_number(number) {
      digits_in(number[at..]).size == product_size - first
        and places
          == @places + if at <= old_point < number.size { number.size - 1 - old_point } else { 0 }
    }

    if number[at] == '.' {
      places += number.size - 1 - at
      continue
    }

    spec earlier = product
    spec earlier_carry = carry
    carry += Int(number[at] - '0') * @multiplier
    first -= 1
    product[first] = '0' + u8(carry % 10)
    proof if is_number(number) {
      done = digits_in(number[at + 1..])
      one_more_digit(number[at], done, @multiplier)
      carry_one(
        earlier,
        product,
        first,
        earlier_carry,
        carry,
        value_of_digits(done, 10) * @multiplier,
      )
    }

    carry /= 10
  }

  spec total = value_of_digits(digits_in(number), 10) * @multiplier
  while carry > 0 {
    invariant if is_number(number) { is_product(product, first, carry, total) }

    spec earlier = product
    first -= 1
    product[first] = '0' + u8(carry % 10)
    proof if is_number(number) { carry_one(earlier, product, first, carry, carry, total) }
    carry /= 10
  }

  proof if is_number(number) { amounts.leading_zeros(product, first) }
  point = product_size - places
  var start = min(first, point - 1), end = product_size
  while start < point - 1 and product[start] == '0' { start += 1 }
  while end > point and product[end - 1] == '0' { end -= 1 }

  proof if is_number(number) { amounts.trimmed_is_shortest(product, start, point, end) }
  is_zero = end == point and product[start] == '0'
  if is_negative and not is_zero { out.push('-') }
  spec before = out
  out.extend(product[start..point])
  if end > point {
    out.push('.')
    out.extend(product[point..end])
  }

  prove if is_number(number) {
    out == before + amounts.with_point(product[start..end], end - point)
  }
}

// Whether the digits from `first` on, with the carry before them, make up the total.
spec fn is_product(product: [u8], first: Int, carry: Int, total: Int) -> Bool {
  0 <= first <= product.size
    and carry >= 0
    and all_digits(product)
    and (every at in 0..first { product[at] == '0' })
    and carry * pow10(product.size - first) + value_of_digits(product[first..], 10) == total
}

proof fn one_more_digit(digit: u8, rest: [u8], multiplier: Int) {
  require amounts.is_digit(digit)

  claim value_of_digits([digit] + rest, 10) * multiplier
    == value_of_digits(rest, 10) * multiplier + (digit - '0') * multiplier * pow10(rest.size)
}

// The carry goes up to `sum`, and its last digit is written at `first`.
proof fn carry_one(before: [u8], after: [u8], first: Int, carry: Int, sum: Int, total: Int) {
  require first >= 0, sum >= 0, is_product(before, first + 1, carry, total)
  require after == before.with_item_at(first, u8('0' + sum % 10))

  claim is_product(after, first, sum / 10, total + (sum - carry) * pow10(before.size - first - 1))

  one_more_digit(after[first], before[first + 1..], 1)
}
