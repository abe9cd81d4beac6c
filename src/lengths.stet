// Converts lengths between units. It works on their decimal digits, so nothing is ever rounded.

import ./lexer { max_word_size }

pub table Unit | micrometers: Int {
  mm           | 1_000
  cm           | 10_000
  m            | 1_000_000
  inch         | 25_400
  ft           | 304_800
}

const max_places = 4
const powers_of_ten = [1, 10, 100, 1_000, 10_000]

type Multiplier = Int where 1 <= it <= 10_000_000
type Places = Int where 0 <= it <= max_places

// Multiplies a number, and then moves its point to the left.
pub data Scale { multiplier: Multiplier, places: Places }

pub const unscaled = Scale { multiplier: 1, places: 0 }

// Returns none if some lengths would need endless digits, as 1 mm does in inches.
pub fn scale_between(from: Unit, to: Unit) -> Scale? {
  // A converted length is exactly as long as it was.
  claim if result is some(scale) {
    scale.multiplier * to.micrometers == from.micrometers * powers_of_ten[scale.places]
  }

  // Anything can be written in a metric unit, or in its own.
  claim if to is :mm | :cm | :m or from == to { result is not none }

  places = try powers_of_ten.find_where(power => from.micrometers * power % to.micrometers == 0)
  Scale { multiplier: from.micrometers * powers_of_ten[places] / to.micrometers, places }
}

// There's room for the digits that a multiplier adds.
const product_size = max_word_size + 16

// Adds the scaled number in its shortest form, so that equal values have equal text. The number is
// one of the lexer's: an optional minus sign, digits, and optionally a point and more digits.
pub fn Scale.add_scaled(self, number: [u8], edit out: List<u8>) {
  require 1 <= number.size <= max_word_size

  if not @add_by_int(number, edit out) { @add_by_digits(number, edit out) }
}

// Returns false, and adds nothing, unless the product fits an Int.
fn Scale.add_by_int(self, number: [u8], edit out: List<u8>) -> Bool {
  if number.size > 18 { return false }

  is_negative = number[0] == '-'
  var value = 0, places = Int(@places)
  for at in Int(is_negative)..number.size {
    if number[at] == '.' {
      places += number.size - 1 - at
    } else {
      value = value * 10 + (number[at] - '0')
    }
  }

  value = value.checked_mul(@multiplier) else return false
  while places > 0 and value % 10 == 0 { (value, places) = (value / 10, places - 1) }
  if is_negative and value != 0 { out.push('-') }

  start = out.size
  out.extend_number(value, 10)
  while out.size - start <= places { out.insert(start, '0') }
  if places > 0 { out.insert(out.size - places, '.') }
  true
}

// This is long multiplication, from the last digit. The product is product[first..].
fn Scale.add_by_digits(self, number: [u8], edit out: List<u8>) {
  require 1 <= number.size <= max_word_size

  var product = [u8('0'); product_size], first = product_size, carry = 0, places = Int(@places)
  is_negative = number[0] == '-'
  for at in reverse Int(is_negative)..number.size {
    if number[at] == '.' {
      places += number.size - 1 - at
      continue
    }

    carry += Int(number[at] - '0') * @multiplier
    first -= 1
    product[first] = '0' + u8(carry % 10)
    carry /= 10
  }

  while carry > 0 {
    first -= 1
    product[first] = '0' + u8(carry % 10)
    carry /= 10
  }

  point = product_size - places
  var start = min(first, point - 1), end = product_size
  while start < point - 1 and product[start] == '0' { start += 1 }
  while end > point and product[end - 1] == '0' { end -= 1 }

  is_zero = end == point and product[start] == '0'
  if is_negative and not is_zero { out.push('-') }
  out.extend(product[start..point])
  if end > point {
    out.push('.')
    out.extend(product[point..end])
  }
}
