// Reads a decimal number's text, and writes it, for the plain way's arithmetic.

import ./amounts { digits_in, is_number, sign_size, with_point }

// An Int holds any number of this many digits.
pub const max_int_digits = 18

// Reads number[start..end], which is after any sign. Returns the value of the digits there, and if
// the point is there too, how many places the whole number has.
pub inline fn read_digits(number: [u8], start: Size, end: Size) -> (Int, Size) {
  proved require end <= number.size, end - start <= max_int_digits

  spec is_sound = is_number(number) and sign_size(number) <= start <= end
  spec point = number.find_or_end('.')
  claim if is_sound {
    result.0 == value_of_digits(digits_in(number[start..end]), 10)
      and result.1 == if start <= point < end { number.size - 1 - point } else { 0 }
  }

  var value = 0, places = 0
  for at in start..end {
    if number[at] == '.' {
      places = number.size - 1 - at
    } else {
      value = value * 10 + (number[at] - '0')
    }
  }

  (value, places)
}

// Puts a point before the last `places` of the digits from `start` on, and any zeros that it needs.
pub inline fn place_point(start: Size, places: Size, edit out: List<u8>) {
  proved require start <= out.size

  spec units = value_of_digits((old out)[start..], 10)
  spec are_digits = (old out)[start..] == decimal(units)
  spec before = (old out)[..start]
  claim if are_digits {
    out == before + with_point(zero_padded(units, places + 1), places)
  }

  while out.size - start <= places {
    invariant if are_digits {
      out == before + repeated_byte('0', out.size - start - decimal(units).size) + decimal(units)
        and out.size - start <= max(places + 1, decimal(units).size)
    }

    out.insert(start, '0')
  }

  if places > 0 { out.insert(out.size - places, '.') }
}

// Turns the digits from `start` on into the shortest form of their value over 10^places.
pub inline fn shorten(start: Size, places: Size, edit out: List<u8>) {
  proved require start <= out.size

  spec are_digits = (old out)[start..] == decimal(value_of_digits((old out)[start..], 10))
  spec before = (old out)[..start]
  spec wanted = amounts.unsigned(value_of_digits((old out)[start..], 10), places)
  claim if are_digits { out == before + wanted }

  if out[start] == '0' {
    proof zero_has_no_places(places)
    return
  }

  var left = places
  spec var units = value_of_digits(out[start..], 10)
  while left > 0 and out[out.size - 1] == '0' {
    invariant if are_digits {
      units > 0 and out == before + decimal(units) and amounts.unsigned(units, left) == wanted
    }

    out.truncate(out.size - 1)
    left -= 1
    spec units /= 10
  }

  place_point(start, left, edit out)
}

proof fn zero_has_no_places(places: Size) {
  decreases places

  claim amounts.unsigned(0, places) == ['0']

  if places > 0 { zero_has_no_places(places - 1) }
}
