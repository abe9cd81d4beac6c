// Lemmas about digits, and about the spelling of an amount.

part of amounts

pub proof fn value_of_joined(first: [u8], second: [u8]) {
  decreases second.size

  claim value_of_digits(first + second, 10)
    == value_of_digits(first, 10) * pow10(second.size) + value_of_digits(second, 10)

  if second.size > 0 {
    value_of_joined(first, second[..second.size - 1])
    prove (first + second)[..first.size + second.size - 1] == first + second[..second.size - 1]
  }
}

pub proof fn value_of_zeros(zeros: [u8]) {
  require every byte in zeros { byte == '0' }
  decreases zeros.size

  claim value_of_digits(zeros, 10) == 0

  if zeros.size > 0 { value_of_zeros(zeros[..zeros.size - 1]) }
}

pub proof fn leading_zeros(digits: [u8], count: Int) {
  require 0 <= count <= digits.size, every at in 0..count { digits[at] == '0' }

  claim value_of_digits(digits, 10) == value_of_digits(digits[count..], 10)

  value_of_zeros(digits[..count])
  value_of_joined(digits[..count], digits[count..])
  prove digits[..count] + digits[count..] == digits
}

pub proof fn trailing_zeros(digits: [u8], end: Int) {
  require 0 <= end <= digits.size, every at in end..digits.size { digits[at] == '0' }

  claim value_of_digits(digits, 10) == value_of_digits(digits[..end], 10) * pow10(digits.size - end)

  value_of_zeros(digits[end..])
  value_of_joined(digits[..end], digits[end..])
  prove digits[..end] + digits[end..] == digits
}

proof fn more_unsigned_places(units: Int, places: Int, more: Int) {
  require places >= 0, more >= 0
  decreases more

  claim unsigned(units * pow10(more), places + more) == unsigned(units, places)

  if more > 0 {
    more_unsigned_places(units, places, more - 1)
    prove units * pow10(more) == 10 * (units * pow10(more - 1))
  }
}

pub proof fn more_places(amount: Amount, more: Int) {
  require amount.places >= 0, more >= 0

  claim shortest(Amount { units: amount.units * pow10(more), places: amount.places + more })
    == shortest(amount)

  prove (amount.units * pow10(more) < 0) == (amount.units < 0)

  more_unsigned_places(amount.units, amount.places, more)
  more_unsigned_places(-amount.units, amount.places, more)
}

proof fn equal_to_the_same(same: Amount, first: Amount, second: Amount) {
  require same.equals(first), same.equals(second)

  claim first.equals(second)

  scale = pow10(same.places)
  prove first.units * scale * pow10(second.places)
    == same.units * pow10(first.places) * pow10(second.places)
  prove second.units * scale * pow10(first.places)
    == same.units * pow10(first.places) * pow10(second.places)
  prove (first.units * pow10(second.places) - second.units * pow10(first.places)) * scale == 0
}

pub proof fn compare_equals(
  first: Amount,
  like_first: Amount,
  second: Amount,
  like_second: Amount,
) {
  require first.equals(like_first), second.equals(like_second)

  claim first.equals(second) == like_first.equals(like_second)

  if first.equals(second) {
    equal_to_the_same(first, second, like_first)
    equal_to_the_same(second, like_first, like_second)
  }

  if like_first.equals(like_second) {
    equal_to_the_same(like_first, like_second, first)
    equal_to_the_same(like_second, first, second)
  }
}

pub proof fn compare_multiples(first: Amount, second: Amount, factor: Int) {
  require factor > 0

  claim first.equals(second) == Amount { ..first, units: first.units * factor }.equals(Amount {
    ..second,
    units: second.units * factor,
  })

  difference = first.units * pow10(second.places) - second.units * pow10(first.places)
  prove (difference * factor == 0) == (difference == 0)
}

proof fn all_digits_are_kept(digits: [u8]) {
  require all_digits(digits)

  claim digits_in(digits) == digits
}

pub proof fn with_point_reads_back(digits: [u8], places: Int) {
  require all_digits(digits), 0 <= places < digits.size

  spec text = with_point(digits, places)
  claim is_number(text), sign_size(text) == 0
  claim amount_of(text) == Amount { units: value_of_digits(digits, 10), places }

  point = digits.size - places
  all_digits_are_kept(digits[..point])
  all_digits_are_kept(digits[point..])
  prove digits[..point] + digits[point..] == digits
  prove digits_in(text) == digits
  prove if places > 0 { text[point] == '.' }
  prove text.find_or_end('.') == point
}

proof fn unsigned_reads_back(units: Int, places: Int) {
  require units >= 0, places >= 0
  decreases places

  spec text = unsigned(units, places)
  claim is_number(text), sign_size(text) == 0, amount_of(text).equals(Amount { units, places })

  if places > 0 and units % 10 == 0 {
    unsigned_reads_back(units / 10, places - 1)
    prove units * pow10(amount_of(text).places) == 10 * (units / 10 * pow10(amount_of(text).places))
  } else {
    int_reads_back(units, places + 1)
    with_point_reads_back(zero_padded(units, places + 1), places)
  }
}

pub proof fn minus_negates(number: [u8]) {
  require is_number(number), sign_size(number) == 0

  spec negative = ['-'] + number
  claim is_number(negative)
  claim amount_of(negative) == Amount { ..amount_of(number), units: -amount_of(number).units }

  prove digits_in(negative) == digits_in(number)
  prove if number.find_or_end('.') < number.size { negative[number.find_or_end('.') + 1] == '.' }
  prove negative.find_or_end('.') == number.find_or_end('.') + 1
}

proof fn is_padded(digits: [u8], width: Int) {
  require all_digits(digits), 1 <= width <= digits.size, digits.size == width or digits[0] != '0'
  decreases digits.size

  claim zero_padded(value_of_digits(digits, 10), width) == digits

  if digits.size == 1 or digits[0] != '0' {
    one_decimal(digits)
  } else {
    is_padded(digits[1..], width - 1)
    leading_zeros(digits, 1)
    prove digits == ['0'] + digits[1..]
  }
}

// Digits with a point among them are in their shortest form once the zeros at both ends are gone.
pub proof fn trimmed_is_shortest(digits: [u8], start: Int, point: Int, end: Int) {
  require all_digits(digits), 0 <= start < point <= end <= digits.size
  require (every at in 0..start { digits[at] == '0' }), start == point - 1 or digits[start] != '0'
  require (every at in end..digits.size { digits[at] == '0' }),
    end == point or digits[end - 1] != '0'

  claim unsigned(value_of_digits(digits, 10), digits.size - point)
    == with_point(digits[start..end], end - point)
  claim (value_of_digits(digits, 10) == 0) == (end == point and digits[start] == '0')

  kept = digits[start..end]
  units = value_of_digits(kept, 10)
  leading_zeros(digits, start)
  value_of_zeros(digits[end..])
  value_of_joined(kept, digits[end..])
  prove kept + digits[end..] == digits[start..]
  prove value_of_digits(digits, 10) == units * pow10(digits.size - end)
  more_unsigned_places(units, end - point, digits.size - end)
  is_padded(kept, end - point + 1)
  prove units % 10 == digits[end - 1] - '0'
  if digits[start] != '0' { one_decimal(kept) }
  prove (units == 0) == (end == point and digits[start] == '0')
}
