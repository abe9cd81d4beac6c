// Lemmas about digits, and about the spelling of an amount.

part of amounts

pub proof fn value_of_joined(first: [u8], second: [u8]) {
  decreases second.size

  claim value_of_digits(first + second, 10)
    == value_of_digits(first, 10) * pow10(second.size) + value_of_digits(second, 10)

  if second.size > 0 { value_of_joined(first, second[..second.size - 1]) }
}

pub proof fn value_of_zeros(zeros: [u8]) {
  require every byte in zeros { byte == '0' }
  decreases zeros.size

  claim value_of_digits(zeros, 10) == 0

  if zeros.size > 0 { value_of_zeros(zeros[..zeros.size - 1]) }
}

pub proof fn leading_zeros(digits: [u8], count: Int) {
  require 0 <= count <= digits.size, every at in 0..count { digits[at] == '0' }

  claim value_of_digits(digits, 10) == value_of_digits(digits[count..], 10)
}

pub proof fn trailing_zeros(digits: [u8], end: Int) {
  require 0 <= end <= digits.size, every at in end..digits.size { digits[at] == '0' }

  claim value_of_digits(digits, 10) == value_of_digits(digits[..end], 10) * pow10(digits.size - end)

  value_of_joined(digits[..end], digits[end..])
}

proof fn more_unsigned_places(units: Int, places: Int, more: Int) {
  require places >= 0, more >= 0
  decreases more

  claim unsigned(units * pow10(more), places + more) == unsigned(units, places)

  if more > 0 { more_unsigned_places(units, places, more - 1) }
}

pub proof fn more_places(amount: Amount, more: Int) {
  require amount.places >= 0, more >= 0

  claim shortest(Amount { units: amount.units * pow10(more), places: amount.places + more })
    == shortest(amount)

  more_unsigned_places(amount.units, amount.places, more)
  more_unsigned_places(-amount.units, amount.places, more)
}

pub proof fn equal_to_the_same(same: Amount, first: Amount, second: Amount) {
  require same.equals(first), same.equals(second)

  claim first.equals(second)
}

pub proof fn compare_equals(
  first: Amount,
  like_first: Amount,
  second: Amount,
  like_second: Amount,
) {
  require first.equals(like_first), second.equals(like_second)

  claim first.equals(second) == like_first.equals(like_second)
}

pub proof fn compare_multiples(first: Amount, second: Amount, factor: Int) {
  require factor > 0

  claim first.equals(second) == Amount { ..first, units: first.units * factor }.equals(Amount {
    ..second,
    units: second.units * factor,
  })
}

pub proof fn equal_sums(first: Amount, like_first: Amount, second: Amount, like_second: Amount) {
  require first.places >= 0, like_first.places >= 0, second.places >= 0, like_second.places >= 0
  require first.equals(like_first), second.equals(like_second)

  claim first.plus(second).equals(like_first.plus(like_second))

  pow10_of_sum(first.places, second.places)
  pow10_of_sum(like_first.places, like_second.places)
}

pub proof fn same_term_cancels(first: Amount, second: Amount, term: Amount) {
  require first.places >= 0, second.places >= 0, term.places >= 0

  claim first.plus(term).plus(second.plus(term).negated()).equals(first.plus(second.negated()))

  pow10_of_sum(first.places, term.places)
  pow10_of_sum(second.places, term.places)
  pow10_of_sum(first.places, second.places)
  pow10_of_sum(first.places + term.places, second.places + term.places)
}

proof fn all_digits_are_kept(digits: [u8]) {
  require all_digits(digits)

  claim digits_in(digits) == digits
}

pub proof fn with_point_reads_back(digits: [u8], places: Int) {
  require all_digits(digits), 0 <= places < digits.size

  spec text = with_point(digits, places)
  claim is_number(text), sign_size(text) == 0
  claim amount_of(text) == Amount { units: value_of_digits(digits, 10), places }

  point = digits.size - places
  all_digits_are_kept(digits[..point])
  all_digits_are_kept(digits[point..])
}

proof fn unsigned_reads_back(units: Int, places: Int) {
  require units >= 0, places >= 0
  decreases places

  spec text = unsigned(units, places)
  claim is_number(text), sign_size(text) == 0, amount_of(text).equals(Amount { units, places })

  if places > 0 and units % 10 == 0 {
    unsigned_reads_back(units / 10, places - 1)
  } else {
    int_reads_back(units, places + 1)
    with_point_reads_back(zero_padded(units, places + 1), places)
  }
}

pub proof fn minus_negates(number: [u8]) {
  require is_number(number), sign_size(number) == 0

  spec negative = ['-'] + number
  claim is_number(negative)
  claim amount_of(negative) == Amount { ..amount_of(number), units: -amount_of(number).units }
}

proof fn is_padded(digits: [u8], width: Int) {
  require all_digits(digits), 1 <= width <= digits.size, digits.size == width or digits[0] != '0'
  decreases digits.size

  claim zero_padded(value_of_digits(digits, 10), width) == digits

  if digits.size > 1 and digits[0] == '0' {
    is_padded(digits[1..], width - 1)
    leading_zeros(digits, 1)
  }
}

// Digits with a point among them are in their shortest form once the zeros at both ends are gone.
pub proof fn trimmed_is_shortest(digits: [u8], start: Int, point: Int, end: Int) {
  require all_digits(digits), 0 <= start < point <= end <= digits.size
  require (every at in 0..start { digits[at] == '0' }), start == point - 1 or digits[start] != '0'
  require (every at in end..digits.size { digits[at] == '0' }),
    end == point or digits[end - 1] != '0'

  claim unsigned(value_of_digits(digits, 10), digits.size - point)
    == with_point(digits[start..end], end - point)
  claim (value_of_digits(digits, 10) == 0) == (end == point and digits[start] == '0')

  kept = digits[start..end]
  units = value_of_digits(kept, 10)
  leading_zeros(digits, start)
  value_of_zeros(digits[end..])
  value_of_joined(kept, digits[end..])
  more_unsigned_places(units, end - point, digits.size - end)
  is_padded(kept, end - point + 1)
}
