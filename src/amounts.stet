// Says what a number's text means, for the claims about lengths.

part proofs/amounts

// It's units / 10^places, and has no limit on its size.
pub spec data Amount { units: Int, places: Int }

pub spec fn Amount.equals(self, other: Amount) -> Bool {
  @units * pow10(other.places) == other.units * pow10(@places)
}

pub spec fn Amount.plus(self, other: Amount) -> Amount {
  Amount {
    units: @units * pow10(other.places) + other.units * pow10(@places),
    places: @places + other.places,
  }
}

pub spec fn Amount.times(self, factor: Int) -> Amount { Amount { ..self, units: @units * factor } }

pub spec fn Amount.negated(self) -> Amount { Amount { ..self, units: -@units } }

pub spec fn Amount.is_at_most(self, other: Amount) -> Bool {
  @units * pow10(other.places) <= other.units * pow10(@places)
}

pub spec fn Amount.size(self) -> Amount { Amount { ..self, units: @units.abs() } }

pub spec fn Amount.distance_to(self, other: Amount) -> Amount { @plus(other.negated()).size() }

pub spec fn is_digit(byte: u8) -> Bool { '0' <= byte <= '9' }

pub spec fn all_digits(text: [u8]) -> Bool {
  every byte in text { is_digit(byte) }
}

pub spec fn sign_size(text: [u8]) -> Int {
  if text.size > 0 and text[0] == '-' { 1 } else { 0 }
}

// An optional minus sign, digits, and optionally a point and more digits.
pub spec fn is_number(text: [u8]) -> Bool {
  point = text.find_or_end('.')
  sign_size(text) < point
    and point != text.size - 1
    and every at in sign_size(text)..text.size { at == point or is_digit(text[at]) }
}

pub const of_numbers = ascii_set("0123456789.")

// The digits and points that start here.
pub spec fn number_at(text: [u8], start: Int) -> [u8] {
  if 0 <= start <= text.size { text[start..text.skip(start, of_numbers)] } else { [] }
}

// Whether this is the first digit of a well-spelled number, or of a reference.
pub spec fn starts_number(text: [u8], start: Int) -> Bool {
  number = number_at(text, start)
  is_number(number) and (text.get(start - 1) != '#' or all_digits(number))
}

pub spec fn digits_in(text: [u8]) -> [u8] { text.filter(byte => is_digit(byte)) }

pub spec fn amount_of(number: [u8]) -> Amount {
  size = value_of_digits(digits_in(number), 10)
  Amount {
    units: if sign_size(number) == 1 { -size } else { size },
    places: max(number.size - 1 - number.find_or_end('.'), 0),
  }
}

// Spells an amount with no zero that it can do without.
pub spec fn shortest(amount: Amount) -> [u8] {
  if amount.units < 0 {
    ['-'] + unsigned(-amount.units, amount.places)
  } else {
    unsigned(amount.units, amount.places)
  }
}

pub spec fn unsigned(units: Int, places: Int) -> [u8] {
  decreases max(places, 0)

  if places > 0 and units % 10 == 0 {
    unsigned(units / 10, places - 1)
  } else {
    with_point(zero_padded(units, places + 1), places)
  }
}

pub spec fn with_point(digits: [u8], places: Int) -> [u8] {
  if 0 < places <= digits.size {
    digits[..digits.size - places] + ['.'] + digits[digits.size - places..]
  } else {
    digits
  }
}

// Nothing is rounded.
pub proof fn shortest_reads_back(amount: Amount) {
  require amount.places >= 0

  claim is_number(shortest(amount)), amount_of(shortest(amount)).equals(amount)

  size = amount.units.abs()
  unsigned_reads_back(size, amount.places)
}

// A sum doesn't depend on how many places its terms are written with.
pub proof fn sum_of_equals(first: Amount, like_first: Amount, second: Amount, like_second: Amount) {
  require first.places >= 0,
    like_first.places >= 0,
    second.places == first.places,
    like_second.places >= 0
  require first.equals(like_first), second.equals(like_second)

  claim Amount { ..first, units: first.units + second.units }.equals(like_first.plus(like_second))

  pow10_of_sum(like_first.places, like_second.places)
}

// Two amounts are spelled alike exactly when they're equal.
pub proof fn one_spelling(first: Amount, second: Amount) {
  require first.places >= 0, second.places >= 0

  claim (shortest(first) == shortest(second)) == first.equals(second)

  shortest_reads_back(second)
  if shortest(first) == shortest(second) {
    equal_to_the_same(amount_of(shortest(first)), first, second)
  }

  more_places(first, second.places)
  more_places(second, first.places)
}
