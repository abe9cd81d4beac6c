// Lemmas about rounding an amount, and about rounding its digits.

part of rounding

pub spec fn is_shortest(number: [u8]) -> Bool {
  is_number(number) and number == shortest(amount_of(number))
}

// Whether this many of the last decimal's steps is within half a step of the amount's size.
pub spec fn is_near(size: Int, amount: Amount, decimals: Int) -> Bool {
  (2 * size - 1) * pow10(amount.places)
    <= 2 * amount.units.abs() * pow10(decimals)
    < (2 * size + 1) * pow10(amount.places)
}

pub proof fn only_one_is_near(size: Int, amount: Amount, decimals: Decimals) {
  claim is_near(size, amount, decimals) == (size == rounded(amount, decimals).units.abs())
}

// It doesn't depend on how many places an amount is written with.
pub proof fn equals_round_alike(first: Amount, second: Amount, decimals: Decimals?) {
  require first.places >= 0, second.places >= 0, first.equals(second)

  claim rounded(first, decimals).equals(rounded(second, decimals))
  claim written(first, decimals) == written(second, decimals)

  amounts.one_spelling(first, second)
  count = decimals else return
  size = rounded(first, count).units.abs()

  // What's near the first is near the second, as multiplying both by p * q shows.
  only_one_is_near(size, first, count)
  (p, q) = (pow10(first.places), pow10(second.places))
  prove first.units.abs() * q == second.units.abs() * p
  only_one_is_near(size, second, count)
}

// So the exact text can be written first, and then rounded.
pub proof fn text_rounds_as_amount(amount: Amount, decimals: Decimals?) {
  require amount.places >= 0

  claim is_shortest(shortest(amount))
  claim written(amount_of(shortest(amount)), decimals) == written(amount, decimals)

  amounts.shortest_reads_back(amount)
  amounts.one_spelling(amount_of(shortest(amount)), amount)
  equals_round_alike(amount_of(shortest(amount)), amount, decimals)
}

proof fn few_places_stay(amount: Amount, decimals: Decimals) {
  require 0 <= amount.places <= decimals

  claim written(amount, decimals) == shortest(amount)

  more = decimals - amount.places
  pow10_of_sum(more, amount.places)
  amounts.more_places(amount, more)
}

spec fn kept_digits(number: [u8], decimals: Int) -> [u8] {
  point = number.find_or_end('.')
  if not (amounts.sign_size(number) <= point and 0 <= decimals < number.size - point) { return [] }
  number[amounts.sign_size(number)..point] + number[point + 1..point + 1 + decimals]
}

proof fn first_dropped_decides(number: [u8], decimals: Decimals) {
  spec point = number.find_or_end('.')
  spec end = point + 1 + decimals

  require is_number(number), end < number.size

  spec kept = kept_digits(number, decimals)
  claim kept.size > 0, all_digits(kept)
  claim rounded(amount_of(number), decimals).units.abs()
    == value_of_digits(kept, 10) + Int(number[end] >= '5')

  dropped = number[end..]
  amount = amount_of(number)
  unsigned = number[amounts.sign_size(number)..]
  amounts.with_point_reads_back(kept + dropped, amount.places)
  prove amounts.with_point(kept + dropped, amount.places) == unsigned
  if amounts.sign_size(number) == 1 { amounts.minus_negates(unsigned) }

  amounts.value_of_joined(kept, dropped)
  step = pow10(dropped.size)
  first_digit_decides(dropped)
  size = value_of_digits(kept, 10) + Int(number[end] >= '5')
  pow10_of_sum(dropped.size, decimals)
  prove (2 * size - 1) * step * pow10(decimals)
    <= 2 * amount.units.abs() * pow10(decimals)
    < (2 * size + 1) * step * pow10(decimals)
  only_one_is_near(size, amount, decimals)
}

proof fn first_digit_decides(digits: [u8]) {
  require all_digits(digits), digits.size > 0
  decreases digits.size

  claim 0 <= value_of_digits(digits, 10) < pow10(digits.size)
  claim (2 * value_of_digits(digits, 10) >= pow10(digits.size)) == (digits[0] >= '5')

  if digits.size > 1 { first_digit_decides(digits[..digits.size - 1]) }
}

// The nines at the end have become zeros, and the digit before them has gone up, or is a new 1.
proof fn nines_carry(before: [u8], after: [u8], nines: Int) {
  spec end = before.size - nines
  spec new_end = after.size - nines

  require nines >= 0, end >= 0, new_end > 0, all_digits(before), all_digits(after)
  require every at in end..before.size { before[at] == '9' }
  require every at in new_end..after.size { after[at] == '0' }
  require if end == 0 {
    after[..new_end] == ['1']
  } else {
    new_end == end
      and after[..end - 1] == before[..end - 1]
      and after[end - 1] == before[end - 1] + 1
  }

  decreases nines

  claim value_of_digits(after, 10) == value_of_digits(before, 10) + 1

  if nines > 0 {
    nines_carry(before[..before.size - 1], after[..after.size - 1], nines - 1)
  }
}

proof fn no_more_places(units: Int, places: Int) {
  require units >= 0, places >= 0
  decreases places

  spec text = amounts.unsigned(units, places)
  claim amount_of(text).places <= places, amount_of(['-'] + text).places <= places

  if places > 0 and units % 10 == 0 { no_more_places(units / 10, places - 1) }
}

proof fn beats_rival(amount: Amount, decimals: Decimals, rival: Amount) {
  require amount.places >= 0, rival.places == decimals

  spec near = rounded(amount, decimals)
  claim near.distance_to(amount).is_at_most(rival.distance_to(amount))
  claim if rival.distance_to(amount).is_at_most(near.distance_to(amount)) {
    rival.size().is_at_most(near.size())
  }

  only_one_is_near(near.units.abs(), amount, decimals)
  step = pow10(amount.places)
  prove if rival.units > near.units { rival.units * step >= near.units * step + step }
  prove if rival.units < near.units { rival.units * step <= near.units * step - step }
  (gap, rival_gap) = (near.distance_to(amount).units, rival.distance_to(amount).units)
  prove gap <= rival_gap
  prove if gap == rival_gap { rival.units.abs() <= near.units.abs() }
}

proof fn larger_rounds_larger(smaller: Amount, larger: Amount, decimals: Decimals) {
  require smaller.places >= 0, larger.places >= 0, smaller.size().is_at_most(larger.size())

  spec low = rounded(smaller, decimals).units.abs()
  spec high = rounded(larger, decimals).units.abs()
  claim low <= high

  // Each size is within half a step of its amount, so the low one is less than a step above the
  // high.
  only_one_is_near(low, smaller, decimals)
  only_one_is_near(high, larger, decimals)
  (p, q) = (pow10(smaller.places), pow10(larger.places))
  prove (2 * low - 1) * p * q <= 2 * smaller.units.abs() * q * pow10(decimals)
  prove smaller.units.abs() * q * pow10(decimals) <= larger.units.abs() * p * pow10(decimals)
}

proof fn equal_distances(first: Amount, like_first: Amount, to: Amount) {
  require first.places >= 0, like_first.places >= 0, to.places >= 0, first.equals(like_first)

  claim first.distance_to(to).equals(like_first.distance_to(to))
  claim first.size().equals(like_first.size())

  amounts.equal_sums(first, like_first, to.negated(), to.negated())
}

proof fn order_of_equals(first: Amount, like_first: Amount, second: Amount, like_second: Amount) {
  require first.equals(like_first), second.equals(like_second)

  claim first.is_at_most(second) == like_first.is_at_most(like_second)
}
