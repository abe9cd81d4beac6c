// Ties the words that are added to and cleared to the amount that they stand for.

part of short_rounding

// It gives the amount that the plain way does.
pub proof fn agrees_with_plain(rounding: Rounding, units: Int, is_negative: Bool, exact: Amount) {
  spec short = Amount { units: if is_negative { -units } else { units }, places: 16 }

  require units >= 0, exact.places >= 0, short.equals(exact)

  spec size = rounding.of_units(units)
  spec cut = Amount { units: if is_negative { -size } else { size }, places: 16 }
  claim cut.equals(rounded(exact, rounding.decimals))

  prove cut.equals(rounded(short, rounding.decimals))
  equals_round_alike(short, exact, rounding.decimals)
}

spec fn half_after(count: Int) -> Int {
  if 0 <= count < 8 { 5 * pow10(7 - count) } else { 0 }
}

spec fn kept_of(number: Int, count: Int) -> Int {
  step = pow10(8 - min(max(count, 0), 8))
  number / step * step
}

proof fn cut_is_right(count: Int, word: u64) {
  require -8 <= count <= 18, are_digits(word)

  spec cut = cut_after(count)
  claim are_digits(cut.half), number_in(cut.half) == half_after(count)
  claim are_digits(word & cut.kept), number_in(word & cut.kept) == kept_of(number_in(word), count)

  prove every at in 0..8 {
    byte_at(word & cut.kept, at) == if at < count { byte_at(word, at) } else { 0 }
  }
}

proof fn words_are_cut(rounding: Rounding, units: Int, whole: Int, high: Int, low: Int) {
  spec count = Int(rounding.decimals)
  spec limit = digits.limit

  require units >= 0, whole >= 0, 0 <= high < limit, 0 <= low < limit
  require (whole * limit + high) * limit + low
    == units + half_after(count) * limit + half_after(count - 8)

  claim (whole * limit + kept_of(high, count)) * limit + kept_of(low, count - 8)
    == rounding.of_units(units)
}

proof fn top_stays(rounding: Rounding, top: Int, units: Int) {
  require top >= 0, units >= 0

  claim rounding.of_units(top * pow10(24) + units) == top * pow10(24) + rounding.of_units(units)
}
