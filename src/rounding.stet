// Rounds a length to a count of decimals. It's the last thing that's done to one.

part proofs/rounding

import ./amounts { Amount, all_digits, amount_of, is_number, shortest }
import ./numerals

pub type Decimals = Int where 0 <= it <= 18

pub spec fn rounded(amount: Amount, decimals: Decimals?) -> Amount {
  places = decimals else return amount
  size =
    (2 * amount.units.abs() * pow10(places) + pow10(amount.places)) / (2 * pow10(amount.places))
  Amount { units: if amount.units < 0 { -size } else { size }, places }
}

// The text that a length gets, on either way, once it has been converted and moved to this amount.
pub spec fn written(amount: Amount, decimals: Decimals?) -> [u8] {
  shortest(rounded(amount, decimals))
}

// What's written is a number with no more decimals than were asked for, and isn't a minus zero.
pub proof fn has_few_decimals(amount: Amount, decimals: Decimals) {
  require amount.places >= 0

  spec text = written(amount, decimals)
  claim is_shortest(text), amount_of(text).places <= decimals
  claim text[0] != '-' or amount_of(text).units != 0

  near = rounded(amount, decimals)
  text_rounds_as_amount(near, none)
  no_more_places(near.units.abs(), decimals)
  if amount_of(text).units == 0 { amounts.one_spelling(near, Amount { units: 0, places: 0 }) }
}

// No other number with so few decimals is nearer, and one that's as near is no further from zero.
pub proof fn is_nearest(amount: Amount, decimals: Decimals, other: Amount) {
  require amount.places >= 0, 0 <= other.places <= decimals

  spec chosen = amount_of(written(amount, decimals))
  claim chosen.distance_to(amount).is_at_most(other.distance_to(amount))
  claim if other.distance_to(amount).is_at_most(chosen.distance_to(amount)) {
    other.size().is_at_most(chosen.size())
  }

  near = rounded(amount, decimals)
  more = decimals - other.places
  rival = Amount { units: other.units * pow10(more), places: decimals }
  pow10_of_sum(more, other.places)
  amounts.shortest_reads_back(near)
  beats_rival(amount, decimals, rival)
  equal_distances(chosen, near, amount)
  equal_distances(other, rival, amount)
}

// Nothing changes places: what was below something is never written above it, and two ends that
// met still do, whatever units they came in.
pub proof fn keeps_order(lower: Amount, higher: Amount, decimals: Decimals) {
  require lower.places >= 0, higher.places >= 0, lower.is_at_most(higher)

  claim amount_of(written(lower, decimals)).is_at_most(amount_of(written(higher, decimals)))
  claim if lower.equals(higher) { written(lower, decimals) == written(higher, decimals) }

  (low, high) = (rounded(lower, decimals), rounded(higher, decimals))
  if lower.equals(higher) { equals_round_alike(lower, higher, decimals) }
  if lower.units >= 0 { larger_rounds_larger(lower, higher, decimals) }
  if higher.units < 0 { larger_rounds_larger(higher, lower, decimals) }
  prove low.units <= high.units

  // Each text has the value that it was rounded to.
  amounts.shortest_reads_back(low)
  amounts.shortest_reads_back(high)
  order_of_equals(amount_of(shortest(low)), low, amount_of(shortest(high)), high)
}

// Rounds the number that `out` has from `start` on. It's in its shortest form, before and after.
pub inline fn round(start: Size, decimals: Decimals?, edit out: List<u8>) {
  proved require start <= out.size

  spec number = (old out)[start..]
  claim if is_shortest(number) {
    out == (old out)[..start] + written(amount_of(number), decimals)
  }

  if decimals is some(count) { round_to(start, count, edit out) }
}

fn round_to(start: Size, decimals: Decimals, edit out: List<u8>) {
  proved require start <= out.size

  spec before = (old out)[..start]
  spec number = (old out)[start..]
  claim if is_shortest(number) { out == before + written(amount_of(number), decimals) }

  point = start + out[start..].find_or_end('.')
  end = point + 1 + decimals
  if out.size <= end {
    proof few_places_stay(amount_of(number), decimals)
    return
  }

  // A tie goes away from zero, so the first digit that's dropped decides.
  goes_up = out[end] >= '5'
  first = start + Int(out[start] == '-')
  spec sign = out[start..first]
  out.truncate(end)
  out.remove(point)
  prove if is_number(number) { out == before + sign + kept_digits(number, decimals) }
  proof if is_number(number) { first_dropped_decides(number, decimals) }
  if goes_up { add_one(first, edit out) }

  spec size = rounded(amount_of(number), decimals).units.abs()
  while out.size - first > 1 and out[first] == '0' {
    invariant if is_number(number) {
      first < out.size
        and out[..first] == before + sign
        and all_digits(out[first..])
        and value_of_digits(out[first..], 10) == size
    }

    proof amounts.leading_zeros(out[first..], 1)
    out.remove(first)
  }

  is_zero = out[first] == '0'
  numerals.shorten(first, decimals, edit out)
  if is_zero { out.remove_range(start, first) }  // It loses any minus sign.
}

// Adds one to the whole number whose digits `out` has from `first` on.
fn add_one(first: Size, edit out: List<u8>) {
  claim if first <= old out.size and all_digits((old out)[first..]) {
    first < out.size
      and out[..first] == (old out)[..first]
      and all_digits(out[first..])
      and value_of_digits(out[first..], 10) == value_of_digits((old out)[first..], 10) + 1
  }

  var end = out.size
  while end > first and out[end - 1] == '9' {
    end -= 1
    out[end] = '0'
  }

  if end > first { out[end - 1] += 1 } else { out.insert(first, '1') }
  proof if first <= old out.size and all_digits((old out)[first..]) {
    nines = (old out).size - end
    nines_carry((old out)[first..], out[first..], nines)
  }
}
