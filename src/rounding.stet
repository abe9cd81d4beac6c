// Rounds a length to a count of decimals. It's the last thing that's done to one.

part proofs/rounding

import ./amounts { Amount, all_digits, amount_of, is_number, shortest }
import ./exact
import ./lengths { Scale, unscaled }

pub type Decimals = Int where 0 <= it <= 18

// If not, a length that isn't moved keeps its spelling.
pub fn respells_lengths(scale: Scale, decimals: Decimals?) -> Bool {
  scale != unscaled or decimals is not none
}

pub spec fn rounded(amount: Amount, decimals: Decimals?) -> Amount {
  places = decimals else return amount
  size =
    (2 * amount.units.abs() * pow10(places) + pow10(amount.places)) / (2 * pow10(amount.places))
  Amount { units: if amount.units < 0 { -size } else { size }, places }
}

// The text that a length gets, on either way, once it has been converted and moved to this amount.
pub spec fn written(amount: Amount, decimals: Decimals?) -> [u8] {
  shortest(rounded(amount, decimals))
}

// Rounds the number that `out` has from `start` on. It's in its shortest form, before and after.
pub inline fn round(start: Size, decimals: Decimals?, edit out: List<u8>) {
  proved require start <= out.size

  spec number = (old out)[start..]
  claim if is_shortest(number) {
    out == (old out)[..start] + written(amount_of(number), decimals)
  }

  if decimals is some(count) { round_to(start, count, edit out) }
}

fn round_to(start: Size, decimals: Decimals, edit out: List<u8>) {
  proved require start <= out.size

  spec before = (old out)[..start]
  spec number = (old out)[start..]
  claim if is_shortest(number) { out == before + written(amount_of(number), decimals) }

  point = start + out[start..].find_or_end('.')
  end = point + 1 + decimals
  if out.size <= end {
    proof few_places_stay(amount_of(number), decimals)
    return
  }

  // A tie goes away from zero, so the first digit that's dropped decides.
  goes_up = out[end] >= '5'
  first = start + Int(out[start] == '-')
  spec sign = out[start..first]
  out.truncate(end)
  out.remove(point)
  prove if is_number(number) { out == before + sign + kept_digits(number, decimals) }
  proof if is_number(number) { first_dropped_decides(number, decimals) }
  if goes_up { add_one(first, edit out) }

  spec size = rounded(amount_of(number), decimals).units.abs()
  while out.size - first > 1 and out[first] == '0' {
    invariant if is_number(number) {
      first < out.size
        and out[..first] == before + sign
        and all_digits(out[first..])
        and value_of_digits(out[first..], 10) == size
    }

    proof amounts.leading_zeros(out[first..], 1)
    out.remove(first)
  }

  proof if is_number(number) { amounts.is_padded(out[first..], 1) }
  is_zero = out[first] == '0'
  exact.place_point(first, decimals, edit out)
  if is_zero { out.remove_range(start, first) }  // It loses any minus sign.
}

// Adds one to the whole number whose digits `out` has from `first` on.
fn add_one(first: Size, edit out: List<u8>) {
  claim if first <= old out.size and all_digits((old out)[first..]) {
    first < out.size
      and out[..first] == (old out)[..first]
      and all_digits(out[first..])
      and value_of_digits(out[first..], 10) == value_of_digits((old out)[first..], 10) + 1
  }

  var end = out.size
  while end > first and out[end - 1] == '9' {
    invariant out.size == old out.size,
      end <= out.size,
      first <= end or end == out.size,
      out[..end] == (old out)[..end]
    invariant every at in end..out.size { out[at] == '0' and (old out)[at] == '9' }

    end -= 1
    out[end] = '0'
  }

  if end > first { out[end - 1] += 1 } else { out.insert(first, '1') }
  proof if first <= old out.size and all_digits((old out)[first..]) {
    nines = (old out).size - end
    nines_carry((old out)[first..], out[first..], nines)
  }
}
