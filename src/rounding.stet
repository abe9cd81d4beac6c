// Rounds a length to a count of decimals. It's the last thing that's done to one.

import ./exact
import ./lengths { Scale, unscaled }

pub type Decimals = Int where 0 <= it <= 18

// If not, a length that isn't moved keeps its spelling.
pub fn respells_lengths(scale: Scale, decimals: Decimals?) -> Bool {
  scale != unscaled or decimals is not none
}

// Rounds the number that `out` has from `start` on. It's in its shortest form, before and after.
pub inline fn round(start: Size, decimals: Decimals?, edit out: List<u8>) {
  if decimals is some(count) { round_to(start, count, edit out) }
}

fn round_to(start: Size, decimals: Decimals, edit out: List<u8>) {
  point = start + out[start..].find_or_end('.')
  end = point + 1 + decimals
  if out.size <= end { return }

  // A tie goes away from zero, so the first digit that's dropped decides.
  goes_up = out[end] >= '5'
  first = start + Int(out[start] == '-')
  out.truncate(end)
  out.remove(point)
  if goes_up { add_one(first, edit out) }

  while out.size - first > 1 and out[first] == '0' { out.remove(first) }
  is_zero = out[first] == '0'
  exact.place_point(first, decimals, edit out)
  if is_zero { out.remove_range(start, first) }  // It loses any minus sign.
}

// Adds one to the whole number whose digits `out` has from `first` on.
fn add_one(first: Size, edit out: List<u8>) {
  var end = out.size
  while end > first and out[end - 1] == '9' {
    end -= 1
    out[end] = '0'
  }

  if end > first { out[end - 1] += 1 } else { out.insert(first, '1') }
}
