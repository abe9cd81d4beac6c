import ./helpers { any_number }
import ./lengths { unscaled }
import ./offsets { Offset }

fn wide(number: [u8]) -> Wide { Wide.of(Offset.new(number, unscaled)) }

// Returns whether it fits a Wide once it's rounded, and whether it fits a Short.
fn compare_with_plain(number: Str, decimals: Decimals) -> (Bool, Bool) {
  var text = List<u8>()
  unscaled.add_scaled(number, edit text)
  rounding.round(0, decimals, edit text)
  (before, expected) = (wide(number), wide(text))

  after = Rounding.new(decimals).of_wide(before)
  fits_wide = before.rest.lost == 0 and expected.rest.lost == 0
  expect (after.rest.lost == 0) == fits_wide
  if fits_wide {
    expect after.top == expected.top and after.rest == expected.rest
  }

  expect after.is_negative == before.is_negative
  if not fits_wide or before.top != 0 { return (fits_wide, false) }

  short = Rounding.new(decimals).of_short(before.rest)
  expect if expected.top == 0 { short == expected.rest } else { short.lost != 0 }
  (true, short.lost == 0)
}

test compare_with_plain {
  "-2.5", 0                => (true, true)
  "99999999.4", 0          => (true, true)
  "99999999.5", 0          => (true, false)
  "9999999999999999.94", 1 => (true, false)
  "9999999999999999.95", 1 => (false, false)
  "0.00000000000000001", 1 => (false, false)
}

test "a short length is rounded as it is the plain way" (decimals: Decimals) {
  for _ in 0..20 { _ = compare_with_plain(any_number(9), decimals) }
}

test "ties, their neighbors and carries, at every place" {
  for decimals in 0..=18 {
    for places in 0..16 {
      for start in ["0.{"0".repeat(places)}", "-19.{"9".repeat(places)}"] {
        for last in ["4", "5"] {
          expect compare_with_plain(start + last, decimals) == (true, true)
        }
      }
    }
  }
}
