import ./helpers { any_number, exact_value }
import ./lengths { unscaled }

// What comes before the number has to be left alone.
fn rounded_text(number: Str, decimals: Decimals) -> Text {
  before = "(-9.9,9"
  var out = copy before.bytes
  unscaled.add_scaled(number, edit out)
  round(before.size, decimals, edit out)
  expect out.starts_with(before)
  out[before.size..].utf8_lossy()
}

test rounded_text {
  "3200.0000000000016", 3      => "3200"
  "101.5999999998984", 3       => "101.6"
  "2.5", 0                     => "3"
  "-2.5", 0                    => "-3"
  "2.4999", 0                  => "2"
  "0.449", 1                   => "0.4"
  "-0.4", 0                    => "0"
  "-0.005", 2                  => "-0.01"
  "-0.0049", 2                 => "0"
  "-999.95", 1                 => "-1000"
  "100.04", 1                  => "100"
  "02.50", 5                   => "2.5"
  "0.1234567890123456785", 18  => "0.123456789012345679"
  "-0.0000000000000000004", 18 => "0"
}

fn check_rounding(number: Str, decimals: Decimals) {
  result = rounded_text(number, decimals)
  expect (result.cut('.').1 else "").size <= decimals

  // It's less than half a step away, or just that and further from zero.
  half_step = exact_value("0.{"0".repeat(decimals)}5")
  (before, after) = (exact_value(number), exact_value(result))
  order = after.sub(before).abs().compare(half_step)
  expect order < 0 or (order == 0 and after.abs().compare(before.abs()) > 0)

  // The form is the shortest. It never grows, so the joined model can be joined in its turn.
  var shortest = List<u8>()
  unscaled.add_scaled(result, edit shortest)
  expect result.bytes == shortest and result.size <= number.size
}

test "a rounded number is the nearest" (decimals: Decimals) {
  for _ in 0..20 { check_rounding(any_number(22), decimals) }
}

test "ties, their neighbors and carries, at every count of decimals" {
  for decimals in 0..=18 {
    for start in ["0.", "-0.", "9.", "-199."] {
      for digit in ["0", "4", "9"] {
        for tail in ["5", "4999999", "5000001"] {
          check_rounding("{start}{digit.repeat(decimals)}{tail}", decimals)
        }
      }
    }
  }
}

test "the longest numbers" {
  nines = "9".repeat(252)
  longest = ["999{nines}", "9{nines}.5", "-9.{nines}", "-0.{"0".repeat(251)}1"]
  check_rounding(each(longest), each(0, 18))
}
