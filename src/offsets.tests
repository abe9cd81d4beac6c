import big
import ./helpers { any_number }
import ./lengths { Unit }

fn moved(number: Str, from: Unit, by: Str, by_unit: Unit, to: Unit) -> Text? {
  var out = List<u8>()
  offset = Offset.new(by, try lengths.scale_between(by_unit, to))
  offset.add_moved(number, try lengths.scale_between(from, to), edit out)
  out.into_text_lossy()
}

test moved {
  "2", :ft, "5120", :m, :mm      => "5120609.6"
  "0.1", :m, "0.2", :m, :m       => "0.3"
  "0.3", :m, "-300", :mm, :m     => "0"
  "-0.0", :m, "-300", :mm, :m    => "-0.3"
  "-010.0", :ft, "3.048", :m, :m => "0"
  "-1", :ft, "13", :inch, :inch  => "1"
}

// Returns the length in micrometers, times 10 to the power of 300 so that it's whole.
fn exact_value(number: Str, unit: Unit) -> big.Integer {
  (whole, after_point) = number.cut('.')
  fraction = after_point else ""
  digits = whole + fraction + "0".repeat(300 - fraction.size)
  (big.Integer.parse_decimal(digits) else panic("not a number")).mul_int(unit.micrometers)
}

fn check_move(number: Str, from: Unit, by: Str, by_unit: Unit, to: Unit) {
  result = moved(number, from, by, by_unit, to) else return
  expect exact_value(result, to) == exact_value(number, from).add(exact_value(by, by_unit))

  // The form is the shortest.
  digits = result.trim_prefix("-")
  expect result != "-0" and digits.bytes[0].is_digit() and not digits.ends_with(".")
  expect not (digits.has('.') and digits.ends_with("0"))
  expect digits == "0" or digits.starts_with("0.") or not digits.starts_with("0")
}

test "a coordinate changes by exactly its offset" (from: Unit, by_unit: Unit, to: Unit) {
  for _ in 0..10 {
    check_move(any_number(22), from, any_number(22), by_unit, to)
  }
}

test "the longest coordinates and offsets" {
  longest = ["9".repeat(255), "0." + "0".repeat(252) + "1", "-9." + "9".repeat(252), "0"]
  check_move(each(longest), each(:mm, :ft), each(longest), each(:m, :inch), each(:mm, :m))
}

test "sums on both sides of what fits an Int, and an i128" {
  nines = "9".repeat(each(17, 18, 19, 28, 29, 30, 35, 36, 37, 38, 39))
  tiny = "0.{"0".repeat(nines.size - 1)}1"
  for number in [nines, "-{nines}", "9.{nines}", tiny, "1"] {
    for by in [nines, "-{nines}", tiny, "1", "-0.1"] {
      check_move(number, :mm, by, :mm, :mm)
      check_move(number, :ft, by, :m, :mm)
    }
  }
}

test "a sum that's the lowest i128" { check_move("-1", :mm, "{i128.min_value() + 1}", :mm, :mm) }
