import ./helpers { exact_length, expect_shortest }

fn converted(number: Str, from: Unit, to: Unit) -> Text {
  scale = scale_between(from, to) else return "inexact"
  var out = List<u8>()
  scale.add_scaled(number, edit out)
  out.into_text_lossy()
}

test converted {
  "3", :m, :mm                    => "3000"
  "3.048", :m, :mm                => "3048"
  "10", :ft, :mm                  => "3048"
  "120", :inch, :mm               => "3048"
  "1", :inch, :m                  => "0.0254"
  "0.1", :mm, :m                  => "0.0001"
  "-0.5", :ft, :inch              => "-6"
  "003000.000", :mm, :mm          => "3000"
  "-0.00", :cm, :m                => "0"
  "0.30000000000000004", :ft, :mm => "91.440000000000012192"
  "1", :mm, :inch                 => "inexact"
  "12", :inch, :ft                => "inexact"
}

// The proofs take these sizes from the same table as the code does.
test "each unit has its standard size" {
  expect Unit.all.map(unit => converted("1", unit, :mm)) == ["1", "10", "1000", "25.4", "304.8"]
}

fn check_conversion(number: Str, from: Unit, to: Unit) {
  if scale_between(from, to) is none { return }
  result = converted(number, from, to)
  expect exact_length(result, to) == exact_length(number, from)
  expect_shortest(result)
}

type Digit = Int where 0 <= it <= 9
type Digits = List<Digit> where 1 <= it.size <= 40

test "a converted length is exactly as long" (
  is_negative: Bool,
  whole: Digits,
  fraction: Digits?,
  from: Unit,
  to: Unit,
) {
  var number: Text = if is_negative { "-" } else { "" }
  for digit in whole { number.add_int(digit) }
  if fraction is some(digits) {
    number.add(".")
    for digit in digits { number.add_int(digit) }
  }

  check_conversion(number, from, to)
}

test "the longest numbers, between all units" {
  number = each("9".repeat(255), "0." + "0".repeat(252) + "1", "-9." + "9".repeat(252))
  check_conversion(number, each(Unit.all), each(Unit.all))
}

test "numbers on both sides of what fits an Int, between all units" {
  nines = "9".repeat(each(14..=19))
  number = each(nines, "-{nines}", "9.{nines}", "0.{"0".repeat(nines.size - 1)}1")
  check_conversion(number, each(Unit.all), each(:mm, :m, :inch))
}
