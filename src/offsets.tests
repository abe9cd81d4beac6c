import ./helpers { any_number, exact_length, expect_shortest }
import ./lengths { Unit }

fn moved(number: Str, from: Unit, by: Str, by_unit: Unit, to: Unit) -> Text? {
  var out = List<u8>()
  offset = Offset.new(by, try lengths.scale_between(by_unit, to))
  offset.add_moved(number, try lengths.scale_between(from, to), edit out)
  out.into_text_lossy()
}

test moved {
  "2", :ft, "5120", :m, :mm      => "5120609.6"
  "0.1", :m, "0.2", :m, :m       => "0.3"
  "0.3", :m, "-300", :mm, :m     => "0"
  "-0.0", :m, "-300", :mm, :m    => "-0.3"
  "-010.0", :ft, "3.048", :m, :m => "0"
  "-1", :ft, "13", :inch, :inch  => "1"
}

fn check_move(number: Str, from: Unit, by: Str, by_unit: Unit, to: Unit) {
  result = moved(number, from, by, by_unit, to) else return
  expect exact_length(result, to) == exact_length(number, from).add(exact_length(by, by_unit))
  expect_shortest(result)
}

test "a coordinate changes by exactly its offset" (from: Unit, by_unit: Unit, to: Unit) {
  for _ in 0..10 {
    check_move(any_number(22), from, any_number(22), by_unit, to)
  }
}

test "the longest coordinates and offsets" {
  longest = ["9".repeat(255), "0." + "0".repeat(252) + "1", "-9." + "9".repeat(252), "0"]
  check_move(each(longest), each(:mm, :ft), each(longest), each(:m, :inch), each(:mm, :m))
}

test "sums on both sides of what fits an Int, and an i128" {
  nines = "9".repeat(each(17, 18, 19, 28, 29, 30, 35, 36, 37, 38, 39))
  tiny = "0.{"0".repeat(nines.size - 1)}1"
  for number in [nines, "-{nines}", "9.{nines}", tiny, "1"] {
    for by in [nines, "-{nines}", tiny, "1", "-0.1"] {
      check_move(number, :mm, by, :mm, :mm)
      check_move(number, :ft, by, :m, :mm)
    }
  }
}

test "a sum that's the lowest i128" { check_move("-1", :mm, "{i128.min_value() + 1}", :mm, :mm) }
