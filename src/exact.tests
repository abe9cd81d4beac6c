fn text_of(number: Exact) -> Text {
  var out = List<u8>()
  number.spell(edit out)
  out.into_text_lossy()
}

fn sum(first: Str, second: Str) -> Text { text_of(Exact.read(first).plus(Exact.read(second))) }

test sum {
  "0.1", "0.2"                         => "0.3"
  "007.50", "-0.0"                     => "7.5"
  "-0.3", "0.30"                       => "0"
  "0.25", "-0.3"                       => "-0.05"
  "-999.9", "-0.1"                     => "-1000"
  "99999999999999999999.8", "0.2"      => "100000000000000000000"
  "0.300000000000000000000001", "-0.3" => "0.000000000000000000000001"
}

fn in_thousandths(count: Int) -> Text {
  "{if count < 0 { "-" } else { "" }}{count.abs() / 1000}.{(count.abs() % 1000).zero_pad(3)}"
}

test "a difference is that of the values" (first: i32, second: i32) {
  difference = Exact.read(in_thousandths(first)).minus(Exact.read(in_thousandths(second)))
  expect text_of(difference) == in_thousandths(Int(first) - second).without_trailing_zeros()
}
