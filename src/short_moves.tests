import ./helpers { any_number }
import ./lengths { unscaled }

// Returns none if the sum is lost.
fn sum(first: Str, second: Str) -> Text? {
  spelled = Wide.of(Offset.new(first, unscaled)).plus(Wide.of(Offset.new(second, unscaled))).spell()
  rest = spelled.rest
  if rest.lost != 0 { return none }

  concat([
    "-".repeat(Int(spelled.sign_size)),
    spelled.top.le_bytes()[..Int(spelled.top_size)],
    rest.whole.le_bytes()[..Int(rest.whole_size)],
    concat([rest.high.le_bytes(), rest.low.le_bytes()])[..Int(rest.size - rest.whole_size)],
  ]).utf8_lossy()
}

test sum {
  "0.1", "0.2"                             => "0.3"
  "-0.3", "0.3"                            => "0"
  "0.3", "-0.3"                            => "0"
  "-0", "-0"                               => "0"
  "0.25", "-0.3"                           => "-0.05"
  "-1000.3", "0.3"                         => "-1000"
  "99999999.5", "0.5"                      => "100000000"
  "-1.5", "5000000002"                     => "5000000000.5"
  "-0.000000000000001", "1000000000000000" => "999999999999999.999999999999999"
  "1", "9999999999999999"                  => none
  "0", "10000000000000000"                 => none
  "0.0000000000000001", "1"                => none
}

test "a sum is the one that the plain way gives, unless it's long" {
  for _ in 0..500 {
    (first, second) = (any_number(17), any_number(17))
    var expected = List<u8>()
    Offset.new(second, unscaled).add_moved(first, unscaled, edit expected)
    match sum(first, second) {
      some(text) => expect text.bytes == expected
      none => expect [first, second].any(number => number.split('.').any(part => part.size > 15))
    }
  }
}
