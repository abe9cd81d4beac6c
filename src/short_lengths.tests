import ./helpers { any_digits }
import ./lengths { Unit }

// Returns none if the length is lost.
fn converted(number: Str, scale: Scale) -> List<u8>? {
  text = "{number},77.777777777777777777777777".bytes
  (parsed, size) = parse(text.load_le64(0), text.load_le64(8), text.load_le64(16))
  expect parsed.lost != 0 or size == u64(number.size)

  steps = steps_of(scale, decimals: none)
  var length = parsed
  if steps.places_right > 0 { length = length.move_point_right(steps.places_right) }
  if steps.places_right < 0 { length = length.move_point_left(-steps.places_right) }
  spelled = length.times(steps.multiplier).spell()
  if spelled.lost != 0 { return none }

  fraction = concat([spelled.high.le_bytes(), spelled.low.le_bytes()])
  concat([
    spelled.whole.le_bytes()[..Int(spelled.whole_size)],
    fraction[..Int(spelled.size - spelled.whole_size)],
  ])
}

fn from_feet(number: Str) -> Text {
  scale = lengths.scale_between(:ft, :mm) else panic("it's exact")
  converted(number, scale)?.utf8_lossy() else "lost"
}

test from_feet {
  "10"                    => "3048"
  "000.000"               => "0"
  "0.0625"                => "19.05"
  "328083.98950131233595" => "99999999.99999999999756"
  "328084"                => "lost"
  "0.000000000000001"     => "lost"
  "000000001"             => "lost"
}

test "a length is converted as it is digit by digit, unless it's long" (from: Unit, to: Unit) {
  scale = lengths.scale_between(from, to) else return
  for whole_size in 1..=9 {
    for places in 0..=17 {
      number = any_digits(whole_size) + if places == 0 { "" } else { ".{any_digits(places)}" }
      var expected = List<u8>()
      scale.add_scaled(number, edit expected)
      match converted(number, scale) {
        some(text) => expect text == expected
        none => expect whole_size > 5 or places > 11
      }
    }
  }
}
