test read_digits {
  "12.50", 0, 5  => (1250, 2)
  "-007", 1, 4   => (7, 0)
  "12.345", 0, 2 => (12, 0)
  "12.345", 0, 4 => (123, 3)
  "12.345", 4, 6 => (45, 0)
}

fn shortened(digits: Str, places: Size) -> Text {
  var out = copy "#{digits}".bytes
  shorten(1, places, edit out)
  out[1..].utf8_lossy()
}

test shortened {
  "1250", 2 => "12.5"
  "1200", 1 => "120"
  "50", 4   => "0.005"
  "0", 3    => "0"
}
