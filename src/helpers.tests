import big
import sim
import ./joiner { Input, Output, Settings, Summary }
import ./lengths { Unit }
import ./moves
import ./rounding { Decimals }
import ./schema

pub const sample_schema = """
  shared FLOOR(name, height: length)
  WALL(name, floor, outline: length, layers)
  NOTE(text, about)
  """

type Chunks { text: Text, size: Int, at: Size = 0 }

Chunks is Input {
  fn read_into(edit self, edit buffer: [u8]) -> Size {
    chunk = @text.bytes[@at..].first_items(min(@size, buffer.size))
    buffer[..chunk.size].copy_from(chunk)
    @at += chunk.size
    chunk.size
  }
}

type Collected { bytes: List<u8> = [] }

Collected is Output {
  fn add(edit self, bytes: [u8]) { @bytes.extend(bytes) }
  fn chunks_per_flush(self) -> Size { 100 }
}

// Joins the models, and reads them in chunks of this size.
pub fn joined(
  models: [Text],
  unit: Unit = :mm,
  chunk_size: Int = 4096,
  types: Str = sample_schema,
  move_options: [Text] = [],
  decimals: Decimals? = none,
) -> Text {
  join_all(models, unit, chunk_size, types, move_options, decimals).1
}

pub fn join_all(
  models: [Text],
  unit: Unit,
  chunk_size: Int,
  types: Str,
  move_options: [Text] = [],
  decimals: Decimals? = none,
) -> (Summary, Text) {
  marked = schema.parse(types)
  each_move = moves.parse(move_options, models.size, unit, marked)
  settings = Settings {
    schema: marked,
    unit,
    moves: each_move,
    decimals,
    max_shared_bytes: 1 << 20,
  }

  inputs = models.map(text => Chunks { text, size: chunk_size })
  (summary, output) = joiner.join(settings, inputs, Collected {}, _ => {})
  (summary, output.bytes.utf8_lossy())
}

pub fn any_digits(count: Int) -> Text {
  var text = ""
  for _ in 0..count { text.add(sim.one_of(["0", "9", "{Sim.below(10)}"])) }
  text
}

// Its whole part has up to this many digits.
pub fn any_number(most: Int = 10) -> Text {
  sign = sim.one_of(["", "", "-"])
  whole = any_digits(1 + Sim.below(sim.one_of([1, 4, most])))
  if Sim.below(3) == 0 {
    "{sign}{whole}"
  } else {
    "{sign}{whole}.{any_digits(1 + Sim.below(sim.one_of([2, most + 8])))}"
  }
}

// Returns it times 10 to the power of 300, so that it's whole.
pub fn exact_value(number: Str) -> big.Integer {
  (whole, after_point) = number.cut('.')
  fraction = after_point else ""
  big.Integer.parse_decimal(whole + fraction + "0".repeat(300 - fraction.size))
    else panic("not a number")
}

// Returns the exact value of so many of this unit, in micrometers.
pub fn exact_length(number: Str, unit: Unit) -> big.Integer {
  exact_value(number).mul_int(unit.micrometers)
}

pub fn expect_shortest(number: Str) {
  digits = number.trim_prefix("-")
  expect number != "-0" and digits.bytes[0].is_digit() and not digits.ends_with(".")
  expect not (digits.has('.') and digits.ends_with("0"))
  expect digits == "0" or digits.starts_with("0.") or not digits.starts_with("0")
}
