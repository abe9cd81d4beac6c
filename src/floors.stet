// Finds the floors that stay apart from the first of their type and name.
//
// What it remembers is bounded, since every floor has been counted against the shared table.

import system
import ./exact { Exact }
import ./lengths { Unit }
import ./numbering { Number }
import ./parser { Meaning, Parser }
import ./schema { EntityType, Schema }
import ./shared_table { Key }

data Span { start: Size, end: Size }

// Where a shared definition's key has a name and a height, if it has them. It's a floor if it has
// both: a string as its first field, and one number as its first z field.
pub type Candidate { name: Span? = none, height: Span? = none }

pub fn Candidate.new() -> Candidate { Candidate {} }

// Call this for each token of the definition, which its key has from `start` to `end`.
pub inline fn Candidate.note(
  edit self,
  meaning: Meaning,
  parser: Parser,
  schema: Schema,
  start: Size,
  end: Size,
) {
  field = parser.whole_field() else return
  match meaning {
    :string if field == 0 => @name = Span { start: @name?.start else start, end }
    :length | :coordinate(_)
      if parser.entity_type(schema).first_z_field == field => @height = Span { start, end }
    else => {}
  }
}

// The model is an input's position. The number and the height are those in the joined model.
data Floor { model: Size, number: Number, height: List<u8> }

// A floor that stays apart, with the positions of its type and its name among the firsts.
data Apart { floor: Floor, type_position: Size, name_position: Size }

pub type Floors {
  firsts: Map<Text, Map<List<u8>, Floor>> = Map(),  // by type, and then by name with its quotes
  apart: List<Apart> = [],
}

pub fn Floors.new() -> Floors { Floors {} }

// Call this for each shared definition, with its number in the joined model.
pub fn Floors.note(
  edit self,
  declared: EntityType,
  candidate: Candidate,
  key: Key,
  model: Size,
  number: Number,
) {
  Candidate { name: some(name), height: some(height) } = candidate else return
  floor = Floor { model, number, height: key[height.start..height.end] }
  type_position = @firsts.position_or_insert(declared.name, Map())
  edit of_type = @firsts.value_at(type_position)
  quoted = key[name.start..name.end]
  name_position = of_type.position(quoted) else return of_type.put(copy quoted, floor)
  if of_type.value_at(name_position).number != number {
    @apart.push(Apart { floor, type_position, name_position })
  }
}

const max_name_shown = 100

// Words a warning for each floor that stays apart, in the order of the inputs.
pub fn Floors.for_each_warning(self, model_names: [Str], unit: Unit, warn: fn(Str)) {
  for Apart { floor, type_position, name_position } in @apart {
    of_type = @firsts.value_at(type_position)
    first = of_type.value_at(name_position)
    rise = Exact.read(floor.height).minus(Exact.read(first.height))
    var distance = List<u8>()
    Exact { ..rise, units: rise.units.abs() }.spell(edit distance)

    other = "the one in {model_names[first.model]}"
    verdict = match rise.units.sign() {
      1 => "{distance.utf8_lossy()} {unit.name} above {other}"
      -1 => "{distance.utf8_lossy()} {unit.name} below {other}"
      else => "level with {other}, but isn't merged"
    }

    title = "{@firsts.key_at(type_position)} {shown(of_type.key_at(name_position))}"
    warn("{model_names[floor.model]}: {title} is {verdict}")
  }
}

fn shown(quoted: [u8]) -> Text {
  name = quoted.strip_prefix("'")?.strip_suffix("'") else panic("a string has its quotes")
  ellipsis = if name.size > max_name_shown { "..." } else { "" }
  "'{system.decode_file_name(cut_short(name))}{ellipsis}'"
}

// No character is cut in two. A byte that isn't part of one stands by itself.
fn cut_short(name: [u8]) -> [u8] {
  var end = 0
  while end < name.size {
    size = if name.decode_char(end) is some((_, whole)) { whole } else { 1 }
    if end + size > max_name_shown { break }
    end += size
  }

  name[..end]
}
