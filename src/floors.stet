// Finds the floors that stay apart from the first of their type and name.
//
// What it remembers is bounded, since every floor has been counted against the shared table.

import system
import ./exact { Exact }
import ./lengths { Unit }
import ./numbering { Number }
import ./schema { Schema }
import ./shared_table { Key }

// The parts of a floor's key. The title is all of it up to the end of the name: =FLOOR('First'
data Parts { title: [u8], height: [u8] }

// A floor is a definition whose first field is a string, and whose first z field is one number.
fn parts_of(key: [u8], schema: Schema) -> Parts? {
  open = key.find_or_end('(')
  if key[open + 1] != '\'' { return none }

  declared = schema.type_at(schema.find(key[1..open]) else panic("the parser found its type"))
  height_field = try declared.fields.find_where(field => field.mark is :z)
  var start = open + 1
  for _ in 0..height_field { start = field_end(key, start) + 1 }
  if key[start] is '(' | '$' { return none }

  Parts { title: key[..field_end(key, open + 1)], height: key[start..field_end(key, start)] }
}

// Returns where the comma or the ) is that ends the field.
fn field_end(key: [u8], start: Size) -> Size {
  var depth = 0, is_quoted = false
  for at in start..key.size {
    match key[at] {
      '\'' => is_quoted = not is_quoted
      '(' if not is_quoted => depth += 1
      ',' | ')' if not is_quoted and depth == 0 => return at
      ')' if not is_quoted => depth -= 1
      else => {}
    }
  }

  panic("a definition's fields are closed")
}

// The model is an input's position. The number and the height are those in the joined model.
data Floor { model: Size, number: Number, height: List<u8> }

pub type Floors {
  firsts: Map<List<u8>, Floor> = Map(),  // by title
  apart: List<(Floor, Int)> = [],        // each with the position of its first
}

pub fn Floors.new() -> Floors { Floors {} }

// Call this for each shared definition, with its number in the joined model.
pub fn Floors.note(edit self, key: Key, schema: Schema, model: Size, number: Number) {
  parts = parts_of(key, schema) else return
  floor = Floor { model, number, height: parts.height }
  first = @firsts.position(parts.title) else return @firsts.put(copy parts.title, floor)
  if @firsts.value_at(first).number != number { @apart.push((floor, first)) }
}

const max_name_shown = 100

// Words a warning for each floor that stays apart, in the order of the inputs.
pub fn Floors.for_each_warning(self, model_names: [Str], unit: Unit, warn: fn(Str)) {
  for (floor, position) in @apart {
    first = @firsts.value_at(position)
    rise = Exact.read(floor.height).minus(Exact.read(first.height))
    var distance = List<u8>()
    Exact { ..rise, units: rise.units.abs() }.spell(edit distance)

    other = "the one in {model_names[first.model]}"
    verdict = match rise.units.sign() {
      1 => "{distance.utf8_lossy()} {unit.name} above {other}"
      -1 => "{distance.utf8_lossy()} {unit.name} below {other}"
      else => "level with {other}, but isn't merged"
    }

    warn("{model_names[floor.model]}: {shown(@firsts.key_at(position))} is {verdict}")
  }
}

fn shown(title: [u8]) -> Text {
  open = title.find_or_end('(')
  name = title[open + 2..title.size - 1]
  ellipsis = if name.size > max_name_shown { "..." } else { "" }
  "{title[1..open].utf8_lossy()} '{system.decode_file_name(cut_short(name))}{ellipsis}'"
}

// No character is cut in two. A byte that isn't part of one stands by itself.
fn cut_short(name: [u8]) -> [u8] {
  var end = 0
  while end < name.size {
    size = if name.decode_char(end) is some((_, whole)) { whole } else { 1 }
    if end + size > max_name_shown { break }
    end += size
  }

  name[..end]
}
