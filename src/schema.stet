// Reads a schema, which has a line for each type of entity:
//
//   shared FLOOR(name, height: z)  // A comment.
//   WALL(name, floor, outline: points, thickness: length)

// What a field's numbers are. All but the plain ones are lengths, and the last four can be moved.
pub table Mark | flag: u8 {
  plain        | 0
  length       | 1
  x            | 2
  y            | 4
  z            | 8
  points       | 16
}

pub fn Mark.is_length(self) -> Bool { self is not :plain }

pub data Field { name: Text, mark: Mark }
pub data EntityType { name: Text, is_shared: Bool, fields: List<Field>, first_z_field: Size? }

pub type Schema { types: Map<List<u8>, EntityType> }

// Returns the position of the type with this name.
pub fn Schema.find(self, name: [u8]) -> Int? { @types.position(name) }

pub fn Schema.type_count(self) -> Size { @types.size }

pub fn Schema.type_at(self, position: Int) -> read EntityType { @types.value_at(position) }

pub fn Schema.has_mark(self, mark: Mark) -> Bool {
  @types.any((_, declared) => declared.fields.any(field => field.mark == mark))
}

pub table Mistake | message: Str {
  bad_type        | "expected a type, such as WALL(name, thickness: length)"
  bad_field       | "expected a field, such as name or thickness: length"
  repeated_type   | "this type is already declared"
}

pub data BadSchema { line: Int, mistake: Mistake }

pub fn parse(text: Str) -> Schema fails BadSchema {
  var types = Map<List<u8>, EntityType>()
  for index, line in text.lines() {
    declaration = line.cut_text("//").0.trim()
    if declaration.is_empty() { continue }

    declared = parse_type(declaration) catch mistake { fail BadSchema { line: index + 1, mistake } }
    if types.has(declared.name.bytes) {
      fail BadSchema { line: index + 1, mistake: :repeated_type }
    }

    types.put(copy declared.name.bytes, declared)
  }

  Schema { types }
}

fn parse_type(declaration: Str) -> EntityType fails Mistake {
  (heading, some(rest)) = declaration.cut('(') else fail :bad_type
  listed = rest.strip_suffix(")") else fail :bad_type
  (name, is_shared) = match heading.words().list() {
    [only] => (only, false)
    ["shared", second] => (second, true)
    else => fail :bad_type
  }

  if not is_name(name) { fail :bad_type }
  fields = if listed.is_blank() { [] } else { listed.split(',').map(field => parse_field(field)) }
  EntityType {
    name,
    is_shared,
    fields,
    first_z_field: fields.find_where(field => field.mark is :z),
  }
}

fn parse_field(text: Str) -> Field fails Mistake {
  (name, after_colon) = text.cut(':')
  if not is_name(name.trim()) { fail :bad_field }
  word = after_colon else return Field { name: name.trim(), mark: :plain }
  mark = Mark.from_name(word.trim()) else fail :bad_field
  if not mark.is_length() { fail :bad_field }
  Field { name: name.trim(), mark }
}

fn is_name(text: Str) -> Bool {
  text.get(0) is some(first)
    and first.is_letter()
    and text.bytes.all(byte => byte.is_letter() or byte.is_digit() or byte == '_')
}
