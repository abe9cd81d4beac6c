test "types, marks and comments" {
  schema = parse("// Levels\r\n\nshared FLOOR( name,height : length ) // high\nMARK_2()")
  expect schema.type_at(schema.find("FLOOR") else panic("it's declared")) == EntityType {
    name: "FLOOR",
    is_shared: true,
    fields: [Field { name: "name", mark: :plain }, Field { name: "height", mark: :length }],
    first_z_field: none,
  }

  expect schema.type_at(schema.find("MARK_2") else panic("it's declared"))
    == EntityType { name: "MARK_2", is_shared: false, fields: [], first_z_field: none }
  expect schema.find("floor") is none
}

test "a field may be marked as a coordinate, or as points" {
  marks = parse("A(a: x, b:y, c : z , d: points)").type_at(0).fields.map(field => field.mark)
  expect marks == [:x, :y, :z, :points]
}

test "a type knows its first z field" {
  expect parse("A(a: x, b: z, c: z)").type_at(0).first_z_field == 1
}

test "a misspelled mark is refused, since its lengths would go unconverted" {
  field = each("x: lenght", "x length", "x:", ": length", "x,", "x,,y", "x: X", "x: plain")
  expect parse("A()\nB({field})") fails BadSchema { line: 2, mistake: :bad_field }
}

test "a line that isn't a type is refused" {
  line = each("A", "A(x", "(x)", "share A(x)", "9A(x)", "A(x);")
  expect parse(line) fails BadSchema { line: 1, mistake: :bad_type }
}

test "a type can't be declared twice" {
  expect parse("A(x)\nshared A(x)") fails BadSchema { line: 2, mistake: :repeated_type }
}
