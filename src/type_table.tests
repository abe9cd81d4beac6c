fn field_count(types: TypeTable, text: Str) -> Int? {
  types.find(text.pad_end(max_heading).bytes[..max_heading])?.field_count
}

test "it finds a type by its whole name" {
  types = TypeTable.new(schema.parse("A(x)\nAB(x, y)\nshared S(x)\n{"N".repeat(31)}()"))
  expect field_count(types, "A(1,(2));") == 1 and field_count(types, "AB(") == 2
  expect field_count(types, "{"N".repeat(31)}(") == 0
  expect field_count(types, each("S(", "ABC(", "B(", "A (", "(", "A")) is none
}

test "a type that shares its slot is never taken for the other" {
  types = TypeTable.new(schema.parse("SAME_START_1_SAME_END(x)\nSAME_START_2_SAME_END(x, y)"))
  expect field_count(types, "SAME_START_1_SAME_END(") == 1
  expect field_count(types, "SAME_START_2_SAME_END(") is none
}
