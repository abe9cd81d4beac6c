fn key(text: Str) -> Key { copy text.bytes }

test "only equal keys share a number" {
  var known = SharedTable.new(0)
  expect known.place(key("a")) == :kept(1)
  expect known.place(none) == :kept(2)
  expect known.place(key("b")) == :kept(3)
  expect known.place(none) == :kept(4)
  expect known.place(key("a")) == :merged(1)
  expect known.last_given == 4 and known.merged == 1
}

test "the table can be filled to its last byte, and no further" {
  var known = SharedTable.new(10)
  known.make_room(4)
  known.make_room(6)
  expect known.make_room(1) fails :table_full(10)
}
