// Loads the text after this many blanks, so that tests can move it across the edge of a block.
fn loaded(text: Str, indent: Size) -> Tile? {
  var tile = Tile.new()
  if tile.load(" ".repeat(indent) + text) { tile } else { none }
}

// Returns a line with a caret under each marked byte.
fn carets(marks: Masks, indent: Size, size: Size) -> Text {
  is_marked = List.filled_by(size, at => (marks[at / 64] >> (at % 64)) & 1 == 1)
  is_marked[indent..].map(mark => if mark { "^" } else { " " }).join("")
}

test "it marks the parts of whole entities, wherever the blocks end" {
  text = "#1=A_2('x''#3;',-1.5,(#22,(7),$),B) /*'4;*/ ; #5 = C( );#6=D(8"
  indent = each(0..=64)
  tile = loaded(text, indent) else panic("it's well formed")
  expect tile.size == indent + 56
  expect [
    Text(text[..56]),
    carets(tile.tokens, indent, tile.size),
    carets(tile.entities, indent, tile.size),
    carets(tile.fields, indent, tile.size),
    carets(tile.references, indent, tile.size),
    carets(tile.numbers, indent, tile.size),
    carets(tile.non_numbers, indent, tile.size),
  ]
    == [
      "#1=A_2('x''#3;',-1.5,(#22,(7),$),B) /*'4;*/ ; #5 = C( );",
      "^ ^^  ^^       ^^   ^^^  ^^^^^^^^^^         ^ ^  ^ ^^ ^^",
      "^                                             ^         ",
      "       ^        ^    ^           ^                      ",
      " ^                     ^                       ^        ",
      "                 ^         ^                            ",
      "       ^              ^          ^                      ",
    ]
}

test "it declines a mistake, wherever the blocks end" {
  mistakes = "1,|,1|1,,2|1 2|1$|$1|1'a'|'a' 'b'|'a'b|1(2)|(1)2|1)|(1|=|;|*|?|é|\u{0}|1/2|/*/|'"
    + "|1.|.5|1..5|1.2.3|-|--1|1-2|-.5|- 1|-/**/1|1./**/5|1e3"
    + "|#|#a|#1.5|#-1|-#1|#1a|a#1|_a|a1.5|a-1|1_"
  fields = each(mistakes.split('|').list())
  expect loaded("#1=A({fields});", each(52..=60)) is none
}

test "gaps, strings and comments may be longer than a block" {
  gap = each(" \t\r\n".repeat(40), "/*{"',(;".repeat(40)}*/")
  text = "#1=A({gap}'{",/*) ".repeat(40)}'{gap},{gap}1{gap}){gap};"
  expect loaded(text, 0)?.size == text.size
  expect loaded("#1=A(1,{gap},2);", 0) is none
  expect loaded("#1=A(1{gap}2);", 0) is none
}

test "deep lists and long words are left to the parser" {
  expect loaded("#1=A({"(".repeat(6)}{")".repeat(6)});", 0) is not none
  expect loaded("#1=A({"(".repeat(each(7, 8, 70))}{")".repeat(7)});", 0) is none
  expect loaded("#1=A({"7".repeat(63)});", each(0..64)) is not none
  expect loaded("#1=A({"7".repeat(127)});", each(0, 30, 60)) is none
}

test "a tile stops at the last entity that fits" {
  entity = "#1=A('{"x".repeat(990)}');"
  expect loaded(entity.repeat(20), 0)?.size == max_size / 999 * 999
  expect loaded(entity, max_size - 999)?.size == max_size
  expect loaded(entity, max_size - 998) is none
}
