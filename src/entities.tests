const long_name = "A_NAME_THAT_IS_TOO_LONG_FOR_THE_TABLE"

// Returns the range of the entities' numbers and the first digit of each length.
fn checked(text: Str, indent: Size = 0) -> Text {
  schema = schema.parse("""
    shared FLOOR(height: length)
    WALL(size: length, other, depth: length)
    MARK()
    {long_name}(size: length)
    WIDE({"a: length,b,".repeat(20)}c: length)
    """)

  var tile = Tile.new(), entities = Entities.new()
  if not tile.load(" ".repeat(indent) + text) { return "declined" }
  if not entities.check(tile, schema, TypeTable.new(schema)) { return "declined" }

  var found = "{entities.count} in {entities.first}..{entities.last}:"
  for at in 0..tile.size {
    if (entities.lengths[at / 64] >> (at % 64)) & 1 == 1 { found.add("{Char(tile.text[at])}") }
  }

  found
}

test checked {
  "#1=WALL(((1,-2.5),(),$),(3,#4,A),5);#6=MARK();" => "2 in 1..6:125"
  "#07 = /**/ WALL /**/ (1,2,3);#8= MARK( );"      => "2 in 7..8:13"
  "#99999999=MARK();#100000000=MARK();"            => "2 in 99999999..100000000:"
  "#1={long_name}(4);"                             => "1 in 1..1:4"
}

test "it finds the lengths among many fields, wherever the blocks end" {
  expect checked("#1=WIDE({"1,2,".repeat(20)}3);#2=WALL(4,5,6);", each(0..64))
    == "2 in 1..2:{"1".repeat(20)}346"
}

test "it declines what the parser would refuse" {
  mistakes = "#2=DOOR();|#2=WAL(1,2,3);|#2=WALLS(1,2,3);|#2=FLOOR(1);|#2=MARK(1);|#2=MARK(());"
    + "|#2=WALL();|#2=WALL(1,2);|#2=WALL(1,2,3,4);|#2=WALL(1,2);#3=WALL(1,2,3,4);|#2=WIDE(1);"
    + "|#2=WALL('1',2,3);|#2=WALL(1,2,(#1));|#2=WALL((A),2,3);|#1=MARK();|#0=MARK();"
    + "|#1000000000000000000=MARK();|2=MARK();|#2 MARK();|#2==MARK();|#2=();|#2();|();"
    + "|#2=MARK=MARK();|#2=MARK MARK();|#2='MARK'();|#2=MARK,();"
  after = each("", "#9=WALL(1,2,3);")
  expect checked("#1=MARK();{each(mistakes.split('|').list())}{after}") == "declined"
}

test "a tile may be full of the shortest things that its syntax allows" {
  expect checked("();".repeat(max_size)) == "declined"
  expect checked("#1=WALL({"1,".repeat(max_size / 2 - 6)}1);") == "declined"
  expect checked("#1=WIDE({"1,".repeat(max_size / 2 - 12)}1);#2=WIDE();") == "declined"
}
