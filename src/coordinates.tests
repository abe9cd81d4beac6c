import ./type_table { TypeTable }
import ./schema

// Returns the text with each first digit that moves replaced by its axis.
fn found(text: Str, move: Str = "1=1m,1m,1m", indent: Size = 0) -> Text {
  types = schema.parse(
    "POST(east: x, north: y, levels: z, width: length, load)\nPIPE(a: points, b: points)"
  )
  var tile = Tile.new(), entities = Entities.new(), coordinates = Coordinates.new()
  expect tile.load(" ".repeat(indent) + text) and entities.check(tile, types, TypeTable.new(types))
  if not coordinates.find(tile, edit entities, moves.parse([move], 1, :mm, types)[0]) {
    return "declined"
  }

  var marked = ""
  for at in indent..tile.size {
    marked.add(coordinates.axis_at(at)?.name else "{Char(tile.text[at])}")
  }

  marked
}

test "it finds the axis of each coordinate, wherever the blocks end" {
  gap = " ".repeat(each(0, 140))
  expect found(
    "#1=PIPE(((1,-2.5,3),($,{gap}2),()),($,($,$,3)));#2=POST(1,(2,(2)),(3,3,3,3),4,(5,5));",
    indent: each(0..64),
  ) == "#1=PIPE(((x,-y.5,z),($,{gap}y),()),($,($,$,z)));#2=POST(x,(y,(y)),(z,z,z,z),4,(5,5));"
}

test "an axis with no offset is left out" {
  expect found("#1=PIPE((1,2,3),$);#2=POST(1,2,3,4,5);", "1=0,1m,0m")
    == "#1=PIPE((1,y,3),$);#2=POST(1,y,3,4,5);"
}

test "an entity's own parentheses make no point" {
  expect found("#1=PIPE($,$);#2=PIPE({each("1,2", "-1,-2", "$,2")});") == "declined"
}
