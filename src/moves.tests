// Returns the offsets of each of two inputs, or the first mistake.
fn parsed(options: [Text], unit: Unit = :mm, types: Str = "A(at: points)") -> Text {
  marked = schema.parse(types)
  moves = parse(options, 2, unit, marked) catch bad { return "{bad.mistake}" }
  moves.map(move => move?.offsets.map(offset => text_of(offset)).join(",") else "none").join(" ")
}

fn text_of(offset: Offset?) -> Text {
  var out = List<u8>()
  (offset else return "-").size.spell(edit out)
  out.into_text_lossy()
}

test "offsets are converted to the output's unit, and zeros are left out" {
  expect parsed([]) == "none none"
  expect parsed(["2=120m,-45.5m,10ft"]) == "none 120000,-45500,3048"
  expect parsed(["2=0,-0.0m,00ft", "1=1inch,01.50cm,-1mm"], :m) == "0.0254,0.015,-0.001 -,-,-"
  expect parsed(["1={"9".repeat(255)}m,0,0"]) == "{"9".repeat(255)}000,-,- none"
}

test "a malformed move is refused" {
  option = each(
    "",
    "1",
    "1=",
    "=0,0,0",
    "-1=0,0,0",
    "+1=0,0,0",
    "a=0,0,0",
    "1=0,0",
    "1=0,0,0,0",
    "1=0,0,0,",
    "1==0,0,0",
    " 1=0,0,0",
  )
  expect parsed([option]) == "malformed"
}

test "an offset is a number as a model spells it and a unit, or a plain 0" {
  offsets = "|1|0.0|-0|00|m|-m|+1m|--1m|1-2m|.5m|1.m|1.2.3m|1e3m|1 m| 1m|1m |1M|1km|1mé|$|"
    + "{"9".repeat(256)}m"
  expect parsed(["1=0,{each(offsets.split('|').list())},0"]) == "malformed"
}

test "a move names one of the inputs, and only one move does" {
  expect parsed(["{each(0, 3)}=0,0,0"]) == "no_such_input"
  expect parsed(["1=0,0,0", "2=1m,0,0", "01=0,0,0"]) == "repeated"
}

test "an offset's unit has to be one that a model could have" {
  expect parsed(["1=0,0,{each(254, 0)}mm"], :inch) == "inexact_unit(mm, inch)"
  expect parsed(["1=0,0,1ft"], :inch) == "-,-,12 none"
}

test "only an axis that the schema marks can have an offset" {
  types = "shared A(height: z)\nB(size: length, east: x)"
  expect parsed(["1=1mm,0m,2mm"], :mm, types) == "1,-,2 none"
  expect parsed(["1=1mm,3mm,2mm"], :mm, types) == "unmarked(y)"
}
