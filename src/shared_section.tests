import ./lexer { Batch, Lexer }
import ./model { BadModel }
import ./parser { Parser }

const schema_of_shared_types = """
  shared SITE(name)
  shared FLOOR(name, height: length)
  shared ZONE(site, ratio)
  """

// Returns what's kept of these shared sections, in millimeters. Each begins with its unit.
fn kept(sections: [Str], max_bytes: Size = 1000) -> Text {
  types = schema.parse(schema_of_shared_types)
  var known = SharedTable.new(max_bytes), floors = Floors.new(), out = List<u8>()
  for index, text in sections {
    var input = Model.new(index, Parser.new(is_moved: false))
    var section = SharedSection.new(:mm, Transform { scale: unscaled, move: none, decimals: none })
    var scanner = Lexer.new(), batch = Batch.new()
    scanner.scan(copy "MODEL {text}DATA;".bytes, edit batch)
    input.feed(edit batch)
    section.copy_from(edit input, types, edit known, edit floors, edit out)
    expect section.has_ended
  }

  out.into_text_lossy()
}

test "floors are merged if their names and converted heights agree" {
  same = each(
    "m;#7=FLOOR('L1',3.048);",
    "ft; #7 = FLOOR( 'L1', /* ten */ 10.0 );\n",
    "inch;#1=FLOOR('L1',120);",
    "mm;#1=FLOOR('L1',03048.00);",
  )

  expect kept(["mm;#5=FLOOR('L1',3048.0);", same]) == "#1=FLOOR('L1',3048.0);"
}

test "floors that differ at all are both kept" {
  other = each("'l1',3048", "'L1 ',3048", "L1,3048", "'L1',-3048", "'L1',3048.0000000000000000001")
  expect kept(["mm;#1=FLOOR('L1',3048);", "mm;#1=FLOOR({other});"])
    == "#1=FLOOR('L1',3048);#2=FLOOR({other});"
}

test "the same digits in another unit are another height" {
  expect kept(["mm;#1=FLOOR('L1',3);", "m;#1=FLOOR('L1',3);"])
    == "#1=FLOOR('L1',3);#2=FLOOR('L1',3000);"
}

test "unknown heights don't agree" {
  expect kept(["mm;#1=FLOOR('L1',$);", "mm;#1=FLOOR('L1',$);"])
    == "#1=FLOOR('L1',$);#2=FLOOR('L1',$);"
}

test "references agree by what they point to, and not by their digits" {
  first = "mm;#1=SITE('A');#2=ZONE(#1,0.5);"
  expect kept([first, "m;#8=SITE('A');#9=ZONE(#8,0.50);"]) == "#1=SITE('A');#2=ZONE(#1,0.5);"
  expect kept([first, "m;#1=SITE('B');#2=ZONE(#1,0.5);"])
    == "#1=SITE('A');#2=ZONE(#1,0.5);#3=SITE('B');#4=ZONE(#3,0.5);"
}

test "a definition can only refer to an earlier one" {
  number = each(1, 2, 3)
  expect kept(["mm;#2=ZONE(#{number},1);#3=SITE('A');"]) fails BadModel {
    problem: :not_a_shared_definition(_),
    ..,
  }
}

test "every definition counts toward the bound, and what's between them doesn't" {
  site = "mm; /* a site */ #1=SITE('A');"
  expect kept([site, site], 26) == "/* a site */ #1=SITE('A');/* a site */ "
  expect kept([site, site], 25) fails BadModel { index: 1, problem: :table_full(25), .. }
}
