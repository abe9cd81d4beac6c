import ./lexer { Batch, Lexer }

const schema_with_every_mark = """
  shared FLOOR(name, height: length)
  WALL(size: length, other)
  MARK()
  POST(east: x, north: y, levels: z, width: length, load)
  PIPE(route: points, spare: points)
  """

// Returns the tokens that a joiner has to act on, or the message for the first problem.
fn meanings(model: Str, is_moved: Bool = false) -> Text {
  types = schema.parse(schema_with_every_mark)
  var scanner = Lexer.new()
  var batch = Batch.new()
  var parser = Parser.new(is_moved)
  var found = List<Text>()
  for portion in [copy model.bytes, List<u8>()] {
    scanner.scan(portion, edit batch)
    var start = 0
    for token in batch.tokens() {
      text = batch.bytes[start..token.end]
      start = token.end
      match parser.accept(token.kind, text, types) catch problem { return problem.message() } {
        :unit(unit) => found.push(unit.name)
        :definition(number) => found.push("define {number}")
        :reference(number) => found.push("refer {number}")
        :length => found.push("length {text.utf8_lossy()}")
        :coordinate(axis) => found.push("{axis.name} {text.utf8_lossy()}")
        else => {}
      }
    }
  }

  parser.finish() catch problem { return problem.message() }
  found.join(", ")
}

fn in_data(entities: Str) -> Text { meanings("MODEL m;DATA;{entities}END;") }

test meanings {
  "MODEL ft; #1 = FLOOR('#2 3', 4); DATA; END; /* #5 */" => "ft, define 1, length 4"
  ""                       => "expected MODEL, but found the end of the file"
  "MODEL yard;"            => "expected a unit (mm, cm, m, inch or ft), but found yard"
  "MODEL m;END;"           => "expected a definition or DATA, but found END"
  "MODEL m;DATA;"          => "expected a definition or END, but found the end of the file"
  "MODEL m;DATA;END;MODEL" => "expected nothing after END, but found MODEL"
  "MODEL m;#1=MARK();"     => "MARK isn't a shared type, so it belongs after DATA"
}

test in_data {
  "#1=WALL(((1,-2.5),(),$),(3,#04,END));" => "m, define 1, length 1, length -2.5, refer 4"
  "#1=WALL($,5);#2=MARK();"               => "m, define 1, define 2"
  "#1=FLOOR('a',1);"                      => "FLOOR is a shared type, so it belongs before DATA"
  "#1=DOOR();"                            => "DOOR isn't in the schema"
  "#1=WALL();"                            => "WALL has to have 2 fields"
  "#1=WALL((1,2));"                       => "WALL has to have 2 fields"
  "#1=WALL(1,2,3);"                       => "WALL has to have 2 fields"
  "#1=MARK(());"                          => "MARK has to have 0 fields"
  "#1=WALL('1',2);"                       => "WALL's size is a length, so it has to be a number, a list or $"
  "#1=WALL((#1),2);"                      => "WALL's size is a length, so it has to be a number, a list or $"
  "#1=WALL(1E3,2);"                       => "expected a comma or ), but found E3"
  "#1=WALL(1.,2);"                        => "expected a value or ), but found a . with no digit after it"
  "#1=WALL(1,);"                          => "expected a value, but found )"
  "#1=WALL(1,2)"                          => "expected a semicolon, but found END"
}

test "the limits on numbers and words" {
  bad_number = Problem.bad_number.message()
  expect in_data("#999999999999999999=MARK();") == "m, define 999999999999999999"
  expect in_data("#{each("0", "1000000000000000000", "9".repeat(30))}=MARK();") == bad_number
  expect in_data("#1=WALL($,{"7".repeat(255)});") == "m, define 1"
  expect in_data("#1=WALL($,{"7".repeat(256)});") == Problem.word_too_long.message()
  expect in_data("#1=WALL($,'{"7".repeat(256)}');") == "m, define 1"
}

fn moved(entity: Str) -> Text {
  meanings("MODEL m;DATA;#1={entity};END;", true).trim_prefix("m, define 1").trim_prefix(", ")
}

test moved {
  "POST(1,(2,(3),$),(4,5,6,7),8,9)"        => "x 1, y 2, y 3, z 4, z 5, z 6, z 7, length 8"
  "PIPE((1,2,3),(4, /* 0, */ 5))"          => "x 1, y 2, z 3, x 4, y 5"
  "PIPE((((0,1),$),(($,2,3),(4,$)),()),$)" => "x 0, y 1, y 2, z 3, x 4"
  "PIPE(($,$,$,$,($,$,1)),($))"            => "z 1"
  "PIPE(('a',1),$)"                        => "PIPE's route is a length, so it has to be a number, a list or $"
}

test "a number that isn't in a point is refused, but only in a model that's moved" {
  field = each(
    "1",
    "(1)",
    "(1,2,3,4)",
    "(1,2,3,$)",
    "($,$,$,1)",
    "(1,())",
    "(1,2,(3,4))",
    "((),1,2)",
    "($,(),1)",
    "((1,2),3)",
    "((1,2),(3))",
  )
  expect moved("PIPE({field},(1,2))") == Problem.not_a_point("PIPE", "route").message()
  expect moved("PIPE({each("$", "(1,2)")},{field})")
    == Problem.not_a_point("PIPE", "spare").message()
  expect in_data("#1=PIPE({field},$);").starts_with("m, define 1, length 1")
}
