import ./lexer { Batch, Lexer }

const sample_schema = "shared FLOOR(name, height: length)\nWALL(size: length, other)\nMARK()"

// Returns the tokens that a joiner has to act on, or the message for the first problem.
fn meanings(model: Str) -> Text {
  types = schema.parse(sample_schema)
  var scanner = Lexer.new(), batch = Batch.new(), parser = Parser.new(), found = List<Text>()
  for chunk in [copy model.bytes, List<u8>()] {
    scanner.scan(chunk, edit batch)
    var start = 0
    for token in batch.tokens() {
      text = batch.bytes[start..token.end]
      start = token.end
      match parser.accept(token.kind, text, types) catch problem { return problem.message() } {
        :unit(unit) => found.push(unit.name)
        :definition(number) => found.push("define {number}")
        :reference(number) => found.push("refer {number}")
        :length => found.push("length {text.utf8_lossy()}")
        else => {}
      }
    }
  }

  parser.finish() catch problem { return problem.message() }
  found.join(", ")
}

fn in_data(entities: Str) -> Text { meanings("MODEL m;DATA;{entities}END;") }

test meanings {
  "MODEL ft; #1 = FLOOR('#2 3', 4); DATA; END; /* #5 */" => "ft, define 1, length 4"
  ""                       => "expected MODEL, but found the end of the file"
  "MODEL yard;"            => "expected a unit (mm, cm, m, inch or ft), but found yard"
  "MODEL m;END;"           => "expected a definition or DATA, but found END"
  "MODEL m;DATA;"          => "expected a definition or END, but found the end of the file"
  "MODEL m;DATA;END;MODEL" => "expected nothing after END, but found MODEL"
  "MODEL m;#1=MARK();"     => "MARK isn't a shared type, so it belongs after DATA"
}

test in_data {
  "#1=WALL(((1,-2.5),(),$),(3,#04,END));" => "m, define 1, length 1, length -2.5, refer 4"
  "#1=WALL($,5);#2=MARK();"               => "m, define 1, define 2"
  "#1=FLOOR('a',1);"                      => "FLOOR is a shared type, so it belongs before DATA"
  "#1=DOOR();"                            => "DOOR isn't in the schema"
  "#1=WALL();"                            => "WALL has to have 2 fields"
  "#1=WALL((1,2));"                       => "WALL has to have 2 fields"
  "#1=WALL(1,2,3);"                       => "WALL has to have 2 fields"
  "#1=MARK(());"                          => "MARK has to have 0 fields"
  "#1=WALL('1',2);"                       => "WALL's size is a length, so it has to be a number, a list or $"
  "#1=WALL((#1),2);"                      => "WALL's size is a length, so it has to be a number, a list or $"
  "#1=WALL(1E3,2);"                       => "expected a comma or ), but found E3"
  "#1=WALL(1.,2);"                        => "expected a value or ), but found a . with no digit after it"
  "#1=WALL(1,);"                          => "expected a value, but found )"
  "#1=WALL(1,2)"                          => "expected a semicolon, but found END"
}

test "the limits on numbers and words" {
  bad_number = Problem.bad_number.message()
  expect in_data("#999999999999999999=MARK();") == "m, define 999999999999999999"
  expect in_data("#{each("0", "1000000000000000000", "9".repeat(30))}=MARK();") == bad_number
  expect in_data("#1=WALL($,{"7".repeat(255)});") == "m, define 1"
  expect in_data("#1=WALL($,{"7".repeat(256)});") == Problem.word_too_long.message()
  expect in_data("#1=WALL($,'{"7".repeat(256)}');") == "m, define 1"
}
