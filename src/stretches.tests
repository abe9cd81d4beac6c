import ./helpers { joined, sample_schema }
import ./lengths
import ./numbering { Aliases, Renumbering }

// Returns the stretch of a chunk in meters, whose numbers are to go up by 100.
fn ahead(chunk: Str) -> Text {
  scale = lengths.scale_between(:m, :mm) else panic("they're metric")
  section = DataSection.new(scale, Renumbering.new(Aliases.new(), 100))
  stretch = copy_ahead(chunk, section, schema.parse(sample_schema)) else return "none"
  stretch.text.utf8_lossy()
}

test ahead {
  "a;b',$);#2=WALL($,#1,2.5,3);#3=NOTE($,$);#4=NO" => "#102=WALL($,#101,2500,3);#103=NOTE($,$);"
  "$);\n/* a */ #2=NOTE(';',$);\n#3 = NOTE"        => "\n/* a */ #102=NOTE(';',$);"
  "no entity ends here"                            => "none"
  "$);#2=NOTE('only one does"                      => "none"
  "$);#2=DOOR();#3="                               => "none"
}

test "entities that are only quoted aren't copied as entities" {
  lookalikes = "#7=NOTE($,#7);".repeat(12)
  entities = "#1=NOTE('{lookalikes}',#2);/*{lookalikes}*/#2=NOTE($,#1);"
  shifted = "#2=NOTE('{lookalikes}',#3);/*{lookalikes}*/#3=NOTE($,#2);"
  expect joined(
    ["MODEL m;DATA;#1=NOTE($,$);END;", "MODEL m;DATA;{entities}END;"],
    chunk_size: each(30..70),
  ) == "MODEL mm;\nDATA;\n#1=NOTE($,$);{shifted}END;\n"
}

fn notes(numbers: [Int], about: Int = 1) -> Text {
  numbers.map(number => "#{number}=NOTE('\n',#{about});\n").join("")
}

test "a number that's out of order is refused on its line, wherever the chunks end" {
  model = "MODEL m;DATA;\n{notes([1, 2, 3, 4, 5, 6, 7, 7, 8, 9, 10, 11])}END;"
  expect joined([model], chunk_size: each(40..90)) fails BadModel {
    index: 0,
    line: 16,
    problem: :number_out_of_order(7, 7),
  }
}

test "a reference past the last entity is remembered from any chunk" {
  model = "MODEL m;DATA;\n{notes([1, 2, 3, 4, 5])}{notes([6], 99)}{notes([7, 8, 9, 10, 11])}END;"
  expect joined([model], chunk_size: each(40..90)) fails BadModel {
    index: 0,
    line: 24,
    problem: :undefined(99),
  }
}

test "entities after END are refused" {
  model = "MODEL m;DATA;{notes([1, 2])}END;{notes([3, 4, 5, 6, 7, 8])}"
  expect joined([model], chunk_size: each(40..90)) fails BadModel { line: 5, .. }
}
