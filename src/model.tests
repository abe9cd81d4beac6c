import ./lexer { Lexer }

// Returns the text of each section, and of what follows the last.
fn sections(text: Str, portion_size: Int) -> List<Text> {
  types = schema.parse("NOTE(text)")
  var model = Model.new(7, Parser.new(is_moved: false)), at = 0, found: List<Text> = [""]
  var scanner = Lexer.new(), batch = Batch.new()
  while model.has_tokens() or not model.has_last_batch() {
    if not model.has_tokens() {
      portion = text.bytes[at..].first_items(portion_size)
      at += portion.size
      scanner.scan(copy portion, edit batch)
      model.feed(edit batch)
    }

    var has_ended = false
    start = model.position()
    model.walk(types, (meaning, _, _, _, _) => { has_ended = meaning is :section_end })
    found[found.size - 1].add(model.bytes_since(start).utf8_lossy())
    if has_ended { found.push("") }
  }

  found
}

test "a walk stops after each section, and the next goes on from there" {
  expect sections("MODEL m;DATA;#1=NOTE('END;');END; ", each(1, 2, 7, 99))
    == ["MODEL m;DATA;", "#1=NOTE('END;');END;", " "]
}

test "a problem has its model and its line" {
  expect sections(
    "MODEL m;\n/*\n*/DATA;\n#1=NOTE('\n');\n#2=DOOR();\nEND;",
    each(1, 2, 7, 99),
  ) fails BadModel { index: 7, line: 6, problem: :unknown_type("DOOR") }
}

test "a string or a comment has to be closed" {
  size = each(1, 99)
  expect sections("MODEL m;DATA;#1=NOTE('it''s);END;", size) fails BadModel {
    problem: :unclosed("a string"),
    ..,
  }

  expect sections("MODEL m;DATA;END;/* *", size) fails BadModel {
    problem: :unclosed("a comment"),
    ..,
  }
}

test "a model that's cut short anywhere is refused" {
  whole = "MODEL m;DATA;#1=NOTE('END;');/*END;*/END;"
  for size in 0..whole.size { expect sections(whole[..size], 5) fails BadModel { .. } }
}
