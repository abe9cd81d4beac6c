import sim
import ./helpers { joined }

const structure = """
  MODEL mm;
  #1=FLOOR('Ground',0);
  #2=FLOOR('First',3048.0);
  DATA;
  #3=WALL('Wall #1',#2,(0,4500.50),2);
  END;
  """

const plumbing = """
  /* Don't move #20. */
  MODEL ft;
  #10=FLOOR('First',10);
  #20=FLOOR('Roof',20);
  DATA;
  #21=NOTE('it''s #22 /* not a comment */ END;',(#10,#25 /* or #21, 'maybe */,#20));
  #25=WALL($,#10,((1,-0.5),$),2);
  END;
  """

test "references move, lengths are converted, and strings and comments stay" {
  expect joined([structure, plumbing], chunk_size: each(1, 2, 3, 7, 4096)) == """
    MODEL mm;
    #1=FLOOR('Ground',0);
    #2=FLOOR('First',3048.0);
    /* Don't move #20. */
    #3=FLOOR('Roof',6096);
    DATA;
    #4=WALL('Wall #1',#2,(0,4500.50),2);
    #5=NOTE('it''s #22 /* not a comment */ END;',(#2,#9 /* or #21, 'maybe */,#3));
    #9=WALL($,#2,((304.8,-152.4),$),2);
    END;

    """
}

test "without a move, coordinates and points are joined as lengths are" {
  types = helpers.sample_schema.replace(": length", ": {each("x", "y", "z", "points")}")
  expect joined([structure, plumbing], chunk_size: each(1, 4096), types: types)
    == joined([structure, plumbing])
}

test "models may be empty, and may have comments anywhere" {
  empty = "/*a*/MODEL /*b*/ m ;DATA/*c*/;/*d*/ END /*e*/ ; /*f*/"
  expect joined([empty, "MODEL m;DATA;END;"], :m, each(1, 4096))
    == "MODEL m;\n/*a*//*b*/ /*c*/DATA;\n/*d*/ /*e*/ /*f*/END;\n"
}

test "a reference past a model's last entity doesn't get the next model's" {
  expect joined(["MODEL m;DATA;\n#1=NOTE('',#2);\nEND;\n", structure]) fails BadModel {
    index: 0,
    line: 3,
    problem: :undefined(2),
  }
}

// Text that can't close a string or a comment, though it may look as if it opens one.
fn any_filling() -> Text {
  pieces = ["\n", "\r\n", "''", " /* ", "*", "a", ");\n#9=NOTE("]
  List.filled_by(Sim.below(6), _ => sim.one_of(pieces)).join("")
}

test "whatever is around it, a string or a comment that's left open has the line where it opens" (
  floors: u8,
  notes: u8,
  is_in_data: Bool,
) {
  var sound = "MODEL m;"
  for number in 1..=floors % 3 {
    sound.add("#{number}=FLOOR('{any_filling()}',0);/*{any_filling()}*/")
  }

  if is_in_data {
    sound.add("DATA;")
    for at in 0..notes % 30 {
      sound.add("\n#{at + 3}=NOTE('{any_filling()}',/*{any_filling()}*/$);")
    }
  }

  entity = if is_in_data { "#99=NOTE(" } else { "#99=FLOOR(" }
  (lead, opener, what) =
    sim.one_of([(entity, "'", "a string"), (entity, "/*", "a comment"), ("", "/*", "a comment")])
  sound.add(lead + sim.one_of(["", "\n", "/*\n*/"]))
  model = sound + opener + any_filling() + any_filling()
  expected = BadModel { index: 0, line: sound.count("\n") + 1, problem: :unclosed(what) }
  for chunk_size in [1, 2, 7, 100, 4096] {
    var refusal: BadModel? = none
    _ = joined([model], chunk_size: chunk_size) catch BadModel(bad) { refusal = bad }
    expect refusal == expected
  }
}

test "a reference to a skipped number still points to nothing" {
  expect joined([
    "MODEL m;DATA;#1=NOTE('',#2);#3=NOTE('',$);END;",
    "MODEL m;DATA;#1=NOTE('',#1);END;",
  ]) == "MODEL mm;\nDATA;\n#1=NOTE('',#2);#3=NOTE('',$);#4=NOTE('',#4);END;\n"
}

test "a number that's used twice is refused" {
  text = each("#1=FLOOR('a',0);#1=FLOOR('a',0);DATA;", "#1=FLOOR('a',0);DATA;#1=NOTE($,$);")
  expect joined(["MODEL m;{text}END;"]) fails BadModel { problem: :number_out_of_order(1, 1), .. }
}

test "a length is refused rather than rounded or cut" {
  expect joined([structure], :ft) fails BadModel { line: 1, problem: :inexact_unit(:mm, :ft), .. }
  expect joined(["MODEL m;DATA;#1=WALL($,$,{"9".repeat(253)},$);END;"]) fails BadModel {
    problem: :converted_too_long,
    ..,
  }
}

test "a moved coordinate may have 255 bytes, however long it was before the offset" {
  types = "shared FLOOR(height: z)\nPOST(height: z)"
  nines = "9".repeat(254)
  model = each("MODEL m;#1=FLOOR({nines});DATA;END;", "MODEL m;DATA;#1=POST({nines});END;")
  expect joined([model], :mm, 4096, types, ["1=0,0,-{nines}m"]).contains("(0);")
  expect joined([model], :m, 4096, types, ["1=0,0,1m"]).contains("(1{"0".repeat(254)});")
  expect joined([model], :m, 4096, types, ["1=0,0,0.5m"]) fails BadModel {
    problem: :moved_too_long,
    ..,
  }
}
