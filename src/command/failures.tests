// What a join that fails says, and what it leaves behind.

import server/scenarios { main_host, read_file, run_command, start_command, write_file }
import ./fixtures { failed, long_model, notes, with_tool }

test "each failure has its message and its exit code" with scenarios {
  with_tool(() => {
    write_file("bad", "MODEL m;\nDATA;\n#1=DOOR();\nEND;\n")
    expect run_command("-s types -o out walls bad") == failed(1, "bad:3: DOOR isn't in the schema")
    expect run_command("-s bad walls")
      == failed(1, "bad:1: expected a type, such as WALL(name, thickness: length)")
    expect run_command("-s types -o out --shared-bytes 20 walls notes") == failed(
      1,
      "notes:2: the shared definitions come to more than 20 bytes (see --shared-bytes)",
    )
    expect run_command("-s types walls x") == failed(2, "\"x\": no such file or folder")
    expect run_command("-s x walls") == failed(2, "\"x\": no such file or folder")
    expect run_command("-s types").exit_code == 2
    expect run_command("-s types -o no/out walls").exit_code == 3
    expect run_command("-s types -o notes/out walls").exit_code == 3
    expect read_file("out") is none
  })
}

test "a problem late in a long model has its line" with scenarios {
  with_tool(() => {
    write_file("long", long_model().replace("#250=NOTE", "#250=DOOR"))
    expect run_command("-s types -o out long") == failed(1, "long:252: DOOR isn't in the schema")
    expect read_file("out") is none
  })
}

test "a reader that goes away ends the tool with 141" with scenarios {
  with_tool(() => {
    process = start_command("-s types walls")
    process.close_output()
    expect process.wait_for_exit(1m) == 141
  })
}

test "a failed join leaves no whole model" with scenarios {
  with_tool(() => {
    write_file("late", notes + "?")
    write_file("out", "old")
    printed = run_command("-s types walls late")
    expect printed.exit_code == 1 and not printed.stdout.contains("END;")
    expect run_command("-s types -o out walls late").exit_code == 1
    expect read_file("out") == "old"
  })
}

// Neither a person who looks at the last line nor another join takes it for a whole model.
fn expect_no_whole_model(command: Str) {
  printed = run_command(command)
  expect printed.exit_code == 1 and printed.stdout.ends_with("\nJOIN FAILED\n")
  write_file("printed", printed.stdout)
  expect run_command("-s types printed").exit_code == 1
}

test "a model that's cut short anywhere prints no whole model" with scenarios {
  whole = "MODEL m;/*END;*/#1=FLOOR('END;',3);DATA;#2=NOTE('\nEND;\n',END);/*\nEND;\n*/END;"
  inputs = each("cut", "cut walls", "walls cut")
  with_tool(
    () => for size in 0..whole.size {
      write_file("cut", whole[..size])
      expect_no_whole_model("-s types {inputs}")
    }
  )
}

test "a string or a comment that's left open doesn't pass its model's END off as the join's"
    with scenarios {
  model = each(notes, long_model())
  opener = each("#999=NOTE('", "#999=NOTE($,$);/*")
  with_tool(() => {
    write_file("open", model.replace("END;", "{opener}\nEND;"))
    expect_no_whole_model("-s types walls open")
    write_file("open", model.replace("DATA;", "/*\nDATA;"))
    expect_no_whole_model("-s types open")
  })
}

test "a string or a comment that's never closed is reported where it opens" with scenarios {
  (model, line, what) = each(
    (
      "MODEL mm;\nDATA;\n#1=SOCKET('Hall,$,#2,$);\n#2=POINT(1,2);\n#3=POINT(3,4);\nEND;\n",
      3,
      "string",
    ),
    (
      "MODEL mm;\n#1=FLOOR('Ground',0);\n#2=FLOOR(\n'First,3048);\n"
        + "DATA;\n#3=SOCKET('',#1,$,$);\nEND;\n",
      4,
      "string",
    ),
    (
      "MODEL mm;\nDATA;\n#1=POINT(1,2);\n/* Closed\nhere. *//* It's open\n"
        + "#2=POINT(3,4);\n/* and still open.\nEND;\n",
      5,
      "comment",
    ),
  )
  with_tool(() => {
    write_file(
      "s",
      "shared FLOOR(name, height: z)\nPOINT(x: x, y: y)\nSOCKET(name, floor, position, fed_by)\n",
    )
    write_file("a", "MODEL m;\n#1=FLOOR('First',3.048);\nDATA;\n#2=POINT(1,2.5);\nEND;\n")
    write_file("b", model)
    for inputs in ["b", "a b"] {
      expect run_command("-s s {inputs} -o out")
        == failed(1, "b:{line}: the file ends inside a {what}")
    }
  })
}
