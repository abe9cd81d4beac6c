// These tests run the real main on a simulated machine.
import server/scenarios {
  CommandResult, check_all_or_nothing, check_concurrent, main_host, read_file, read_file_bytes,
  run_command, start_command, write_file,
}
import sim
import tasks
import ./helpers { sample_schema }

const walls = "MODEL m;\n#1=FLOOR('L1',3);\nDATA;\n#2=WALL('a''b',#1,(-0.5,$),/* #1 */X);\nEND;\n"
const notes = "MODEL cm;\n#4=FLOOR('L1',300);\nDATA;\n#5=NOTE('#4',(#4,#5));\nEND;\n"

const both = """
  MODEL mm;
  #1=FLOOR('L1',3000);
  DATA;
  #2=WALL('a''b',#1,(-500,$),/* #1 */X);
  #3=NOTE('#4',(#1,#3));
  END;

  """

const summary = "joiner: wrote 3 entities, and merged 1 shared definition\n"

fn with_tool(scene: fn()) {
  scenarios.run(
    main,
    autostart: false,
    files: [("types", sample_schema), ("walls", walls), ("notes", notes)],
    scene,
  )
}

fn failed(exit_code: u8, message: Str) -> CommandResult {
  CommandResult { exit_code, stderr: "joiner: {message}\n" }
}

test "the joined model is printed or saved" with scenarios {
  with_tool(() => {
    expect run_command("-s types walls notes") == CommandResult { stdout: both, stderr: summary }
    expect run_command("-s types walls notes -o out") == CommandResult { stderr: summary }
    expect read_file("out") == both
    expect run_command("-s types -u cm walls").stdout.starts_with("MODEL cm;\n#1=FLOOR('L1',300);")
  })
}

test "a join that succeeds warns of a floor that stays apart, on one line" with scenarios {
  with_tool(() => {
    write_file("types", "shared FLOOR(name, height: z)")
    for name in ["a", "b"] {
      height = if name == "a" { 3048 } else { 3050 }
      write_file(name, "MODEL mm;#1=FLOOR('First\nfloor',{height});DATA;END;")
    }

    expect run_command("-s types -o out a b") == CommandResult {
      stderr: "joiner: b: FLOOR 'First\\x0afloor' is 2 mm above the one in a\n"
        + "joiner: wrote 2 entities, and merged 0 shared definitions\n",
    }

    expect run_command("-s types -o out a b walls")
      == failed(1, "walls:4: WALL isn't in the schema")
  })
}

// Returns the name as it's shown in the warning about two floors that have it.
fn name_in_warning(name: [u8]) -> Text {
  write_file("types", "shared FLOOR(name, height: z)")
  write_file("a", concat(["MODEL mm;#1=FLOOR('", name, "',0);DATA;END;"]))
  write_file("b", concat(["MODEL mm;#1=FLOOR('", name, "',2);DATA;END;"]))
  result = run_command("-s types -o out a b")
  expect result.exit_code == 0
  result.stderr.lines()[0]
      .strip_prefix("joiner: b: FLOOR '")
      ?.strip_suffix("' is 2 mm above the one in a")
    else panic("the first line is the warning")
}

test "a warning shows the bytes of a name that isn't UTF-8" with scenarios {
  with_tool(() => {
    expect name_in_warning(concat(["Erdgescho", [0xdf]])) == `Erdgescho\x{df}`
    expect name_in_warning([0xcf, 0xee, 0xe4, 0xe2, 0xe0, 0xeb])
      == `\x{cf}\x{ee}\x{e4}\x{e2}\x{e0}\x{eb}`
    expect name_in_warning("a".repeat(99) + "é") == "a".repeat(99) + "..."
  })
}

// Some bytes of a name that are shown together or not at all.
data Glyph { bytes: List<u8>, shown: Text }

// No piece begins with a byte that could finish the one before it.
fn pieces_of_names() -> List<List<Glyph>> {
  var pieces: List<List<Glyph>> = [
    [Glyph { bytes: ['\n'], shown: `\x0a` }],
    // Inside a file's name, this character stands for the byte df.
    [Glyph { bytes: [0xf4, 0x8f, 0xbb, 0x9f], shown: `\x{f4}\x{8f}\x{bb}\x{9f}` }],
  ]

  for shown in ["", "a", "é", "€", "\u{fffd}", "🏠"] {
    pieces.push([Glyph { bytes: shown.bytes, shown }])
  }

  broken: List<List<u8>> = [
    [0xdf],
    [0xff],
    [0xe2, 0x82],
    [0xc0, 0x80],
    [0xf0, 0x9f, 0x8f],
    [0xed, 0xa0, 0x80],
  ]
  for bytes in broken {
    pieces.push(bytes.map(byte => Glyph { bytes: [byte], shown: "\\x\{{byte.hex(2)}\}" }))
  }

  pieces
}

test "a warning shows all of a name that fits in 100 bytes, and says if there's more"
    with scenarios {
  start = List.filled(each(0, 96, 97, 98, 99, 100), Glyph { bytes: [0xe9], shown: `\x{e9}` })
  with_tool(
    () => for first in pieces_of_names() {
      for second in pieces_of_names() {
        var name = List<u8>(), expected = ""
        for glyph in start + first + second {
          name.extend(glyph.bytes)
          if name.size <= 100 { expected.add(glyph.shown) }
        }

        if name.size > 100 { expected.add("...") }
        expect name_in_warning(name) == expected
      }
    }
  )
}

test "a string may hold any bytes, in either section" with scenarios {
  quoted = concat(["'", List.filled_by(256, byte => u8(byte)).replace("'", "''"), "'"])
  text = concat(["MODEL mm;\n#1=FLOOR(", quoted, ",0);DATA;\n#2=NOTE(", quoted, ",#1);END;\n"])
  with_tool(() => {
    write_file("bytes", text)
    expect run_command("-s types -o out bytes").exit_code == 0
    expect read_file_bytes("out") == text
  })
}

test "each failure has its message and its exit code" with scenarios {
  with_tool(() => {
    write_file("bad", "MODEL m;\nDATA;\n#1=DOOR();\nEND;\n")
    expect run_command("-s types -o out walls bad") == failed(1, "bad:3: DOOR isn't in the schema")
    expect run_command("-s bad walls")
      == failed(1, "bad:1: expected a type, such as WALL(name, thickness: length)")
    expect run_command("-s types -o out --shared-bytes 20 walls notes") == failed(
      1,
      "notes:2: the shared definitions come to more than 20 bytes (see --shared-bytes)",
    )
    expect run_command("-s types walls x") == failed(2, "\"x\": no such file or folder")
    expect run_command("-s x walls") == failed(2, "\"x\": no such file or folder")
    expect run_command("-s types").exit_code == 2
    expect run_command("-s types -o no/out walls").exit_code == 3
    expect run_command("-s types -o notes/out walls").exit_code == 3
    expect read_file("out") is none
  })
}

test "an input is never replaced" with scenarios {
  with_tool(() => {
    expect run_command("-s types -o ./notes walls notes")
      == failed(2, "the output would replace notes")
    expect run_command("-s types -o types walls") == failed(2, "the output would replace types")
    expect read_file("notes") == notes and read_file("types") == sample_schema
  })
}

const leftover = ".o.af63e24c8601f6be.saving~"  // what a killed join with `-o o` leaves

test "an input that a killed join left isn't removed" with scenarios {
  (contents, inputs) = each(
    (walls, "-s types {leftover} notes"),
    (walls, "-s types {leftover} cut"),
    (sample_schema, "-s {leftover} walls"),
  )
  with_tool(() => {
    write_file(leftover, contents)
    write_file("cut", "MODEL mm;DATA;")
    result = run_command("{inputs} -o o")
    expect read_file(leftover) == contents and read_file("o") is none
    expect result == failed(2, "saving the output would remove {leftover}")
  })
}

test "a leftover can be joined to any other output, and goes once it's no input" with scenarios {
  with_tool(() => {
    write_file(leftover, walls)
    expect run_command("-s types {leftover} notes").stdout == both
    expect run_command("-s types {leftover} notes -o other") == CommandResult { stderr: summary }
    expect read_file("other") == both and read_file(leftover) == walls

    expect run_command("-s types walls notes -o o") == CommandResult { stderr: summary }
    expect read_file(leftover) is none
  })
}

test "a failed join leaves no whole model" with scenarios {
  with_tool(() => {
    write_file("late", notes + "?")
    write_file("out", "old")
    printed = run_command("-s types walls late")
    expect printed.exit_code == 1 and not printed.stdout.contains("END;")
    expect run_command("-s types -o out walls late").exit_code == 1
    expect read_file("out") == "old"
  })
}

// Neither a person who looks at the last line nor another join takes it for a whole model.
fn expect_no_whole_model(command: Str) {
  printed = run_command(command)
  expect printed.exit_code == 1 and printed.stdout.ends_with("\nJOIN FAILED\n")
  write_file("printed", printed.stdout)
  expect run_command("-s types printed").exit_code == 1
}

test "a model that's cut short anywhere prints no whole model" with scenarios {
  whole = "MODEL m;/*END;*/#1=FLOOR('END;',3);DATA;#2=NOTE('\nEND;\n',END);/*\nEND;\n*/END;"
  inputs = each("cut", "cut walls", "walls cut")
  with_tool(
    () => for size in 0..whole.size {
      write_file("cut", whole[..size])
      expect_no_whole_model("-s types {inputs}")
    }
  )
}

test "a string or a comment that's left open doesn't pass its model's END off as the join's"
    with scenarios {
  model = each(notes, long_model())
  opener = each("#999=NOTE('", "#999=NOTE($,$);/*")
  with_tool(() => {
    write_file("open", model.replace("END;", "{opener}\nEND;"))
    expect_no_whole_model("-s types walls open")
    write_file("open", model.replace("DATA;", "/*\nDATA;"))
    expect_no_whole_model("-s types open")
  })
}

test "a string or a comment that's never closed is reported where it opens" with scenarios {
  (model, line, what) = each(
    (
      "MODEL mm;\nDATA;\n#1=SOCKET('Hall,$,#2,$);\n#2=POINT(1,2);\n#3=POINT(3,4);\nEND;\n",
      3,
      "string",
    ),
    (
      "MODEL mm;\n#1=FLOOR('Ground',0);\n#2=FLOOR(\n'First,3048);\n"
        + "DATA;\n#3=SOCKET('',#1,$,$);\nEND;\n",
      4,
      "string",
    ),
    (
      "MODEL mm;\nDATA;\n#1=POINT(1,2);\n/* Closed\nhere. *//* It's open\n"
        + "#2=POINT(3,4);\n/* and still open.\nEND;\n",
      5,
      "comment",
    ),
  )
  with_tool(() => {
    write_file(
      "s",
      "shared FLOOR(name, height: z)\nPOINT(x: x, y: y)\nSOCKET(name, floor, position, fed_by)\n",
    )
    write_file("a", "MODEL m;\n#1=FLOOR('First',3.048);\nDATA;\n#2=POINT(1,2.5);\nEND;\n")
    write_file("b", model)
    for inputs in ["b", "a b"] {
      expect run_command("-s s {inputs} -o out")
        == failed(1, "b:{line}: the file ends inside a {what}")
    }
  })
}

test "whatever fails, the output is the old one or the new one" with scenarios {
  with_tool(() => {
    write_file("out", "old")
    check_all_or_nothing("-s types -o out walls notes")
  })
}

test "the same holds if syncs are started along the way" with scenarios {
  files = [("types", sample_schema), ("walls", walls), ("notes", notes), ("out", "old")]
  scenarios.run(
    () => run_and_report(bytes_per_sync: 20),
    autostart: false,
    files: files.map(x => (x.0, x.1.bytes)),
    () => {
      check_all_or_nothing("-s types -o out walls notes")
      expect run_command("-s types -o out walls notes") == CommandResult { stderr: summary }
      expect read_file("out") == both
    },
  )
}

// It's large enough for several cores to share.
fn long_model() -> Text {
  entities = List.filled_by(300, at => "#{at + 1}=NOTE('{"x".repeat(900)}',#1);\n")
  "MODEL mm;\nDATA;\n{entities.join("")}END;\n"
}

test "several cores write a long model in order, and all or nothing" with scenarios {
  with_tool(() => {
    write_file("long", long_model())
    expect run_command("-s types long").stdout == long_model()
    write_file("out", "old")
    check_all_or_nothing("-s types -o out long")
    expect run_command("-s types -o out long").exit_code == 0
    expect read_file("out") == long_model()
  })
}

test "a problem late in a long model has its line" with scenarios {
  with_tool(() => {
    write_file("long", long_model().replace("#250=NOTE", "#250=DOOR"))
    expect run_command("-s types -o out long") == failed(1, "long:252: DOOR isn't in the schema")
    expect read_file("out") is none
  })
}

test "two joins to one output act as if one ran after the other" with scenarios {
  with_tool(() => check_concurrent("-s types -o out walls notes", "-s types -o out notes"))
}

test "a reader that goes away ends the tool with 141" with scenarios {
  with_tool(() => {
    process = start_command("-s types walls")
    process.close_output()
    expect process.wait_for_exit(1m) == 141
  })
}

// Every part of it shows which version it is. It's in the output's unit, so it joins to itself.
fn export(version: Int, count: Int) -> Text {
  entities = List.filled_by(count, at => "#{at + 2}=NOTE('{"x".repeat(900)}',{version});\n")
  "MODEL mm;\n#1=FLOOR('L1',{version});\nDATA;\n{entities.join("")}END;\n"
}

test "whenever a model is written over, the join is of one whole version or can't read it"
    with scenarios {
  set_time_limit(120s)
  count = each(6, 160)  // for one core, and for several
  (first, second) = (export(1, count), export(2, count + each(-1, 0, 1)))
  last_operation = 40
  operation = each(1..=last_operation)
  with_tool(() => {
    write_file("model", first)
    write_file("out", "old")
    _ = tasks.sleep(1s)
    (result, change) = sim.pause_at_file_operation(
      operation,
      1m,
      () => run_command("-s types -o out model"),
      _ => write_file("model", second),
    )

    if operation == last_operation { expect change is none }  // So no operation was left out.
    if result.exit_code == 0 {
      expect read_file("out") == first or read_file("out") == second
    } else {
      expect change is not none and result.exit_code == 2 and read_file("out") == "old"
    }
  })
}

// These are about moves.

const marked_schema = """
  shared FLOOR(name, height: z)
  COLUMN(name, floor, east: x, north: y, levels: z, width: length)
  PIPE(name, floor, route: points, diameter: length, bar)

  """

const structure = """
  MODEL m;
  #1=FLOOR('Ground',102.4);
  #2=FLOOR('First',105.448);
  DATA;
  #3=COLUMN('C1',#1,5120.5,-340,(102.4,105.448),0.4);
  END;

  """

const plumbing = """
  MODEL ft;
  #1=FLOOR('Ground',0);
  #2=FLOOR('First',10);
  DATA;
  /* Was at (1,2,3). */
  #3=PIPE('Riser (2,0,0) #1',#2,((2,0,0),(2, /* 1, */ 0,10)),0.25,6);
  #4=PIPE('Plan',#1,(((0,1),$),(($,1,-1),(1,$)),()),$,6);
  END;

  """

// Not all of its route is points.
const odd_plumbing = plumbing.replace("(1,$)),()", "(1,2,3,4)),5")

fn with_trades(scene: fn()) {
  with_tool(() => {
    write_file("s", marked_schema)
    write_file("structure", structure)
    write_file("plumbing", plumbing)
    scene()
  })
}

test "a model that's moved lines up with another" with scenarios {
  with_trades(() => {
    result = run_command("-s s --move 2=5120m,-340m,102.4m structure plumbing")
    expect result.exit_code == 0 and result.stdout == """
      MODEL mm;
      #1=FLOOR('Ground',102400);
      #2=FLOOR('First',105448);
      DATA;
      #3=COLUMN('C1',#1,5120500,-340000,(102400,105448),400);
      /* Was at (1,2,3). */
      #4=PIPE('Riser (2,0,0) #1',#2,((5120609.6,-340000,102400),(5120609.6, /* 1, */ -340000,105448)),76.2,6);
      #5=PIPE('Plan',#1,(((5120000,-339695.2),$),(($,-339695.2,102095.2),(5120304.8,$)),()),$,6);
      END;

      """

    expect result.stderr.lines() == ["joiner: wrote 5 entities, and merged 2 shared definitions"]
  })
}

test "without the move its floors stay apart, and its points aren't checked" with scenarios {
  with_trades(() => {
    write_file("plumbing", odd_plumbing)
    result = run_command("-s s structure plumbing")
    expect result.exit_code == 0 and result.stdout == """
      MODEL mm;
      #1=FLOOR('Ground',102400);
      #2=FLOOR('First',105448);
      #3=FLOOR('Ground',0);
      #4=FLOOR('First',3048);
      DATA;
      #5=COLUMN('C1',#1,5120500,-340000,(102400,105448),400);
      /* Was at (1,2,3). */
      #6=PIPE('Riser (2,0,0) #1',#4,((609.6,0,0),(609.6, /* 1, */ 0,3048)),76.2,6);
      #7=PIPE('Plan',#3,(((0,304.8),$),(($,304.8,-304.8),(304.8,609.6,914.4,1219.2)),1524),$,6);
      END;

      """

    expect result.stderr.lines() == [
      "joiner: plumbing: FLOOR 'Ground' is 102400 mm below the one in structure",
      "joiner: plumbing: FLOOR 'First' is 102400 mm below the one in structure",
      "joiner: wrote 7 entities, and merged 0 shared definitions",
    ]
  })
}

test "each input may have a move, and a zero offset keeps a spelling" with scenarios {
  with_trades(() => {
    write_file(
      "wiring",
      """
        MODEL mm;
        #1=FLOOR('First',3050);
        DATA;
        #2=COLUMN('Duct',#1,0.0,007,(0,3050.0),150.0);
        END;

        """,
    )

    result = run_command("-s s --move 2=1ft,0,0m --move 1=-5120m,34000cm,-102.4m structure wiring")
    expect result.exit_code == 0 and result.stdout == """
      MODEL mm;
      #1=FLOOR('Ground',0);
      #2=FLOOR('First',3048);
      #3=FLOOR('First',3050);
      DATA;
      #4=COLUMN('C1',#1,500,0,(0,3048),400);
      #5=COLUMN('Duct',#3,304.8,007,(0,3050.0),150.0);
      END;

      """

    expect result.stderr.lines() == [
      "joiner: wiring: FLOOR 'First' is 2 mm above the one in structure",
      "joiner: wrote 5 entities, and merged 0 shared definitions",
    ]
  })
}

test "a move is exact, and is of one input even if its file is another's too" with scenarios {
  with_trades(() => {
    write_file(
      "typical",
      """
        MODEL m;
        #1=FLOOR('Typical',0.1);
        DATA;
        #2=COLUMN('A',#1,0.1,2.50,(0.3,-0.0,0.25,1000.3),0.30);
        #3=PIPE('B',#1,(99999999999999999999.8,-0.0,0.300000000000000000000001),0.10,1.0);
        END;

        """,
    )

    result = run_command("-s s -u m --move 2=0.2m,0,-300mm typical typical")
    expect result.exit_code == 0 and result.stdout == """
      MODEL m;
      #1=FLOOR('Typical',0.1);
      #2=FLOOR('Typical',-0.2);
      DATA;
      #3=COLUMN('A',#1,0.1,2.50,(0.3,-0.0,0.25,1000.3),0.30);
      #4=PIPE('B',#1,(99999999999999999999.8,-0.0,0.300000000000000000000001),0.10,1.0);
      #5=COLUMN('A',#2,0.3,2.50,(0,-0.3,-0.05,1000),0.30);
      #6=PIPE('B',#2,(100000000000000000000,-0.0,0.000000000000000000000001),0.10,1.0);
      END;

      """

    expect result.stderr.lines() == [
      "joiner: typical: FLOOR 'Typical' is 0.3 m below the one in typical",
      "joiner: wrote 6 entities, and merged 0 shared definitions",
    ]
  })
}

test "a model that a move names is refused for a number that isn't in a point" with scenarios {
  move = each("2=0,0,102.4m", "2=0,0,0")
  with_trades(() => {
    write_file("plumbing", plumbing.replace("(1,$)", "(1,2,3,4)"))
    expect run_command("-s s -o out --move {move} structure plumbing") == failed(
      1,
      "plumbing:7: PIPE's route is moved, so each number has to be in a list of two or three "
        + "numbers or $",
    )
    expect read_file("out") is none
  })
}

test "a wrong move writes nothing" with scenarios {
  with_trades(() => {
    expect run_command("-s s --move 2=1m,0,0 --move 2=0,0,1m structure plumbing")
      == failed(2, "--move 2=0,0,1m: that input already has a move")
    expect run_command("-s s -u inch --move 1=0,0,254mm plumbing")
      == failed(2, "--move 1=0,0,254mm: lengths in mm can't all be written exactly in inch")
    expect run_command("-s s --move 2=0,0,0 plumbing")
      == failed(2, "--move 2=0,0,0: there's no such input")
    expect run_command("-s s -o out --move 1=1,0,0 plumbing").exit_code == 2
    expect read_file("out") is none

    lengths_only = marked_schema.replace(": x", ": length").replace(": y", ": length")
    write_file("s", lengths_only.replace(": points", ": length"))
    expect run_command("-s s --move 2=1m,0,0 structure plumbing")
      == failed(2, "--move 2=1m,0,0: the schema marks no field as x or points")
  })
}

// The rest are about --decimals.

const piping_schema = """
  shared FLOOR(name, height: z)
  shared MATERIAL(name, density)
  PIPE(name, floor, route: points, diameter: length, slope)

  """

// The models are called a and b.
fn with_piping(a: Str, b: Str, scene: fn()) {
  with_tool(() => {
    write_file("s", piping_schema)
    write_file("a", a)
    write_file("b", b)
    scene()
  })
}

fn one_pipe(unit: Str, fields: Str) -> Text { "MODEL {unit};\nDATA;\n#1=PIPE({fields});\nEND;\n" }

fn expect_rounded(options: Str, model: Str, joined: Str) {
  with_piping(model, "", () => {
    expect run_command("-s s {options} a") == CommandResult {
      stdout: joined,
      stderr: "joiner: wrote 1 entity, and merged 0 shared definitions\n",
    }
  })
}

test "lengths lose their tails, and plain numbers, strings and comments don't" with scenarios {
  model = """
    MODEL ft;
    DATA;
    /* Was 1.23456789. */
    #1=PIPE('Run 1.23456789',$,((10.498687664042,0.333333333333),(-0.666666666667,1)),0.0625,0.0123456);
    END;

    """

  joined = """
    MODEL mm;
    DATA;
    /* Was 1.23456789. */
    #1=PIPE('Run 1.23456789',$,((3200,101.6),(-203.2,304.8)),19.05,0.0123456);
    END;

    """

  expect_rounded("--decimals 3", model, joined)
}

test "a tie goes away from zero, and every length gets its shortest form" with scenarios {
  expect_rounded(
    "--decimals 0",
    one_pipe("mm", "'Ties',$,((0.5,-0.5,2.5),(-2.5,-0.4,999.5),(0.49,$,007.00)),-0,2.5"),
    one_pipe("mm", "'Ties',$,((1,-1,3),(-3,0,1000),(0,$,7)),0,2.5"),
  )
}

test "a coordinate is rounded once, after its move" with scenarios {
  expect_rounded(
    "--decimals 1 --move 1=0.04mm,-1mm,0",
    one_pipe("cm", "'Moved',$,((0.004,0.005,0.0149),(-0.008,0.2,-9.996)),0.004,1"),
    one_pipe("mm", "'Moved',$,((0.1,-1,0.1),(0,1,-100)),0,1"),
  )
}

test "long numbers are rounded to 18 decimals" with scenarios {
  route = "(0.1234567890123456785,99999999999999999999.9999999999999999995)"
  expect_rounded(
    "--decimals 18",
    one_pipe("mm", "'Long',$,{route},-0.0000000000000000004,$"),
    one_pipe("mm", "'Long',$,(0.123456789012345679,100000000000000000000),0,$"),
  )
}

test "shared definitions are rounded too, in the output's unit" with scenarios {
  a = """
    MODEL m;
    #1=FLOOR('First',3.048);
    #2=MATERIAL('Copper',8960.125);
    DATA;
    #3=PIPE('A',#1,(1.005,2.50),0.0149,$);
    END;

    """

  b = """
    MODEL ft;
    #1=FLOOR('First',10);
    #2=FLOOR('Second',20);
    DATA;
    #3=PIPE('B',#1,(1,-1),0.0625,$);
    #4=PIPE('C',#2,(),$,$);
    END;

    """

  with_piping(a, b, () => {
    result = run_command("-s s --decimals 2 -u m a b")
    expect result.exit_code == 0 and result.stdout == """
      MODEL m;
      #1=FLOOR('First',3.05);
      #2=MATERIAL('Copper',8960.125);
      #3=FLOOR('Second',6.1);
      DATA;
      #4=PIPE('A',#1,(1.01,2.5),0.01,$);
      #5=PIPE('B',#1,(0.3,-0.3),0.02,$);
      #6=PIPE('C',#3,(),$,$);
      END;

      """
  })
}

test "floors that only round to the same height stay apart, and are warned of exactly"
    with scenarios {
  (height, move) = each(("3048.04", ""), ("3047.54", "--move 2=0,0,0.5mm "))
  a = "MODEL ft;#1=FLOOR('L1',10);DATA;END;"
  b = "MODEL mm;#1=FLOOR('L1',{height});DATA;#2=PIPE($,#1,$,$,$);END;"
  with_piping(a, b, () => {
    expect run_command("-s s --decimals 1 {move}a b") == CommandResult {
      stdout: "MODEL mm;\n#1=FLOOR('L1',3048);#2=FLOOR('L1',3048);DATA;\n#3=PIPE($,#2,$,$,$);END;\n",
      stderr: "joiner: b: FLOOR 'L1' is 0.04 mm above the one in a\n"
        + "joiner: wrote 3 entities, and merged 0 shared definitions\n",
    }
  })
}

test "a wrong count of decimals writes nothing" with scenarios {
  count = each("19", "-1", "1.5", "2.0", "1e1", "two", "", "99999999999999999999")
  with_piping(one_pipe("mm", "'A',$,(1,2),25,$"), "", () => {
    result = run_command("-s s --decimals={count} a")
    expect result.exit_code == 2 and result.stdout == "" and result.stderr.contains("decimals")
  })
}

test "rounding doesn't let a unit take more models" with scenarios {
  with_piping(one_pipe("mm", "'A',$,(1,2),25,$"), "", () => {
    expect run_command("-s s --decimals 3 -u ft -o out a")
      == failed(1, "a:1: lengths in mm can't all be written exactly in ft")
    expect read_file("out") is none
  })
}

test "a length that's too long is refused, though it would be short once rounded" with scenarios {
  long = "0.{"1".repeat(253)}"
  model = each("#1=FLOOR('L1',{long});DATA;", "DATA;#1=PIPE($,$,(0,0,{long}),$,$);")
  (options, what) = each(("-u m", "converted length"), ("--move 1=0,0,1m", "moved coordinate"))
  with_piping("MODEL mm;{model}END;", "", () => {
    expect run_command("-s s --decimals 1 -o out {options} a")
      == failed(1, "a:1: a {what} would be longer than 255 bytes")
  })
}

const layered_schema = """
  shared FLOOR(name, height: z)
  shared MATERIAL(name, density)
  shared LAYER(material, thickness: length)
  shared SLAB(name, top: z, finish)
  WALL(name, floor, layer, next, size: length)

  """

const metric_walls = """
  MODEL mm;
  #1=FLOOR('First',3048.0);
  #2=MATERIAL('Brick',1900);
  #3=LAYER(#2,101.6);
  DATA;
  #4=WALL('North #3',#1,#3,#7,2500);
  #7=WALL('South',#1,#3,#4,2500.0);
  END;

  """

const imperial_walls = """
  MODEL inch;
  #10=MATERIAL('Brick', /* dense */ 1900.0);
  #20=MATERIAL('Block',1400);
  #30=LAYER(#10,4);
  #40=LAYER(#20,4);
  #50=FLOOR('First',120);
  DATA;
  /* It's like #51. */
  #51=WALL('Cook''s /* #52',#50,#30,#53,100);
  #53=WALL('East',#50,#40,#51,0.5);
  END;

  """

// The models are called a and b.
fn with_layers(a: Str, b: Str, scene: fn()) {
  with_tool(() => {
    write_file("s", layered_schema)
    write_file("a", a)
    write_file("b", b)
    scene()
  })
}

test "definitions are merged through their references" with scenarios {
  with_layers(metric_walls, imperial_walls, () => {
    result = run_command("-s s a b")
    expect result.stderr == "joiner: wrote 9 entities, and merged 3 shared definitions\n"
    expect result.exit_code == 0 and result.stdout == """
      MODEL mm;
      #1=FLOOR('First',3048.0);
      #2=MATERIAL('Brick',1900);
      #3=LAYER(#2,101.6);
      #4=MATERIAL('Block',1400);
      #5=LAYER(#4,101.6);
      DATA;
      #6=WALL('North #3',#1,#3,#9,2500);
      #9=WALL('South',#1,#3,#6,2500.0);
      /* It's like #51. */
      #10=WALL('Cook''s /* #52',#1,#3,#12,2540);
      #12=WALL('East',#1,#5,#10,12.7);
      END;

      """
  })
}

test "a saved model outlasts a join that fails, and can be joined in its turn" with scenarios {
  with_layers(metric_walls, imperial_walls, () => {
    saved = run_command("-s s -o out a b")
    expect saved.exit_code == 0 and saved.stdout == ""

    write_file("bad", "MODEL mm;\nDATA;\n#1=WALL('West',$,$,#2,1);\nEND;\n")
    expect run_command("-s s -o out bad a")
      == failed(1, "bad:4: #2 is referred to, but never defined")

    result = run_command("-s s -u m out")
    expect result.exit_code == 0 and result.stdout == """
      MODEL m;
      #1=FLOOR('First',3.048);
      #2=MATERIAL('Brick',1900);
      #3=LAYER(#2,0.1016);
      #4=MATERIAL('Block',1400);
      #5=LAYER(#4,0.1016);
      DATA;
      #6=WALL('North #3',#1,#3,#9,2.5);
      #9=WALL('South',#1,#3,#6,2.5);
      /* It's like #51. */
      #10=WALL('Cook''s /* #52',#1,#3,#12,2.54);
      #12=WALL('East',#1,#5,#10,0.0127);
      END;

      """
  })
}

test "a floor with an unset value is kept and warned of, though it's level" with scenarios {
  a = "MODEL inch;\n#1=SLAB('Roof',240.0,$);\nDATA;\nEND;\n"
  b = "MODEL ft;\n#1=SLAB('Roof',20,$);\nDATA;\n#2=WALL($,#1,$,$,(0.5,-0.0));\nEND;\n"
  with_layers(a, b, () => {
    expect run_command("-s s -u inch a b") == CommandResult {
      stdout: "MODEL inch;\n#1=SLAB('Roof',240.0,$);\n#2=SLAB('Roof',240,$);\n"
        + "DATA;\n#3=WALL($,#2,$,$,(6,0));\nEND;\n",
      stderr: "joiner: b: SLAB 'Roof' is level with the one in a, but isn't merged\n"
        + "joiner: wrote 3 entities, and merged 0 shared definitions\n",
    }
  })
}

test "the shared definitions may come to --shared-bytes, and no more" with scenarios {
  model = "MODEL mm;\n#1=FLOOR('G',0);\nDATA;\nEND;\n"
  with_layers(model, "", () => {
    result = run_command("-s s --shared-bytes 32 a a")
    expect result.exit_code == 0 and result.stdout == model
    expect run_command("-s s --shared-bytes 31 -o out a a")
      == failed(1, "a:2: the shared definitions come to more than 31 bytes (see --shared-bytes)")
    expect read_file("out") is none
  })
}

test "a join is refused once the numbers run out" with scenarios {
  a = "MODEL mm;\nDATA;\n#999999999999999999=WALL($,$,$,$,1);\nEND;\n"
  b = "MODEL mm;\nDATA;\n#1=WALL($,$,$,$,1);\nEND;\n"
  with_layers(a, b, () => {
    expect run_command("-s s -o out a b")
      == failed(1, "b:3: #1 would need more than 18 digits in the joined model")
    expect read_file("out") is none
  })
}
