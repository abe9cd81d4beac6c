// Whole joins: what they merge, how they number, and where their limits are.

import server/scenarios {
  CommandResult, main_host, read_file, read_file_bytes, run_command, write_file,
}
import ./fixtures { both, failed, summary, with_tool }

test "the joined model is printed or saved" with scenarios {
  with_tool(() => {
    expect run_command("-s types walls notes") == CommandResult { stdout: both, stderr: summary }
    expect run_command("-s types walls notes -o out") == CommandResult { stderr: summary }
    expect read_file("out") == both
    expect run_command("-s types -u cm walls").stdout.starts_with("MODEL cm;\n#1=FLOOR('L1',300);")
  })
}

test "a string may hold any bytes, in either section" with scenarios {
  quoted = concat(["'", List.filled_by(256, byte => u8(byte)).replace("'", "''"), "'"])
  text = concat(["MODEL mm;\n#1=FLOOR(", quoted, ",0);DATA;\n#2=NOTE(", quoted, ",#1);END;\n"])
  with_tool(() => {
    write_file("bytes", text)
    expect run_command("-s types -o out bytes").exit_code == 0
    expect read_file_bytes("out") == text
  })
}

const layered_schema = """
  shared FLOOR(name, height: z)
  shared MATERIAL(name, density)
  shared LAYER(material, thickness: length)
  shared SLAB(name, top: z, finish)
  WALL(name, floor, layer, next, size: length)

  """

const metric_walls = """
  MODEL mm;
  #1=FLOOR('First',3048.0);
  #2=MATERIAL('Brick',1900);
  #3=LAYER(#2,101.6);
  DATA;
  #4=WALL('North #3',#1,#3,#7,2500);
  #7=WALL('South',#1,#3,#4,2500.0);
  END;

  """

const imperial_walls = """
  MODEL inch;
  #10=MATERIAL('Brick', /* dense */ 1900.0);
  #20=MATERIAL('Block',1400);
  #30=LAYER(#10,4);
  #40=LAYER(#20,4);
  #50=FLOOR('First',120);
  DATA;
  /* It's like #51. */
  #51=WALL('Cook''s /* #52',#50,#30,#53,100);
  #53=WALL('East',#50,#40,#51,0.5);
  END;

  """

// The models are called a and b.
fn with_layers(a: Str, b: Str, scene: fn()) {
  with_tool(() => {
    write_file("s", layered_schema)
    write_file("a", a)
    write_file("b", b)
    scene()
  })
}

test "definitions are merged through their references" with scenarios {
  with_layers(metric_walls, imperial_walls, () => {
    result = run_command("-s s a b")
    expect result.stderr == "joiner: wrote 9 entities, and merged 3 shared definitions\n"
    expect result.exit_code == 0 and result.stdout == """
      MODEL mm;
      #1=FLOOR('First',3048.0);
      #2=MATERIAL('Brick',1900);
      #3=LAYER(#2,101.6);
      #4=MATERIAL('Block',1400);
      #5=LAYER(#4,101.6);
      DATA;
      #6=WALL('North #3',#1,#3,#9,2500);
      #9=WALL('South',#1,#3,#6,2500.0);
      /* It's like #51. */
      #10=WALL('Cook''s /* #52',#1,#3,#12,2540);
      #12=WALL('East',#1,#5,#10,12.7);
      END;

      """
  })
}

test "a saved model outlasts a join that fails, and can be joined in its turn" with scenarios {
  with_layers(metric_walls, imperial_walls, () => {
    saved = run_command("-s s -o out a b")
    expect saved.exit_code == 0 and saved.stdout == ""

    write_file("bad", "MODEL mm;\nDATA;\n#1=WALL('West',$,$,#2,1);\nEND;\n")
    expect run_command("-s s -o out bad a")
      == failed(1, "bad:4: #2 is referred to, but never defined")

    result = run_command("-s s -u m out")
    expect result.exit_code == 0 and result.stdout == """
      MODEL m;
      #1=FLOOR('First',3.048);
      #2=MATERIAL('Brick',1900);
      #3=LAYER(#2,0.1016);
      #4=MATERIAL('Block',1400);
      #5=LAYER(#4,0.1016);
      DATA;
      #6=WALL('North #3',#1,#3,#9,2.5);
      #9=WALL('South',#1,#3,#6,2.5);
      /* It's like #51. */
      #10=WALL('Cook''s /* #52',#1,#3,#12,2.54);
      #12=WALL('East',#1,#5,#10,0.0127);
      END;

      """
  })
}

test "a floor with an unset value is kept and warned of, though it's level" with scenarios {
  a = "MODEL inch;\n#1=SLAB('Roof',240.0,$);\nDATA;\nEND;\n"
  b = "MODEL ft;\n#1=SLAB('Roof',20,$);\nDATA;\n#2=WALL($,#1,$,$,(0.5,-0.0));\nEND;\n"
  with_layers(a, b, () => {
    expect run_command("-s s -u inch a b") == CommandResult {
      stdout: "MODEL inch;\n#1=SLAB('Roof',240.0,$);\n#2=SLAB('Roof',240,$);\n"
        + "DATA;\n#3=WALL($,#2,$,$,(6,0));\nEND;\n",
      stderr: "joiner: b: SLAB 'Roof' is level with the one in a, but isn't merged\n"
        + "joiner: wrote 3 entities, and merged 0 shared definitions\n",
    }
  })
}

test "the shared definitions may come to --shared-bytes, and no more" with scenarios {
  model = "MODEL mm;\n#1=FLOOR('G',0);\nDATA;\nEND;\n"
  with_layers(model, "", () => {
    result = run_command("-s s --shared-bytes 32 a a")
    expect result.exit_code == 0 and result.stdout == model
    expect run_command("-s s --shared-bytes 31 -o out a a")
      == failed(1, "a:2: the shared definitions come to more than 31 bytes (see --shared-bytes)")
    expect read_file("out") is none
  })
}

test "a join is refused once the numbers run out" with scenarios {
  a = "MODEL mm;\nDATA;\n#999999999999999999=WALL($,$,$,$,1);\nEND;\n"
  b = "MODEL mm;\nDATA;\n#1=WALL($,$,$,$,1);\nEND;\n"
  with_layers(a, b, () => {
    expect run_command("-s s -o out a b")
      == failed(1, "b:3: #1 would need more than 18 digits in the joined model")
    expect read_file("out") is none
  })
}
