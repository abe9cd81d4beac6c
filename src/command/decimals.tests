// The command with --decimals.

import server/scenarios { CommandResult, main_host, read_file, run_command, write_file }
import ./fixtures { failed, with_tool }

const piping_schema = """
  shared FLOOR(name, height: z)
  shared MATERIAL(name, density)
  PIPE(name, floor, route: points, diameter: length, slope)

  """

// The models are called a and b.
fn with_piping(a: Str, b: Str, scene: fn()) {
  with_tool(() => {
    write_file("s", piping_schema)
    write_file("a", a)
    write_file("b", b)
    scene()
  })
}

fn one_pipe(unit: Str, fields: Str) -> Text { "MODEL {unit};\nDATA;\n#1=PIPE({fields});\nEND;\n" }

fn expect_rounded(options: Str, model: Str, joined: Str) {
  with_piping(model, "", () => {
    expect run_command("-s s {options} a") == CommandResult {
      stdout: joined,
      stderr: "joiner: wrote 1 entity, and merged 0 shared definitions\n",
    }
  })
}

test "lengths lose their tails, and plain numbers, strings and comments don't" with scenarios {
  model = """
    MODEL ft;
    DATA;
    /* Was 1.23456789. */
    #1=PIPE('Run 1.23456789',$,((10.498687664042,0.333333333333),(-0.666666666667,1)),0.0625,0.0123456);
    END;

    """

  joined = """
    MODEL mm;
    DATA;
    /* Was 1.23456789. */
    #1=PIPE('Run 1.23456789',$,((3200,101.6),(-203.2,304.8)),19.05,0.0123456);
    END;

    """

  expect_rounded("--decimals 3", model, joined)
}

test "a tie goes away from zero, and every length gets its shortest form" with scenarios {
  expect_rounded(
    "--decimals 0",
    one_pipe("mm", "'Ties',$,((0.5,-0.5,2.5),(-2.5,-0.4,999.5),(0.49,$,007.00)),-0,2.5"),
    one_pipe("mm", "'Ties',$,((1,-1,3),(-3,0,1000),(0,$,7)),0,2.5"),
  )
}

test "a coordinate is rounded once, after its move" with scenarios {
  expect_rounded(
    "--decimals 1 --move 1=0.04mm,-1mm,0",
    one_pipe("cm", "'Moved',$,((0.004,0.005,0.0149),(-0.008,0.2,-9.996)),0.004,1"),
    one_pipe("mm", "'Moved',$,((0.1,-1,0.1),(0,1,-100)),0,1"),
  )
}

test "long numbers are rounded to 18 decimals" with scenarios {
  route = "(0.1234567890123456785,99999999999999999999.9999999999999999995)"
  expect_rounded(
    "--decimals 18",
    one_pipe("mm", "'Long',$,{route},-0.0000000000000000004,$"),
    one_pipe("mm", "'Long',$,(0.123456789012345679,100000000000000000000),0,$"),
  )
}

test "shared definitions are rounded too, in the output's unit" with scenarios {
  a = """
    MODEL m;
    #1=FLOOR('First',3.048);
    #2=MATERIAL('Copper',8960.125);
    DATA;
    #3=PIPE('A',#1,(1.005,2.50),0.0149,$);
    END;

    """

  b = """
    MODEL ft;
    #1=FLOOR('First',10);
    #2=FLOOR('Second',20);
    DATA;
    #3=PIPE('B',#1,(1,-1),0.0625,$);
    #4=PIPE('C',#2,(),$,$);
    END;

    """

  with_piping(a, b, () => {
    result = run_command("-s s --decimals 2 -u m a b")
    expect result.exit_code == 0 and result.stdout == """
      MODEL m;
      #1=FLOOR('First',3.05);
      #2=MATERIAL('Copper',8960.125);
      #3=FLOOR('Second',6.1);
      DATA;
      #4=PIPE('A',#1,(1.01,2.5),0.01,$);
      #5=PIPE('B',#1,(0.3,-0.3),0.02,$);
      #6=PIPE('C',#3,(),$,$);
      END;

      """
  })
}

test "floors that only round to the same height stay apart, and are warned of exactly"
    with scenarios {
  (height, move) = each(("3048.04", ""), ("3047.54", "--move 2=0,0,0.5mm "))
  a = "MODEL ft;#1=FLOOR('L1',10);DATA;END;"
  b = "MODEL mm;#1=FLOOR('L1',{height});DATA;#2=PIPE($,#1,$,$,$);END;"
  with_piping(a, b, () => {
    expect run_command("-s s --decimals 1 {move}a b") == CommandResult {
      stdout: "MODEL mm;\n#1=FLOOR('L1',3048);#2=FLOOR('L1',3048);DATA;\n#3=PIPE($,#2,$,$,$);END;\n",
      stderr: "joiner: b: FLOOR 'L1' is 0.04 mm above the one in a\n"
        + "joiner: wrote 3 entities, and merged 0 shared definitions\n",
    }
  })
}

test "a wrong count of decimals writes nothing" with scenarios {
  count = each("19", "-1", "1.5", "2.0", "1e1", "two", "", "99999999999999999999")
  with_piping(one_pipe("mm", "'A',$,(1,2),25,$"), "", () => {
    result = run_command("-s s --decimals={count} a")
    expect result.exit_code == 2 and result.stdout == "" and result.stderr.contains("decimals")
  })
}

test "rounding doesn't let a unit take more models" with scenarios {
  with_piping(one_pipe("mm", "'A',$,(1,2),25,$"), "", () => {
    expect run_command("-s s --decimals 3 -u ft -o out a")
      == failed(1, "a:1: lengths in mm can't all be written exactly in ft")
    expect read_file("out") is none
  })
}

test "a length that's too long is refused, though it would be short once rounded" with scenarios {
  long = "0.{"1".repeat(253)}"
  model = each("#1=FLOOR('L1',{long});DATA;", "DATA;#1=PIPE($,$,(0,0,{long}),$,$);")
  (options, what) = each(("-u m", "converted length"), ("--move 1=0,0,1m", "moved coordinate"))
  with_piping("MODEL mm;{model}END;", "", () => {
    expect run_command("-s s --decimals 1 -o out {options} a")
      == failed(1, "a:1: a {what} would be longer than 255 bytes")
  })
}
