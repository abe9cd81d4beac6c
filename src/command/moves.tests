// The command with --move.

import server/scenarios { main_host, read_file, run_command, write_file }
import ./fixtures { failed, with_tool }

const marked_schema = """
  shared FLOOR(name, height: z)
  COLUMN(name, floor, east: x, north: y, levels: z, width: length)
  PIPE(name, floor, route: points, diameter: length, bar)

  """

const structure = """
  MODEL m;
  #1=FLOOR('Ground',102.4);
  #2=FLOOR('First',105.448);
  DATA;
  #3=COLUMN('C1',#1,5120.5,-340,(102.4,105.448),0.4);
  END;

  """

const plumbing = """
  MODEL ft;
  #1=FLOOR('Ground',0);
  #2=FLOOR('First',10);
  DATA;
  /* Was at (1,2,3). */
  #3=PIPE('Riser (2,0,0) #1',#2,((2,0,0),(2, /* 1, */ 0,10)),0.25,6);
  #4=PIPE('Plan',#1,(((0,1),$),(($,1,-1),(1,$)),()),$,6);
  END;

  """

// Not all of its route is points.
const odd_plumbing = plumbing.replace("(1,$)),()", "(1,2,3,4)),5")

fn with_trades(scene: fn()) {
  with_tool(() => {
    write_file("s", marked_schema)
    write_file("structure", structure)
    write_file("plumbing", plumbing)
    scene()
  })
}

test "a model that's moved lines up with another" with scenarios {
  with_trades(() => {
    result = run_command("-s s --move 2=5120m,-340m,102.4m structure plumbing")
    expect result.exit_code == 0 and result.stdout == """
      MODEL mm;
      #1=FLOOR('Ground',102400);
      #2=FLOOR('First',105448);
      DATA;
      #3=COLUMN('C1',#1,5120500,-340000,(102400,105448),400);
      /* Was at (1,2,3). */
      #4=PIPE('Riser (2,0,0) #1',#2,((5120609.6,-340000,102400),(5120609.6, /* 1, */ -340000,105448)),76.2,6);
      #5=PIPE('Plan',#1,(((5120000,-339695.2),$),(($,-339695.2,102095.2),(5120304.8,$)),()),$,6);
      END;

      """

    expect result.stderr.lines() == ["joiner: wrote 5 entities, and merged 2 shared definitions"]
  })
}

test "without the move its floors stay apart, and its points aren't checked" with scenarios {
  with_trades(() => {
    write_file("plumbing", odd_plumbing)
    result = run_command("-s s structure plumbing")
    expect result.exit_code == 0 and result.stdout == """
      MODEL mm;
      #1=FLOOR('Ground',102400);
      #2=FLOOR('First',105448);
      #3=FLOOR('Ground',0);
      #4=FLOOR('First',3048);
      DATA;
      #5=COLUMN('C1',#1,5120500,-340000,(102400,105448),400);
      /* Was at (1,2,3). */
      #6=PIPE('Riser (2,0,0) #1',#4,((609.6,0,0),(609.6, /* 1, */ 0,3048)),76.2,6);
      #7=PIPE('Plan',#3,(((0,304.8),$),(($,304.8,-304.8),(304.8,609.6,914.4,1219.2)),1524),$,6);
      END;

      """

    expect result.stderr.lines() == [
      "joiner: plumbing: FLOOR 'Ground' is 102400 mm below the one in structure",
      "joiner: plumbing: FLOOR 'First' is 102400 mm below the one in structure",
      "joiner: wrote 7 entities, and merged 0 shared definitions",
    ]
  })
}

test "each input may have a move, and a zero offset keeps a spelling" with scenarios {
  with_trades(() => {
    write_file(
      "wiring",
      """
        MODEL mm;
        #1=FLOOR('First',3050);
        DATA;
        #2=COLUMN('Duct',#1,0.0,007,(0,3050.0),150.0);
        END;

        """,
    )

    result = run_command("-s s --move 2=1ft,0,0m --move 1=-5120m,34000cm,-102.4m structure wiring")
    expect result.exit_code == 0 and result.stdout == """
      MODEL mm;
      #1=FLOOR('Ground',0);
      #2=FLOOR('First',3048);
      #3=FLOOR('First',3050);
      DATA;
      #4=COLUMN('C1',#1,500,0,(0,3048),400);
      #5=COLUMN('Duct',#3,304.8,007,(0,3050.0),150.0);
      END;

      """

    expect result.stderr.lines() == [
      "joiner: wiring: FLOOR 'First' is 2 mm above the one in structure",
      "joiner: wrote 5 entities, and merged 0 shared definitions",
    ]
  })
}

test "a move is exact, and is of one input even if its file is another's too" with scenarios {
  with_trades(() => {
    write_file(
      "typical",
      """
        MODEL m;
        #1=FLOOR('Typical',0.1);
        DATA;
        #2=COLUMN('A',#1,0.1,2.50,(0.3,-0.0,0.25,1000.3),0.30);
        #3=PIPE('B',#1,(99999999999999999999.8,-0.0,0.300000000000000000000001),0.10,1.0);
        END;

        """,
    )

    result = run_command("-s s -u m --move 2=0.2m,0,-300mm typical typical")
    expect result.exit_code == 0 and result.stdout == """
      MODEL m;
      #1=FLOOR('Typical',0.1);
      #2=FLOOR('Typical',-0.2);
      DATA;
      #3=COLUMN('A',#1,0.1,2.50,(0.3,-0.0,0.25,1000.3),0.30);
      #4=PIPE('B',#1,(99999999999999999999.8,-0.0,0.300000000000000000000001),0.10,1.0);
      #5=COLUMN('A',#2,0.3,2.50,(0,-0.3,-0.05,1000),0.30);
      #6=PIPE('B',#2,(100000000000000000000,-0.0,0.000000000000000000000001),0.10,1.0);
      END;

      """

    expect result.stderr.lines() == [
      "joiner: typical: FLOOR 'Typical' is 0.3 m below the one in typical",
      "joiner: wrote 6 entities, and merged 0 shared definitions",
    ]
  })
}

test "a model that a move names is refused for a number that isn't in a point" with scenarios {
  move = each("2=0,0,102.4m", "2=0,0,0")
  with_trades(() => {
    write_file("plumbing", plumbing.replace("(1,$)", "(1,2,3,4)"))
    expect run_command("-s s -o out --move {move} structure plumbing") == failed(
      1,
      "plumbing:7: PIPE's route is moved, so each number has to be in a list of two or three "
        + "numbers or $",
    )
    expect read_file("out") is none
  })
}

test "a wrong move writes nothing" with scenarios {
  with_trades(() => {
    expect run_command("-s s --move 2=1m,0,0 --move 2=0,0,1m structure plumbing")
      == failed(2, "--move 2=0,0,1m: that input already has a move")
    expect run_command("-s s -u inch --move 1=0,0,254mm plumbing")
      == failed(2, "--move 1=0,0,254mm: lengths in mm can't all be written exactly in inch")
    expect run_command("-s s --move 2=0,0,0 plumbing")
      == failed(2, "--move 2=0,0,0: there's no such input")
    expect run_command("-s s -o out --move 1=1,0,0 plumbing").exit_code == 2
    expect read_file("out") is none

    lengths_only = marked_schema.replace(": x", ": length").replace(": y", ": length")
    write_file("s", lengths_only.replace(": points", ": length"))
    expect run_command("-s s --move 2=1m,0,0 structure plumbing")
      == failed(2, "--move 2=1m,0,0: the schema marks no field as x or points")
  })
}
