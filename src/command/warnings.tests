// What the command says of floors that stay apart.

import server/scenarios { CommandResult, main_host, run_command, write_file }
import ./fixtures { failed, with_tool }

test "a join that succeeds warns of a floor that stays apart, on one line" with scenarios {
  with_tool(() => {
    write_file("types", "shared FLOOR(name, height: z)")
    for name in ["a", "b"] {
      height = if name == "a" { 3048 } else { 3050 }
      write_file(name, "MODEL mm;#1=FLOOR('First\nfloor',{height});DATA;END;")
    }

    expect run_command("-s types -o out a b") == CommandResult {
      stderr: "joiner: b: FLOOR 'First\\x0afloor' is 2 mm above the one in a\n"
        + "joiner: wrote 2 entities, and merged 0 shared definitions\n",
    }

    expect run_command("-s types -o out a b walls")
      == failed(1, "walls:4: WALL isn't in the schema")
  })
}

// Returns the name as it's shown in the warning about two floors that have it.
fn name_in_warning(name: [u8]) -> Text {
  write_file("types", "shared FLOOR(name, height: z)")
  write_file("a", concat(["MODEL mm;#1=FLOOR('", name, "',0);DATA;END;"]))
  write_file("b", concat(["MODEL mm;#1=FLOOR('", name, "',2);DATA;END;"]))
  result = run_command("-s types -o out a b")
  expect result.exit_code == 0
  result.stderr.lines()[0]
      .strip_prefix("joiner: b: FLOOR '")
      ?.strip_suffix("' is 2 mm above the one in a")
    else panic("the first line is the warning")
}

test "a warning shows the bytes of a name that isn't UTF-8" with scenarios {
  with_tool(() => {
    expect name_in_warning(concat(["Erdgescho", [0xdf]])) == `Erdgescho\x{df}`
    expect name_in_warning([0xcf, 0xee, 0xe4, 0xe2, 0xe0, 0xeb])
      == `\x{cf}\x{ee}\x{e4}\x{e2}\x{e0}\x{eb}`
    expect name_in_warning("a".repeat(99) + "é") == "a".repeat(99) + "..."
  })
}

// Some bytes of a name that are shown together or not at all.
data Glyph { bytes: List<u8>, shown: Text }

// No piece begins with a byte that could finish the one before it.
fn pieces_of_names() -> List<List<Glyph>> {
  var pieces: List<List<Glyph>> = [
    [Glyph { bytes: ['\n'], shown: `\x0a` }],
    // Inside a file's name, this character stands for the byte df.
    [Glyph { bytes: [0xf4, 0x8f, 0xbb, 0x9f], shown: `\x{f4}\x{8f}\x{bb}\x{9f}` }],
  ]

  for shown in ["", "a", "é", "€", "\u{fffd}", "🏠"] {
    pieces.push([Glyph { bytes: shown.bytes, shown }])
  }

  broken: List<List<u8>> = [
    [0xdf],
    [0xff],
    [0xe2, 0x82],
    [0xc0, 0x80],
    [0xf0, 0x9f, 0x8f],
    [0xed, 0xa0, 0x80],
  ]
  for bytes in broken {
    pieces.push(bytes.map(byte => Glyph { bytes: [byte], shown: "\\x\{{byte.hex(2)}\}" }))
  }

  pieces
}

test "a warning shows all of a name that fits in 100 bytes, and says if there's more"
    with scenarios {
  start = List.filled(each(0, 96, 97, 98, 99, 100), Glyph { bytes: [0xe9], shown: `\x{e9}` })
  with_tool(
    () => for first in pieces_of_names() {
      for second in pieces_of_names() {
        var name = List<u8>(), expected = ""
        for glyph in start + first + second {
          name.extend(glyph.bytes)
          if name.size <= 100 { expected.add(glyph.shown) }
        }

        if name.size > 100 { expected.add("...") }
        expect name_in_warning(name) == expected
      }
    }
  )
}
