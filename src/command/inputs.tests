// A join harms none of its inputs, and isn't misled by one that changes.

import sim
import tasks
import server/scenarios { CommandResult, main_host, read_file, run_command, write_file }
import ../helpers { sample_schema }
import ./fixtures { both, failed, notes, summary, walls, with_tool }

test "an input is never replaced" with scenarios {
  with_tool(() => {
    expect run_command("-s types -o ./notes walls notes")
      == failed(2, "the output would replace notes")
    expect run_command("-s types -o types walls") == failed(2, "the output would replace types")
    expect read_file("notes") == notes and read_file("types") == sample_schema
  })
}

const leftover = ".o.af63e24c8601f6be.saving~"  // what a killed join with `-o o` leaves

test "an input that a killed join left isn't removed" with scenarios {
  (contents, inputs) = each(
    (walls, "-s types {leftover} notes"),
    (walls, "-s types {leftover} cut"),
    (sample_schema, "-s {leftover} walls"),
  )
  with_tool(() => {
    write_file(leftover, contents)
    write_file("cut", "MODEL mm;DATA;")
    result = run_command("{inputs} -o o")
    expect read_file(leftover) == contents and read_file("o") is none
    expect result == failed(2, "saving the output would remove {leftover}")
  })
}

test "a leftover can be joined to any other output, and goes once it's no input" with scenarios {
  with_tool(() => {
    write_file(leftover, walls)
    expect run_command("-s types {leftover} notes").stdout == both
    expect run_command("-s types {leftover} notes -o other") == CommandResult { stderr: summary }
    expect read_file("other") == both and read_file(leftover) == walls

    expect run_command("-s types walls notes -o o") == CommandResult { stderr: summary }
    expect read_file(leftover) is none
  })
}

// Every part of it shows which version it is. It's in the output's unit, so it joins to itself.
fn export(version: Int, count: Int) -> Text {
  entities = List.filled_by(count, at => "#{at + 2}=NOTE('{"x".repeat(900)}',{version});\n")
  "MODEL mm;\n#1=FLOOR('L1',{version});\nDATA;\n{entities.join("")}END;\n"
}

test "whenever a model is written over, the join is of one whole version or can't read it"
    with scenarios {
  set_time_limit(120s)
  count = each(6, 160)  // for one core, and for several
  (first, second) = (export(1, count), export(2, count + each(-1, 0, 1)))
  last_operation = 40
  operation = each(1..=last_operation)
  with_tool(() => {
    write_file("model", first)
    write_file("out", "old")
    _ = tasks.sleep(1s)
    (result, change) = sim.pause_at_file_operation(
      operation,
      1m,
      () => run_command("-s types -o out model"),
      _ => write_file("model", second),
    )

    if operation == last_operation { expect change is none }  // So no operation was left out.
    if result.exit_code == 0 {
      expect read_file("out") == first or read_file("out") == second
    } else {
      expect change is not none and result.exit_code == 2 and read_file("out") == "old"
    }
  })
}
