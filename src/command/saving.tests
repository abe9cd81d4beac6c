// A model is saved all or nothing.

import server/scenarios {
  CommandResult, check_all_or_nothing, check_concurrent, main_host, read_file, run_command,
  write_file,
}
import ../helpers { sample_schema }
import ../main { run_and_report }
import ./fixtures { both, long_model, notes, summary, walls, with_tool }

test "whatever fails, the output is the old one or the new one" with scenarios {
  with_tool(() => {
    write_file("out", "old")
    check_all_or_nothing("-s types -o out walls notes")
  })
}

test "the same holds if syncs are started along the way" with scenarios {
  files = [("types", sample_schema), ("walls", walls), ("notes", notes), ("out", "old")]
  scenarios.run(
    () => run_and_report(bytes_per_sync: 20),
    autostart: false,
    files: files.map(x => (x.0, x.1.bytes)),
    () => {
      check_all_or_nothing("-s types -o out walls notes")
      expect run_command("-s types -o out walls notes") == CommandResult { stderr: summary }
      expect read_file("out") == both
    },
  )
}

test "several cores write a long model in order, and all or nothing" with scenarios {
  with_tool(() => {
    write_file("long", long_model())
    expect run_command("-s types long").stdout == long_model()
    write_file("out", "old")
    check_all_or_nothing("-s types -o out long")
    expect run_command("-s types -o out long").exit_code == 0
    expect read_file("out") == long_model()
  })
}

test "two joins to one output act as if one ran after the other" with scenarios {
  with_tool(() => check_concurrent("-s types -o out walls notes", "-s types -o out notes"))
}
