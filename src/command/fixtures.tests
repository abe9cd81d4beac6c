// What the tests in this folder share. They run the real main on a simulated machine.

import server/scenarios { CommandResult, main_host }
import ../helpers { sample_schema }
import ../main

pub const walls =
  "MODEL m;\n#1=FLOOR('L1',3);\nDATA;\n#2=WALL('a''b',#1,(-0.5,$),/* #1 */X);\nEND;\n"

pub const notes = "MODEL cm;\n#4=FLOOR('L1',300);\nDATA;\n#5=NOTE('#4',(#4,#5));\nEND;\n"

pub const both = """
  MODEL mm;
  #1=FLOOR('L1',3000);
  DATA;
  #2=WALL('a''b',#1,(-500,$),/* #1 */X);
  #3=NOTE('#4',(#1,#3));
  END;

  """

pub const summary = "joiner: wrote 3 entities, and merged 1 shared definition\n"

pub fn with_tool(scene: fn()) {
  scenarios.run(
    main.main,
    autostart: false,
    files: [("types", sample_schema), ("walls", walls), ("notes", notes)],
    scene,
  )
}

pub fn failed(exit_code: u8, message: Str) -> CommandResult {
  CommandResult { exit_code, stderr: "joiner: {message}\n" }
}

// It's large enough for several cores to share.
pub fn long_model() -> Text {
  entities = List.filled_by(300, at => "#{at + 1}=NOTE('{"x".repeat(900)}',#1);\n")
  "MODEL mm;\nDATA;\n{entities.join("")}END;\n"
}
