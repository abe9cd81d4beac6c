// Tells the user how a join went, on standard error and by the exit code.

import cli
import io
import system
import ./joiner { Summary }
import ./model { BadModel }
import ./moves { BadMove }
import ./options { Options }
import ./schema { BadSchema }

pub table Fault | exit_code: u8 {
  bad_input     | 1
  cannot_start  | 2
  cannot_read   | 2
  cannot_write  | 3
  reader_left   | 141
}

pub data Failure { fault: Fault, message: Text }

pub fn unreadable(error: io.Error) -> Failure {
  Failure { fault: :cannot_read, message: "{error}" }
}

pub fn bad_schema(bad: BadSchema, file: cli.File) -> Failure {
  Failure { fault: :bad_input, message: "{file.text()}:{bad.line}: {bad.mistake.message}" }
}

pub fn bad_move(bad: BadMove) -> Failure {
  Failure { fault: :cannot_start, message: "--move {bad.option}: {bad.mistake.message()}" }
}

pub fn bad_model(bad: BadModel, models: [cli.File]) -> Failure {
  place = "{models[bad.index].text()}:{bad.line}"
  Failure { fault: :bad_input, message: "{place}: {bad.problem.message()}" }
}

pub fn unwritable(error: io.Error, is_printed: Bool) -> Failure {
  if is_printed and error.reason is :closed { return Failure { fault: :reader_left, message: "" } }
  Failure { fault: :cannot_write, message: "can't write the model: {error}" }
}

// Returns the exit code.
pub fn report_failure(failure: Failure) -> u8 {
  if failure.fault is :reader_left { return failure.fault.exit_code }  // as after `| head`
  io.report(failure.fault.exit_code, "joiner: {system.unquoted_line(failure.message)}")
}

pub fn report_success(summary: Summary, asked: Options) {
  summary.floors.for_each_warning(
    asked.models.map(model => model.text()),
    asked.unit,
    warning => io.print_error("joiner: {system.unquoted_line(warning)}"),
  )

  entities = summary.entities.with_noun("entity", "entities")
  merged = summary.merged.with_noun("shared definition", "shared definitions")
  io.print_error("joiner: wrote {entities}, and merged {merged}")
}
