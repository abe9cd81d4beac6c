// The command: it opens the files, runs the joiner, and reports how that went.
import cli
import io
import ./edge/guards
import ./edge/outputs
import ./edge/readers
import ./edge/threads
import ./joiner { Settings, Summary, Unreadable }
import ./model { BadModel }
import ./moves
import ./options { Options }
import ./reports { Failure, Fault, unreadable }
import ./schema { Schema }

fn read_schema(file: cli.File) -> Schema fails Failure {
  text = io.read_text(file.path()) catch error { fail unreadable(error) }
  schema.parse(text) catch bad { fail reports.bad_schema(bad, file) }
}

fn read_settings(options: Options) -> Settings fails Failure {
  types = read_schema(options.schema)
  each_move = moves.parse(options.move, options.models.size, options.unit, types) catch bad {
    fail reports.bad_move(bad)
  }

  Settings {
    schema: types,
    unit: options.unit,
    moves: each_move,
    decimals: options.decimals,
    max_shared_bytes: options.shared_bytes,
  }
}

fn run(options: Options, bytes_per_sync: Size) -> Summary fails Failure {
  guards.refuse_to_harm_input(options) catch io.Error(error) { fail unreadable(error) }
  threads.leave_room_for(options.models.size)
  settings = read_settings(options)
  inputs = options.models.map(file => readers.open(file.path())) catch error {
    fail unreadable(error)
  }

  threads.start_for(inputs)
  outputs.write_model(settings, inputs, options.out?.path(), bytes_per_sync) catch error {
    fail match error {
      Unreadable(cause) => unreadable(cause.error)
      BadModel(bad) => reports.bad_model(bad, options.models)
      io.Error(cause) => reports.unwritable(cause, is_printed: options.out is none)
    }
  }
}

pub fn main() -> u8 { run_and_report(bytes_per_sync: 16 << 20) }

// The tests pass a small size, so that a small model has syncs along the way too.
pub fn run_and_report(bytes_per_sync: Size) -> u8 {
  options = cli.read<Options>("joiner") catch error { return cli.report(error) }

  // This refusal has no message, since that would go into the input.
  if guards.messages_go_to_input(options) { return Fault.cannot_start.exit_code }

  summary = run(options, bytes_per_sync) catch failure { return reports.report_failure(failure) }
  reports.report_success(summary, options)
  0
}
