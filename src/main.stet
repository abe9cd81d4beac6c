// The command: it opens the files, runs the joiner, and reports how that went.
import cli
import cores
import io
import unix { Process }
import ./edge/guards
import ./edge/outputs
import ./edge/readers
import ./joiner { Settings, Summary, Unreadable }
import ./model { BadModel }
import ./moves
import ./options { Options }
import ./reports { Failure, Fault, unreadable }
import ./schema
import ./threads

fn read_settings(options: Options) -> Settings fails Failure {
  text = io.read_text(options.schema.path()) catch error { fail unreadable(error) }
  types = schema.parse(text) catch bad { fail reports.bad_schema(bad, options.schema) }
  each_move = moves.parse(options.move, options.models.size, options.unit, types) catch bad {
    fail reports.bad_move(bad)
  }

  Settings {
    schema: types,
    unit: options.unit,
    moves: each_move,
    decimals: options.decimals,
    max_shared_bytes: options.shared_bytes,
  }
}

// The cores write one at a time, so more than this would only wait, and take memory.
const max_cores = 8

// Each core takes a few of the open files that the system allows, and the inputs come first.
fn cores_for(input_count: Size) -> Int {
  // A shell passes on one for each <(command). Not every system lists them, and to list them takes
  // a few more.
  already_open = io.list_names("/dev/fd").size catch error {
    if error.reason is :missing { 0 } else { return 1 }
  }

  wanted = already_open + input_count + 8 * max_cores
  is_tight = Process.resource_limit(:files) is :ok(limit, _) and wanted > limit
  if is_tight { 1 } else { max_cores }
}

fn run(options: Options, bytes_per_sync: Size) -> Summary fails Failure {
  guards.refuse_to_harm_input(options) catch io.Error(error) { fail unreadable(error) }
  cores.at_most(cores_for(options.models.size))
  settings = read_settings(options)
  inputs = options.models.map(file => readers.open(file.path())) catch error {
    fail unreadable(error)
  }

  if not inputs.all(input => input.is_small()) { threads.start() }
  outputs.write_model(settings, inputs, options.out?.path(), bytes_per_sync) catch error {
    fail match error {
      Unreadable(cause) => unreadable(cause.error)
      BadModel(bad) => reports.bad_model(bad, options.models)
      io.Error(cause) => reports.unwritable(cause, is_printed: options.out is none)
    }
  }
}

fn main() -> u8 { run_and_report(bytes_per_sync: 16 << 20) }

fn run_and_report(bytes_per_sync: Size) -> u8 {
  options = cli.read<Options>("joiner") catch error { return cli.report(error) }

  // It can't say why.
  if guards.messages_go_to_input(options) { return Fault.cannot_start.exit_code }

  summary = run(options, bytes_per_sync) catch failure { return reports.report_failure(failure) }
  reports.report_success(summary, options)
  0
}
