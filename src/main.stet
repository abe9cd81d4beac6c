// The command: it opens the files, runs the joiner, and reports how that went.
import cli
import file_changes { Writer }
import io
import system
import tasks
import ./joiner { Settings, Summary }
import ./lengths { Unit }
import ./lexer { Chunk }
import ./model { BadModel }
import ./schema { Schema }

// Joins building models into one, and merges the shared definitions that agree.
data Options {
  models: Models,
  schema: cli.File,               // the types, and which of their fields are lengths
  out: cli.File?,                 // write the joined model here, and not to standard output
  unit: Unit = :mm,               // the joined model's unit
  shared_bytes: Size = 16777216,  // the most that all shared definitions may come to
}

type Models = List<cli.File> where it.size > 0

Options is cli.Cli {
  models as "MODEL",
  schema as "-s --schema FILE",
  out as "-o --out FILE",
  unit as "-u --unit",
  shared_bytes as "--shared-bytes N"
}

table Fault    | exit_code: u8 {
  bad_input    | 1
  cannot_start | 2
  cannot_read  | 2
  cannot_write | 3
}

data Failure { fault: Fault, message: Text }

fn unreadable(error: io.Error) -> Failure { Failure { fault: :cannot_read, message: "{error}" } }

fn read_schema(file: cli.File) -> Schema fails Failure {
  text = io.read_text(file.path()) catch error { fail unreadable(error) }
  schema.parse(text) catch bad {
    fail Failure { fault: :bad_input, message: "{file.text()}:{bad.line}: {bad.mistake.message}" }
  }
}

fn refuse_to_replace_input(options: Options) fails Failure {
  out = options.out else return
  for input in options.models + [options.schema] {
    is_input = io.is_same_file(input.path(), out.path()) catch error { fail unreadable(error) }
    if is_input {
      fail Failure { fault: :cannot_start, message: "the output would replace {input.text()}" }
    }
  }
}

fn next_chunk(edit reader: io.Reader) -> Chunk fails Failure {
  (reader.next() catch error { fail unreadable(error) }) else []
}

// A file that's being saved. The disk takes about as long as the join does, so it's set to work
// every so often, and the save's own sync has little left to wait for.
type Saving { writer: Writer, bytes_per_sync: Size, synced: Size = 0 }

fn Saving.add(edit self, bytes: [u8]) fails io.Error {
  @writer.add(bytes)
  if @writer.position() - @synced < @bytes_per_sync { return }

  // A sync that times out carries on, and if it then fails, so does the save. It's canceled if the
  // time ran out before it could start, and the next one makes up for that.
  @synced = @writer.position()
  @writer.flush()
  tasks.limit_waits(20us, () => @writer.sync()) catch io.Error { reason: :busy | :canceled, .. } {}
}

const chunks_per_print = 32

fn write_model(
  settings: Settings,
  take readers: List<io.Reader>,
  out: Path?,
  bytes_per_sync: Size,
) -> Summary {
  var summary: Summary? = none
  if out is some(path) {
    // Any core can use a Writer, but only a regular file has one.
    file_changes.save_by_writer(path, writer => {
      var saving = Saving { writer: writer.take(), bytes_per_sync }
      (summary, saving) = joiner.join(
        settings,
        readers.take(),
        next_chunk,
        saving,
        Saving.add,
        system.no_limit,
        _ => {},
      )
      writer = saving.writer.take()
    }) catch io.Error(error) {
      // If nothing has been read yet, try the other way, which will meet any real fault again.
      if readers.is_empty() { fail error }
    }
  }

  if summary is none {
    io.save_or_print(out, write => {
      (summary, _) = joiner.join(
        settings,
        readers.take(),
        next_chunk,
        List<u8>(),
        (edit held, bytes) => held.extend(bytes),
        chunks_per_print,
        held => {
          write(held)
          held.clear()
        },
      )
    })
  }

  summary else panic("a join that didn't fail has a summary")
}

fn run(options: Options, bytes_per_sync: Size) -> Summary fails Failure {
  refuse_to_replace_input(options)
  settings = Settings {
    schema: read_schema(options.schema),
    unit: options.unit,
    max_shared_bytes: options.shared_bytes,
  }

  readers = options.models.map(file => io.reader(file.path())) catch error {
    fail unreadable(error)
  }

  write_model(settings, readers, options.out?.path(), bytes_per_sync) catch error {
    fail match error {
      Failure(failure) => failure
      BadModel(bad) => Failure {
        fault: :bad_input,
        message: "{options.models[bad.index].text()}:{bad.line}: {bad.problem.message()}",
      }
      io.Error(cause) => Failure { fault: :cannot_write, message: "can't write the model: {cause}" }
    }
  }
}

fn main() -> u8 { run_and_report(bytes_per_sync: 16 << 20) }

fn run_and_report(bytes_per_sync: Size) -> u8 {
  options = cli.read<Options>("joiner") catch error { return cli.report(error) }
  summary = run(options, bytes_per_sync) catch failure {
    return io.report(failure.fault.exit_code, "joiner: {system.unquoted_line(failure.message)}")
  }

  entities = summary.entities.with_noun("entity", "entities")
  merged = summary.merged.with_noun("shared definition", "shared definitions")
  io.print_error("joiner: wrote {entities}, and merged {merged}")
  0
}
