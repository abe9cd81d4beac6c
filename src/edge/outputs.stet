// Writes the joined model to one of three kinds of output: a file, which is saved all or nothing,
// standard output, or another stream, such as a named pipe.

import file_changes { Writer }
import io
import tasks
import ../joiner { Output, Settings, Summary, Unreadable }
import ../model { BadModel }
import ./readers { Opened }

// A file that's being saved. The disk takes about as long as the join does, so it's set to work
// every so often, and the save's own sync has little left to wait for.
type Saving { writer: Writer, bytes_per_sync: Size }

// A Writer writes once it has this much. The system is quicker if that's at a round offset.
const write_size = 256 << 10

Saving is Output {
  fn add(edit self, bytes: [u8]) fails io.Error {
    var rest = bytes
    while not rest.is_empty() {
      part = rest.first_items(min(@bytes_until(write_size), @bytes_until(@bytes_per_sync)))
      @writer.add(part)
      rest = rest[part.size..]
      if @writer.position() % @bytes_per_sync == 0 { @start_sync() }
    }
  }
}

fn Saving.bytes_until(self, multiple: Size) -> Size { multiple - @writer.position() % multiple }

// Only the wait is canceled. The sync carries on, and if it then fails, so does the save. A time
// limit would do too, but the shortest takes a millisecond.
fn Saving.start_sync(edit self) fails io.Error {
  @writer.flush()
  tasks.cancel_when(
    () => @writer.sync(),
    () => { _ = tasks.sleep(0s) },
  ) catch io.Error { reason: :canceled, .. } {}
}

// Standard output. Short pieces are gathered, since each write is a system call.
type Printing { gathered: List<u8> = [] }

const min_print_size = 32 << 10

Printing is Output {
  fn add(edit self, bytes: [u8]) fails io.Error {
    if @gathered.size + bytes.size < min_print_size { return @gathered.extend(bytes) }
    @flush()
    io.write_stdout(bytes)
  }
}

fn Printing.flush(edit self) fails io.Error {
  io.write_stdout(@gathered)
  @gathered.clear()
}

// What's for any other output, such as a named pipe, which only the main core can write to.
type Holding { held: List<u8> = [] }

Holding is Output {
  fn add(edit self, bytes: [u8]) { @held.extend(bytes) }
  fn chunks_per_flush(self) -> Size { 16 }
}

// A string or a comment that's never closed takes in the rest of its model, down to the line that
// says END, and that's printed before the fault shows. So a failed join prints one more line.
const failure_line = "\nJOIN FAILED\n"

fn print_model(settings: Settings, take inputs: List<Opened>) -> Summary {
  joiner.join(settings, inputs, Printing {}, Printing.flush).0 catch failure {
    io.write_stdout(failure_line) catch _ {}  // The first failure is the one to report.
    fail failure
  }
}

// How far a join has come. It runs inside the closure that's handed its output, and that closure
// may never be called, and can't return a result.
type Stage =
  | waiting(List<Opened>)
  | begun
  | joined(Summary)
  | refused(BadModel)
  | lost_input(Unreadable)

fn Stage.begin(edit self) -> List<Opened> {
  :waiting(inputs) = replace(edit self, :begun) else panic("a join begins once")
  inputs
}

fn Stage.outcome(take self) -> Summary fails BadModel | Unreadable {
  match take self {
    :joined(summary) => summary
    :refused(bad) => fail bad
    :lost_input(cause) => fail cause
    :waiting(_) | :begun => panic("an output that didn't fail has had its join")
  }
}

fn save_model(settings: Settings, edit stage: Stage, path: Path, bytes_per_sync: Size) {
  file_changes.save_by_writer(path, writer => {
    saving = Saving { writer: writer.take(), bytes_per_sync }
    var (summary, filled) = joiner.join(settings, stage.begin(), saving, _ => {})
    writer = filled.writer.take()
    stage = :joined(summary)
  })
}

// Writes to an output that has no Writer, such as a named pipe.
fn stream_model(settings: Settings, edit stage: Stage, path: Path) fails io.Error {
  io.save_or_print(path, write => {
    stage = Stage.joined(
      joiner.join(settings, stage.begin(), Holding {}, holding => {
        write(holding.held)
        holding.held.clear()
      }).0
    ) catch failure {
      // Failing in here would drop what's buffered, and this line with it.
      write(failure_line) catch _ {}
      match failure {
        BadModel(bad) => Stage.refused(bad)
        Unreadable(cause) => Stage.lost_input(cause)
        io.Error(error) => fail error
      }
    }
  })
}

// Only a regular file has a Writer. This says whether that's why the path was refused one.
fn is_stream(path: Path, refusal: io.Error) -> Bool fails io.Error {
  match refusal.reason {
    :invalid | :not_file => true
    // That's also how a link to a stream is refused, as under /proc.
    :denied => (io.stat(path) is some(stat) and stat.kind is not :file)
      or io.is_same_file(path, "/dev/stdout")
      or io.is_same_file(path, "/dev/stderr")
    else => false
  }
}

// Joins the inputs into `out`, or prints the model if that's none.
pub fn write_model(
  settings: Settings,
  take inputs: List<Opened>,
  out: Path?,
  bytes_per_sync: Size,
) -> Summary {
  path = out else return print_model(settings, inputs)
  var stage = Stage.waiting(inputs)
  save_model(settings, edit stage, path, bytes_per_sync) catch io.Error(error) {
    if stage is not :waiting(_) or not is_stream(path, error) { fail error }
    stream_model(settings, edit stage, path)
  }

  stage.outcome()
}
