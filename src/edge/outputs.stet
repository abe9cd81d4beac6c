// Writes the joined model to one of three kinds of output: a file, which is saved all or nothing,
// standard output, or another stream, such as a named pipe.

import file_changes { Writer }
import io
import tasks
import ../joiner { Output, Settings, Summary, Unreadable }
import ../model { BadModel }
import ./readers { Opened }

// A file that's being saved. The disk takes about as long as the join does, so it's set to work
// every so often, and the save's own sync has little left to wait for.
type Saving { writer: Writer, bytes_per_sync: Size }

// A Writer writes once it has this much. The system is quicker if that's at a round offset.
const write_size = 256 << 10

Saving is Output {
  fn add(edit self, bytes: [u8]) fails io.Error {
    var rest = bytes
    while not rest.is_empty() {
      part = rest.first_items(min(@bytes_until(write_size), @bytes_until(@bytes_per_sync)))
      @writer.add(part)
      rest = rest[part.size..]
      if @writer.position() % @bytes_per_sync == 0 { @start_sync() }
    }
  }
}

fn Saving.bytes_until(self, multiple: Size) -> Size { multiple - @writer.position() % multiple }

// Only the wait is canceled. The sync carries on, and if it then fails, so does the save. A time
// limit would do too, but the shortest takes a millisecond.
fn Saving.start_sync(edit self) fails io.Error {
  @writer.flush()
  tasks.cancel_when(
    () => @writer.sync(),
    () => { _ = tasks.sleep(0s) },
  ) catch io.Error { reason: :canceled, .. } {}
}

// Standard output. Short pieces are gathered, since each write is a system call.
type Printing { gathered: List<u8> = [] }

const min_print_size = 32 << 10

Printing is Output {
  fn add(edit self, bytes: [u8]) fails io.Error {
    if @gathered.size + bytes.size < min_print_size { return @gathered.extend(bytes) }
    @flush()
    io.write_stdout(bytes)
  }
}

fn Printing.flush(edit self) fails io.Error {
  io.write_stdout(@gathered)
  @gathered.clear()
}

// What's for any other output, such as a named pipe, which only the main core can write to.
type Holding { held: List<u8> = [] }

Holding is Output {
  fn add(edit self, bytes: [u8]) { @held.extend(bytes) }
  fn chunks_per_flush(self) -> Size { 16 }
}

// A string or a comment that's never closed takes in the rest of its model, down to the line that
// says END, and that's printed before the fault shows. So a failed join prints one more line.
const failure_line = "\nJOIN FAILED\n"

fn print_model(settings: Settings, take inputs: List<Opened>) -> Summary {
  joiner.join(settings, inputs, Printing {}, Printing.flush).0 catch failure {
    io.write_stdout(failure_line) catch _ {}  // The first failure is the one to report.
    fail failure
  }
}

// Writes to an output that has no Writer, such as a named pipe.
fn stream_model(settings: Settings, take inputs: List<Opened>, path: Path) -> Summary {
  var summary: Summary? = none, refusal: BadModel? = none, lost_input: Unreadable? = none
  io.save_or_print(path, write => {
    summary = joiner.join(settings, inputs.take(), Holding {}, holding => {
      write(holding.held)
      holding.held.clear()
    }).0 catch failure {
      // Failing in here would drop what's buffered, and this line with it.
      write(failure_line) catch _ {}
      match failure {
        BadModel(bad) => refusal = bad
        Unreadable(cause) => lost_input = cause
        io.Error(error) => fail error
      }

      return
    }
  })

  if refusal is some(bad) { fail bad }
  if lost_input is some(cause) { fail cause }
  summary else panic("a join that didn't fail has a summary")
}

// Only a regular file has a Writer. This says whether that's why the path was refused one.
fn is_stream(path: Path, refusal: io.Error) -> Bool fails io.Error {
  match refusal.reason {
    :invalid | :not_file => true
    // That's also how a link to a stream is refused, as under /proc.
    :denied => (io.stat(path) is some(stat) and stat.kind is not :file)
      or io.is_same_file(path, "/dev/stdout")
      or io.is_same_file(path, "/dev/stderr")
    else => false
  }
}

// Joins the inputs into `out`, or prints the model if that's none.
pub fn write_model(
  settings: Settings,
  take inputs: List<Opened>,
  out: Path?,
  bytes_per_sync: Size,
) -> Summary {
  path = out else return print_model(settings, inputs)
  var summary: Summary? = none
  file_changes.save_by_writer(path, writer => {
    var saving = Saving { writer: writer.take(), bytes_per_sync }
    (summary, saving) = joiner.join(settings, inputs.take(), saving, _ => {})
    writer = saving.writer.take()
  }) catch io.Error(error) {
    if inputs.is_empty() or not is_stream(path, error) { fail error }  // A join takes the inputs.
  }

  summary else stream_model(settings, inputs, path)
}
