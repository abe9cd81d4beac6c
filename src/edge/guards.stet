// Keeps a join from harming its models or its schema, however they and its outputs are named.

import io
import ../options { Options }
import ../reports { Failure }
import ./leftovers

// Whether a stream goes to a file. A terminal or a socket can be an input too, and come to no harm.
fn is_redirected(stream: Path) -> Bool {
  // Printing still has to work on a system that won't say where it goes.
  (io.stat(stream) catch _ { none }) is some(stat) and stat.kind is :file
}

// The file that the model goes to.
fn output_file(options: Options) -> Path? {
  if options.out is some(out) { return out.path() }
  if is_redirected("/dev/stdout") { "/dev/stdout" } else { none }
}

// An input that can't be looked up is reported when it's opened.
pub fn messages_go_to_input(options: Options) -> Bool {
  is_redirected("/dev/stderr")
    and options.inputs()
      .any(input => io.is_same_file(input.path(), "/dev/stderr") catch _ { false })
}

pub fn refuse_to_harm_input(options: Options) fails Failure | io.Error {
  out = output_file(options) else return
  for input in options.inputs() {
    if io.is_same_file(input.path(), out) {
      fail Failure { fault: :cannot_start, message: "the output would replace {input.text()}" }
    }

    if options.out is not none and leftovers.is_leftover(input.path(), out) {
      fail Failure {
        fault: :cannot_start,
        message: "saving the output would remove {input.text()}",
      }
    }
  }
}
