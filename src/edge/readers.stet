// Reads a model from its file or its stream, and notices if the file changes on the way.

import file_details
import io
import unix { Metadata }
import ../joiner { Input, Unreadable }

// A regular file is read straight into the caller's buffer, for as long as it stays as it was.
pub type Opened = file(io.File, Path, at_first: Metadata, at: Size) | stream(io.Reader)

pub fn open(path: Path) -> Opened fails io.Error {
  file = io.open(path)
  stat = file_details.metadata_of(file)
  if stat.kind is :file and stat.size > 0 {
    :file(file, path, stat, 0)
  } else {
    :stream(file.into_reader())
  }
}

pub Opened is Input {
  fn read_into(edit self, edit buffer: [u8]) -> Size fails Unreadable {
    @read_some(edit buffer) catch error { fail Unreadable { error } }
  }

  fn is_small(self) -> Bool {
    self is :file(_, _, at_first, _) and at_first.size <= 64 << 10
  }
}

fn Opened.read_some(edit self, edit buffer: [u8]) -> Size fails io.Error {
  match edit self {
    :file(file, path, at_first, at) => {
      count = min(buffer.size, at_first.size - at)
      is_short = file.read_at(at, edit buffer[..count]) < count

      // This comes after the read, so that no byte of a later version is ever passed on.
      if is_short or has_changed(file, path, at_first) { fail file.error(:changed) }
      at += count
      count
    }
    :stream(reader) => {
      count = min(buffer.size, reader.fill(1))
      buffer[..count].copy_from(reader.buffered()[..count])
      reader.skip(count)
      count
    }
  }
}

// A writer can put back the time of modification, but not the time of the last change. That also
// moves when a rename replaces the file, so it only counts while the file still has its name.
fn has_changed(file: io.File, path: Path, at_first: Metadata) -> Bool fails io.Error {
  now = file_details.metadata_of(file)
  now.size != at_first.size
    or now.modified != at_first.modified
    or (now.changed != at_first.changed and has_name(now, path))
}

// A path such as /dev/stdin still leads to a file that has no links left.
fn has_name(file: Metadata, path: Path) -> Bool fails io.Error {
  file.links > 0
    and file_details.metadata(path, follow: true) is some(named)
    and named.is_same_file(file)
}
