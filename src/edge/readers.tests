import system { FakeDisk }
import tasks

with Fs, Disk, FileInfo, FileControl = FakeDisk.new()

test "an input that grows or shrinks can't be read" {
  io.save("model", "12345")
  var model = open("model"), buffer = [u8(0); 9]
  io.open_to_write("model").resize(each(3, 7))
  expect model.read_into(edit buffer) fails Unreadable { error: io.Error { reason: :changed, .. } }
}

test "an input is still read whole once another file has taken its name" {
  io.save("model", "12345")
  var model = open("model"), buffer = [u8(0); 9]
  io.save("model", "abcdefg")
  expect model.read_into(edit buffer) == 5 and buffer[..5] == "12345"
  expect model.read_into(edit buffer) == 0
}

test "a model that's exported again during the join isn't mixed with its old self" {
  io.save("model", "floor 1, wall 1")
  var model = open("model"), buffer = [u8(0); 9]
  expect model.read_into(edit buffer) == 9
  _ = tasks.sleep(1s)
  io.open_to_write("model").write_at(0, "floor 2, wall 2")
  expect model.read_into(edit buffer) fails Unreadable { error: io.Error { reason: :changed, .. } }
}

// Writes a file in place and gives it back its time of modification, as `cp -p` may.
fn write_keeping_time(path: Path, text: Str) {
  earlier = file_details.metadata_of(io.open(path))
  io.open_to_write(path).write_at(0, text)
  file_details.set_times(path, earlier.modified, earlier.accessed)
}

test "a model that's written over can't be read, though it has kept its size and its time" {
  io.save("model", "floor 1, wall 1")
  var model = open("model"), buffer = [u8(0); 9]
  expect model.read_into(edit buffer) == 9
  _ = tasks.sleep(1s)
  write_keeping_time("model", "floor 2, wall 2")
  expect model.read_into(edit buffer) fails Unreadable { error: io.Error { reason: :changed, .. } }
}

// What may happen to a model's file after it's opened.
type Event = read_on | write | write_keeping_time | link | unlink | chmod

test "whatever is done to a model's file, only the version that was opened is read" {
  opened = each("00000", "")
  io.save("model", opened)
  if each(false, true) { file_details.make_hard_link("model", "link") }
  events = [each(Event.all), :read_on, each(Event.all), each(Event.all), :read_on]
  var model = open("model"), buffer = [u8(0); 1], seen = List<u8>()
  for index, event in events {
    _ = tasks.sleep(1s)
    version = "{index + 1}".repeat(5)
    match event {
      :read_on => {
        count = model.read_into(edit buffer) catch failure {
          expect failure.error.reason == :changed
            and events[..index].any(done => done is not :read_on)
          return
        }

        seen.extend(buffer[..count])
        expect opened.bytes.starts_with(seen)
      }
      :write => io.open_to_write("model").write_at(0, version)
      :write_keeping_time => write_keeping_time("model", version)
      :link => if not io.exists("link") { file_details.make_hard_link("model", "link") }
      :unlink => io.remove("link")
      :chmod => file_details.chmod("model", 0o600)
    }
  }
}

test "a model that loses its name is read as it was, unless it's then written to" {
  io.save("model", "12345")
  if each(false, true) { file_details.make_hard_link("model", "link") }
  writer = io.open_to_write("model")
  var model = open("model"), buffer = [u8(0); 3]
  _ = tasks.sleep(1s)
  if each(false, true) { io.rename("model", "model.bak") }
  if each(false, true) { io.save("model", "another") } else { io.remove("model") }
  expect model.read_into(edit buffer) == 3 and buffer[..] == "123"
  writer.write_at(0, "abcde")
  expect model.read_into(edit buffer) fails Unreadable { error: io.Error { reason: :changed, .. } }
}
