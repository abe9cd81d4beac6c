import system { FakeDisk }
import ../helpers { sample_schema }
import ../schema

test "a file that can't be saved at first isn't taken for a stream"
    with Fs, Disk, FileInfo, FileControl = FakeDisk.new() {
  io.save("late", "MODEL cm;\n#4=FLOOR('L1',300);\nDATA;\n#5=NOTE('#4',(#4,#5));\nEND;\n?")
  io.save("out", "old")
  settings = Settings {
    schema: schema.parse(sample_schema),
    unit: :mm,
    moves: [none],
    decimals: none,
    max_shared_bytes: 99,
  }

  Disk.draft.answer_next(:failed(each(:denied, :full, :busy, :too_many, :other)))
  expect write_model(settings, [readers.open("late")], "out", 1 << 20) fails io.Error { .. }
  expect io.read("out") == "old".bytes
}
