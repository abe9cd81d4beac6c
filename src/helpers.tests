import ./joiner { Settings }
import ./lengths { Unit }
import ./lexer { Chunk }
import ./schema

pub const sample_schema = """
  shared FLOOR(name, height: length)
  WALL(name, floor, outline: length, layers)
  NOTE(text, about)
  """

type Chunks { text: Text, size: Int, at: Size = 0 }

fn Chunks.next(edit self) -> Chunk {
  chunk = @text.bytes[@at..].first_items(@size)
  @at += chunk.size
  copy chunk
}

// Joins the models, and reads them in chunks of this size.
pub fn joined(models: [Text], unit: Unit = :mm, chunk_size: Int = 4096) -> Text {
  settings = Settings { schema: schema.parse(sample_schema), unit, max_shared_bytes: 1 << 20 }
  inputs = models.map(text => Chunks { text, size: chunk_size })
  (_, out) = joiner.join(
    settings,
    inputs,
    Chunks.next,
    List<u8>(),
    (edit out, bytes) => out.extend(bytes),
    5,
    _ => {},
  )
  out.utf8_lossy()
}
