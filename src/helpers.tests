import ./joiner { Settings }
import ./lengths { Unit }
import ./schema

pub const sample_schema = """
  shared FLOOR(name, height: length)
  WALL(name, floor, outline: length, layers)
  NOTE(text, about)
  """

// Joins the models, and reads them in chunks of this size.
pub fn joined(models: [Text], unit: Unit = :mm, chunk_size: Int = 4096) -> Text {
  settings = Settings { schema: schema.parse(sample_schema), unit, max_shared_bytes: 1 << 20 }
  var positions = List.filled(models.size, 0), out = List<u8>()
  _ = joiner.join(
    models.size,
    settings,
    index => {
      chunk = models[index].bytes[positions[index]..].first_items(chunk_size)
      positions[index] += chunk.size
      copy chunk
    },
    bytes => out.extend(bytes),
  )

  out.into_text_lossy()
}
