// Lets a core copy most of a chunk before the chunks ahead of it have been read through.
//
// It has to guess where an entity ends, since a string or a comment may look like anything. The
// guess is checked when the chunk's turn comes, so a wrong one only costs time.

import ./copier { Copier }
import ./data_section { DataSection, Tally }
import ./lexer
import ./model { BadModel }
import ./schema { Schema }

// The whole entities in chunk[start..end], as the joined model has them if the guess was right.
pub data Stretch { start: Size, end: Size, text: List<u8>, tally: Tally, lines: Size }

// Returns none if the chunk has no whole entities, or seems to have a problem among them.
pub fn copy_ahead(chunk: [u8], section: DataSection, schema: Schema) -> Stretch? {
  start = try first_likely_end(chunk)
  end = try last_likely_end(chunk)
  var copier = Copier.for_stretch(section), text = List<u8>()
  copier.add(chunk[start..end], schema, edit text) catch BadModel(_) { return none }
  if not copier.is_between_entities() { return none }

  tally = try copier.section.tally()
  Stretch { start, end, text, tally, lines: lexer.count_lines(chunk[start..end]) }
}

// Copies the model's next chunk. It uses the stretch if an entity did end where that starts.
pub fn copy_in_turn<E>(
  edit copier: Copier,
  chunk: [u8],
  ahead: Stretch?,
  schema: Schema,
  write: fn([u8]) fails E,
) fails BadModel | E {
  var out = List<u8>(), copied = 0
  if ahead is some(stretch) {
    copier.add(chunk[..stretch.start], schema, edit out)
    copied = stretch.start
    if copier.can_skip(stretch.tally) {
      copier.skip(stretch.tally, stretch.lines)
      write(out)
      write(stretch.text)
      out.clear()
      copied = stretch.end
    }
  }

  copier.add(chunk[copied..], schema, edit out)
  write(out)
}

fn first_likely_end(chunk: [u8]) -> Size? {
  var end = 0
  loop {
    end += try chunk[end..].find(';') + 1
    if is_likely_end(chunk, end) { return end }
  }
}

fn last_likely_end(chunk: [u8]) -> Size? {
  var semicolon = Int(chunk.size)
  loop {
    semicolon = try chunk[..semicolon].find_last(';')
    if is_likely_end(chunk, semicolon + 1) { return semicolon + 1 }
  }
}

const digits = ascii_set("0123456789")

// Whether the semicolon before `end` is followed by the start of a definition, or by a comment.
fn is_likely_end(chunk: [u8], end: Size) -> Bool {
  rest = chunk[end..].trim_start()
  if rest.starts_with("/*") { return chunk[..end - 1].trim_end().ends_with(")") }

  rest.starts_with("#") and rest[rest.skip(1, digits)..].trim_start().starts_with("=")
}
