// Lets a core copy most of a chunk before the chunks ahead of it have been read through.
//
// It has to guess where an entity ends, since a string or a comment may look like anything. The
// guess is checked when the chunk's turn comes, so a wrong one only costs time.

import ./copier { Copier }
import ./data_section { DataSection, Tally }
import ./entities { Entities }
import ./lexer
import ./model { BadModel }
import ./rewriter { Rewriter, Rules }
import ./schema { Schema }
import ./tile { Tile }
import ./type_table { TypeTable }

// The whole entities in chunk[start..end], as the joined model has them if the guess was right.
pub data Stretch { start: Size, end: Size, text: List<u8>, tally: Tally, lines: Size }

// All that a core needs to know of a model, which is the same for each of its chunks.
pub type Plan {
  section: DataSection,
  rules: Rules,
  pub readonly schema: read Schema,
  types: read TypeTable,
}

pub fn Plan.new(section: DataSection, schema: Schema, types: TypeTable) -> Plan {
  Plan {
    section: section.for_stretch(),
    rules: Rules.new(section.scale, section.renumbering),
    schema,
    types,
  }
}

// Returns none if the chunk has no whole entities, or seems to have a problem in its first.
pub fn copy_ahead(chunk: [u8], plan: Plan) -> Stretch? {
  start = try first_likely_end(chunk)
  last_end = try last_likely_end(chunk)
  var section = plan.section, text = List<u8>()
  text.reserve(chunk.size + chunk.size / 4)
  var end = start + copy_tiles(chunk[start..last_end], plan, edit section, edit text)
  if end < last_end {
    var copier = Copier.for_stretch(section)
    copier.add(chunk[end..last_end], plan.schema, edit text) catch BadModel(_) { return none }
    if not copier.is_between_entities() { return none }
    if copier.section.tally() is some(tally) { section.skip(tally) }
    end = last_end
  }

  tally = try section.tally()
  Stretch { start, end, text, tally, lines: lexer.count_lines(chunk[start..end]) }
}

// Copies entities the fast way until it declines some, and returns how many bytes that took.
fn copy_tiles(bytes: [u8], plan: Plan, edit section: DataSection, edit out: List<u8>) -> Size {
  var tile = Tile.new(), entities = Entities.new(), rewriter = Rewriter.new(), copied = 0
  while tile.load(bytes[copied..]) and entities.check(tile, plan.schema, plan.types) {
    if entities.first <= section.renumbering.last_defined { break }

    size = out.size
    highest = rewriter.rewrite(tile, entities.lengths, plan.rules, edit out) catch _ {
      out.truncate(size)
      break
    }

    section.skip(Tally {
      count: entities.count,
      first: entities.first,
      last: entities.last,
      highest,
    })

    copied += tile.size
  }

  copied
}

// Copies the model's next chunk. It uses the stretch if an entity did end where that starts.
pub fn copy_in_turn<E>(
  edit copier: Copier,
  chunk: [u8],
  ahead: Stretch?,
  schema: Schema,
  write: fn([u8]) fails E,
) fails BadModel | E {
  var out = List<u8>(), copied = 0
  if ahead is some(stretch) {
    copier.add(chunk[..stretch.start], schema, edit out)
    copied = stretch.start
    if copier.can_skip(stretch.tally) {
      copier.skip(stretch.tally, stretch.lines)
      write(out)
      write(stretch.text)
      out.clear()
      copied = stretch.end
    }
  }

  copier.add(chunk[copied..], schema, edit out)
  write(out)
}

fn first_likely_end(chunk: [u8]) -> Size? {
  var end = 0
  loop {
    end += try chunk[end..].find(';') + 1
    if is_likely_end(chunk, end) { return end }
  }
}

fn last_likely_end(chunk: [u8]) -> Size? {
  var semicolon = Int(chunk.size)
  loop {
    semicolon = try chunk[..semicolon].find_last(';')
    if is_likely_end(chunk, semicolon + 1) { return semicolon + 1 }
  }
}

const digits = ascii_set("0123456789")

// Whether the semicolon before `end` is followed by the start of a definition, or by a comment.
fn is_likely_end(chunk: [u8], end: Size) -> Bool {
  rest = chunk[end..].trim_start()
  if rest.starts_with("/*") { return chunk[..end - 1].trim_end().ends_with(")") }

  rest.starts_with("#") and rest[rest.skip(1, digits)..].trim_start().starts_with("=")
}
