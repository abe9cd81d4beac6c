// Copies a data section a token at a time. It takes any input, cut anywhere, and it's what finds
// and words every problem there.

import ./data_section { DataSection, Tally }
import ./lexer { Batch, Lexer, portion_size }
import ./model { BadModel, Model }
import ./parser { Parser }
import ./schema { Schema }

pub type Copier {
  scanner: Lexer,
  input: Model,
  pub readonly section: DataSection,
  spare: Batch = Batch.new(),
  out: List<u8> = [],
}
  claim every method { @section.is_like(old @section) }

// All of its input so far.
pub spec fn Copier.seen(self) -> [u8] { @scanner.seen }

// Takes over a model that has been walked as far as DATA, and copies the tokens that are left.
pub fn Copier.after_shared_section<E>(
  take scanner: Lexer,
  take input: Model,
  take section: DataSection,
  schema: Schema,
  write: fn([u8]) fails E,
) -> Copier fails BadModel | E {
  claim if succeeds { result.section.is_like(old section) }

  var copier = Copier { scanner, input, section }
  copier.copy_tokens(schema, write)
  copier
}

// Starts between two entities. It can't know the model or the line for a problem.
pub fn Copier.for_stretch(section: DataSection) -> Copier {
  claim result.seen().is_empty()

  Copier {
    scanner: Lexer.new(),
    input: Model.new(0, Parser.in_data(section.transform.has_move())),
    section: section.for_stretch(),
  }
}

pub fn Copier.add<E>(edit self, bytes: [u8], schema: Schema, write: fn([u8]) fails E)
    fails BadModel | E {
  claim if succeeds { @seen() == (old self).seen() + bytes }

  var rest = bytes
  while not rest.is_empty() {
    invariant @seen() + rest == (old self).seen() + bytes

    portion = rest.first_items(portion_size)
    @scan(portion)
    @copy_tokens(schema, write)
    rest = rest[portion.size..]
  }
}

// Call this at the end of the input.
pub fn Copier.finish<E>(edit self, schema: Schema, write: fn([u8]) fails E) fails BadModel | E {
  @scan([])
  @copy_tokens(schema, write)
}

fn Copier.scan(edit self, bytes: [u8]) {
  @scanner.scan(bytes, edit @spare)
  @input.feed(edit @spare)
}

fn Copier.copy_tokens<E>(edit self, schema: Schema, write: fn([u8]) fails E) fails BadModel | E {
  @out.clear()
  @section.copy_from(edit @input, schema, edit @out)
  write(@out)
}

pub fn Copier.is_between_entities(self) -> Bool {
  claim if result { @is_at_entity_end() }

  @scanner.is_between_tokens() and @input.awaits_entity()
}

pub fn Copier.can_skip(self, tally: Tally) -> Bool {
  @is_between_entities() and @section.can_skip(tally)
}

// Passes over whole entities that were copied some other way.
pub fn Copier.skip(edit self, entities: ProofOnly<List<u8>>, tally: Tally, lines: Size) {
  require @can_skip(tally)
  proved require lexer.ends_outside(entities)

  claim @seen() == (old self).seen() + entities

  @scanner.skip(entities, lines)
  @section.skip(tally)
}

// Whether its parser is after DATA or a whole entity, and its input outside any string or comment.
pub spec fn Copier.is_at_entity_end(self) -> Bool {
  @input.awaits_entity() and lexer.ends_outside(@seen())
}
