// Copies a data section a token at a time. It takes any input, cut anywhere, and it's what finds
// and words every problem there.

import ./data_section { DataSection, Tally }
import ./lexer { Batch, Lexer }
import ./model { BadModel, Model }
import ./parser { Parser }
import ./schema { Schema }

pub type Copier {
  scanner: Lexer,
  input: Model,
  pub readonly section: DataSection,
  spare: Batch = Batch.new(),
}

// Takes over a model that has been walked as far as DATA, and copies the tokens that are left.
pub fn Copier.after_shared_section(
  take scanner: Lexer,
  take input: Model,
  take section: DataSection,
  schema: Schema,
  edit out: List<u8>,
) -> Copier fails BadModel {
  var copier = Copier { scanner, input, section }
  copier.section.copy_from(edit copier.input, schema, edit out)
  copier
}

// Starts between two entities. It can't know the model or the line for a problem.
pub fn Copier.for_stretch(section: DataSection) -> Copier {
  Copier {
    scanner: Lexer.new(),
    input: Model.new(0, Parser.in_data()),
    section: section.for_stretch(),
  }
}

// Each byte may take a token of 8, so a small batch saves memory and stays in the cache.
const batch_size = 4096

pub fn Copier.add(edit self, bytes: [u8], schema: Schema, edit out: List<u8>) fails BadModel {
  for part in bytes.chunks(batch_size) { @copy_batch(part, schema, edit out) }
}

// Call this at the end of the input.
pub fn Copier.finish(edit self, schema: Schema, edit out: List<u8>) fails BadModel {
  if not @input.has_last_batch() { @copy_batch([], schema, edit out) }
}

fn Copier.copy_batch(edit self, bytes: [u8], schema: Schema, edit out: List<u8>) fails BadModel {
  @scanner.scan(bytes, edit @spare)
  @input.feed(edit @spare)
  @section.copy_from(edit @input, schema, edit out)
}

pub fn Copier.is_between_entities(self) -> Bool {
  @scanner.is_between_tokens() and @input.awaits_entity()
}

pub fn Copier.can_skip(self, tally: Tally) -> Bool {
  @is_between_entities() and @section.can_skip(tally)
}

// Passes over whole entities that were copied some other way.
pub fn Copier.skip(edit self, tally: Tally, lines: Size) {
  require @can_skip(tally)

  @scanner.skip_lines(lines)
  @section.skip(tally)
}
