// One input model, which is read a batch at a time and can be set aside between its sections.

import ./lexer { Batch }
import ./parser { Meaning, Parser }
import ./problems { Problem }
import ./schema { Schema }

// The index is the model's position among the inputs.
pub data BadModel { index: Size, line: Int, problem: Problem }

pub type Model {
  pub readonly index: Size,
  grammar: Parser,
  batch: Batch = Batch.new(),
  next_token: Size = 0,
}

pub fn Model.new(index: Size, grammar: Parser) -> Model { Model { index, grammar } }

pub fn Model.awaits_entity(self) -> Bool { @grammar.awaits_entity() }

// Whether any token that has been fed is still to be walked.
pub fn Model.has_tokens(self) -> Bool { @next_token < @batch.tokens().size }

pub fn Model.has_last_batch(self) -> Bool { @batch.is_last }

// Takes the lexer's next batch, and leaves the old one in its place, to be filled again.
pub fn Model.feed(edit self, edit batch: Batch) {
  require not @has_tokens(), not @has_last_batch()

  swap(edit @batch, edit batch)
  @next_token = 0
}

// Visits the tokens that have been fed, and stops early after the end of a section. Each one is
// bytes[start..end], and comes with the parser that has just accepted it.
pub inline fn Model.walk(
  edit self,
  schema: Schema,
  visit: fn(Meaning, [u8], Size, Size, Parser) fails Problem,
) fails BadModel {
  bytes = @batch.bytes[..]
  tokens = @batch.tokens()
  var grammar = @grammar, next = @next_token, start = @position()
  {
    while next < tokens.size {
      token = tokens[next]
      meaning = grammar.accept(token.kind, bytes[start..token.end], schema)
      visit(meaning, bytes, start, token.end, grammar)
      next += 1
      start = token.end
      if meaning is :section_end { break }
    }

    if @batch.is_last and next == tokens.size {
      if @batch.unclosed is some(state) { fail Problem.unclosed(state.description) }
      grammar.finish()
    }
  } catch problem {
    line = if problem is :unclosed(_) { @batch.opened_on } else { @batch.line_at(start) }
    fail BadModel { index: @index, line, problem }
  }

  @grammar = grammar
  @next_token = next
}

// Where the next token starts, in the bytes that `walk` passes on.
pub fn Model.position(self) -> Size {
  if @next_token == 0 { 0 } else { @batch.tokens()[@next_token - 1].end }
}

// Returns the bytes from this position up to the next token.
pub fn Model.bytes_since(self, position: Size) -> [u8] { @batch.bytes[position..@position()] }
