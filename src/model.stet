// One input model, which is read a chunk at a time and can be set aside between its sections.

import ./lexer { Batch, Chunk, Lexer }
import ./parser { Meaning, Parser }
import ./problems { Problem }
import ./schema { Schema }

// The index is the model's position among the inputs.
pub data BadModel { index: Size, line: Int, problem: Problem }

pub type Model {
  pub readonly index: Size,
  scanner: Lexer = Lexer.new(),
  grammar: Parser = Parser.new(),
  batch: Batch = Batch.new(),
  next_token: Size = 0,
  is_last_batch: Bool = false,
}

pub fn Model.new(index: Size) -> Model { Model { index } }

pub fn Model.needs_input(self) -> Bool {
  @next_token == @batch.tokens().size and not @is_last_batch
}

// Whether all of the input has been walked, and was a whole model.
pub fn Model.is_finished(self) -> Bool { @next_token == @batch.tokens().size and @is_last_batch }

// An empty chunk ends the input.
pub fn Model.feed(edit self, chunk: Chunk) {
  require @needs_input()

  @scanner.scan(chunk, edit @batch)
  @next_token = 0
  @is_last_batch = chunk.is_empty()
}

// Visits the tokens that have been fed, and stops early after the end of a section. Each one is
// bytes[start..end].
pub inline fn Model.walk(
  edit self,
  schema: Schema,
  visit: fn(Meaning, [u8], Size, Size) fails Problem,
) fails BadModel {
  bytes = @batch.bytes[..]
  tokens = @batch.tokens()
  var grammar = @grammar, next = @next_token, start = @position()
  {
    while next < tokens.size {
      token = tokens[next]
      meaning = grammar.accept(token.kind, bytes[start..token.end], schema)
      visit(meaning, bytes, start, token.end)
      next += 1
      start = token.end
      if meaning is :section_end { break }
    }

    if @is_last_batch and next == tokens.size {
      if @scanner.unclosed() is some(state) { fail Problem.unclosed(state.description) }
      grammar.finish()
    }
  } catch problem {
    fail BadModel { index: @index, line: @batch.line_at(start), problem }
  }

  @grammar = grammar
  @next_token = next
}

// Where the next token starts, in the bytes that `walk` passes on.
pub fn Model.position(self) -> Size {
  if @next_token == 0 { 0 } else { @batch.tokens()[@next_token - 1].end }
}

// Returns the bytes from this position up to the next token.
pub fn Model.bytes_since(self, position: Size) -> [u8] { @batch.bytes[position..@position()] }
