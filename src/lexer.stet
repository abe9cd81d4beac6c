// Splits a model into tokens, a portion at a time, with one table lookup for each byte.
//
// Every byte belongs to a token, even a blank, so the tokens can be put together into the input.

part proofs/lexer

// The format's limit on a name or a number. Strings and comments may be of any length.
pub const max_word_size = 255

// How many bytes to scan at once. Each takes a slot of 8, so a small portion stays in the cache.
pub const portion_size = 4096

// What the bytes of the current token amount to so far. A token's kind is its last state.
pub table State | description: Str             | is_word: Bool = false {
  blank         | "a blank"
  slash         | "a / with no * after it"     | true
  in_comment    | "a comment"
  comment_star  | "a comment"
  comment       | "a comment"
  in_string     | "a string"
  string        | "a string"
  word          | "a name"                     | true
  hash          | "a # with no digit after it" | true
  reference     | "an entity number"           | true
  minus         | "a - with no digit after it" | true
  integer       | "a number"                   | true
  point         | "a . with no digit after it" | true
  decimal       | "a number"                   | true
  unset         | "$"
  open          | "("
  close         | ")"
  comma         | "a comma"
  equals        | "an equals sign"
  semicolon     | "a semicolon"
  stray         | "a character that isn't allowed outside a string or a comment"
}

// Returns the next state if the byte belongs to the current token.
table continued(state: State, byte: u8) -> State? {
  :in_string                   | '\''                        => :string
  :in_string                   | _                           => :in_string
  :string                      | '\''                        => :in_string
  :slash                       | '*'                         => :in_comment
  :comment_star                | '/'                         => :comment
  :in_comment or :comment_star | '*'                         => :comment_star
  :in_comment or :comment_star | _                           => :in_comment
  :blank                       | ' ' or '\t' or '\r' or '\n' => :blank
  :word                        | 'A'..='Z' or 'a'..='z' or '0'..='9' or '_' => :word
  :hash or :reference          | '0'..='9'                   => :reference
  :minus or :integer           | '0'..='9'                   => :integer
  :integer                     | '.'                         => :point
  :point or :decimal           | '0'..='9'                   => :decimal
  _                            | _                           => none
}

// Returns the state after the first byte of a token.
table begun(byte: u8) -> State {
  ' ' or '\t' or '\r' or '\n' => :blank
  'A'..='Z' or 'a'..='z'      => :word
  '0'..='9'                   => :integer
  '\''                        => :in_string
  '/'                         => :slash
  '#'                         => :hash
  '-'                         => :minus
  '$'                         => :unset
  '('                         => :open
  ')'                         => :close
  ','                         => :comma
  '='                         => :equals
  ';'                         => :semicolon
  else                        => :stray
}

data Step { next: State, begins_token: Bool }

fn step(state: State, byte: u8) -> Step {
  // Nothing in a string or a comment starts a token of its own, so nothing there is a reference.
  claim if state is :in_string | :in_comment | :comment_star { not result.begins_token }

  // Only a quote ends a string, and only */ ends a comment.
  claim if state is :in_string {
    result.next == if byte == '\'' { :string } else { :in_string }
  }

  claim if state is :in_comment | :comment_star {
    result.next is :in_comment | :comment_star | :comment
      and (result.next is :comment) == (state is :comment_star and byte == '/')
  }

  // A reference is a # and all of the digits that follow it.
  claim (result.next is :reference) == (state is :hash | :reference and '0' <= byte <= '9')

  next = continued(state, byte) else return Step { next: begun(byte), begins_token: true }
  Step { next, begins_token: false }
}

// The kind of token that the text's last byte is in, by the rules above.
pub spec fn state_after(start: State, text: [u8]) -> State {
  last = text.last() else return start
  step(state_after(start, text[..text.size - 1]), last).next
}

// Whether the text ends outside any string or comment, and not with a slash that may begin one.
pub spec fn ends_outside(text: [u8]) -> Bool { context_of(state_after(:blank, text)) is :blank }

pub spec fn State.is_gap(self) -> Bool {
  self is :blank | :slash | :in_comment | :comment_star | :comment
}

// Whether there are only blanks and comments since the text's last semicolon, or since its start.
pub spec fn ends_after_semicolon(text: [u8]) -> Bool {
  state = state_after(:blank, text)
  text.is_empty()
    or state is :semicolon
    or (state.is_gap() and ends_after_semicolon(text[..text.size - 1]))
}

pub spec fn starts_entity(text: [u8], at: Int) -> Bool {
  0 <= at < text.size
    and ends_after_semicolon(text[..at])
    and not state_after(:blank, text[..at + 1]).is_gap()
}

// The byte picks the row, so that all that one lookup waits for from the last is the column.
const row_size = 32
const steps: [[Step; row_size]; 256] = all_steps()
const has_every_step: Bool = agrees_with_rules(steps)

fn all_steps() -> [[Step; row_size]; 256] {
  var rows = [[Step { next: :stray, begins_token: true }; row_size]; 256]
  for byte in 0..256 {
    for state in State.all { rows[byte][Int(state)] = step(state, u8(byte)) }
  }

  rows
}

fn agrees_with_rules(rows: [[Step; row_size]; 256]) -> Bool {
  every byte in 0..256 {
    State.all.all(state => rows[byte][Int(state)] == step(state, u8(byte)))
  }
}

// A token starts where the one before it ends.
pub data Token { kind: State, end: u32 }

// The tokens of one portion. A word is never split between batches. A string or a comment may be,
// and then every piece but the last has the kind in_string or in_comment.
pub type Batch {
  pub readonly bytes: List<u8> = [],
  pub readonly is_last: Bool = false,
  pub readonly unclosed: State? = none,  // the string or comment that it stops inside
  pub readonly opened_on: Int = 1,  // the line where that opens, which may be in an earlier batch
  slots: List<Token> = [],  // It never shrinks, so that it needn't be filled for each portion.
  count: Size = 0,
  lines_before: Size = 0,
}

pub fn Batch.new() -> Batch { Batch {} }

pub fn Batch.tokens(self) -> [Token] { @slots[..@count] }

// Returns the line of the input that this position in the batch is on.
pub fn Batch.line_at(self, position: Size) -> Int {
  @lines_before + count_lines(@bytes[..position]) + 1
}

pub type Lexer {
  state: State = :blank,
  held: List<u8> = [],  // the start of a word that the next portion may continue
  lines: Size = 0,
  token_line: Int = 1,  // where the latest token begins
  has_ended: Bool = false,
  pub readonly seen: ProofOnly<List<u8>> = proof_only([]),  // all of the input so far
}
  claim not @state.is_word, @held.is_empty() or @state is :blank

  // Wherever the portions end, it knows whether the input so far is inside a string or a comment.
  claim @has_ended
    or context_of(state_after(@state, @held)) == context_of(state_after(:blank, @seen))

pub fn Lexer.new() -> Lexer {
  claim result.seen.is_empty()

  Lexer {}
}

pub fn Lexer.is_between_tokens(self) -> Bool {
  claim if result { ends_outside(@seen) }

  @state is :blank and @held.is_empty() and not @has_ended
}

// Passes over whole tokens that were read some other way, and counts their lines.
pub fn Lexer.skip(edit self, skipped: ProofOnly<List<u8>>, lines: Size) {
  proved require @is_between_tokens(), ends_outside(skipped)
  claim @seen == old @seen + skipped

  proof both_end_outside(@seen, skipped)
  @seen = proof_only(@seen + skipped)
  @lines += lines
}

// Replaces the batch with the tokens of the next portion. An empty portion ends the input.
pub fn Lexer.scan(edit self, portion: [u8], edit batch: Batch) {
  claim @seen == old @seen + portion

  // The last batch has a token, if only an empty one, so whoever walks tokens gets to see the end.
  claim batch.is_last == portion.is_empty()
  claim if batch.is_last { batch.count > 0 }

  batch.bytes.clear()
  batch.bytes.extend(@held)
  batch.bytes.extend(portion)
  batch.slots.grow_to(batch.bytes.size + 1, Token { kind: :blank, end: 0 })
  batch.lines_before = @lines

  (count, last) = find_tokens(@state, batch.bytes, edit batch.slots)
  proof read_on(@state, @held, portion)
  proof if not @has_ended {
    same_context(state_after(@state, @held), state_after(:blank, @seen), portion)
  }

  @seen = proof_only(@seen + portion)
  last_start = if count == 0 { 0 } else { Int(batch.slots[count - 1].end) }
  batch.count = count
  batch.is_last = portion.is_empty()
  batch.unclosed = if last is :in_string | :in_comment | :comment_star { last } else { none }
  if batch.is_last { @has_ended = true }
  @held.clear()
  @state = if last is :in_string | :string | :in_comment | :comment_star { last } else { :blank }

  // A word that's already too long is passed on, for the parser to refuse.
  if last.is_word and not batch.is_last and batch.bytes.size - last_start <= max_word_size {
    @held.extend(batch.bytes[last_start..])
    batch.bytes.truncate(last_start)
  } else {
    kind = match last {
      :string if not batch.is_last => State.in_string  // The next byte may double its quote.
      :comment_star => State.in_comment
      else => last
    }

    batch.slots[count] = Token { kind, end: u32(batch.bytes.size) }
    batch.count += 1
  }

  @lines += count_lines(batch.bytes[..last_start])
  if count > 0 { @token_line = @lines + 1 }  // Otherwise it's all one token that began earlier.
  batch.opened_on = @token_line
  @lines += count_lines(batch.bytes[last_start..])
}

// Stores every token but the last, and returns how many there are and the state of the last.
// It writes a slot for each byte and only keeps some, which takes no branch.
fn find_tokens(start: State, bytes: [u8], edit slots: [Token]) -> (Size, State) {
  require bytes.size <= slots.size, bytes.size <= u32.max_value()

  claim result.1 == state_after(start, bytes), result.0 <= bytes.size
  claim if not start.is_word { holds_word(result.1, bytes, slots[..result.0]) }

  var state = start, count: Size = 0
  for at, byte in bytes {
    invariant if not start.is_word { holds_word(state, bytes[..at], slots[..count]) }

    proof table_has_step(state, byte)
    slots[count] = Token { kind: state, end: u32(at) }
    taken = steps[byte][Int(state)]
    count += Int(taken.begins_token)
    state = taken.next
  }

  (count, state)
}

pub simd fn count_lines(bytes: [u8]) -> Size { bytes.count(byte => byte == '\n') }
