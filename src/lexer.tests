// Returns the tokens of the text, with the pieces of each string, comment or blank put together.
fn tokens_of(text: [u8], portion_size: Int = 4096) -> List<(State, List<u8>)> {
  var lexer = Lexer.new(), batch = Batch.new(), found = List<(State, List<u8>)>()
  var portions = text.chunks(portion_size).map(portion => copy portion)
  portions.push([])
  for portion in portions {
    lexer.scan(portion, edit batch)
    var start = 0
    for token in batch.tokens() {
      var piece = copy batch.bytes[start..token.end]
      start = token.end
      if found.last() is some((kind, before)) and is_piece(kind, token.kind) {
        piece = before + piece
        found.pop()
      }

      if not piece.is_empty() { found.push((token.kind, piece)) }
    }
  }

  found
}

fn is_piece(kind: State, next: State) -> Bool {
  kind is :in_string | :in_comment or (kind is :blank and next is :blank)
}

fn shown(text: Str) -> Text {
  tokens_of(text).map(((kind, bytes)) => "{kind.name}<{bytes.utf8_lossy()}>").join(" ")
}

test shown {
  "#1=A(-2.50,$);" => "reference<#1> equals<=> word<A> open<(> decimal<-2.50> comma<,> unset<$> close<)> semicolon<;>"
  "'see #1' #2"    => "string<'see #1'> blank< > reference<#2>"
  "'it''s #1'#2"   => "string<'it''s #1'> reference<#2>"
  "'/*'#1'*/'"     => "string<'/*'> reference<#1> string<'*/'>"
  "/* it's #1 */7" => "comment</* it's #1 */> integer<7>"
  "/*/ #1 **/#2"   => "comment</*/ #1 **/> reference<#2>"
  "# - 1. / ?"     => "hash<#> blank< > minus<-> blank< > point<1.> blank< > slash</> blank< > stray<?>"
  "'open #1"       => "in_string<'open #1>"
}

test "the lookup table has every step" {
  for byte in 0..256 {
    for state in State.all { expect steps[byte][Int(state)] == step(state, u8(byte)) }
  }
}

test "portions don't change the tokens, and no byte is lost" (picks: List<u8>, extra: u8) {
  alphabet = "''/**/#12.-A \n;".bytes
  text = picks.map(pick => alphabet[Int(pick) % alphabet.size])
  whole = tokens_of(text)
  portioned = tokens_of(text, 1 + Int(extra) % 5)
  expect whole.flat_map(((_, bytes)) => bytes) == text
  expect portioned.flat_map(((_, bytes)) => bytes) == text

  // A word that's too long may be cut, but it's still too long, and the model is refused there.
  too_long = find_long_word(whole)
  expect find_long_word(portioned) == too_long
  expect if too_long is some(at) { portioned[..at] == whole[..at] } else { portioned == whole }
}

fn find_long_word(tokens: [(State, List<u8>)]) -> Int? {
  tokens.find_where(((kind, bytes)) => kind.is_word and bytes.size > max_word_size)
}

test "an endless word isn't held" {
  var lexer = Lexer.new(), batch = Batch.new()
  for _ in 0..10 {
    lexer.scan(List.filled(100, '7'), edit batch)
    expect lexer.held.size <= max_word_size
  }
}

test "lines are counted across portions" {
  var lexer = Lexer.new(), batch = Batch.new()
  lexer.scan(copy "a\n'b\nc".bytes, edit batch)
  expect batch.unclosed == :in_string
  lexer.scan(copy "'\n;".bytes, edit batch)
  expect batch.unclosed is none
  expect batch.line_at(0) == 3 and batch.line_at(2) == 4
}
