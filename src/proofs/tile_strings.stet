// Shows that the masks find the strings and the comments that the lexer does.

part of tile

// Where a place between two bytes is. Nothing after a stray slash is looked at.
spec type Zone = code | string | slash | comment | comment_star | past_stray_slash

spec fn zone_at(text: [u8], at: Int) -> Zone {
  if not (0 < at <= text.size) { return :code }

  byte = text[at - 1]
  match zone_at(text, at - 1) {
    :code => if byte == '\'' { :string } else if byte == '/' { :slash } else { :code }
    :string => if byte == '\'' { :code } else { :string }
    :slash => if byte == '*' { :comment } else { :past_stray_slash }
    :comment => if byte == '*' { :comment_star } else { :comment }
    :comment_star => if byte == '/' {
      :code
    } else if byte == '*' {
      :comment_star
    } else {
      :comment
    }
    :past_stray_slash => :past_stray_slash
  }
}

spec fn zone_of(state: State) -> Zone {
  match state {
    :in_string => :string
    :slash => :slash
    :in_comment => :comment
    :comment_star => :comment_star
    else => :code
  }
}

spec fn is_open(text: [u8], at: Int) -> Bool { zone_at(text, at) is :code | :string }

// Whether the byte is part of a comment, or of what a stray slash hides.
spec fn is_hidden(text: [u8], at: Int) -> Bool { not (is_open(text, at) and is_open(text, at + 1)) }

spec fn is_quoted(text: [u8], at: Int) -> Bool {
  zone_at(text, at) is :string or zone_at(text, at + 1) is :string
}

spec fn byte_at(text: [u8], at: Int) -> u8 { text.get(at) else 0 }

spec fn is_blank(byte: u8) -> Bool { byte is ' ' | '\t' | '\r' | '\n' }

spec fn is_gap(text: [u8], at: Int) -> Bool {
  is_hidden(text, at) or (is_blank(byte_at(text, at)) and not is_quoted(text, at))
}

// The masks of a block, once the comments that come before `searched` have been blanked out.
spec fn are_blanked(
  text: [u8],
  block: Int,
  searched: Int,
  gaps: u64,
  slashes: u64,
  quotes: u64,
) -> Bool {
  every k in 0..block_size {
    at = block * block_size + k
    is_blanked = at < searched and is_hidden(text, at)
    has_bit(gaps, k) == (is_blanked or is_blank(byte_at(text, at)))
      and has_bit(slashes, k) == (not is_blanked and byte_at(text, at) == '/')
      and has_bit(quotes, k) == (not is_blanked and byte_at(text, at) == '\'')
  }
}

// Up to the first slash that's outside the strings, the count of quotes says what's inside one.
proof fn search_block(
  kinds: Kinds,
  text: [u8],
  block: Int,
  searched: Int,
  in_string: u64,
  count: Int,
) {
  require 0 <= block < max_blocks

  spec gaps = kinds.gaps[lead + block]
  spec slashes = kinds.slashes[block]
  spec quotes = kinds.quotes[block]
  spec start = block * block_size
  spec strings = bits.running_parity(quotes) ^ in_string

  require start + block_size <= text.size, 0 <= count <= block_size
  require are_blanked(text, block, searched, gaps, slashes, quotes)
  require start <= searched, searched >= start + block_size or is_open(text, searched)
  require in_string == if zone_at(text, start) is :string { all_bits } else { 0 }
  require every k in 0..count { not has_bit(slashes & ~strings, k) }
  decreases count

  claim every k in 0..count {
    has_bit(strings, k) == (zone_at(text, start + k + 1) is :string)
  }

  claim if searched < start + block_size {
    every at in searched..start + count + 1 { is_open(text, at) }
  }

  claim if count < block_size and has_bit(slashes & ~strings, count) {
    start + count >= searched
      and zone_at(text, start + count) is :code
      and text[start + count] == '/'
  }

  if count > 0 {
    search_block(kinds, text, block, searched, in_string, count - 1)
    one_more_byte(text, block, searched, in_string, gaps, slashes, quotes, count - 1)
  }

  if count < block_size {
    one_more_byte(text, block, searched, in_string, gaps, slashes, quotes, count)
  }
}

proof fn one_more_byte(
  text: [u8],
  block: Int,
  searched: Int,
  in_string: u64,
  gaps: u64,
  slashes: u64,
  quotes: u64,
  k: Int,
) {
  spec at = block * block_size + k
  spec strings = bits.running_parity(quotes) ^ in_string

  require 0 <= block, at < text.size, 0 <= k < block_size
  require are_blanked(text, block, searched, gaps, slashes, quotes)
  require at < searched or is_open(text, at)
  require in_string == 0 or in_string == all_bits
  require (zone_at(text, at) is :string)
    == if k == 0 { in_string != 0 } else { has_bit(strings, k - 1) }

  claim has_bit(strings, k) == (zone_at(text, at + 1) is :string)
  claim if has_bit(slashes & ~strings, k) {
    at >= searched and zone_at(text, at) is :code and text[at] == '/'
  } else {
    at < searched or is_open(text, at + 1)
  }
}

// Until */ comes, everything is part of the comment.
proof fn comment_goes_on(text: [u8], start: Int, end: Int) {
  require 0 <= start, start + 2 <= end <= text.size
  require zone_at(text, start) is :code, text[start] == '/', text[start + 1] == '*'
  require every at in start + 2..end - 1 { not (text[at] == '*' and text[at + 1] == '/') }
  decreases end - start

  claim every at in start + 1..end + 1 { not is_open(text, at) }
  claim zone_at(text, end)
    == if end > start + 2 and text[end - 1] == '*' { :comment_star } else { :comment }

  if end > start + 2 { comment_goes_on(text, start, end - 1) }
}

spec fn Kinds.has_comments_before(self, text: [u8], block: Int, searched: Int) -> Bool {
  0 <= block < max_blocks
    and are_blanked(text, block, searched, @gaps[lead + block], @slashes[block], @quotes[block])
}

spec fn are_in_strings(text: [u8], block: Int, strings: u64) -> Bool {
  every k in 0..block_size {
    has_bit(strings, k) == (zone_at(text, block * block_size + k + 1) is :string)
  }
}

// The search for comments has come to this block.
spec fn Kinds.is_searched(
  self,
  text: [u8],
  blocks: Int,
  block: Int,
  searched: Int,
  in_string: u64,
) -> Bool {
  0 <= block <= blocks <= max_blocks
    and block * block_size <= searched <= blocks * block_size
    and (searched == blocks * block_size or is_open(text, searched))
    and in_string == (if zone_at(text, block * block_size) is :string { all_bits } else { 0 })
    and (every other in 0..blocks { @has_comments_before(text, other, searched) })
    and (every done in 0..block { are_in_strings(text, done, @strings[lead + done]) })
    and every later in block..blocks {
      @strings[lead + later] == bits.running_parity(@quotes[later])
    }
}

spec fn Kinds.is_blanked(self, before: Kinds, block: Int, start: Size, end: Size) -> Bool {
  if not (0 <= block < max_blocks) { return false }

  comment = bits_between(start, end, block)
  @gaps[lead + block] == before.gaps[lead + block] | comment
    and @slashes[block] == before.slashes[block] & ~comment
    and @quotes[block] == before.quotes[block] & ~comment
    and @strings[lead + block] == bits.running_parity(@quotes[block])
}

spec fn Kinds.is_unchanged(self, before: Kinds, block: Int) -> Bool {
  0 <= block < max_blocks
    and @gaps[lead + block] == before.gaps[lead + block]
    and @slashes[block] == before.slashes[block]
    and @quotes[block] == before.quotes[block]
    and @strings[lead + block] == before.strings[lead + block]
}

// The next comment is from `start` up to `end`.
proof fn blank_block(kinds: Kinds, text: [u8], block: Int, searched: Int, start: Size, end: Size) {
  require 0 <= block < max_blocks

  spec gaps = kinds.gaps[lead + block]
  spec slashes = kinds.slashes[block]
  spec quotes = kinds.quotes[block]

  require are_blanked(text, block, searched, gaps, slashes, quotes), searched <= start <= end
  require every at in searched..start { not is_hidden(text, at) }
  require every at in start..end { is_hidden(text, at) }

  spec comment = bits_between(start, end, block)
  claim are_blanked(text, block, end, gaps | comment, slashes & ~comment, quotes & ~comment)
  claim if start == end or end <= block * block_size or start >= (block + 1) * block_size {
    are_blanked(text, block, end, gaps, slashes, quotes)
  }
}

// Everything from `size` on counts as a gap.
spec fn are_strings_and_gaps(text: [u8], block: Int, size: Int, strings: u64, gaps: u64) -> Bool {
  every k in 0..block_size {
    at = block * block_size + k
    has_bit(strings, k) == (at < size and is_quoted(text, at))
      and has_bit(gaps, k) == (at >= size or is_gap(text, at))
  }
}

spec fn Kinds.has_strings_and_gaps(self, text: [u8], block: Int, size: Int) -> Bool {
  0 <= block < max_blocks
    and are_strings_and_gaps(text, block, size, @strings[lead + block], @gaps[lead + block])
}

proof fn finish_block(kinds: Kinds, text: [u8], block: Int, searched: Int) {
  require 0 <= block < max_blocks

  spec gaps = kinds.gaps[lead + block]
  spec slashes = kinds.slashes[block]
  spec quotes = kinds.quotes[block]
  spec strings = kinds.strings[lead + block]

  require max_size <= text.size, searched >= (block + 1) * block_size
  require are_blanked(text, block, searched, gaps, slashes, quotes),
    are_in_strings(text, block, strings)

  claim are_strings_and_gaps(text, block, max_size, strings | quotes, gaps & ~(strings | quotes))
}

spec fn code_of(byte: u8) -> u8 { symbol_codes[Int(min(byte, last_symbol))] }

spec fn has_code_bit(text: [u8], block: Int, bit: Int, marks: u64) -> Bool {
  every k in 0..block_size {
    has_bit(marks, k) == has_bit(code_of(byte_at(text, block * block_size + k)), bit)
  }
}

spec fn Kinds.has_codes(self, text: [u8], block: Int) -> Bool {
  0 <= block < max_blocks
    and every bit in 0..4 { has_code_bit(text, block, bit, @code_bits[bit][block]) }
}

spec fn Kinds.has_code(self, block: Int, k: Int, code: Int) -> Bool {
  0 <= block < max_blocks and 0 <= code < 16 and every bit in 0..4 {
    has_bit(@code_bits[bit][block], k) == has_bit(u64(code), bit)
  }
}

proof fn codes_are_right(byte: u8) {
  about code_of(byte)
  spec code = code_of(byte)
  claim code < 16
  claim (code == Int(Symbol.digit)) == ('0' <= byte <= '9')
  claim (code == Int(Symbol.blank) or code == Int(Symbol.newline)) == is_blank(byte)
  claim (code == Int(Symbol.hash)) == (byte == '#')
  claim (code == Int(Symbol.minus)) == (byte == '-')
  claim (code == Int(Symbol.point)) == (byte == '.')
  claim (code == Int(Symbol.quote)) == (byte == '\'')
  claim (code == Int(Symbol.slash)) == (byte == '/')
  claim (code == Int(Symbol.semicolon)) == (byte == ';')
}

proof fn has_its_code(kinds: Kinds, text: [u8], block: Int, k: Int, symbol: Symbol) {
  require kinds.has_codes(text, block), 0 <= k < block_size

  spec code = code_of(byte_at(text, block * block_size + k))
  claim kinds.has_code(block, k, Int(symbol)) == (code == Int(symbol))
}

proof fn marks_have_code(kinds: Kinds, text: [u8], block: Int, symbol: Symbol) {
  require kinds.has_codes(text, block)

  claim every k in 0..block_size {
    has_bit(kinds.marks_of(symbol, block), k)
      == (code_of(byte_at(text, block * block_size + k)) == Int(symbol))
  } by {
    has_its_code(kinds, text, block, k, symbol)
  }
}

proof fn codes_give_symbols(kinds: Kinds, text: [u8], block: Int) {
  require kinds.has_codes(text, block)

  claim marks_range(text, block, kinds.marks_of(:digit, block), '0', '9')
  claim marks_range(text, block, kinds.marks_of(:hash, block), '#', '#')
  claim marks_range(text, block, kinds.marks_of(:minus, block), '-', '-')
  claim marks_range(text, block, kinds.marks_of(:point, block), '.', '.')
  claim marks_range(text, block, kinds.marks_of(:semicolon, block), ';', ';')
  claim are_blanked(
    text,
    block,
    0,
    kinds.marks_of(:blank, block) | kinds.marks_of(:newline, block),
    kinds.marks_of(:slash, block),
    kinds.marks_of(:quote, block),
  )

  marks_have_code(kinds, text, block, :digit)
  marks_have_code(kinds, text, block, :hash)
  marks_have_code(kinds, text, block, :minus)
  marks_have_code(kinds, text, block, :point)
  marks_have_code(kinds, text, block, :semicolon)
  marks_have_code(kinds, text, block, :blank)
  marks_have_code(kinds, text, block, :newline)
  marks_have_code(kinds, text, block, :slash)
  marks_have_code(kinds, text, block, :quote)
}

spec fn is_letter(byte: u8) -> Bool { byte is 'A'..='Z' | 'a'..='z' }

spec fn has_letters(text: [u8], block: Int, letters: u64, underscores: u64) -> Bool {
  every k in 0..block_size {
    byte = byte_at(text, block * block_size + k)
    has_bit(letters, k) == is_letter(byte) and has_bit(underscores, k) == (byte == '_')
  }
}

spec fn marks_range(text: [u8], block: Int, marks: u64, low: u8, high: u8) -> Bool {
  every k in 0..block_size {
    has_bit(marks, k) == (low <= byte_at(text, block * block_size + k) <= high)
  }
}

spec fn Kinds.has_symbols(self, text: [u8], block: Int) -> Bool {
  0 <= block < max_blocks
    and has_letters(text, block, @letters[lead + block], @underscores[lead + block])
    and marks_range(text, block, @digits[lead + block], '0', '9')
    and marks_range(text, block, @hashes[lead + block], '#', '#')
    and marks_range(text, block, @minuses[lead + block], '-', '-')
    and marks_range(text, block, @points[lead + block], '.', '.')
    and marks_range(text, block, @semicolons[block], ';', ';')
}

spec fn is_code(text: [u8], at: Int) -> Bool { not is_quoted(text, at) and not is_gap(text, at) }

// It has been cut after a semicolon, and its masks are right.
spec fn Tile.is_cut(self) -> Bool {
  0 < @size <= @blocks * block_size
    and @text[@size - 1] == ';'
    and is_code(@text, @size - 1)
    and (every block in 0..@blocks { @kinds.has_strings_and_gaps(@text, block, @size) })
    and every block in 0..@blocks {
      if block * block_size < @size { @kinds.has_symbols(@text, block) }
    }
}

proof fn lexes_like_zones(tile: Tile, at: Int) {
  require tile.is_cut(), 0 <= at <= tile.size

  claim zone_of(state_after(:blank, tile.text[..at])) == zone_at(tile.text, at)
}

proof fn ends_with_semicolon(tile: Tile) {
  require tile.is_cut()

  claim state_after(:blank, tile.text[..tile.size]) is :semicolon

  lexes_like_zones(tile, tile.size - 1)
}

proof fn has_lexers_kind(tile: Tile, at: Int) {
  require tile.is_cut(), 0 <= at < tile.size

  claim tile.has_kind(at, state_after(:blank, tile.text[..at + 1]))

  lexes_like_zones(tile, at)
  (block, k) = (at / block_size, at % block_size)
  prove has_bit(tile.kinds.gaps[lead + block], k) == is_gap(tile.text, at)
}
