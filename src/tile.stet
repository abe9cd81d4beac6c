// Checks the syntax of some whole entities, and finds their parts, 64 bytes at a time.
//
// It sorts the bytes into masks, and states the grammar as rules about those, so it takes no branch
// for a token. It never says what's wrong: whatever it declines goes to the lexer and the parser.

part proofs/tile_strings, proofs/tile_numbers, proofs/tile_entities

import masks
import ./amounts { number_at, starts_number }
import ./bits { all_bits, block_size, is_marked }
import ./lexer { State, state_after }

// With more, the compiler makes no AVX-512 version of the loops over them (see `stet build -v`).
pub const max_blocks = 256
pub const max_size = max_blocks * block_size

// The blocks come in whole vectors of this many, since any left over would be done one at a time.
const lanes = 8

// Blanks follow the text, so that a wide load from anywhere in it is in bounds.
pub const padding = 128

// Where a byte is in a tile's text.
pub type Position = Int where 0 <= it <= max_size

pub type BlockCount = Int where 0 <= it <= max_blocks
pub type Masks = [u64; max_blocks]

// These begin with an empty mask for the block before the first. It's at the end of a whole vector
// of them, so that the rest stay aligned.
const lead = lanes
type LeadingMasks = [u64; lead + max_blocks]

// What the bytes are. Most of these also mark bytes that are inside strings and comments.
type Kinds {
  digits: LeadingMasks = [0; lead + max_blocks],
  letters: LeadingMasks = [0; lead + max_blocks],
  underscores: LeadingMasks = [0; lead + max_blocks],
  hashes: LeadingMasks = [0; lead + max_blocks],
  minuses: LeadingMasks = [0; lead + max_blocks],
  points: LeadingMasks = [0; lead + max_blocks],
  strings: LeadingMasks = [0; lead + max_blocks],  // with their quotes
  gaps: LeadingMasks = [0; lead + max_blocks],     // blanks and comments between tokens
  code_bits: [Masks; 4] = [[0; max_blocks]; 4],    // of each byte's Symbol
  quotes: Masks = [0; max_blocks],
  slashes: Masks = [0; max_blocks],
  newlines: Masks = [0; max_blocks],
  dollars: Masks = [0; max_blocks],
  opens: Masks = [0; max_blocks],
  closes: Masks = [0; max_blocks],
  commas: Masks = [0; max_blocks],
  semicolons: Masks = [0; max_blocks],
  depth_before: [u64; max_blocks] = [0; max_blocks],  // the count of open lists
  byte_before: [u64; max_blocks] = [0; max_blocks],   // the last that isn't in a gap
}
  claim @digits[lead - 1] == 0, @letters[lead - 1] == 0, @underscores[lead - 1] == 0
  claim @hashes[lead - 1] == 0, @minuses[lead - 1] == 0, @points[lead - 1] == 0
  claim @strings[lead - 1] == 0

// Its public masks mark the first byte of a token, unless they say otherwise.
pub type Tile {
  pub readonly text: [u8; max_size + padding] = [0; max_size + padding],
  pub readonly size: Position = 0,
  pub readonly lines: Size = 0,
  pub readonly blocks: BlockCount = 0,
  tokens: Masks = [0; max_blocks],
  pub readonly entities: Masks = [0; max_blocks],
  pub readonly fields: Masks = [0; max_blocks],
  pub readonly references: Masks = [0; max_blocks],   // at the first digit, with the definitions
  pub readonly numbers: Masks = [0; max_blocks],      // at the first digit
  pub readonly non_numbers: Masks = [0; max_blocks],  // the values that a length can't have
  kinds: Kinds = Kinds {},
}

pub fn Tile.new() -> Tile { Tile {} }

// Takes as many whole entities as fit from the start of the bytes, which is between two entities.
// Returns false if there are none, or if they have a mistake, a word that fills a block or lists
// more than 6 deep. The caller has to check that each begins with a reference, `=`, a name and `(`.
pub fn Tile.load(edit self, bytes: [u8]) -> Bool {
  claim if result {
    @size <= min(bytes.size, @blocks * block_size) and @text[..@size] == bytes[..@size]
  }

  // It ends with a semicolon that isn't inside a string or a comment.
  claim if result { state_after(:blank, bytes[..@size]) is :semicolon }

  // It finds the strings, the comments and the blanks that the lexer does.
  claim if result {
    every at in 0..@size { @has_kind(at, state_after(:blank, bytes[..at + 1])) }
  }

  // It marks every reference that the lexer finds, and nothing that only looks like one.
  claim if result {
    every at in 0..@blocks * block_size {
      is_marked(@references, at) == (at < @size and state_after(:blank, bytes[..at]) is :hash)
    }
  }

  // What it marks as a number is the first digit of one of the lexer's.
  claim if result {
    every at in 0..@blocks * block_size {
      if is_marked(@numbers, at) {
        at < @size
          and state_after(:blank, bytes[..at]) is not :integer
          and state_after(:blank, bytes[..at + 1]) is :integer
      }
    }
  }

  claim if result { @has_whole_numbers() }

  // It overlooks no entity.
  claim if result {
    every at in 0..@size {
      if lexer.starts_entity(bytes, at) { is_marked(@entities[..@blocks], at) }
    }
  }

  size = min(bytes.size, max_size)
  @text[..size].copy_from(bytes[..size])
  @text[size..size + padding].fill(' ')
  @blocks = size.ceil_div(block_size)
  @sort_bytes()
  @find_strings_and_comments()
  if not @cut_after_last_entity() { return false }

  proof ends_with_semicolon(self)
  prove every at in 0..@size { @has_kind(at, state_after(:blank, bytes[..at + 1])) } by {
    has_lexers_kind(self, at)
  }

  @look_back()
  if not @apply_grammar() { return false }

  prove every at in 0..@blocks * block_size {
    is_marked(@references, at) == (at < @size and state_after(:blank, bytes[..at]) is :hash)
  } by {
    marks_references(self, at)
  }

  prove every at in 0..@blocks * block_size {
    if is_marked(@numbers, at) {
      at < @size
        and state_after(:blank, bytes[..at]) is not :integer
        and state_after(:blank, bytes[..at + 1]) is :integer
    }
  } by {
    marks_numbers(self, at)
  }

  prove every at in 0..@size {
    if lexer.starts_entity(bytes, at) { is_marked(@entities[..@blocks], at) }
  } by {
    marks_entity(self, at)
  }

  proof numbers_are_whole(self)
  true
}

// Whether the lengths are some of its numbers.
pub spec fn Tile.may_have(self, lengths: Masks) -> Bool {
  every block in 0..@blocks { lengths[block] & ~@numbers[block] == 0 }
}

// Each reference or number that's marked is well spelled, and ends before the tile does.
pub spec fn Tile.has_whole_numbers(self) -> Bool {
  every at in 0..@blocks * block_size {
    if is_marked(@references, at) or is_marked(@numbers, at) {
      starts_number(@text, at) and at + number_at(@text, at).size < @size
    }
  }
}

spec fn Tile.has_kind(self, at: Int, kind: State) -> Bool {
  is_marked(@kinds.strings, lead * block_size + at) == (kind is :in_string | :string)
    and is_marked(@kinds.gaps, lead * block_size + at) == kind.is_gap()
}

// Every token has one after it, but for the last semicolon.
pub fn Tile.token_after(self, token: Position) -> Position {
  var block = token / block_size
  var later = @tokens[block] & ~bits_before(token % block_size + 1)
  while later == 0 {
    block += 1
    later = @tokens[block]
  }

  block * block_size + later.trailing_zeros()
}

// Marks the tokens of a block that are (, ) and $.
pub inline fn Tile.list_parts(self, block: Int) -> (u64, u64, u64) {
  (@kinds.opens[block], @kinds.closes[block], @kinds.dollars[block] & @tokens[block])
}

// It looks up each byte's symbol, and takes the four bits of those apart. That's quicker than a
// comparison for each symbol.
simd fn Tile.sort_bytes(edit self) {
  claim @blocks == old @blocks, @text == old @text
  claim every block in 0..@blocks { @kinds.has_symbols(@text, block) }
  claim every block in 0..@blocks { @kinds.has_comments_before(@text, block, 0) }

  text = @text
  edit kinds = @kinds
  for block in 0..@blocks {
    invariant every done in 0..block { kinds.has_codes(text, done) }
    invariant every done in 0..block {
      has_letters(text, done, kinds.letters[lead + done], kinds.underscores[lead + done])
    }

    var row = [u8(0); block_size], codes = [u8(0); block_size]
    for k in 0..block_size { row[k] = text[block * block_size + k] }
    for k in 0..block_size { codes[k] = symbol_codes[Int(min(row[k], last_symbol))] }
    for bit in 0..4 {
      invariant every done in 0..bit {
        has_code_bit(text, block, done, kinds.code_bits[done][block])
      }

      kinds.code_bits[bit][block] = masks.bitmask_x64(k => codes[k] & (u8(1) << bit) != 0)
    }

    kinds.letters[lead + block] = masks.bitmask_x64(k => (row[k] | 0x20) -% 'a' < 26)
    kinds.underscores[lead + block] = masks.bitmask_x64(k => row[k] == '_')
  }

  for block in 0..@blocks {
    invariant every done in 0..block { kinds.has_comments_before(text, done, 0) }

    proof codes_give_symbols(kinds, text, block)
    kinds.digits[lead + block] = kinds.marks_of(:digit, block)
    kinds.hashes[lead + block] = kinds.marks_of(:hash, block)
    kinds.minuses[lead + block] = kinds.marks_of(:minus, block)
    kinds.points[lead + block] = kinds.marks_of(:point, block)
    kinds.gaps[lead + block] = kinds.marks_of(:blank, block) | kinds.marks_of(:newline, block)
    kinds.newlines[block] = kinds.marks_of(:newline, block)
    kinds.quotes[block] = kinds.marks_of(:quote, block)
    kinds.slashes[block] = kinds.marks_of(:slash, block)
    kinds.dollars[block] = kinds.marks_of(:dollar, block)
    kinds.opens[block] = kinds.marks_of(:open, block)
    kinds.closes[block] = kinds.marks_of(:close, block)
    kinds.commas[block] = kinds.marks_of(:comma, block)
    kinds.semicolons[block] = kinds.marks_of(:semicolon, block)
  }
}

table Symbol | bytes: Str {
  other      | ""
  digit      | "0123456789"
  blank      | " \t\r"
  newline    | "\n"
  hash       | "#"
  minus      | "-"
  point      | "."
  quote      | "'"
  slash      | "/"
  dollar     | "$"
  open       | "("
  close      | ")"
  comma      | ","
  semicolon  | ";"
}

// It stands for all the bytes above it too, none of which is a symbol.
const last_symbol: u8 = '?'
const symbol_codes = all_symbol_codes()

fn all_symbol_codes() -> [u8; 64] {
  var codes = [u8(Int(Symbol.other)); 64]
  for symbol in Symbol.all {
    for byte in symbol.bytes.bytes { codes[byte] = u8(Int(symbol)) }
  }

  codes
}

inline fn Kinds.marks_of(self, symbol: Symbol, block: Int) -> u64 {
  require 0 <= block < max_blocks

  claim every k in 0..block_size { has_bit(result, k) == @has_code(block, k, Int(symbol)) }

  var marks = all_bits
  for bit in 0..4 {
    marks &= @code_bits[bit][block] ^ ~bits.spread(u64(Int(symbol)), bit)
  }

  marks
}

// A quote may hide a comment and a comment a quote, so comments are found one at a time. Each is
// turned into blanks, as far as the masks go.
simd fn Tile.find_strings_and_comments(edit self) {
  proved require every block in 0..@blocks { @kinds.has_comments_before(@text, block, 0) }
  claim every block in 0..@blocks { @kinds.has_strings_and_gaps(@text, block, max_size) }

  edit kinds = @kinds
  for block in 0..@blocks {
    kinds.strings[lead + block] = bits.running_parity(kinds.quotes[block])
  }

  var in_string: u64 = 0
  spec var searched = 0  // The comments before here have been found.
  for block in 0..@blocks {
    invariant kinds.is_searched(@text, @blocks, block, searched, in_string)

    while kinds.slashes[block] & ~(kinds.strings[lead + block] ^ in_string) != 0 {
      invariant kinds.is_searched(@text, @blocks, block, searched, in_string)

      outside = kinds.slashes[block] & ~(kinds.strings[lead + block] ^ in_string)
      start = block * block_size + outside.trailing_zeros()
      proof search_block(kinds, @text, block, searched, in_string, outside.trailing_zeros())
      end = min(end_of_comment(@text, start), @blocks * block_size)
      spec before = kinds
      kinds.blank_out(start, end)
      prove every other in 0..@blocks { kinds.has_comments_before(@text, other, end) } by {
        blank_block(before, @text, other, searched, start, end)
      }

      spec searched = end
    }

    proof search_block(kinds, @text, block, searched, in_string, block_size)
    kinds.strings[lead + block] ^= in_string
    in_string = bits.spread(kinds.strings[lead + block], 63)
    spec searched = max(searched, (block + 1) * block_size)
  }

  for block in 0..@blocks {
    proof finish_block(kinds, @text, block, searched)
    strings = kinds.strings[lead + block] | kinds.quotes[block]
    gaps = kinds.gaps[lead + block] & ~strings
    kinds.strings[lead + block] = strings
    kinds.gaps[lead + block] = gaps
    kinds.opens[block] &= ~(strings | gaps)
    kinds.closes[block] &= ~(strings | gaps)
  }
}

fn Kinds.blank_out(edit self, start: Size, end: Size) {
  proved require start < end <= max_size
  claim every block in 0..max_blocks {
    if start / block_size <= block < end.ceil_div(block_size) {
      @is_blanked(old self, block, start, end)
    } else {
      @is_unchanged(old self, block)
    }
  }

  for block in start / block_size..end.ceil_div(block_size) {
    invariant every other in 0..max_blocks {
      if start / block_size <= other < block {
        @is_blanked(old self, other, start, end)
      } else {
        @is_unchanged(old self, other)
      }
    }

    comment = bits_between(start, end, block)
    @gaps[lead + block] |= comment
    @slashes[block] &= ~comment
    @quotes[block] &= ~comment
    @strings[lead + block] = bits.running_parity(@quotes[block])
  }
}

// Marks the bytes of a block that are from `start` up to `end`.
inline fn bits_between(start: Size, end: Size, block: BlockCount) -> u64 {
  claim every k in 0..block_size {
    has_bit(result, k) == (start <= block * block_size + k < end)
  }

  at = block * block_size
  bits_before(max(end - at, 0)) & ~bits_before(max(start - at, 0))
}

// Notes what the grammar needs to know at the start of each block.
simd fn Tile.look_back(edit self) {
  proved require @is_cut()
  claim every block in 0..@blocks {
    knows_semicolon(@text, block, @size, @kinds.byte_before[block])
  }

  edit kinds = @kinds

  // The first loop leaves each block's change of depth, and the size of its last gap, to the
  // second.
  var lines: u64 = 0
  for block in 0..@blocks {
    kinds.depth_before[block] =
      u64(kinds.opens[block].count_ones()) -% u64(kinds.closes[block].count_ones())
    kinds.byte_before[block] = u64((~kinds.gaps[lead + block]).leading_zeros())
    lines +%= u64(kinds.newlines[block].count_ones())
  }

  var depth: u64 = 0, last_byte: u64 = ';'
  for block in 0..@blocks {
    invariant every done in 0..block {
      knows_semicolon(@text, done, @size, kinds.byte_before[done])
    }

    proof looks_past_gap(kinds, @text, block, @size, last_byte)
    depth +%= replace(edit kinds.depth_before[block], depth)
    in_gap = replace(edit kinds.byte_before[block], last_byte)
    if in_gap < block_size { last_byte = @text[block * block_size + 63 - Int(in_gap)] }
  }

  @lines = Int(lines)
}

inline fn bits_before(bit: Size) -> u64 {
  claim every k in 0..block_size { has_bit(result, k) == (k < bit) }

  if bit < block_size { bits.below(bit) } else { all_bits }
}

// A stray slash or an unclosed comment hides the rest of the text, so the tile stops short of it.
fn end_of_comment(text: [u8], start: Size) -> Size {
  proved require start < max_size < text.size, text[start] == '/', zone_at(text, start) is :code
  claim start < result, result >= max_size or zone_at(text, result) is :code
  claim every at in start..min(result, max_size) { is_hidden(text, at) }

  if text[start + 1] != '*' {
    prove every at in start + 2..max_size + 1 { zone_at(text, at) is :past_stray_slash }

    return max_size
  }

  inside = text[start + 2..]
  found = inside.find_bytes("*/")
  spec size = found else inside.size
  prove every at in start + 2..min(start + 2 + size, text.size - 1) {
    not (text[at] == '*' and text[at + 1] == '/')
  } by {
    prove not appears_at(inside, "*/", at - start - 2)
  }

  proof comment_goes_on(text, start, min(start + 3 + size, text.size))

  start + 4 + (found else return max_size)
}

// Turns what follows the last semicolon into a gap.
fn Tile.cut_after_last_entity(edit self) -> Bool {
  proved require every block in 0..@blocks { @kinds.has_symbols(@text, block) }
  proved require every block in 0..@blocks { @kinds.has_strings_and_gaps(@text, block, max_size) }
  claim if result { @is_cut() and @size <= old @blocks * block_size }

  edit kinds = @kinds
  for block in reverse 0..@blocks {
    ends = kinds.semicolons[block] & ~(kinds.strings[lead + block] | kinds.gaps[lead + block])
    if ends == 0 { continue }

    spec last = ends.bit_width() - 1
    prove has_bit(ends, last)
    prove kinds.has_symbols(@text, block) and kinds.has_strings_and_gaps(@text, block, max_size)
    prove byte_at(@text, block * block_size + last) == ';'
      and is_code(@text, block * block_size + last)

    kinds.keep_only(block, bits_before(ends.bit_width()))
    @size = block * block_size + ends.bit_width()
    @blocks = (block + 1).round_up(lanes)

    for later in block + 1..@blocks { kinds.keep_only(later, 0) }

    return true
  }

  false
}

fn Kinds.keep_only(edit self, block: BlockCount, kept: u64) {
  @gaps[lead + block] |= ~kept
  @strings[lead + block] &= kept
  @opens[block] &= kept
  @closes[block] &= kept
  @newlines[block] &= kept
}

simd fn Tile.apply_grammar(edit self) -> Bool {
  claim every block in 0..@blocks { @entities[block] == @kinds.entities_in(block) }
  claim if result {
    every block in 0..@blocks {
      @kinds.has_grammar(block, @references[block], @numbers[block])
    }
  }

  kinds = @kinds
  var mistakes: u64 = 0
  for block in 0..@blocks {
    invariant every done in 0..block { @entities[done] == kinds.entities_in(done) }
    invariant if mistakes == 0 {
      every done in 0..block { kinds.has_grammar(done, @references[done], @numbers[done]) }
    }

    now = kinds.words_at(lead + block)
    earlier = kinds.words_at(lead + block - 1)
    strings = kinds.strings[lead + block]
    gaps = kinds.gaps[lead + block]
    code = now.code
    spec earlier_mistakes = mistakes
    mistakes |= now.misspellings(earlier)

    continued_words = now.all() & bits.next(now.all(), earlier.all()) & code
    continued_strings = strings & bits.next(strings, kinds.strings[lead + block - 1])
    tokens = ~(gaps | continued_words | continued_strings)
    opens = kinds.opens[block]
    closes = kinds.closes[block]
    commas = kinds.commas[block] & code
    semicolons = kinds.semicolons[block] & code
    depth = depths(opens, closes, kinds.depth_before[block])
    mistakes |= depth.out_of_range

    // In a list, there's a value after each comma, after each ( unless it's empty, and nowhere
    // else.
    before = kinds.byte_before[block]
    values = tokens & depth.inside & ~(commas | closes)
    after_commas = bits.next_past(commas, gaps, before == ',') & tokens
    after_opens = bits.next_past(opens, gaps, before == '(') & tokens
    mistakes |= values ^ (after_commas | (after_opens & ~closes))
    mistakes |= values & ~(now.all() | strings | kinds.dollars[block] | opens)

    // A semicolon follows an entity's last ), and nothing else.
    after_closes = bits.next_past(closes, gaps, before == ')') & tokens
    mistakes |= semicolons ^ (after_closes & ~depth.inside)

    prove if mistakes == 0 { earlier_mistakes == 0 and now.misspellings(earlier) == 0 }
    after_minuses = bits.next(now.minuses, earlier.minuses)
    @tokens[block] = tokens
    @entities[block] = bits.next_past(semicolons, gaps, before == ';') & tokens
    @fields[block] = values & depth.outermost
    @references[block] = bits.next(now.hashes, earlier.hashes) & code
    @numbers[block] = now.digits & (tokens | after_minuses) & code & depth.inside
    prove now.has_numbers(earlier, @numbers[block])
    @non_numbers[block] = values & (now.hashes | now.letters | strings)
  }

  mistakes == 0
}

// The bytes of a block that names, numbers and references are made of. Only those in `code`, which
// is outside the strings and the gaps, are part of one.
data Words {
  digits: u64,
  letters: u64,
  underscores: u64,
  hashes: u64,
  minuses: u64,
  points: u64,
  code: u64,
}

inline fn Kinds.words_at(self, index: Int) -> Words {
  Words {
    digits: @digits[index],
    letters: @letters[index],
    underscores: @underscores[index],
    hashes: @hashes[index],
    minuses: @minuses[index],
    points: @points[index],
    code: ~(@strings[index] | @gaps[index]),
  }
}

inline fn Words.of_names(self) -> u64 { @letters | @underscores }
inline fn Words.of_non_integers(self) -> u64 { @of_names() | @hashes | @points }
inline fn Words.needing_digits(self) -> u64 { (@hashes | @minuses | @points) & @code }
inline fn Words.all(self) -> u64 { @of_non_integers() | @minuses | @digits }

// Returns 0 if each run of these bytes is a single name, number or reference.
inline fn Words.misspellings(self, earlier: Words) -> u64 {
  spec is_carried = bits.carries(earlier.of_non_integers(), earlier.digits)
  claim if result == 0 {
    bits.next(@needing_digits(), earlier.needing_digits()) & ~@digits == 0
      and @points & @code & bits.next_past(@of_non_integers(), @digits, is_carried) == 0
      and @all() & @code != all_bits
  }

  continued = bits.next(@all(), earlier.all())
  in_names = bits.next_past(@of_names(), @digits, bits.carries(earlier.of_names(), earlier.digits))
  after_non_integers = bits.next_past(
    @of_non_integers(),
    @digits,
    bits.carries(earlier.of_non_integers(), earlier.digits),
  )

  late_signs = (@hashes | @minuses) & continued
  stray_points = @points & (after_non_integers | ~bits.next(@digits, earlier.digits))
  stray_letters = ((@letters & continued) | @underscores) & ~in_names
  missing_digits = bits.next(@needing_digits(), earlier.needing_digits()) & ~@digits

  // The rules above only look one block back, and a word that passes them is short enough.
  fills_block = @all() & @code == all_bits
  strays = (late_signs | stray_points | stray_letters) & @code
  proof no_stray_points(
    late_signs,
    @points,
    after_non_integers,
    ~bits.next(@digits, earlier.digits),
    stray_letters,
    @code,
  )
  strays | missing_digits | u64(fills_block)
}

// The bytes before which at least one ( is open, and just one, and where the count leaves 0..=7.
data Depths { inside: u64, outermost: u64, out_of_range: u64 }

// Counts in binary, with a mask for each bit of the count. A bit flips when all below it carry.
inline fn depths(opens: u64, closes: u64, start: u64) -> Depths {
  flips_ones = opens | closes
  ones = count_bit(flips_ones, start, 0)
  flips_twos = flips_ones & (ones ^ closes)
  twos = count_bit(flips_twos, start, 1)
  flips_fours = flips_twos & (twos ^ closes)
  fours = count_bit(flips_fours, start, 2)
  Depths {
    inside: ones | twos | fours,
    outermost: ones & ~(twos | fours),
    out_of_range: flips_fours & (fours ^ closes),
  }
}

inline fn count_bit(flips: u64, start: u64, bit: bits.Bit) -> u64 {
  bits.running_parity(flips <<% 1) ^ bits.spread(start, bit)
}
