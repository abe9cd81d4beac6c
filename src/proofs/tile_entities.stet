// Shows that the masks mark the start of every entity.

part of tile

spec fn follows_semicolon(text: [u8], at: Int) -> Bool {
  at <= 0
    or if is_gap(text, at - 1) {
      follows_semicolon(text, at - 1)
    } else {
      byte_at(text, at - 1) == ';' and is_code(text, at - 1)
    }
}

spec fn knows_semicolon(text: [u8], block: Int, size: Int, byte_before: u64) -> Bool {
  if block * block_size < size and follows_semicolon(text, block * block_size) {
    byte_before == ';'
  }
}

spec fn Kinds.entities_in(self, block: Int) -> u64 {
  require 0 <= block < max_blocks

  (now, earlier) = (@words_at(lead + block), @words_at(lead + block - 1))
  (strings, gaps) = (@strings[lead + block], @gaps[lead + block])
  continued_words = now.all() & bits.next(now.all(), earlier.all()) & now.code
  continued_strings = strings & bits.next(strings, @strings[lead + block - 1])
  bits.next_past(@semicolons[block] & now.code, gaps, @byte_before[block] == ';')
    & ~(gaps | continued_words | continued_strings)
}

proof fn last_gap(gaps: u64) {
  spec size = (~gaps).leading_zeros()
  claim every k in 0..block_size {
    if k >= block_size - size { has_bit(gaps, k) }
  }

  claim every k in 0..block_size {
    if k == 63 - size { not has_bit(gaps, k) }
  }
}

proof fn looks_past_gap(kinds: Kinds, text: [u8], block: Int, size: Int, last_byte: u64) {
  require kinds.has_strings_and_gaps(text, block, size),
    knows_semicolon(text, block, size, last_byte)

  spec gaps = kinds.gaps[lead + block]
  spec in_gap = (~gaps).leading_zeros()
  spec end = (block + 1) * block_size
  claim knows_semicolon(
    text,
    block + 1,
    size,
    if in_gap < block_size { byte_at(text, end - 1 - in_gap) } else { last_byte },
  )

  if end >= size { return }
  last_gap(gaps)
}

proof fn kind_at(tile: Tile, at: Int) {
  require tile.is_cut(), 0 <= at < tile.size

  spec kind = state_after(:blank, tile.text[..at + 1])
  claim kind.is_gap() == is_gap(tile.text, at)
  claim (kind is :semicolon) == (tile.text[at] == ';' and is_code(tile.text, at))

  lexes_like_zones(tile, at)
}

proof fn follows_like_lexer(tile: Tile, at: Int) {
  require tile.is_cut(), 0 <= at <= tile.size
  decreases at

  claim lexer.ends_after_semicolon(tile.text[..at]) == follows_semicolon(tile.text, at)

  if at > 0 {
    follows_like_lexer(tile, at - 1)
    kind_at(tile, at - 1)
  }
}

proof fn bits_at(tile: Tile, block: Int, k: Int) {
  spec at = block * block_size + k

  require tile.is_cut(), 0 <= block, 0 <= k < block_size, at < tile.size

  spec words = tile.kinds.words_at(lead + block)
  claim has_bit(tile.kinds.gaps[lead + block], k) == is_gap(tile.text, at)
  claim has_bit(tile.kinds.strings[lead + block], k) == is_quoted(tile.text, at)
  claim has_bit(tile.kinds.semicolons[block] & words.code, k)
    == (tile.text[at] == ';' and is_code(tile.text, at))
  claim has_bit(words.all(), k) == is_in_word(tile.text[at])

  words_describe(tile, block, k)
}

spec fn Kinds.awaiting_entity(self, block: Int) -> u64 {
  require 0 <= block < max_blocks

  semicolons = @semicolons[block] & @words_at(lead + block).code
  bits.on_their_way(semicolons, @gaps[lead + block], @byte_before[block] == ';')
}

proof fn semicolon_reaches(tile: Tile, block: Int, k: Int) {
  spec at = block * block_size + k

  require tile.is_cut(),
    0 <= block,
    0 <= k < block_size,
    at < tile.size,
    follows_semicolon(tile.text, at)
  require knows_semicolon(tile.text, block, tile.size, tile.kinds.byte_before[block])
  decreases k

  claim has_bit(tile.kinds.awaiting_entity(block), k)

  if k > 0 {
    prove tile.kinds.semicolons[block]
        & tile.kinds.words_at(lead + block).code
        & tile.kinds.gaps[lead + block]
      == 0
    bits_at(tile, block, k - 1)
    if is_gap(tile.text, at - 1) { semicolon_reaches(tile, block, k - 1) }
  }
}

proof fn marks_entity(tile: Tile, at: Int) {
  spec block = at / block_size

  require tile.is_cut(), 0 <= at < tile.size
  require lexer.ends_after_semicolon(tile.text[..at]),
    not state_after(:blank, tile.text[..at + 1]).is_gap()
  require knows_semicolon(tile.text, block, tile.size, tile.kinds.byte_before[block])

  claim has_bit(tile.kinds.entities_in(block), at % block_size)

  k = at % block_size
  kinds = tile.kinds
  follows_like_lexer(tile, at)
  kind_at(tile, at)
  semicolon_reaches(tile, block, k)
  bits_at(tile, block, k)

  // The byte before it is a semicolon or the end of a gap, so no word or string runs on.
  prove at == 0 or not (is_in_word(tile.text[at - 1]) or is_quoted(tile.text, at - 1))
  if k > 0 {
    bits_at(tile, block, k - 1)
  } else if block > 0 {
    bits_at(tile, block - 1, block_size - 1)
  }

  prove if block == 0 { kinds.words_at(lead - 1).all() == 0 }
  prove not has_bit(
    bits.next(kinds.words_at(lead + block).all(), kinds.words_at(lead + block - 1).all()),
    k,
  )
  prove not has_bit(bits.next(kinds.strings[lead + block], kinds.strings[lead + block - 1]), k)
  prove has_bit(kinds.awaiting_entity(block) & ~kinds.gaps[lead + block], k)
}
