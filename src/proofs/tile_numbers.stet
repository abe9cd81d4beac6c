// Shows that the masks mark the lexer's references and numbers, and that those are well spelled.

part of tile

// A number's first digit follows a minus sign, or a byte that isn't part of a word.
spec fn Words.has_numbers(self, earlier: Words, numbers: u64) -> Bool {
  numbers
      & ~(@digits
        & @code
        & (~bits.next(@all(), earlier.all()) | bits.next(@minuses, earlier.minuses)))
    == 0
}

spec fn Kinds.has_grammar(self, block: Int, references: u64, numbers: u64) -> Bool {
  if not (0 <= block < max_blocks) { return false }

  (now, earlier) = (@words_at(lead + block), @words_at(lead + block - 1))
  now.misspellings(earlier) == 0
    and references == bits.next(now.hashes, earlier.hashes) & now.code
    and now.has_numbers(earlier, numbers)
}

spec fn Tile.is_checked(self) -> Bool {
  @is_cut() and every block in 0..@blocks {
    @kinds.has_grammar(block, @references[block], @numbers[block])
  }
}

spec fn is_non_integer(byte: u8) -> Bool { is_letter(byte) or byte is '_' | '#' | '.' }

spec fn is_in_word(byte: u8) -> Bool { is_non_integer(byte) or byte is '-' | '0'..='9' }

// What one byte's bits say of it.
spec fn Words.describes(self, k: Int, byte: u8) -> Bool {
  has_bit(@digits, k) == amounts.is_digit(byte)
    and has_bit(@hashes, k) == (byte == '#')
    and has_bit(@minuses, k) == (byte == '-')
    and has_bit(@points, k) == (byte == '.')
    and has_bit(@of_non_integers(), k) == is_non_integer(byte)
    and has_bit(@all(), k) == is_in_word(byte)
    and has_bit(@needing_digits(), k) == (byte is '#' | '-' | '.' and has_bit(@code, k))
}

proof fn words_describe(tile: Tile, block: Int, k: Int) {
  require tile.is_cut(), 0 <= block < tile.blocks, 0 <= k < block_size

  spec at = block * block_size + k
  spec words = tile.kinds.words_at(lead + block)
  claim has_bit(words.code, k) == (at < tile.size and is_code(tile.text, at))
  claim if block * block_size < tile.size { words.describes(k, tile.text[at]) }
}

// The words of the byte at `at`, and of the one before it.
proof fn words_around(tile: Tile, at: Int) {
  require tile.is_checked(), 0 <= at < tile.blocks * block_size

  spec block = at / block_size
  spec k = at % block_size
  spec now = tile.kinds.words_at(lead + block)
  spec earlier = tile.kinds.words_at(lead + block - 1)
  spec before = byte_at(tile.text, at - 1)
  claim tile.kinds.has_grammar(block, tile.references[block], tile.numbers[block])
  claim has_bit(now.code, k) == (at < tile.size and is_code(tile.text, at))
  claim if at < tile.size {
    now.describes(k, tile.text[at])
      and has_bit(bits.next(now.hashes, earlier.hashes), k) == (before == '#')
  }

  claim if 0 < at < tile.size {
    has_bit(bits.next(now.minuses, earlier.minuses), k) == (before == '-')
      and has_bit(bits.next(now.all(), earlier.all()), k) == is_in_word(before)
      and has_bit(bits.next(now.needing_digits(), earlier.needing_digits()), k)
        == (before is '#' | '-' | '.' and is_code(tile.text, at - 1))
  }

  words_describe(tile, block, k)
  if k > 0 {
    words_describe(tile, block, k - 1)
  } else if block > 0 {
    words_describe(tile, block - 1, block_size - 1)
  }
}

proof fn spelling_rules(now: Words, earlier: Words, k: bits.Bit) {
  require now.misspellings(earlier) == 0

  spec is_carried = bits.carries(earlier.of_non_integers(), earlier.digits)
  claim if has_bit(bits.next(now.needing_digits(), earlier.needing_digits()), k) {
    has_bit(now.digits, k)
  }

  claim if has_bit(now.points, k) and has_bit(now.code, k) {
    not has_bit(bits.next_past(now.of_non_integers(), now.digits, is_carried), k)
  }

  claim now.all() & now.code != all_bits
}

proof fn no_stray_points(signs: u64, points: u64, late: u64, early: u64, letters: u64, code: u64) {
  claim if (signs | (points & (late | early)) | letters) & code == 0 { points & code & late == 0 }
}

proof fn sign_has_digit(tile: Tile, at: Int) {
  require tile.is_checked(),
    0 <= at < tile.size,
    is_code(tile.text, at),
    tile.text[at] is '#' | '-' | '.'

  claim at + 1 < tile.size, amounts.is_digit(tile.text[at + 1]), is_code(tile.text, at + 1)

  block = (at + 1) / block_size
  words_around(tile, at + 1)
  spelling_rules(
    tile.kinds.words_at(lead + block),
    tile.kinds.words_at(lead + block - 1),
    (at + 1) % block_size,
  )
}

// What the lexer makes of a byte follows from the byte before it.
proof fn state_at(tile: Tile, at: Int) {
  require tile.is_cut(), 0 < at <= tile.size

  spec state = state_after(:blank, tile.text[..at])
  spec byte = tile.text[at - 1]
  claim zone_of(state) == zone_at(tile.text, at)
  claim (state is :hash) == (byte == '#' and is_code(tile.text, at - 1))
  claim (state is :minus) == (byte == '-' and is_code(tile.text, at - 1))
  claim if state is :word | :hash | :reference | :minus | :integer | :point | :decimal {
    is_in_word(byte)
  }
}

proof fn marks_references(tile: Tile, at: Int) {
  require tile.is_checked(), 0 <= at < tile.blocks * block_size

  claim is_marked(tile.references, at)
    == (at < tile.size and state_after(:blank, tile.text[..at]) is :hash)
  claim is_marked(tile.references, at)
    == (0 < at < tile.size and tile.text[at - 1] == '#' and is_code(tile.text, at - 1))

  words_around(tile, at)
  prove is_marked(tile.references, at)
    == (at < tile.size and is_code(tile.text, at) and byte_at(tile.text, at - 1) == '#')
  if 0 < at < tile.size { state_at(tile, at) }
}

proof fn number_rule(now: Words, earlier: Words, numbers: u64, k: bits.Bit) {
  require now.has_numbers(earlier, numbers), has_bit(numbers, k)

  claim has_bit(now.digits, k), has_bit(now.code, k)
  claim has_bit(bits.next(now.minuses, earlier.minuses), k)
    or not has_bit(bits.next(now.all(), earlier.all()), k)
}

proof fn marks_numbers(tile: Tile, at: Int) {
  require tile.is_checked(), 0 <= at < tile.blocks * block_size, is_marked(tile.numbers, at)

  claim at < tile.size,
    is_code(tile.text, at),
    amounts.is_digit(tile.text[at]),
    byte_at(tile.text, at - 1) != '#'
  claim state_after(:blank, tile.text[..at]) is not :integer
  claim state_after(:blank, tile.text[..at + 1]) is :integer

  block = at / block_size
  words_around(tile, at)
  number_rule(
    tile.kinds.words_at(lead + block),
    tile.kinds.words_at(lead + block - 1),
    tile.numbers[block],
    at % block_size,
  )
  if at > 0 { state_at(tile, at) }
}

proof fn number_is_code(text: [u8], start: Int, end: Int) {
  require 0 <= start < end <= text.size, is_code(text, start)
  require every at in start + 1..end { amounts.is_digit(text[at]) or text[at] == '.' }
  decreases end - start

  claim every at in start..end { is_code(text, at) }

  if end > start + 1 { number_is_code(text, start, end - 1) }
}

proof fn kinds_are_apart(tile: Tile, block: Int) {
  require tile.is_cut(), 0 <= block, block * block_size < tile.size

  spec words = tile.kinds.words_at(lead + block)
  claim words.of_non_integers() & words.digits == 0
  claim every k in 0..block_size {
    has_bit(words.digits, k) == amounts.is_digit(tile.text[block * block_size + k])
  } by {
    words_describe(tile, block, k)
  }

  prove every k in 0..block_size { not has_bit(words.of_non_integers() & words.digits, k) }
}

proof fn no_block_of_digits(tile: Tile, block: Int) {
  require tile.is_checked(), 0 <= block, (block + 1) * block_size <= tile.size

  spec start = block * block_size
  claim not every at in start..start + block_size {
    is_code(tile.text, at) and amounts.is_digit(tile.text[at])
  }

  words = tile.kinds.words_at(lead + block)
  k = (~(words.all() & words.code)).trailing_zeros()
  words_describe(tile, block, k)
}

// After a # or a point, the digits don't end with a point.
proof fn no_later_point(tile: Tile, mark: Int, end: Int) {
  require tile.is_checked(), 0 <= mark < end < tile.size
  require is_code(tile.text, mark), tile.text[mark] is '#' | '.'
  require every at in mark + 1..end { amounts.is_digit(tile.text[at]) }

  claim tile.text[end] != '.'

  if tile.text[end] != '.' { return }
  (block, k) = (end / block_size, end % block_size)
  (now, earlier) = (tile.kinds.words_at(lead + block), tile.kinds.words_at(lead + block - 1))
  is_carried = bits.carries(earlier.of_non_integers(), earlier.digits)
  number_is_code(tile.text, mark, end + 1)
  words_around(tile, end)
  spelling_rules(now, earlier, k)
  words_describe(tile, mark / block_size, mark % block_size)
  kinds_are_apart(tile, block)
  if mark / block_size == block {
    bits.passes_run(now.of_non_integers(), now.digits, is_carried, mark % block_size, k)
  } else if mark / block_size == block - 1 {
    kinds_are_apart(tile, block - 1)
    bits.passes_run(earlier.of_non_integers(), earlier.digits, false, mark % block_size, block_size)
    bits.passes_run(now.of_non_integers(), now.digits, is_carried, -1, k)
  } else {
    no_block_of_digits(tile, block - 1)
  }
}

// After a # or a point, there are only digits up to the end of the number.
proof fn only_digits_follow(tile: Tile, mark: Int, end: Int) {
  require tile.is_checked(), 0 <= mark < end <= tile.size
  require is_code(tile.text, mark), tile.text[mark] is '#' | '.'
  require every at in mark + 1..end { amounts.is_digit(tile.text[at]) or tile.text[at] == '.' }
  decreases end - mark

  claim every at in mark + 1..end { amounts.is_digit(tile.text[at]) }

  if end > mark + 1 {
    only_digits_follow(tile, mark, end - 1)
    no_later_point(tile, mark, end - 1)
  }
}

proof fn number_is_whole(tile: Tile, start: Int) {
  require tile.is_checked(), 0 <= start < tile.size
  require is_code(tile.text, start), amounts.is_digit(tile.text[start])
  require byte_at(tile.text, start - 1) != '#' or is_code(tile.text, start - 1)

  spec number = number_at(tile.text, start)
  claim starts_number(tile.text, start), start + number.size < tile.size

  end = start + number.size
  number_is_code(tile.text, start, end)
  point = start + number.find_or_end('.')
  if point < end {
    sign_has_digit(tile, point)
    only_digits_follow(tile, point, end)
  }

  if byte_at(tile.text, start - 1) == '#' { only_digits_follow(tile, start - 1, end) }
}

proof fn numbers_are_whole(tile: Tile) {
  require tile.is_checked()

  claim tile.has_whole_numbers()

  prove every at in 0..tile.blocks * block_size {
    if is_marked(tile.references, at) or is_marked(tile.numbers, at) {
      starts_number(tile.text, at) and at + number_at(tile.text, at).size < tile.size
    }
  } by {
    marks_references(tile, at)
    if is_marked(tile.references, at) {
      sign_has_digit(tile, at - 1)
    } else {
      marks_numbers(tile, at)
    }

    number_is_whole(tile, at)
  }
}
