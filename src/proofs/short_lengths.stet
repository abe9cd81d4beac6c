// Ties the digits of a Short to the text that it's read from, and to the text that it's spelled as.

part of short_lengths

// Parsing reads the whole number and gets its exact value, unless it says that it's lost.
pub proof fn parse_is_exact(text: [u8], start: Size) {
  spec number = number_at(text, start)

  require start + 24 <= text.size, is_number(number)

  spec parsed = parse(text.load_le64(start), text.load_le64(start + 8), text.load_le64(start + 16))
  claim parsed.0.stands_for(amount_of(number))
  claim if parsed.0.lost == 0 { parsed.1 == number.size and number.size < 24 }
  claim if parsed.0.lost == 0 and all_digits(number) { has_whole(parsed.0, number) }

  words = toggled_at(text, start)
  toggled_bytes(text, start)
  prove number.size > 0 and amounts.is_digit(number[0]) and number[0] == text[start]
  prove byte_at(words[0], 0) == byte_among(words[0], words[1], words[2], 0)
  whole_size = leading_count(words[0])
  if parsed.0.lost == 0 {
    reads_number(text, start, whole_size, parsed.1)
    has_value(parsed.0, words, number, whole_size)
  }
}

// The same for a reference, when there are no lengths to convert.
pub proof fn parse_whole_is_exact(text: [u8], start: Size) {
  spec number = number_at(text, start)

  require start + 24 <= text.size, number.size > 0, all_digits(number)

  spec parsed = parse_whole(text.load_le64(start), text.load_le64(start + 8))
  claim if parsed.0.lost == 0 { parsed.1 == number.size and has_whole(parsed.0, number) }

  all_words = toggled_at(text, start)
  words = [all_words[0], all_words[1], u64(0)]
  toggled_bytes(text, start)
  prove every at in 0..16 {
    byte_among(words[0], words[1], 0, at)
      == byte_among(all_words[0], all_words[1], all_words[2], at)
  }

  prove byte_at(words[0], 0) == byte_among(words[0], words[1], 0, 0)
  if parsed.0.lost == 0 {
    size = Int(parsed.1)
    prove every at in 0..size { byte_among(words[0], words[1], 0, at) <= 9 }
    prove if number.size < size { byte_among(words[0], words[1], 0, number.size) <= 9 }
    prove size == number.size
    amounts.with_point_reads_back(number, 0)
    has_value(parsed.0, words, number, size)
  }
}

// The same for a definition's number, if an equals sign follows what's in one word.
pub proof fn one_word_is_exact(text: [u8], start: Size) {
  require start + 24 <= text.size

  spec word = digits.toggle_text(text.load_le64(start))
  spec used = digits.leading_bits(word)
  spec number = number_at(text, start)

  require number.size > 0, all_digits(number), text[start + Int(used >> 3)] == '='

  claim digits.value(digits.align(word, used)) == value_of_digits(number, 10)

  prove is_toggled(byte_at(digits.toggle_text(text.load_le64(start + 8)), 0), text[start + 8])
  parse_whole_is_exact(text, start)
}

// The steps multiply it by exactly the scale.
pub proof fn scaling_is_exact(short: Short, steps: Steps, amount: Amount) {
  require short.stands_for(amount), amount.places >= 0

  claim short.scaled(steps).stands_for(steps.scale.apply(amount))
  claim if short.scaled(steps).lost == 0 { short.lost == 0 }

  if short.scaled(steps).lost != 0 { return }
  (right, places) = (steps.places_right, steps.scale.places)
  (before, moved, after) =
    (short.units(), short.with_point_moved(steps).units(), short.scaled(steps).units())
  prove after == moved * steps.multiplier
  prove moved * pow10(places) == before * pow10(right + places) by {
    if right >= 0 { pow10_of_sum(right, places) } else { pow10_of_sum(-right, right + places) }
  }

  pow10_of_sum(amount.places, places)
}

pub spec fn has_whole(short: Short, digits_text: [u8]) -> Bool {
  are_digits(short.whole) and number_in(short.whole) == value_of_digits(digits_text, 10)
}

spec fn toggled_at(text: [u8], start: Int) -> [u64; 3] {
  require 0 <= start <= text.size - 24

  [
    digits.toggle_text(text.load_le64(start)),
    digits.toggle_text(text.load_le64(start + 8)),
    digits.toggle_text(text.load_le64(start + 16)),
  ]
}

// What toggling has made of a character.
spec fn is_toggled(byte: u8, character: u8) -> Bool {
  (byte <= 9) == amounts.is_digit(character)
    and (byte == point) == (character == '.')
    and (byte > 9 or character == '0' + byte)
}

proof fn toggled_bytes(text: [u8], start: Size) {
  require start + 24 <= text.size

  spec words = toggled_at(text, start)
  claim every at in 0..24 {
    is_toggled(byte_among(words[0], words[1], words[2], at), text[start + at])
  }
}

proof fn reads_number(text: [u8], start: Size, whole_size: Int, size: Int) {
  spec number = number_at(text, start)

  require start + 24 <= text.size, is_number(number)
  require is_one_number(toggled_at(text, start), whole_size, size)

  claim size == number.size, number.find_or_end('.') == whole_size

  words = toggled_at(text, start)
  toggled_bytes(text, start)
  prove every at in 0..size {
    if at == whole_size { text[start + at] == '.' } else { amounts.is_digit(text[start + at]) }
  }

  prove is_toggled(byte_among(words[0], words[1], words[2], size), text[start + size])
  prove number.size >= size
}

proof fn has_value(short: Short, words: [u64; 3], number: [u8], whole_size: Int) {
  require is_number(number), amounts.sign_size(number) == 0, number.find_or_end('.') == whole_size
  require whole_size <= 8, number.size <= whole_size + 16
  require short.is_read_from(words, whole_size, number.size)
  require every at in 0..number.size {
    is_toggled(byte_among(words[0], words[1], words[2], at), number[at])
  }

  claim short.is_valid(), Amount { units: short.units(), places: 16 }.equals(amount_of(number))
  claim if all_digits(number) { has_whole(short, number) }

  places = amount_of(number).places
  kept = number[..whole_size] + number[number.size - places..]
  (start, end) = (8 - whole_size, 8 + places)
  amounts.with_point_reads_back(kept, places)
  prove amounts.with_point(kept, places) == number
  prove every at in 0..24 {
    short.digit(at) == if start <= at < end { kept[at - start] - '0' } else { 0 }
  }

  text_reads_back(short)
  amounts.trailing_zeros(short.text(), end)
  amounts.leading_zeros(short.text()[..end], start)
  prove short.text()[..end][start..] == kept
  pow10_of_sum(16 - places, places)
  prove short.units() == amount_of(number).units * pow10(16 - places)
  if all_digits(number) { prove places == 0 }
}

spec fn Short.text(self) -> [u8] {
  digits.text_of(@whole) + digits.text_of(@high) + digits.text_of(@low)
}

proof fn text_reads_back(short: Short) {
  require short.is_valid()

  claim short.text().size == 24, amounts.all_digits(short.text())
  claim every at in 0..24 { short.text()[at] == '0' + short.digit(at) }
  claim value_of_digits(short.text(), 10) == short.units()

  digits.text_reads_back(short.whole)
  digits.text_reads_back(short.high)
  digits.text_reads_back(short.low)
  amounts.value_of_joined(digits.text_of(short.whole), digits.text_of(short.high))
  amounts.value_of_joined(
    digits.text_of(short.whole) + digits.text_of(short.high),
    digits.text_of(short.low),
  )
}

proof fn moved_digits(lower: Short, higher: Short, places: Places) {
  require every at in 0..24 { higher.digit(at) == lower.digit(at + places) }
  require every at in 0..places { lower.digit(at) == 0 }

  claim higher.is_valid() == lower.is_valid()
  claim if lower.is_valid() { higher.units() == lower.units() * pow10(places) }

  if lower.is_valid() {
    text_reads_back(lower)
    text_reads_back(higher)
    amounts.leading_zeros(lower.text(), places)
    amounts.trailing_zeros(higher.text(), 24 - places)
    prove higher.text()[..24 - places] == lower.text()[places..]
  }
}

proof fn spelled_without_zeros(short: Short, spelled: Spelled, start: Int, end: Int) {
  require short.is_valid(), 0 <= start < 8 <= end < 24
  require (every at in 0..start { short.digit(at) == 0 }), start == 7 or short.digit(start) != 0
  require (every at in end..24 { short.digit(at) == 0 }), end == 8 or short.digit(end - 1) != 0
  require spelled.whole_size == 8 - start, spelled.size == end - start + Int(end > 8)
  require every at in 0..8 - start { byte_at(spelled.whole, at) == '0' + short.digit(start + at) }
  require byte_at(spelled.high, 0) == '.'
  require every at in 1..16 {
    byte_among(spelled.high, spelled.low, 0, at) == '0' + short.digit(at + 7)
  }

  claim spelled.text() == amounts.unsigned(short.units(), 16)

  text_reads_back(short)
  amounts.trimmed_is_shortest(short.text(), start, 8, end)
  wanted = amounts.with_point(short.text()[start..end], end - 8)
  prove every at in 0..spelled.size { spelled.byte(at) == wanted[at] }
}

// Where the digits that it spells end, among a Short's.
spec fn Spelled.end(self) -> Int { 8 + max(@size - @whole_size - 1, 0) }

// Whether what follows its whole part is this number's fraction, in its shortest form.
pub spec fn Spelled.has_fraction_of(self, short: Short) -> Bool {
  @size != @whole_size + 1
    and @end() < 24
    and (every at in @end()..24 { short.digit(at) == 0 })
    and (@end() == 8 or short.digit(@end() - 1) != 0)
    and byte_at(@high, 0) == '.'
    and every at in 1..16 { byte_among(@high, @low, 0, at) == '0' + short.digit(at + 7) }
}

// After more digits, which begin at `start` in `top`, a Short is spelled with all of its whole
// part.
pub proof fn spelled_after_top(top: u64, start: Int, short: Short, spelled: Spelled) {
  require are_digits(top), 0 <= start < 8, byte_at(top, start) != 0
  require every at in 0..start { byte_at(top, at) == 0 }
  require short.is_valid(), spelled.fits(), spelled.has_fraction_of(short)
  require spelled.whole_size == 8, spelled.whole == digits.toggle_text(short.whole)

  claim digits.text_of(top)[start..] + spelled.text()
    == amounts.unsigned(number_in(top) * pow10(24) + short.units(), 16)

  all = digits.text_of(top) + short.text()
  digits.text_reads_back(top)
  text_reads_back(short)
  amounts.value_of_joined(digits.text_of(top), short.text())
  amounts.trimmed_is_shortest(all, start, 16, 8 + spelled.end())
  wanted = amounts.with_point(short.text()[..spelled.end()], spelled.end() - 8)
  prove every at in 0..spelled.size { spelled.byte(at) == wanted[at] }
  prove spelled.text() == wanted
}
