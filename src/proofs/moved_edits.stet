// Follows one coordinate through the columns, from its old text to its new.

part of moved_edits

spec fn stands_for(wide: Wide, offset: Offset?) -> Bool {
  if offset is some(exact) { wide.stands_for(exact.amount()) } else { wide.rest.lost != 0 }
}

spec fn signed_number_at(text: [u8], start: Int) -> [u8] {
  if text.get(start - 1) == '-' { ['-'] + number_at(text, start) } else { number_at(text, start) }
}

spec fn MovedEdits.has_gathered(
  self,
  index: Int,
  text: [u8; max_size + tile.padding],
  start: Int,
  coordinates: Coordinates,
  is_scaled: Bool,
) -> Bool {
  require 0 <= index < edits_per_batch

  0 < start < max_size
    and @codes[index] == coordinates.code_at(start)
    and @old_sign_size[index] == Int(text[start - 1] == '-')
    and @old_top[index] == top_at(text, start, is_scaled).0
    and @old_top_size[index] == top_at(text, start, is_scaled).1
    and @rest_starts[index] == start + @old_top_size[index]
}

// Whether it's what the vector code keeps of this text.
spec fn is_stored(stored: WideText, text: WideText) -> Bool {
  stored.rest.size == 0 or (text.rest.lost == 0 and if text.fits() { stored == text })
}

spec fn ShortMove.rounded(self, sum: Wide) -> Wide {
  if @steps.rounding is some(wanted) { wanted.of_wide(sum) } else { sum }
}

spec fn MovedEdits.has_moved(self, index: Int, move: ShortMove) -> Bool {
  require 0 <= index < edits_per_batch

  is_stored(@text_at(index), move.rounded(@sum_at(index, move)).spell())
    and @old_size[index] == (@old_top_size[index] + @rests.old_size[index]) % 32
}

// What follows the top is a number with eight whole digits, and the two make up the whole number.
proof fn top_is_split_off(text: [u8], start: Size, is_scaled: Bool) {
  require start + 24 <= text.size, starts_number(text, start)

  spec top = top_at(text, start, is_scaled).0
  spec size = Int(top_at(text, start, is_scaled).1)
  spec number = number_at(text, start)
  spec rest = number_at(text, start + size)
  claim 0 <= size < 8, starts_number(text, start + size), number.size == size + rest.size
  claim digits.are_digits(top), top == 0 or not is_scaled
  claim amount_of(number).places == amount_of(rest).places
  claim amount_of(number).units
    == digits.number_in(top) * pow10(8 + amount_of(rest).places) + amount_of(rest).units

  if size == 0 { return }

  first = digits.toggle_text(text.load_le64(start))
  second = digits.toggle_text(text.load_le64(start + 8))
  prove size == digits.leading_count(second)
  prove digits.leading_count(first) == 8
  prove every at in 0..8 { digits.byte_at(first, at) == text[start + at] ^ '0' }
  prove every at in 0..8 { digits.byte_at(second, at) == text[start + 8 + at] ^ '0' }
  prove every at in 0..8 + size { amounts.is_digit(text[start + at]) }
  prove not amounts.is_digit(text[start + 8 + size])
  prove number.size >= 8 + size
  prove number.find_or_end('.') == 8 + size
  prove rest == number[size..]
  prove rest.find_or_end('.') == 8

  places = amount_of(number).places
  kept = number[..8 + size] + number[number.size - places..]
  prove amounts.all_digits(kept)
  amounts.with_point_reads_back(kept, places)
  amounts.with_point_reads_back(kept[size..], places)
  prove amounts.with_point(kept, places) == number
  prove amounts.with_point(kept[size..], places) == rest
  amounts.value_of_joined(kept[..size], kept[size..])
  prove kept[..size] + kept[size..] == kept

  prove every at in 0..8 {
    digits.byte_at(top, at) == if at + size < 8 { 0 } else { text[start + at + size - 8] ^ '0' }
  }

  digits.text_reads_back(top)
  amounts.leading_zeros(digits.text_of(top), 8 - size)
  prove digits.text_of(top)[8 - size..] == kept[..size]
}

proof fn moved_is_right(
  found: MovedEdit,
  length: Wide,
  rest_size: u64,
  text: [u8],
  start: Size,
  move: ShortMove,
) {
  require start > 0, start + 24 <= text.size, starts_number(text, start)

  spec top_size = Int(top_at(text, start, move.is_scaled).1)
  spec offset = move.offset_for(found.code)

  require length.top == top_at(text, start, move.is_scaled).0
  require found.old_sign_size == Int(text[start - 1] == '-'),
    length.is_negative == (text[start - 1] == '-')
  require edits.is_read(length.rest, rest_size, number_at(text, start + top_size), move.steps)
  require found.old_size == (top_size + rest_size) % 32
  require is_stored(found.new, move.rounded(length.plus(offset)).spell())

  claim found.is_right(text, start, move)

  axis = found.code.axis() else return
  if found.new.rest.size == 0 { return }

  sum = length.plus(offset)
  top_is_split_off(text, start, move.is_scaled)
  prove stands_for(offset, move.exact.along(axis))
  exact = move.exact.along(axis) else return
  number = number_at(text, start)
  scaled = move.steps.scale.apply(amount_of(signed_number_at(text, start)))
  amounts.minus_negates(number)
  pow10_of_sum(8, amount_of(number).places)
  prove Amount { units: length.size(), places: 16 }.equals(
    move.steps.scale.apply(amount_of(number))
  )
  prove length.amount().equals(scaled)
  amounts.sum_of_equals(length.amount(), scaled, offset.amount(), exact.amount())
  moved = scaled.plus(exact.amount())
  if move.steps.rounding is some(wanted) {
    short_rounding.agrees_with_plain(wanted, sum.size(), sum.is_negative, moved)
  }

  amounts.one_spelling(move.rounded(sum).amount(), rounding.rounded(moved, move.steps.decimals()))
}
