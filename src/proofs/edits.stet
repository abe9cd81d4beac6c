// Follows one number through the columns, from its old text to its new.

part of edits

data OldText { byte_before: u64, first: u64, second: u64, third: u64 }

spec fn text_at(text: [u8], start: Int) -> OldText {
  if not (0 < start <= text.size - 24) {
    return OldText { byte_before: 0, first: 0, second: 0, third: 0 }
  }

  OldText {
    byte_before: text[start - 1],
    first: text.load_le64(start),
    second: text.load_le64(start + 8),
    third: text.load_le64(start + 16),
  }
}

spec fn Edits.old_text(self, index: Int) -> OldText {
  require 0 <= index < edits_per_batch

  OldText {
    byte_before: @byte_before[index],
    first: @whole[index],
    second: @high[index],
    third: @low[index],
  }
}

spec fn OldText.parsed(self) -> (Short, u64) { short_lengths.parse(@first, @second, @third) }

spec fn OldText.parsed_whole(self) -> (Short, u64) { short_lengths.parse_whole(@first, @second) }

spec fn Edits.has_old(self, index: Int, text: OldText, parsed: (Short, u64)) -> Bool {
  require 0 <= index < edits_per_batch

  @old_size[index] == parsed.1 & 31
    and @old_number[index] == reference_in(parsed.0, text.byte_before)
}

spec fn is_highest(numbers: [u64], highest: u64) -> Bool {
  (every number in numbers { digits.order(number) <= highest })
    and (highest == 0 or any number in numbers { digits.order(number) == highest })
}

proof fn highest_has_most_value(numbers: [u64], highest: u64) {
  require is_highest(numbers, highest), every number in numbers { are_digits(number) }

  claim are_digits(digits.order(highest))
  claim every number in numbers { number_in(number) <= number_in(digits.order(highest)) }

  prove are_digits(digits.order(highest))
  prove every number in numbers { number_in(number) <= number_in(digits.order(highest)) } by {
    digits.order_is_by_value(digits.order(highest), number)
  }
}

proof fn shifted_is_right(spelled: Spelled, old_number: u64, shift: Shift) {
  require spelled.spells(shifted(old_number, shift)), spelled.size != 0
  require old_number == 0 or are_digits(old_number)

  claim old_number != 0, spelled.fits()
  claim shift.renumbering.target(number_in(old_number)) is some(joined)
    and spelled.text() == signed_decimal(joined)

  number = shifted(old_number, shift)
  joined = number_in(number.whole)
  prove number.is_valid() and number.units() == joined * pow10(16)
  amounts.more_places(amounts.Amount { units: joined, places: 0 }, 16)
  prove amounts.unsigned(joined, 0) == signed_decimal(joined)
}

proof fn reference_is_right(found: Edit, text: [u8], start: Size, shift: Shift) {
  spec before = text_at(text, start)

  require 0 < start <= text.size - 24, starts_number(text, start)
  require found.old_size == before.parsed_whole().1 & 31
  require found.old_number == reference_in(before.parsed_whole().0, before.byte_before)
  require found.spelled.spells(shifted(found.old_number, shift))

  claim found.is_right(text, start, none, shift.renumbering)

  if text[start - 1] == '#' { short_lengths.parse_whole_is_exact(text, start) }
  prove before.parsed_whole().1 <= 8
  if found.spelled.size != 0 { shifted_is_right(found.spelled, found.old_number, shift) }
}

proof fn either_kind_is_right(found: Edit, text: [u8], start: Size, steps: Steps, shift: Shift) {
  spec before = text_at(text, start)
  spec converted = before.parsed().0.scaled(steps)
  spec length = converted.rounded(steps)

  require 0 < start <= text.size - 24, starts_number(text, start)
  require found.old_size == before.parsed().1 & 31
  require found.old_number == reference_in(before.parsed().0, before.byte_before)
  require found.spelled.spells(either_kind(length, before.byte_before, found.old_number, shift))

  claim found.is_right(text, start, steps, shift.renumbering)

  number = number_at(text, start)
  short_lengths.parse_is_exact(text, start)
  prove if before.parsed().0.lost == 0 { found.old_size == number.size }
  if found.spelled.size == 0 { return }

  if text[start - 1] == '#' {
    shifted_is_right(found.spelled, found.old_number, shift)
  } else {
    short_lengths.scaling_is_exact(before.parsed().0, steps, amounts.amount_of(number))
    if steps.rounding is some(wanted) {
      short_rounding.agrees_with_plain(
        wanted,
        converted.units(),
        false,
        steps.scale.apply(amounts.amount_of(number)),
      )
    }

    length_is_right(length, number, steps)
  }
}

proof fn length_is_right(length: Short, number: [u8], steps: Steps) {
  spec scaled = rounding.rounded(steps.scale.apply(amounts.amount_of(number)), steps.decimals())

  require amounts.is_number(number), amounts.sign_size(number) == 0
  require length.lost == 0, length.stands_for(scaled)

  spec text = amounts.unsigned(length.units(), 16)
  claim text == new_length(number, steps.scale, none, steps.decimals())
  claim if length.whole | length.high | length.low != 0 {
    ['-'] + text == new_length(['-'] + number, steps.scale, none, steps.decimals())
  }

  amounts.minus_negates(number)
  amounts.one_spelling(amounts.Amount { units: length.units(), places: 16 }, scaled)
  if length.whole | length.high | length.low != 0 {
    digits.only_zero_is_zero(length.whole)
    digits.only_zero_is_zero(length.high)
    digits.only_zero_is_zero(length.low)
    prove length.units() > 0
    prove length.units() * pow10(scaled.places) > 0
  }
}

proof fn length_is_read(length: Short, old_size: u64, text: [u8], start: Size, steps: Steps) {
  spec parsed = text_at(text, start).parsed()

  require 0 < start <= text.size - 24, starts_number(text, start)
  require length == parsed.0.scaled(steps), old_size == parsed.1 & 31

  claim is_read(length, old_size, number_at(text, start), steps)

  short_lengths.parse_is_exact(text, start)
  short_lengths.scaling_is_exact(parsed.0, steps, amounts.amount_of(number_at(text, start)))
}
