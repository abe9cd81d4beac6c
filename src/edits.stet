// Works out the new text for a batch of references and lengths.
//
// Their bytes are gathered into columns, so that each step is a loop that becomes vector code.

part proofs/edits

import ./amounts { number_at, starts_number }
import ./digits { are_digits, number_in }
import ./numbering { Renumbering }
import ./rounding
import ./short_lengths { Short, Spelled, Steps }
import ./short_references { Shift }
import ./short_rounding { Rounding }
import ./spelling { named_at, new_length }
import ./tile { Tile, max_size }

// With more, the compiler makes no AVX-512 version of the loops (see `stet build -v`).
pub const edits_per_batch = 256

// The most bytes that a short number has, before or after.
pub const max_text_size = 24

pub type Count = Int where 0 <= it <= edits_per_batch

// The loops run over whole vectors of this many, since any left over would be done one at a time.
pub const lanes = 8

pub type Column = [u64; edits_per_batch]

// A size is at most `max_text_size`, so `& 31` loses nothing. A guard would stop the vector code.
pub type Small = u64 where it < 32
pub type Sizes = [Small; edits_per_batch]

pub type Edits {
  // These three hold each number's old text, then its digits, and at last its new text.
  pub readonly whole: Column = [0; edits_per_batch],
  pub readonly high: Column = [0; edits_per_batch],
  pub readonly low: Column = [0; edits_per_batch],
  pub readonly whole_size: Sizes = [0; edits_per_batch],
  // 0 if the new text has to come from elsewhere
  pub readonly new_size: Sizes = [0; edits_per_batch],
  pub readonly old_size: Sizes = [0; edits_per_batch],
  pub readonly old_number: Column = [0; edits_per_batch],  // a short reference's digits, or else 0
  lost: Column = [0; edits_per_batch],
  byte_before: Column = [0; edits_per_batch],
}

pub fn Edits.new() -> Edits { Edits {} }

// What's been worked out for one number.
pub data Edit { spelled: Spelled, old_size: u64, old_number: u64 }

pub spec fn Edits.at(self, index: Int) -> Edit {
  require 0 <= index < edits_per_batch

  Edit { spelled: @spelled_at(index), old_size: @old_size[index], old_number: @old_number[index] }
}

pub inline fn Edits.spelled_at(self, index: Int) -> Spelled {
  require 0 <= index < edits_per_batch

  Spelled {
    whole: @whole[index],
    whole_size: @whole_size[index],
    high: @high[index],
    low: @low[index],
    size: @new_size[index],
    lost: 0,
  }
}

// Whether all that it says is true of the token whose first digit is at `start`.
pub spec fn Edit.is_right(
  self,
  text: [u8],
  start: Int,
  steps: Steps?,
  renumbering: Renumbering,
) -> Bool {
  number = number_at(text, start)
  sign = text.get(start - 1)
  is_spelled = @spelled.size != 0
  (@old_number == 0
      or (sign == '#'
        and are_digits(@old_number)
        and number_in(@old_number) == named_at(text, start)))
    and (@old_size == number.size or (@old_number == 0 and not is_spelled))
    and if is_spelled {
      @spelled.fits()
        and if sign == '#' {
          @old_number != 0
            and renumbering.target(named_at(text, start)) is some(joined)
            and @spelled.text() == signed_decimal(joined)
        } else {
          steps is some(needed)
            and if sign == '-' {
              ['-'] + @spelled.text()
                == new_length(['-'] + number, needed.scale, none, needed.decimals())
            } else {
              @spelled.text() == new_length(number, needed.scale, none, needed.decimals())
            }
        }
    }
}

// Takes the positions of the first digits. Returns the highest short reference, or 0.
pub fn Edits.compute(edit self, tile: Tile, positions: [u16], steps: Steps?, shift: Shift) -> Int {
  require positions.size <= edits_per_batch
  proved require every position in positions { starts_number(tile.text, position) }

  // Any new text is the one that the plain way gives.
  claim every index, position in positions {
    @at(index).is_right(tile.text, position, steps, shift.renumbering)
  }

  claim every index in 0..positions.size { number_in(@old_number[index]) <= result }

  padded = positions.size.round_up(lanes)
  @gather(tile, positions)
  @byte_before[positions.size..padded].fill(0)
  spec gathered = self
  highest = if steps is some(needed) {
    @convert(padded, needed)
    if needed.rounding is some(wanted) { @round(padded, wanted) }
    @spell_both_kinds(padded, shift)
  } else {
    @spell_references(padded, shift)
  }

  prove every index, position in positions {
    @at(index).is_right(tile.text, position, steps, shift.renumbering)
  } by {
    prove gathered.old_text(index) == text_at(tile.text, position)
    if steps is some(needed) {
      either_kind_is_right(@at(index), tile.text, position, needed, shift)
    } else {
      reference_is_right(@at(index), tile.text, position, shift)
    }
  }

  prove every index in 0..padded { are_digits(@old_number[index]) } by {
    prove if index < positions.size {
      @at(index).is_right(tile.text, positions[index], steps, shift.renumbering)
    }
  }

  proof highest_has_most_value(@old_number[..padded], highest)
  Int(digits.value(digits.order(highest)))
}

// Whether it's this number once converted, and has its size as text, unless it's lost.
pub spec fn is_read(length: Short, old_size: Int, number: [u8], steps: Steps) -> Bool {
  length.stands_for(steps.scale.apply(amounts.amount_of(number)))
    and (length.lost != 0 or (old_size == number.size and old_size < max_text_size))
}

// Only reads and converts the numbers, for a caller that will add to them.
pub fn Edits.read_lengths(edit self, tile: Tile, positions: [u16], steps: Steps) {
  require positions.size <= edits_per_batch
  proved require every position in positions { starts_number(tile.text, position) }

  claim every index, position in positions {
    is_read(@short_at(index), @old_size[index], number_at(tile.text, position), steps)
  }

  @gather(tile, positions)
  @convert(positions.size.round_up(lanes), steps)
  prove every index, position in positions {
    is_read(@short_at(index), @old_size[index], number_at(tile.text, position), steps)
  } by {
    length_is_read(@short_at(index), @old_size[index], tile.text, position, steps)
  }
}

fn Edits.gather(edit self, tile: Tile, positions: [u16]) {
  require positions.size <= edits_per_batch

  claim every index, position in positions {
    0 < position <= max_size and @old_text(index) == text_at(tile.text, position)
  }

  for index, position in positions {
    start = Int(position)
    if not (0 < start <= max_size) { panic("a digit is inside the tile") }
    @byte_before[index] = tile.text[start - 1]
    @whole[index] = tile.text.load_le64(start)
    @high[index] = tile.text.load_le64(start + 8)
    @low[index] = tile.text.load_le64(start + 16)
  }
}

pub inline fn Edits.short_at(self, index: Int) -> Short {
  Short { whole: @whole[index], high: @high[index], low: @low[index], lost: @lost[index] }
}

inline fn Edits.set_short(edit self, index: Int, length: Short) {
  @whole[index] = length.whole
  @high[index] = length.high
  @low[index] = length.low
  @lost[index] = length.lost
}

// Converts the references too, which is quicker than telling them apart.
simd fn Edits.convert(edit self, count: Count, steps: Steps) {
  claim every index in 0..count {
    text = (old self).old_text(index)
    @short_at(index) == text.parsed().0.scaled(steps) and @has_old(index, text, text.parsed())
  }

  for index in 0..count {
    invariant every other in 0..count {
      text = (old self).old_text(other)
      if other < index {
        @short_at(other) == text.parsed().0 and @has_old(other, text, text.parsed())
      } else {
        @old_text(other) == text
      }
    }

    (length, size) = short_lengths.parse(@whole[index], @high[index], @low[index])
    @set_short(index, length)
    @old_size[index] = size & 31
    @old_number[index] = reference_in(length, @byte_before[index])
  }

  spec parsed = self
  right = steps.places_right
  if right > 0 {
    for index in 0..count {
      invariant every other in 0..count {
        @short_at(other)
          == if other < index {
            parsed.short_at(other).with_point_moved(steps)
          } else {
            parsed.short_at(other)
          }
      }

      @set_short(index, @short_at(index).move_point_right(right))
    }
  } else if right < 0 {
    for index in 0..count {
      invariant every other in 0..count {
        @short_at(other)
          == if other < index {
            parsed.short_at(other).with_point_moved(steps)
          } else {
            parsed.short_at(other)
          }
      }

      @set_short(index, @short_at(index).move_point_left(-right))
    }
  }

  if steps.multiplier != 1 {
    for index in 0..count {
      invariant every other in 0..count {
        @short_at(other)
          == if other < index {
            parsed.short_at(other).scaled(steps)
          } else {
            parsed.short_at(other).with_point_moved(steps)
          }
      }

      @set_short(index, @short_at(index).times(steps.multiplier))
    }
  }
}

simd fn Edits.round(edit self, count: Count, wanted: Rounding) {
  claim every index in 0..count {
    @short_at(index) == wanted.of_short((old self).short_at(index))
  }

  for index in 0..count { @set_short(index, wanted.of_short(@short_at(index))) }
}

// Returns the highest reference, as `digits.order` gives it.
simd fn Edits.spell_both_kinds(edit self, count: Count, shift: Shift) -> u64 {
  claim is_highest(@old_number[..count], result)
  claim every index in 0..count {
    @spelled_at(index).spells(
      either_kind((old self).short_at(index), @byte_before[index], @old_number[index], shift)
    )
  }

  var highest: u64 = 0
  for index in 0..count {
    invariant is_highest(@old_number[..index], highest)
    invariant every later in index..count { @short_at(later) == (old self).short_at(later) }
    invariant every done in 0..index {
      @spelled_at(done).spells(
        either_kind((old self).short_at(done), @byte_before[done], @old_number[done], shift)
      )
    }

    highest = max(highest, digits.order(@old_number[index]))
    @spell(index, either_kind(@short_at(index), @byte_before[index], @old_number[index], shift))
  }

  highest
}

// This is all that a model needs if its lengths keep their spelling.
simd fn Edits.spell_references(edit self, count: Count, shift: Shift) -> u64 {
  claim is_highest(@old_number[..count], result)
  claim every index in 0..count {
    text = (old self).old_text(index)
    @has_old(index, text, text.parsed_whole())
      and @spelled_at(index).spells(shifted(@old_number[index], shift))
  }

  var highest: u64 = 0
  for index in 0..count {
    invariant is_highest(@old_number[..index], highest)
    invariant every later in index..count { @old_text(later) == (old self).old_text(later) }

    (parsed, size) = short_lengths.parse_whole(@whole[index], @high[index])
    @old_size[index] = size & 31
    @old_number[index] = reference_in(parsed, @byte_before[index])
    highest = max(highest, digits.order(@old_number[index]))
    @spell(index, shifted(@old_number[index], shift))
  }

  highest
}

// Returns 0 unless it's a short reference.
inline fn reference_in(parsed: Short, byte_before: u64) -> u64 {
  if (byte_before == '#') & (parsed.lost == 0) { parsed.whole } else { 0 }
}

inline fn shifted(old_number: u64, shift: Shift) -> Short {
  (number, lost) = shift.apply(old_number)
  Short { whole: number, high: 0, low: 0, lost }
}

// A zero has to lose its minus sign, which is left to the plain way.
inline fn either_kind(length: Short, byte_before: u64, old_number: u64, shift: Shift) -> Short {
  is_reference = byte_before == '#'
  is_minus_zero = (byte_before == '-') & (length.whole | length.high | length.low == 0)
  reference = shifted(old_number, shift)
  Short {
    whole: if is_reference { reference.whole } else { length.whole },
    high: if is_reference { 0 } else { length.high },
    low: if is_reference { 0 } else { length.low },
    lost: if is_reference { reference.lost } else if is_minus_zero { 1 } else { length.lost },
  }
}

inline fn Edits.spell(edit self, index: Int, number: Short) {
  claim @spelled_at(index).spells(number)

  spelled = number.spell()
  @whole[index] = spelled.whole
  @high[index] = spelled.high
  @low[index] = spelled.low
  @whole_size[index] = spelled.whole_size & 31
  @new_size[index] = if spelled.lost == 0 { spelled.size & 31 } else { 0 }
}
