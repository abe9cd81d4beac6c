// Works out the new text for a batch of references and lengths.
//
// Their bytes are gathered into columns, so that each step is a loop that becomes vector code.

import ./digits
import ./short_lengths { Short, Steps }
import ./short_references { Shift }
import ./tile { Tile, max_size }

// With more, the compiler makes no AVX-512 version of the loops (see `stet build -v`).
pub const batch_size = 256

// The most bytes that a short number has, before or after.
pub const max_text_size = 24

pub type Count = Int where 0 <= it <= batch_size

// The loops run over whole vectors of this many, since any left over would be done one at a time.
const lanes = 8

type Column = [u64; batch_size]

// A size is at most `max_text_size`, so `& 31` loses nothing. A guard would stop the vector code.
type Small = u64 where it < 32
type Sizes = [Small; batch_size]

pub type Edits {
  // These three hold each number's old text, then its digits, and at last its new text.
  pub readonly whole: Column = [0; batch_size],
  pub readonly high: Column = [0; batch_size],
  pub readonly low: Column = [0; batch_size],
  pub readonly whole_size: Sizes = [0; batch_size],
  pub readonly new_size: Sizes = [0; batch_size],  // 0 if the new text has to come from elsewhere
  pub readonly old_size: Sizes = [0; batch_size],
  pub readonly old_number: Column = [0; batch_size],  // a short reference's digits, or else 0
  lost: Column = [0; batch_size],
  byte_before: Column = [0; batch_size],
}

pub fn Edits.new() -> Edits { Edits {} }

// Takes the offsets of the first digits. Returns the highest short reference, or 0.
pub fn Edits.compute(edit self, tile: Tile, offsets: [u16], steps: Steps?, shift: Shift) -> Int {
  require offsets.size <= batch_size

  padded = offsets.size.round_up(lanes)
  @gather(tile, offsets)
  @byte_before[offsets.size..padded].fill(0)
  highest = if steps is some(needed) {
    @convert(padded, needed)
    @spell_both_kinds(padded, shift)
  } else {
    @spell_references(padded, shift)
  }

  Int(digits.value(digits.order(highest)))
}

fn Edits.gather(edit self, tile: Tile, offsets: [u16]) {
  require offsets.size <= batch_size

  for index, offset in offsets {
    start = Int(offset)
    if not (0 < start <= max_size) { panic("a digit is inside the tile") }
    @byte_before[index] = tile.text[start - 1]
    @whole[index] = tile.text.load_le64(start)
    @high[index] = tile.text.load_le64(start + 8)
    @low[index] = tile.text.load_le64(start + 16)
  }
}

inline fn Edits.short_at(self, index: Int) -> Short {
  Short { whole: @whole[index], high: @high[index], low: @low[index], lost: @lost[index] }
}

inline fn Edits.set_short(edit self, index: Int, length: Short) {
  @whole[index] = length.whole
  @high[index] = length.high
  @low[index] = length.low
  @lost[index] = length.lost
}

// Converts the references too, which is quicker than telling them apart.
simd fn Edits.convert(edit self, count: Count, steps: Steps) {
  for index in 0..count {
    (length, size) = short_lengths.parse(@whole[index], @high[index], @low[index])
    @set_short(index, length)
    @old_size[index] = size & 31
    is_reference = (@byte_before[index] == '#') & (length.lost == 0)
    @old_number[index] = if is_reference { length.whole } else { 0 }
  }

  right = steps.places_right
  if right > 0 {
    for index in 0..count { @set_short(index, @short_at(index).move_point_right(right)) }
  } else if right < 0 {
    for index in 0..count { @set_short(index, @short_at(index).move_point_left(-right)) }
  }

  if steps.multiplier != 1 {
    for index in 0..count { @set_short(index, @short_at(index).times(steps.multiplier)) }
  }
}

// Returns the highest reference, as `digits.order` gives it.
simd fn Edits.spell_both_kinds(edit self, count: Count, shift: Shift) -> u64 {
  var highest: u64 = 0
  for index in 0..count {
    length = @short_at(index)
    is_reference = @byte_before[index] == '#'
    is_minus_zero = (@byte_before[index] == '-') & (length.whole | length.high | length.low == 0)
    highest = max(highest, digits.order(@old_number[index]))
    (number, lost) = shift.apply(@old_number[index])
    @spell(index, Short {
      whole: if is_reference { number } else { length.whole },
      high: if is_reference { 0 } else { length.high },
      low: if is_reference { 0 } else { length.low },
      lost: if is_reference { lost } else if is_minus_zero { 1 } else { length.lost },
    })
  }

  highest
}

// This is all that a model needs if it's already in the output's unit.
simd fn Edits.spell_references(edit self, count: Count, shift: Shift) -> u64 {
  var highest: u64 = 0
  for index in 0..count {
    (parsed, size) = short_lengths.parse_whole(@whole[index], @high[index])
    is_reference = (@byte_before[index] == '#') & (parsed.lost == 0)
    @old_size[index] = size & 31
    @old_number[index] = if is_reference { parsed.whole } else { 0 }
    highest = max(highest, digits.order(@old_number[index]))
    (number, lost) = shift.apply(@old_number[index])
    @spell(index, Short { whole: number, high: 0, low: 0, lost })
  }

  highest
}

inline fn Edits.spell(edit self, index: Int, number: Short) {
  spelled = number.spell()
  @whole[index] = spelled.whole
  @high[index] = spelled.high
  @low[index] = spelled.low
  @whole_size[index] = spelled.whole_size & 31
  @new_size[index] = if spelled.lost == 0 { spelled.size & 31 } else { 0 }
}
