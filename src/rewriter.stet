// Writes out a tile that has been checked, with its references shifted and its lengths converted.
//
// Those edits are made a batch at a time. Their digits are gathered into arrays, worked on by loops
// that become vector code, and then put between copies of the text that stays.

import ./bits
import ./digits
import ./lengths { Scale, unscaled }
import ./numbering { Highest, Number, Renumbering }
import ./page { Page }
import ./parser
import ./problems { Problem }
import ./short_lengths { Short, Steps }
import ./short_references { SharedNumbers, Shift }
import ./spelling
import ./tile { Masks, Offset, Tile, max_blocks, max_size }

// What's to be done to one model's numbers.
pub type Rules {
  scale: Scale,
  steps: Steps,
  renumbering: Renumbering,
  shift: Shift,
  shared: SharedNumbers,
}

pub fn Rules.new(scale: Scale, renumbering: Renumbering) -> Rules {
  Rules {
    scale,
    steps: short_lengths.steps_of(scale),
    renumbering,
    shift: short_references.shift_of(renumbering),
    shared: SharedNumbers.new(renumbering),
  }
}

const most_edits = max_size / 2
const edits_at_once = 10
const batch_size = 256
type Column = [u64; batch_size]

// Text is copied this many bytes at a time, whatever is needed, and the excess is written over.
const copy_size = 64
const max_spelled = 24

pub type Rewriter {
  edited: Masks = [0; max_blocks],
  offsets: [u16; most_edits + edits_at_once] = [0; most_edits + edits_at_once],

  // These three hold each number's old text, then its digits, and at last its new text.
  whole: Column = [0; batch_size],
  high: Column = [0; batch_size],
  low: Column = [0; batch_size],
  lost: Column = [0; batch_size],
  byte_before: Column = [0; batch_size],
  old_number: Column = [0; batch_size],  // as digits, if it's a reference
  old_size: Column = [0; batch_size],
  whole_size: Column = [0; batch_size],
  new_size: Column = [0; batch_size],  // 0 if the number needs a closer look
  highest: Highest = 0,
}

pub fn Rewriter.new() -> Rewriter { Rewriter {} }

// How far the tile's text has been copied, and the output filled.
data Progress { copied: Size, filled: Size }

// Adds the tile to `out`, and returns the highest number that it defines or refers to.
pub fn Rewriter.rewrite(
  edit self,
  tile: Tile,
  lengths: Masks,
  rules: Rules,
  edit out: Page,
) -> Highest fails Problem {
  count = @list_edits(tile, lengths, rules.scale != unscaled)
  var progress = Progress { copied: 0, filled: out.size }
  @highest = 0
  for first in 0..count by batch_size {
    size = min(count - first, batch_size)
    @gather(tile, first, size)
    @compute(size, rules.steps, rules.shift)
    progress = @write_batch(tile, first, size, rules, progress, edit out)
  }

  out.size = progress.filled
  out.add(tile.text[progress.copied..tile.size])
  @highest
}

simd fn Rewriter.list_edits(edit self, tile: Tile, lengths: Masks, is_scaled: Bool) -> Size {
  for block in 0..tile.blocks {
    @edited[block] = tile.references[block] | if is_scaled { lengths[block] } else { 0 }
  }

  bits.list_offsets(@edited[..tile.blocks], edits_at_once, edit @offsets)
}

fn Rewriter.gather(edit self, tile: Tile, first: Size, count: Size) {
  require count <= batch_size, first + count <= most_edits

  for index in 0..count {
    around = tile.text[@offsets[first + index] - 1..][..25]
    @byte_before[index] = around[0]
    @whole[index] = around.load_le64(1)
    @high[index] = around.load_le64(9)
    @low[index] = around.load_le64(17)
  }
}

inline fn Rewriter.short_at(self, index: Int) -> Short {
  Short { whole: @whole[index], high: @high[index], low: @low[index], lost: @lost[index] }
}

inline fn Rewriter.set_short(edit self, index: Int, length: Short) {
  (@whole[index], @high[index], @low[index], @lost[index]) =
    (length.whole, length.high, length.low, length.lost)
}

// Each number is converted as a length and shifted as a reference, and one result is kept.
simd fn Rewriter.compute(edit self, count: Size, steps: Steps, shift: Shift) {
  require count <= batch_size

  for index in 0..count {
    (length, size) = short_lengths.parse(@whole[index], @high[index], @low[index])
    @set_short(index, length)
    @old_size[index] = u64.wrap(size)
    @old_number[index] = if (@byte_before[index] == '#') & (length.lost == 0) {
      length.whole
    } else {
      0
    }
  }

  right = steps.places_right
  if 0 < right < 8 {
    for index in 0..count { @set_short(index, @short_at(index).move_point_right(right)) }
  } else if -8 < right < 0 {
    for index in 0..count { @set_short(index, @short_at(index).move_point_left(-right)) }
  }

  if steps.multiplier != 1 {
    for index in 0..count { @set_short(index, @short_at(index).times(steps.multiplier)) }
  }

  var highest: u64 = 0
  for index in 0..count {
    length = @short_at(index)
    is_reference = @byte_before[index] == '#'
    (number, is_shifted) = shift.apply(@old_number[index])
    highest = max(highest, digits.order(@old_number[index]))
    spelled = Short {
      whole: if is_reference { number } else { length.whole },
      high: if is_reference { 0 } else { length.high },
      low: if is_reference { 0 } else { length.low },
      lost: if is_reference { u64(not is_shifted) } else { length.lost },
    }.spell()

    is_minus_zero = (@byte_before[index] == '-') & (length.whole | length.high | length.low == 0)
    @whole[index] = spelled.whole
    @high[index] = spelled.high
    @low[index] = spelled.low
    @whole_size[index] = u64.wrap(spelled.whole_size)
    @new_size[index] = if (spelled.lost != 0) | is_minus_zero {
      0
    } else {
      u64.wrap(spelled.whole_size + spelled.fraction_size)
    }
  }

  @highest = max(@highest, Int(digits.value(digits.order(highest))))
}

simd fn Rewriter.write_batch(
  edit self,
  tile: Tile,
  first: Size,
  count: Size,
  rules: Rules,
  from: Progress,
  edit out: Page,
) -> Progress fails Problem {
  require 0 < count <= batch_size, first + count <= most_edits

  var copied = from.copied, filled = from.filled
  room = @offsets[first + count - 1] - copied + count * max_spelled + copy_size
  out.room.grow_to(filled + room, 0)
  for index in 0..count {
    start = Int(@offsets[first + index])
    end = filled + start - copied
    loop {
      out.room[filled..filled + copy_size].copy_from(tile.text[copied..copied + copy_size])
      filled += copy_size
      if filled >= end { break }
      copied += copy_size
    }

    edit spelled = out.room[end..end + max_spelled]
    copied = start + Int(@old_size[index] & 31)
    if @new_size[index] != 0 {
      point = Int(@whole_size[index] & 15)
      spelled.store_le64(0, @whole[index])
      spelled.store_le64(point, @high[index])
      spelled.store_le64(point + 8, @low[index])
      filled = end + Int(@new_size[index] & 31)
    } else if rules.shared.find(@old_number[index]) is some((text, size)) {
      spelled.store_le64(0, text)
      filled = end + size
    } else {
      progress = @write_slowly(tile, start, rules, end, edit out)
      (copied, filled) = (progress.copied, progress.filled)
    }
  }

  Progress { copied, filled }
}

const of_numbers = ascii_set("0123456789.")

fn Rewriter.write_slowly(
  edit self,
  tile: Tile,
  first_digit: Size,
  rules: Rules,
  filled: Size,
  edit out: Page,
) -> Progress fails Problem {
  end = tile.text.skip(first_digit, of_numbers)
  has_sign = tile.text[first_digit - 1] is '#' | '-'
  token = tile.text[first_digit - Int(has_sign)..end]
  var text = List<u8>()
  if token[0] == '#' {
    number = parser.parse_number(token)
    var renumbering = rules.renumbering
    spelling.add_reference(renumbering.refer(number), edit text)
    @highest = max(@highest, number)
  } else {
    spelling.add_length(token, rules.scale, edit text)
  }

  start = filled - Int(has_sign)
  out.room.grow_to(start + text.size + max_size + batch_size * max_spelled + copy_size, 0)
  out.room[start..start + text.size].copy_from(text)
  Progress { copied: end, filled: start + text.size }
}
