// Writes out a tile that has been checked, with its references shifted and its lengths converted.

part proofs/rewriter

import ./amounts { of_numbers, starts_number }
import ./bits { is_marked }
import ./edits { Count, Edits, batch_size, max_text_size }
import ./lengths { Scale, unscaled }
import ./numbering { Highest, Renumbering }
import ./page { Page }
import ./parser
import ./problems { Problem }
import ./short_lengths { Steps }
import ./short_references { SharedNumbers, Shift }
import ./spelling
import ./tile { Masks, Offset, Tile, max_blocks, max_size }

// What's to be done to one model's numbers.
pub type Rules {
  scale: Scale,
  steps: Steps?,  // none if the lengths keep their spelling
  renumbering: Renumbering,
  shift: Shift,
  shared: SharedNumbers,
}

pub fn Rules.new(scale: Scale, renumbering: Renumbering) -> Rules {
  Rules {
    scale,
    steps: if scale == unscaled { none } else { short_lengths.steps_of(scale) },
    renumbering,
    shift: short_references.shift_of(renumbering),
    shared: SharedNumbers.new(renumbering),
  }
}

// Every edit takes two bytes.
const most_edits = max_size / 2
const edits_at_once = 10

// The text before an edit is copied this many bytes at a time, and any excess is written over.
const copy_size = 64

// The most that writing one edit may touch, from the start of the last copy before it.
const edit_room = copy_size + 2 * max_text_size

pub type Rewriter {
  edited: Masks = [0; max_blocks],
  offsets: [u16; most_edits + edits_at_once] = [0; most_edits + edits_at_once],
  batch: Edits = Edits.new(),
  long_text: List<u8> = [],
}

pub fn Rewriter.new() -> Rewriter { Rewriter {} }

// The first digits of a tile's references, and of its lengths if those change.
pub spec fn edited_digits(tile: Tile, lengths: Masks, is_scaled: Bool) -> [Int] {
  bits.all_marked(edited_masks(tile, lengths, is_scaled))
}

spec fn edited_masks(tile: Tile, lengths: Masks, is_scaled: Bool) -> [u64] {
  range_list(0, tile.blocks)
    .map(block => tile.references[block] | if is_scaled { lengths[block] } else { 0 })
}

// Adds the tile to `out`, and returns the highest number that it defines or refers to.
pub fn Rewriter.rewrite(
  edit self,
  tile: Tile,
  lengths: Masks,
  rules: Rules,
  edit out: Page,
) -> Highest fails Problem {
  proved require tile.has_whole_numbers(), tile.may_have(lengths)

  count = @list_edits(tile, lengths, rules.steps is not none)
  spec starts = edited_digits(tile, lengths, rules.steps is not none)
  proof edits_start_numbers(tile, lengths, rules.steps is not none)
  var copied: Offset = 0, highest: Highest = 0
  for first in 0..count by batch_size {
    offsets = @offsets[first..min(first + batch_size, count)]
    prove every index, offset in offsets { offset == starts[first + index] }
    highest = max(highest, @batch.compute(tile, offsets, rules.steps, rules.shift))
    var next: Count = 0
    loop {
      unchanged = offsets[offsets.size - 1] - copied
      out.make_room(unchanged + (offsets.size - next) * max_text_size + edit_room)
      (next, copied, out.size) = write_short_edits(
        tile,
        offsets,
        @batch,
        rules.shared,
        next,
        copied,
        out.size,
        edit out.room,
      )
      if next == offsets.size { break }

      copied = write_long_edit(tile, offsets[next], rules, edit highest, edit @long_text, edit out)
      next += 1
      if next == offsets.size { break }
    }
  }

  out.add(tile.text[copied..tile.size])
  highest
}

simd fn Rewriter.list_edits(edit self, tile: Tile, lengths: Masks, is_scaled: Bool) -> Size {
  spec starts = edited_digits(tile, lengths, is_scaled)
  claim result == starts.size, bits.lists(@offsets, starts, result)

  for block in 0..tile.blocks {
    invariant every done in 0..block {
      @edited[done] == edited_masks(tile, lengths, is_scaled)[done]
    }

    @edited[block] = tile.references[block] | if is_scaled { lengths[block] } else { 0 }
  }

  prove @edited[..tile.blocks] == edited_masks(tile, lengths, is_scaled)
  bits.list_offsets(@edited[..tile.blocks], edits_at_once, edit @offsets)
}

// Writes edits, each after the text before it, until it comes to one whose new text it lacks.
// Returns which that is, and how far it has copied the tile and filled `out`.
simd fn write_short_edits(
  tile: Tile,
  offsets: [u16],
  batch: Edits,
  shared: SharedNumbers,
  first: Count,
  copied_before: Offset,
  filled_before: Size,
  edit out: [u8],
) -> (Count, Offset, Size) {
  require offsets.size <= batch_size

  var copied = Int(copied_before), filled = Int(filled_before)
  for index in first..offsets.size {
    start = Int(offsets[index])
    if not (0 <= copied <= start <= max_size) { panic("edits are in order, and inside the tile") }
    while start - copied > copy_size {
      copy_block(tile.text[copied..], edit out[filled..])
      (copied, filled) = (copied + copy_size, filled + copy_size)
    }

    gap = start - copied
    edit room = out[filled..filled + edit_room]
    copy_block(tile.text[copied..], edit room)
    filled += gap
    if batch.new_size[index] != 0 {
      point = gap + Int(batch.whole_size[index])
      room.store_le64(gap, batch.whole[index])
      room.store_le64(point, batch.high[index])
      room.store_le64(point + 8, batch.low[index])
      filled += Int(batch.new_size[index])
    } else if shared.find(batch.old_number[index]) is some((text, size)) {
      room.store_le64(gap, text)
      filled += size
    } else {
      return (index, start, filled)
    }

    copied = start + Int(batch.old_size[index])
  }

  (offsets.size, copied, filled)
}

inline fn copy_block(from: [u8], edit to: [u8]) { to[..copy_size].copy_from(from[..copy_size]) }

// Writes any reference or length the plain way, and returns where it ends. Its # or its minus sign
// has been copied already.
fn write_long_edit(
  tile: Tile,
  first_digit: Offset,
  rules: Rules,
  edit highest: Highest,
  edit text: List<u8>,
  edit out: Page,
) -> Offset fails Problem {
  has_sign = tile.text[first_digit - 1] is '#' | '-'
  end = tile.text.skip(first_digit, of_numbers)
  token = tile.text[first_digit - Int(has_sign)..end]
  text.clear()
  if token[0] == '#' {
    number = parser.parse_number(token)
    spelling.add_reference(rules.renumbering.look_up(number), edit text)
    highest = max(highest, number)
  } else {
    spelling.add_length(token, rules.scale, edit text)
  }

  out.truncate(out.size - Int(has_sign))
  out.add(text)
  end
}
