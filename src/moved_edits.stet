// Works out the new text for the coordinates in a batch of edits, in columns as edits.stet does.

import ./coordinates { Coordinates }
import ./digits
import ./edits { Column, Count, Edits, Sizes, batch_size, lanes }
import ./lengths { Scale, unscaled }
import ./moves { Axis, Move }
import ./short_lengths { Spelled, Steps }
import ./short_moves { Wide, WideText }
import ./tile { Tile, max_size }

// The most bytes that a short coordinate has once it's moved.
pub const max_text_size = 33

// A model's scale and its move, as the vector code takes them.
pub type ShortMove { is_scaled: Bool, steps: Steps, x: Wide, y: Wide, z: Wide }

pub fn ShortMove.new(scale: Scale, move: Move) -> ShortMove {
  ShortMove {
    is_scaled: scale != unscaled,
    steps: short_lengths.steps_of(scale),
    x: wide_offset(move, :x),
    y: wide_offset(move, :y),
    z: wide_offset(move, :z),
  }
}

fn wide_offset(move: Move, axis: Axis) -> Wide {
  if move.along(axis) is some(offset) { Wide.of(offset) } else { short_moves.lost }
}

inline fn ShortMove.offset_for(self, code: u64) -> Wide {
  if code == 1 { @x } else if code == 2 { @y } else { @z }
}

pub type MovedEdits {
  pub readonly codes: Column = [0; batch_size],  // as `Coordinates.code_at` gives them
  pub readonly old_sign_size: Sizes = [0; batch_size],
  pub readonly old_size: Sizes = [0; batch_size],
  old_top: Column = [0; batch_size],
  old_top_size: Sizes = [0; batch_size],
  rest_starts: [u16; batch_size] = [0; batch_size],
  rests: Edits = Edits.new(),  // what follows each top, converted but not yet moved

  sign_size: Sizes = [0; batch_size],
  top: Column = [0; batch_size],
  top_size: Sizes = [0; batch_size],
  whole: Column = [0; batch_size],
  whole_size: Sizes = [0; batch_size],
  high: Column = [0; batch_size],
  low: Column = [0; batch_size],
  rest_size: Sizes = [0; batch_size],  // 0 if the new text has to come from elsewhere
}

pub fn MovedEdits.new() -> MovedEdits { MovedEdits {} }

pub inline fn MovedEdits.text_at(self, index: Int) -> WideText {
  require 0 <= index < batch_size

  WideText {
    sign_size: @sign_size[index],
    top: @top[index],
    top_size: @top_size[index],
    rest: Spelled {
      whole: @whole[index],
      whole_size: @whole_size[index],
      high: @high[index],
      low: @low[index],
      size: @rest_size[index],
      lost: 0,
    },
  }
}

// Takes the offsets of the first digits. It moves the other edits too, which is quicker than
// leaving them out.
pub fn MovedEdits.compute(
  edit self,
  tile: Tile,
  offsets: [u16],
  coordinates: Coordinates,
  move: ShortMove,
) {
  require offsets.size <= batch_size

  @gather(tile, offsets, coordinates, move.is_scaled)
  @rests.read_lengths(tile, @rest_starts[..offsets.size], move.steps)
  @move_and_spell(offsets.size.round_up(lanes), move)
}

simd fn MovedEdits.gather(
  edit self,
  tile: Tile,
  offsets: [u16],
  coordinates: Coordinates,
  is_scaled: Bool,
) {
  require offsets.size <= batch_size

  for index, offset in offsets {
    start = Int(offset)
    if not (0 < start < max_size) { panic("a digit is inside the tile") }
    (top, top_size) = if is_scaled { (0, 0) } else { top_at(tile.text, start) }
    @codes[index] = coordinates.code_at(start)
    @old_sign_size[index] = u64(tile.text[start - 1] == '-')
    @old_top[index] = top
    @old_top_size[index] = top_size
    @rest_starts[index] = offset + u16(top_size)
  }
}

// Returns the digits that a Short has no room for at the start of a number, and how many they are.
// If it also had to be converted, such a number would be a long edit even without a move.
inline fn top_at(text: [u8], start: Size) -> (u64, u64) {
  first = digits.toggle_text(text.load_le64(start))
  if digits.non_digits(first) != 0 { return (0, 0) }

  bits = digits.leading_bits(digits.toggle_text(text.load_le64(start + 8)))
  if bits == 0 { (0, 0) } else { (digits.align(first, bits), bits >> 3) }
}

inline fn MovedEdits.length_at(self, index: Int) -> Wide {
  Wide {
    is_negative: @old_sign_size[index] != 0,
    top: @old_top[index],
    rest: @rests.short_at(index),
  }
}

simd fn MovedEdits.move_and_spell(edit self, count: Count, move: ShortMove) {
  for index in 0..count {
    spelled = @length_at(index).plus(move.offset_for(@codes[index])).spell()
    @old_size[index] = (@old_top_size[index] + @rests.old_size[index]) & 31
    @sign_size[index] = spelled.sign_size & 31
    @top[index] = spelled.top
    @top_size[index] = spelled.top_size & 31
    @whole[index] = spelled.rest.whole
    @whole_size[index] = spelled.rest.whole_size & 31
    @high[index] = spelled.rest.high
    @low[index] = spelled.rest.low
    @rest_size[index] = if spelled.rest.lost == 0 { spelled.rest.size & 31 } else { 0 }
  }
}
