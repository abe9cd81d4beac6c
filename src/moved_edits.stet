// Works out the new text for the coordinates in a batch of edits, in columns as edits.stet does.

part proofs/moved_edits

import ./amounts { Amount, amount_of, number_at, starts_number }
import ./coordinates { AxisCode, Coordinates, unmoved }
import ./digits
import ./edits { Column, Count, Edits, Sizes, edits_per_batch, lanes }
import ./lengths { unscaled }
import ./moves { Axis, Move }
import ./offsets { Offset }
import ./rounding
import ./short_lengths { Spelled, Steps }
import ./short_moves { Wide, WideText }
import ./short_rounding
import ./spelling { new_length }
import ./tile { Tile, max_size }
import ./transforms { Transform }

// The most bytes that a short coordinate has once it's moved.
pub const max_text_size = 33

// A model's scale, its move and any rounding, as the vector code takes them.
pub type ShortMove {
  is_scaled: Bool,
  pub readonly steps: Steps,
  x: Wide,
  y: Wide,
  z: Wide,
  pub readonly exact: ProofOnly<Move>,
}
  claim @is_scaled == (@steps.scale != unscaled)
  claim stands_for(@x, @exact.along(:x)),
    stands_for(@y, @exact.along(:y)),
    stands_for(@z, @exact.along(:z))

pub spec fn ShortMove.is_for(self, transform: Transform) -> Bool {
  transform == Transform { scale: @steps.scale, move: @exact, decimals: @steps.decimals() }
}

// Returns none if the model isn't moved.
pub fn ShortMove.of(transform: Transform) -> ShortMove? {
  claim if result is some(short) { short.is_for(transform) } else { transform.move is none }

  move = try transform.move
  ShortMove {
    is_scaled: transform.scale != unscaled,
    steps: short_lengths.steps_of(transform.scale, transform.decimals),
    x: wide_offset(move, :x),
    y: wide_offset(move, :y),
    z: wide_offset(move, :z),
    exact: proof_only(move),
  }
}

fn wide_offset(move: Move, axis: Axis) -> Wide {
  if move.along(axis) is some(offset) { Wide.of(offset) } else { short_moves.lost }
}

inline fn ShortMove.offset_for(self, code: AxisCode) -> Wide {
  if code.is_along(:x) { @x } else if code.is_along(:y) { @y } else { @z }
}

pub type MovedEdits {
  pub readonly codes: [AxisCode; edits_per_batch] = [unmoved; edits_per_batch],
  pub readonly old_sign_size: Sizes = [0; edits_per_batch],
  pub readonly old_size: Sizes = [0; edits_per_batch],
  old_top: Column = [0; edits_per_batch],
  old_top_size: Sizes = [0; edits_per_batch],
  rest_starts: [u16; edits_per_batch] = [0; edits_per_batch],
  rests: Edits = Edits.new(),  // what follows each top, converted but not yet moved

  sign_size: Sizes = [0; edits_per_batch],
  top: Column = [0; edits_per_batch],
  top_size: Sizes = [0; edits_per_batch],
  whole: Column = [0; edits_per_batch],
  whole_size: Sizes = [0; edits_per_batch],
  high: Column = [0; edits_per_batch],
  low: Column = [0; edits_per_batch],
  rest_size: Sizes = [0; edits_per_batch],  // 0 if the new text has to come from elsewhere
}

pub fn MovedEdits.new() -> MovedEdits { MovedEdits {} }

pub inline fn MovedEdits.text_at(self, index: Int) -> WideText {
  require 0 <= index < edits_per_batch

  WideText {
    sign_size: @sign_size[index],
    top: @top[index],
    top_size: @top_size[index],
    rest: Spelled {
      whole: @whole[index],
      whole_size: @whole_size[index],
      high: @high[index],
      low: @low[index],
      size: @rest_size[index],
      lost: 0,
    },
  }
}

// What's been worked out for one coordinate.
pub data MovedEdit { code: AxisCode, new: WideText, old_sign_size: u64, old_size: u64 }

pub spec fn MovedEdits.at(self, index: Int) -> MovedEdit {
  require 0 <= index < edits_per_batch

  MovedEdit {
    code: @codes[index],
    new: @text_at(index),
    old_sign_size: @old_sign_size[index],
    old_size: @old_size[index],
  }
}

// Whether all that it says is true of the number whose first digit is at `start`.
pub spec fn MovedEdit.is_right(self, text: [u8], start: Int, move: ShortMove) -> Bool {
  axis = @code.axis() else return true
  @new.rest.size == 0
    or (@new.fits()
      and @old_sign_size == Int(text.get(start - 1) == '-')
      and @old_size == number_at(text, start).size
      and move.exact.along(axis) is some(offset)
      and @new.text() == new_length(
        signed_number_at(text, start),
        move.steps.scale,
        offset,
        move.steps.decimals(),
      ))
}

// Takes the positions of the first digits. It moves the other edits too, which is quicker than
// leaving them out.
pub fn MovedEdits.compute(
  edit self,
  tile: Tile,
  positions: [u16],
  coordinates: Coordinates,
  move: ShortMove,
) {
  require positions.size <= edits_per_batch
  proved require every position in positions { starts_number(tile.text, position) }

  // Any new text is the one that the plain way gives.
  claim every index, position in positions {
    0 < position < max_size
      and @codes[index] == coordinates.code_at(position)
      and @at(index).is_right(tile.text, position, move)
  }

  @gather(tile, positions, coordinates, move.is_scaled)
  prove every index in 0..positions.size { starts_number(tile.text, @rest_starts[index]) } by {
    top_is_split_off(tile.text, positions[index], move.is_scaled)
  }

  @rests.read_lengths(tile, @rest_starts[..positions.size], move.steps)
  @move_and_spell(positions.size.round_up(lanes), move)
  prove every index, position in positions { @at(index).is_right(tile.text, position, move) } by {
    moved_is_right(@at(index), @length_at(index), @rests.old_size[index], tile.text, position, move)
  }
}

simd fn MovedEdits.gather(
  edit self,
  tile: Tile,
  positions: [u16],
  coordinates: Coordinates,
  is_scaled: Bool,
) {
  require positions.size <= edits_per_batch

  claim every index, position in positions {
    @has_gathered(index, tile.text, position, coordinates, is_scaled)
  }

  for index, position in positions {
    start = Int(position)
    if not (0 < start < max_size) { panic("a digit is inside the tile") }
    (top, top_size) = top_at(tile.text, start, is_scaled)
    @codes[index] = coordinates.code_at(start)
    @old_sign_size[index] = u64(tile.text[start - 1] == '-')
    @old_top[index] = top
    @old_top_size[index] = top_size
    @rest_starts[index] = position + u16(top_size)
  }
}

// Returns the digits that come before the last eight of a number's whole part, and how many they
// are, unless they fill a word.
// If it also had to be converted, such a number would be a long edit even without a move.
inline fn top_at(text: [u8], start: Size, is_scaled: Bool) -> (u64, u64) {
  require start + 16 <= text.size

  if is_scaled { return (0, 0) }

  first = digits.toggle_text(text.load_le64(start))
  if digits.non_digits(first) != 0 { return (0, 0) }

  bits = digits.leading_bits(digits.toggle_text(text.load_le64(start + 8)))
  if bits == 0 or bits == 64 { (0, 0) } else { (digits.align(first, bits), bits >> 3) }
}

inline fn MovedEdits.length_at(self, index: Int) -> Wide {
  Wide {
    is_negative: @old_sign_size[index] != 0,
    top: @old_top[index],
    rest: @rests.short_at(index),
  }
}

simd fn MovedEdits.move_and_spell(edit self, count: Count, move: ShortMove) {
  claim every index in 0..count { @has_moved(index, move) }

  // With one loop for both, a join that doesn't round would do the work for it too.
  if move.steps.rounding is some(wanted) {
    for index in 0..count {
      invariant every done in 0..index { @has_moved(done, move) }

      @spell(index, wanted.of_wide(@sum_at(index, move)))
    }
  } else {
    for index in 0..count {
      invariant every done in 0..index { @has_moved(done, move) }

      @spell(index, @sum_at(index, move))
    }
  }
}

inline fn MovedEdits.sum_at(self, index: Int, move: ShortMove) -> Wide {
  @length_at(index).plus(move.offset_for(@codes[index]))
}

inline fn MovedEdits.spell(edit self, index: Int, coordinate: Wide) {
  spelled = coordinate.spell()
  @old_size[index] = (@old_top_size[index] + @rests.old_size[index]) & 31
  @sign_size[index] = spelled.sign_size & 31
  @top[index] = spelled.top
  @top_size[index] = spelled.top_size & 31
  @whole[index] = spelled.rest.whole
  @whole_size[index] = spelled.rest.whole_size & 31
  @high[index] = spelled.rest.high
  @low[index] = spelled.rest.low
  @rest_size[index] = if spelled.rest.lost == 0 { spelled.rest.size & 31 } else { 0 }
}
