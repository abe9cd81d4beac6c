// Works out the new text for the coordinates in a batch of edits, in columns as edits.stet does.

import ./coordinates { Coordinates }
import ./edits { Column, Count, Edits, Sizes, batch_size, lanes }
import ./lengths { Scale }
import ./moves { Axis, Move }
import ./short_lengths { Spelled, Steps }
import ./short_moves { Wide, WideText }
import ./tile { Tile }

// The most bytes that a short coordinate has once it's moved.
pub const max_text_size = 33

// A model's scale and its move, as the vector code takes them.
pub type ShortMove { steps: Steps, x: Wide, y: Wide, z: Wide }

pub fn ShortMove.new(scale: Scale, move: Move) -> ShortMove {
  ShortMove {
    steps: short_lengths.steps_of(scale),
    x: wide_offset(move, :x),
    y: wide_offset(move, :y),
    z: wide_offset(move, :z),
  }
}

fn wide_offset(move: Move, axis: Axis) -> Wide {
  if move.along(axis) is some(offset) { Wide.of(offset) } else { short_moves.lost }
}

inline fn ShortMove.offset_for(self, code: u64) -> Wide {
  if code == 1 { @x } else if code == 2 { @y } else { @z }
}

pub type MovedEdits {
  pub readonly lengths: Edits = Edits.new(),     // converted, but not yet moved
  pub readonly codes: Column = [0; batch_size],  // as `Coordinates.code_at` gives them
  sign_size: Sizes = [0; batch_size],
  top: Column = [0; batch_size],
  top_size: Sizes = [0; batch_size],
  whole: Column = [0; batch_size],
  whole_size: Sizes = [0; batch_size],
  high: Column = [0; batch_size],
  low: Column = [0; batch_size],
  rest_size: Sizes = [0; batch_size],  // 0 if the new text has to come from elsewhere
}

pub fn MovedEdits.new() -> MovedEdits { MovedEdits {} }

pub inline fn MovedEdits.text_at(self, index: Int) -> WideText {
  require 0 <= index < batch_size

  WideText {
    sign_size: @sign_size[index],
    top: @top[index],
    top_size: @top_size[index],
    rest: Spelled {
      whole: @whole[index],
      whole_size: @whole_size[index],
      high: @high[index],
      low: @low[index],
      size: @rest_size[index],
      lost: 0,
    },
  }
}

// Takes the offsets of the first digits. It moves the other edits too, which is quicker than
// leaving them out.
pub fn MovedEdits.compute(
  edit self,
  tile: Tile,
  offsets: [u16],
  coordinates: Coordinates,
  move: ShortMove,
) {
  require offsets.size <= batch_size

  for index, offset in offsets { @codes[index] = coordinates.code_at(offset) }
  @lengths.read_lengths(tile, offsets, move.steps)
  @move_and_spell(offsets.size.round_up(lanes), move)
}

simd fn MovedEdits.move_and_spell(edit self, count: Count, move: ShortMove) {
  for index in 0..count {
    length = Wide {
      is_negative: @lengths.byte_before[index] == '-',
      top: 0,
      rest: @lengths.short_at(index),
    }

    spelled = length.plus(move.offset_for(@codes[index])).spell()
    @sign_size[index] = spelled.sign_size & 31
    @top[index] = spelled.top
    @top_size[index] = spelled.top_size & 31
    @whole[index] = spelled.rest.whole
    @whole_size[index] = spelled.rest.whole_size & 31
    @high[index] = spelled.rest.high
    @low[index] = spelled.rest.low
    @rest_size[index] = if spelled.rest.lost == 0 { spelled.rest.size & 31 } else { 0 }
  }
}
