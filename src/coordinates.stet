// Finds the numbers in a tile that a move changes, and checks its points, with no branch for a
// token. It's the fast way's counterpart of points.stet.

import ./bits { block_size }
import ./entities { Entities }
import ./moves { Axis, Move }
import ./tile { Masks, Tile, max_blocks, max_size }

// Which axis a number moves along, if any. It's an `Axis?` in a whole word, for the vector code.
pub type AxisCode { bits: u64 }

pub const unmoved = AxisCode { bits: 0 }

inline fn AxisCode.of(axis: Axis) -> AxisCode { AxisCode { bits: u64(Int(axis)) + 1 } }

pub inline fn AxisCode.moves(self) -> Bool { self != unmoved }

pub inline fn AxisCode.is_along(self, axis: Axis) -> Bool { self == AxisCode.of(axis) }

pub fn AxisCode.axis(self) -> Axis? {
  if @is_along(:x) { :x } else if @is_along(:y) { :y } else if @moves() { :z } else { none }
}

// At a number's first digit, `ones` and `twos` hold the two bits of its AxisCode.
pub type Coordinates {
  ones: Masks = [0; max_blocks],
  twos: Masks = [0; max_blocks],
  in_fields: Masks = [0; max_blocks],
}

pub fn Coordinates.new() -> Coordinates { Coordinates {} }

// The first digits of the numbers that move.
pub inline fn Coordinates.moved_in(self, block: Int) -> u64 {
  require 0 <= block < max_blocks

  @ones[block] | @twos[block]
}

pub inline fn Coordinates.code_at(self, first_digit: Int) -> AxisCode {
  require 0 <= first_digit < max_size

  (block, bit) = (first_digit / block_size, first_digit % block_size)
  AxisCode { bits: ((@ones[block] >> bit) & 1) + 2 * ((@twos[block] >> bit) & 1) }
}

pub fn Coordinates.axis_at(self, first_digit: Int) -> Axis? {
  require 0 <= first_digit < max_size

  @code_at(first_digit).axis()
}

pub spec fn Coordinates.are_numbers_of(self, tile: Tile) -> Bool {
  every block in 0..tile.blocks { @moved_in(block) & ~tile.numbers[block] == 0 }
}

// Takes entities that have been checked. Returns false if the parser would refuse any point.
pub fn Coordinates.find(edit self, tile: Tile, edit entities: Entities, any_move: Move?) -> Bool {
  claim @are_numbers_of(tile)

  @ones.fill(0)
  @twos.fill(0)
  move = any_move else return true
  for axis in Axis.all {
    invariant @are_numbers_of(tile)

    if move.along(axis) is none { continue }

    entities.find_fields(tile, axis.mark, edit @in_fields)
    for block in 0..tile.blocks { @add(axis, block, tile.numbers[block] & @in_fields[block]) }
  }

  entities.find_fields(tile, :points, edit @in_fields)
  @find_in_points(tile, move)
}

inline fn Coordinates.add(edit self, axis: Axis, block: Int, numbers: u64) {
  claim every other in 0..max_blocks {
    @moved_in(other) == (old self).moved_in(other) | if other == block { numbers } else { 0 }
  }

  code = AxisCode.of(axis)
  if code.bits & 1 != 0 { @ones[block] |= numbers }
  if code.bits & 2 != 0 { @twos[block] |= numbers }
}

// It steps from each ( through three places. A list is a point from its first number on.
fn Coordinates.find_in_points(edit self, tile: Tile, move: Move) -> Bool {
  claim if (old self).are_numbers_of(tile) { @are_numbers_of(tile) }

  var places = [Stepper {}; 3], points = [Stepper {}; 3], mistakes: u64 = 0
  for block in 0..tile.blocks {
    invariant if (old self).are_numbers_of(tile) { @are_numbers_of(tile) }

    numbers = tile.numbers[block] & @in_fields[block]
    (opens, closes, unset) = tile.list_parts(block)

    // The start of a field is a stop, but no value, so an entity's own ( begins no point.
    values = (numbers | unset) & ~tile.fields[block]
    stops = opens | closes | values | tile.fields[block]
    var at_place = opens, after_point: u64 = 0, placed: u64 = 0
    for place, axis in Axis.all {
      at_place = places[place].step(at_place, stops) & values
      after_point = points[place].step(at_place & (numbers | after_point), stops)
      mistakes |= after_point & ~match axis {
        :x => values
        :y => values | closes
        :z => closes
      }

      placed |= at_place
      if move.along(axis) is not none {
        spec before = @moved_in(block)
        @add(axis, block, at_place & numbers)
        proof adds_only_numbers(before, at_place, tile.numbers[block], @in_fields[block])
      }
    }

    mistakes |= numbers & ~placed
  }

  mistakes == 0
}

proof fn adds_only_numbers(moved: u64, at_place: u64, numbers: u64, in_fields: u64) {
  claim if moved & ~numbers == 0 { (moved | (at_place & (numbers & in_fields))) & ~numbers == 0 }
}

// Takes marks on to their next stops, a block at a time.
type Stepper { is_carried: Bool = false }

inline fn Stepper.step(edit self, marks: u64, stops: u64) -> u64 {
  next = bits.next_past(marks, ~stops, @is_carried)
  if stops != 0 { @is_carried = bits.carries(marks, ~stops) }
  next
}
