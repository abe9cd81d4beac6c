// Finds the numbers in a tile that a move changes, and checks its points, with no branch for a
// token. It's the fast way's counterpart of points.stet.

import ./bits { block_size }
import ./entities { Entities }
import ./moves { Axis, Move }
import ./tile { Masks, Tile, max_blocks, max_size }

// At a number's first digit, these hold the two bits of 1, 2 or 3 if it moves along x, y or z.
pub type Coordinates {
  ones: Masks = [0; max_blocks],
  twos: Masks = [0; max_blocks],
  in_fields: Masks = [0; max_blocks],
}

pub fn Coordinates.new() -> Coordinates { Coordinates {} }

// The first digits of the numbers that move.
pub inline fn Coordinates.moved_in(self, block: Int) -> u64 {
  require 0 <= block < max_blocks

  @ones[block] | @twos[block]
}

// Returns 0 if the number doesn't move, and otherwise one more than its axis's position.
pub inline fn Coordinates.code_at(self, first_digit: Int) -> u64 {
  require 0 <= first_digit < max_size

  (block, bit) = (first_digit / block_size, first_digit % block_size)
  ((@ones[block] >> bit) & 1) + 2 * ((@twos[block] >> bit) & 1)
}

pub fn Coordinates.axis_at(self, first_digit: Int) -> Axis? {
  require 0 <= first_digit < max_size

  axis_of(@code_at(first_digit))
}

pub table axis_of(code: u64) -> Axis? {
  0    => none
  1    => :x
  2    => :y
  else => :z
}

pub spec fn Coordinates.are_numbers_of(self, tile: Tile) -> Bool {
  every block in 0..tile.blocks { @moved_in(block) & ~tile.numbers[block] == 0 }
}

// Takes entities that have been checked. Returns false if the parser would refuse any point.
pub fn Coordinates.find(edit self, tile: Tile, edit entities: Entities, any_move: Move?) -> Bool {
  claim @are_numbers_of(tile)

  @ones.fill(0)
  @twos.fill(0)
  move = any_move else return true
  for axis in Axis.all {
    invariant @are_numbers_of(tile)

    if move.along(axis) is none { continue }

    entities.find_fields(tile, axis.mark, edit @in_fields)
    for block in 0..tile.blocks { @add(axis, block, tile.numbers[block] & @in_fields[block]) }
  }

  entities.find_fields(tile, :points, edit @in_fields)
  @find_in_points(tile, move)
}

inline fn Coordinates.add(edit self, axis: Axis, block: Int, numbers: u64) {
  claim every other in 0..max_blocks {
    @moved_in(other) == (old self).moved_in(other) | if other == block { numbers } else { 0 }
  }

  if axis is :x | :z { @ones[block] |= numbers }
  if axis is :y | :z { @twos[block] |= numbers }
}

// It steps from each ( through three places. A list is a point from its first number on.
fn Coordinates.find_in_points(edit self, tile: Tile, move: Move) -> Bool {
  claim if (old self).are_numbers_of(tile) { @are_numbers_of(tile) }

  var places = [Stepper {}; 3], points = [Stepper {}; 3], mistakes: u64 = 0
  for block in 0..tile.blocks {
    invariant if (old self).are_numbers_of(tile) { @are_numbers_of(tile) }

    numbers = tile.numbers[block] & @in_fields[block]
    (opens, closes, unset) = tile.list_parts(block)

    // The start of a field is a stop, but no value, so an entity's own ( begins no point.
    values = (numbers | unset) & ~tile.fields[block]
    stops = opens | closes | values | tile.fields[block]
    var at_place = opens, after_point: u64 = 0, placed: u64 = 0
    for place, axis in Axis.all {
      at_place = places[place].step(at_place, stops) & values
      after_point = points[place].step(at_place & (numbers | after_point), stops)
      mistakes |= after_point & ~match axis {
        :x => values
        :y => values | closes
        :z => closes
      }

      placed |= at_place
      if move.along(axis) is not none {
        spec before = @moved_in(block)
        @add(axis, block, at_place & numbers)
        proof adds_only_numbers(before, at_place, tile.numbers[block], @in_fields[block])
      }
    }

    mistakes |= numbers & ~placed
  }

  mistakes == 0
}

proof fn adds_only_numbers(moved: u64, at_place: u64, numbers: u64, in_fields: u64) {
  claim if moved & ~numbers == 0 { (moved | (at_place & (numbers & in_fields))) & ~numbers == 0 }
}

// Takes marks on to their next stops, a block at a time.
type Stepper { is_carried: Bool = false }

inline fn Stepper.step(edit self, marks: u64, stops: u64) -> u64 {
  next = bits.next_past(marks, ~stops, @is_carried)
  if stops != 0 { @is_carried = bits.carries(marks, ~stops) }
  next
}
