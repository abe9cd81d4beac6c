// What's done to one model's lengths: each is converted, then moved, and then rounded.

import ./lengths { Scale, unscaled }
import ./moves { Axis, Move }
import ./offsets { Offset }
import ./rounding { Decimals }

pub data Transform { scale: Scale, move: Move?, decimals: Decimals? }

// Whether a move names the model, even one that's all zeros.
pub fn Transform.has_move(self) -> Bool { @move is not none }

// If not, a length that isn't moved keeps its spelling.
pub fn Transform.respells(self) -> Bool { @scale != unscaled or @decimals is not none }

// Returns how far a length moves. It has an axis only if it's a coordinate.
pub inline fn Transform.offset_along(self, axis: Axis?) -> read Offset? {
  (try @move).along(try axis)
}

pub inline fn Transform.keeps_spelling(self, axis: Axis?) -> Bool {
  not @respells() and @offset_along(axis) is none
}
