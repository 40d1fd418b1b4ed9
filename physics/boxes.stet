// Boxes whose sides are parallel to the axes.

import ./matter { Vector }

pub data Bounds { low: Vector, high: Vector }

pub fn Bounds.at(point: Vector) -> Bounds { Bounds { low: point, high: point } }

pub fn Bounds.union(self, other: Bounds) -> Bounds {
  Bounds { low: @low.min(other.low), high: @high.max(other.high) }
}

pub fn Bounds.longest_side(self) -> F64 { (@high - @low).max_abs_component() }

// Returns the square of the least distance between the two boxes, which is 0 if they overlap.
pub fn Bounds.gap_squared(self, other: Bounds) -> F64 {
  (@low - other.high).max(other.low - @high).max(Vector.zero()).length_squared()
}
