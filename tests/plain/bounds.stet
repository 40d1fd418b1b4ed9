// What the plain version and the tests ask of boxes, and the library doesn't.

import /physics/boxes { Bounds }
import /physics/matter { Vector }

pub fn union(a: Bounds, b: Bounds) -> Bounds {
  Bounds { low: a.low.min(b.low), high: a.high.max(b.high) }
}

// Returns the square of the least distance between two boxes, which is 0 if they overlap.
pub fn gap_squared(a: Bounds, b: Bounds) -> F64 {
  (a.low - b.high).max(b.low - a.high).max(Vector.zero()).length_squared()
}
