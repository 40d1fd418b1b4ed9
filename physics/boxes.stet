// Boxes whose sides are parallel to the axes.

import ./matter { Vector }

// Unlike `min` and `max`, these take one instruction, since they needn't look for NaN.
pub inline fn lesser(a: F64, b: F64) -> F64 {
  if a < b { a } else { b }
}

pub inline fn greater(a: F64, b: F64) -> F64 {
  if a > b { a } else { b }
}

pub data Bounds { low: Vector, high: Vector }

pub fn Bounds.at(point: Vector) -> Bounds { Bounds { low: point, high: point } }

pub inline fn Bounds.longest_side(self) -> F64 {
  greater(greater(@high.x - @low.x, @high.y - @low.y), @high.z - @low.z)
}

pub inline fn Bounds.overlaps(self, other: Bounds) -> Bool {
  // `&` takes one branch where `and` would take six, none of which can be predicted.
  (@low.x <= other.high.x)
    & (other.low.x <= @high.x)
    & (@low.y <= other.high.y)
    & (other.low.y <= @high.y)
    & (@low.z <= other.high.z)
    & (other.low.z <= @high.z)
}

// Returns the box around a ball that moves in a straight line.
pub fn Bounds.swept(from: Vector, to: Vector, radius: F64) -> Bounds {
  margin = Vector { x: radius, y: radius, z: radius }
  Bounds { low: from.min(to) - margin, high: from.max(to) + margin }
}
