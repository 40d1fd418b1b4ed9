// The geometry of two bodies that are moving in straight lines.

import ./matter { Vector }

// How one body passes another. Times count from now, and are negative in the past.
pub data Approach {
  speed_squared: F64,
  closest_time: F64,
  // The square of the least distance between their centers.
  miss_squared: F64,
}

// Takes one body's position and velocity relative to the other's.
pub fn Approach.new(offset: Vector, velocity: Vector) -> Approach {
  speed_squared = velocity.length_squared()
  closest_time = if speed_squared > 0.0 { -offset.dot(velocity) / speed_squared } else { 0.0 }

  // The quadratic formula would lose a small miss in the rounding of a long approach.
  miss_squared = (offset + velocity * closest_time).length_squared()
  Approach { speed_squared, closest_time, miss_squared }
}

pub data Interval { start: F64, end: F64 }

// Returns the times from now on at which the centers are within a distance of each other.
pub fn Approach.within(self, distance: F64) -> Interval? {
  spare = distance * distance - @miss_squared
  if spare < 0.0 { return none }
  half = if @speed_squared > 0.0 { (spare / @speed_squared).sqrt() } else { F64.infinity() }
  if @closest_time + half < 0.0 { return none }
  Interval { start: max(@closest_time - half, 0.0), end: @closest_time + half }
}
