// The geometry of two bodies that are moving in straight lines.

import ./boxes { greater, lesser }
import ./matter { Vector }

// How one body passes another. Times count from now.
//
// The geometry squares lengths and speeds, which would underflow for small ones. So it's done in
// units that bring the offset and the velocity near 1. Those are powers of two, and add no
// rounding.
pub type Approach { line: Line, zoom: F64, time_unit: F64 }

// Takes one body's position and velocity relative to the other's.
pub inline fn Approach.new(offset: Vector, velocity: Vector) -> Approach {
  // Here the units would change no bit of an answer, and would slow a comet by a fifth.
  if is_ordinary(offset) and is_ordinary(velocity) {
    return Approach { line: Line.new(offset, velocity), zoom: 1.0, time_unit: 1.0 }
  }

  Approach.in_own_units(offset, velocity)
}

inline fn is_ordinary(vector: Vector) -> Bool { 1e-60 <= vector.length_squared() <= 1e60 }

fn Approach.in_own_units(offset: Vector, velocity: Vector) -> Approach {
  (length_unit, speed_unit) = (unit_for(offset), unit_for(velocity))
  (zoom, pace) = (inverse_of(length_unit), inverse_of(speed_unit))

  // A unit of 0 or infinity could make a time NaN.
  time_unit = lesser(greater(length_unit * pace, F64.smallest_normal()), F64.max_value())
  Approach { line: Line.new(offset * zoom, velocity * pace), zoom, time_unit }
}

pub data Interval { start: F64, end: F64 }

// Returns the times from now on at which the centers are within a distance of each other. The end
// is infinite if the distance is over about 1e154 times the offset.
pub inline fn Approach.within(self, distance: F64) -> Interval? {
  times = try @line.within(distance * @zoom)
  Interval { start: times.start * @time_unit, end: times.end * @time_unit }
}

// Unlike `length`, this is right for a vector that's too small to square.
pub fn length_of(vector: Vector) -> F64 {
  unit = unit_for(vector)
  (vector * inverse_of(unit)).length() * unit
}

// Rounds the vector's largest component down to a power of two, but not to a subnormal.
inline fn unit_for(vector: Vector) -> F64 {
  (x, y, z) = (vector.x.abs(), vector.y.abs(), vector.z.abs())
  largest = greater(greater(x, y), greater(z, F64.smallest_normal()))
  F64.from_bits(largest.bits() & 0x7ff0_0000_0000_0000)
}

// Negating the exponent is quicker than dividing.
inline fn inverse_of(power_of_two: F64) -> F64 {
  F64.from_bits(0x7fe0_0000_0000_0000 -% power_of_two.bits())
}

// An approach in those units. `closest_time` is negative if it's in the past.
data Line {
  speed_squared: F64,
  closest_time: F64,
  // The square of the least distance between the centers.
  miss_squared: F64,
}

inline fn Line.new(offset: Vector, velocity: Vector) -> Line {
  speed_squared = velocity.length_squared()
  closest_time = if speed_squared > 0.0 { -offset.dot(velocity) / speed_squared } else { 0.0 }

  // The quadratic formula would lose a small miss in the rounding of a long approach.
  miss_squared = (offset + velocity * closest_time).length_squared()
  Line { speed_squared, closest_time, miss_squared }
}

inline fn Line.within(self, distance: F64) -> Interval? {
  spare = distance * distance - @miss_squared
  if spare < 0.0 { return none }
  half = if @speed_squared > 0.0 { (spare / @speed_squared).sqrt() } else { F64.infinity() }
  if @closest_time + half < 0.0 { return none }
  Interval { start: max(@closest_time - half, 0.0), end: @closest_time + half }
}
