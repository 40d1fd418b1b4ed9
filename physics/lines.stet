// The geometry of two bodies that are moving in straight lines.

part proofs/lines

import ./boxes { greater, lesser }
import ./matter { Vector }

// How one body passes another. Times count from now.
//
// The geometry squares lengths and speeds, which would underflow for small ones. So it's done in
// units that bring the offset and the velocity near 1. Those are powers of two, and add no
// rounding.
pub type Approach { line: Line, units: Units? }
  claim if @units is some(units) { units.time_unit > 0.0 }

// A length is multiplied by `zoom` on its way into a line, and a time by `time_unit` on its way
// out.
data Units { zoom: F64, time_unit: F64 }

// Takes one body's position and velocity relative to the other's.
pub inline fn Approach.new(offset: Vector, velocity: Vector) -> Approach {
  // Here the units would change no bit of an answer, and would slow a comet by a fifth.
  if is_safe_to_square(offset) and is_safe_to_square(velocity) {
    return Approach { line: Line.new(offset, velocity), units: none }
  }

  Approach.in_own_units(offset, velocity)
}

inline fn is_safe_to_square(vector: Vector) -> Bool { 1e-60 <= vector.length_squared() <= 1e60 }

fn Approach.in_own_units(offset: Vector, velocity: Vector) -> Approach {
  (length_unit, speed_unit) = (unit_for(offset), unit_for(velocity))
  (zoom, pace) = (inverse_of(length_unit), inverse_of(speed_unit))

  // A unit of 0 or infinity could make a time NaN.
  time_unit = lesser(greater(length_unit * pace, F64.smallest_normal()), F64.max_value())
  Approach { line: Line.new(offset * zoom, velocity * pace), units: Units { zoom, time_unit } }
}

pub data Interval { start: F64, end: F64 }

// Returns the times from now on at which the centers are within a distance of each other. The end
// is infinite if the distance is over about 1e154 times the offset.
pub inline fn Approach.within(self, distance: F64) -> Interval? {
  claim if result is some(times) { not times.start < 0.0 }

  units = @units else return @line.within(distance)
  times = try @line.within(distance * units.zoom)
  Interval { start: times.start * units.time_unit, end: times.end * units.time_unit }
}

// Unlike `length`, this is right for a vector that's too small to square.
pub fn length_of(vector: Vector) -> F64 {
  unit = unit_for(vector)
  (vector * inverse_of(unit)).length() * unit
}

// Scales a vector to a length of 1, however small it is. It mustn't be 0.
pub fn direction_of(vector: Vector) -> Vector {
  scaled = vector * inverse_of(unit_for(vector))
  scaled / scaled.length()
}

// Rounds the vector's largest component down to a power of two, but not to a subnormal.
inline fn unit_for(vector: Vector) -> F64 {
  (x, y, z) = (vector.x.abs(), vector.y.abs(), vector.z.abs())
  largest = greater(greater(x, y), greater(z, F64.smallest_normal()))
  F64.from_bits(largest.bits() & 0x7ff0_0000_0000_0000)
}

// Negating the exponent is quicker than dividing.
inline fn inverse_of(power_of_two: F64) -> F64 {
  F64.from_bits(0x7fe0_0000_0000_0000 -% power_of_two.bits())
}

// An approach in those units. `closest_time` is negative if it's in the past.
data Line {
  speed_squared: F64,
  closest_time: F64,
  // The square of the least distance between the centers.
  miss_squared: F64,
}

inline fn Line.new(offset: Vector, velocity: Vector) -> Line {
  speed_squared = velocity.length_squared()
  closest_time = if speed_squared > 0.0 { -offset.dot(velocity) / speed_squared } else { 0.0 }

  // The quadratic formula would lose a small miss in the rounding of a long approach.
  miss_squared = (offset + velocity * closest_time).length_squared()
  Line { speed_squared, closest_time, miss_squared }
}

inline fn Line.within(self, distance: F64) -> Interval? {
  spare = distance * distance - @miss_squared
  if spare < 0.0 { return none }
  half = if @speed_squared > 0.0 { (spare / @speed_squared).sqrt() } else { F64.infinity() }
  if @closest_time + half < 0.0 { return none }
  Interval { start: max(@closest_time - half, 0.0), end: @closest_time + half }
}

// The two claims below are for a pair in its own units, with a distance of up to 4, which is more
// than any such offset. They allow this much rounding in the square of a distance.
const rounding = 1e-10

spec fn is_near_one(v: Vector) -> Bool {
  v.x.abs() <= 2.0 and v.y.abs() <= 2.0 and v.z.abs() <= 2.0 and v.length_squared() >= 1.0
}

// At the time that's given for a touch, the bodies are touching.
pub proof fn no_touch_is_false(offset: Vector, velocity: Vector, distance: F64) {
  require is_near_one(offset), is_near_one(velocity), 0.0 <= distance <= 4.0

  claim if Approach.new(offset, velocity).within(distance) is some(touching) {
    (offset + velocity * touching.start).length_squared() <= distance * distance + rounding
  }

  line = Line.new(offset, velocity)
  needs_no_units(offset, velocity, distance)
  line_is_bounded(offset, velocity)
  start_is_within(line, distance)
  if line.within(distance) is some(touching) { line_is_true(offset, velocity, touching.start) }
}

// If the bodies ever overlap, a touch is found by then. After a time of 8 they're over 4 apart.
pub proof fn no_touch_is_missed(offset: Vector, velocity: Vector, distance: F64, time: F64) {
  require is_near_one(offset), is_near_one(velocity), 0.0 <= distance <= 4.0, 0.0 <= time <= 8.0

  claim if (offset + velocity * time).length_squared() < distance * distance - rounding {
    Approach.new(offset, velocity).within(distance) is some(touching) and touching.start <= time
  }

  line_is_bounded(offset, velocity)
  line_is_true(offset, velocity, time)
  gap_is_kept(
    (offset + velocity * time).length_squared(),
    Line.new(offset, velocity).squared_at(time),
    distance * distance,
  )
  start_is_first(Line.new(offset, velocity), distance, time)
}
