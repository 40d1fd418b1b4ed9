// Why `Line` is right in spite of rounding.

part of lines

// Returns the square of the distance at a time, by Pythagoras.
spec fn Line.squared_at(self, time: F64) -> F64 {
  @miss_squared + @speed_squared * (time - @closest_time) * (time - @closest_time)
}

spec fn Line.is_bounded(self) -> Bool {
  1.0 <= @speed_squared <= 13.0 and @closest_time.abs() <= 13.0 and 0.0 <= @miss_squared <= 3000.0
}

proof fn line_is_bounded(offset: Vector, velocity: Vector) {
  require is_near_one(offset), is_near_one(velocity)

  claim Line.new(offset, velocity).is_bounded()
}

proof fn needs_no_units(offset: Vector, velocity: Vector, distance: F64) {
  require is_near_one(offset), is_near_one(velocity)

  claim identical(
    Approach.new(offset, velocity).within(distance),
    Line.new(offset, velocity).within(distance),
  )

  prove is_safe_to_square(offset) and is_safe_to_square(velocity)
}

proof fn line_is_true(offset: Vector, velocity: Vector, time: F64) {
  require is_near_one(offset), is_near_one(velocity), 0.0 <= time <= 18.0

  spec squared = (offset + velocity * time).length_squared()
  claim (squared - Line.new(offset, velocity).squared_at(time)).abs() <= 5e-11
}

proof fn start_is_within(line: Line, distance: F64) {
  require line.is_bounded(), 0.0 <= distance <= 4.0

  claim if line.within(distance) is some(touching) {
    0.0 <= touching.start <= 18.0 and line.squared_at(touching.start) <= distance * distance + 1e-11
  }

  spare = distance * distance - line.miss_squared
  if spare >= 0.0 {
    half = (spare / line.speed_squared).sqrt()
    prove 0.0 <= half <= 4.1
    prove (line.speed_squared * half * half - spare).abs() <= 1e-13
    lead = max(line.closest_time - half, 0.0) - line.closest_time
    if line.closest_time + half >= 0.0 {
      prove lead.abs() <= half + 2e-14 by { cases line.closest_time - half >= 0.0 }
      lead_is_within(line.speed_squared, line.miss_squared, distance * distance, half, lead)
    }
  }
}

proof fn lead_is_within(speed_squared: F64, miss_squared: F64, limit: F64, half: F64, lead: F64) {
  require 1.0 <= speed_squared <= 13.0, 0.0 <= miss_squared <= 17.0, 0.0 <= limit <= 17.0
  require 0.0 <= half <= 4.1, lead.abs() <= half + 2e-14
  require (speed_squared * half * half - (limit - miss_squared)).abs() <= 1e-13

  claim miss_squared + speed_squared * lead * lead <= limit + 1e-11
}

proof fn start_is_first(line: Line, distance: F64, time: F64) {
  require line.is_bounded(), 0.0 <= distance <= 4.0, 0.0 <= time <= 8.0

  claim if line.squared_at(time) < distance * distance - 1e-11 {
    line.within(distance) is some(touching) and touching.start <= time
  }
}

proof fn gap_is_kept(exact: F64, found: F64, limit: F64) {
  require (exact - found).abs() <= 5e-11, 0.0 <= limit <= 17.0, 0.0 <= exact <= 1e4

  claim if exact < limit - rounding { found < limit - 1e-11 }
}
