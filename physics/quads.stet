// Vectors in the shape that the processor works on.

import vectors { vec3 }
import ./matter { Vector }

// A vector and a fourth number, which fill a vector register.
pub type Quad = [F64; 4]

pub inline fn quad(vector: Vector, fourth: F64) -> Quad { [vector.x, vector.y, vector.z, fourth] }
pub inline fn vector_of(from: Quad) -> Vector { vec3(from[0], from[1], from[2]) }

// The fourth number is left alone, since a point's is its mass.
pub inline fn plus_scaled(start: Quad, change: Quad, scale: F64) -> Quad {
  var sum = [0.0; 4]
  for k in 0..4 {
    sum[k] = if k < 3 { start[k] + change[k] * scale } else { start[k] }
  }

  sum
}
