// Bodies for the tests to use.

import vectors { vec3 }
import ./matter { Body, Vector }

pub fn xy(x: F64, y: F64) -> Vector { vec3(x, y, 0.0) }

// Returns a body whose mass and radius are 1.
pub fn ball(id: Int, position: Vector, velocity: Vector = xy(0.0, 0.0)) -> Body {
  Body { id, mass: 1.0, radius: 1.0, position, velocity }
}
