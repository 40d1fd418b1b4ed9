// What a body is, and how large or small a number may be.

import vectors { Vec3 }

pub type Vector = Vec3<F64>

// A solid ball. The units are the caller's, and only have to agree with `Settings.gravity`.
pub data Body {
  // The caller's name for the body, which no other body may have.
  id: Int,
  mass: F64,
  radius: F64,
  position: Vector,
  velocity: Vector,
}

// A step multiplies several inputs together, and these limits keep the products within an F64.
// They leave room for any usual units: the Sun's mass is 2e33 grams.
pub const largest = 1e50
pub const smallest = 1e-50
