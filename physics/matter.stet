// What a body is, and which numbers it may hold.

import vectors { Vec3 }

pub type Vector = Vec3<F64>

// A solid ball. The units are the caller's, and only have to agree with `Settings.gravity`.
pub data Body {
  // The caller's name for the body, which no other body may have.
  id: Int,
  mass: F64,
  radius: F64,
  position: Vector,
  velocity: Vector,
}

// A step multiplies several inputs together, and these limits keep the products within an F64.
// They leave room for any usual units: the Sun's mass is 2e33 grams.
pub const largest = 1e50
pub const smallest = 1e-50

pub type Quantity = mass | radius | position | velocity

// Returns the first of the body's quantities that's out of range.
pub fn Body.bad_quantity(self) -> Quantity? {
  if not smallest <= @mass <= largest { return :mass }
  if not 0.0 <= @radius <= largest { return :radius }
  if not is_in_range(@position) { return :position }
  if not is_in_range(@velocity) { return :velocity }
  none
}

fn is_in_range(vector: Vector) -> Bool {
  vector.x.abs() <= largest and vector.y.abs() <= largest and vector.z.abs() <= largest
}
