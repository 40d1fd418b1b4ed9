// Geometry in whole numbers, with no rounding at all, for the tests to judge the library by.

import big { Integer }
import ./matter { Vector }
import ./samples

// Every F64 is a whole number of 2^-1074.
fn whole(number: F64) -> Integer {
  (exponent, fraction) = (Int(number.abs().bits() >> 52), number.bits() & ((u64(1) << 52) - 1))
  digits = big.Nat.from_u64(if exponent == 0 { fraction } else { fraction | (u64(1) << 52) })
  Integer.from_sign_and_magnitude(number < 0.0, digits.shl(max(exponent - 1, 0)))
}

fn dot(a: Vector, b: Vector) -> Integer {
  whole(a.x).mul(whole(b.x)).add(whole(a.y).mul(whole(b.y))).add(whole(a.z).mul(whole(b.z)))
}

// Whether a point comes within a distance of the origin, at any time from 0 to `until`.
pub fn comes_within(offset: Vector, velocity: Vector, until: F64, distance: F64) -> Bool {
  if distance < 0.0 { return false }

  // At the time t, the square of the point's distance is over the limit by a t² + 2 b t + c.
  (a, b) = (dot(velocity, velocity), dot(offset, velocity))
  c = dot(offset, offset).sub(whole(distance).mul(whole(distance)))
  (t, one) = (whole(until), whole(1.0))
  if c.sign() <= 0 { return true }
  if b.sign() >= 0 { return false }
  slope_at_end = a.mul(t).add(b.mul(one))
  if slope_at_end.sign() >= 0 { return a.mul(c).compare(b.mul(b)) <= 0 }
  slope_at_end.add(b.mul(one)).mul(t).add(c.mul(one).mul(one)).sign() <= 0
}

// Unlike `length`, this has no squares to underflow.
pub fn size_of(vector: Vector) -> F64 { vector.x.hypot(vector.y).hypot(vector.z) }

test "a point comes within a distance just when it should" {
  unit = each(1.0, F64.from_bits(1))
  (offset, velocity) = (samples.xy(10.0, 3.0) * unit, samples.xy(-2.0, 0.0) * unit)
  expect comes_within(offset, velocity, 3.0, 5.0 * unit)
  expect not comes_within(offset, velocity, 3.0 - 1e-15, 5.0 * unit)
  expect comes_within(offset, velocity, 99.0, 3.0 * unit)
  expect not comes_within(offset, velocity, 99.0, 2.0 * unit)
  expect not comes_within(offset, -velocity, 99.0, 10.0 * unit)
  expect comes_within(offset, -velocity, 0.0, 11.0 * unit)
}
