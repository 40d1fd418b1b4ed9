// Random inputs for the tests. This isn't a .tests file, since comparing.stet is built with it.

import random { Rng }
import vectors { vec3 }
import /physics/matter { Vector }

// Each component is from -1 to 1.
pub fn uniform_vector(edit rng: Rng) -> Vector {
  vec3(rng.float(), rng.float(), rng.float()) * 2.0 - 1.0
}

// Each component has the standard normal distribution, so every direction is as likely.
pub fn normal_vector(edit rng: Rng) -> Vector { vec3(rng.normal(), rng.normal(), rng.normal()) }

// Returns a number from the ends or the middle of the range that a mass or a step may have.
pub fn extreme_number(edit rng: Rng) -> F64 { [1e-50, 1e-20, 1.0, 1e20, 1e50][rng.below(5)] }

// Returns a position or a velocity of any size that's accepted, even one too small to square.
pub fn extreme_vector(edit rng: Rng) -> Vector {
  vec3(rng.float() - 0.5, rng.float() - 0.5, 0.0)
    * [0.0, 1e-300, 1e-160, 1e-50, 1.0, 1e50][rng.below(6)]
}
