// What the caller chooses for a whole run.

pub data Settings {
  // The gravitational constant, in the caller's units. It's 4π² in AU, years and solar masses.
  gravity: F64,
  // The length of a leapfrog step. A 200th of the innermost orbit's period is a good choice.
  // Close passes take shorter steps by themselves, and a much longer step is slower, since it makes
  // every body's orbit a close pass of the star.
  step: F64,
  // A group of bodies pulls as one if its width is under this many times its distance. Smaller is
  // slower and more exact, and 0 sums every pair.
  opening_angle: F64 = 0.7,
  // Limits the work of one step, so that a step in the wrong units fails instead of running for
  // years. Each time a close pass kicks a body, it's checked against each of its neighbors, and
  // this is the most checks there may be. A bounce counts as a kick to both bodies, and 64 more.
  // The default is some seconds' worth. Finding the close pairs in the first place isn't counted.
  max_checks: Size = 30_000_000,
  // Without this, every touch is a merger.
  bouncing: Bouncing? = none,
}

// Lets two bodies that touch bounce, if they'd rebound too fast to stick. Whatever these numbers
// are, they merge if the rebound is too slow to escape from where they are.
pub data Bouncing {
  // The share of their closing speed that they rebound with, from 0 to 1.
  restitution: F64,
  // They merge if the rebound's whole speed is at most this.
  sticking_speed: F64,
  // They also merge if it's at most this many times their escape speed. It's at least 1, and for
  // radii that are inflated f times, √f restores the true escape speed.
  grip: F64,
  // A body with at least this mass merges with whatever touches it, as a star would.
  swallowing_mass: F64,
}

// Returns the velocity that a pull of 1 gives in half a step.
pub fn Settings.half_kick(self) -> F64 { @gravity * @step / 2.0 }

// Returns the time after a whole number of steps.
pub fn Settings.time_after(self, steps: Int) -> F64 { F64(steps) * @step }
