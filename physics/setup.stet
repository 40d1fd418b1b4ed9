// What the caller chooses for a whole run.

pub data Settings {
  // The gravitational constant, in the caller's units. It's 4π² in AU, years and solar masses.
  gravity: F64,
  // The length of a leapfrog step. A 200th of the innermost orbit's period is a good choice.
  // Close passes take shorter steps by themselves, so a step that's too long mostly costs time.
  step: F64,
  // A group of bodies pulls as one if its width is under this many times its distance. Smaller is
  // slower and more exact, and 0 sums every pair.
  opening_angle: F64 = 0.7,
  // The most kicks that close pairs may take within one step, so that a step in the wrong units
  // fails instead of running for years. An ordinary close pass takes a few thousand at most.
  max_kicks: Size = 10_000_000,
}
