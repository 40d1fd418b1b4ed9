// Divides a pair's gravity among steps of different lengths, so that a close pass is followed
// closely while the rest of the disk takes whole steps.
//
// Each pair has nested shells, each half the radius of the last. The ordinary step is level 0, and
// has all of the pull outside the first shell. Between two shells the pull passes smoothly from one
// level to the next, whose steps are a quarter as long. The shares depend only on distance, so
// energy doesn't drift, as it would if a pair switched from one length of step to another. The idea
// is from Duncan, Levison and Lee (1998).

import ./lines { Approach }
import ./matter { smallest }

// How many steps a circular orbit takes for each radian, at the first shell of two equal bodies.
const steps_per_radian = 16.0

// Within the last shell, which is 1/65,536 the radius of the first, the pull fades to nothing. That
// lets points with no radius pass through each other. Real rocks touch long before.
const deepest_level = 16

// Returns the radius of a body's first shell. A pair uses the larger of its two.
pub fn first_radius(mass: F64, gravity: F64, step: F64) -> F64 {
  time = steps_per_radian * step

  // Distances are divided by this, so it has to be over 0 even with gravity turned off.
  (2.0 * max(gravity, smallest) * mass * time * time).cbrt()
}

// Returns the share of the pull that's outside a shell: all of it from the shell outward, and none
// within half its radius. `ratio_squared` is the square of distance over radius. Three derivatives
// are 0 at both ends, since a sharper handover jolts an eccentric orbit on every lap.
pub inline fn outer_share(ratio_squared: F64) -> F64 {
  rising = (ratio_squared - 0.25) * (4.0 / 3.0)
  x = if rising < 0.0 { 0.0 } else if rising > 1.0 { 1.0 } else { rising }
  (x * x) * (x * x) * (35.0 + x * (-84.0 + x * (70.0 - 20.0 * x)))
}

// A level's kicks come in the middle of its steps, so no two levels ever kick at the same moment.
pub data Kick {
  // The moment, as a fraction of the ordinary step.
  at: F64,
  // How many of the level's steps make an ordinary one.
  steps: F64,
}

// Returns how much of a whole step's pull a kick gives, at a distance from the first shell's
// center.
pub fn Kick.weight(self, ratio_squared: F64) -> F64 {
  // The steps go up fourfold at each level, as does the square of the distance over its shell.
  share = outer_share(ratio_squared * @steps) - outer_share(ratio_squared * @steps / 4.0)
  share / @steps
}

// Returns a pair's first kick after `now`, if there's one before the ordinary step ends.
pub inline fn next_kick(approach: Approach, radius: F64, now: F64) -> Kick? {
  claim if result is some(kick) { now < kick.at < 1.0 }

  var next: Kick? = none, soonest = 1.0, shell = radius, steps = 1.0, length = 1.0
  for _ in 1..=deepest_level {
    invariant soonest <= 1.0 and if next is some(kick) { now < kick.at < 1.0 }

    inside = approach.within(shell) else break
    if now + inside.start >= soonest { break }
    steps *= 4.0
    length /= 4.0
    shell /= 2.0

    // This is exact, since `steps` is a power of two. So pairs agree on when a level kicks.
    at = (((now + inside.start) * steps - 0.5).floor() + 1.5) * length
    if at < soonest and at <= now + inside.end {
      // The prover can't tell that a rounding is exact, and the order of collisions rests on this.
      if not at > now { panic("a kick is planned for the past") }
      (soonest, next) = (at, Kick { at, steps })
    }
  }

  next
}
