// Decides what becomes of two bodies that touch, with bouncing on and no third touching them.

part proofs/rebounds

import vectors { vec3 }
import ./lines { direction_of, length_of }
import ./matter { Body, Vector }
import ./setup { Bouncing }

// Several times what a bounce's arithmetic can put in a speed or a coordinate, as a share of it.
const rounding = 4.0 * F64.epsilon()

// The slowest rebound that gets away, as a multiple of `speed_blur`. Above it, that blur is under a
// quarter of a pair's speed, and `normal_blur` adds under another quarter. So `is_closing` can't
// miss a pair that's closing at half their speed or more.
const least_rebound = 4.0

pub data Pair { a: Body, b: Body }

// A bounce holds the pair as they leave.
pub type Verdict = merge | bounce(Pair) | go_on

// How a pair came to touch. Either their lines brought them together, or they already overlapped
// when the later of those lines began.
pub type Onset = met | overlapped

pub fn Pair.judge(self, bouncing: Bouncing, gravity: F64, onset: Onset) -> Verdict {
  claim if @a.mass >= bouncing.swallowing_mass or @b.mass >= bouncing.swallowing_mass {
    result is :merge
  }

  claim if result is :bounce(after) {
    identical(after.a, Body { ..@a, velocity: after.a.velocity })
      and identical(after.b, Body { ..@b, velocity: after.b.velocity })
  }

  claim if result is :bounce(after) { after.is_leaving(bouncing, gravity) }
  claim if result is :go_on { @is_leaving(bouncing, gravity) }
  claim if onset is :overlapped { (result is :go_on) == @is_leaving(bouncing, gravity) }

  if @always_merges(bouncing) { return :merge }
  limit = @limit(bouncing, gravity)
  if not @is_closing() {
    if @sticks(@velocity(), limit) { return :merge }

    // Bodies that meet are closing, unless they graze. Any others are so fast that rounding the
    // time took them as far as each other's centers, and to go on would be to pass through.
    return if onset is :met and not @is_grazing() { :merge } else { :go_on }
  }

  if @sticks(@rebound(bouncing.restitution), limit) { return :merge }

  // They're still touching afterward, so they'll be judged again, perhaps by a new simulation that
  // knows nothing of this bounce. Whatever rounding would make of that is settled here.
  var after = @bounced(bouncing.restitution)
  while after.is_closing() {
    after = after.bounced(0.0)  // Each pass leaves about 1e-15 of the closing speed.
  }

  if after.sticks(after.velocity(), limit) { :merge } else { :bounce(after) }
}

fn Pair.always_merges(self, bouncing: Bouncing) -> Bool {
  @a.mass >= bouncing.swallowing_mass
    or @b.mass >= bouncing.swallowing_mass
    or @a.position == @b.position
    or (@a.radius == 0.0 and @b.radius == 0.0)
}

// Returns the speed of the fastest rebound that sticks.
fn Pair.limit(self, bouncing: Bouncing, gravity: F64) -> F64 {
  if gravity == 0.0 { return bouncing.sticking_speed }  // This only saves time.
  at_surface = @escape_speed(gravity, @a.radius + @b.radius)
  from_here = @escape_speed(gravity, length_of(@offset()))
  max(max(bouncing.sticking_speed, bouncing.grip * at_surface), from_here)
}

// Returns the speed that they need to escape, when their centers are this far apart.
fn Pair.escape_speed(self, gravity: F64, distance: F64) -> F64 {
  (2.0 * gravity * (@a.mass + @b.mass) / distance).sqrt()
}

// A rebound that's lost in rounding sticks too, or a pair could creep through each other without
// ever counting as closing.
fn Pair.sticks(self, rebound: Vector, limit: F64) -> Bool {
  speed = length_of(rebound)
  speed <= limit or speed <= least_rebound * @speed_blur()
}

fn Pair.rebound(self, restitution: F64) -> Vector {
  head_on = @normal() * -@closing_speed()
  @velocity() - head_on - head_on * restitution
}

// Returns the pair with the rebound as their relative velocity.
fn Pair.bounced(self, restitution: F64) -> Pair {
  change = @normal() * ((1.0 + restitution) * @closing_speed())
  mass = @a.mass + @b.mass
  Pair {
    a: Body { ..@a, velocity: @a.velocity - change * (@b.mass / mass) },
    b: Body { ..@b, velocity: @b.velocity + change * (@a.mass / mass) },
  }
}

// Whether they're closing by more than rounding could account for.
fn Pair.is_closing(self) -> Bool {
  @closing_speed() > @speed_blur() + @velocity().abs().dot(@normal_blur())
}

// Returns how much the rounding of their velocities may add to their closing speed.
fn Pair.speed_blur(self) -> F64 {
  along = (@a.velocity.abs() + @b.velocity.abs()).dot(@normal().abs())
  rounding * (along + length_of(@velocity())) + F64.smallest_normal()
}

// Returns how much the rounding of their coordinates may turn the normal, on each axis. It stops at
// an eighth, so that a squarer hit than that always counts.
fn Pair.normal_blur(self) -> Vector {
  blur = (@a.position.abs() + @b.position.abs()) / length_of(@offset()) * rounding
  blur.min(vec3(0.125, 0.125, 0.125))
}

// Whether their lines overlap by no more than a hundredth of the touching distance.
fn Pair.is_grazing(self) -> Bool {
  length_of(@offset().cross(direction_of(@velocity()))) >= 0.99 * (@a.radius + @b.radius)
}

fn Pair.offset(self) -> Vector { @b.position - @a.position }
fn Pair.velocity(self) -> Vector { @b.velocity - @a.velocity }
fn Pair.normal(self) -> Vector { direction_of(@offset()) }
fn Pair.closing_speed(self) -> F64 { -@velocity().dot(@normal()) }
