// Makes one body of several.

import ./contact { are_joined }
import ./matter { Body, Vector }

// Bodies that meet at once reach each other at moments that differ by rounding. So when two touch,
// any other that's within this multiple of the touching distance joins them.
pub const rounding_allowance = 1.0 + 1e-9

// Two or more bodies that touched, and the one that they became.
pub data Merger {
  // The moment that they touched, which is usually between two steps.
  time: F64,
  // The bodies as they were at that moment, in order of id.
  parents: List<Body>,
  // It has its parents' mass, momentum, center of mass and volume. Its id is that of the heaviest,
  // or the lowest among equals.
  child: Body,
}

// Whether it's two or more different bodies that are touching, and the one that they should become.
pub spec fn Merger.is_sound(self, step: F64) -> Bool {
  @parents.size >= 2
    and (every i in 1..@parents.size { @parents[i - 1].id < @parents[i].id })
    and are_joined(@parents, step)
    and is_child_of(@child, @parents)
}

pub fn merge(parents: [Body]) -> Body {
  require not parents.is_empty()

  claim is_child_of(result, parents)

  var mass = 0.0, moment = Vector.zero(), momentum = Vector.zero()
  var heaviest = parents[0]
  for at, parent in parents {
    invariant identical(momentum, total_momentum(parents[..at]))

    mass += parent.mass
    moment += parent.position * parent.mass
    momentum += parent.velocity * parent.mass
    if parent.mass > heaviest.mass or (parent.mass == heaviest.mass and parent.id < heaviest.id) {
      heaviest = parent
    }
  }

  Body {
    id: heaviest.id,
    mass,
    radius: joint_radius(parents),
    position: moment / mass,
    velocity: Vector {
      x: speed_of(mass, momentum.x),
      y: speed_of(mass, momentum.y),
      z: speed_of(mass, momentum.z),
    },
  }
}

// Returns the radius of a ball with the bodies' total volume.
fn joint_radius(bodies: [Body]) -> F64 {
  // The cube of a speck's radius would underflow.
  widest = bodies.map(body => body.radius).max() else panic("a merger has parents")
  unit = if 0.0 < widest < 1e-90 { widest } else { 1.0 }
  bodies.sum(body => (body.radius / unit).powi(3)).cbrt() * unit
}

fn speed_of(mass: F64, momentum: F64) -> F64 {
  claim carries(mass, result, momentum)

  momentum / mass
}

pub spec fn is_child_of(child: Body, parents: [Body]) -> Bool {
  parents.any(parent => parent.id == child.id)
    and identical(child.mass, total_mass(parents))
    and carries(child.mass, child.velocity.x, total_momentum(parents).x)
    and carries(child.mass, child.velocity.y, total_momentum(parents).y)
    and carries(child.mass, child.velocity.z, total_momentum(parents).z)
}

spec fn total_mass(bodies: [Body]) -> F64 {
  last = bodies.last() else return 0.0
  total_mass(bodies[..bodies.size - 1]) + last.mass
}

spec fn total_momentum(bodies: [Body]) -> Vector {
  last = bodies.last() else return Vector.zero()
  total_momentum(bodies[..bodies.size - 1]) + last.velocity * last.mass
}

// Whether a mass at this speed has this momentum, to 15 digits or within a speed of 1e-30. The
// ranges are as wide as the prover can follow, since it needs every value along the way to be under
// 1e60.
spec fn carries(mass: F64, speed: F64, momentum: F64) -> Bool {
  if 1e-20 <= mass <= 1e36 and momentum.abs() <= 1e39 {
    (mass * speed - momentum).abs() <= 1e-15 * momentum.abs() + 1e-30 * mass
  }
}
