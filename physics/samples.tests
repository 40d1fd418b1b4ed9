// Settings and bodies for the tests to use.

import math { tau }
import random
import vectors { vec3 }
import ./matter { Body, Vector }
import ./octree { Octree }
import ./setup { Bouncing, Settings }
import /tests/draws { normal_vector }

// With no gravity, bodies move in straight lines.
pub fn coasting(bouncing: Bouncing? = none, step: F64 = 1.0) -> Settings {
  Settings { gravity: 0.0, step, bouncing }
}

// This takes about 200 steps for a lap at the inner edge of `disk`.
pub const orbiting = Settings { gravity: 1.0, step: 0.03 }

// With this, only gravity holds a pair together.
pub const bouncy = Bouncing {
  restitution: 0.5,
  sticking_speed: 0.0,
  grip: 1.0,
  swallowing_mass: 1e50,
}

// With this, so does a rebound at a speed of up to 1.
pub const sticky = Bouncing { ..bouncy, sticking_speed: 1.0 }

pub fn xy(x: F64, y: F64) -> Vector { vec3(x, y, 0.0) }

// Returns a body whose mass and radius are 1.
pub fn ball(id: Int, position: Vector, velocity: Vector = xy(0.0, 0.0)) -> Body {
  Body { id, mass: 1.0, radius: 1.0, position, velocity }
}

// Returns a body that's on the x axis and moves along it. Its radius is 1.
pub fn rock(id: Int, x: F64, speed: F64 = 0.0, mass: F64 = 1.0) -> Body {
  Body { ..ball(id, xy(x, 0.0), xy(speed, 0.0)), mass }
}

pub fn star() -> Body { Body { ..ball(0, xy(0.0, 0.0)), radius: 1e-4 } }

// Returns a planet at the far end of its orbit around `star()`. With a gravitational constant of 1,
// the orbit's semi-major axis is 1, and a lap takes 2π.
pub fn planet(eccentricity: F64) -> Body {
  mass = 1e-6
  speed = ((1.0 + mass) * (1.0 - eccentricity) / (1.0 + eccentricity)).sqrt()
  Body {
    id: 1,
    mass,
    radius: 1e-5,
    position: xy(1.0 + eccentricity, 0.0),
    velocity: xy(0.0, speed),
  }
}

// Returns `star()` and a thin ring of rocks on nearly circular orbits, from 1 to 2 away from it.
pub fn disk(seed: Int, count: Size, total_mass: F64, radius: F64) -> List<Body> {
  var rng = random.new(seed), bodies: List<Body> = [star()]
  for id in 1..=count {
    (distance, angle) = (1.0 + rng.float(), tau * rng.float())
    stirring = normal_vector(edit rng) * 0.02
    bodies.push(Body {
      id,
      mass: total_mass / F64(count) * (0.5 + rng.float()),
      radius,
      position: vec3(angle.cos(), angle.sin(), 0.01 * rng.normal()) * distance,
      velocity: xy(-angle.sin(), angle.cos()) / distance.sqrt() + stirring,
    })
  }

  bodies
}

pub fn tree_of(points: [Vector]) -> Octree {
  var tree = Octree.new()
  tree.rebuild(points.map(point => [point.x, point.y, point.z, 1.0]))
  tree
}

pub fn momentum(bodies: [Body]) -> Vector {
  var total = Vector.zero()
  for body in bodies { total += body.velocity * body.mass }
  total
}
