// The bodies of a run, laid out so that a pass over them reads only what it needs, with one vector
// instruction for all three axes.

import ./lists { are_rising, remove_all }
import ./matter { Body, Vector }
import ./quads { Quad, plus_scaled, quad, vector_of }
import ./setup { Settings }
import ./shells

// What only a merger changes. `shell_radius` is that of the body's first shell.
pub data Traits { id: Int, radius: F64, shell_radius: F64, inverse_shell_squared: F64 }

pub fn Traits.new(body: Body, shell_radius: F64) -> Traits {
  inverse_shell_squared = 1.0 / (shell_radius * shell_radius)
  Traits { id: body.id, radius: body.radius, shell_radius, inverse_shell_squared }
}

// The lists are in the order that the bodies were given.
pub type Population {
  pub readonly traits: List<Traits>,
  // A position and a mass.
  pub readonly points: List<Quad>,
  // The fourth number of a velocity or a pull is 0.
  pub readonly velocities: List<Quad>,
}
  claim @points.size == @traits.size and @velocities.size == @traits.size
  // No two bodies have one id.
  claim every i, traits in @traits {
    every earlier in 0..i { @traits[earlier].id != traits.id }
  }

pub fn Population.new(bodies: [Body], settings: Settings) -> Population {
  proved require every i, body in bodies {
    every earlier in 0..i { bodies[earlier].id != body.id }
  }

  claim result.has_just(bodies)

  Population {
    traits: bodies.map(
      body => Traits.new(body, shells.first_radius(body.mass, settings.gravity, settings.step))
    ),
    points: bodies.map(body => quad(body.position, body.mass)),
    velocities: bodies.map(body => quad(body.velocity, 0.0)),
  }
}

// Whether it holds these bodies, in this order.
pub spec fn Population.has_just(self, bodies: [Body]) -> Bool {
  @traits.size == bodies.size and every i, body in bodies { identical(@at(i), body) }
}

// Returns the body that has this id, if there is one.
pub spec fn Population.find(self, id: Int) -> Body? {
  index = try @traits.find_where(traits => traits.id == id)
  @at(index)
}

pub spec fn Population.at(self, index: Int) -> Body {
  require 0 <= index < @traits.size

  (point, velocity) = (@points[index], @velocities[index])
  Body {
    id: @traits[index].id,
    mass: point[3],
    radius: @traits[index].radius,
    position: Vector { x: point[0], y: point[1], z: point[2] },
    velocity: Vector { x: velocity[0], y: velocity[1], z: velocity[2] },
  }
}

// Whether the two have the same ids, masses and radii, wherever the bodies are.
pub spec fn Population.has_same_matter(self, other: Population) -> Bool {
  identical(@traits, other.traits)
    and every i, point in @points { identical(point[3], other.points[i][3]) }
}

pub fn Population.body(self, index: Size) -> Body {
  require index < @traits.size, index < @points.size, index < @velocities.size

  claim identical(result, @at(index))

  (traits, point) = (@traits[index], @points[index])
  Body {
    id: traits.id,
    mass: point[3],
    radius: traits.radius,
    position: vector_of(point),
    velocity: vector_of(@velocities[index]),
  }
}

pub fn Population.bodies(self) -> List<Body> {
  require @points.size == @traits.size, @velocities.size == @traits.size

  claim never panics
  claim @has_just(result)

  List.filled_by(@traits.size, index => @body(index))
}

pub fn Population.set(edit self, index: Size, body: Body, shell_radius: F64) {
  require index < @traits.size, body.id == @traits[index].id

  claim @traits.size == old @traits.size
  claim every i in 0..@traits.size {
    identical(@at(i), if i == index { body } else { (old self).at(i) })
  }

  @traits[index] = Traits.new(body, shell_radius)
  @points[index] = quad(body.position, body.mass)
  @velocities[index] = quad(body.velocity, 0.0)
}

pub simd fn Population.kick(edit self, pulls: [Quad], scale: F64) {
  require pulls.size == @velocities.size

  claim @has_same_matter(old self)

  for i, edit velocity in @velocities { velocity = plus_scaled(velocity, pulls[i], scale) }
}

// Kicks the bodies, and then moves them in straight lines.
pub simd fn Population.kick_and_drift(edit self, pulls: [Quad], scale: F64, step: F64) {
  require pulls.size == @velocities.size, @points.size == @velocities.size

  claim @has_same_matter(old self)

  for i, edit velocity in @velocities {
    velocity = plus_scaled(velocity, pulls[i], scale)
    @points[i] = plus_scaled(@points[i], velocity, step)
  }
}

pub fn Population.remove(edit self, indexes: [Size]) {
  proved require are_rising(indexes, @traits.size)

  claim every id: Int {
    is_removed = indexes.any(index => (old @traits)[index].id == id)
    identical(@find(id), if is_removed { none } else { (old self).find(id) })
  }

  proof lists.removal_is_exact(indexes, @traits.size)
  remove_all(edit @traits, indexes)
  remove_all(edit @points, indexes)
  remove_all(edit @velocities, indexes)
}
