// A second opinion on whether bodies touch, from where they are as they merge or bounce. It mustn't
// call lines.stet, since it's there to catch a slip in how a touch was foreseen.

import ./matter { Body, Vector }

// Whether two bodies are touching, apart from the gap that's allowed when several meet at once and
// the rounding of their places during a step.
pub fn are_in_contact(a: Body, b: Body, step: F64) -> Bool {
  travel = (size_of(a.velocity) + size_of(b.velocity)) * step
  rounding = 1e-13 * (size_of(a.position) + size_of(b.position) + travel) + 1e-300
  size_of(b.position - a.position) <= (a.radius + b.radius) * (1.0 + 2e-9) + rounding
}

fn size_of(vector: Vector) -> F64 { vector.x.hypot(vector.y).hypot(vector.z) }

// Whether touches join all of the bodies together.
pub spec fn are_joined(bodies: [Body], step: F64) -> Bool {
  any chain: List<Body> { is_permutation(chain, bodies) and is_chain(chain, step) }
}

// Whether each body after the first is touching one before it.
pub spec fn is_chain(bodies: [Body], step: F64) -> Bool {
  every later in 1..bodies.size {
    any earlier in 0..later { are_in_contact(bodies[earlier], bodies[later], step) }
  }
}
