// Checks the tree against direct summation. The sums here share no code with the tree's, so that a
// slip there shows up as an error.

import parallel
import ./matter { Body, Vector }

// How far the tree's accelerations are from those of direct summation. Each error is a fraction of
// the typical pull of all bodies but the heaviest, since beside a star's pull any error looks tiny.
pub data ForceError {
  // The root mean square of the bodies' errors.
  typical: F64,
  worst: F64,
}

pub fn measure_error(bodies: [Body], pulls: [Vector]) -> ForceError {
  star = bodies.find_max_by(body => body.mass) else return ForceError { typical: 0.0, worst: 0.0 }
  from_others = parallel.map(bodies, target => {
    var pull = Vector.zero()
    for i, source in bodies {
      if i != star { pull += pull_of(source, target) }
    }

    pull
  })

  var pull_squares = 0.0, error_squares = 0.0, worst = 0.0
  for i, body in bodies {
    error = (pulls[i] - (from_others[i] + pull_of(bodies[star], body))).length()
    pull_squares += from_others[i].length_squared()
    error_squares += error * error
    worst = max(worst, error)
  }

  // A body that's alone feels no pull, and has no error.
  if error_squares == 0.0 { return ForceError { typical: 0.0, worst: 0.0 } }
  ForceError {
    typical: (error_squares / pull_squares).sqrt(),
    worst: worst / (pull_squares / F64(bodies.size)).sqrt(),
  }
}

fn pull_of(source: Body, target: Body) -> Vector {
  offset = source.position - target.position
  distance = offset.length()
  if distance == 0.0 { return Vector.zero() }
  offset * (source.mass / distance.powi(3))
}
