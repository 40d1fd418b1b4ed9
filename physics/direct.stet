// Checks the tree against direct summation. The sums here are written apart from the tree's, so
// that a slip there shows up as an error. Both leave out the same share of a close pair's pull.

import parallel
import ./matter { Body, Vector }
import ./shells

// How far the tree's accelerations are from those of direct summation. Each error is a fraction of
// the typical pull of all bodies but the heaviest, since beside a star's pull any error looks tiny.
pub data ForceError {
  // The root mean square of the bodies' errors.
  typical: F64,
  worst: F64,
}

pub fn measure_error(bodies: [Body], shell_radii: [F64], pulls: [Vector]) -> ForceError {
  star = bodies.find_max_by(body => body.mass) else return ForceError { typical: 0.0, worst: 0.0 }
  from_others = parallel.filled_by(bodies.size, target => {
    var pull = Vector.zero()
    for source in 0..bodies.size {
      if source != star { pull += pull_of(bodies, shell_radii, source, target) }
    }

    pull
  })

  var pull_squares = 0.0, error_squares = 0.0, worst = 0.0
  for i in 0..bodies.size {
    error = (pulls[i] - (from_others[i] + pull_of(bodies, shell_radii, star, i))).length()
    pull_squares += from_others[i].length_squared()
    error_squares += error * error
    worst = max(worst, error)
  }

  // A body that's alone feels no pull, and has no error.
  if error_squares == 0.0 { return ForceError { typical: 0.0, worst: 0.0 } }
  ForceError {
    typical: (error_squares / pull_squares).sqrt(),
    worst: worst / (pull_squares / F64(bodies.size)).sqrt(),
  }
}

fn pull_of(bodies: [Body], shell_radii: [F64], source: Int, target: Int) -> Vector {
  offset = bodies[source].position - bodies[target].position
  distance = offset.length()
  share = shells.outer_share((distance / max(shell_radii[source], shell_radii[target])).powi(2))
  if share == 0.0 { return Vector.zero() }
  offset * (share * bodies[source].mass / distance.powi(3))
}
