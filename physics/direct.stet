// Checks the tree against direct summation. The sums here are written apart from the tree's, so
// that a slip there shows up as an error. Both leave out the same share of a close pair's pull.

import parallel
import ./matter { Body, Vector }
import ./shells

// How far the tree's accelerations are from those of direct summation. Each error is a fraction of
// the typical pull of all bodies but the heaviest, since beside a star's pull any error looks tiny.
pub data ForceError {
  // The root mean square of the bodies' errors.
  typical: F64,
  worst: F64,
}

const no_error = ForceError { typical: 0.0, worst: 0.0 }

pub fn measure_error(bodies: [Body], shell_radii: [F64], pulls: [Vector]) -> ForceError {
  star = bodies.find_max_by(body => body.mass) else return no_error
  from_others = parallel.filled_by(bodies.size, target => {
    var pull = Vector.zero()
    for source in 0..bodies.size {
      if source != star { pull += pull_of(bodies, shell_radii, source, target) }
    }

    pull
  })

  exact = List.filled_by(bodies.size, i => from_others[i] + pull_of(bodies, shell_radii, star, i))
  errors = List.filled_by(bodies.size, i => magnitude(pulls[i] - exact[i]))
  worst = errors.max() else panic("there's a star")
  if worst == 0.0 { return no_error }

  // Without a floor, the rounding of the star's pull would look like a huge error among specks.
  scale = max(
    root_mean_square(from_others.map(magnitude)),
    1e-10 * root_mean_square(exact.map(magnitude)),
  )
  ForceError { typical: root_mean_square(errors) / scale, worst: worst / scale }
}

// These two use `hypot` because the square of a faint pull can be too small for an F64.
fn magnitude(pull: Vector) -> F64 { pull.x.hypot(pull.y).hypot(pull.z) }

fn root_mean_square(values: [F64]) -> F64 {
  var root = 0.0
  for value in values { root = root.hypot(value) }
  root / F64(values.size).sqrt()
}

fn pull_of(bodies: [Body], shell_radii: [F64], source: Int, target: Int) -> Vector {
  offset = bodies[source].position - bodies[target].position
  distance = offset.length()
  share = shells.outer_share((distance / max(shell_radii[source], shell_radii[target])).powi(2))
  if share == 0.0 { return Vector.zero() }
  offset * (share * bodies[source].mass / distance.powi(3))
}
