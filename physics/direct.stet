// Checks the tree against direct summation. Both leave out the share of a close pair's pull that it
// gets in shorter steps. Nothing here may call the tree's code or shells.stet, not even for that
// share, so that a slip there shows up as an error.

import parallel
import ./matter { Body, Vector }
import ./setup { Settings }

// How far the tree's accelerations are from those of direct summation. Each error is a fraction of
// the typical pull of all bodies but the heaviest, since beside a star's pull any error looks tiny.
// Another giant's pull does count, so choose the opening angle without it.
pub data ForceError {
  // The root mean square of the bodies' errors.
  typical: F64,
  worst: F64,
}

const no_error = ForceError { typical: 0.0, worst: 0.0 }

pub fn measure_error(bodies: [Body], settings: Settings, pulls: [Vector]) -> ForceError {
  star = bodies.find_max_by(body => body.mass) else return no_error
  shell_radii = bodies.map(body => shell_radius(body.mass, settings))
  from_others = parallel.filled_by(bodies.size, target => {
    var pull = Vector.zero()
    for source in 0..bodies.size {
      if source != star { pull += pull_of(bodies, shell_radii, source, target) }
    }

    pull
  })

  exact = List.filled_by(bodies.size, i => from_others[i] + pull_of(bodies, shell_radii, star, i))
  errors = List.filled_by(bodies.size, i => magnitude(pulls[i] - exact[i]))
  worst = errors.max() else panic("there's a star")
  if worst == 0.0 { return no_error }

  // Without a floor, the rounding of the star's pull would look like a huge error among specks.
  // It's of the whole pull, since near the star the share can be as small as its own rounding.
  from_star = bodies.filter(body => body.id != bodies[star].id).map(body => {
    distance = (body.position - bodies[star].position).length()
    bodies[star].mass / max(distance, shell_radii[star]).powi(2)
  })

  scale = max(root_mean_square(from_others.map(magnitude)), 1e-10 * root_mean_square(from_star))
  ForceError { typical: root_mean_square(errors) / scale, worst: worst / scale }
}

// These two use `hypot` because the square of a faint pull can be too small for an F64.
fn magnitude(pull: Vector) -> F64 { pull.x.hypot(pull.y).hypot(pull.z) }

fn root_mean_square(values: [F64]) -> F64 {
  var root = 0.0
  for value in values { root = root.hypot(value) }
  root / F64(values.size).sqrt()
}

fn pull_of(bodies: [Body], shell_radii: [F64], source: Int, target: Int) -> Vector {
  offset = bodies[source].position - bodies[target].position
  distance = offset.length()
  share = share_at(distance / max(shell_radii[source], shell_radii[target]))
  if share == 0.0 { return Vector.zero() }
  offset * (share * bodies[source].mass / distance.powi(3))
}

// Returns the distance at which two bodies of this mass would turn a radian in 16 steps.
fn shell_radius(mass: F64, settings: Settings) -> F64 {
  turning_rate = 1.0 / (16.0 * settings.step)
  (max(settings.gravity, matter.smallest) * (mass + mass) / turning_rate.powi(2)).cbrt()
}

// Returns the share that's left to whole steps, at a distance in radii of the shell. It's the
// chance of at least four heads in seven tosses, if that of one rises with the distance's square.
fn share_at(distance: F64) -> F64 {
  if distance >= 1.0 { return 1.0 }
  if distance <= 0.5 { return 0.0 }
  heads = (4.0 * distance * distance - 1.0) / 3.0
  tails = 1.0 - heads
  heads.powi(7)
    + 7.0 * heads.powi(6) * tails
    + 21.0 * heads.powi(5) * tails.powi(2)
    + 35.0 * heads.powi(4) * tails.powi(3)
}
