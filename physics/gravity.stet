// Works out how hard the bodies pull on each other. A pull is an acceleration for a gravitational
// constant of 1, and leaves out the share that a close pair gets in shorter steps (shells.stet).

import parallel
import ./matter { Body, Vector }
import ./octree { Octree }
import ./setup { Settings }
import ./shells

// A body, or a distant cell's bodies taken as one. The shell is the widest of theirs, and is kept
// inverted to save a division for each pair.
data Source { position: Vector, mass: F64, inverse_shell_squared: F64 }

// The gravity of some bodies at one moment.
pub type Field {
  pub readonly tree: Octree,
  // The radius of each body's first shell.
  pub readonly shell_radii: List<F64>,
  // The pull on each body.
  pub readonly pulls: List<Vector>,
}

// Sums the pulls by Barnes and Hut's method. A leaf's bodies share one walk of the tree.
pub fn Field.new(bodies: [Body], settings: Settings) -> Field {
  tree = Octree.new(bodies.map(body => body.position))
  shell_radii = bodies.map(body => shells.first_radius(body.mass, settings.gravity, settings.step))
  sources = tree.order.map(index => source_of(bodies[index], shell_radii[index]))
  summaries = tree.cells.map(cell => summarize(sources[cell.start..cell.end]))
  by_leaf = parallel.map(tree.leaves, leaf => {
    cell = tree.cells[leaf]
    seen = sources_seen_from(leaf, tree, sources, summaries, settings.opening_angle)
    sum_pulls(sources[cell.start..cell.end], seen)
  })

  var pulls = List.filled(bodies.size, Vector.zero())
  for slot, pull in by_leaf.flatten() { pulls[tree.order[slot]] = pull }
  cancel_net_force(bodies, edit pulls)
  Field { tree, shell_radii, pulls }
}

fn source_of(body: Body, shell: F64) -> Source {
  Source { position: body.position, mass: body.mass, inverse_shell_squared: 1.0 / (shell * shell) }
}

fn summarize(sources: [Source]) -> Source {
  var mass = 0.0, moment = Vector.zero(), inverse_shell_squared = F64.infinity()
  for source in sources {
    mass += source.mass
    moment += source.position * source.mass
    inverse_shell_squared = min(inverse_shell_squared, source.inverse_shell_squared)
  }

  Source { position: moment / mass, mass, inverse_shell_squared }
}

// Returns a summary of each cell that looks small from the leaf, and all other bodies singly. A
// cell is also opened if it may hold half of a close pair, since that pull has to be shared
// exactly.
fn sources_seen_from(
  leaf: Size,
  tree: Octree,
  sources: [Source],
  summaries: [Source],
  opening_angle: F64,
) -> List<Source> {
  here = tree.cells[leaf].bounds
  var seen = List<Source>(), at: Size = 0
  while at < tree.cells.size {
    cell = tree.cells[at]
    side = cell.bounds.longest_side()
    gap_squared = cell.bounds.gap_squared(here)
    if side * side < opening_angle * opening_angle * gap_squared
        and gap_squared * summaries[at].inverse_shell_squared >= 1.0
        and gap_squared * summaries[leaf].inverse_shell_squared >= 1.0 {
      seen.push(summaries[at])
      at = cell.after
    } else {
      if tree.is_leaf(at) { seen.extend(sources[cell.start..cell.end]) }
      at += 1
    }
  }

  seen
}

const lanes = 4

// Returns the sources' pull on each target. Much of a step's time is spent here, so it does several
// targets side by side.
simd fn sum_pulls(targets: [Source], sources: [Source]) -> List<Vector> {
  var pulls = List<Vector>()
  for group in targets.chunks(lanes) {
    var x = [0.0; lanes], y = [0.0; lanes], z = [0.0; lanes], shell = [0.0; lanes]
    for k in 0..lanes {
      // Spare lanes repeat the last target, and their sums are dropped.
      target = group[min(k, group.size - 1)]
      (x[k], y[k], z[k]) = (target.position.x, target.position.y, target.position.z)
      shell[k] = target.inverse_shell_squared
    }

    var pull_x = [0.0; lanes], pull_y = [0.0; lanes], pull_z = [0.0; lanes]
    for source in sources {
      for k in 0..lanes {
        dx = source.position.x - x[k]
        dy = source.position.y - y[k]
        dz = source.position.z - z[k]
        squared = dx * dx + dy * dy + dz * dz
        inverse = if shell[k] < source.inverse_shell_squared {
          shell[k]
        } else {
          source.inverse_shell_squared
        }

        share = shells.outer_share(squared * inverse)
        scale = if share > 0.0 { share * source.mass / (squared * squared.sqrt()) } else { 0.0 }
        pull_x[k] += dx * scale
        pull_y[k] += dy * scale
        pull_z[k] += dz * scale
      }
    }

    for k in 0..group.size {
      pulls.push(Vector { x: pull_x[k], y: pull_y[k], z: pull_z[k] })
    }
  }

  pulls
}

// A tree's forces aren't quite equal and opposite, so they would slowly push the whole system
// along. Taking the same amount from every pull stops that, and changes no body's motion past
// another.
fn cancel_net_force(bodies: [Body], edit pulls: [Vector]) {
  var mass = 0.0, force = Vector.zero()
  for i, body in bodies {
    mass += body.mass
    force += pulls[i] * body.mass
  }

  for edit pull in pulls { pull -= force / mass }
}
