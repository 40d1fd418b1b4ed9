// The plain version of physics/gravity.stet.

import parallel
import ./bounds
import /physics/matter { Body, Vector }
import ./octree { Octree }
import /physics/setup { Settings }
import /physics/shells

// A body, or a distant cell's bodies taken as one. The shell is the widest of theirs, and is kept
// inverted to save a division for each pair.
data Source { position: Vector, mass: F64, inverse_shell_squared: F64 }

// The gravity of some bodies at one moment.
pub type Field {
  pub readonly tree: Octree,
  // The radius of each body's first shell.
  pub readonly shell_radii: List<F64>,
  // The pull on each body.
  pub readonly pulls: List<Vector>,
}

// Sums the pulls by Barnes and Hut's method. A leaf's bodies share one walk of the tree.
pub fn Field.new(bodies: [Body], settings: Settings) -> Field {
  tree = Octree.new(bodies.map(body => body.position))
  shell_radii = bodies.map(body => shells.first_radius(body.mass, settings.gravity, settings.step))
  sources = tree.order.map(index => source_of(bodies[index], shell_radii[index]))
  summaries = tree.cells.map(cell => summarize(sources[cell.start..cell.end]))
  by_leaf = parallel.map(tree.leaves, leaf => {
    cell = tree.cells[leaf]
    seen = sources_seen_from(leaf, tree, sources, summaries, settings.opening_angle)
    sources[cell.start..cell.end].map(target => pull_on(target, seen))
  })

  var pulls = List.filled(bodies.size, Vector.zero())
  for slot, pull in by_leaf.flatten() { pulls[tree.order[slot]] = pull }
  cancel_net_force(bodies, edit pulls)
  Field { tree, shell_radii, pulls }
}

fn source_of(body: Body, shell: F64) -> Source {
  Source { position: body.position, mass: body.mass, inverse_shell_squared: 1.0 / (shell * shell) }
}

fn summarize(sources: [Source]) -> Source {
  var mass = 0.0, moment = Vector.zero(), inverse_shell_squared = F64.infinity()
  for source in sources {
    mass += source.mass
    moment += source.position * source.mass
    inverse_shell_squared = min(inverse_shell_squared, source.inverse_shell_squared)
  }

  Source { position: moment / mass, mass, inverse_shell_squared }
}

// Returns a summary of each cell that looks small from the leaf, and all other bodies singly. A
// cell is also opened if it may hold half of a close pair, since that pull has to be shared
// exactly.
fn sources_seen_from(
  leaf: Size,
  tree: Octree,
  sources: [Source],
  summaries: [Source],
  opening_angle: F64,
) -> List<Source> {
  here = tree.cells[leaf].bounds
  var seen = List<Source>(), at: Size = 0
  while at < tree.cells.size {
    cell = tree.cells[at]
    side = cell.bounds.longest_side()
    gap_squared = bounds.gap_squared(cell.bounds, here)
    if side * side < opening_angle * opening_angle * gap_squared
        and gap_squared * summaries[at].inverse_shell_squared >= 1.0
        and gap_squared * summaries[leaf].inverse_shell_squared >= 1.0 {
      seen.push(summaries[at])
      at = cell.after
    } else {
      if tree.is_leaf(at) { seen.extend(sources[cell.start..cell.end]) }
      at += 1
    }
  }

  seen
}

fn pull_on(target: Source, sources: [Source]) -> Vector {
  var pull = Vector.zero()
  for source in sources {
    offset = source.position - target.position
    squared = offset.length_squared()
    inverse = min(target.inverse_shell_squared, source.inverse_shell_squared)
    share = shells.outer_share(squared * inverse)
    if share > 0.0 {
      pull += offset * (share * source.mass / (squared * squared.sqrt()))
    }
  }

  pull
}

// A tree's forces aren't quite equal and opposite, so they would slowly push the whole system
// along. Taking the same amount from every pull stops that, and changes no body's motion past
// another.
fn cancel_net_force(bodies: [Body], edit pulls: [Vector]) {
  var mass = 0.0, force = Vector.zero()
  for i, body in bodies {
    mass += body.mass
    force += pulls[i] * body.mass
  }

  for edit pull in pulls { pull -= force / mass }
}
