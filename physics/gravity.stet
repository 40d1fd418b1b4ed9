// Works out how hard the bodies pull on each other. A pull is an acceleration for a gravitational
// constant of 1, and leaves out the share that a close pair gets in shorter steps (shells.stet).

import parallel
import ./boxes { Bounds }
import ./matter { Body, Vector }
import ./octree { Octree }
import ./setup { Settings }
import ./shells
import ./summing { Source, View }

// The gravity of some bodies at one moment.
pub type Field {
  pub readonly tree: Octree,
  // The radius of each body's first shell.
  pub readonly shell_radii: List<F64>,
  // The pull on each body.
  pub readonly pulls: List<Vector>,
}

// Sums the pulls by Barnes and Hut's method. A leaf's bodies share one walk of the tree.
pub fn Field.new(bodies: [Body], settings: Settings) -> Field {
  tree = Octree.new(bodies.map(body => body.position))
  shell_radii = bodies.map(body => shells.first_radius(body.mass, settings.gravity, settings.step))
  sources = tree.order.map(index => source_of(bodies[index], shell_radii[index]))
  summaries = tree.cells.map(cell => summarize(sources[cell.start..cell.end]))
  is_ordinary = every at in 0..tree.cells.size {
    is_ordinary_cell(tree.cells[at].bounds, summaries[at])
  }

  by_leaf = parallel.map(tree.leaves, leaf => {
    cell = tree.cells[leaf]
    var view = view_from(leaf, tree, sources, summaries, settings.opening_angle)
    var pulls = List<Vector>()
    view.is_ordinary = is_ordinary
    summing.sum_pulls(sources[cell.start..cell.end], edit view, edit pulls)
    pulls
  })

  var pulls = List.filled(bodies.size, Vector.zero())
  for slot, pull in by_leaf.flatten() { pulls[tree.order[slot]] = pull }
  cancel_net_force(bodies, edit pulls)
  Field { tree, shell_radii, pulls }
}

fn source_of(body: Body, shell: F64) -> Source {
  Source { position: body.position, mass: body.mass, inverse_shell_squared: 1.0 / (shell * shell) }
}

fn summarize(sources: [Source]) -> Source {
  var mass = 0.0, moment = Vector.zero(), inverse_shell_squared = F64.infinity()
  for source in sources {
    mass += source.mass
    moment += source.position * source.mass
    inverse_shell_squared = min(inverse_shell_squared, source.inverse_shell_squared)
  }

  Source { position: moment / mass, mass, inverse_shell_squared }
}

// A cell is nearby within a little more than a shell, since rounding can put its center of mass
// outside its bounds.
const nearby_ratio_squared = 1.1
const stray_ratio_squared = 1e-4

fn is_ordinary_cell(bounds: Bounds, summary: Source) -> Bool {
  stray_squared = bounds.gap_squared(Bounds.at(summary.position))
  stray_squared * summary.inverse_shell_squared <= stray_ratio_squared
    and (-bounds.low).max(bounds.high).max_abs_component() <= summing.largest_coordinate
}

// Returns a summary of each cell that looks small from the leaf, and all other bodies singly. A
// cell is also opened if it may hold half of a close pair, since that pull has to be shared
// exactly.
fn view_from(
  leaf: Size,
  tree: Octree,
  sources: [Source],
  summaries: [Source],
  opening_angle: F64,
) -> View {
  here = tree.cells[leaf].bounds
  var view = View {}, at: Size = 0
  while at < tree.cells.size {
    cell = tree.cells[at]
    side = cell.bounds.longest_side()
    gap_squared = cell.bounds.gap_squared(here)
    ratio_squared =
      gap_squared * min(summaries[at].inverse_shell_squared, summaries[leaf].inverse_shell_squared)
    first = view.sources.size
    if side * side < opening_angle * opening_angle * gap_squared and ratio_squared >= 1.0 {
      view.sources.push(summaries[at])
      at = cell.after
    } else {
      if tree.is_leaf(at) { view.sources.extend(sources[cell.start..cell.end]) }
      at += 1
    }

    if ratio_squared < nearby_ratio_squared { view.nearby.extend(view.sources[first..]) }
  }

  view
}

// A tree's forces aren't quite equal and opposite, so they would slowly push the whole system
// along. Taking the same amount from every pull stops that, and changes no body's motion past
// another.
fn cancel_net_force(bodies: [Body], edit pulls: [Vector]) {
  var mass = 0.0, force = Vector.zero()
  for i, body in bodies {
    mass += body.mass
    force += pulls[i] * body.mass
  }

  for edit pull in pulls { pull -= force / mass }
}
