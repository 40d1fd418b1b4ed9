// Works out how hard the bodies pull on each other. A pull is an acceleration for a gravitational
// constant of 1, and leaves out the share that a close pair gets in shorter steps (shells.stet).

import ./matter { Body, Vector }
import ./octree { Octree, Point }
import ./setup { Settings }
import ./shells
import ./summing { Source, View }
import ./walking { Scene }

// The gravity of some bodies at one moment. It's updated in place, so that a step needn't allocate.
pub type Field {
  pub readonly tree: Octree = Octree.new(),
  // The radius of each body's first shell.
  pub shell_radii: List<F64>,
  // The pull on each body.
  pub pulls: List<Vector> = [],
  points: List<Point> = [],
  scene: Scene = Scene.new(),
  batches: List<Batch> = [],
}

// One thread's share of the bodies, which are at these places in the tree's order.
data Batch {
  start: Size = 0,
  end: Size = 0,
  first_leaf: Size = 0,
  view: View = View {},
  pulls: List<Vector> = [],
}

// With fewer bodies than this, a step is over before other threads could help.
const least_for_threads = 64
const most_batches = 32

pub fn Field.new(bodies: [Body], settings: Settings) -> Field {
  shell_radii = bodies.map(body => shells.first_radius(body.mass, settings.gravity, settings.step))
  var field = Field { shell_radii }
  field.update(bodies, settings)
  field
}

// Sums the pulls by Barnes and Hut's method. A leaf's bodies share one walk of the tree.
pub fn Field.update(edit self, bodies: [Body], settings: Settings) {
  @points.truncate(bodies.size)
  @points.grow_to(bodies.size, [0.0; 4])
  for i, body in bodies {
    @points[i] = [body.position.x, body.position.y, body.position.z, body.mass]
  }

  @tree.rebuild(@points)
  @scene.rebuild(@tree, @points, @shell_radii)
  @divide_work()
  if @batches.size == 1 {
    @batches[0].sum(@tree, @scene, settings.opening_angle)
  } else {
    @batches.parallel_each((_, edit batch) => batch.sum(@tree, @scene, settings.opening_angle))
  }

  @pulls.truncate(bodies.size)
  @pulls.grow_to(bodies.size, Vector.zero())
  for batch in @batches {
    for k, index in @tree.order[batch.start..batch.end] { @pulls[index] = batch.pulls[k] }
  }

  cancel_net_force(bodies, edit @pulls)
}

// Cuts the bodies into batches of about one size, but never in the middle of a row of targets.
fn Field.divide_work(edit self) {
  size = @tree.order.size
  count = if size < least_for_threads { 1 } else { min(size / 12, most_batches) }
  @batches.truncate(count)
  @batches.grow_to(count, Batch {})
  var start: Size = 0, leaf: Size = 0
  for k, edit batch in @batches {
    (batch.start, batch.first_leaf, batch.end) = (start, leaf, size)
    if k == count - 1 { break }
    goal = size * (k + 1) / count
    while @tree.cells[@tree.leaves[leaf]].end <= goal { leaf += 1 }
    first = @tree.cells[@tree.leaves[leaf]].start
    start = goal - (goal - first) % summing.widest_row
    batch.end = start
  }
}

fn Batch.sum(edit self, tree: Octree, scene: Scene, opening_angle: F64) {
  @pulls.clear()
  var start = @start, leaf = @first_leaf
  while start < @end {
    at = tree.leaves[leaf]
    end = min(tree.cells[at].end, @end)
    scene.look_from(at, opening_angle, edit @view)
    summing.sum_pulls(scene.sources[start..end], edit @view, edit @pulls)
    (start, leaf) = (end, leaf + 1)
  }
}

// A tree's forces aren't quite equal and opposite, so they would slowly push the whole system
// along. Taking the same amount from every pull stops that, and changes no body's motion past
// another.
fn cancel_net_force(bodies: [Body], edit pulls: [Vector]) {
  var mass = 0.0, force = Vector.zero()
  for i, body in bodies {
    mass += body.mass
    force += pulls[i] * body.mass
  }

  excess = force / mass
  for edit pull in pulls { pull -= excess }
}
