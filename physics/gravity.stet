// Works out how hard the bodies pull on each other. A pull is an acceleration for a gravitational
// constant of 1, and leaves out the share that a close pair gets in shorter steps (shells.stet).

import parallel
import ./forecast { Forecast, Launch }
import ./octree { Octree }
import ./population { Population, Quad }
import ./setup { Settings }
import ./summing
import ./views { View }
import ./walking { Scene }

// The gravity of some bodies at one moment, and the forecast of the step that it begins. It's
// updated in place, so that a step needn't allocate.
pub type Field {
  tree: Octree = Octree.new(),
  // The pull on each body.
  pub readonly pulls: List<Quad> = [],
  // This is an array so that the first pass of a parallel loop can edit it.
  forecast: [Forecast; 1] = [Forecast.new()],
  scene: Scene = Scene.new(),
  batches: List<Batch> = [],
}

// One thread's share of the bodies, which are at these places in the tree's order.
data Batch {
  start: Size = 0,
  end: Size = 0,
  first_leaf: Size = 0,
  view: View = View.new(),
  pulls: List<Quad> = [],
}

// With fewer bodies than this, a step is over before other threads could help.
const least_for_threads = 64
const most_batches = 32

pub fn Field.new(members: Population, settings: Settings) -> Field {
  var field = Field {}
  field.arrange(members)
  field.batches.parallel_each(
    (_, edit batch) => batch.sum(field.tree, field.scene, settings.opening_angle)
  )
  field.collect(members)
  field
}

pub fn Field.next_forecast(self) -> read Forecast { @forecast[0] }

pub fn Field.launch(self, members: Population, settings: Settings) -> Launch {
  Launch {
    members,
    pulls: @pulls,
    order: @tree.order,
    kick: half_kick(settings),
    step: settings.step,
  }
}

fn half_kick(settings: Settings) -> F64 { settings.gravity * settings.step / 2.0 }

pub fn Field.remove(edit self, indexes: [Size]) { population.remove_all(edit @pulls, indexes) }

pub fn Field.look_ahead(edit self, members: Population, settings: Settings) {
  launch = Launch {
    members,
    pulls: @pulls,
    order: @tree.order,
    kick: half_kick(settings),
    step: settings.step,
  }

  @forecast[0].update(launch)
}

// Ends a step, whose drift is over. It sums the pulls by Barnes and Hut's method, gives the bodies
// their last kick, and forecasts the next step.
pub fn Field.land(edit self, edit members: Population, settings: Settings) {
  @arrange(members)
  has_guessed = members.points.size >= least_for_threads
  if has_guessed {
    // The guess is that the old pulls will do for both of the kicks before the next drift.
    guess = Launch {
      members,
      pulls: @pulls,
      order: @tree.order,
      kick: 2.0 * half_kick(settings),
      step: settings.step,
    }

    edit batches = @batches[..]
    edit forecasts = @forecast[..]
    parallel.each_index(batches.size, k => {
      if k == 0 { forecasts[k].update(guess) }
      batches[k].sum(@tree, @scene, settings.opening_angle)
    })
  } else {
    for edit batch in @batches { batch.sum(@tree, @scene, settings.opening_angle) }
  }

  @collect(members)
  members.kick(@pulls, half_kick(settings))
  if not (has_guessed and @forecast[0].holds_for(@launch(members, settings))) {
    @look_ahead(members, settings)
  }
}

fn Field.arrange(edit self, members: Population) {
  @tree.rebuild(members.points)
  @scene.rebuild(@tree, members)
  @divide_work()
}

// Puts the batches' pulls in the bodies' order.
simd fn Field.collect(edit self, members: Population) {
  @pulls.grow_to(members.points.size, [0.0; 4])
  edit pulls = @pulls[..]
  for batch in @batches {
    for k, index in @tree.order[batch.start..batch.end] { pulls[index] = batch.pulls[k] }
  }

  cancel_net_force(members.points, edit pulls)
}

// Cuts the bodies into batches of about one size, but never in the middle of a row of targets.
fn Field.divide_work(edit self) {
  size = @tree.order.size
  count = if size < least_for_threads { 1 } else { min(size / 12, most_batches) }
  @batches.truncate(count)
  while @batches.size < count { @batches.push(Batch {}) }
  var start: Size = 0, leaf: Size = 0
  for k, edit batch in @batches {
    (batch.start, batch.first_leaf, batch.end) = (start, leaf, size)
    if k == count - 1 { break }
    goal = size * (k + 1) / count
    while @tree.cells[@tree.leaves[leaf]].end <= goal { leaf += 1 }
    first = @tree.cells[@tree.leaves[leaf]].start
    start = goal - (goal - first) % summing.widest_row
    batch.end = start
  }
}

fn Batch.sum(edit self, tree: Octree, scene: Scene, opening_angle: F64) {
  @pulls.clear()
  var start = @start, leaf = @first_leaf
  while start < @end {
    at = tree.leaves[leaf]
    end = min(tree.cells[at].end, @end)
    scene.look_from(at, opening_angle, edit @view)
    summing.sum_pulls(scene.sources[start..end], scene.sources, @view, edit @pulls)
    (start, leaf) = (end, leaf + 1)
  }
}

// A tree's forces aren't quite equal and opposite, so they would slowly push the whole system
// along. Taking the same amount from every pull stops that, and changes no body's motion past
// another.
inline fn cancel_net_force(points: [Quad], edit pulls: [Quad]) {
  require pulls.size == points.size

  // The force, and then the mass.
  var total = [0.0; 4], excess = [0.0; 4]
  for i, point in points {
    for k in 0..4 {
      total[k] += (if k < 3 { pulls[i][k] } else { 1.0 }) * point[3]
    }
  }

  for k in 0..3 { excess[k] = total[k] / total[3] }
  for edit pull in pulls {
    for k in 0..4 { pull[k] -= excess[k] }
  }
}
