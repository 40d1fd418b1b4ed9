// Works out how hard the bodies pull on each other. A pull is an acceleration for a gravitational
// constant of 1, and leaves out the share that a close pair gets in shorter steps (shells.stet).

import parallel
import ./forecast { Forecast, Launch }
import ./lists { remove_all }
import ./octree { Octree }
import ./population { Population }
import ./quads { Quad }
import ./setup { Settings }
import ./summing { widest_row }
import ./views { View }
import ./walking { Row, Scene }

// The gravity of some bodies at one moment, and the forecast of the step that it begins. It's
// updated in place, so that a step needn't allocate.
pub type Field {
  tree: Octree = Octree.new(),
  // The pull on each body.
  pub readonly pulls: List<Quad> = [],
  // This is an array so that the first pass of a parallel loop can edit it.
  forecast: [Forecast; 1] = [Forecast.new()],
  // False until the first step is over, since each step makes the next one's forecast.
  has_forecast: Bool = false,
  scene: Scene = Scene.new(),
  // One for each batch of rows, which is a pass of the parallel loop.
  views: List<View> = [],
  // The pull on each row's targets, with room for a whole row each.
  sums: List<Quad> = [],
}

// How the rows are dealt out. Threads begin with equal numbers of batches, so the first few have no
// rows, to make up for the forecast.
data Batches { count: Size, empty: Size, rows_each: Size }

// It has no forecast, since a run that's never advanced shouldn't pay for one.
pub fn Field.new(members: Population, settings: Settings) -> Field {
  var field = Field {}
  field.sum(members, settings, guesses: false)
  field
}

// Returns how the next step begins.
pub fn Field.launch(self, members: Population, settings: Settings) -> Launch {
  Launch.new(members, @pulls, @tree.order, settings)
}

// Lends the forecast of the next step, which begins with this launch. One that's made here isn't
// kept, so a step that fails leaves the field as it was.
pub inline fn Field.with_forecast<T: Owned, E>(
  self,
  launch: Launch,
  use: fn(Forecast) -> T fails E,
) -> T fails E {
  if @has_forecast { use(@forecast[0]) } else { use(Forecast.of(launch)) }
}

// Sums the pulls again after a drift, in which the bodies at these indexes were absorbed.
pub fn Field.update(edit self, members: Population, absorbed: [Size], settings: Settings) {
  remove_all(edit @pulls, absorbed)
  @sum(members, settings, guesses: uses_threads(members))
}

// Makes sure of the next step's forecast, once the bodies have had this one's last kick.
pub fn Field.confirm_forecast(edit self, members: Population, settings: Settings) {
  // A guess is only kept if it held.
  claim Forecast.update called or (old @forecast)[0].holds_for(@launch(members, settings))

  // `@launch` would borrow the whole field, and then the forecast couldn't be edited.
  launch = Launch.new(members, @pulls, @tree.order, settings)
  if not (uses_threads(members) and @forecast[0].holds_for(launch)) { @forecast[0].update(launch) }
  @has_forecast = true
}

// With fewer bodies, a step is over before other threads could help.
fn uses_threads(members: Population) -> Bool { members.points.size >= 64 }

// Sums the pulls by Barnes and Hut's method. If it `guesses`, one thread meanwhile makes a forecast
// from the old pulls.
fn Field.sum(edit self, members: Population, settings: Settings, guesses: Bool) {
  @tree.rebuild(members.points)
  @scene.rebuild(@tree, members)
  (rows, angle) = (@scene.rows[..], settings.opening_angle)
  batches = Batches.new(members, rows.size)
  room = batches.rows_each * widest_row
  @views.grow_to(batches.count, View.new())
  @sums.grow_to(batches.count * room, [0.0; 4])
  edit views = @views[..]
  edit sums = @sums[..]
  if uses_threads(members) {
    // `@launch` would borrow the whole field, while the loop edits parts of it.
    guess = Launch.new(members, @pulls, @tree.order, settings).with_two_kicks()
    edit forecasts = @forecast[..]

    // A pass shouldn't allocate, or a short loop stays on one thread.
    parallel.each_index(batches.count, k => {
      if k == 0 and guesses { forecasts[k].update(guess) }
      if k >= batches.empty {
        own = rows[(k - batches.empty) * batches.rows_each..].first_items(batches.rows_each)
        sum_rows(@scene, own, angle, edit views[k], edit sums.chunk(k, room))
      }
    })
  } else {
    sum_rows(@scene, rows, angle, edit views[0], edit sums)
  }

  @pulls.grow_to(members.points.size, [0.0; 4])
  collect(@sums[batches.empty * room..], rows, @tree.order, edit @pulls)
  cancel_net_force(members.points, edit @pulls)
}

fn Batches.new(members: Population, rows: Size) -> Batches {
  if not uses_threads(members) { return Batches { count: 1, empty: 0, rows_each: rows } }
  bodies = members.points.size
  rows_each = (rows / 4).isqrt()
  full = rows.ceil_div(rows_each)

  // A forecast takes as long as about 22 pulls on each body, and a tree gives each a few hundred.
  empty = (full * 22).ceil_div(min(bodies, 100 + min(bodies / 6, 300)))
  Batches { count: full + empty, empty, rows_each }
}

// A leaf's rows share one walk of the tree.
fn sum_rows(scene: Scene, rows: [Row], opening_angle: F64, edit view: View, edit sums: [Quad]) {
  for k, row in rows {
    if k == 0 or row.leaf != rows[k - 1].leaf {
      scene.look_from(row.leaf, opening_angle, edit view)
    }

    summing.sum_pulls(
      scene.sources[row.start..row.end],
      scene.sources,
      view,
      edit sums.chunk(k, widest_row),
    )
  }
}

// Puts the sums in the bodies' order.
simd fn collect(sums: [Quad], rows: [Row], order: [Size], edit pulls: [Quad]) {
  for at, row in rows {
    // Copying the last target again for each spare lane saves a branch.
    for k in 0..widest_row {
      lane = min(k, row.end - row.start - 1)
      pulls[order[row.start + lane]] = sums[at * widest_row + lane]
    }
  }
}

// A tree's forces aren't quite equal and opposite, so they would slowly push the whole system
// along. Taking the same amount from every pull stops that, and changes no body's motion past
// another.
simd fn cancel_net_force(points: [Quad], edit pulls: [Quad]) {
  require pulls.size == points.size

  // The force, and then the mass.
  var total = [0.0; 4], excess = [0.0; 4]
  for i, point in points {
    for k in 0..4 {
      total[k] += (if k < 3 { pulls[i][k] } else { 1.0 }) * point[3]
    }
  }

  for k in 0..3 { excess[k] = total[k] / total[3] }
  for edit pull in pulls {
    for k in 0..4 { pull[k] -= excess[k] }
  }
}
