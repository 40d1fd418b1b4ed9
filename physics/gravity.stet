// Works out how hard the bodies pull on each other. A pull is an acceleration for a gravitational
// constant of 1, and leaves out the share that a close pair gets in shorter steps (shells.stet).

import parallel
import ./forecast { Forecast, Launch }
import ./octree { Octree }
import ./population { Population, Quad }
import ./setup { Settings }
import ./summing { widest_row }
import ./views { View }
import ./walking { Row, Scene }

// The gravity of some bodies at one moment, and the forecast of the step that it begins. It's
// updated in place, so that a step needn't allocate.
pub type Field {
  tree: Octree = Octree.new(),
  // The pull on each body.
  pub readonly pulls: List<Quad> = [],
  // This is an array so that the first pass of a parallel loop can edit it.
  forecast: [Forecast; 1] = [Forecast.new()],
  scene: Scene = Scene.new(),
  // One for each batch of rows, which is a pass of the parallel loop.
  views: List<View> = [],
  // The pull on each row's targets, with room for a whole row each.
  sums: List<Quad> = [],
}

// How the rows are dealt out. Threads begin with equal numbers of batches, so the first few have no
// rows, to make up for the forecast.
data Batches { count: Size, empty: Size, rows_each: Size }

// With fewer bodies than this, a step is over before other threads could help.
const least_for_threads = 64

pub fn Field.new(members: Population, settings: Settings) -> Field {
  var field = Field {}
  field.sum(members, settings, false)
  field
}

pub fn Field.next_forecast(self) -> read Forecast { @forecast[0] }

pub fn Field.launch(self, members: Population, settings: Settings) -> Launch {
  Launch {
    members,
    pulls: @pulls,
    order: @tree.order,
    kick: half_kick(settings),
    step: settings.step,
  }
}

fn half_kick(settings: Settings) -> F64 { settings.gravity * settings.step / 2.0 }

pub fn Field.remove(edit self, indexes: [Size]) { population.remove_all(edit @pulls, indexes) }

pub fn Field.look_ahead(edit self, members: Population, settings: Settings) {
  launch = Launch {
    members,
    pulls: @pulls,
    order: @tree.order,
    kick: half_kick(settings),
    step: settings.step,
  }

  @forecast[0].update(launch)
}

// Ends a step, whose drift is over. It sums the pulls, gives the bodies
// their last kick, and forecasts the next step.
pub fn Field.land(edit self, edit members: Population, settings: Settings) {
  guesses = members.points.size >= least_for_threads
  @sum(members, settings, guesses)
  members.kick(@pulls, half_kick(settings))
  if not (guesses and @forecast[0].holds_for(@launch(members, settings))) {
    @look_ahead(members, settings)
  }
}

// Sums the pulls by Barnes and Hut's method.
fn Field.sum(edit self, members: Population, settings: Settings, guesses: Bool) {
  @tree.rebuild(members.points)
  @scene.rebuild(@tree, members)
  batches = Batches.new(members.points.size, @scene.rows.size)
  @views.grow_to(batches.count, View.new())
  @sums.grow_to(batches.count * batches.rows_each * widest_row, [0.0; 4])
  edit views = @views[..]
  edit sums = @sums[..]
  angle = settings.opening_angle
  if members.points.size < least_for_threads {
    sum_rows(@scene, @scene.rows, angle, edit views[0], edit sums)
  } else {
    // The guess is that the old pulls will do for both of the kicks before the next drift.
    guess = Launch {
      members,
      pulls: @pulls,
      order: @tree.order,
      kick: 2.0 * half_kick(settings),
      step: settings.step,
    }

    edit forecasts = @forecast[..]
    parallel.each_index(batches.count, k => {
      if k == 0 and guesses { forecasts[k].update(guess) }
      if k >= batches.empty {
        rows = @scene.rows[(k - batches.empty) * batches.rows_each..].first_items(batches.rows_each)
        sum_rows(
          @scene,
          rows,
          angle,
          edit views[k],
          edit sums.chunk(k, batches.rows_each * widest_row),
        )
      }
    })
  }

  @pulls.grow_to(members.points.size, [0.0; 4])
  collect(
    @sums[batches.empty * batches.rows_each * widest_row..],
    @scene.rows,
    @tree.order,
    edit @pulls,
  )
  cancel_net_force(members.points, edit @pulls)
}

fn Batches.new(bodies: Size, rows: Size) -> Batches {
  if bodies < least_for_threads { return Batches { count: 1, empty: 0, rows_each: rows } }
  rows_each = (rows / 4).isqrt()
  full = rows.ceil_div(rows_each)

  // A forecast takes as long as about 22 pulls on each body, and a tree gives each a few hundred.
  empty = (full * 22).ceil_div(min(bodies, 100 + min(bodies / 6, 300)))
  Batches { count: full + empty, empty, rows_each }
}

// A leaf's rows share one walk of the tree.
fn sum_rows(scene: Scene, rows: [Row], opening_angle: F64, edit view: View, edit sums: [Quad]) {
  for k, row in rows {
    if k == 0 or row.leaf != rows[k - 1].leaf {
      scene.look_from(row.leaf, opening_angle, edit view)
    }

    summing.sum_pulls(
      scene.sources[row.start..row.end],
      scene.sources,
      view,
      edit sums.chunk(k, widest_row),
    )
  }
}

// Puts the sums in the bodies' order.
simd fn collect(sums: [Quad], rows: [Row], order: [Size], edit pulls: [Quad]) {
  for at, row in rows {
    // Spare lanes repeat the last target, so copying them all saves a branch.
    for k in 0..widest_row {
      lane = min(k, row.end - row.start - 1)
      pulls[order[row.start + lane]] = sums[at * widest_row + lane]
    }
  }
}

// A tree's forces aren't quite equal and opposite, so they would slowly push the whole system
// along. Taking the same amount from every pull stops that, and changes no body's motion past
// another.
simd fn cancel_net_force(points: [Quad], edit pulls: [Quad]) {
  require pulls.size == points.size

  // The force, and then the mass.
  var total = [0.0; 4], excess = [0.0; 4]
  for i, point in points {
    for k in 0..4 {
      total[k] += (if k < 3 { pulls[i][k] } else { 1.0 }) * point[3]
    }
  }

  for k in 0..3 { excess[k] = total[k] / total[3] }
  for edit pull in pulls {
    for k in 0..4 { pull[k] -= excess[k] }
  }
}
