// Collisions with gravity turned off, so that the right answers can be worked out exactly.

import random
import vectors { vec3 }
import /physics/collisions { Bounce, Collision }
import /physics/matter { Body }
import /physics/merging { Merger }
import /physics/samples { ball, coasting, momentum, sticky, xy }
import /physics/setup { Bouncing, Settings }
import /rubble { Simulation }
import ./draws { normal_vector }
import ./reports { Report, run }

fn coast(bodies: [Body]) -> Report { run(coasting(), bodies) }

test "fast bodies that would cross between steps merge, at the moment they touch" {
  report = coast([ball(1, xy(-501.0, 0.0), xy(2000.0, 0.0)), ball(2, xy(1.0, 0.0))])
  expect report.families() == [[1, 2]]
  expect report.mergers()[0].time.is_near(0.25, 1e-15)
  expect report.bodies[0].position.x.is_near(750.0, 1e-12)
}

test "a graze merges, and a miss by a hair doesn't" {
  expect coast([ball(1, xy(-500.0, 2.0), xy(1e3, 0.0)), ball(2, xy(0.0, 0.0))]).bodies.size == 1
  expect coast([ball(1, xy(-500.0, 2.0 + 1e-12), xy(1e3, 0.0)), ball(2, xy(0.0, 0.0))]).bodies.size
    == 2
}

test "paths that cross at different times don't merge" {
  crossing = [ball(1, xy(-20.0, 0.0), xy(100.0, 0.0)), ball(2, xy(0.0, -80.0), xy(0.0, 100.0))]
  expect coast(crossing).mergers().is_empty()
}

test "three that meet at once make one merger" {
  // These graze opposite sides of the middle body, so merging either pair first would lose the
  // third.
  grazing = [
    ball(1, xy(-50.0, 2.0), xy(100.0, 0.0)),
    ball(2, xy(0.0, 0.0)),
    ball(3, xy(30.0, -2.0), xy(-60.0, 0.0)),
  ]

  expect coast(grazing).families() == [[1, 2, 3]]
  expect coast(grazing).bodies[0].mass == 3.0
  expect momentum(coast(grazing).bodies) == xy(40.0, 0.0)

  converging = List.filled_by(3, id => {
    direction =
      xy((F64(120 * id) + 7.0).to_radians().cos(), (F64(120 * id) + 7.0).to_radians().sin())
    ball(id, direction * 10.0, direction * -30.0)
  })

  expect coast(converging).families() == [[0, 1, 2]]
}

test "a third body joins a merger across a gap of under a billionth, and no wider" {
  (gap, parents) = each((0.9e-9, 3), (1.1e-9, 2))
  meeting = [ball(1, xy(0.0, 0.0)), ball(2, xy(-4.0, 0.0), xy(4.0, 0.0))]

  // It's on the far side, and only its allowance brings its box as far as the other's.
  expect coast(meeting + [ball(3, xy(2.0 * (1.0 + gap), 0.0))]).families()[0].size == parents
}

test "a touch at the last moment of a step is merged in that step" {
  report = coast([ball(1, xy(0.0, 0.0)), ball(2, xy(6.0, 0.0), xy(-4.0, 0.0))])
  expect report.mergers().map(merger => merger.time) == [1.0]
}

test "a merged body hits what's on its new path, and misses what was on the old ones" {
  report = coast([
    ball(1, xy(-10.0, 0.0), xy(100.0, 0.0)),
    ball(2, xy(0.0, -10.0), xy(0.0, 100.0)),
    ball(3, xy(60.0, 0.0)),
    ball(4, xy(30.0, 30.0)),
  ])

  expect report.families() == [[1, 2], [1, 4]]
  expect report.bodies.map(body => body.id) == [1, 3]
}

test "bodies that start out overlapping merge at once, even if they're parting or coincide" {
  report = coast([ball(1, xy(0.0, 0.0)), ball(2, xy(1.5, 0.0), xy(50.0, 0.0))])
  expect report.families() == [[1, 2]] and report.mergers()[0].time == 0.0
  expect coast(List.filled_by(40, id => ball(id, xy(3.0, 3.0)))).mergers()[0].parents.size == 40
}

test "touches at the very end of a step, and the start of the next, are reported in order" {
  // Each pair touches at about the same time, and rounding puts it in one step or the other.
  (step, steps) = (0.1, F64(each(1..=20)))
  bodies = List.filled_by(30, i => i).flat_map(i => {
    (y, speed) = (10.0 * F64(i), 1.0 + F64(i))
    [ball(2 * i, xy(0.0, y)), ball(2 * i + 1, xy(2.0 + speed * step * steps, y), xy(-speed, 0.0))]
  })

  var simulation = Simulation.new(coasting(step: step), bodies), times = List<F64>()
  simulation.advance(step * steps, merger => times.push(merger.time))
  expect times.all(time => time <= simulation.time())
  simulation.advance(step, merger => times.push(merger.time))
  expect times.size == 30 and times.sorted_by(time => time) == times
}

test "with no gravity there are no close passes, however heavy and near the bodies are" {
  points = [ball(1, xy(0.0, 0.0)), ball(2, xy(1e-4, 0.0))].map(body => Body {
    ..body,
    mass: 1e50,
    radius: 0.0,
  })

  var simulation = Simulation.new(Settings { ..coasting(), max_checks: 0 }, points)
  simulation.advance(1.0, _ => {})
  expect simulation.bodies() == points
}

test "points merge only if they meet exactly, which takes no checks and is never a bounce" {
  bouncing = if each(false, true) { Bouncing { ..sticky, swallowing_mass: 9.0 } } else { none }
  settings = Settings { ..coasting(bouncing), max_checks: 0 }
  var points = [ball(1, xy(-1.0, 0.0), xy(2.0, 0.0)), ball(2, xy(1.0, 0.0), xy(-2.0, 0.0))]
  for edit point in points { point.radius = 0.0 }
  head_on = run(settings, points)
  expect head_on.collisions is [:merger(merger)] and merger.time == 0.5
  expect head_on.bodies == [Body { ..ball(1, xy(0.0, 0.0)), mass: 2.0, radius: 0.0 }]

  points[1].position.y = 1e-6
  passing = run(settings, points)
  expect passing.collisions.is_empty()
  expect passing.bodies.map(body => body.position.x) == [1.0, -1.0]
}

// A slow model with no steps and no tree, which bounces the soonest pair, or merges them and all
// that touch them, until time 1. The bodies are in order of id.
fn model(start: [Body], bouncing: Bouncing?) -> Report {
  var bodies = copy start, collisions = List<Collision>(), now = 0.0
  loop {
    var wait = 1.0 - now, pair: (Int, Int)? = none
    for j in 0..bodies.size {
      for i in 0..j {
        if time_to_touch(bodies[i], bodies[j]) is some(time) and time < wait {
          goes_on = time == 0.0 and leaving(bodies, i, j, bouncing) == [bodies[i], bodies[j]]
          if not goes_on { (wait, pair) = (time, (i, j)) }
        }
      }
    }

    now += wait
    for edit body in bodies { body.position += body.velocity * wait }
    (i, j) = pair else return Report { collisions, bodies }
    if leaving(bodies, i, j, bouncing) is some(after) {
      collisions.push(:bounce(Bounce { time: now, before: [bodies[i], bodies[j]], after }))
      (bodies[i], bodies[j]) = (after[0], after[1])
      continue
    }

    ids = joined_ids(bodies, i, j)
    parents = bodies.filter(body => ids.has(body.id))
    var child = parents[0]
    for parent in parents[1..] {
      child.position = child.position.mix(parent.position, parent.mass / (child.mass + parent.mass))
      child.velocity = child.velocity.mix(parent.velocity, parent.mass / (child.mass + parent.mass))
      child.radius = (child.radius.pow(3.0) + parent.radius.pow(3.0)).pow(1.0 / 3.0)
      child.mass += parent.mass
    }

    child.id = parents.sorted_by(parent => -parent.mass)[0].id
    collisions.push(:merger(Merger { time: now, parents, child }))
    bodies = (bodies.filter(body => not ids.has(body.id)) + [child]).sorted_by(body => body.id)
  }
}

// Returns two touching bodies as they leave each other, or none if they merge.
fn leaving(bodies: [Body], i: Int, j: Int, setting: Bouncing?) -> [Body; 2]? {
  bouncing = try setting
  (a, b) = (bodies[i], bodies[j])
  if joined_ids(bodies, i, j).size > 2 or max(a.mass, b.mass) >= bouncing.swallowing_mass {
    return none
  }

  (offset, velocity, mass) = (b.position - a.position, b.velocity - a.velocity, a.mass + b.mass)
  along = offset * (velocity.dot(offset) / offset.length_squared())
  is_closing = velocity.dot(offset) < 0.0
  rebound = if is_closing { velocity - along * (1.0 + bouncing.restitution) } else { velocity }
  if rebound.length() <= bouncing.sticking_speed { return none }
  if not is_closing { return [a, b] }
  center = a.velocity.mix(b.velocity, b.mass / mass)
  [
    Body { ..a, velocity: center - rebound * (b.mass / mass) },
    Body { ..b, velocity: center + rebound * (a.mass / mass) },
  ]
}

// Returns the ids of two bodies, and of all that touches join to them.
fn joined_ids(bodies: [Body], i: Int, j: Int) -> Set<Int> {
  var ids = Set.of([bodies[i].id, bodies[j].id])
  while bodies.first_where(body => joins(body, ids, bodies)) is some(next) { ids.add(next.id) }
  ids
}

// Whether a body isn't among these ids, but touches one that is.
fn joins(body: Body, ids: Set<Int>, bodies: [Body]) -> Bool {
  not ids.has(body.id)
    and bodies.any(other => ids.has(other.id) and time_to_touch(body, other) == 0.0)
}

fn time_to_touch(one: Body, other: Body) -> F64? {
  (offset, velocity) = (other.position - one.position, other.velocity - one.velocity)
  (a, b) = (velocity.length_squared(), offset.dot(velocity))
  c = offset.length_squared() - (one.radius + other.radius).powi(2)
  if c <= 0.0 { return 0.0 }
  if b >= 0.0 or b * b < a * c { return none }
  (-b - (b * b - a * c).sqrt()) / a
}

fn bouncing_ids(report: Report) -> List<List<Int>> {
  report.bounces().map(bounce => bounce.after.map(body => body.id))
}

fn expect_crowd_to_match_model(seed: Int, step: F64, bouncing: Bouncing? = none) {
  var rng = random.new(seed)
  bodies = List.filled_by(64, id => {
    position = vec3(F64(id % 4), F64(id / 4 % 4), F64(id / 16)) * 10.0 - 15.0
    velocity = position * -2.0 + normal_vector(edit rng) * 10.0
    Body { id, mass: 0.1 + rng.float(), radius: 0.2 + rng.float(), position, velocity }
  })

  (found, expected) = (run(coasting(bouncing, step), bodies), model(bodies, bouncing))
  expect found.collisions.size == expected.collisions.size
  for i, collision in found.collisions {
    expect collision.time().is_near(expected.collisions[i].time(), 1e-9)
  }

  expect bouncing_ids(found) == bouncing_ids(expected)
  expect found.families() == expected.families()
  expect found.bodies.map(body => body.id) == expected.bodies.map(body => body.id)

  // After a chain of bounces, the last bit of a starting speed moves the model's own ending by
  // 3e-9.
  tolerance = if bouncing is none { 1e-9 } else { 1e-7 }
  for i, body in found.bodies {
    expect body.mass.is_near(expected.bodies[i].mass, 1e-12)
    expect (body.position - expected.bodies[i].position).length() < tolerance
  }
}

test "a crowd falling together merges as the slow model does, whatever the step" (seed: u32) {
  expect_crowd_to_match_model(seed, each(1.0, 0.125))
}

test "a crowd in which a new body grows into two others at once" {
  expect_crowd_to_match_model(516, 1.0)
}

// The seeds are fixed since each bounce magnifies rounding, with no limit for one near a graze.
test "a crowd bounces and merges as the slow model does, whatever the step" {
  seed = each(0..60)
  restitution = [0.1, 0.5, 1.0][seed % 3]
  bouncing = Bouncing { restitution, sticking_speed: 25.0, grip: 1.0, swallowing_mass: 1.05 }
  expect_crowd_to_match_model(seed, each(1.0, 0.125), bouncing)
}
