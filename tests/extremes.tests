// Whole runs of any size and speed that's accepted, judged by exact geometry that shares no code
// with the library.

import random { Rng }
import /physics/collisions { Collision }
import /physics/exact { comes_within, size_of }
import /physics/matter { Body, Vector }
import /physics/merging { Merger }
import /physics/samples { ball, bouncy, coasting, rock, xy }
import /physics/setup { Bouncing, Settings }
import /rubble { Simulation }
import ./draws { uniform_vector }
import ./reports { advance, run }

fn mergers_in(bodies: [Body], duration: F64, step: F64 = 1.0) -> List<Merger> {
  run(coasting(step: step), bodies, duration, :mergers).mergers()
}

test "bodies that are almost touching don't merge, however slowly they close" {
  crawl = each(1e-154, 1e-155, 1e-160, 1e-162)
  expect mergers_in([ball(1, xy(0.0, 0.0)), ball(2, xy(1.9, 1.9), xy(-crawl, -crawl))], 3.0) == []
}

const speck_size = 1e-200

fn speck(id: Int, x: F64, y: F64) -> Body {
  Body { ..ball(id, xy(x, y) * speck_size), radius: speck_size }
}

test "specks too small to square merge only with those that they touch, and keep their volume" {
  mergers = mergers_in([speck(1, 0.0, 0.0), speck(2, 1.9, 0.0), speck(3, 0.0, 2.5)], 1.0)
  expect mergers.map(merger => merger.parents.map(parent => parent.id)) == [[1, 2]]
  expect (mergers[0].child.radius / speck_size).is_near(F64(2).cbrt(), 1e-15)
}

test "a body that flies beyond the ranges stays in its run, but can't start another" {
  left = run(coasting(), [rock(1, x: 1e50, speed: 1e50)], 2.0).bodies
  expect left is [body] and (body.position.x / 3e50).is_near(1.0, 1e-15)
  expect Simulation.new(coasting(), left) fails :bad_body(1, :position)
}

test "so does one that grows beyond them" {
  giants = [rock(1, x: 0.0, mass: 1e50), rock(2, x: 1.0, mass: 1e50)]
  var simulation = Simulation.new(coasting(), giants)
  expect advance(edit simulation, 1.0).families() == [[1, 2]]
  left = advance(edit simulation, 1.0).bodies
  expect left is [child] and child.mass == 2e50 and child.position == xy(0.5, 0.0)
  expect Simulation.new(coasting(), left) fails :bad_body(1, :mass)
}

fn power_of_ten(edit rng: Rng, least: Int, most: Int) -> F64 {
  F64(10).powi([least, most, rng.between(least, most), rng.between(least, most)][rng.below(4)])
}

// Returns a few bodies that are near each other, and are heading roughly for one place.
fn any_huddle(edit rng: Rng, step: F64) -> List<Body> {
  size = power_of_ten(edit rng, -290, 48)
  center = uniform_vector(edit rng) * min(size * [0.0, 0.0, 1e9, 1e17][rng.below(4)], 1e49)
  pace = [1.0, 1e6, 1e-155, power_of_ten(edit rng, -300, 300)][rng.below(4)]
  speed = min(size / step * pace, 1e48)
  List.filled_by(2 + rng.below(7), id => {
    place = uniform_vector(edit rng) * 4.0
    Body {
      id,
      mass: 2.0 * power_of_ten(edit rng, -50, 49),
      radius: size * [0.0, 1e-3, 1.0, 1.5][rng.below(4)],
      position: center + place * size,
      velocity: (uniform_vector(edit rng) - place) * speed,
    }
  })
}

// Returns how far rounding may put a body from where it should be, after this long.
fn blur(body: Body, duration: F64) -> F64 {
  4e-15 * (size_of(body.position) + size_of(body.velocity) * duration + body.radius) + 1e-310
}

// Expects a chain of touches from the first parent to each of the others.
fn expect_touching(parents: [Body], step: F64) {
  var joined: List<Body> = [parents[0]]
  for _ in 1..parents.size {
    joined = parents.filter(a => joined.any(b => {
      reach = (a.radius + b.radius) * (1.0 + 1e-9) + blur(a, step) + blur(b, step)
      size_of(a.position - b.position) <= reach
    }))
  }

  expect parents.size >= 2 and joined.size == parents.size
}

// A body as it was at a time.
data Sighting { body: Body, time: F64 }

fn Sighting.position_at(self, time: F64) -> Vector {
  @body.position + @body.velocity * (time - @time)
}

fn expect_no_touch(sightings: [Sighting], from: F64, to: F64, duration: F64) {
  for i, a in sightings {
    for b in sightings[..i] {
      reach = a.body.radius + b.body.radius - blur(a.body, duration) - blur(b.body, duration)
      offset = b.position_at(from) - a.position_at(from)
      expect not comes_within(offset, b.body.velocity - a.body.velocity, to - from, reach)
    }
  }
}

fn take_off_its_line(edit sightings: List<Sighting>, body: Body, now: F64, duration: F64) {
  at = sightings.find_where(seen => seen.body.id == body.id) else panic("it's gone")
  seen = sightings.remove(at)
  expect body == Body { ..seen.body, position: body.position }
  expect size_of(body.position - seen.position_at(now)) <= blur(seen.body, duration)
}

test "with no gravity, bodies merge if and only if their lines touch" (seed: u32) {
  var rng = random.new(seed)
  step = power_of_ten(edit rng, -49, 49)
  (bodies, duration) = (any_huddle(edit rng, step), 3.0 * step)
  var sightings = bodies.map(body => Sighting { body, time: 0.0 }), now = 0.0
  for merger in mergers_in(bodies, duration, step) {
    if merger.time > now { expect_no_touch(sightings, now, merger.time, duration) }
    now = merger.time
    expect_touching(merger.parents, step)
    for parent in merger.parents { take_off_its_line(edit sightings, parent, now, duration) }
    sightings.push(Sighting { body: merger.child, time: now })
  }

  expect_no_touch(sightings, now, duration, duration)
}

test "with any gravity, only bodies that touch merge, and a step leaves none touching" (seed: u32) {
  var rng = random.new(seed)
  (gravity, step) = (2.0 * power_of_ten(edit rng, -50, 49), power_of_ten(edit rng, -49, 49))
  var simulation =
    Simulation.new(Settings { gravity, step, max_checks: 2000 }, any_huddle(edit rng, step))
  for _ in 0..3 {
    simulation.advance(step, merger => expect_touching(merger.parents, step)) catch e {
      expect e is :step_too_long(_, _)
      return
    }

    expect_no_touch(simulation.bodies().map(body => Sighting { body, time: 0.0 }), 0.0, 0.0, step)
  }
}

fn any_bouncing(edit rng: Rng, restitutions: [F64; 3] = [0.0, 0.5, 1.0]) -> Bouncing {
  Bouncing { ..bouncy, restitution: restitutions[rng.below(3)] }
}

// Expects no pair to touch, or to sink deeper if they already overlap.
fn expect_no_sinking(sightings: [Sighting], from: F64, to: F64, duration: F64) {
  for i, a in sightings {
    for b in sightings[..i] {
      offset = b.position_at(from) - a.position_at(from)
      nearest = min(a.body.radius + b.body.radius, size_of(offset))
      reach = nearest - blur(a.body, duration) - blur(b.body, duration)
      expect not comes_within(offset, b.body.velocity - a.body.velocity, to - from, reach)
    }
  }
}

test "with bouncing on, bodies collide only if they touch, and none passes through" (seed: u32) {
  var rng = random.new(seed)
  (step, bouncing) = (power_of_ten(edit rng, -49, 49), any_bouncing(edit rng))
  (bodies, duration) = (any_huddle(edit rng, step), 3.0 * step)
  var simulation =
    Simulation.new(Settings { gravity: 0.0, step, max_checks: 3000, bouncing }, bodies)
  var sightings = bodies.map(body => Sighting { body, time: 0.0 }), now = 0.0
  simulation.advance_with_bounces(duration, collision => {
    if collision.time() > now {
      expect_no_sinking(sightings, now, collision.time(), duration)
    }

    now = collision.time()
    (before, after): (List<Body>, List<Body>) = match collision {
      :bounce(bounce) => (copy bounce.before[..], copy bounce.after[..])
      :merger(merger) => (merger.parents, [merger.child])
    }

    expect_touching(before, step)
    for body in before { take_off_its_line(edit sightings, body, now, duration) }
    for body in after { sightings.push(Sighting { body, time: now }) }
  }) catch :step_too_long(_, _) {}  // A light body can rattle between heavy ones.

  expect_no_sinking(sightings, now, simulation.time(), duration)
}

test "rounding never makes one bounce several, even in a run that's resumed" (seed: u32) {
  var rng = random.new(seed)
  for _ in 0..20 {
    // They touch at about time 1, which is the end of a step for all but the last of these.
    step = [1.0, 0.25, 0.3][rng.below(3)]
    settings = coasting(any_bouncing(edit rng, [0.0, 1e-17, 0.5]), step)
    normal = uniform_vector(edit rng).normalize_or_zero()
    aside = normal.cross(uniform_vector(edit rng)).normalize_or_zero()
    velocity = (normal + aside * [1e-3, 1.0, 10.0][rng.below(3)]) * [1e-2, 1.0, 1e6][rng.below(3)]
    center = uniform_vector(edit rng) * [0.0, 1e3, 1e10][rng.below(3)]
    wind = uniform_vector(edit rng) * [0.0, 1.0, 1e7][rng.below(3)]
    bodies = [
      ball(1, center - wind - velocity, wind + velocity),
      Body { ..ball(2, center - wind + normal * 2.0, wind), mass: power_of_ten(edit rng, -20, 20) },
    ]

    var simulation = Simulation.new(settings, bodies), heard = List<Collision>()
    for _ in 0..8 {
      heard.append(advance(edit simulation, step).collisions)
      simulation = Simulation.new(settings, simulation.bodies())
    }

    expect heard is [:bounce(_)]
  }
}

// Returns two bodies that overlap to any depth, at a multiple of the speed that would just free
// them.
fn any_overlap(edit rng: Rng, gravity: F64, size: F64, pace: F64) -> [Body; 2] {
  masses = [1.0, power_of_ten(edit rng, -9, 0)]
  offset = uniform_vector(edit rng).normalize_or_zero() * size * F64(10).pow(-4.0 * rng.float())
  speed = pace * (2.0 * gravity * masses.sum() / size_of(offset)).sqrt()

  // One that's going sideways is the easiest for a kick to turn inward.
  aside = (offset / size).cross(uniform_vector(edit rng)).normalize_or_zero()
  heading = (aside + uniform_vector(edit rng) * [0.0, 0.1, 10.0][rng.below(3)]).normalize_or_zero()
  [
    Body { ..ball(1, Vector.zero()), mass: masses[0], radius: size / 2.0 },
    Body { ..ball(2, offset, heading * speed), mass: masses[1], radius: size / 2.0 },
  ]
}

// Returns their kinetic energy about their center of mass, over the energy that binds them.
fn liveliness(pair: [Body; 2], gravity: F64) -> F64 {
  (a, b) = (pair[0], pair[1])
  kinetic = a.mass * b.mass / (a.mass + b.mass) * size_of(b.velocity - a.velocity).powi(2) / 2.0
  kinetic / (gravity * a.mass * b.mass / size_of(b.position - a.position))
}

test "with gravity on, a pair that overlaps merges or gets away, and never rattles" (seed: u32) {
  var rng = random.new(seed)
  for _ in 0..10 {
    (gravity, size) = (power_of_ten(edit rng, -20, 20), power_of_ten(edit rng, -15, 15))
    step = (size.powi(3) / gravity).sqrt() * power_of_ten(edit rng, -3, 0)
    bouncing = any_bouncing(edit rng)
    pair = any_overlap(edit rng, gravity, size, 2.0 * rng.float())
    var simulation = Simulation.new(Settings { gravity, step, bouncing }, pair), bounces = 0
    simulation.advance_with_bounces(10.0 * step, collision => {
      :bounce(bounce) = collision else return
      expect liveliness(bounce.after, gravity) > 1.0 - 1e-12
      bounces += 1
    })

    expect bounces <= 2  // A kick may turn them inward once more.

    // The margins are for leapfrog's velocities, which are up to half a kick from the true ones.
    if liveliness(pair, gravity) < 0.9 { expect simulation.bodies().size == 1 and bounces == 0 }
    if liveliness(pair, gravity) > 1.2 and bouncing.restitution == 1.0 {
      expect simulation.bodies().size == 2
    }
  }
}

test "a bullet hits once at any speed, and bounces unless rounding hides where it hit" {
  (speed, aim, time) = (F64(10).powi(each(2..=40)), each(0.0, 1.2), each(0.25, 0.3, 0.7, 1.0))
  bodies = [ball(1, xy(-speed * time, aim), xy(speed, 0.0)), ball(2, xy(-1.0, 0.0))]
  heard = run(coasting(bouncy), bodies, 2.0).collisions
  expect heard.size == mergers_in(bodies, 2.0).size
  if speed <= 1e15 { expect heard is [:bounce(_)] }
}
