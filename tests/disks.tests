// Whole runs, with gravity, close passes and mergers all at once.

import random
import /physics/matter { Body }
import /physics/samples { bouncy, disk, momentum, orbiting }
import /physics/setup { Settings }
import /rubble { Simulation }
import ./draws { extreme_number, extreme_vector }

fn touches(a: Body, b: Body) -> Bool {
  (a.position - b.position).length() <= (a.radius + b.radius) * (1.0 + 2e-9)
}

// Checks a run of a disk, and returns how many bodies it loses to mergers.
fn checked_losses(seed: Int) -> Int {
  bodies = disk(seed, 80, 0.01, 0.025)
  var simulation = Simulation.new(orbiting, bodies), time = 0.0
  var masses = Map.of(bodies, body => (body.id, body.mass))
  simulation.advance(1.5, merger => {
    expect time <= merger.time <= 1.5
    time = merger.time
    for parent in merger.parents {
      expect masses.swap_remove(parent.id) == parent.mass
      expect merger.parents.any(other => other.id != parent.id and touches(parent, other))
    }

    expect merger.child.mass == merger.parents.sum(parent => parent.mass)
    expect (momentum([merger.child]) - momentum(merger.parents)).length() < 1e-18
    masses[merger.child.id] = merger.child.mass
  })

  left = simulation.bodies()
  expect Map.of(left, body => (body.id, body.mass)) == masses
  expect (momentum(left) - momentum(bodies)).length() < 1e-16
  expect left.all(a => left.all(b => a.id == b.id or not touches(a, b)))
  bodies.size - left.size
}

test "the mergers account for every body, and all the mass and momentum" (seed: u32) {
  _ = checked_losses(seed)
}

test "those disks have mergers, apart from a rare one in which nothing touches" {
  for seed in 0..40 { expect checked_losses(seed) > 0 }

  // With a step of 0.0005, this one's nearest pair is at 1.19 times the touching distance.
  expect checked_losses(392247180) == 0
}

test "a bouncing disk keeps its momentum, and its mergers account for every body" {
  bodies = disk(each(0..20), 80, 2e-4, 0.05)
  var simulation = Simulation.new(Settings { ..orbiting, bouncing: bouncy }, bodies), bounces = 0
  var masses = Map.of(bodies, body => (body.id, body.mass))
  simulation.advance_with_bounces(1.5, collision => match collision {
    :bounce(bounce) => {
      expect touches(bounce.before[0], bounce.before[1])
      expect bounce.before.all(body => masses.get(body.id) == body.mass)
      bounces += 1
    }
    :merger(merger) => {
      for parent in merger.parents { expect masses.swap_remove(parent.id) == parent.mass }
      masses[merger.child.id] = merger.child.mass
    }
  })

  left = simulation.bodies()
  expect bounces > 0 and left.size < bodies.size
  expect Map.of(left, body => (body.id, body.mass)) == masses
  expect (momentum(left) - momentum(bodies)).length() < 1e-17
}

fn energy(bodies: [Body]) -> F64 {
  var total = 0.0
  for i, a in bodies {
    total += a.mass * a.velocity.length_squared() / 2.0
    for b in bodies[..i] {
      total -= a.mass * b.mass / (a.position - b.position).length()
    }
  }

  total
}

test "a heavy disk of small rocks keeps its energy through its close passes" {
  bodies = disk(each(1, 2), 100, 0.01, 1e-7)
  var simulation = Simulation.new(Settings { ..orbiting, opening_angle: each(0.0, 0.7) }, bodies)
  simulation.advance(20.0, _ => panic("a merger would turn energy into heat"))
  expect (energy(simulation.bodies()) / energy(bodies)).is_near(1.0, 1e-4)
}

test "a run that's saved and resumed goes on exactly as it would have" {
  (settings, mass) = each((orbiting, 0.01), (Settings { ..orbiting, bouncing: bouncy }, 1e-5))
  var original = Simulation.new(settings, disk(5, 150, mass, 0.01))
  original.advance(0.9, _ => {})
  var resumed = Simulation.new(settings, original.bodies())
  original.advance(0.9, _ => {})
  resumed.advance(0.9, _ => {})
  expect resumed.bodies() == original.bodies()
}

test "a run in meters and kilograms is the same as one in the star's own units" {
  // Powers of two near an AU, a solar mass and a year over 2π, so that converting doesn't round.
  (meters, kilograms, seconds) = (F64(2).powi(37), F64(2).powi(101), F64(2).powi(22))
  bodies = disk(6, 100, 0.01, 0.01)
  var plain = Simulation.new(orbiting, bodies)
  var metric = Simulation.new(
    Settings {
      gravity: meters.powi(3) / kilograms / seconds.powi(2),
      step: orbiting.step * seconds,
    },
    bodies.map(body => Body {
      id: body.id,
      mass: body.mass * kilograms,
      radius: body.radius * meters,
      position: body.position * meters,
      velocity: body.velocity * meters / seconds,
    }),
  )

  plain.advance(1.5, _ => {})
  metric.advance(1.5 * seconds, _ => {})
  expect metric.bodies().size == plain.bodies().size
  for i, body in metric.bodies() {
    expect (body.position / meters - plain.bodies()[i].position).length() < 1e-9
  }
}

test "numbers at the ends of their ranges never become infinite or NaN" (seed: u32) {
  var rng = random.new(seed)
  settings = Settings {
    gravity: extreme_number(edit rng) * F64(rng.below(2)),
    step: extreme_number(edit rng),
    max_checks: 8000,
    bouncing: if each(false, true) { bouncy } else { none },
  }

  bodies = List.filled_by(4, id => Body {
    id,
    mass: extreme_number(edit rng),
    radius: extreme_number(edit rng) * F64(rng.below(2)),
    position: extreme_vector(edit rng),
    velocity: extreme_vector(edit rng),
  })

  var simulation = Simulation.new(settings, bodies)
  simulation.advance(3.0 * settings.step, _ => {}) catch e { expect e is :step_too_long(_, _) }
  for body in simulation.bodies() {
    expect body.position.is_finite() and body.velocity.is_finite() and body.radius.is_finite()
  }

  expect simulation.force_error().worst.is_finite()
}
