// Runs the library beside its plain version. comparing.tests does that for small systems, and
// slow/comparing.sh builds this file to do it for large ones, with vectors and threads.

import math { tau }
import random { Rng }
import vectors { vec3 }
import /physics/direct
import /physics/matter { Body, Vector }
import /physics/setup { Bouncing, Settings }
import /rubble { Simulation }
import /simulation/problems { Problem }
import ./draws { extreme_number, extreme_vector, normal_vector }
import ./plain/stepping { Run }
import ./reports { Report, attempt }

type Shape =
  | disk
  // Small, heavy rocks, which have many close passes and seldom touch.
  | swarm
  | cloud
  // Equal bodies in rows, so that many events and cuts of the tree tie.
  | lattice
  // Two tight clusters, so far apart that their coordinates have few digits to spare.
  | clusters
  | extremes

data Trial { settings: Settings, bodies: List<Body> }

fn Trial.new(shape: Shape, count: Size, seed: Int) -> Trial {
  var rng = random.new(seed)
  settings = Settings {
    gravity: if rng.below(8) == 0 {
      0.0
    } else if shape is :extremes {
      extreme_number(edit rng)
    } else {
      1.0
    },
    step: if shape is :extremes { extreme_number(edit rng) } else { 0.03 },
    opening_angle: [0.7, 0.7, 0.7, 0.0, 0.3, 5.0][rng.below(6)],
    max_checks: [3, 30, 300][rng.below(3)] * count,
  }

  Trial { settings, bodies: List.filled_by(count, id => any_body(shape, id, count, edit rng)) }
}

fn Trial.with_bouncing(self, seed: Int) -> Trial {
  var rng = random.new(seed + 1)
  bouncing = Bouncing {
    restitution: [0.0, 0.5, 1.0][rng.below(3)],
    sticking_speed: [0.0, 0.02][rng.below(2)],
    grip: [1.0, 1.5][rng.below(2)],
    swallowing_mass: [0.5, 1e50][rng.below(2)],
  }

  Trial { ..self, settings: Settings { ..@settings, bouncing } }
}

fn any_body(shape: Shape, id: Int, count: Size, edit rng: Rng) -> Body {
  share = 1.0 / F64(count)
  match shape {
    :disk => in_orbit(id, 3e-5 * share, 0.04 * share.cbrt(), edit rng)
    :swarm => in_orbit(id, 0.02 * share * (0.1 + rng.float()), 1e-4, edit rng)
    :cloud => Body {
      id,
      mass: share * (0.01 + rng.float()).powi(4),
      radius: 0.3 * rng.float() * share.cbrt(),
      position: normal_vector(edit rng) * 2.0,
      velocity: normal_vector(edit rng) * 8.0 * rng.float().powi(4),
    }
    :lattice => {
      position = vec3(F64(id % 6), F64(id / 6 % 6), F64(id / 36))
      Body { id: -id, mass: 2.0, radius: 0.25, position, velocity: position * -4.0 }
    }
    :clusters => Body {
      id,
      mass: 1e-3 * share,
      radius: 0.01,
      position: normal_vector(edit rng) + vec3(F64(id % 2) * 3e14, 0.0, 0.0),
      velocity: normal_vector(edit rng),
    }
    :extremes => Body {
      id,
      mass: extreme_number(edit rng),
      radius: extreme_number(edit rng) * F64(Int(rng.below(count + 1) == 0)),
      position: extreme_vector(edit rng),
      velocity: extreme_vector(edit rng),
    }
  }
}

// Returns a star for the id 0, and otherwise a rock that may stray into the star's shell.
fn in_orbit(id: Int, mass: F64, radius: F64, edit rng: Rng) -> Body {
  if id == 0 {
    return Body { id, mass: 1.0, radius: 0.005, position: Vector.zero(), velocity: Vector.zero() }
  }

  (distance, angle) = (0.75 + 1.25 * rng.float(), tau * rng.float())
  position = vec3(angle.cos(), angle.sin(), 0.005 * rng.normal()) * distance
  velocity = vec3(-angle.sin(), angle.cos(), 0.0) / distance.sqrt() + normal_vector(edit rng) * 0.03
  Body { id, mass, radius, position, velocity }
}

type Difference = force_error | collisions | bodies | failure

// Returns how the two versions first differ, in a few calls of some steps each.
fn Trial.difference(self, calls: Size, steps_per_call: Size) -> Difference? {
  var fast = Simulation.new(@settings, @bodies), plain = Run.new(@settings, @bodies)
  for _ in 0..calls {
    found = attempt(edit fast, F64(steps_per_call) * @settings.step)
    expected = attempt_plainly(edit plain, steps_per_call)
    if found.problem != expected.problem { return :failure }
    if found.collisions != expected.collisions { return :collisions }
    if found.bodies != expected.bodies { return :bodies }
  }

  error = direct.measure_error(plain.bodies, @settings, plain.field.pulls)
  if fast.force_error() != error { :force_error } else { none }
}

fn attempt_plainly(edit run: Run, steps: Size) -> Report {
  var report = Report {}
  for _ in 0..steps {
    collisions = run.take_step() catch e {
      report.problem = Problem.step_too_long(min(e.ids.0, e.ids.1), max(e.ids.0, e.ids.1))
      break
    }

    report.collisions.append(collisions)
  }

  report.bodies = run.bodies
  report
}

fn main() -> u8 {
  for shape in Shape.all {
    for (count, seeds, steps) in [
      (2, 100, 50),
      (12, 200, 50),
      (70, 100, 20),
      (400, 30, 10),
      (3000, 4, 4),
    ] {
      if shape is :extremes and count > 400 { continue }  // Thousands would all be neighbors.
      for seed in 0..seeds {
        trial = Trial.new(shape, count + seed % 9, seed)
        if trial.difference(3, steps) is some(difference) {
          Log.line("{shape} of {count} with seed {seed}: the versions differ in {difference}")
          return 1
        }

        if trial.with_bouncing(seed).difference(3, steps) is some(difference) {
          Log.line("{shape} of {count} with seed {seed}: bouncing, they differ in {difference}")
          return 1
        }
      }
    }
  }

  0
}
