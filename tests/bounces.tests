// Whole runs with bouncing on, whose right answers can be worked out by hand.

import /physics/collisions { Bounce, Collision }
import /physics/matter { Body }
import /physics/merging { Merger }
import /physics/samples { ball, xy }
import /physics/setup { Bouncing, Settings }
import /rubble { Simulation }

const usual = Bouncing { restitution: 0.5, sticking_speed: 1.0, grip: 1.0, swallowing_mass: 1e50 }
const elastic = Bouncing { ..usual, restitution: 1.0, sticking_speed: 0.0 }

fn coasting(bouncing: Bouncing, step: F64 = 1.0) -> Settings {
  Settings { gravity: 0.0, step, bouncing }
}

// Returns a body on the x axis, whose radius is 1.
fn rock(id: Int, mass: F64, x: F64, speed: F64 = 0.0) -> Body {
  Body { ..ball(id, xy(x, 0.0), xy(speed, 0.0)), mass }
}

data Outcome { collisions: List<Collision>, bodies: List<Body> }

fn advance(edit simulation: Simulation, duration: F64) -> Outcome {
  var heard = List<Collision>()
  simulation.advance_with_bounces(duration, collision => heard.push(collision))
  Outcome { collisions: heard, bodies: simulation.bodies() }
}

fn run(settings: Settings, bodies: [Body], duration: F64 = 1.0) -> Outcome {
  var simulation = Simulation.new(settings, bodies)
  advance(edit simulation, duration)
}

fn head_on() -> List<Body> { [rock(1, 3.0, 0.0, 8.0), rock(2, 1.0, 6.0)] }
fn after_head_on() -> List<Body> { [rock(1, 3.0, 6.5, 5.0), rock(2, 1.0, 10.5, 9.0)] }

test "a head-on bounce is reported once, in order of id, even at the end of a step" {
  outcome = run(coasting(usual, each(1.0, 0.5)), each(head_on(), head_on().reversed()))
  [:bounce(bounce)] = outcome.collisions else panic("there should be one bounce")
  expect bounce.time == 0.5
  expect bounce.before == [rock(1, 3.0, 4.0, 8.0), rock(2, 1.0, 6.0)]
  expect bounce.after == [rock(1, 3.0, 4.0, 5.0), rock(2, 1.0, 6.0, 9.0)]
  expect outcome.bodies.sorted_by(body => body.id) == after_head_on()
}

test "a bounce at the end of a step isn't repeated by the other call, or by a new simulation" {
  var simulation = Simulation.new(coasting(usual, 0.5), head_on())
  simulation.advance(0.5, _ => panic("they merged"))
  if each(false, true) {
    simulation = Simulation.new(coasting(usual, 0.5), simulation.bodies())
  }

  expect advance(edit simulation, 0.5) == Outcome { collisions: [], bodies: after_head_on() }
}

test "bodies bounce even if only mergers are reported" {
  var simulation = Simulation.new(coasting(usual, each(1.0, 0.5)), head_on())
  simulation.advance(1.0, _ => panic("they merged"))
  expect simulation.bodies() == after_head_on()
}

test "a bounce counts as 64 checks, and one for each neighbor" {
  var enough = Simulation.new(Settings { ..coasting(usual), max_checks: 66 }, head_on())
  var short = Simulation.new(Settings { ..coasting(usual), max_checks: 65 }, head_on())
  expect enough.advance(1.0, _ => {}) succeeds
  expect short.advance(1.0, _ => {}) fails :step_too_long(1, 2)
}

test "an overlapping pair that's parting still feels its gravity, and merges once that slows it" {
  // They start at 2 and their escape speed is √2, which they've slowed to when they're 2/3 apart.
  bodies = [rock(1, 1.0, 0.0, -1.0), rock(2, 1.0, 0.5, 1.0)]
  var simulation = Simulation.new(Settings { ..coasting(elastic), gravity: 1.0 }, bodies)
  var mergers = List<Merger>()
  simulation.advance(1.0, merger => mergers.push(merger))
  [a, b] = mergers[0].parents else panic("there are only two")
  expect (b.position.x - a.position.x).is_near(2.0 / 3.0, 0.01)
}
