// Whole runs with bouncing on, whose right answers can be worked out by hand.

import math { tau }
import /physics/matter { Body, Vector }
import /physics/samples { ball, bouncy, coasting, rock, sticky, xy }
import /physics/setup { Bouncing, Settings }
import /rubble { Simulation }
import ./reports { Report, advance, run }

const elastic = Bouncing { ..bouncy, restitution: 1.0 }

fn head_on() -> List<Body> { [rock(1, x: 0.0, speed: 8.0, mass: 3.0), rock(2, x: 6.0)] }

fn after_head_on() -> List<Body> {
  [rock(1, x: 6.5, speed: 5.0, mass: 3.0), rock(2, x: 10.5, speed: 9.0)]
}

test "a head-on bounce is reported once, in order of id, even at the end of a step" {
  report = run(coasting(sticky, step: each(1.0, 0.5)), each(head_on(), head_on().reversed()))
  [:bounce(bounce)] = report.collisions else panic("there should be one bounce")
  expect bounce.time == 0.5
  expect bounce.before == [rock(1, x: 4.0, speed: 8.0, mass: 3.0), rock(2, x: 6.0)]
  expect bounce.after == [rock(1, x: 4.0, speed: 5.0, mass: 3.0), rock(2, x: 6.0, speed: 9.0)]
  expect report.bodies.sorted_by(body => body.id) == after_head_on()
}

test "a bounce at the end of a step isn't repeated by the other call, or by a new simulation" {
  var simulation = Simulation.new(coasting(sticky, step: 0.5), head_on())
  simulation.advance(0.5, _ => panic("they merged"))
  if each(false, true) {
    simulation = Simulation.new(coasting(sticky, step: 0.5), simulation.bodies())
  }

  expect advance(edit simulation, 0.5) == Report { collisions: [], bodies: after_head_on() }
}

test "bodies bounce even if only mergers are reported" {
  var simulation = Simulation.new(coasting(sticky, step: each(1.0, 0.5)), head_on())
  simulation.advance(1.0, _ => panic("they merged"))
  expect simulation.bodies() == after_head_on()
}

test "a bounce counts as 64 checks, and one for each neighbor" {
  var enough = Simulation.new(Settings { ..coasting(sticky), max_checks: 66 }, head_on())
  var short = Simulation.new(Settings { ..coasting(sticky), max_checks: 65 }, head_on())
  expect enough.advance(1.0, _ => {}) succeeds
  expect short.advance(1.0, _ => {}) fails :step_too_long(1, 2)
}

test "a rebound at just the sticking speed merges, as does a body of just the swallowing mass" {
  bouncing =
    each(Bouncing { ..sticky, sticking_speed: 4.0 }, Bouncing { ..sticky, swallowing_mass: 3.0 })
  [:merger(merger)] = run(coasting(bouncing), head_on()).collisions else panic("they should merge")
  expect merger.time == 0.5
  expect merger.child == Body { ..rock(1, x: 4.5, speed: 6.0, mass: 4.0), radius: F64(2).cbrt() }
}

fn are_near(a: Vector, b: Vector) -> Bool { (a - b).length() < 1e-12 }

test "a glancing bounce keeps the speed across the line of centers" {
  (restitution, first, second) =
    each((0.5, xy(5.2, -3.6), xy(4.8, 3.6)), (0.0, xy(6.8, -2.4), xy(3.2, 2.4)))
  balls = [ball(1, xy(-9.0, -3.0), xy(10.0, 0.0)), ball(2, xy(0.0, 0.0))]
  bodies = balls.map(body => Body { ..body, radius: 2.5 })
  report = run(coasting(Bouncing { ..sticky, restitution }), bodies)
  [:bounce(bounce)] = report.collisions else panic("there should be one bounce")
  expect bounce.time.is_near(0.5, 1e-15)
  expect are_near(bounce.after[0].velocity, first) and are_near(bounce.after[1].velocity, second)
}

test "a fast graze goes on, and a slow one merges" {
  (speed, mergers) = each((1e3, 0), (1.0, 1))
  bodies = [ball(1, xy(-0.3 * speed, 2.0), xy(speed, 0.0)), ball(2, xy(0.0, 0.0))]
  report = run(coasting(sticky), bodies)
  expect report.collisions.size == mergers and report.bodies.size == 2 - mergers
}

test "a body that's knocked into a distant third merges with it in the same step" {
  // A crowd takes another kind of search.
  crowd = List.filled_by(each(0, 100), i => ball(4 + i, xy(7.0 * F64(i), 9.0)))
  bodies = [rock(1, x: 0.0, speed: 1000.0), rock(2, x: 252.0), rock(3, x: 629.0, mass: 9.0)] + crowd
  report = run(coasting(Bouncing { ..sticky, swallowing_mass: 9.0 }), bodies)
  [:bounce(bounce), :merger(merger)] = report.collisions else panic("there should be one of each")
  expect bounce.time.is_near(0.25, 1e-15) and merger.time.is_near(0.75, 1e-15)
  expect bounce.after.map(body => (body.id, body.velocity.x)) == [(1, 250.0), (2, 750.0)]
  expect merger.parents.map(parent => parent.id) == [2, 3]
  expect (merger.child.id, merger.child.mass, merger.child.velocity.x) == (3, 10.0, 75.0)
  expect are_near(merger.child.position, xy(628.8, 0.0))
  expect are_near(report.bodies[0].position, xy(437.5, 0.0))
  expect are_near(report.bodies[1].position, xy(647.55, 0.0))
}

test "three that meet at once merge at any speed" {
  bodies = [rock(1, x: -6.0, speed: 8.0), rock(2, x: 0.0), rock(3, x: 6.0, speed: -8.0, mass: 2.0)]
  [:merger(merger)] = run(coasting(sticky), bodies).collisions else panic("they should merge")
  expect merger.time == 0.5 and merger.parents.size == 3
  expect merger.child == Body { ..rock(3, x: 0.5, speed: -2.0, mass: 4.0), radius: F64(3).cbrt() }
}

fn overlapping(speed: F64) -> Report {
  run(coasting(sticky), [rock(1, x: 0.0, speed: speed), rock(2, x: 1.0, speed: -speed)])
}

test "bodies that overlap at the start bounce, go on or merge by the same rules" {
  expect overlapping(4.0).collisions is [:bounce(bounce)] and bounce.time == 0.0
  expect overlapping(4.0).bodies.map(body => body.position.x) == [-2.0, 3.0]
  expect overlapping(-4.0).collisions.is_empty()
  expect overlapping(-4.0).bodies.map(body => body.position.x) == [-4.0, 5.0]
  expect overlapping(-0.25).collisions is [:merger(merger)] and merger.time == 0.0
}

fn attracting(step: F64 = 0.1, restitution: F64 = 0.5, grip: F64 = 1.0) -> Settings {
  bouncing = Bouncing { ..bouncy, restitution, grip, swallowing_mass: 9.0 }
  Settings { gravity: 1.0, step, bouncing }
}

fn deep_inside(distance: F64, speed: F64) -> Report {
  run(attracting(), [rock(1, x: 0.0), ball(2, xy(distance, 0.0), xy(0.0, speed))])
}

test "a bound pair that starts deep inside each other merges at once, with no bounce" {
  distance = each(0.01, 0.001)
  report = deep_inside(distance, 2.0)
  expect report.collisions.size == 1
  expect report.collisions is [:merger(merger)] and merger.time == 0.0
  [child] = report.bodies else panic("they merged")
  expect child.id == 1 and child.mass == 2.0
  expect are_near(child.position, xy(distance / 2.0, 1.0))
    and are_near(child.velocity, xy(0.0, 1.0))
}

test "a pair that's fast enough gets away, even from deep inside each other" {
  report = deep_inside(0.01, 30.0)
  expect report.collisions.is_empty() and report.bodies.size == 2
}

// Their escape speed is √2, and they need 2 to escape from where they are.
fn parting_at(speed: F64, settings: Settings = attracting()) -> Report {
  run(settings, [rock(1, x: 0.0, speed: -speed / 2.0), rock(2, x: 1.0, speed: speed / 2.0)], 2.0)
}

test "an overlapping pair merges at once if its rebound can't escape from where it is" {
  expect parting_at(each(1.9, -3.8)).collisions is [:merger(merger)] and merger.time == 0.0
}

test "an overlapping pair goes on or bounces if its rebound can" {
  (parting, closing) = (parting_at(2.1), parting_at(-4.2))
  expect parting.collisions.is_empty() and parting.bodies.size == 2
  expect closing.collisions is [:bounce(bounce)] and bounce.time == 0.0 and closing.bodies.size == 2
}

test "grip doesn't multiply the speed to escape from where they are" {
  expect parting_at(4.9, attracting(step: 0.001, grip: 3.0)).collisions.is_empty()
}

test "an overlapping pair that's parting still feels its gravity, and merges once that slows it" {
  // Their limit is 3√2, which they've slowed to when they're 1.515 apart.
  report = parting_at(4.4, attracting(step: 0.001, grip: 3.0))
  [:merger(merger)] = report.collisions else panic("they should merge")
  expect (merger.parents[1].position.x - merger.parents[0].position.x).is_near(1.515, 0.01)
}

test "a bound pair that's parting merges at once, though it's over its escape speed" {
  settings = attracting(step: each(0.1, 1.0), restitution: 1.0)
  report = run(settings, [rock(1, x: 0.0, speed: -1.0), rock(2, x: 0.5, speed: 1.0)])
  expect report.collisions is [:merger(merger)] and merger.time == 0.0
}

test "a child that grows into a fast neighbor bounces off it, just after its merger" {
  bodies = [rock(1, x: -1.0), rock(2, x: 1.0), ball(3, xy(0.0, 2.0), xy(0.0, -6.0))]
  report = run(coasting(sticky), bodies)
  [:merger(merger), :bounce(bounce)] = report.collisions else panic("there should be one of each")
  expect bounce.time == 0.0 and bounce.before == [merger.child, bodies[2]]
  expect bounce.after.map(body => body.velocity) == [xy(0.0, -3.0), xy(0.0, 0.0)]
}

// The first two merge at once, into a child of mass 2 that the third hits at time 0.5.
fn hitting_a_child(swallowing_mass: F64) -> Report {
  point = Body { ..rock(2, x: 0.25), radius: 0.0 }
  bodies = [rock(1, x: -0.25), point, rock(3, x: 8.0, speed: -12.0)]
  run(coasting(Bouncing { ..sticky, swallowing_mass }), bodies)
}

test "a child that reaches the swallowing mass swallows the next body" {
  report = hitting_a_child(2.0)
  expect report.families() == [[1, 2], [1, 3]]
  expect report.collisions.map(collision => collision.time()) == [0.0, 0.5]
  [planet] = report.bodies else panic("they all merged")
  expect planet.id == 1 and planet.mass == 3.0
  expect are_near(planet.position, xy(-4.0 / 3.0, 0.0)) and are_near(planet.velocity, xy(-4.0, 0.0))
}

test "a child that's under the swallowing mass bounces" {
  report = hitting_a_child(2.5)
  expect report.collisions is [:merger(_), :bounce(bounce)] and bounce.time == 0.5
  expect report.bodies == [rock(1, x: -3.0, speed: -6.0, mass: 2.0), rock(3, x: 2.0)]
}

test "a third body that hits a pair while they're still parting merges with both" {
  bodies = [rock(1, x: 0.0, speed: -1.0), rock(2, x: 0.5, speed: 1.0), rock(3, x: 7.5, speed: -9.0)]
  [:merger(merger)] = run(coasting(sticky), bodies).collisions else panic("they should merge")
  expect merger.time.is_near(0.5, 1e-15) and merger.parents.size == 3
}

fn rattle() -> List<Body> {
  [rock(1, x: 0.0, mass: 1e30), rock(2, x: 3.0), rock(3, x: 6.0, speed: -1000.0, mass: 1e4)]
}

test "a rock that rattles between two others counts out the digits of π" {
  report = run(coasting(elastic), rattle())
  expect report.collisions.size == 314 and report.collisions.all(found => found is :bounce(_))
  expect report.bodies[1..].map(body => body.velocity.x.to_fixed(4)) == ["169.7313", "999.9986"]
}

test "too much rattling fails the step, which reports nothing and moves nothing" {
  settings = Settings { ..coasting(elastic), max_checks: each(10, 10_000) }
  var simulation = Simulation.new(settings, rattle())
  expect simulation.advance_with_bounces(1.0, _ => panic("it reported")) fails :step_too_long(_, _)
  expect simulation.advance(1.0, _ => panic("it reported")) fails :step_too_long(_, _)
  expect simulation.bodies() == rattle() and simulation.time() == 0.0
}

fn around_a_star(grip: F64) -> Report {
  bouncing = Bouncing { ..bouncy, grip, swallowing_mass: 1e-4 }
  bodies = [
    Body { ..rock(0, x: 0.0), radius: 0.005 },
    Body { ..rock(1, x: 1.0, mass: 3e-6), radius: 0.001, velocity: xy(0.0, tau) },
    Body { ..rock(2, x: -1.0, mass: 1e-6), radius: 0.001, velocity: xy(0.0, tau) },
  ]

  run(Settings { gravity: tau * tau, step: 0.005, bouncing }, bodies, 0.3)
}

test "planets that meet head on around a star bounce or merge, by their grip" {
  report = around_a_star(15.0)
  [:bounce(bounce)] = report.collisions else panic("there should be one bounce")
  expect bounce.time.is_near(0.25, 0.001) and report.bodies.size == 3
  expect (bounce.after[0].velocity.x / -1.57).is_near(1.0, 0.01)
  expect (bounce.after[1].velocity.x / -7.86).is_near(1.0, 0.01)
  expect around_a_star(17.0).collisions is [:merger(merger)] and merger.time == bounce.time
}
