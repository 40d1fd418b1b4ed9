// Compares the tree's gravity with direct summation.

import random
import /physics/direct { ForceError }
import /physics/matter { Body }
import /physics/samples { ball, disk, momentum, orbiting, star, xy }
import /physics/setup { Settings }
import /rubble { Simulation }
import ./draws { normal_vector }

fn error_at(opening_angle: F64, bodies: [Body]) -> ForceError {
  Simulation.new(Settings { ..orbiting, opening_angle }, bodies).force_error()
}

test "an opening angle of 0 is direct summation" (seed: u32, count: u8) {
  expect error_at(0.0, disk(seed, count, 1e-3, 1e-4)).worst < 1e-10
}

test "in a disk, the error is small, and shrinks with the opening angle" {
  bodies = disk(each(1, 2), 1500, 1e-4, 1e-4)
  (coarse, fine) = (error_at(orbiting.opening_angle, bodies), error_at(0.25, bodies))
  expect 1e-4 < coarse.typical < 0.01 and coarse.typical < coarse.worst < 0.1
  expect 0.0 < fine.typical < coarse.typical / 5.0
}

test "the error is small in a round cloud too, with a body far away" {
  var rng = random.new(3)
  var bodies = List.filled_by(1000, id => ball(id, normal_vector(edit rng) * 100.0))
  bodies.push(ball(-1, xy(1e12, 0.0)))
  expect error_at(orbiting.opening_angle, bodies).typical < 0.01
}

test "the check reports a wrong pull, however heavy the star is" {
  bodies = [Body { ..star(), mass: 1000.0 }, ball(1, xy(10.0, 0.0))]
  error = direct.measure_error(bodies, Settings { ..orbiting, step: 1e-3 }, [
    xy(0.01, 0.0),
    xy(-10.0, 0.001),
  ])
  expect error.typical.is_near(0.1, 1e-9) and error.worst.is_near(0.1 * F64(2).sqrt(), 1e-9)
}

test "there's no error with one body, or none" {
  expect error_at(0.7, []).worst == 0.0
  expect error_at(0.7, [star()]).worst == 0.0
}

test "the tree doesn't push the whole system along" {
  bodies = disk(4, 300, 0.01, 1e-4)
  var simulation = Simulation.new(orbiting, bodies)
  simulation.advance(0.6, _ => {})
  expect (momentum(simulation.bodies()) - momentum(bodies)).length() < 1e-16
}

test "rounding isn't reported as a large error when the star's company is a speck" {
  speck = Body { ..ball(1, xy(1.0126692741607868e49, -7.7e48)), mass: 1e-50 }
  expect error_at(0.7, [Body { ..star(), mass: 1e-20 }, speck]).worst < 1e-5
  expect error_at(0.7, disk(1, 50, 1e-30, 1e-4)).worst < 1e-5
}

// With a step of 1/16, the star's shell has a radius of the cube root of 2.
const sixteenths = Settings { gravity: 1.0, step: 0.0625 }

type Thousandths = Int where 1 <= it <= 1500

test "the tree leaves out the same share of a close pair's pull as the check" (far: Thousandths) {
  rock = Body { ..ball(1, xy(F64(far) / 1000.0, 0.0)), mass: 0.5 }
  expect Simulation.new(sixteenths, [star(), rock]).force_error().worst < 1e-4
}

test "nor is there an error where that share begins, or ends" {
  distance = F64(2).cbrt() * each(0.5, 1.0) * (1.0 + F64(each(-4..=4)) * F64.epsilon())
  rock = Body { ..ball(1, xy(0.6, 0.8) * distance), mass: 0.5 }
  expect Simulation.new(sixteenths, [star(), rock]).force_error().worst < 1e-4
}

test "the tree gives a merged body the wider shell of its new mass" {
  bodies = [star(), Body { ..star(), id: 1 }, Body { ..star(), id: 2, position: xy(1.3, 0.0) }]
  var simulation = Simulation.new(sixteenths, bodies)
  simulation.advance(sixteenths.step, _ => {})
  expect simulation.bodies().size == 2 and simulation.force_error().worst < 1e-10
}

test "whole steps and short ones add up to Newton's pull, at any distance" (far: Thousandths) {
  // The two go round each other in a circle, by up to 0.18 of a radian in each of a level's steps.
  // Leapfrog's error is about an eighth of the square of that.
  distance = 0.1 + F64(far) / 1000.0
  rate = (2.0 / distance.powi(3)).sqrt()
  rock = Body { ..star(), id: 1, position: xy(distance, 0.0), velocity: xy(0.0, rate * distance) }
  var simulation = Simulation.new(sixteenths, [star(), rock])
  simulation.advance(sixteenths.step, _ => {})
  [a, b] = simulation.bodies() else panic("they merged")
  angle = rate * sixteenths.step
  expected = xy(-angle.sin(), angle.cos()) * rate * distance
  expect (b.velocity - a.velocity - expected).length() < 4e-3 * angle * rate * distance
}
