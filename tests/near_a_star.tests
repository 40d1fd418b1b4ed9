// Close passes between two rocks that orbit a star, compared with a fine integration that shares no
// code with the library. Units are AU, years and solar masses. README.md quotes these figures.

import math { tau }
import random
import /physics/matter { Body, Vector }
import /physics/samples { star, xy }
import /physics/setup { Settings }
import /rubble { Simulation }
import ./draws { normal_vector }

const gravity = tau * tau

// 0.003 Earths, at the Earth's density.
const rock_mass = 9e-9
const rock_radius = 6.14e-6
const touching = 2.0 * rock_radius

// Returns each body's acceleration, by Newton's law alone.
fn accelerations(bodies: [Body]) -> List<Vector> {
  bodies.map(body => {
    var sum = Vector.zero()
    for other in bodies {
      offset = other.position - body.position
      if other.id != body.id {
        sum += offset * (gravity * other.mass / offset.length().powi(3))
      }
    }

    sum
  })
}

// Moves `start` for a time, at the rates of change that `rates` has.
fn moved(start: [Body], rates: [Body], time: F64) -> List<Body> {
  pulls = accelerations(rates)
  List.filled_by(start.size, i => Body {
    ..start[i],
    position: start[i].position + rates[i].velocity * time,
    velocity: start[i].velocity + pulls[i] * time,
  })
}

// Takes one step of the classical Runge-Kutta method.
fn after(start: [Body], time: F64) -> List<Body> {
  second = moved(start, start, time / 2.0)
  third = moved(start, second, time / 2.0)
  fourth = moved(start, third, time)
  sum = moved(moved(start, start, time / 6.0), second, time / 3.0)
  moved(moved(sum, third, time / 3.0), fourth, time / 6.0)
}

// How the second rock passes the first. `side` is where it is when they're nearest, and `far_speed`
// leaves out what they gain by falling together.
data Course { heading: Vector, side: Vector, far_speed: F64 }

// They meet at 1% to 5% of their orbital speed.
fn any_course(seed: Int) -> Course {
  var rng = random.new(seed)
  heading = normal_vector(edit rng).normalize_or_zero()
  side = heading.cross(normal_vector(edit rng)).normalize_or_zero()
  Course { heading, side, far_speed: tau * (0.01 + 0.04 * rng.float()) }
}

// Returns a star and two rocks at 1 AU, whose centers are nearest after `lead` years. They're then
// `aim` times the touching distance apart, so they should merge just if that's under 1.
fn close_pass(course: Course, aim: F64, lead: F64) -> List<Body> {
  speed = course.far_speed.hypot((4.0 * gravity * rock_mass / (aim * touching)).sqrt())
  (position, velocity) = (xy(1.0, 0.0), xy(0.0, tau))
  rock = Body { id: 1, mass: rock_mass, radius: rock_radius, position, velocity }
  other = Body {
    ..rock,
    id: 2,
    position: position + course.side * (aim * touching),
    velocity: velocity + course.heading * speed,
  }

  // The pass is traced backward from there.
  var bodies: List<Body> = [star(), rock, other], left = lead
  while left > 0.0 {
    distance = (bodies[2].position - bodies[1].position).length()
    time = min(left, min(0.001, distance / speed / 20.0))
    bodies = after(bodies, -time)
    left -= time
  }

  bodies
}

// Whether the library merges a pass that's a quarter of a lap away, and at any point in a step.
fn merges(course: Course, aim: F64, step: F64, number: Int) -> Bool {
  lead = 0.25 + 0.005 * F64(number * 37 % 150) / 150.0
  var simulation = Simulation.new(Settings { gravity, step }, close_pass(course, aim, lead))
  simulation.advance(lead + 0.01, _ => {})
  simulation.bodies().size == 2
}

// Tries 150 aims from 0.5 to 1.5, and returns those for which the library is wrong.
fn misjudged_aims(step: F64) -> List<F64> {
  var wrong = List<F64>()
  for i in 0..150 {
    aim = 0.5 + (F64(i) + 0.5) / 150.0
    if merges(any_course(i), aim, step, i) != (aim < 1.0) { wrong.push(aim) }
  }

  wrong
}

test "with a step of 0.0002 years, every pass hits or misses as it should" {
  set_time_limit(120s)
  expect misjudged_aims(0.0002).is_empty()
}

test "with a step of 0.001 years, only a few that almost graze are wrong" {
  set_time_limit(120s)
  wrong = misjudged_aims(0.001)
  expect wrong.size <= 5 and wrong.all(aim => aim.is_near(1.0, 0.06))
}

test "with a step of 0.005 years, up to a third of those near the edge are wrong" {
  set_time_limit(120s)
  expect misjudged_aims(0.005).size <= 50
}

test "even so, the right share of a broad stream hits" {
  set_time_limit(120s)
  course = any_course(each(1..=4))

  // From far away, a pass with this aim looks to miss by the root of aim × (aim + focusing).
  focusing = 4.0 * gravity * rock_mass / (touching * course.far_speed.powi(2))
  var hits = 0
  for i in 0..360 {
    // These are spread evenly, like a sunflower's seeds, over nine times the area that should hit.
    miss_squared = 9.0 * (1.0 + focusing) * (F64(i) + 0.5) / 360.0
    aim = (focusing * focusing / 4.0 + miss_squared).sqrt() - focusing / 2.0
    angle = F64(i) * tau * 0.381966
    if merges(turned(course, aim, focusing, angle), aim, 0.005, i) { hits += 1 }
  }

  expect 38 <= hits <= 42
}

// Returns the course of a pass that comes from far away along `stream.heading`, and is off to one
// side by an angle from `stream.side`. By the time it's nearest, it has been bent by half its turn.
fn turned(stream: Course, aim: F64, focusing: F64, angle: F64) -> Course {
  side = stream.side * angle.cos() + stream.heading.cross(stream.side) * angle.sin()
  bend = (focusing / (focusing + 2.0 * aim)).asin()
  Course {
    ..stream,
    heading: stream.heading * bend.cos() - side * bend.sin(),
    side: side * bend.cos() + stream.heading * bend.sin(),
  }
}
