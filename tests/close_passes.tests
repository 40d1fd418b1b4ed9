// Passes that are over in a fraction of a step, compared with their exact solutions.

import /physics/matter { Body, Vector }
import /physics/samples { ball, planet, star, xy }
import /physics/setup { Settings }
import ./reports

fn bodies_after(bodies: [Body], step: F64, duration: F64) -> List<Body> {
  reports.run(Settings { gravity: 1.0, step }, bodies, duration, :mergers).bodies
}

const speed = 0.5
const start = 5000.0

// Sends one ball past another from far away. It covers 50 radii in each step.
fn fly_by(aim: F64, head_start: F64) -> List<Body> {
  passer = ball(2, xy(head_start - start, aim), xy(speed, 0.0))
  bodies_after([ball(1, xy(0.0, 0.0)), passer], 100.0, 2e4)
}

// The square of the speed that the two would have if they were infinitely far apart.
const far_speed_squared = speed * speed - 4.0 / start

test "gravity pulls in a body that's aimed just inside the focusing limit, and none outside it" {
  // At the limit, energy and angular momentum give a closest approach of two radii.
  limit = 2.0 * (far_speed_squared + 2.0).sqrt() / speed
  head_start = each(0.0, 13.0, 31.0)
  expect fly_by(0.998 * limit, head_start).size == 1
  expect fly_by(1.002 * limit, head_start).size == 2
}

test "a near miss turns by Rutherford's angle, and keeps its energy" {
  aim = each(6.5, 12.0, 40.0)
  [a, b] = fly_by(aim, each(0.0, 13.0, 31.0)) else panic("they merged")
  velocity = b.velocity - a.velocity
  expected = 2.0 * (2.0 / (aim * speed * far_speed_squared.sqrt())).atan()
  expect (-velocity.y).atan2(velocity.x).is_near(expected, 0.002)
  expect (velocity.length_squared() - 4.0 / (b.position - a.position).length()).is_near(
    far_speed_squared,
    0.001,
  )
}

test "a body that's turned aside hits what's on its new path in that step, and not the old" {
  // Each heading and size of crowd puts the rock in another slot, or takes another kind of search.
  (heading, crowd) = (F64(each(0, 90, 180, 270)).to_radians(), each(0, 10, 100))
  (aim, fast) = (1e-3, 100.0)
  (ahead, aside) = (xy(heading.cos(), heading.sin()), xy(-heading.sin(), heading.cos()))
  turn = 2.0 * (1.0 / (aim * fast * fast)).atan()
  rock = Body { ..feather(1, aside * aim - ahead * 10.0), radius: 1e-6, velocity: ahead * fast }

  // These are far outside the star's shell, so only the rock's own plans can find them.
  target = feather(2, (ahead * turn.cos() - aside * turn.sin()) * 50.0)
  decoy = feather(3, ahead * 40.0)
  var bodies = [rock, star(), target, decoy]
    + List.filled_by(crowd, i => feather(4 + i, xy(F64(i).cos(), F64(i).sin()) * (200.0 + F64(i))))
  if each(false, true) { bodies.reverse() }

  left = bodies_after(bodies, 1.0, 1.0).map(body => body.id)
  expect left == bodies.map(body => body.id).filter(id => id != target.id)
}

fn feather(id: Int, position: Vector) -> Body { Body { ..ball(id, position), mass: 1e-12 } }

// Returns where a moon is after about four laps of its planet, in radii of its orbit.
fn moon_after_four_laps(step: F64, star_mass: F64) -> Vector {
  host = Body { ..planet(0.0), mass: 1e-4 }
  moon = Body {
    id: 2,
    mass: 1e-6,
    radius: 1e-5,
    position: host.position + xy(0.004, 0.0),
    velocity: host.velocity + xy(0.0, 0.16),
  }

  bodies = bodies_after([Body { ..star(), mass: star_mass }, host, moon], step, 0.6)
  (bodies[2].position - bodies[1].position) / 0.004
}

fn moon_error(step: F64, star_mass: F64) -> F64 {
  (moon_after_four_laps(step, star_mass) - moon_after_four_laps(0.00005, star_mass)).length()
}

test "a moon that laps its planet in five steps moves as it does with tiny ones" {
  expect moon_error(0.03, 1e-12) < 0.001

  // The star's tide only acts at whole steps, so it's felt more coarsely.
  expect moon_error(0.03, 1.0) < 0.02
  expect moon_error(0.015, 1.0) < 0.01
}

test "three bodies that are all close at once follow the figure-eight orbit" {
  // Chenciner and Montgomery's solution, which repeats after this time.
  period = 6.32591398
  (place, velocity) = (xy(0.97000436, -0.24308753), xy(0.93240737, 0.86473146))
  bodies = [
    ball(1, place, velocity / 2.0),
    ball(2, -place, velocity / 2.0),
    ball(3, xy(0.0, 0.0), -velocity),
  ].map(body => Body { ..body, radius: 0.01 })

  for i, body in bodies_after(bodies, period, period) {
    expect (body.position - bodies[i].position).length() < 0.002
  }
}
