import ./physics/samples { ball, coasting, rock, xy }

const valid = Settings { gravity: 1.0, step: 0.01 }

test "bodies come back as they were given" {
  bodies = [ball(7, xy(0.0, 0.0)), ball(-2, xy(5.0, 0.0), xy(0.0, 1.0))]
  expect Simulation.new(valid, bodies).bodies() == bodies[..]
  expect Simulation.new(valid, []).bodies().is_empty()
}

test "a bad setting is refused" {
  bad = each(-1.0, 1e-51, 1e51, F64.nan(), F64.infinity())
  expect Simulation.new(Settings { ..valid, gravity: bad }, []) fails :bad_gravity
  expect Simulation.new(Settings { ..valid, step: bad }, []) fails :bad_step
  expect Simulation.new(Settings { ..valid, step: 0.0 }, []) fails :bad_step
  if bad != 1e-51 {
    expect Simulation.new(Settings { ..valid, opening_angle: bad }, []) fails :bad_opening_angle
  }
}

const least = Bouncing { restitution: 0.0, sticking_speed: 0.0, grip: 1.0, swallowing_mass: 1e-50 }
const most = Bouncing { restitution: 1.0, sticking_speed: 1e50, grip: 1e50, swallowing_mass: 1e50 }

fn start_with(bouncing: Bouncing) -> Simulation {
  Simulation.new(Settings { ..valid, bouncing }, [])
}

test "bouncing is off by default, and its numbers can be at the ends of their ranges" {
  expect valid.bouncing is none
  expect start_with(each(least, most)) succeeds
}

test "a bad number for bouncing is refused by name" {
  (restitution, sticking_speed, grip, swallowing_mass) = each(
    (1.5, -1.0, 0.5, 0.0),
    (-0.1, 1e51, 1e51, 1e51),
    (F64.nan(), F64.nan(), F64.nan(), F64.nan()),
  )

  expect start_with(Bouncing { ..least, restitution }) fails :bad_restitution
  expect start_with(Bouncing { ..least, sticking_speed }) fails :bad_sticking_speed
  expect start_with(Bouncing { ..least, grip }) fails :bad_grip
  expect start_with(Bouncing { ..least, swallowing_mass }) fails :bad_swallowing_mass
}

test "a bad body is refused, by its id and quantity" {
  bad = each(-1e51, 1e51, F64.nan(), F64.infinity())
  good = ball(4, xy(0.0, 0.0))
  expect Simulation.new(valid, [Body { ..good, mass: bad }]) fails :bad_body(4, :mass)
  expect Simulation.new(valid, [Body { ..good, mass: 0.0 }]) fails :bad_body(4, :mass)
  expect Simulation.new(valid, [Body { ..good, radius: bad }]) fails :bad_body(4, :radius)
  expect Simulation.new(valid, [ball(4, xy(bad, 0.0))]) fails :bad_body(4, :position)
  expect Simulation.new(valid, [Body { ..good, velocity: xy(0.0, bad) }]) fails :bad_body(
    4,
    :velocity,
  )
  expect Simulation.new(valid, [good, ball(5, xy(3.0, 0.0)), good]) fails :repeated_id(4)
}

// Returns the message that a new simulation is refused with.
fn refusal(settings: Settings, bodies: [Body]) -> Text {
  _ = Simulation.new(settings, bodies) catch e { return "{e}" }
  panic("it wasn't refused")
}

test "the first bad setting is the one named, and bodies come after settings" {
  bodies = [rock(1, x: 0.0, mass: 0.0)]
  var bouncing = Bouncing {
    restitution: 2.0,
    sticking_speed: -1.0,
    grip: 0.0,
    swallowing_mass: 0.0,
  }

  var settings = Settings { gravity: -1.0, step: 0.0, opening_angle: -1.0, bouncing }
  expect refusal(settings, bodies) == "gravity must be 0, or from 1e-50 to 1e+50"
  settings.gravity = 0.0
  expect refusal(settings, bodies) == "the step must be from 1e-50 to 1e+50"
  settings.step = 1.0
  expect refusal(settings, bodies) == "the opening angle must be from 0 to 1e+50"
  expect refusal(coasting(bouncing), bodies) == "the restitution must be from 0 to 1"
  bouncing.restitution = 0.5
  expect refusal(coasting(bouncing), bodies) == "the sticking speed must be from 0 to 1e+50"
  bouncing.sticking_speed = 0.0
  expect refusal(coasting(bouncing), bodies) == "the grip must be from 1 to 1e+50"
  bouncing.grip = 1.0
  expect refusal(coasting(bouncing), bodies) == "the swallowing mass must be from 1e-50 to 1e+50"
  bouncing.swallowing_mass = 1.0
  expect refusal(coasting(bouncing), bodies) == "body 1's mass must be from 1e-50 to 1e+50"
}

test "bodies are checked in the order given" {
  nan = xy(F64.nan(), F64.nan())
  var bodies = [Body { ..ball(9, nan, nan), mass: 0.0, radius: -1.0 }, rock(2, x: 0.0, mass: 0.0)]
  expect refusal(coasting(), bodies) == "body 9's mass must be from 1e-50 to 1e+50"
  bodies[0].mass = 1.0
  expect refusal(coasting(), bodies) == "body 9's radius must be from 0 to 1e+50"
  bodies[0].radius = 1.0
  expect refusal(coasting(), bodies) == "body 9's position must be within ±1e+50"
  bodies[0].position = xy(0.0, 0.0)
  expect refusal(coasting(), bodies) == "body 9's velocity must be within ±1e+50"
  bodies[0].velocity = xy(0.0, 0.0)
  expect refusal(coasting(), bodies) == "body 2's mass must be from 1e-50 to 1e+50"
}

test "a repeated id is named before a later body's bad number, but after its own" {
  var bodies = [rock(5, x: 0.0), rock(5, x: 0.0), rock(6, x: 0.0, mass: 0.0)]
  expect refusal(coasting(), bodies) == "two bodies have the id 5"
  bodies[1].mass = 0.0
  expect refusal(coasting(), bodies) == "body 5's mass must be from 1e-50 to 1e+50"
}

test "a time that's halfway between two steps goes to the later one" {
  var simulation = Simulation.new(coasting(), [])
  for time in [1.0, 1.0, 2.0, 2.0, 3.0] {
    simulation.advance(0.5, _ => {})
    expect simulation.time() == time
  }

  expect simulation.advance(-0.0, _ => {}) succeeds
  expect simulation.advance(F64(2).powi(63), _ => {}) fails :bad_duration
  expect "{Problem.bad_duration}"
    == "a duration must be at least 0, and a run must be under 2^63 steps"
  expect simulation.time() == 3.0
}

test "a bad duration is refused, and the run can go on" {
  var simulation = Simulation.new(valid, [ball(0, xy(0.0, 0.0), xy(2.0, 0.0))])
  expect simulation.advance(
    each(-0.01, 1e30, F64.nan(), F64.infinity()),
    _ => {},
  ) fails :bad_duration
  simulation.advance(1.0, _ => {})
  expect simulation.time() == 1.0
  expect simulation.bodies()[0].position.x.is_near(2.0, 1e-12)
}

// Returns two bodies that fall together for over 60 steps, and then need too many checks.
fn falling_pair() -> Simulation {
  bodies =
    [ball(3, xy(0.0, 0.0)), ball(8, xy(20.0, 0.0))].map(body => Body { ..body, radius: 1e-3 })
  Simulation.new(Settings { gravity: 1.0, step: 1.0, max_checks: 100 }, bodies)
}

test "a step that needs too much work fails, and keeps the run at the last whole step" {
  var stopped = falling_pair(), finished = falling_pair()
  expect stopped.advance(100.0, _ => {}) fails :step_too_long(3, 8)
  expect stopped.time() > 60.0
  finished.advance(stopped.time(), _ => {})
  expect stopped.bodies() == finished.bodies()
  expect stopped.advance(0.0, _ => {}) succeeds
}

test "after a step fails, the next duration counts from the last whole step" {
  var simulation = falling_pair()
  simulation.advance(each(0.0, 10.4), _ => {})
  expect simulation.advance(100.0, _ => {}) fails :step_too_long(3, 8)
  stopped_at = simulation.time()

  // The step that failed is tried again as soon as it's the nearest, and no sooner.
  expect simulation.advance(0.4, _ => {}) succeeds
  expect simulation.advance(0.2, _ => {}) fails :step_too_long(3, 8)
  expect simulation.time() == stopped_at
}

test "that's so even when it's the first step of a call that fails" {
  var scout = falling_pair(), simulation = falling_pair()
  expect scout.advance(100.0, _ => {}) fails :step_too_long(3, 8)
  simulation.advance(scout.time() + 0.4, _ => {})
  expect simulation.advance(10.0, _ => {}) fails :step_too_long(3, 8)
  expect simulation.advance(0.2, _ => {}) succeeds
}

test "two points at rest that almost coincide don't hang the call" {
  points =
    [ball(1, xy(0.0, 0.0)), ball(2, xy(1e-20, 0.0))].map(body => Body { ..body, radius: 0.0 })
  var simulation = Simulation.new(Settings { ..valid, max_checks: 1000 }, points)
  expect simulation.advance(1.0, _ => {}) fails :step_too_long(1, 2)
}
