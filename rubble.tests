import ./physics/samples { ball, xy }

const valid = Settings { gravity: 1.0, step: 0.01 }

test "bodies come back as they were given" {
  bodies = [ball(7, xy(0.0, 0.0)), ball(-2, xy(5.0, 0.0), xy(0.0, 1.0))]
  expect Simulation.new(valid, bodies).bodies() == bodies[..]
  expect Simulation.new(valid, []).bodies().is_empty()
}

test "a bad setting is refused" {
  bad = each(-1.0, 1e-51, 1e51, F64.nan(), F64.infinity())
  expect Simulation.new(Settings { ..valid, gravity: bad }, []) fails :bad_gravity
  expect Simulation.new(Settings { ..valid, step: bad }, []) fails :bad_step
  expect Simulation.new(Settings { ..valid, step: 0.0 }, []) fails :bad_step
  if bad != 1e-51 {
    expect Simulation.new(Settings { ..valid, opening_angle: bad }, []) fails :bad_opening_angle
  }
}

const least = Bouncing { restitution: 0.0, sticking_speed: 0.0, grip: 1.0, swallowing_mass: 1e-50 }
const most = Bouncing { restitution: 1.0, sticking_speed: 1e50, grip: 1e50, swallowing_mass: 1e50 }

fn start_with(bouncing: Bouncing) -> Simulation {
  Simulation.new(Settings { ..valid, bouncing }, [])
}

test "bouncing is off by default, and its numbers can be at the ends of their ranges" {
  expect valid.bouncing is none
  expect start_with(each(least, most)) succeeds
}

test "a bad number for bouncing is refused by name" {
  (restitution, sticking_speed, grip, swallowing_mass) = each(
    (1.5, -1.0, 0.5, 0.0),
    (-0.1, 1e51, 1e51, 1e51),
    (F64.nan(), F64.nan(), F64.nan(), F64.nan()),
  )

  expect start_with(Bouncing { ..least, restitution }) fails :bad_restitution
  expect start_with(Bouncing { ..least, sticking_speed }) fails :bad_sticking_speed
  expect start_with(Bouncing { ..least, grip }) fails :bad_grip
  expect start_with(Bouncing { ..least, swallowing_mass }) fails :bad_swallowing_mass
}

test "a bad body is refused, by its id and quantity" {
  bad = each(-1e51, 1e51, F64.nan(), F64.infinity())
  good = ball(4, xy(0.0, 0.0))
  expect Simulation.new(valid, [Body { ..good, mass: bad }]) fails :bad_body(4, :mass)
  expect Simulation.new(valid, [Body { ..good, mass: 0.0 }]) fails :bad_body(4, :mass)
  expect Simulation.new(valid, [Body { ..good, radius: bad }]) fails :bad_body(4, :radius)
  expect Simulation.new(valid, [ball(4, xy(bad, 0.0))]) fails :bad_body(4, :position)
  expect Simulation.new(valid, [Body { ..good, velocity: xy(0.0, bad) }]) fails :bad_body(
    4,
    :velocity,
  )
  expect Simulation.new(valid, [good, ball(5, xy(3.0, 0.0)), good]) fails :repeated_id(4)
}

test "a bad duration is refused, and the run can go on" {
  var simulation = Simulation.new(valid, [ball(0, xy(0.0, 0.0), xy(2.0, 0.0))])
  expect simulation.advance(
    each(-0.01, 1e30, F64.nan(), F64.infinity()),
    _ => {},
  ) fails :bad_duration
  simulation.advance(1.0, _ => {})
  expect simulation.time() == 1.0
  expect simulation.bodies()[0].position.x.is_near(2.0, 1e-12)
}

// Returns two bodies that fall together for over 60 steps, and then need too many checks.
fn falling_pair() -> Simulation {
  bodies =
    [ball(3, xy(0.0, 0.0)), ball(8, xy(20.0, 0.0))].map(body => Body { ..body, radius: 1e-3 })
  Simulation.new(Settings { gravity: 1.0, step: 1.0, max_checks: 100 }, bodies)
}

test "a step that needs too much work fails, and keeps the run at the last whole step" {
  var stopped = falling_pair(), finished = falling_pair()
  expect stopped.advance(100.0, _ => {}) fails :step_too_long(3, 8)
  expect stopped.time() > 60.0
  finished.advance(stopped.time(), _ => {})
  expect stopped.bodies() == finished.bodies()
  expect stopped.advance(0.0, _ => {}) succeeds
}

test "after a step fails, the next duration counts from the last whole step" {
  var simulation = falling_pair()
  simulation.advance(each(0.0, 10.4), _ => {})
  expect simulation.advance(100.0, _ => {}) fails :step_too_long(3, 8)
  stopped_at = simulation.time()

  // The step that failed is tried again as soon as it's the nearest, and no sooner.
  expect simulation.advance(0.4, _ => {}) succeeds
  expect simulation.advance(0.2, _ => {}) fails :step_too_long(3, 8)
  expect simulation.time() == stopped_at
}

test "that's so even when it's the first step of a call that fails" {
  var scout = falling_pair(), simulation = falling_pair()
  expect scout.advance(100.0, _ => {}) fails :step_too_long(3, 8)
  simulation.advance(scout.time() + 0.4, _ => {})
  expect simulation.advance(10.0, _ => {}) fails :step_too_long(3, 8)
  expect simulation.advance(0.2, _ => {}) succeeds
}

test "two points at rest that almost coincide don't hang the call" {
  points =
    [ball(1, xy(0.0, 0.0)), ball(2, xy(1e-20, 0.0))].map(body => Body { ..body, radius: 0.0 })
  var simulation = Simulation.new(Settings { ..valid, max_checks: 1000 }, points)
  expect simulation.advance(1.0, _ => {}) fails :step_too_long(1, 2)
}
