import ./physics/samples { ball, coasting, xy }

const valid = Settings { gravity: 1.0, step: 0.01 }

test "bodies come back as they were given" {
  bodies = [ball(7, xy(0.0, 0.0)), ball(-2, xy(5.0, 0.0), xy(0.0, 1.0))]
  expect Simulation.new(valid, bodies).bodies() == bodies[..]
  expect Simulation.new(valid, []).bodies().is_empty()
}

test "a time that's halfway between two steps goes to the later one" {
  var simulation = Simulation.new(coasting(), [])
  for time in [1.0, 1.0, 2.0, 2.0, 3.0] {
    simulation.advance(0.5, _ => {})
    expect simulation.time() == time
  }

  expect simulation.advance(-0.0, _ => {}) succeeds
  expect simulation.advance(F64(2).powi(63), _ => {}) fails :bad_duration
  expect "{Problem.bad_duration}"
    == "a duration must be at least 0, and a run must be under 2^63 steps"
  expect simulation.time() == 3.0
}

test "a bad duration is refused, and the run can go on" {
  var simulation = Simulation.new(valid, [ball(0, xy(0.0, 0.0), xy(2.0, 0.0))])
  expect simulation.advance(
    each(-0.01, 1e30, F64.nan(), F64.infinity()),
    _ => {},
  ) fails :bad_duration
  simulation.advance(1.0, _ => {})
  expect simulation.time() == 1.0
  expect simulation.bodies()[0].position.x.is_near(2.0, 1e-12)
}

// Returns two bodies that fall together for over 60 steps, and then need too many checks.
fn falling_pair() -> Simulation {
  bodies =
    [ball(3, xy(0.0, 0.0)), ball(8, xy(20.0, 0.0))].map(body => Body { ..body, radius: 1e-3 })
  Simulation.new(Settings { gravity: 1.0, step: 1.0, max_checks: 100 }, bodies)
}

test "a step that needs too much work fails, and keeps the run at the last whole step" {
  var stopped = falling_pair(), finished = falling_pair()
  expect stopped.advance(100.0, _ => {}) fails :step_too_long(3, 8)
  expect stopped.time() > 60.0
  finished.advance(stopped.time(), _ => {})
  expect stopped.bodies() == finished.bodies()
  expect stopped.advance(0.0, _ => {}) succeeds
}

test "after a step fails, the next duration counts from the last whole step" {
  var simulation = falling_pair()
  simulation.advance(each(0.0, 10.4), _ => {})
  expect simulation.advance(100.0, _ => {}) fails :step_too_long(3, 8)
  stopped_at = simulation.time()

  // The step that failed is tried again as soon as it's the nearest, and no sooner.
  expect simulation.advance(0.4, _ => {}) succeeds
  expect simulation.advance(0.2, _ => {}) fails :step_too_long(3, 8)
  expect simulation.time() == stopped_at
}

test "that's so even when it's the first step of a call that fails" {
  var scout = falling_pair(), simulation = falling_pair()
  expect scout.advance(100.0, _ => {}) fails :step_too_long(3, 8)
  simulation.advance(scout.time() + 0.4, _ => {})
  expect simulation.advance(10.0, _ => {}) fails :step_too_long(3, 8)
  expect simulation.advance(0.2, _ => {}) succeeds
}

test "two points at rest that almost coincide don't hang the call" {
  points =
    [ball(1, xy(0.0, 0.0)), ball(2, xy(1e-20, 0.0))].map(body => Body { ..body, radius: 0.0 })
  var simulation = Simulation.new(Settings { ..valid, max_checks: 1000 }, points)
  expect simulation.advance(1.0, _ => {}) fails :step_too_long(1, 2)
}
