import /physics/samples { ball, coasting, orbiting, rock, xy }
import /rubble { Simulation }

test "a bad setting is refused" {
  bad = each(-1.0, 1e-51, 1e51, F64.nan(), F64.infinity())
  expect Simulation.new(Settings { ..orbiting, gravity: bad }, []) fails :bad_gravity
  expect Simulation.new(Settings { ..orbiting, step: bad }, []) fails :bad_step
  expect Simulation.new(Settings { ..orbiting, step: 0.0 }, []) fails :bad_step
  if bad != 1e-51 {
    expect Simulation.new(Settings { ..orbiting, opening_angle: bad }, []) fails :bad_opening_angle
  }
}

const least = Bouncing { restitution: 0.0, sticking_speed: 0.0, grip: 1.0, swallowing_mass: 1e-50 }
const most = Bouncing { restitution: 1.0, sticking_speed: 1e50, grip: 1e50, swallowing_mass: 1e50 }

fn start_with(bouncing: Bouncing) -> Simulation {
  Simulation.new(Settings { ..orbiting, bouncing }, [])
}

test "bouncing is off by default, and its numbers can be at the ends of their ranges" {
  expect orbiting.bouncing is none
  expect start_with(each(least, most)) succeeds
}

test "a bad number for bouncing is refused by name" {
  (restitution, sticking_speed, grip, swallowing_mass) = each(
    (1.5, -1.0, 0.5, 0.0),
    (-0.1, 1e51, 1e51, 1e51),
    (F64.nan(), F64.nan(), F64.nan(), F64.nan()),
  )

  expect start_with(Bouncing { ..least, restitution }) fails :bad_restitution
  expect start_with(Bouncing { ..least, sticking_speed }) fails :bad_sticking_speed
  expect start_with(Bouncing { ..least, grip }) fails :bad_grip
  expect start_with(Bouncing { ..least, swallowing_mass }) fails :bad_swallowing_mass
}

test "a bad body is refused, by its id and quantity" {
  bad = each(-1e51, 1e51, F64.nan(), F64.infinity())
  good = ball(4, xy(0.0, 0.0))
  expect Simulation.new(orbiting, [Body { ..good, mass: bad }]) fails :bad_body(4, :mass)
  expect Simulation.new(orbiting, [Body { ..good, mass: 0.0 }]) fails :bad_body(4, :mass)
  expect Simulation.new(orbiting, [Body { ..good, radius: bad }]) fails :bad_body(4, :radius)
  expect Simulation.new(orbiting, [ball(4, xy(bad, 0.0))]) fails :bad_body(4, :position)
  expect Simulation.new(orbiting, [Body { ..good, velocity: xy(0.0, bad) }]) fails :bad_body(
    4,
    :velocity,
  )
  expect Simulation.new(orbiting, [good, ball(5, xy(3.0, 0.0)), good]) fails :repeated_id(4)
}

// Returns the message that a new simulation is refused with.
fn refusal(settings: Settings, bodies: [Body]) -> Text {
  _ = Simulation.new(settings, bodies) catch e { return "{e}" }
  panic("it wasn't refused")
}

test "the first bad setting is the one named, and bodies come after settings" {
  bodies = [rock(1, x: 0.0, mass: 0.0)]
  var bouncing = Bouncing {
    restitution: 2.0,
    sticking_speed: -1.0,
    grip: 0.0,
    swallowing_mass: 0.0,
  }

  var settings = Settings { gravity: -1.0, step: 0.0, opening_angle: -1.0, bouncing }
  expect refusal(settings, bodies) == "gravity must be 0, or from 1e-50 to 1e+50"
  settings.gravity = 0.0
  expect refusal(settings, bodies) == "the step must be from 1e-50 to 1e+50"
  settings.step = 1.0
  expect refusal(settings, bodies) == "the opening angle must be from 0 to 1e+50"
  expect refusal(coasting(bouncing), bodies) == "the restitution must be from 0 to 1"
  bouncing.restitution = 0.5
  expect refusal(coasting(bouncing), bodies) == "the sticking speed must be from 0 to 1e+50"
  bouncing.sticking_speed = 0.0
  expect refusal(coasting(bouncing), bodies) == "the grip must be from 1 to 1e+50"
  bouncing.grip = 1.0
  expect refusal(coasting(bouncing), bodies) == "the swallowing mass must be from 1e-50 to 1e+50"
  bouncing.swallowing_mass = 1.0
  expect refusal(coasting(bouncing), bodies) == "body 1's mass must be from 1e-50 to 1e+50"
}

test "bodies are checked in the order given" {
  nan = xy(F64.nan(), F64.nan())
  var bodies = [Body { ..ball(9, nan, nan), mass: 0.0, radius: -1.0 }, rock(2, x: 0.0, mass: 0.0)]
  expect refusal(coasting(), bodies) == "body 9's mass must be from 1e-50 to 1e+50"
  bodies[0].mass = 1.0
  expect refusal(coasting(), bodies) == "body 9's radius must be from 0 to 1e+50"
  bodies[0].radius = 1.0
  expect refusal(coasting(), bodies) == "body 9's position must be within ±1e+50"
  bodies[0].position = xy(0.0, 0.0)
  expect refusal(coasting(), bodies) == "body 9's velocity must be within ±1e+50"
  bodies[0].velocity = xy(0.0, 0.0)
  expect refusal(coasting(), bodies) == "body 2's mass must be from 1e-50 to 1e+50"
}

test "a repeated id is named before a later body's bad number, but after its own" {
  var bodies = [rock(5, x: 0.0), rock(5, x: 0.0), rock(6, x: 0.0, mass: 0.0)]
  expect refusal(coasting(), bodies) == "two bodies have the id 5"
  bodies[1].mass = 0.0
  expect refusal(coasting(), bodies) == "body 5's mass must be from 1e-50 to 1e+50"
}
