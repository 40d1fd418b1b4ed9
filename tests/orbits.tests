// Compares orbits with Kepler's laws.

import math { tau }
import /physics/matter { Body }
import /physics/samples { planet, star }
import /physics/setup { Settings }
import /rubble { Simulation }

data Orbit { semi_major_axis: F64, eccentricity: F64 }

fn orbit_of(pair: [Body]) -> Orbit {
  mass = pair[0].mass + pair[1].mass
  offset = pair[1].position - pair[0].position
  velocity = pair[1].velocity - pair[0].velocity
  Orbit {
    semi_major_axis: 1.0 / (2.0 / offset.length() - velocity.length_squared() / mass),
    eccentricity: (
      velocity.cross(offset.cross(velocity)) / mass - offset / offset.length()
    ).length(),
  }
}

fn lone_planet(eccentricity: F64, steps_per_lap: F64) -> Simulation {
  Simulation.new(Settings { gravity: 1.0, step: tau / steps_per_lap }, [
    star(),
    planet(eccentricity),
  ])
}

test "a planet is across its orbit after half a lap, and back after a whole one" {
  var simulation = lone_planet(0.5, 1000.0)
  for expected_x in [-0.5, 1.5] {
    simulation.advance(tau / 2.0, _ => {})
    position = simulation.bodies()[1].position
    expect position.x.is_near(expected_x, 1e-3) and position.y.abs() < 1e-3
  }
}

fn expect_steady_orbit(eccentricity: F64, steps_per_lap: F64, laps: Int) {
  var simulation = lone_planet(eccentricity, steps_per_lap)
  for _ in 0..laps / 10 {
    simulation.advance(10.01 * tau, _ => {})
    orbit = orbit_of(simulation.bodies())
    expect orbit.semi_major_axis.is_near(1.0, 0.003)
    expect orbit.eccentricity.is_near(eccentricity, 0.003)
  }
}

test "a lone planet keeps its orbit for 2,000 laps" {
  set_time_limit(120s)
  expect_steady_orbit(each(0.0, 0.4), 200.0, 2000)
}

// These are only short here, and run for thousands of laps in hosts/rust/tests.
test "a comet keeps its orbit, though it rounds the star in a fraction of a step" {
  expect_steady_orbit(each(0.9, 0.99), 200.0, 20)
}

test "with a step that's far too long, a planet neither hits the star nor leaves it" {
  expect_steady_orbit(each(0.0, 0.6), each(2.0, 0.3), 20)
}

test "it makes no difference how a run is divided into calls" (frames: List<u8>) {
  var whole = lone_planet(0.4, 200.0), divided = lone_planet(0.4, 200.0)
  for frame in frames {
    divided.advance(F64(frame) / 1024.0, _ => {})
  }

  duration = F64(frames.sum(frame => Int(frame))) / 1024.0
  whole.advance(duration, _ => {})
  expect divided.bodies() == whole.bodies()
  expect divided.time().is_near(duration, tau / 400.0)
}
