// Whole runs in which the guess at the next step is wrong (physics/forecast.stet).

import vectors { vec3 }
import /physics/matter { Body, Vector }
import /physics/samples { xy }
import /physics/setup { Settings }
import /rubble { Simulation }

// Returns a body that's too light to pull on another.
fn tracer(id: Int, position: Vector, velocity: Vector = xy(0.0, 0.0)) -> Body {
  Body { id, mass: 1e-20, radius: 1e-4, position, velocity }
}

// The intruder's shell has a radius of 1, and it ends the first step just outside that from the
// target. So the target is pulled aside by 0.0016 in the second step, which nothing foretold.
const intruder_mass = 1.0 / 512.0
const intruder_distance = 1.1
const halfway_aside = intruder_mass / (intruder_distance * intruder_distance) / 2.0

// Returns when a bullet hits the target. It's aimed this far to one side of it, and passes halfway
// through the second step. Only a run with enough bystanders makes guesses.
fn times_of_hits(side: Vector, aim: F64, bystanders: Size) -> List<F64> {
  across = vec3(side.y, side.z, side.x)
  intruder = tracer(3, side * intruder_distance - across * 1e3, across * 1e3)
  bodies: List<Body> = [
    tracer(1, Vector.zero()),
    tracer(2, side * aim + across * 150.0, across * -100.0),
    Body { ..intruder, mass: intruder_mass },
  ]

  crowd = List.filled_by(bystanders, i => tracer(10 + i, vec3(F64(i), 50.0, 50.0)))
  var simulation = Simulation.new(Settings { gravity: 1.0, step: 1.0 }, bodies + crowd)
  var times = List<F64>()
  simulation.advance(3.0, merger => {
    expect merger.parents.map(parent => parent.id) == [1, 2]
    times.push(merger.time)
  })

  times
}

test "a body that's pulled aside without warning is hit where it goes, and not where it was" {
  side = each(vec3(1.0, 0.0, 0.0), vec3(0.0, -1.0, 0.0), vec3(0.0, 0.0, 1.0))
  bystanders = each(0, 200)
  hits = times_of_hits(side, halfway_aside, bystanders)
  expect hits.size == 1 and hits[0].is_near(1.5, 1e-5)
  expect times_of_hits(side, 0.0, bystanders).is_empty()
}
