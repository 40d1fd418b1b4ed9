// Finds the pairs that may touch or pass close during a step.
//
// It only needs a guess at each body's velocity, so one thread can do it while the others are still
// summing the gravity that decides them. Each guess has some slack, and the forecast is used only
// if every body turns out to be within its own.

import vectors { vec3 }
import ./boxes { Bounds, greater, lesser }
import ./matter { Body, Vector }
import ./neighbors { Paths }

// Bodies that meet at once reach each other at moments that differ by rounding. So when two touch,
// any other that's within this multiple of the touching distance joins them.
pub const rounding_allowance = 1.0 + 1e-9

// Returns how near a body's center has to come to another's box for anything to happen.
pub inline fn reach_of(radius: F64, shell_radius: F64) -> F64 {
  greater(radius * rounding_allowance, shell_radius)
}

// The bodies before the kick that sends them on a step. The lists are all in one order.
pub data Launch {
  bodies: [Body],
  shell_radii: [F64],
  pulls: [Vector],
  // The index of the body in each slot.
  order: [Size],
  // The velocity that a pull of 1 gives.
  kick: F64,
  step: F64,
}

pub inline fn Launch.velocity(self, index: Size) -> Vector {
  @bodies[index].velocity + @pulls[index] * @kick
}

// How far a body will move, give or take half of the slack on each axis. The other half allows for
// that adding up over three axes, and for rounding.
data Guess { motion: Vector, slack: F64 }

pub type Forecast {
  // For each slot, a box around all that its body can reach.
  pub paths: Paths = Paths.new(),
  // Every two slots that may have an event, in order, and a few that won't.
  pub readonly pairs: List<(Size, Size)> = [],
  guesses: List<Guess> = [],
}

pub fn Forecast.new() -> Forecast { Forecast {} }

// Drops a forecast that's been used.
pub fn Forecast.clear(edit self) { @guesses.clear() }

// Whether this is a forecast for these bodies. Their places have to be those that it was made for.
pub fn Forecast.holds_for(self, launch: Launch) -> Bool {
  if @guesses.size != launch.bodies.size { return false }
  var holds = true
  for index, guess in @guesses {
    error = launch.velocity(index) * launch.step - guess.motion
    holds =
      holds & (2.0 * greater(greater(error.x.abs(), error.y.abs()), error.z.abs()) <= guess.slack)
  }

  holds
}

pub fn Forecast.update(edit self, launch: Launch) {
  @guesses.clear()
  for index, body in launch.bodies {
    motion = launch.velocity(index) * launch.step
    bend = launch.pulls[index] * (launch.kick * launch.step)
    reach = reach_of(body.radius, launch.shell_radii[index])
    @guesses.push(Guess {
      motion,
      slack: 0.125 * city_length(bend) + 0.0625 * reach + 1e-12 * city_length(motion),
    })
  }

  @paths.rebuild(launch.order.size, slot => {
    index = launch.order[slot]
    (body, guess) = (launch.bodies[index], @guesses[index])
    reach = reach_of(body.radius, launch.shell_radii[index])
    x = span(body.position.x, guess.motion.x, guess.slack, reach)
    y = span(body.position.y, guess.motion.y, guess.slack, reach)
    z = span(body.position.z, guess.motion.z, guess.slack, reach)
    Bounds { low: vec3(x.0, y.0, z.0), high: vec3(x.1, y.1, z.1) }
  })

  @pairs.clear()
  @paths.each_pair((slot, other) => {
    if may_meet(launch, @guesses, launch.order[slot], launch.order[other]) {
      @pairs.push((slot, other))
    }
  })

  @pairs.sort()
}

inline fn city_length(vector: Vector) -> F64 { vector.x.abs() + vector.y.abs() + vector.z.abs() }

// This adds in the order that `Bounds.swept` is worked out, so rounding can't make it the narrower.
inline fn span(start: F64, motion: F64, slack: F64, reach: F64) -> (F64, F64) {
  (start + lesser(motion - slack, 0.0) - reach, start + greater(motion + slack, 0.0) + reach)
}

// Whether two bodies may come within their shell, or touch.
inline fn may_meet(launch: Launch, guesses: [Guess], a: Size, b: Size) -> Bool {
  offset = launch.bodies[b].position - launch.bodies[a].position
  motion = guesses[b].motion - guesses[a].motion
  slack = guesses[a].slack + guesses[b].slack
  squared = motion.length_squared()
  closest = lesser(greater(-offset.dot(motion) / squared, 0.0), 1.0)
  shell = greater(launch.shell_radii[a], launch.shell_radii[b])
  limit = greater(launch.bodies[a].radius + launch.bodies[b].radius, shell) + slack

  // A pair that may be almost at rest is kept, since the square of its speed could underflow.
  (squared <= slack * slack) | ((offset + motion * closest).length_squared() <= limit * limit)
}
