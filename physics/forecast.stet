// Finds the pairs that may touch or pass close during a step.
//
// It only needs a guess at each body's velocity, so one thread can do it while the others are still
// summing the gravity that decides them. Each guess has some slack, and the forecast is used only
// if every body turns out to be within its own.

import ./boxes { greater, lesser }
import ./lists { resize }
import ./merging { rounding_allowance }
import ./neighbors { Paths, Slot }
import ./population { Population }
import ./quads { Quad, plus_scaled, vector_of }
import ./setup { Settings }

// Returns how far a body's box reaches beyond the path of its center.
pub inline fn reach_of(radius: F64, shell_radius: F64) -> F64 {
  greater(radius * rounding_allowance, shell_radius)
}

// The bodies before the kick that sends them on a step. The lists are all in one order.
pub data Launch {
  members: read Population,
  pulls: [Quad],
  // The index of the body in each slot.
  order: [Size],
  // The velocity that a pull of 1 gives.
  kick: F64,
  step: F64,
}

pub fn Launch.new(members: Population, pulls: [Quad], order: [Size], settings: Settings) -> Launch {
  Launch { members, pulls, order, kick: settings.half_kick(), step: settings.step }
}

// Guesses a launch before the last step's final kick, by letting the same pulls give that too.
pub fn Launch.with_two_kicks(self) -> Launch { Launch { ..self, kick: 2.0 * @kick } }

pub inline fn Launch.index_of(self, slot: Slot) -> Size { @order[Int(slot)] }

pub inline fn Launch.velocity(self, index: Size) -> Quad {
  plus_scaled(@members.velocities[index], @pulls[index], @kick)
}

pub type Forecast {
  // For each slot, a box around all that its body can reach.
  pub readonly paths: Paths = Paths.new(),
  // Every two slots that may have an event, in order, and a few that won't.
  pub readonly pairs: List<(Slot, Slot)> = [],
  // How far each body will move, and then its slack. It has to be right to within half the slack on
  // each axis. The other half allows for that adding up over three axes, and for rounding.
  guesses: List<Quad> = [],
}

pub fn Forecast.new() -> Forecast { Forecast {} }

pub fn Forecast.of(launch: Launch) -> Forecast {
  var forecast = Forecast {}
  forecast.update(launch)
  forecast
}

// Whether the guesses were close enough. The bodies mustn't have moved since they were made.
pub simd fn Forecast.holds_for(self, launch: Launch) -> Bool {
  var worst = [0.0; 4]
  for index, guess in @guesses {
    velocity = launch.velocity(index)
    for k in 0..4 {
      worst[k] = greater(worst[k], 2.0 * (velocity[k] * launch.step - guess[k]).abs() - guess[3])
    }
  }

  worst[0] == 0.0 and worst[1] == 0.0 and worst[2] == 0.0
}

pub simd fn Forecast.update(edit self, launch: Launch) {
  resize(edit @guesses, launch.order.size, [0.0; 4])
  edit guesses = @guesses[..]
  (points, traits) = (launch.members.points[..], launch.members.traits[..])
  bend = launch.kick * launch.step / 8.0
  @paths.rebuild(launch.order.size, slot => {
    index = launch.order[slot]
    (point, velocity) = (points[index], launch.velocity(index))
    reach = reach_of(traits[index].radius, traits[index].shell_radius)
    var motion = [0.0; 4], sizes = [0.0; 4], guess = [0.0; 4], low = [0.0; 4], high = [0.0; 4]
    for k in 0..4 {
      motion[k] = velocity[k] * launch.step
      sizes[k] = launch.pulls[index][k].abs() * bend + motion[k].abs() * 1e-12
    }

    // Outside a star's shell, an orbit turns by under 1/22 of a radian in a step, and its pull
    // changes by as much. So an eighth of what the pull adds to the motion is nearly always enough.
    slack = sizes[0] + sizes[1] + sizes[2] + reach / 64.0

    // These add in the order that `Bounds.swept` does, so rounding can't make the box the narrower.
    for k in 0..4 {
      low[k] = point[k] + lesser(motion[k] - slack, 0.0) - reach
      high[k] = point[k] + greater(motion[k] + slack, 0.0) + reach
      guess[k] = if k < 3 { motion[k] } else { slack }
    }

    guesses[index] = guess
    (low, high)
  })

  @paths.find_pairs(edit @pairs, (slot, other) => {
    may_meet(launch.members, @guesses, launch.index_of(slot), launch.index_of(other))
  })
}

// Whether two bodies may come within their shell, or touch.
inline fn may_meet(members: Population, guesses: [Quad], a: Size, b: Size) -> Bool {
  offset = vector_of(members.points[b]) - vector_of(members.points[a])
  motion = vector_of(guesses[b]) - vector_of(guesses[a])
  slack = guesses[a][3] + guesses[b][3]
  squared = motion.length_squared()
  closest = lesser(greater(-offset.dot(motion) / squared, 0.0), 1.0)
  shell = greater(members.traits[a].shell_radius, members.traits[b].shell_radius)
  limit = greater(members.traits[a].radius + members.traits[b].radius, shell) + slack

  // A pair that may be almost at rest is kept, since the square of its speed could underflow.
  (squared <= slack * slack) | ((offset + motion * closest).length_squared() <= limit * limit)
}
